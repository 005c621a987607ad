// These tests run the real main on a simulated network, disk and clock.
import tasks
import server/scenarios { move_clock, power_loss, set_disk_fault, start, write_bytes }
import ./fixtures { january, sample_sources }

with scenarios

// Runs `scenario` against a new server, on Thursday, January 7, 2027.
fn with_server(scenario: fn()) {
  sources = sample_sources()
  files: [(Str, [u8])] = [
    ("tables/markets.csv", sources.markets),
    ("tables/basket.csv", sources.basket),
    ("tables/measures.csv", sources.measures),
    ("tables/rates.csv", sources.rates),
  ]
  scenarios.run(
    main,
    settings: ["--listen", "127.0.0.1:8090", "--tables", "tables"],
    files: files,
    () => {
      move_clock(january(7).start_of_day() - Clock.now())
      scenario()
    },
  )
}

// Sends a request on the named connection, which stays open. Returns the reply, which is empty if
// there wasn't one.
fn send(connection: Str, request: Str) -> Text {
  write_bytes(connection, "{request}\n", 10s).bytes().utf8_lossy().trim_end()
}

test "a confirmed report survives a power failure" {
  with_server(() => {
    expect send("before", "REPORT hola amina maize 130 KES tin")
      == "OK counted week=2027-01-04 price=0.5 unit=USD/kg"

    power_loss()
    start([])
    expect send("after", "REPORT hola amina maize 130 KES tin 2027-01-06")
      == "OK superseded week=2027-01-04 price=0.5 unit=USD/kg"
  })
}

test "a report that can't be saved isn't confirmed" {
  with_server(() => {
    set_disk_fault(:full)
    expect send("first", "REPORT hola amina maize 130 KES tin").starts_with("ERR down ")

    set_disk_fault(:ok)
    expect send("second", "REPORT hola amina maize 130 KES tin 2027-01-06")
      == "OK counted week=2027-01-04 price=0.5 unit=USD/kg"
  })
}

test "a blank line or a bad report doesn't stop the lines after it" {
  with_server(() => {
    expect send("ann", "\r\nREPORT hola\r\nREPORT hola amina maize 130 KES tin\r")
      == "ERR usage the command has too few or too many words\nOK counted week=2027-01-04 price=0.5 unit=USD/kg"
  })
}

test "a line that isn't a command, or is too long, closes the connection" {
  with_server(() => {
    stranger = write_bytes("stranger", "HELLO\nREPORT hola amina maize 130 KES tin\n", 1s)
    expect stranger.bytes() == "ERR command there's no such command\n"
    expect stranger.is_closed()

    rambler = write_bytes("rambler", "x".repeat(2_000), 1s)
    expect rambler.bytes() == "ERR long a line has up to 1024 bytes\n"
    expect rambler.is_closed()
  })
}

test "a report that the tables don't cover is refused, and replaces nothing" {
  with_server(() => {
    expect send("ann", "REPORT lamu amina maize 130 KES tin").starts_with("ERR market ")
    expect send("ann", "REPORT hola amina rice 130 KES tin").starts_with("ERR item ")
    expect send("ann", "REPORT hola amina maize 130 KES heap").starts_with("ERR measure ")
    expect send("ann", "REPORT hola amina maize 130 KES tin 2027-01-06").starts_with("OK counted ")
  })
}

test "staff who quote one vendor at once leave one quote, which is the latest" {
  with_server(() => {
    simulate(only: [], () => {
      _ = tasks.map(
        [5, 7, 6],
        day => send("staff-{day}", "REPORT hola amina maize {day} USD kg {january(day)}"),
      )
    })

    expect send("buyer", "PRICES hola").contains("maize price=7 unit=USD/kg vendors=1 aside=0")
  })
}

// This runs many times, each with a different fault: a crash, a power loss, a full disk or a failed
// sync, at each write and sync in turn.
test "whatever fails, a confirmed report is kept, and sending it again counts it once" {
  with_server(() => {
    report = "REPORT hola amina maize 1 USD kg"
    kept = "maize price=1 unit=USD/kg vendors=1 aside=0"
    reply = simulate(() => send("first", report))
    if reply.starts_with("OK ") { expect send("buyer", "PRICES hola").contains(kept) }

    expect send("second", report).starts_with("OK counted ")
    power_loss()
    start([])
    expect send("later-buyer", "PRICES hola").contains(kept)
  })
}
