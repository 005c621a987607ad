// These tests run the real main on a simulated network, disk and clock.
import tasks
import server/scenarios {
  close, kill, move_clock, power_loss, run_command, send_sigterm, set_disk_fault, start, wait,
  write_bytes, write_bytes_until, write_file,
}
import ./fixtures { january, sample_sources }

with scenarios

const token = "a-token-for-the-tests"

// Runs `scenario` against a new server, on Thursday, January 7, 2027.
fn with_server(scenario: fn()) { with_staff("ann:{token}", scenario) }

// The same, with other STAFF_TOKENS.
fn with_staff(tokens: Str, scenario: fn()) {
  sources = sample_sources()
  files: [(Str, [u8])] = [
    ("tables/markets.csv", sources.markets),
    ("tables/basket.csv", sources.basket),
    ("tables/measures.csv", sources.measures),
    ("tables/rates.csv", sources.rates),
  ]
  scenarios.run(
    main,
    settings: ["STAFF_TOKENS={tokens}", "--listen", "127.0.0.1:8090", "--tables", "tables"],
    files: files,
    () => {
      move_clock(january(7).start_of_day() - Clock.now())
      scenario()
    },
  )
}

// Sends a request on the named connection, which stays open. Returns the reply, which is empty if
// there wasn't one.
fn send(connection: Str, request: Str) -> Text {
  write_bytes(connection, "{request}\n", 10s).bytes().utf8_lossy().trim_end()
}

// The same, after signing in.
fn send_as_staff(connection: Str, request: Str) -> Text {
  expect send(connection, "LOGIN {token}") == "OK ann"
  send(connection, request)
}

// The tables are only read at startup. Each comes with the name of its file.
fn restart_with(edited: [(Str, Str)]) {
  kill()
  for (file, text) in edited { write_file("tables/{file}", text) }
  start([])
}

// Restarts with no row for that measure of that item, as in "maize,sack".
fn remove_measure(measure: Str) {
  rows = sample_sources().measures.lines().filter(row => not row.starts_with("{measure},"))
  restart_with([("measures.csv", rows.join("\n"))])
}

// Listens for a moment, without sending anything.
fn is_closed(connection: Str) -> Bool { write_bytes(connection, "", 100ms).is_closed() }

test "a confirmed report survives a power failure" {
  with_server(() => {
    expect send_as_staff("before", "REPORT hola amina maize 130 KES tin")
      == "OK counted week=2027-01-04 price=0.5 unit=USD/kg"

    power_loss()
    start([])
    expect send_as_staff("after", "REPORT hola amina maize 130 KES tin 2027-01-06")
      == "OK superseded week=2027-01-04 price=0.5 unit=USD/kg"
  })
}

test "a report that can't be saved isn't confirmed" {
  with_server(() => {
    set_disk_fault(:full)
    expect send_as_staff("first", "REPORT hola amina maize 130 KES tin").starts_with("ERR down ")

    set_disk_fault(:ok)
    expect send_as_staff("second", "REPORT hola amina maize 130 KES tin 2027-01-06")
      == "OK counted week=2027-01-04 price=0.5 unit=USD/kg"
  })
}

test "a blank line or a bad report doesn't stop the lines after it" {
  with_server(() => {
    expect send_as_staff("ann", "\r\nREPORT hola\r\nREPORT hola amina maize 130 KES tin\r")
      == "ERR usage the command has too few or too many words\nOK counted week=2027-01-04 price=0.5 unit=USD/kg"
  })
}

test "a line that isn't a command, or is too long, closes the connection" {
  with_server(() => {
    stranger = write_bytes("stranger", "HELLO\nREPORT hola amina maize 130 KES tin\n", 1s)
    expect stranger.bytes() == "ERR command there's no such command\n"
    expect stranger.is_closed()

    rambler = write_bytes("rambler", "x".repeat(2_000), 1s)
    expect rambler.bytes() == "ERR long a line has up to 1024 bytes\n"
    expect rambler.is_closed()
  })
}

test "a line may have 1,024 bytes, and no more" {
  with_server(() => {
    expect send("buyer", "BASKETS".pad_end(1_024)).starts_with("OK 3 ")
    reply = write_bytes("buyer", "BASKETS".pad_end(1_025) + "\n", 1s)
    expect reply.bytes() == "ERR long a line has up to 1024 bytes\n"
    expect reply.is_closed()
  })
}

test "five minutes of silence closes the connection, and less doesn't" {
  first_words = each("", "\n", "LOGIN {token}\n")
  with_server(() => {
    _ = write_bytes("quiet", first_words, 1s)
    wait(295s)
    expect not is_closed("quiet")
    wait(6s)
    expect is_closed("quiet")
  })
}

test "each request starts the five minutes again" {
  with_server(() => {
    expect send("ann", "LOGIN {token}") == "OK ann"
    for _ in 0..2 {
      wait(295s)
      expect send("ann", "QUOTES hola maize") == "OK 0 week=2027-01-04 unit=USD/kg"
    }
  })
}

test "a line that isn't finished within a minute closes the connection, and isn't run" {
  with_server(() => {
    expect send("ann", "LOGIN {token}") == "OK ann"
    _ = write_bytes("ann", "REPORT hola amina maize 1 USD kg", 1s)
    wait(55s)
    expect not is_closed("ann")
    wait(6s)
    expect is_closed("ann")
    expect send_as_staff("later", "QUOTES hola maize") == "OK 0 week=2027-01-04 unit=USD/kg"
  })
}

test "ERR down closes the connection, and the lines after it aren't run" {
  fault = each(scenarios.DiskFault.full, :error)
  request = each("REPORT hola amina maize 2 USD kg", "WITHDRAW hola amina maize")
  with_server(() => {
    expect send_as_staff("ann", "REPORT hola amina maize 1 USD kg").starts_with("OK counted ")
    set_disk_fault(fault)
    reply = write_bytes("ann", "{request}\nBASKETS\n", 10s)
    expect reply.bytes() == "ERR down that may not have been saved, so send it again later\n"
    expect reply.is_closed()
  })
}

test "a stop partway through a batch of reports confirms just those that were saved" {
  with_server(() => {
    expect send("ann", "LOGIN {token}") == "OK ann"
    set_disk_fault(:slow(200ms))
    batch = List.filled_by(90, n => "REPORT hola v{n} maize 1 USD kg\n").join("")
    (replies, _) = tasks.all(
      () => write_bytes_until("ann", batch, 30s, reply => reply.is_closed()).bytes().utf8_lossy(),
      () => {
        _ = tasks.sleep(1s)
        send_sigterm()
      },
    )
    confirmed = replies.count("OK counted ")
    expect 0 < confirmed < 90

    // Only the one that was being saved at that moment may be left unconfirmed.
    set_disk_fault(:ok)
    start([])
    expect confirmed <= quoted("later", "hola maize").size <= confirmed + 1
  })
}

test "a report that the tables don't cover is refused, and replaces nothing" {
  with_server(() => {
    expect send_as_staff("ann", "REPORT lamu amina maize 130 KES tin").starts_with("ERR market ")
    expect send_as_staff("ann", "REPORT hola amina rice 130 KES tin").starts_with("ERR item ")
    expect send_as_staff("ann", "REPORT hola amina maize 130 KES heap").starts_with("ERR measure ")
    expect send_as_staff("ann", "REPORT hola amina maize 130 KES tin 2027-01-06")
      .starts_with("OK counted ")
  })
}

test "staff who quote one vendor at once leave one quote, which is the latest" {
  with_server(() => {
    simulate(only: [], () => {
      _ = tasks.map(
        [5, 7, 6],
        day => send_as_staff("staff-{day}", "REPORT hola amina maize {day} USD kg {january(day)}"),
      )
    })

    expect send("buyer", "PRICES hola").contains("maize price=7 unit=USD/kg vendors=1 aside=0")
  })
}

// This runs many times, each with a different fault: a crash, a power loss, a full disk or a failed
// sync, at each write and sync in turn.
test "whatever fails, a confirmed report is kept, and sending it again counts it once" {
  with_server(() => {
    report = "REPORT hola amina maize 1 USD kg"
    kept = "maize price=1 unit=USD/kg vendors=1 aside=0"
    expect send("first", "LOGIN {token}") == "OK ann"
    reply = simulate(() => send("first", report))
    if reply.starts_with("OK ") { expect send("buyer", "PRICES hola").contains(kept) }

    expect send_as_staff("second", report).starts_with("OK counted ")
    power_loss()
    start([])
    expect send("later-buyer", "PRICES hola").contains(kept)
  })
}

// The vendors that QUOTES lists, each with its verdict and its price.
fn quoted(connection: Str, arguments: Str) -> List<Text> {
  reply = send_as_staff(connection, "QUOTES {arguments}")
  expect reply.starts_with("OK ")
  reply.lines()[1..].map(line => line.words().list()[..3].join(" "))
}

test "whatever fails, a confirmed withdrawal lasts, and no other quote goes with it" {
  with_server(() => {
    for report in [
      "hola amina maize 1 USD kg",
      "hola amna maize 2 USD kg",
      "hola amna maize 3 USD kg 2027-01-03",
      "hola amna beans 4 USD kg",
      "garsen amna maize 5 USD kg",
    ] {
      expect send_as_staff("first", "REPORT {report}").starts_with("OK counted ")
    }

    (withdrawal, withdrawn) = ("WITHDRAW hola amna maize", "OK withdrawn week=2027-01-04")
    reply = simulate(() => send("first", withdrawal))
    expect reply == withdrawn or reply == "" or reply.starts_with("ERR down ")

    if reply == withdrawn {
      expect quoted("second", "hola maize") == ["amina counted price=1"]
    }

    // One that wasn't confirmed may have been saved, or may still be on its way to a slow disk.
    wait(5s)
    is_still_there = quoted("second", "hola maize").has("amna counted price=2")
    expect send("second", withdrawal)
      .starts_with(if is_still_there { withdrawn } else { "ERR missing " })

    power_loss()
    start([])
    expect quoted("later", "hola maize") == ["amina counted price=1"]
    expect quoted("later", "hola maize 2027-01-03") == ["amna counted price=3"]
    expect quoted("later", "hola beans") == ["amna counted price=4"]
    expect quoted("later", "garsen maize") == ["amna counted price=5"]
  })
}

test "a withdrawal whose client has gone shows once it's saved, and a repeat waits for it" {
  with_server(() => {
    expect send_as_staff("first", "REPORT hola amna maize 2 USD kg").starts_with("OK counted ")
    set_disk_fault(:slow(2s))
    expect write_bytes("first", "WITHDRAW hola amna maize\n", 100ms).bytes().is_empty()
    close("first")

    expect quoted("second", "hola maize") == ["amna counted price=2"]
    expect send("second", "WITHDRAW hola amna maize").starts_with("ERR missing ")

    power_loss()
    set_disk_fault(:ok)  // Starting up takes several syncs, and a scene waits only 10 s for that.
    start([])
    expect quoted("later", "hola maize").is_empty()
  })
}

test "a confirmed withdrawal survives a power failure, and the vendor can be quoted again" {
  with_server(() => {
    expect send_as_staff("ann", "REPORT hola amina maize 1 USD kg").starts_with("OK counted ")
    expect send("ann", "WITHDRAW hola amina maize") == "OK withdrawn week=2027-01-04"

    power_loss()
    start([])
    expect quoted("after", "hola maize").is_empty()
    expect send("after", "REPORT hola amina maize 2 USD kg 2027-01-04").starts_with("OK counted ")
  })
}

test "of staff who withdraw one quote at once, just one does, and a report beside them is kept" {
  with_server(() => {
    expect send_as_staff("ann", "REPORT hola amna maize 1 USD kg").starts_with("OK counted ")
    requests = [
      "WITHDRAW hola amna maize",
      "REPORT hola amina maize 1 USD kg",
      "WITHDRAW hola amna maize",
    ]
    replies =
      simulate(only: [], () => tasks.map_index(3, n => send_as_staff("staff-{n}", requests[n])))

    expect replies.map(reply => reply.words().list()[..2].join(" ")).sorted()
      == ["ERR missing", "OK counted", "OK withdrawn"]
    expect quoted("ann", "hola maize") == ["amina counted price=1"]
  })
}

test "after a measure is taken out of the tables, BASKETS shows what rested on it" {
  with_server(() => {
    for report in [
      "hola amina beans 2 USD tin",
      "garsen amina beans 2 USD tin",
      "garsen baraka beans 1 USD kg",
    ] {
      expect send_as_staff("before", "REPORT {report} 2027-01-05").starts_with("OK counted ")
    }

    remove_measure("beans,tin")
    unranked = "rank=none cost=none change=none compared=0"
    expect send("buyer", "BASKETS 2027-01-05").lines()[2..] == [
      "garsen {unranked} partial=10.00 missing=maize,oil lone=beans",
      "hola {unranked} partial=0.00 missing=maize,beans,oil aside=beans:unconverted",
    ]

    expect send_as_staff("after", "WITHDRAW hola amina beans 2027-01-05").starts_with("OK ")
    expect send("buyer", "BASKETS 2027-01-05").lines()[3]
      == "hola {unranked} partial=0.00 missing=maize,beans,oil"
  })
}

test "another vendor and measure make no rise, and taking the measure out leaves no price" {
  with_server(() => {
    for report in ["amina maize 125 KES tin 2026-12-07", "baraka maize 3250 KES sack 2027-01-04"] {
      expect send_as_staff("ann", "REPORT hola {report}").starts_with("OK counted ")
    }

    request = "ITEM maize 2026-12-07 2027-01-04"
    expect send("buyer", request).lines()[1]
      == "hola rank=1 rise=0.0% baseline=0.5 price=0.5 week=2027-01-04 vendors=1"

    remove_measure("maize,sack")
    expect send("later-buyer", request).lines()[3]
      == "hola rank=none rise=none baseline=0.5 price=none week=2027-01-04 vendors=0 aside=unconverted"
  })
}

test "a buyer's bad words about a rise are refused, and the connection stays open" {
  with_server(() => {
    for (request, word) in [
      ("RISES 2027-01-04 2027-01-06", "since"),
      ("RISES 2027-01-04", "since"),
      ("RISES", "usage"),
      ("RISES 2026-12-07 2027-01-04 extra", "usage"),
      ("RISES 2026-02-30", "date"),
      ("RISES 2026-12-07 2999-01-01", "future"),
      ("RISES 2999-01-01", "future"),
      ("ITEM maize 2027-01-05 2026-12-07", "since"),
      ("ITEM", "usage"),
      ("ITEM maize", "usage"),
      ("ITEM maize 2026-12-07 2027-01-04 extra", "usage"),
      ("ITEM ma/ze 2026-12-07", "name"),
      ("ITEM gold 2026-12-07", "item"),
      ("ITEM gold 2027-01-05", "item"),
    ] {
      expect send("buyer", request).starts_with("ERR {word} ")
      expect not is_closed("buyer")
    }

    expect send("buyer", "RISES 2027-01-03 2027-01-04").lines()[0]
      == "OK 3 since=2026-12-28 week=2027-01-04 rise=none compared=0"
    expect send("buyer", "RISES 2026-12-07").lines()[0]
      == "OK 3 since=2026-12-07 week=2027-01-04 rise=none compared=0"
    expect send("buyer", "item Oil 2026-12-07").lines()[0]
      == "OK 3 since=2026-12-07 week=2027-01-04 rise=none compared=0 unit=USD/litre"
  })
}

test "a buyer's bad words about an estimate are refused, and the connection stays open" {
  with_server(() => {
    for (request, word) in [
      ("ESTIMATES 2026-02-30", "date"),
      ("ESTIMATES 0000-01-01", "date"),
      ("ESTIMATES 2999-01-01", "future"),
      ("ESTIMATES hola 2027-01-04", "usage"),
    ] {
      expect send("buyer", request).starts_with("ERR {word} ")
      expect not is_closed("buyer")
    }

    expect send("buyer", "estimates").lines()[0]
      == "OK 3 week=2027-01-04 currency=USD change=none compared=0"
  })
}

test "an item whose quote is unconverted isn't filled, until that quote is withdrawn" {
  with_server(() => {
    for report in [
      "oil 2 USD litre 2026-12-28",
      "maize 0.5 USD kg",
      "beans 1 USD kg",
      "oil 4 USD bottle",
    ] {
      expect send_as_staff("before", "REPORT hola amina {report}").starts_with("OK counted ")
    }

    remove_measure("oil,bottle")
    rest = "change=none compared=0 partial=35.00 missing=oil"
    expect send("buyer", "ESTIMATES").lines()[3]
      == "hola rank=none cost=none {rest} lone=maize,beans aside=oil:unconverted"

    expect send_as_staff("after", "WITHDRAW hola amina oil").starts_with("OK ")
    expect send("buyer", "ESTIMATES").lines()[1]
      == "hola rank=1 estimate=43.00 {rest} lone=maize,beans,oil"
  })
}

test "only a connection that has signed in may write, or see vendors' names" {
  with_server(() => {
    expect send_as_staff("ann", "REPORT hola amina maize 1 USD kg").starts_with("OK counted ")
    expect send("buyer", "REPORT hola amina maize 2 USD kg").starts_with("ERR login ")
    expect send("buyer", "WITHDRAW hola amina maize").starts_with("ERR login ")
    expect send("buyer", "QUOTES hola maize").starts_with("ERR login ")
    expect send("buyer", "BASKETS").contains("partial=50.00")
    expect send("ann", "QUOTES hola maize").contains("amina counted price=1 ")
  })
}

test "signing in on one connection doesn't sign in another, or the next one from that client" {
  with_server(() => {
    expect send_as_staff("ann", "REPORT hola amina maize 1 USD kg").starts_with("OK counted ")
    close("ann")
    expect send("ann", "QUOTES hola maize").starts_with("ERR login ")
  })
}

// All that a buyer gets back for each command, right or wrong, and for each guess at a vendor.
fn replies_to_buyer() -> List<Text> {
  var requests: List<Text> = ["BASKETS", "BASKETS 2027-01-03", "BASKETS 0000-01-01"]
  requests.append(["ESTIMATES", "ESTIMATES 2027-01-03", "ESTIMATES 0000-01-01"])
  requests.append(["RISES 2027-01-03", "RISES 2027-01-04", "ITEM maize 2027-01-03"])
  for name in ["hola", "garsen", "amina", "zawadi"] {
    requests.append([
      "PRICES {name}",
      "PRICES hola {name}",
      "ITEM {name} 2027-01-03",
      "QUOTES {name} maize",
      "QUOTES hola {name}",
      "REPORT hola {name} maize 1 USD kg 2027-01-04",
      "WITHDRAW hola {name} maize",
      "LOGIN {name}",
    ])
  }

  replies = requests.map(request => send("buyer", request))
  expect replies.all(reply => reply.starts_with("OK 3 ") or reply.starts_with("ERR "))
  replies
}

test "a buyer is told the same whatever the vendors are called" {
  stalls = [
    ("hola", "maize", "1 USD kg"),
    ("hola", "maize", "1.2 USD kg"),
    ("hola", "maize", "12 USD kg"),
    ("hola", "beans", "2 USD kg"),
    ("garsen", "maize", "20 USD kg"),
    ("hola", "maize", "1 USD kg 2027-01-03"),
  ]
  with_server(() => {
    var seen = List<List<Text>>()
    for vendors in [
      ["amina", "baraka", "chege", "amina", "amina", "amina"],
      ["zawadi", "y", "x-1", "wanjiku", "v", "u"],
    ] {
      for at, (market, item, asked) in stalls {
        expect send_as_staff("ann", "REPORT {market} {vendors[at]} {item} {asked}")
          .starts_with("OK ")
      }

      expect quoted("ann", "hola maize").has("{vendors[2]} slip price=12")
      seen.push(replies_to_buyer())

      for at, (market, item, asked) in stalls {
        date = asked.words().get(3) else ""
        expect send("ann", "WITHDRAW {market} {vendors[at]} {item} {date}").starts_with("OK ")
      }
    }

    expect seen[0] == seen[1]
  })
}

test "a token may be a phrase, and only all of it signs in" {
  with_staff("ann:otter lamp gravel tuesday", () => {
    expect send("ann", "LOGIN otter lamp gravel tuesday") == "OK ann"
    for guess in ["otter", "otter lamp gravel tuesday too", "otter  lamp gravel tuesday"] {
      expect send(guess, "LOGIN {guess}").starts_with("ERR token ")
    }
  })
}

test "a wrong token closes the connection" {
  with_server(() => {
    reply = write_bytes("stranger", "LOGIN {token.upper_ascii()}\nBASKETS\n", 1s)
    expect reply.bytes() == "ERR token that isn't a staff token\n"
    expect reply.is_closed()
  })
}

test "a missing or a bad table stops the server from starting, and is named" {
  scenarios.run(main, autostart: false, settings: ["STAFF_TOKENS=ann:{token}"], () => {
    missing = run_command("--listen 127.0.0.1:8090 --tables .")
    expect missing.exit_code == 2 and missing.stderr.contains("markets.csv")

    for name in ["markets", "basket", "measures", "rates"] {
      write_file("{name}.csv", "market\nhola")
    }

    bad = run_command("--listen 127.0.0.1:8090 --tables .")
    expect bad.exit_code == 2 and bad.stderr.contains("basket.csv")
  })
}

test "a table whose extra column could take the end of a number stops the server from starting" {
  (file, rows, heading) = each(
    ("rates.csv", "currency,from,rate,note/USD,2026-01-01,1,base/UGX,2026-01-01,3,700", "'note'"),
    ("rates.csv", "currency,from,rate,/USD,2026-01-01,1,/UGX,2026-01-01,3,700", "no heading"),
    ("measures.csv", "item,measure,market,size,note/maize,tin,,2,5", "'note'"),
    ("basket.csv", "item,quantity,unit,note/maize,50,kg,/beans,10,kg,/oil,4,5,litre", "'note'"),
  )
  with_server(() => {
    kill()
    write_file("tables/{file}", rows.replace("/", "\n"))
    refused = run_command("--listen 127.0.0.1:8090 --tables tables")
    expect refused.exit_code == 2
    expect refused.stderr.contains(file) and refused.stderr.contains(heading)
  })
}

test "columns may come in any order, and the markets table may have others" {
  with_server(() => {
    restart_with([
      ("rates.csv", "rate,from,currency\n1,2026-01-01,USD\n3700,2026-01-01,UGX"),
      ("markets.csv", "market,county\ngarissa,Garissa\nhola,Tana River"),
    ])
    expect send_as_staff("ann", "REPORT hola amina maize 1850 UGX kg 2027-01-04")
      == "OK counted week=2027-01-04 price=0.5 unit=USD/kg"
  })
}

// README.md gives this as the limit of the rule on commas.
test "a unit may be all digits, so a row that has a comma and lacks a cell can pass" {
  with_server(() => {
    restart_with([("basket.csv", sample_sources().basket.replace("oil,4,litre", "oil,4,5"))])
    expect send_as_staff("ann", "REPORT hola amina oil 1 USD bottle 2027-01-04")
      == "OK counted week=2027-01-04 price=2 unit=USD/5"
  })
}
