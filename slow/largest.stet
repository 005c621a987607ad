// Runs the built server on real sockets. 100 clients fill seven weeks to their quota of 200,000
// quotes each, and the answers have to be right, and the same after the server is killed.
//
// It takes a few minutes. Run it in an empty folder, with the server's path in PROGRAM and a free
// port in PORT.
import exec
import tasks
import server/listener
import ../test/built_server { Rows, login }

const market_count = 100
const item_count = 10
const vendor_count = 200

const later_weeks: List<Text> = [
  "2024-01-15", "2024-01-22", "2024-01-29", "2024-02-05", "2024-02-12", "2024-02-19",
]

// Signs in, sends the requests, and returns that many lines of the replies.
fn ask(requests: [Text], line_count: Size) -> List<Text> {
  socket = built_server.connect()
  var connection = listener.wrap_outgoing(socket.id(), 2m), lines = List<Text>()
  connection.send("{login}\n{requests.join("\n")}\n")
  check(connection.read_line(1_000).utf8_lossy(), "OK ann")
  for _ in 0..line_count { lines.push(connection.read_line(1_000).utf8_lossy()) }
  lines
}

fn check(line: Str, beginning: Str) {
  if not line.starts_with(beginning) { panic("expected {beginning}, but got {line}") }
}

// Market n asks 100 + n dollars for everything, which is twice what one vendor did the week before.
// In each later week it asks 100 more.
fn fill_market(market: Int) {
  for item in 0..item_count {
    var reports = List.filled_by(
      vendor_count,
      vendor => "REPORT m{market} v{vendor} i{item} {100 + market} USD kg 2024-01-08",
    )
    reports.push("REPORT m{market} v0 i{item} {F64(100 + market) / 2.0} USD kg 2024-01-01")
    for at, date in later_weeks {
      price = 200 + 100 * at + market
      for vendor in 0..vendor_count {
        reports.push("REPORT m{market} v{vendor} i{item} {price} USD kg {date}")
      }
    }

    for reply in ask(reports, reports.size) { check(reply, "OK counted ") }
  }
}

// Market n's baseline is 250 + n, and its latest price is 700 + n.
fn check_rises() {
  rises = ask(["RISES 2024-01-29 2024-02-19"], market_count + 2)
  item = ask(["ITEM i9 2024-01-29 2024-02-19"], market_count + 2)
  heading = "OK 101 since=2024-01-29 week=2024-02-19 rise=+150.3%"
  check(rises[0], "{heading} compared=1000")
  check(item[0], "{heading} compared=100 unit=USD/kg")
  for n in 0..market_count {
    tenths = (900_000 / (250 + n) + 1) / 2
    start = "m{n} rank={n + 1} rise=+{tenths / 10}.{tenths % 10}%"
    check(rises[n + 1], "{start} compared=10 driver=i0")
    check(item[n + 1], "{start} baseline={250 + n} price={700 + n} week=2024-02-19 vendors=200")
  }

  check(rises[market_count + 1], "late rank=none rise=none compared=0 missing=i0,")
  check(item[market_count + 1], "late rank=none rise=none baseline=none price=none week=none ")
}

fn check_answers() {
  check_rises()

  baskets = ask(["BASKETS 2024-01-08"], market_count + 2)
  check(baskets[0], "OK 101 week=2024-01-08 currency=USD change=+100.0% compared=1000")
  for n in 0..market_count {
    check(baskets[n + 1], "m{n} rank={n + 1} cost={100 + n}000000.00 change=+100.0% compared=10")
  }

  check(baskets[market_count + 1], "late rank=none cost=none ")
  check(ask(["PRICES m0 2024-01-08"], 11)[10], "i9 price=100 unit=USD/kg vendors=200 aside=0")
  check(ask(["QUOTES m0 i0 2024-01-08"], 201)[200], "v99 counted price=100 ")
  check(ask(["REPORT late v0 i0 100 USD kg 2024-01-08"], 1)[0], "ERR quota ")
  check(ask(["REPORT m0 v0 i0 100 USD kg 2024-01-08"], 1)[0], "OK counted ")
}

// The first 20 markets lose i0 in the last week, when market n asks 700 + n. With the week before's
// price for it they'd be the cheapest, so they have to come after the 80 complete baskets.
fn check_estimates() {
  _ = tasks.map_index(20, market => {
    withdrawals =
      List.filled_by(vendor_count, vendor => "WITHDRAW m{market} v{vendor} i0 2024-02-19")
    for reply in ask(withdrawals, vendor_count) { check(reply, "OK withdrawn ") }
  })

  estimates = ask(["ESTIMATES 2024-02-19"], market_count + 2)
  check(estimates[0], "OK 101 week=2024-02-19 currency=USD change=+15.4% compared=980")
  for n in 0..20 {
    check(estimates[81 + n], "m{n} rank={81 + n} estimate={690 + n}000000.00 ")
  }

  for n in 20..market_count {
    check(estimates[n - 19], "m{n} rank={n - 19} cost={700 + n}000000.00 ")
  }

  check(estimates[market_count + 1], "late rank=none cost=none ")
}

fn main() {
  built_server.write_tables(Rows {
    markets: ["late"] + List.filled_by(market_count, n => "m{n}"),
    basket: List.filled_by(item_count, n => "i{n},100000,kg"),
  })

  first = built_server.start()
  _ = tasks.map_index(market_count, market => fill_market(market))
  check_answers()
  _ = exec.stop(first, :kill, 10s)

  second = built_server.start()
  check_answers()
  check_estimates()
  built_server.stop(second)
}
