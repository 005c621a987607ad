// Tests that the queries stay quick with tens of thousands of markets.
import tasks
import ./amounts
import ./desk { Desk }
import ./fixtures { january, sample_sources }
import ./names { Name }
import ./protocol
import ./queries
import ./state { Quote, Stall }
import ./tables { Sources }

// The markets are m0, m1 and so on, and the basket has a kilogram of each item.
fn desk_with_markets(count: Size, items: [Str]) -> Desk {
  sources = Sources {
    ..sample_sources(),
    markets: "market\n{List.filled_by(count, n => "m{n}").join("\n")}",
    basket: "item,quantity,unit\n{items.map(item => "{item},1,kg").join("\n")}",
    measures: "item,measure,market,size",
  }

  Desk { tables: tables.read(sources) }
}

// This skips REPORT, which would compare each lone vendor with every market.
fn Desk.record(edit self, market: Int, vendor: Name, item: Name, day: Int, cents: Int) {
  price = amounts.AskedPrice(amounts.Money.units(100 * cents))
  _ = @state.record(
    Stall { market: Name("m{market}"), vendor, item },
    Quote { day: january(day), price, currency: "usd", measure: "kg" },
  )
}

// Fails if the query takes longer. A test measures that in steps, so any machine agrees.
fn Desk.ask_within(self, limit: Duration, line: Str) -> Text {
  :query(query) = protocol.parse(line, @today.start_of_day()) else panic("that's a query")
  tasks.isolated(
    limits: tasks.Limits { cpu: :total(limit) },
    () => queries.run(@state, @tables, query),
  )
}

test "BASKETS ranks 60,000 markets, and gives the same reply as ESTIMATES" {
  var desk = desk_with_markets(60_000, ["maize"])
  for market in 0..60_000 { desk.record(market, "amina", "maize", 4, 100 + market % 101) }

  estimated = desk.ask_within(1s, "ESTIMATES")
  expect estimated.lines().last() == "m59993 rank=59407 cost=2.00 change=none compared=0 lone=maize"
  expect desk.ask_within(1s, "BASKETS") == estimated
}

// A third of the markets get an estimate, and a fifth have a far price in both weeks. Work that
// grows as the square of the markets can't finish in time.
test "every query that's open to anyone is quick with many markets of every kind" {
  set_time_limit(120s)
  var desk = desk_with_markets(40_000, ["maize", "beans"])
  for market in 0..40_000 {
    for day in [3, 4] {
      cents = (10_000 + day * market % 9_973) * if market % 5 == 0 { 20 } else { 1 }
      desk.record(market, "amina", "beans", day, cents)
      desk.record(market, "baraka", "beans", day, cents)
      if day == 3 or market % 3 != 0 { desk.record(market, "amina", "maize", day, 100) }
    }
  }

  for query in ["ESTIMATES", "RISES 2026-12-28", "ITEM beans 2026-12-28", "BASKETS"] {
    expect desk.ask_within(6s, query).count(" far=") == 8_000
  }

  expect desk.ask_within(6s, "PRICES m0").ends_with(" far=high")
}
