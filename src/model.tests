// Compares BASKETS with a plain model, which keeps every report and follows README.md's words.
import sim
import ./commands
import ./fixtures { january, sample_sources }
import ./protocol
import ./queries
import ./state { State }
import ./tables { Sources }

table Market | sack_size: Int {
  garissa    | 90
  garsen     | 90
  hola       | 50
}

table Item | quantity: Int {
  maize    | 50
  beans    | 10
}

// The price is in cents for a kilogram, and the day is in January 2027.
data Report { market: Market, vendor: Int, item: Item, day: Int, cents: Int }

fn random_report() -> Report {
  Report {
    market: Market.all[Sim.below(3)],
    vendor: Sim.below(4),
    item: Item.all[Sim.below(2)],
    day: [1, 3, 4, 7, 10, 11][Sim.below(6)],
    cents: [10, 100, 100, 120, 150, 300, 301, 500, 1_000][Sim.below(9)],
  }
}

// Says the same price in one of several ways.
fn Report.line(self) -> Text {
  (cents, per) = match Sim.below(3) {
    0 => (@cents * 2 * (if @day < 4 { 125 } else { 130 }), "KES tin")
    1 if @item is :maize => (@cents * @market.sack_size, "USD sack")
    else => (@cents, "USD kg")
  }

  "REPORT {@market.name} v{@vendor} {@item.name} {decimal(cents)} {per} {january(@day)}"
}

fn decimal(cents: Int) -> Text { "{cents / 100}.{(cents % 100).zero_pad(2)}" }

// From here on, prices are in millionths.
fn asked(log: [Report], monday: Int, market: Market, item: Item) -> List<Int> {
  var latest = Map<Int, Report>()
  for report in log {
    if report.market != market or report.item != item { continue }
    if not (monday <= report.day < monday + 7) { continue }
    if report.day >= (latest.get(report.vendor)?.day else 0) { latest[report.vendor] = report }
  }

  latest.map((_, report) => report.cents * 10_000)
}

fn is_far(price: Int, all: [Int], times: Int) -> Bool {
  2 * all.count(other => price > times * other) >= all.size
    or 2 * all.count(other => times * price < other) >= all.size
}

fn median_without_slips(prices: [Int]) -> Int? {
  var left = prices.filter(price => not is_far(price, prices, 3)).sorted()
  while left.size > 2 { left = copy left[1..left.size - 1] }
  if left.is_empty() { none } else { left.sum() / left.size }
}

fn price_of(log: [Report], monday: Int, market: Market, item: Item) -> Int? {
  prices = asked(log, monday, market, item)
  everywhere = Market.all.filter_map(other => median_without_slips(asked(log, monday, other, item)))
  if prices.size == 1 and is_far(prices[0], everywhere, 5) { return none }
  median_without_slips(prices)
}

fn change(log: [Report], markets: [Market]) -> Text {
  var before = 0, now = 0, compared = 0
  for market in markets {
    for item in Item.all {
      earlier = price_of(log, -3, market, item) else continue
      later = price_of(log, 4, market, item) else continue
      before += earlier * item.quantity
      now += later * item.quantity
      compared += 1
    }
  }

  if compared == 0 { return "change=none compared=0" }
  tenths = (F64(1_000 * (now - before)) / F64(before)).round()
  sign = if tenths > 0.0 { "+" } else if tenths < 0.0 { "-" } else { "" }
  "change={sign}{(tenths.abs() / 10.0).to_fixed(1)}% compared={compared}"
}

fn expected_baskets(log: [Report]) -> Text {
  var complete = List<(Int, Market)>(), unranked = ""
  for market in Market.all {
    cents = Item.all.sum(item => (price_of(log, 4, market, item) else 0) * item.quantity) / 10_000
    missing = Item.all.filter(item => price_of(log, 4, market, item) is none).map(item => item.name)
    if missing.is_empty() {
      complete.push((cents, market))
    } else {
      unranked.add("\n{market.name} rank=none cost=none {change(log, [market])}")
      unranked.add(" partial={decimal(cents)} missing={missing.join(",")}")
    }
  }

  var reply = "OK 3 week=2027-01-04 currency=USD {change(log, Market.all)}"
  for (cents, market) in complete.sorted_by(entry => entry.0) {
    rank = 1 + complete.count(other => other.0 < cents)
    reply.add("\n{market.name} rank={rank} cost={decimal(cents)} {change(log, [market])}")
  }

  reply + unranked
}

test "the baskets agree with a plain model after every report" {
  basket = "item,quantity,unit\nmaize,50,kg\nbeans,10,kg"
  measures =
    "item,measure,market,size\nmaize,sack,,90\nmaize,sack,hola,50\nmaize,tin,,2\nbeans,tin,,2"
  supplied = tables.read(Sources { ..sample_sources(), basket, measures })
  now = january(11).start_of_day()

  simulate(() => {
    var saved = State(), log = List<Report>()
    for _ in 0..60 {
      report = random_report()
      log.push(report)
      :command(command) = protocol.parse(report.line(), now) else panic("that's a command")
      _ = commands.run(edit saved, supplied, command)

      :query(query) = protocol.parse("BASKETS 2027-01-10", now) else panic("that's a query")
      expect queries.run(saved, supplied, query) == expected_baskets(log)
    }
  })
}
