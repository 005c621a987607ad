// Compares every command's reply with a plain model, which keeps every report as it was sent and
// follows the words of README.md and NOTES.md.
import sim
import time { Date }
import ./desk { Desk }
import ./fixtures { january }
import ./tables { Sources, Tables }

type Market = garissa | garsen | hola
type Item = maize | beans
type Measure = kg | tin | sack

// ## The tables

data MeasureRow { item: Item, measure: Measure, market: Market?, kilograms: Int }

// Day 1 is January 1, 2027, so the weeks begin on -3, 4, 11 and so on.
data RateRow { from: Int, shillings: Int }

data Setup {
  markets: List<Market> = [:garissa, :garsen, :hola],
  basket: List<(Item, Int)> = [(:maize, 50), (:beans, 10)],
  measures: List<MeasureRow> = [
    MeasureRow { item: :maize, measure: :sack, market: none, kilograms: 90 },
    MeasureRow { item: :maize, measure: :sack, market: :hola, kilograms: 50 },
    MeasureRow { item: :maize, measure: :tin, market: none, kilograms: 2 },
    MeasureRow { item: :beans, measure: :tin, market: none, kilograms: 2 },
  ],
  rates: List<RateRow> = [RateRow { from: 1, shillings: 125 }, RateRow { from: 4, shillings: 130 }],
}

// The first tables again, with up to three edits.
fn random_setup() -> Setup {
  var setup = Setup {}
  for _ in 0..Sim.below(4) {
    match Sim.below(8) {
      0 if setup.markets.size > 1 => _ = setup.markets.remove(Sim.below(setup.markets.size))
      1 => setup.markets.reverse()
      2 => setup.basket = [(sim.one_of(Item.all), 7)]
      3 => setup.basket.reverse()
      4 => _ = setup.measures.remove(Sim.below(setup.measures.size))
      5 => setup.measures[Sim.below(setup.measures.size)].kilograms = 3
      6 => setup.rates = [RateRow { from: 10, shillings: 90 }, RateRow { from: 4, shillings: 140 }]
      else => setup.rates = []
    }
  }

  setup.measures = setup.measures.filter(
    row => setup.has_item(row.item) and (row.market.map(own => setup.markets.has(own)) else true)
  )
  setup
}

fn Setup.has_item(self, item: Item) -> Bool { @basket.any(row => row.0 == item) }

fn Setup.supplied(self) -> Tables {
  markets = @markets.map(market => "\n{market.name}").join("")
  basket = @basket.map(((item, quantity)) => "\n{item.name},{quantity},kg").join("")
  measures = @measures
    .map(row => "\n{row.item.name},{row.measure.name},{row.market?.name else ""},{row.kilograms}")
    .join("")
  rates = @rates.map(row => "\nKES,{january(row.from)},{row.shillings}").join("")
  tables.read(Sources {
    markets: "market{markets}",
    basket: "item,quantity,unit{basket}",
    measures: "item,measure,market,size{measures}",
    rates: "currency,from,rate\nUSD,2027-01-01,1{rates}",
  })
}

fn Setup.kilograms(self, market: Market, item: Item, measure: Measure) -> Int? {
  if measure is :kg { return 1 }
  rows = @measures.filter(row => row.item == item and row.measure == measure)
  rows.first_where(row => row.market == market)?.kilograms
    else rows.first_where(row => row.market is none)?.kilograms
}

fn Setup.shillings(self, day: Int) -> Int? {
  @rates.filter(row => row.from <= day).max_by(row => row.from)?.shillings
}

// In millionths of a dollar for a kilogram, as all prices are from here on.
fn Setup.convert(self, report: Report) -> Int? {
  kilograms = try @kilograms(report.market, report.item, report.measure)
  rate = if report.is_in_shillings { try @shillings(report.day) } else { 1 }
  (F64(report.cents * 10_000) / F64(kilograms * rate)).round().to_int()
}

// ## Reports

data Report {
  market: Market,
  vendor: Int,
  item: Item,
  day: Int,
  cents: Int,
  is_in_shillings: Bool,
  measure: Measure,
}

// Under the first tables, the prices tie, and fall on and just past the limits of a slip.
fn random_report(vendor_count: Int, days: [Int]) -> Report {
  (market, item, measure) = (sim.one_of(Market.all), sim.one_of(Item.all), sim.one_of(Measure.all))
  (day, is_in_shillings) = (sim.one_of(days), Sim.below(2) == 0)
  cents = sim.one_of([10, 100, 100, 120, 150, 300, 301, 500, 501, 1_000])
    * (Setup {}.kilograms(market, item, measure) else 1)
    * if is_in_shillings { Setup {}.shillings(day) else 1 } else { 1 }
  Report { market, vendor: Sim.below(vendor_count), item, day, cents, is_in_shillings, measure }
}

fn Report.stall(self) -> Text { "{@market.name} v{@vendor} {@item.name}" }

fn Report.currency(self) -> Str {
  if @is_in_shillings { "KES" } else { "USD" }
}

fn date_of(day: Int) -> Date { january(1).plus_days(day - 1) else panic("that's a date") }

fn monday_of(day: Int) -> Int { day - (day + 3) % 7 }

fn week_text(monday: Int) -> Text { "{date_of(monday)}" }

fn decimal(cents: Int) -> Text { "{cents / 100}.{(cents % 100).zero_pad(2)}" }

fn price_text(price: Int?) -> Text {
  var text = price.map(known => "{known / 1_000_000}.{(known % 1_000_000).zero_pad(6)}") else "none"
  while text.contains(".") and (text.ends_with("0") or text.ends_with(".")) { _ = text.pop() }
  text
}

// ## Prices

// The log has each report under its Monday, market and item, in the order that they arrived. One
// long list would take so many steps to search that the simulations would lose most of their runs.
data Model { setup: Setup = Setup {}, log: Map<(Int, Market, Item), List<Report>> = Map() }

fn Report.log_key(self) -> (Int, Market, Item) { (monday_of(@day), @market, @item) }

fn Model.latest(self, monday: Int, market: Market, item: Item) -> List<Report> {
  reports = @log.get((monday, market, item)) else return []
  var latest = Map<Int, Report>()
  for report in reports {
    if report.day >= (latest.get(report.vendor)?.day else 0) { latest[report.vendor] = report }
  }

  latest.values().sorted_by(report => report.vendor)
}

fn Model.asked(self, monday: Int, market: Market, item: Item) -> List<Int> {
  @latest(monday, market, item).filter_map(report => @setup.convert(report))
}

fn outlier_side(price: Int, all: [Int], times: Int) -> Text? {
  if 2 * all.count(other => price - times * other > 3) >= all.size { return "high" }
  if 2 * all.count(other => other - times * price > 3) >= all.size { return "low" }
  none
}

fn is_outlier(price: Int, all: [Int], times: Int) -> Bool {
  outlier_side(price, all, times) is not none
}

fn median(prices: [Int]) -> Int? {
  var left = prices.sorted()
  while left.size > 2 { left = copy left[1..left.size - 1] }
  if left.is_empty() { none } else { left.sum().ceil_div(left.size) }
}

fn without_slips(prices: [Int]) -> List<Int> {
  prices.filter(one => not is_outlier(one, prices, 3))
}

fn Model.counted(self, monday: Int, market: Market, item: Item) -> List<Int> {
  prices = @asked(monday, market, item)
  if prices.size != 1 { return without_slips(prices) }
  prices.filter(price => not is_outlier(price, @everywhere(monday, item), 5))
}

fn Model.everywhere(self, monday: Int, item: Item) -> List<Int> {
  @setup.markets.filter_map(market => median(without_slips(@asked(monday, market, item))))
}

fn Model.price(self, monday: Int, market: Market, item: Item) -> Int? {
  median(@counted(monday, market, item))
}

fn Model.far(self, monday: Int, market: Market, item: Item) -> Text? {
  outlier_side(try @price(monday, market, item), @everywhere(monday, item), 5)
}

// The end of a line of PRICES or ITEM.
fn Model.far_field(self, monday: Int, market: Market, item: Item) -> Text {
  @far(monday, market, item).map(side => " far={side}") else ""
}

fn Model.verdict(self, report: Report) -> Str {
  price = @setup.convert(report) else return "unconverted"
  counted = @counted(monday_of(report.day), report.market, report.item)
  if counted.has(price) { "counted" } else { "slip" }
}

// The percentage, and how many prices it compares.
fn Model.change(self, monday: Int, markets: [Market], basket: [(Item, Int)]) -> (Text, Int) {
  var before = 0, now = 0, compared = 0
  for market in markets {
    for (item, quantity) in basket {
      earlier = @price(monday - 7, market, item) else continue
      later = @price(monday, market, item) else continue
      before += earlier * quantity
      now += later * quantity
      compared += 1
    }
  }

  if compared == 0 { return ("none", 0) }
  (percent_text(in_tenths(before, now)), compared)
}

fn in_tenths(before: Int, now: Int) -> F64 { (F64(1_000 * (now - before)) / F64(before)).round() }

fn percent_text(tenths: F64) -> Text {
  sign = if tenths > 0.0 { "+" } else if tenths < 0.0 { "-" } else { "" }
  "{sign}{(tenths.abs() / 10.0).to_fixed(1)}%"
}

// ## Replies

fn Model.report(edit self, report: Report) -> Text {
  if not @setup.markets.has(report.market) { return "ERR market" }
  if not @setup.has_item(report.item) { return "ERR item" }
  if @setup.kilograms(report.market, report.item, report.measure) is none { return "ERR measure" }
  price = @setup.convert(report)
    else return if @setup.rates.is_empty() { "ERR currency" } else { "ERR rate" }

  @log.get_or_insert(report.log_key(), []).push(report)
  monday = monday_of(report.day)
  is_latest = @latest(monday, report.market, report.item).has(report)
  status = if is_latest { @verdict(report) } else { "superseded" }
  "OK {status} week={week_text(monday)} price={price_text(price)} unit=USD/kg"
}

// Forgets all of that week's reports of the stall, so an earlier one doesn't come back.
fn Model.withdraw(edit self, like: Report) -> Text {
  edit reports = @log.get_or_insert(like.log_key(), [])
  if not reports.any(report => report.vendor == like.vendor) { return "ERR missing" }

  reports.retain(report => report.vendor != like.vendor)
  "OK withdrawn week={week_text(monday_of(like.day))}"
}

fn Model.quotes(self, monday: Int, market: Market, item: Item) -> Text {
  if not @setup.markets.has(market) { return "ERR market" }
  if not @setup.has_item(item) { return "ERR item" }

  latest = @latest(monday, market, item)
  var reply = "OK {latest.size} week={week_text(monday)} unit=USD/kg"
  for report in latest {
    reply.add("\nv{report.vendor} {@verdict(report)} price={price_text(@setup.convert(report))}")
    reply.add(" asked={price_text(report.cents * 10_000)}")
    reply.add(" per={report.currency()}/{report.measure.name} date={january(report.day)}")
  }

  reply
}

fn Model.prices(self, monday: Int, market: Market) -> Text {
  if not @setup.markets.has(market) { return "ERR market" }

  var reply = "OK {@setup.basket.size} week={week_text(monday)}"
  for (item, quantity) in @setup.basket {
    vendors = @counted(monday, market, item).size
    reply.add("\n{item.name} price={price_text(@price(monday, market, item))} unit=USD/kg")
    reply.add(" vendors={vendors} aside={@latest(monday, market, item).size - vendors}")
    reply.add(" change={@change(monday, [market], [(item, quantity)]).0}")
    reply.add(@far_field(monday, market, item))
  }

  reply
}

fn Model.basket_change(self, monday: Int, markets: [Market]) -> Text {
  (percent, compared) = @change(monday, markets, @setup.basket)
  "change={percent} compared={compared}"
}

// Why an item that has quotes has no price.
fn Model.reason(self, monday: Int, market: Market, item: Item) -> Str {
  match @asked(monday, market, item) {
    [] => "unconverted"
    [price] => if price > (median(@everywhere(monday, item)) else price) { "high" } else { "low" }
    else => "split"
  }
}

// `monday_for` gives the week that a line takes an item's price from.
fn Model.warnings(self, market: Market, monday_for: fn(Item) -> Int) -> Text {
  var lone = List<Text>(), aside = List<Text>(), far = List<Text>(), fields = ""
  for (item, _) in @setup.basket {
    monday = monday_for(item)
    vendors = @counted(monday, market, item).size
    if vendors == 1 { lone.push(item.name) }
    if vendors == 0 and not @latest(monday, market, item).is_empty() {
      aside.push("{item.name}:{@reason(monday, market, item)}")
    }

    if @far(monday, market, item) is some(side) { far.push("{item.name}:{side}") }
  }

  if not lone.is_empty() { fields.add(" lone={lone.join(",")}") }
  if not aside.is_empty() { fields.add(" aside={aside.join(",")}") }
  if not far.is_empty() { fields.add(" far={far.join(",")}") }
  fields
}

// ## Baskets and estimates

// A market's cost or estimate in cents, and its line after the rank.
data Entry { market: Market, cents: Int?, is_estimate: Bool, rest: Text }

fn Model.entry(self, monday: Int, market: Market, may_fill: Bool) -> Entry {
  var partial = 0, filled = 0, missing = List<Text>(), can_fill = may_fill
  for (item, quantity) in @setup.basket {
    if @price(monday, market, item) is some(price) {
      partial += price * quantity
      continue
    }

    missing.push(item.name)
    if can_fill
        and @latest(monday, market, item).is_empty()
        and @price(monday - 7, market, item) is some(price) {
      filled += price * quantity
    } else {
      can_fill = false
    }
  }

  is_estimate = can_fill and 0 < missing.size <= @setup.basket.size / 2
  cents = if missing.is_empty() or is_estimate { in_cents(partial + filled) } else { none }
  shown = cents.map(decimal) else "none"
  var rest = "{if is_estimate { "estimate" } else { "cost" }}={shown}"
  rest.add(" {@basket_change(monday, [market])}")
  if not missing.is_empty() {
    rest.add(" partial={decimal(in_cents(partial))} missing={missing.join(",")}")
  }

  rest.add(@warnings(market, item => if is_estimate and missing.has(item.name) {
    monday - 7
  } else {
    monday
  }))

  Entry { market, cents, is_estimate, rest }
}

fn in_cents(millionths: Int) -> Int { (millionths + 5_000) / 10_000 }

fn Entry.is_cheaper_than(self, other: Entry) -> Bool {
  @cents is some(own) and other.cents is some(others) and own < others
}

// The reply to ESTIMATES, or to BASKETS if no gap may be filled.
fn Model.baskets(self, monday: Int, may_fill: Bool) -> Text {
  all = @setup.markets.map(market => @entry(monday, market, may_fill))
  estimates_go_last = all.any(
    one => one.is_estimate
      and all.any(other => not other.is_estimate and one.is_cheaper_than(other))
  )

  var reply = "OK {all.size} week={week_text(monday)} currency=USD"
  reply.add(" {@basket_change(monday, @setup.markets)}")
  ranked = all.filter(entry => entry.cents is not none)
  for rank in 1..=ranked.size {
    for own in ranked {
      ahead = ranked.count(other => if estimates_go_last and other.is_estimate != own.is_estimate {
        own.is_estimate
      } else {
        other.is_cheaper_than(own)
      })

      if rank == 1 + ahead { reply.add("\n{own.market.name} rank={rank} {own.rest}") }
    }
  }

  for own in all {
    if own.cents is none { reply.add("\n{own.market.name} rank=none {own.rest}") }
  }

  reply
}

// ## Rises

// What's known of one item in one market. `newest` is the Monday of the newest week with a quote.
data Pair { item: Item, quantity: Int, baseline: Int?, newest: Int?, latest: Int? }

fn Model.pair(self, since: Int, monday: Int, market: Market, item: Item, quantity: Int) -> Pair {
  baseline = median([0, 7, 14, 21].filter_map(days => @price(since - days, market, item)))
  newest = [monday, monday - 7, monday - 14]
    .filter(week => week > since and not @latest(week, market, item).is_empty())
    .max()
  latest = if newest is some(week) { @price(week, market, item) } else { none }
  Pair { item, quantity, baseline, newest, latest }
}

fn Pair.is_compared(self) -> Bool { @baseline is not none and @latest is not none }

fn rise_of(pairs: [Pair]) -> F64? {
  compared = pairs.filter(pair => pair.is_compared())
  if compared.is_empty() { return none }
  in_tenths(
    compared.sum(pair => (pair.baseline else 0) * pair.quantity),
    compared.sum(pair => (pair.latest else 0) * pair.quantity),
  )
}

fn rise_text(pairs: [Pair]) -> Text { "rise={rise_of(pairs).map(percent_text) else "none"}" }

// What RISES and ITEM have in common. `rest` gives the end of a market's line.
fn Model.by_rise(
  self,
  since: Int,
  monday: Int,
  basket: [(Item, Int)],
  heading_end: Str,
  rest: fn(Market, [Pair]) -> Text,
) -> Text {
  if since >= monday { return "ERR since" }

  var all = List<Pair>(), ranked = List<(F64, Market, Text)>(), unranked = ""
  for market in @setup.markets {
    pairs = basket.map(((item, quantity)) => @pair(since, monday, market, item, quantity))
    all.extend(pairs)
    figures = "{rise_text(pairs)} {rest(market, pairs)}"
    if rise_of(pairs) is some(rise) {
      ranked.insert(ranked.count(other => other.0 >= rise), (rise, market, figures))
    } else {
      unranked.add("\n{market.name} rank=none {figures}")
    }
  }

  var reply = "OK {@setup.markets.size} since={week_text(since)} week={week_text(monday)}"
  reply.add(" {rise_text(all)} compared={all.count(pair => pair.is_compared())}{heading_end}")
  for (rise, market, figures) in ranked {
    reply.add("\n{market.name} rank={1 + ranked.count(other => other.0 > rise)} {figures}")
  }

  reply + unranked
}

fn Model.rises(self, since: Int, monday: Int) -> Text {
  @by_rise(since, monday, @setup.basket, "", (market, pairs) => {
    var fields = Map<Text, List<Text>>(), most_added = 0
    for name in ["driver", "missing", "stale", "lone", "aside", "far"] { fields[name] = [] }
    for pair in pairs {
      name = pair.item.name
      if not pair.is_compared() { fields.get_or_insert("missing", []).push(name) }
      week = pair.newest else continue
      if pair.latest is none {
        fields.get_or_insert("aside", []).push("{name}:{@reason(week, market, pair.item)}")
      }

      added = ((pair.latest else continue) - (pair.baseline else continue)) * pair.quantity
      if added > most_added {
        most_added = added
        fields["driver"] = [name]
      }

      if week < monday {
        fields.get_or_insert("stale", []).push("{name}:{(monday - week) / 7}")
      }

      if @counted(week, market, pair.item).size == 1 { fields.get_or_insert("lone", []).push(name) }
      if @far(week, market, pair.item) is some(side) {
        fields.get_or_insert("far", []).push("{name}:{side}")
      }
    }

    var text = "compared={pairs.count(pair => pair.is_compared())}"
    for name, items in fields {
      if not items.is_empty() { text.add(" {name}={items.join(",")}") }
    }

    text
  })
}

fn Model.item(self, since: Int, monday: Int, item: Item) -> Text {
  if not @setup.has_item(item) { return "ERR item" }

  @by_rise(since, monday, [(item, 1)], " unit=USD/kg", (market, pairs) => {
    pair = pairs[0]
    prices = "baseline={price_text(pair.baseline)} price={price_text(pair.latest)}"
    week = pair.newest else return "{prices} week=none vendors=0"
    aside = if pair.latest is none { " aside={@reason(week, market, item)}" } else { "" }
    far = @far_field(week, market, item)
    "{prices} week={week_text(week)} vendors={@counted(week, market, item).size}{aside}{far}"
  })
}

// ## The comparison

// The server and the model, which are given the same requests and have to give the same replies.
data Trial {
  desk: Desk = Desk { tables: Setup {}.supplied(), today: date_of(70) },
  model: Model = Model {},
}

fn Trial.reply(edit self, line: Str) -> Text {
  @desk.send(line) catch e { "ERR {e.name}" }
}

fn Trial.report(edit self, report: Report) {
  asked = "{decimal(report.cents)} {report.currency()} {report.measure.name}"
  expect @reply("REPORT {report.stall()} {asked} {date_of(report.day)}") == @model.report(report)
}

// Withdraws whatever quote that report would have replaced.
fn Trial.withdraw(edit self, report: Report) {
  expect @reply("WITHDRAW {report.stall()} {date_of(report.day)}") == @model.withdraw(report)
}

fn Trial.edit_tables(edit self) {
  @model.setup = random_setup()
  @desk.tables = @model.setup.supplied()
}

fn Trial.quotes(edit self, day: Int, market: Market, item: Item) {
  expect @reply("QUOTES {market.name} {item.name} {date_of(day)}")
    == @model.quotes(monday_of(day), market, item)
}

fn Trial.prices(edit self, day: Int, market: Market) {
  expect @reply("PRICES {market.name} {date_of(day)}") == @model.prices(monday_of(day), market)
}

fn Trial.baskets(edit self, day: Int) {
  expect @reply("BASKETS {date_of(day)}") == @model.baskets(monday_of(day), may_fill: false)
}

fn Trial.estimates(edit self, day: Int) {
  expect @reply("ESTIMATES {date_of(day)}") == @model.baskets(monday_of(day), may_fill: true)
}

fn Trial.rises_and_item(edit self, first: Int, last: Int, item: Item) {
  dates = "{date_of(first)} {date_of(last)}"
  (since, monday) = (monday_of(first), monday_of(last))
  expect @reply("RISES {dates}") == @model.rises(since, monday)
  expect @reply("ITEM {item.name} {dates}") == @model.item(since, monday, item)
}

// With one or two vendors, most are alone in their market. With four, they judge each other.
test "every reply agrees with a plain model, as quotes come and go and the tables are edited" {
  vendor_count = each(1, 2, 4)
  simulate(() => {
    var trial = Trial {}
    for _ in 0..100 {
      report = random_report(vendor_count, [1, 3, 4, 7, 10, 11])
      match Sim.below(12) {
        0 => trial.edit_tables()
        1 | 2 => trial.withdraw(report)
        else => trial.report(report)
      }

      trial.quotes(report.day, report.market, report.item)
      trial.prices(report.day, report.market)
      trial.baskets(report.day)
      if monday_of(report.day) != 4 { trial.baskets(10) }
    }
  })
}

// The quotes are spread over nine weeks, so that some lie on each side of every edge.
test "RISES and ITEM agree with a plain model, as quotes come and go and the tables are edited" {
  vendor_count = each(1, 3)
  days = List.filled_by(59, n => n + 1)
  simulate(() => {
    var trial = Trial {}
    for _ in 0..12 {
      for _ in 0..12 {
        report = random_report(vendor_count, days)
        if Sim.below(6) == 0 { trial.withdraw(report) } else { trial.report(report) }
      }

      if Sim.below(3) == 0 { trial.edit_tables() }

      (first, item) = (1 + Sim.below(35), sim.one_of(Item.all))
      trial.rises_and_item(first, max(first - 3 + Sim.below(39), 1), item)
    }
  })
}

// Most stalls have one vendor or none, and half of the prices are the same, so that there are gaps
// to fill, and ties. The quotes are spread over four weeks.
test "ESTIMATES agrees with a plain model, as quotes come and go and the tables are edited" {
  vendor_count = each(1, 2)
  simulate(() => {
    var trial = Trial {}
    for _ in 0..8 {
      for _ in 0..10 {
        var report = random_report(vendor_count, [3, 4, 10, 11, 17, 18])
        if Sim.below(2) == 0 {
          report = Report { ..report, cents: 100, is_in_shillings: false, measure: :kg }
        }

        if Sim.below(4) == 0 { trial.withdraw(report) } else { trial.report(report) }
      }

      if Sim.below(4) == 0 { trial.edit_tables() }
      for monday in [4, 11, 18] { trial.estimates(monday) }
    }
  })
}

// Vendors who are drawn one by one seldom agree on an odd price. Here one report is sent for up to
// three of them, as when a member of staff makes the same slip at each stall.
test "every warning agrees with a plain model, when a market's vendors all ask the same" {
  simulate(() => {
    var trial = Trial {}
    for _ in 0..8 {
      for _ in 0..4 {
        report = random_report(1, [3, 4, 11, 18])
        for vendor in 0..=Sim.below(3) { trial.report(Report { ..report, vendor }) }
      }

      if Sim.below(4) == 0 { trial.edit_tables() }

      (market, item) = (sim.one_of(Market.all), sim.one_of(Item.all))
      for monday in [4, 11, 18] {
        trial.baskets(monday)
        trial.estimates(monday)
        trial.prices(monday, market)
        trial.rises_and_item(-3, monday, item)
      }
    }
  })
}
