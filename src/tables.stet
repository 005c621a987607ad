// The supplied tables: the markets, the basket, the local measures and the exchange rates.
// README.md describes their files.
import csv
import time { Date }
import ./amounts { Quantity, Rate, UnitPrice }
import ./names { Name }
import ./rejection { Rejection }
import ./state { Quote }

// An item, and how much of it a household needs.
pub data Item { name: Name, quantity: Quantity, unit: Name }

// A measure with no market has that size wherever the market doesn't have its own.
data MeasureKey { item: Name, measure: Name, market: Name? }

data DatedRate { from: Date, rate: Rate }

pub type Tables {
  pub readonly base_currency: Name,
  pub readonly markets: Set<Name>,
  pub readonly basket: Map<Name, Item>,
  sizes: Map<MeasureKey, Quantity>,
  rates: Map<Name, List<DatedRate>>,  // Each currency's rates, from the earliest.
}
  claim every _, history in @rates { is_in_date_order(history) }

spec fn is_in_date_order(history: [DatedRate]) -> Bool {
  every at, later in history {
    every earlier in history[..at] { earlier.from < later.from }
  }
}

// ## Converting

pub fn Tables.check_market(self, market: Name) {
  if not @markets.has(market) { fail Rejection.market }
}

pub fn Tables.item(self, name: Name) -> read Item fails Rejection {
  @basket.get(name) else fail Rejection.item
}

// What an item's prices are given in, such as USD/kg.
pub fn Tables.price_unit(self, item: Item) -> Text { "{@base_currency.upper_ascii()}/{item.unit}" }

// What the quote comes to for one of the item's standard units, in the base currency.
pub fn Tables.unit_price(self, market: Name, item: Name, quote: Quote) -> UnitPrice
    fails Rejection {
  // It's converted at the rate of the quote's own day, by the market's own measure if it has one.
  spec own = @sizes.get(MeasureKey { item, measure: quote.measure, market })
  spec general = @sizes.get(MeasureKey { item, measure: quote.measure, market: none })
  spec history = @rates.get(quote.currency) else []
  claim if (own else general) is some(held) {
    every row in history {
      if is_in_force(row, history, quote.day) {
        if amounts.unit_price(quote.price, row.rate, held) is some(price) {
          succeeds and result == price
        } else {
          fails :range
        }
      }
    }
  }

  // Nothing is guessed.
  claim if succeeds {
    (own else general) is not none and any row in history { is_in_force(row, history, quote.day) }
  }

  size = @size_of(market, item, quote.measure) else fail Rejection.measure
  rate = @rate_on(quote.currency, quote.day)
  amounts.unit_price(quote.price, rate, size) else fail Rejection.range
}

fn Tables.size_of(self, market: Name, item: Name, measure: Name) -> Quantity? {
  @sizes.get(MeasureKey { item, measure, market })
    else @sizes.get(MeasureKey { item, measure, market: none })
}

fn Tables.rate_on(self, currency: Name, day: Date) -> Rate {
  rates = @rates.get(currency) else fail Rejection.currency
  begun = rates.partition_point(row => row.from <= day)
  if begun == 0 { fail Rejection.rate }
  rates[begun - 1].rate
}

spec fn is_in_force(row: DatedRate, history: [DatedRate], day: Date) -> Bool {
  row.from <= day and not any other in history { row.from < other.from <= day }
}

// ## Reading

pub data Sources { markets: Text, basket: Text, measures: Text, rates: Text }
pub data InvalidTable { file: Text, problem: Text }

data MarketRow { market: Text }
data BasketRow { item: Text, quantity: Quantity, unit: Text }
data MeasureRow { item: Text, measure: Text, market: Text?, size: Quantity }
data RateRow { currency: Text, from: Date, rate: Rate }

MarketRow is csv.Csv
BasketRow is csv.Csv
MeasureRow is csv.Csv
RateRow is csv.Csv

pub fn read(sources: Sources) -> Tables {
  markets = read_markets(sources.markets)
  basket = read_basket(sources.basket)
  sizes = read_sizes(sources.measures, markets, basket)
  (base_currency, rates) = read_rates(sources.rates)
  Tables { base_currency, markets, basket, sizes, rates }
}

fn read_markets(text: Str) -> Set<Name> {
  file = "markets.csv"
  var markets = Set<Name>()
  for row in rows<MarketRow>(file, text) {
    market = read_name(file, row.market)
    if not markets.add(market) {
      fail InvalidTable { file, problem: "{market} is listed twice" }
    }
  }

  if markets.is_empty() { fail InvalidTable { file, problem: "it has no markets" } }
  markets
}

fn read_basket(text: Str) -> Map<Name, Item> {
  file = "basket.csv"
  var basket = Map<Name, Item>()
  for row in strict_rows<BasketRow>(file, text) {
    name = read_name(file, row.item)
    if basket.has(name) {
      fail InvalidTable { file, problem: "{name} is listed twice" }
    }

    basket[name] = Item { name, quantity: row.quantity, unit: read_name(file, row.unit) }
  }

  if basket.is_empty() { fail InvalidTable { file, problem: "it has no items" } }
  basket
}

fn read_sizes(text: Str, markets: Set<Name>, basket: Map<Name, Item>) -> Map<MeasureKey, Quantity> {
  file = "measures.csv"
  var sizes = Map<MeasureKey, Quantity>()
  for name, item in basket {
    sizes[MeasureKey { item: name, measure: item.unit, market: none }] = 1
  }

  for row in strict_rows<MeasureRow>(file, text) {
    key = MeasureKey {
      item: read_name(file, row.item),
      measure: read_name(file, row.measure),
      market: if row.market is some(cell) { read_name(file, cell) } else { none },
    }

    item = basket.get(key.item)
      else fail InvalidTable { file, problem: "{key.item} isn't in basket.csv" }
    if key.market is some(market) and not markets.has(market) {
      fail InvalidTable { file, problem: "{market} isn't in markets.csv" }
    }

    if sizes.has(key) or key.measure == item.unit {
      fail InvalidTable { file, problem: "a {key.measure} of {key.item} already has a size" }
    }

    sizes[key] = row.size
  }

  sizes
}

// Also returns the base currency, which is the first row's.
fn read_rates(text: Str) -> (Name, Map<Name, List<DatedRate>>) {
  claim if succeeds {
    every _, history in result.1 { is_in_date_order(history) }
  }

  file = "rates.csv"
  all_rows = strict_rows<RateRow>(file, text)
  first = all_rows.first() else fail InvalidTable { file, problem: "it has no rates" }
  base_currency = read_name(file, first.currency)

  var rates = Map<Name, List<DatedRate>>()
  by_date = all_rows.sorted_by(each_row => each_row.from)
  for at, row in by_date {
    invariant every _, known in rates { is_in_date_order(known) }
    invariant every _, known in rates {
      every dated in known { at > 0 and dated.from <= by_date[at - 1].from }
    }

    currency = read_name(file, row.currency)
    if currency == base_currency and row.rate != 1 {
      fail InvalidTable { file, problem: "{currency} comes first, so its rate has to be 1" }
    }

    edit history = rates.get_or_insert(currency, [])
    if history.last()?.from == row.from {
      fail InvalidTable { file, problem: "{currency} has two rates from {row.from}" }
    }

    history.push(DatedRate { from: row.from, rate: row.rate })
  }

  (base_currency, rates)
}

fn rows<Row: csv.Csv + Owned>(file: Str, text: Str) -> List<Row> {
  csv.decode<Row>(text, ',', csv.RecordOptions { trim_cells: true }) catch e {
    fail InvalidTable { file, problem: "{e}" }
  }
}

// A table that holds numbers may have only its own columns. Any other could take the end of a
// number such as 3,700, which would then be read as 3.
fn strict_rows<Row: csv.Csv + Owned>(file: Str, text: Str) -> List<Row> {
  var header = csv.reader(text, ',')
  _ = header.next() catch e { fail InvalidTable { file, problem: "{e}" } }

  own = csv.column_names<Row>()
  var unseen = Set.of(own), others = List<Text>()
  for cell in header.row {
    heading = cell.trim()
    if unseen.swap_remove(heading) { continue }
    others.push(if heading.is_empty() { "one with no heading" } else { "'{heading}'" })
  }

  if not others.is_empty() {
    problem = "it may only have the columns {own.join(",")}, but also has {others.join(" and ")}"
    fail InvalidTable { file, problem }
  }

  rows<Row>(file, text)
}

fn read_name(file: Str, cell: Str) -> Name {
  names.read(cell) else fail InvalidTable { file, problem: "'{cell}' isn't a name" }
}
