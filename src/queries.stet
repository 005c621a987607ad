// The commands that only read. Each returns the reply.
import ./amounts { UnitPrice }
import ./baskets { Basket, Line }
import ./changes
import ./names { Name }
import ./protocol { Query }
import ./rejection { Rejection }
import ./state { State }
import ./survey { Finding, Survey }
import ./tables { Item, Tables }
import ./weeks { Week }

pub fn run(state: State, tables: Tables, query: Query) -> Text {
  match query {
    :baskets(week) => ranking(state, tables, week)
    :prices(market, week) => prices(state, tables, market, week)
    :quotes(market, item, week) => quotes(state, tables, market, item, week)
  }
}

type TwoWeeks { this_week: Survey, last_week: Survey }

fn TwoWeeks.new(state: State, tables: Tables, week: Week) -> TwoWeeks {
  previous = week.previous() else fail Rejection.date
  TwoWeeks { this_week: Survey(state, tables, week), last_week: Survey(state, tables, previous) }
}

fn TwoWeeks.line(edit self, market: Name, item: Item) -> Line {
  Line {
    item: item.name,
    quantity: item.quantity,
    price: @this_week.price(market, item.name).median,
    last_price: @last_week.price(market, item.name).median,
  }
}

fn ranking(state: State, tables: Tables, week: Week) -> Text {
  var surveys = TwoWeeks(state, tables, week), all = List<Basket>()
  for market in tables.markets {
    all.push(Basket(market, tables.basket.map((_, item) => surveys.line(market, item))))
  }

  overall = change_text(all.flat_map(basket => basket.lines))
  listing(
    "week={week} currency={tables.base_currency.upper_ascii()} {overall}",
    baskets.in_order(all).map(basket => basket_line(basket, all)),
  )
}

// What an incomplete basket comes to is never called its cost, so that it can't be taken for one.
fn basket_line(basket: Basket, all: [Basket]) -> Text {
  cost = baskets.cost_text(basket.cost)
  change = change_text(basket.lines)
  if basket.rank_among(all) is some(rank) {
    return "{basket.market} rank={rank} cost={cost} {change}"
  }

  missing = basket.missing_items().join(",")
  "{basket.market} rank=none cost=none {change} partial={cost} missing={missing}"
}

fn change_text(lines: [Line]) -> Text {
  change = changes.over(lines)
  "change={change.percent_text()} compared={change.compared}"
}

fn prices(state: State, tables: Tables, market: Name, week: Week) -> Text {
  tables.check_market(market)
  var surveys = TwoWeeks(state, tables, week), lines = List<Text>()
  for name, item in tables.basket {
    line = surveys.line(market, item)
    price = "price={price_text(line.price)} unit={tables.price_unit(item)}"
    change = changes.over([line]).percent_text()

    findings = surveys.this_week.price(market, name).findings
    vendors = findings.count(finding => finding.verdict is :counted(_))
    lines.push("{name} {price} vendors={vendors} aside={findings.size - vendors} change={change}")
  }

  listing("week={week}", lines)
}

fn quotes(state: State, tables: Tables, market: Name, item: Name, week: Week) -> Text {
  tables.check_market(market)
  unit = tables.price_unit(tables.item(item))
  var this_week = Survey(state, tables, week)
  listing("week={week} unit={unit}", this_week.price(market, item).findings.map(quote_line))
}

fn quote_line(finding: Finding) -> Text {
  Finding { vendor, quote, verdict } = finding
  price: UnitPrice? = match verdict {
    :counted(converted) | :slip(converted) => converted
    :unconverted => none
  }

  amount = quote.price.text().without_trailing_zeros()
  asked = "asked={amount} per={quote.currency.upper_ascii()}/{quote.measure}"
  "{vendor} {verdict.word()} price={price_text(price)} {asked} date={quote.day}"
}

fn price_text(price: UnitPrice?) -> Text { price.map(amounts.unit_price_text) else "none" }

fn listing(heading: Str, lines: [Text]) -> Text {
  var reply = "OK {lines.size} {heading}"
  for line in lines { reply.add("\n{line}") }
  reply
}
