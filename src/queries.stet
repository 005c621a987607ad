// The commands that only read. Each returns the reply.
import ./amounts { UnitPrice }
import ./baskets { Basket, Line }
import ./names { Name }
import ./protocol { Query }
import ./state { State }
import ./survey { Finding, Survey }
import ./tables { Tables }
import ./weeks { Week }

pub fn run(state: State, tables: Tables, query: Query) -> Text {
  match query {
    :baskets(week) => ranking(state, tables, week)
    :prices(market, week) => prices(state, tables, market, week)
    :quotes(market, item, week) => quotes(state, tables, market, item, week)
  }
}

fn ranking(state: State, tables: Tables, week: Week) -> Text {
  var this_week = Survey(state, tables, week), all = List<Basket>()
  for market in tables.markets {
    lines = tables.basket.map((name, item) => Line {
      item: name,
      quantity: item.quantity,
      price: this_week.price(market, name).median,
    })

    all.push(Basket(market, lines))
  }

  listing(
    "week={week} currency={tables.base_currency.upper_ascii()}",
    baskets.in_order(all).map(basket => basket_line(basket, all)),
  )
}

// What an incomplete basket comes to is never called its cost, so that it can't be taken for one.
fn basket_line(basket: Basket, all: [Basket]) -> Text {
  cost = baskets.cost_text(basket.cost)
  if basket.rank_among(all) is some(rank) { return "{basket.market} rank={rank} cost={cost}" }

  "{basket.market} rank=none cost=none partial={cost} missing={basket.missing_items().join(",")}"
}

fn prices(state: State, tables: Tables, market: Name, week: Week) -> Text {
  tables.check_market(market)
  var this_week = Survey(state, tables, week), lines = List<Text>()
  for name, item in tables.basket {
    found = this_week.price(market, name)
    vendors = found.findings.count(finding => finding.verdict is :counted(_))
    price = "price={price_text(found.median)} unit={tables.price_unit(item)}"
    lines.push("{name} {price} vendors={vendors} aside={found.findings.size - vendors}")
  }

  listing("week={week}", lines)
}

fn quotes(state: State, tables: Tables, market: Name, item: Name, week: Week) -> Text {
  tables.check_market(market)
  unit = tables.price_unit(tables.item(item))
  var this_week = Survey(state, tables, week)
  listing("week={week} unit={unit}", this_week.price(market, item).findings.map(quote_line))
}

fn quote_line(finding: Finding) -> Text {
  Finding { vendor, quote, verdict } = finding
  price: UnitPrice? = match verdict {
    :counted(converted) | :slip(converted) => converted
    :unconverted => none
  }

  amount = quote.price.text().without_trailing_zeros()
  asked = "asked={amount} per={quote.currency.upper_ascii()}/{quote.measure}"
  "{vendor} {verdict.word()} price={price_text(price)} {asked} date={quote.day}"
}

fn price_text(price: UnitPrice?) -> Text { price.map(amounts.unit_price_text) else "none" }

fn listing(heading: Str, lines: [Text]) -> Text {
  var reply = "OK {lines.size} {heading}"
  for line in lines { reply.add("\n{line}") }
  reply
}
