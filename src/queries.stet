// The commands that only read. Each returns the reply.
import ./amounts { UnitPrice }
import ./baskets { Basket, Line }
import ./changes { Change }
import ./comparison { ItemPrice }
import ./names { Name }
import ./protocol { Query }
import ./ranks { Ranking, Standing }
import ./rises { Rise }
import ./screening { Far, Reason }
import ./state { State }
import ./survey { Finding, Survey }
import ./tables { Item, Tables }
import ./trends { Period }
import ./weeks { Week }

pub fn run(state: State, tables: Tables, query: Query) -> Text {
  match query {
    :baskets(week) => ranking(tables, week, comparison.ranking(state, tables, week, :left_open))
    :estimates(week) => ranking(tables, week, comparison.ranking(state, tables, week, :filled))
    :prices(market, week) =>
      prices(tables, week, comparison.item_prices(state, tables, market, week))
    :rises(period) =>
      basket_rises(period, rises.ranking(state, tables, tables.basket.values(), period))
    :item(name, period) => {
      item = tables.item(name)
      item_rises(tables, item, period, rises.ranking(state, tables, [item], period))
    }
    :quotes(market, item, week) => quotes(state, tables, market, item, week)
  }
}

fn ranking(tables: Tables, week: Week, ranked: Ranking<Basket>) -> Text {
  listing(
    "week={week} currency={tables.base_currency.upper_ascii()} {change_text(ranked.overall)}",
    ranked.standings.map(basket_line),
  )
}

// What an incomplete basket comes to is never called its cost, so that it can't be taken for one.
fn basket_line(standing: Standing<Basket>) -> Text {
  basket = standing.entry
  change = change_text(basket.change)
  figures = if basket.is_complete {
    "cost={basket.cost_text()} {change}"
  } else {
    amount = basket.estimate_text().map(estimate => "estimate={estimate}") else "cost=none"
    "{amount} {change} partial={basket.cost_text()} missing={basket.missing_items().join(",")}"
  }

  "{basket.market} rank={rank_text(standing.rank)} {figures}"
    + warnings_text(basket.lone_items(), basket.items_set_aside(), basket.far_items())
}

fn warnings_text(lone: [Name], aside: [(Name, Reason)], far: [(Name, Far)]) -> Text {
  reasons = aside.map(((item, reason)) => "{item}:{reason.name}")
  sides = far.map(((item, side)) => "{item}:{side.name}")
  field("lone", lone.join(",")) + field("aside", reasons.join(",")) + field("far", sides.join(","))
}

// A field at the end of a line, which is left out if it's empty.
fn field(name: Str, value: Str) -> Text {
  if value.is_empty() { "" } else { " {name}={value}" }
}

fn change_text(change: Change) -> Text {
  "change={change.percent_text()} compared={change.compared}"
}

fn prices(tables: Tables, week: Week, all: [ItemPrice]) -> Text {
  listing("week={week}", all.map(found => price_line(tables, found)))
}

fn price_line(tables: Tables, found: ItemPrice) -> Text {
  ItemPrice { item, line, quoted, counted } = found
  price = "price={price_text(line.price)} unit={tables.price_unit(item)}"
  change = changes.over([line.pair()]).percent_text()
  "{item.name} {price} vendors={counted} aside={quoted - counted} change={change}"
    + field("far", line.warnings.far?.name else "")
}

fn basket_rises(period: Period, ranked: Ranking<Rise>) -> Text {
  listing(rise_heading(period, ranked.overall), ranked.standings.map(rise_line))
}

fn rise_line(standing: Standing<Rise>) -> Text {
  rise = standing.entry
  stale = rise.stale_items().map(((item, weeks_old)) => "{item}:{weeks_old}")
  "{rise_text(standing)} compared={rise.change.compared}"
    + field("driver", rise.driver() else "")
    + field("missing", rise.missing_items().join(","))
    + field("stale", stale.join(","))
    + warnings_text(rise.lone_items(), rise.items_set_aside(), rise.far_items())
}

fn item_rises(tables: Tables, item: Item, period: Period, ranked: Ranking<Rise>) -> Text {
  listing(
    "{rise_heading(period, ranked.overall)} unit={tables.price_unit(item)}",
    ranked.standings.map(item_line),
  )
}

fn item_line(standing: Standing<Rise>) -> Text {
  trend = standing.entry.trends[0]
  both_prices = "baseline={price_text(trend.baseline)} price={price_text(trend.latest())}"
  source = if trend.newest is some(newest) {
    "week={newest.week} vendors={newest.vendors}"
      + field("aside", newest.aside?.name else "")
      + field("far", newest.far?.name else "")
  } else {
    "week=none vendors=0"
  }

  "{rise_text(standing)} {both_prices} {source}"
}

fn rise_heading(period: Period, overall: Change) -> Text {
  dates = "since={period.since} week={period.week}"
  "{dates} rise={overall.percent_text()} compared={overall.compared}"
}

fn rise_text(standing: Standing<Rise>) -> Text {
  "{standing.entry.market} rank={rank_text(standing.rank)} rise={standing.entry.change.percent_text()}"
}

fn quotes(state: State, tables: Tables, market: Name, item: Name, week: Week) -> Text {
  tables.check_market(market)
  unit = tables.price_unit(tables.item(item))
  var this_week = Survey(state, tables, week)
  listing("week={week} unit={unit}", this_week.price(market, item).findings.map(quote_line))
}

fn quote_line(finding: Finding) -> Text {
  Finding { vendor, quote, verdict } = finding
  price: UnitPrice? = match verdict {
    :counted(converted) | :slip(converted) => converted
    :unconverted => none
  }

  amount = quote.price.text().without_trailing_zeros()
  asked = "asked={amount} per={quote.currency.upper_ascii()}/{quote.measure}"
  "{vendor} {verdict.word()} price={price_text(price)} {asked} date={quote.day}"
}

fn rank_text(rank: Int?) -> Text { rank.map(known => "{known}") else "none" }

fn price_text(price: UnitPrice?) -> Text { price.map(amounts.unit_price_text) else "none" }

fn listing(heading: Str, lines: [Text]) -> Text {
  var reply = "OK {lines.size} {heading}"
  for line in lines { reply.add("\n{line}") }
  reply
}
