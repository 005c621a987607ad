// The commands that only read. Each returns the reply.
import ./amounts { UnitPrice }
import ./baskets { Basket, Line }
import ./changes { Change }
import ./comparison
import ./names { Name }
import ./protocol { Query }
import ./ranks { Ranking, Standing }
import ./rises { Rise }
import ./state { State }
import ./survey { Finding, Summary, Survey }
import ./tables { Item, Tables }
import ./trends { Period }
import ./warnings { Warnings }
import ./weeks { Week }

pub fn run(state: State, tables: Tables, query: Query) -> Text {
  match query {
    :baskets(week) => ranking(tables, week, comparison.ranking(state, tables, week, :left_open))
    :estimates(week) => ranking(tables, week, comparison.ranking(state, tables, week, :filled))
    :prices(market, week) =>
      prices(tables, week, comparison.item_prices(state, tables, market, week))
    :rises(period) =>
      basket_rises(period, rises.ranking(state, tables, tables.basket.values(), period))
    :item(name, period) => {
      item = tables.item(name)
      item_rises(tables, item, period, rises.ranking(state, tables, [item], period))
    }
    :quotes(market, item, week) => quotes(state, tables, market, item, week)
  }
}

fn ranking(tables: Tables, week: Week, ranked: Ranking<Basket>) -> Text {
  listing(
    "week={week} currency={tables.base_currency.upper_ascii()} {change_text(ranked.overall)}",
    ranked.standings.map(basket_line),
  )
}

// What an incomplete basket comes to is never called its cost, so that it can't be taken for one.
fn basket_line(standing: Standing<Basket>) -> Text {
  basket = standing.entry
  change = change_text(basket.change)
  warned = basket.warnings()
  figures = if basket.is_complete {
    "cost={basket.cost_text()} {change}"
  } else {
    amount =
      basket.estimate.map(found => "estimate={baskets.money_text(found.amount)}") else "cost=none"
    "{amount} {change} partial={basket.cost_text()}"
  }

  "{basket.market} rank={rank_text(standing.rank)} {figures}"
    + field("missing", warned.missing.join(","))
    + warnings_text(warned)
}

fn warnings_text(warned: Warnings) -> Text {
  reasons = warned.aside.map(((item, reason)) => "{item}:{reason.name}")
  sides = warned.far.map(((item, side)) => "{item}:{side.name}")
  field("lone", warned.lone.join(","))
    + field("aside", reasons.join(","))
    + field("far", sides.join(","))
}

// A field at the end of a line, which is left out if it's empty.
fn field(name: Str, value: Str) -> Text {
  if value.is_empty() { "" } else { " {name}={value}" }
}

fn change_text(change: Change) -> Text {
  "change={change.percent_text()} compared={change.compared}"
}

fn prices(tables: Tables, week: Week, lines: [Line]) -> Text {
  listing("week={week}", lines.map(line => price_line(tables, line)))
}

fn price_line(tables: Tables, line: Line) -> Text {
  Summary { price, quoted, counted, far, .. } = line.summary
  figure = "price={price_text(price)} unit={tables.price_unit(tables.item(line.item))}"
  change = changes.over([line.pair()]).percent_text()
  "{line.item} {figure} vendors={counted} aside={quoted - counted} change={change}"
    + field("far", far?.name else "")
}

fn basket_rises(period: Period, ranked: Ranking<Rise>) -> Text {
  listing(rise_heading(period, ranked.overall), ranked.standings.map(rise_line))
}

fn rise_line(standing: Standing<Rise>) -> Text {
  rise = standing.entry
  warned = rise.warnings()
  stale = rise.stale_items().map(((item, weeks_old)) => "{item}:{weeks_old}")
  "{rise_text(standing)} compared={rise.change.compared}"
    + field("driver", rise.driver() else "")
    + field("missing", warned.missing.join(","))
    + field("stale", stale.join(","))
    + warnings_text(warned)
}

fn item_rises(tables: Tables, item: Item, period: Period, ranked: Ranking<Rise>) -> Text {
  listing(
    "{rise_heading(period, ranked.overall)} unit={tables.price_unit(item)}",
    ranked.standings.map(item_line),
  )
}

fn item_line(standing: Standing<Rise>) -> Text {
  trend = standing.entry.trends[0]
  Summary { price, counted, aside, far, .. } = trend.summary()
  week = trend.newest.map(newest => "{newest.week}") else "none"
  both_prices = "baseline={price_text(trend.baseline)} price={price_text(price)}"
  "{rise_text(standing)} {both_prices} week={week} vendors={counted}"
    + field("aside", aside?.name else "")
    + field("far", far?.name else "")
}

fn rise_heading(period: Period, overall: Change) -> Text {
  dates = "since={period.since} week={period.week}"
  "{dates} rise={overall.percent_text()} compared={overall.compared}"
}

fn rise_text(standing: Standing<Rise>) -> Text {
  rise = standing.entry
  "{rise.market} rank={rank_text(standing.rank)} rise={rise.change.percent_text()}"
}

fn quotes(state: State, tables: Tables, market: Name, item: Name, week: Week) -> Text {
  tables.check_market(market)
  unit = tables.price_unit(tables.item(item))
  var this_week = Survey(state, tables, week)
  listing("week={week} unit={unit}", this_week.findings(market, item).map(quote_line))
}

fn quote_line(finding: Finding) -> Text {
  Finding { vendor, quote, verdict } = finding
  price: UnitPrice? = match verdict {
    :counted(converted) | :slip(converted) => converted
    :unconverted => none
  }

  amount = quote.price.text().without_trailing_zeros()
  asked = "asked={amount} per={quote.currency.upper_ascii()}/{quote.measure}"
  "{vendor} {verdict.word()} price={price_text(price)} {asked} date={quote.day}"
}

fn rank_text(rank: Int?) -> Text { rank.map(known => "{known}") else "none" }

fn price_text(price: UnitPrice?) -> Text { price.map(amounts.unit_price_text) else "none" }

fn listing(heading: Str, lines: [Text]) -> Text {
  var reply = "OK {lines.size} {heading}"
  for line in lines { reply.add("\n{line}") }
  reply
}
