// What an incomplete basket comes to, with last week's prices for the items that it lacks.
part proofs/estimates

import ./baskets { Basket, Line }
import ./comparison
import ./names { Name }
import ./state { State }
import ./survey { Survey }
import ./tables { Tables }
import ./warnings { Source }
import ./weeks { Week }

pub data Estimate {
  amount: i128,           // in hundredths
  sources: List<Source>,  // so that it carries the warnings of every price that's in it
}

pub fn of(lines: [Line], market: Name, edit last_week: Survey) -> Estimate? {
  spec state = old last_week.state
  spec tables = old last_week.tables
  spec week = old last_week.week
  claim last_week.is_of(state, tables, week)
  claim is_made_from(result, lines, state, tables, week, market)

  amount = try amount_for(lines)
  var sources = List<Source>()
  for done, line in lines {
    invariant sources == sources_of(lines[..done], state, tables, week, market)

    sources.push(
      if line.price() is none {
        Source { item: line.item, role: :filled, summary: last_week.summary(market, line.item) }
      } else {
        line.source()
      }
    )
  }

  Estimate { amount, sources }
}

fn amount_for(lines: [Line]) -> i128? {
  claim (result is not none) == can_be_filled(lines)
  claim if result is some(amount) { amount == shown_estimate(lines) }

  priced = lines.count(line => line.price() is not none)
  if priced == lines.size or 2 * priced < lines.size { return none }

  var exact: i128 = 0
  for line in lines { exact += try filled_cost(line) }
  baskets.in_hundredths(exact)
}

// An item that was quoted and set aside is never filled, since an older price could hide a jump.
fn filled_cost(line: Line) -> i128? {
  if line.price() is not none { return line.cost() }
  if line.summary.aside is not none { return none }
  i128(try line.last_price) * line.quantity.units
}

// ## What the claims mean by an estimate of some lines

pub spec fn is_made_from(
  estimate: Estimate?,
  lines: [Line],
  state: State,
  tables: Tables,
  last_week: Week,
  market: Name,
) -> Bool {
  (estimate is not none) == can_be_filled(lines)
    and if estimate is some(found) {
      found.amount == shown_estimate(lines)
        and found.sources == sources_of(lines, state, tables, last_week, market)
    }
}

spec fn can_be_filled(lines: [Line]) -> Bool {
  priced = lines.count(line => line.summary.price is not none)
  priced < lines.size <= 2 * priced and every line in lines {
    if line.summary.price is none { line.summary.aside is none and line.last_price is not none }
  }
}

spec fn shown_estimate(lines: [Line]) -> Int {
  exact = lines.sum(line => (line.summary.price else line.last_price else 0) * line.quantity.units)
  (exact + 50_000_000) / 100_000_000
}

spec fn sources_of(
  lines: [Line],
  state: State,
  tables: Tables,
  last_week: Week,
  market: Name,
) -> [Source] {
  lines.map(line => if line.summary.price is none {
    summary = survey.summary_of(state, tables, last_week, market, line.item)
    Source { item: line.item, role: :filled, summary }
  } else {
    Source { item: line.item, role: :used, summary: line.summary }
  })
}

// ## What that comes to in a market's own prices

// This goes by just the market's own quotes and prices, from the asked week and the one before.
pub spec fn has_its_estimate(basket: Basket, state: State, tables: Tables, week: Week) -> Bool {
  priced = priced_count(state, tables, week, basket.market)
  is_due = priced < tables.basket.values().size <= 2 * priced
    and can_fill_gaps(state, tables, week, basket.market)
  if basket.estimate is some(estimate) {
    is_due
      and estimate.amount
        == (filled_sum(state, tables, week, basket.market) + 50_000_000) / 100_000_000
  } else {
    not is_due
  }
}

spec fn priced_count(state: State, tables: Tables, week: Week, market: Name) -> Int {
  tables.basket.values()
    .count(item => survey.price_of(state, tables, week, market, item.name) is not none)
}

spec fn can_fill_gaps(state: State, tables: Tables, week: Week, market: Name) -> Bool {
  every item in tables.basket.values() {
    if survey.price_of(state, tables, week, market, item.name) is none {
      state.quotes_for(week, market, item.name).size == 0
        and survey.price_of(state, tables, week.week_before(), market, item.name) is not none
    }
  }
}

spec fn filled_sum(state: State, tables: Tables, week: Week, market: Name) -> Int {
  tables.basket.values().sum(item => {
    price = survey.price_of(state, tables, week, market, item.name)
      else survey.price_of(state, tables, week.week_before(), market, item.name)
    (price else 0) * item.quantity.units
  })
}
