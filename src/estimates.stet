// What an incomplete basket comes to, with last week's prices for the items that it lacks.
part proofs/estimates

import ./baskets { Basket, Line }
import ./comparison
import ./names { Name }
import ./state { State }
import ./survey { Survey }
import ./tables { Tables }
import ./warnings { Source }
import ./weeks { Week }

pub data Estimate {
  amount: i128,           // in hundredths
  sources: List<Source>,  // so that it carries the warnings of every price that's in it
}

pub fn of(lines: [Line], market: Name, edit last_week: Survey) -> Estimate? {
  spec state = old last_week.state
  spec tables = old last_week.tables
  spec week = old last_week.week
  claim last_week.is_of(state, tables, week)
  claim is_made_from(result, lines, state, tables, week, market)

  if not may_be_filled(lines) { return none }

  var sources = List<Source>(), exact: i128 = 0
  for done, line in lines {
    invariant sources == sources_of(lines[..done], state, tables, week, market)
    invariant exact == exact_sum(lines[..done], state, tables, week, market)
    invariant has_prices_for(lines[..done], state, tables, week, market)

    source = if line.price() is none {
      Source { item: line.item, role: :filled, summary: last_week.summary(market, line.item) }
    } else {
      line.source()
    }

    exact += i128(try source.summary.price) * line.quantity.units
    sources.push(source)
  }

  Estimate { amount: baskets.in_hundredths(exact), sources }
}

// An item that was quoted and set aside is never filled, since an older price could hide a jump.
fn may_be_filled(lines: [Line]) -> Bool {
  priced = lines.count(line => line.price() is not none)
  priced < lines.size <= 2 * priced and lines.all(line => line.summary.aside is none)
}

// ## What the claims mean by an estimate of some lines

pub spec fn is_made_from(
  estimate: Estimate?,
  lines: [Line],
  state: State,
  tables: Tables,
  last_week: Week,
  market: Name,
) -> Bool {
  priced = lines.count(line => line.summary.price is not none)
  is_due = priced < lines.size <= 2 * priced
    and (every line in lines { line.summary.aside is none })
    and has_prices_for(lines, state, tables, last_week, market)
  (estimate is not none) == is_due
    and if estimate is some(found) {
      found.amount
          == (exact_sum(lines, state, tables, last_week, market) + 50_000_000) / 100_000_000
        and found.sources == sources_of(lines, state, tables, last_week, market)
    }
}

spec fn has_prices_for(
  lines: [Line],
  state: State,
  tables: Tables,
  last_week: Week,
  market: Name,
) -> Bool {
  every line in lines {
    line.summary.price is not none
      or survey.price_of(state, tables, last_week, market, line.item) is not none
  }
}

spec fn exact_sum(
  lines: [Line],
  state: State,
  tables: Tables,
  last_week: Week,
  market: Name,
) -> Int {
  lines.sum(line => {
    price = line.summary.price else survey.price_of(state, tables, last_week, market, line.item)
    (price else 0) * line.quantity.units
  })
}

spec fn sources_of(
  lines: [Line],
  state: State,
  tables: Tables,
  last_week: Week,
  market: Name,
) -> [Source] {
  lines.map(line => if line.summary.price is none {
    summary = survey.summary_of(state, tables, last_week, market, line.item)
    Source { item: line.item, role: :filled, summary }
  } else {
    Source { item: line.item, role: :used, summary: line.summary }
  })
}

// ## What that comes to in a market's own prices

// This goes by just the market's own quotes and prices, from the asked week and the one before.
pub spec fn has_its_estimate(basket: Basket, state: State, tables: Tables, week: Week) -> Bool {
  priced = priced_count(state, tables, week, basket.market)
  is_due = priced < tables.basket.values().size <= 2 * priced
    and can_fill_gaps(state, tables, week, basket.market)
  if basket.estimate is some(estimate) {
    is_due
      and estimate.amount
        == (filled_sum(state, tables, week, basket.market) + 50_000_000) / 100_000_000
  } else {
    not is_due
  }
}

spec fn priced_count(state: State, tables: Tables, week: Week, market: Name) -> Int {
  tables.basket.values()
    .count(item => survey.price_of(state, tables, week, market, item.name) is not none)
}

spec fn can_fill_gaps(state: State, tables: Tables, week: Week, market: Name) -> Bool {
  every item in tables.basket.values() {
    if survey.price_of(state, tables, week, market, item.name) is none {
      state.quotes_for(week, market, item.name).size == 0
        and survey.price_of(state, tables, week.week_before(), market, item.name) is not none
    }
  }
}

spec fn filled_sum(state: State, tables: Tables, week: Week, market: Name) -> Int {
  tables.basket.values().sum(item => {
    price = survey.price_of(state, tables, week, market, item.name)
      else survey.price_of(state, tables, week.week_before(), market, item.name)
    (price else 0) * item.quantity.units
  })
}
