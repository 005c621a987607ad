// What the claims mean by a basket's estimate.
part proofs/estimates

import ./baskets { Basket }
import ./comparison
import ./names { Name }
import ./state { State }
import ./survey
import ./tables { Tables }
import ./weeks { Week }

// This goes by just the market's own quotes and prices, from the asked week and the one before.
pub spec fn has_its_estimate(basket: Basket, state: State, tables: Tables, week: Week) -> Bool {
  priced = priced_count(state, tables, week, basket.market)
  is_due = priced < tables.basket.values().size <= 2 * priced
    and can_fill_gaps(state, tables, week, basket.market)
  if basket.estimate is some(estimate) {
    is_due
      and estimate == (filled_sum(state, tables, week, basket.market) + 50_000_000) / 100_000_000
  } else {
    not is_due
  }
}

spec fn priced_count(state: State, tables: Tables, week: Week, market: Name) -> Int {
  tables.basket.values()
    .count(item => survey.price_of(state, tables, week, market, item.name) is not none)
}

spec fn can_fill_gaps(state: State, tables: Tables, week: Week, market: Name) -> Bool {
  every item in tables.basket.values() {
    if survey.price_of(state, tables, week, market, item.name) is none {
      state.quotes_for(week, market, item.name).size == 0
        and survey.price_of(state, tables, week.week_before(), market, item.name) is not none
    }
  }
}

spec fn filled_sum(state: State, tables: Tables, week: Week, market: Name) -> Int {
  tables.basket.values().sum(item => {
    price = survey.price_of(state, tables, week, market, item.name)
      else survey.price_of(state, tables, week.week_before(), market, item.name)
    (price else 0) * item.quantity.units
  })
}
