// The lemmas of estimates.stet.
part of estimates

pub proof fn estimate_is_own(basket: Basket, state: State, tables: Tables, week: Week) {
  require comparison.is_basket_of(basket, state, tables, week, :filled)
  claim has_its_estimate(basket, state, tables, week)

  spec items = tables.basket.values()
  spec market = basket.market
  spec last_week = week.week_before()
  prove every at, item in items {
    basket.lines[at].item == item.name
      and basket.lines[at].summary.price == survey.price_of(state, tables, week, market, item.name)
      and basket.lines[at].summary.aside == survey.reason_of(state, tables, week, market, item.name)
  }

  prove basket.lines.count(line => line.summary.price is not none)
    == priced_count(state, tables, week, market)
  prove ((every line in basket.lines { line.summary.aside is none })
      and has_prices_for(basket.lines, state, tables, last_week, market))
    == can_fill_gaps(state, tables, week, market)
  prove exact_sum(basket.lines, state, tables, last_week, market)
    == filled_sum(state, tables, week, market)
}
