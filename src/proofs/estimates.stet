// The lemmas of estimates.stet.
part of estimates

pub proof fn estimate_is_own(basket: Basket, state: State, tables: Tables, week: Week) {
  require comparison.is_basket_of(basket, state, tables, week, :filled)
  claim has_its_estimate(basket, state, tables, week)

  spec items = tables.basket.values()
  prove every at, item in items {
    basket.lines[at].summary.price == survey.price_of(state, tables, week, basket.market, item.name)
      and basket.lines[at].last_price
        == survey.price_of(state, tables, week.week_before(), basket.market, item.name)
      and basket.lines[at].summary.aside
        == survey.reason_of(state, tables, week, basket.market, item.name)
  }

  prove basket.lines.count(line => line.summary.price is not none)
    == priced_count(state, tables, week, basket.market)
  prove basket.is_complete == (priced_count(state, tables, week, basket.market) == items.size)
  prove (every line in basket.lines {
    if line.summary.price is none { line.summary.aside is none and line.last_price is not none }
  }) == can_fill_gaps(state, tables, week, basket.market)

  prove basket.lines.sum(
    line => (line.summary.price else line.last_price else 0) * line.quantity.units
  ) == filled_sum(state, tables, week, basket.market)
}
