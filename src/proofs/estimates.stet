// The lemmas of estimates.stet. The first is a step toward the claim in privacy.stet.
part of estimates

pub proof fn estimate_ignores_names(
  one: Estimate?,
  other: Estimate?,
  lines: [Line],
  a: State,
  b: State,
  tables: Tables,
  last_week: Week,
  market: Name,
) {
  require a.differs_only_in_names(b), is_made_from(one, lines, a, tables, last_week, market)
  require is_made_from(other, lines, b, tables, last_week, market)
  claim identical(one, other)

  prove every line in lines {
    survey.summary_of(a, tables, last_week, market, line.item)
      == survey.summary_of(b, tables, last_week, market, line.item)
  } by {
    survey.summary_ignores_names(a, b, tables, last_week, market, line.item)
  }

  prove exact_sum(lines, a, tables, last_week, market)
    == exact_sum(lines, b, tables, last_week, market)
}

pub proof fn estimate_is_own(basket: Basket, state: State, tables: Tables, week: Week) {
  require comparison.is_basket_of(basket, state, tables, week, :filled)
  claim has_its_estimate(basket, state, tables, week)

  spec items = tables.basket.values()
  spec market = basket.market
  spec last_week = week.week_before()
  prove every at, item in items {
    basket.lines[at].item == item.name
      and basket.lines[at].summary.price == survey.price_of(state, tables, week, market, item.name)
      and basket.lines[at].summary.aside == survey.reason_of(state, tables, week, market, item.name)
  }

  prove basket.lines.count(line => line.summary.price is not none)
    == priced_count(state, tables, week, market)
  prove ((every line in basket.lines { line.summary.aside is none })
      and has_prices_for(basket.lines, state, tables, last_week, market))
    == can_fill_gaps(state, tables, week, market)
  prove exact_sum(basket.lines, state, tables, last_week, market)
    == filled_sum(state, tables, week, market)
}
