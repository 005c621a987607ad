// The lemmas of survey.stet. Most are steps toward the claim in privacy.stet.
part of survey

pub proof fn summary_ignores_names(
  a: State,
  b: State,
  tables: Tables,
  week: Week,
  market: Name,
  item: Name,
) {
  require a.differs_only_in_names(b)
  claim summary_of(a, tables, week, market, item) == summary_of(b, tables, week, market, item)

  prove every other in tables.markets.keys() {
    own_price(a, tables, week, other, item) == own_price(b, tables, week, other, item)
  } by {
    asked_ignores_names(a, b, tables, week, other, item)
    screening.order_is_ignored(
      asked_prices(a, tables, week, other, item),
      asked_prices(b, tables, week, other, item),
      [],
    )
  }

  prove market_prices(a, tables, week, item) == market_prices(b, tables, week, item)

  asked_ignores_names(a, b, tables, week, market, item)

  // The market's own prices differ only in their order, and are judged by the same markets.
  screening.order_is_ignored(
    asked_prices(a, tables, week, market, item),
    asked_prices(b, tables, week, market, item),
    market_prices(a, tables, week, item),
  )
}

proof fn asked_ignores_names(
  a: State,
  b: State,
  tables: Tables,
  week: Week,
  market: Name,
  item: Name,
) {
  require a.differs_only_in_names(b)
  claim is_permutation(
    asked_prices(a, tables, week, market, item),
    asked_prices(b, tables, week, market, item),
  )

  converted_in_any_order(
    a.quotes_for(week, market, item),
    b.quotes_for(week, market, item),
    quote => convert(tables, market, item, quote),
  )
}

proof fn converted_in_any_order(
  a: [(Name, Quote)],
  b: [(Name, Quote)],
  price: fn(Quote) -> UnitPrice?,
) {
  require is_permutation(a.map(((_, quote)) => quote), b.map(((_, quote)) => quote))
  claim is_permutation(
    a.filter_map(((_, quote)) => price(quote)),
    b.filter_map(((_, quote)) => price(quote)),
  )

  prove every wanted: UnitPrice {
    a.filter_map(((_, quote)) => price(quote)).count_of(wanted)
      == b.filter_map(((_, quote)) => price(quote)).count_of(wanted)
  } by {
    // One side's count comes from its quotes alone.
    count_converted(a, price, wanted)

    // So does the other's.
    count_converted(b, price, wanted)
  }
}

proof fn count_converted(
  quotes: [(Name, Quote)],
  price: fn(Quote) -> UnitPrice?,
  wanted: UnitPrice,
) {
  claim quotes.filter_map(((_, quote)) => price(quote)).count_of(wanted)
    == quotes.map(((_, quote)) => quote).count(quote => price(quote) == wanted)

  if quotes.size > 0 { count_converted(quotes[..quotes.size - 1], price, wanted) }
}

proof fn converted_once<T: Exact>(quotes: [T], price: fn(T) -> UnitPrice?) {
  claim quotes.map(price).filter_map(found => found) == quotes.filter_map(price)

  if quotes.size > 0 { converted_once(quotes[..quotes.size - 1], price) }
}
