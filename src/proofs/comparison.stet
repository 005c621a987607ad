// The lemmas of comparison.stet. Most are steps toward the claim in privacy.stet.
part of comparison

pub proof fn ranking_ignores_names(a: State, b: State, tables: Tables, week: Week, gaps: Gaps) {
  require a.differs_only_in_names(b)
  claim if ranking(a, tables, week, gaps) returns first
      and ranking(b, tables, week, gaps) returns second {
    first == second
  }

  all_baskets_ignore_names(a, b, tables, week, gaps)
}

proof fn all_baskets_ignore_names(a: State, b: State, tables: Tables, week: Week, gaps: Gaps) {
  require a.differs_only_in_names(b)
  claim if all_baskets(a, tables, week, gaps) returns first
      and all_baskets(b, tables, week, gaps) returns second {
    identical(first, second)
  }

  prove every market: Name {
    lines_of(a, tables, week, market) == lines_of(b, tables, week, market)
  } by {
    lines_ignore_names(a, b, tables, week, market)
  }

  prove every market: Name, item: Name {
    survey.summary_of(a, tables, week.week_before(), market, item)
      == survey.summary_of(b, tables, week.week_before(), market, item)
  } by {
    survey.summary_ignores_names(a, b, tables, week.week_before(), market, item)
  }
}

pub proof fn item_prices_ignore_names(
  a: State,
  b: State,
  tables: Tables,
  market: Name,
  week: Week,
) {
  require a.differs_only_in_names(b)
  claim if item_prices(a, tables, market, week) returns first
      and item_prices(b, tables, market, week) returns second {
    first == second
  }

  lines_ignore_names(a, b, tables, week, market)
}

proof fn lines_ignore_names(a: State, b: State, tables: Tables, week: Week, market: Name) {
  require a.differs_only_in_names(b)
  claim lines_of(a, tables, week, market) == lines_of(b, tables, week, market)

  prove every item in tables.basket.values() {
    line_of(a, tables, week, market, item) == line_of(b, tables, week, market, item)
  } by {
    survey.summary_ignores_names(a, b, tables, week, market, item.name)
    survey.summary_ignores_names(a, b, tables, week.week_before(), market, item.name)
  }
}
