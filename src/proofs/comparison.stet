// The lemmas of comparison.stet. Most are steps toward the claim in privacy.stet.
part of comparison

pub proof fn ranking_ignores_names(a: State, b: State, tables: Tables, week: Week, gaps: Gaps) {
  require a.differs_only_in_names(b)
  claim if ranking(a, tables, week, gaps) returns first
      and ranking(b, tables, week, gaps) returns second {
    first == second
  }

  all_baskets_ignore_names(a, b, tables, week, gaps)
}

proof fn all_baskets_ignore_names(a: State, b: State, tables: Tables, week: Week, gaps: Gaps) {
  require a.differs_only_in_names(b)
  claim if all_baskets(a, tables, week, gaps) returns first
      and all_baskets(b, tables, week, gaps) returns second {
    identical(first, second)
  }

  prove if all_baskets(a, tables, week, gaps) returns first
      and all_baskets(b, tables, week, gaps) returns second {
    (every at, basket in first { identical(basket, second[at]) }) and identical(first, second)
  } by {
    prove every one: Basket, other: Basket {
      if one.market == other.market
          and is_basket_of(one, a, tables, week, gaps)
          and is_basket_of(other, b, tables, week, gaps) {
        identical(one, other)
      }
    } by {
      basket_ignores_names(one, other, a, b, tables, week, gaps)
    }
  }
}

proof fn basket_ignores_names(
  one: Basket,
  other: Basket,
  a: State,
  b: State,
  tables: Tables,
  week: Week,
  gaps: Gaps,
) {
  require a.differs_only_in_names(b), one.market == other.market
  require is_basket_of(one, a, tables, week, gaps), is_basket_of(other, b, tables, week, gaps)
  claim identical(one, other)

  lines_ignore_names(a, b, tables, week, one.market)
  if gaps is :filled {
    estimates.estimate_ignores_names(
      one.estimate,
      other.estimate,
      one.lines,
      a,
      b,
      tables,
      week.week_before(),
      one.market,
    )
  }
}

pub proof fn item_prices_ignore_names(
  a: State,
  b: State,
  tables: Tables,
  market: Name,
  week: Week,
) {
  require a.differs_only_in_names(b)
  claim if item_prices(a, tables, market, week) returns first
      and item_prices(b, tables, market, week) returns second {
    first == second
  }

  lines_ignore_names(a, b, tables, week, market)
}

proof fn lines_ignore_names(a: State, b: State, tables: Tables, week: Week, market: Name) {
  require a.differs_only_in_names(b)
  claim lines_of(a, tables, week, market) == lines_of(b, tables, week, market)

  prove every item in tables.basket.values() {
    line_of(a, tables, week, market, item) == line_of(b, tables, week, market, item)
  } by {
    survey.summary_ignores_names(a, b, tables, week, market, item.name)
    survey.summary_ignores_names(a, b, tables, week.week_before(), market, item.name)
  }
}

proof fn ranks_do_no_harm(standings: [Standing<Basket>], markets: [Name]) {
  require is_in_rank_order(standings, markets)
  claim no_gap_ranks_as_cheaper(standings) and cheaper_ranks_higher(standings)

  ranks_follow_amounts(standings, markets)
}

proof fn ranks_follow_amounts(standings: [Standing<Basket>], markets: [Name]) {
  spec estimates_go_last = would_undercut(standings.map(standing => standing.entry))

  require is_in_rank_order(standings, markets)

  claim every one in standings {
    every other in standings {
      if one.rank is some(first) and other.rank is some(second) {
        (first < second) == is_ahead(one.entry, other.entry, estimates_go_last)
      }
    }
  }
}

spec fn source_of(
  state: State,
  tables: Tables,
  week: Week,
  market: Name,
  item: Name,
  has_estimate: Bool,
) -> Source {
  summary = survey.summary_of(state, tables, week, market, item)
  if summary.price is not none { return Source { item, role: :used, summary } }
  if not has_estimate { return Source { item, role: :left_out, summary } }
  Source {
    item,
    role: :filled,
    summary: survey.summary_of(state, tables, week.week_before(), market, item),
  }
}

proof fn sources_are_own(
  basket: Basket,
  state: State,
  tables: Tables,
  week: Week,
  gaps: Gaps,
  name: Name,
) {
  spec market = basket.market
  spec items = tables.basket.values()
  spec sources = if basket.estimate is some(estimate) {
    estimate.sources[..]
  } else {
    basket.lines.map(line => line.source())
  }

  spec has_estimate = basket.estimate is not none

  require is_basket_of(basket, state, tables, week, gaps)

  spec is_in_basket = any item in items { item.name == name }
  spec own = source_of(state, tables, week, market, name, has_estimate)
  claim every source in sources {
    if source.item == name { is_in_basket and source == own }
  }

  claim if is_in_basket { sources.has(own) }
  claim if is_in_basket and has_estimate {
    survey.reason_of(state, tables, week, market, name) is none and own.summary.aside is none
  }

  prove sources.size == items.size and every at, item in items {
    sources[at] == source_of(state, tables, week, market, item.name, has_estimate)
  }
}
