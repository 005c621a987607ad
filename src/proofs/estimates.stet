// The lemmas of estimates.stet. The first is a step toward the claim in privacy.stet.
part of estimates

pub proof fn ranking_ignores_names(a: State, b: State, tables: Tables, week: Week) {
  require a.differs_only_in_names(b)
  claim if ranking(a, tables, week) returns first and ranking(b, tables, week) returns second {
    first == second
  }

  comparison.all_baskets_ignore_names(a, b, tables, week)
}

proof fn estimate_is_own(basket: Basket, state: State, tables: Tables, week: Week) {
  require comparison.are_lines_of(basket.lines, state, tables, week, basket.market)
  claim has_its_estimate(basket, state, tables, week)

  spec items = tables.basket.values()
  prove every at, item in items {
    basket.lines[at].price == survey.price_of(state, tables, week, basket.market, item.name)
      and basket.lines[at].last_price
        == survey.price_of(state, tables, week.week_before(), basket.market, item.name)
      and basket.lines[at].aside == survey.reason_of(state, tables, week, basket.market, item.name)
  }

  prove basket.lines.count(line => line.price is not none)
    == priced_count(state, tables, week, basket.market)
  prove basket.is_complete == (priced_count(state, tables, week, basket.market) == items.size)
  prove (every line in basket.lines {
    if line.price is none { line.aside is none and line.last_price is not none }
  }) == can_fill_gaps(state, tables, week, basket.market)

  prove basket.lines.sum(line => (line.price else line.last_price else 0) * line.quantity.units)
    == filled_sum(state, tables, week, basket.market)
}

proof fn order_follows_ranks(standings: [Standing], markets: [Name]) {
  spec listed = standings.map(standing => standing.basket)

  require is_ranked(standings), is_in_order(listed, would_undercut(listed))
  require lists_ties_as_in(listed, markets, would_undercut(listed))

  claim is_listed_by_rank(standings, markets)

  ranks_follow_places(standings)
  prove every at, later in standings {
    every earlier in 0..at {
      not is_ahead(later.basket, standings[earlier].basket, would_undercut(listed))
        and (is_ahead(standings[earlier].basket, later.basket, would_undercut(listed))
          or appears_before(markets, standings[earlier].basket.market, later.basket.market))
    }
  }
}

proof fn ranks_keep_gaps_behind(standings: [Standing]) {
  require is_ranked(standings)
  claim no_gap_ranks_as_cheaper(standings)

  ranks_follow_places(standings)
}

proof fn ranks_follow_places(standings: [Standing]) {
  spec listed = standings.map(standing => standing.basket)

  require is_ranked(standings)

  claim every one in standings {
    every other in standings {
      if one.rank is some(first) and other.rank is some(second) {
        (first < second) == is_ahead(one.basket, other.basket, would_undercut(listed))
      }
    }
  }
}
