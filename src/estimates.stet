// Ranks the markets as comparison.stet does, and also those whose basket has an estimate.
part proofs/estimates

import ./baskets { Basket }
import ./changes
import ./comparison { Ranking, Standing }
import ./names { Name }
import ./rejection { Rejection }
import ./state { State }
import ./survey
import ./tables { Tables }
import ./weeks { Week }

pub fn ranking(state: State, tables: Tables, week: Week) -> Ranking fails Rejection {
  claim if week.previous() is none { fails :date } else { succeeds }

  // Every market is listed once, with the basket that it has in BASKETS and its own estimate.
  claim if succeeds {
    is_permutation(result.standings.map(standing => standing.basket.market), tables.markets.keys())
      and every standing in result.standings {
        comparison.are_lines_of(standing.basket.lines, state, tables, week, standing.basket.market)
          and has_its_estimate(standing.basket, state, tables, week)
      }
  }

  claim if succeeds { is_ranked(result.standings) }
  claim if succeeds { is_listed_by_rank(result.standings, tables.markets.keys()) }
  claim if succeeds { no_gap_ranks_as_cheaper(result.standings) }

  // A price that's filled in is never compared with itself.
  claim if succeeds {
    changes.is_over(
      result.overall,
      tables.markets.keys()
        .flat_map(market => baskets.pairs_of(comparison.lines_of(state, tables, week, market))),
    )
  }

  all = comparison.all_baskets(state, tables, week)
  prove all.map(basket => basket.market) == tables.markets.keys()
  prove every basket in all { has_its_estimate(basket, state, tables, week) } by {
    estimate_is_own(basket, state, tables, week)
  }

  ranked = rank(all)
  proof permutation_map(
    ranked.standings.map(standing => standing.basket),
    all,
    basket => basket.market,
  )
  ranked
}

fn rank(all: [Basket]) -> Ranking {
  claim is_permutation(result.standings.map(standing => standing.basket), all)
  claim is_ranked(result.standings)
  claim is_listed_by_rank(result.standings, all.map(basket => basket.market))
  claim no_gap_ranks_as_cheaper(result.standings)
  claim changes.is_over(result.overall, all.flat_map(basket => baskets.pairs_of(basket.lines)))

  estimates_go_last = has_estimate_below_a_cost(all)
  listed = in_order(all, estimates_go_last)
  standings =
    listed.map(basket => Standing { basket, rank: rank_among(basket, listed, estimates_go_last) })

  prove standings.map(standing => standing.basket) == listed
  prove would_undercut(listed) == estimates_go_last
  prove is_ranked(standings)
  proof order_follows_ranks(standings, all.map(basket => basket.market))
  proof ranks_keep_gaps_behind(standings)
  Ranking { standings, overall: changes.over(all.flat_map(basket => basket.pairs())) }
}

// An estimated basket still has a missing item, so it's never ranked as cheaper than a complete
// one. If the amounts alone would do that, all the estimates go after all the costs.
fn has_estimate_below_a_cost(all: [Basket]) -> Bool {
  claim result == would_undercut(all)

  dearest = all.filter_map(basket => if basket.is_complete { basket.cost } else { none }).max()
    else return false
  all.any(basket => basket.estimate is some(estimate) and estimate < dearest)
}

fn in_order(all: [Basket], estimates_go_last: Bool) -> List<Basket> {
  claim is_permutation(result, all) and is_in_order(result, estimates_go_last)
  claim lists_ties_as_in(result, all.map(basket => basket.market), estimates_go_last)

  all.sorted_by(basket => place(basket, estimates_go_last))
}

// Baskets are ordered by a group, and within it by the amount that's shown.
fn place(basket: Basket, estimates_go_last: Bool) -> (Int, i128) {
  if basket.is_complete { return (0, basket.cost) }
  estimate = basket.estimate else return (2, 0)
  (if estimates_go_last { 1 } else { 0 }, estimate)
}

// This is a binary search, since a full week may have 200,000 markets.
fn rank_among(basket: Basket, listed: [Basket], estimates_go_last: Bool) -> Int? {
  proved require is_in_order(listed, estimates_go_last)
  claim (result is none) == (amount_of(basket) is none)
  claim if result is some(own) {
    own == 1 + listed.count(other => is_ahead(other, basket, estimates_go_last))
  }

  if not basket.is_complete and basket.estimate is none { return none }

  own = place(basket, estimates_go_last)
  1 + listed.partition_point(other => place(other, estimates_go_last) < own)
}

// ## What the claims mean by an estimate, and by its rank

// This goes by just the market's own quotes and prices, from the asked week and the one before.
spec fn has_its_estimate(basket: Basket, state: State, tables: Tables, week: Week) -> Bool {
  priced = priced_count(state, tables, week, basket.market)
  is_due = priced < tables.basket.values().size <= 2 * priced
    and can_fill_gaps(state, tables, week, basket.market)
  if basket.estimate is some(estimate) {
    is_due
      and estimate == (filled_sum(state, tables, week, basket.market) + 50_000_000) / 100_000_000
  } else {
    not is_due
  }
}

spec fn priced_count(state: State, tables: Tables, week: Week, market: Name) -> Int {
  tables.basket.values()
    .count(item => survey.price_of(state, tables, week, market, item.name) is not none)
}

spec fn can_fill_gaps(state: State, tables: Tables, week: Week, market: Name) -> Bool {
  every item in tables.basket.values() {
    if survey.price_of(state, tables, week, market, item.name) is none {
      state.quotes_for(week, market, item.name).size == 0
        and survey.price_of(state, tables, week.week_before(), market, item.name) is not none
    }
  }
}

spec fn filled_sum(state: State, tables: Tables, week: Week, market: Name) -> Int {
  tables.basket.values().sum(item => {
    price = survey.price_of(state, tables, week, market, item.name)
      else survey.price_of(state, tables, week.week_before(), market, item.name)
    (price else 0) * item.quantity.units
  })
}

spec fn amount_of(basket: Basket) -> i128? {
  if basket.is_complete { basket.cost } else { basket.estimate }
}

spec fn would_undercut(all: [Basket]) -> Bool {
  any gap in all {
    any whole in all {
      whole.is_complete and gap.estimate is some(estimate) and estimate < whole.cost
    }
  }
}

spec fn is_ahead(basket: Basket, other: Basket, estimates_go_last: Bool) -> Bool {
  own = amount_of(basket) else return false
  others = amount_of(other) else return true
  if estimates_go_last and basket.is_complete != other.is_complete { return basket.is_complete }
  own < others
}

spec fn is_in_order(listed: [Basket], estimates_go_last: Bool) -> Bool {
  every at, later in listed {
    every earlier in listed[..at] { not is_ahead(later, earlier, estimates_go_last) }
  }
}

spec fn lists_ties_as_in(listed: [Basket], markets: [Name], estimates_go_last: Bool) -> Bool {
  every at, later in listed {
    every earlier in listed[..at] {
      is_ahead(earlier, later, estimates_go_last)
        or appears_before(markets, earlier.market, later.market)
    }
  }
}

// A basket with a cost or an estimate has a rank, which is one more than the number that are ahead.
spec fn is_ranked(standings: [Standing]) -> Bool {
  listed = standings.map(standing => standing.basket)
  every standing in standings {
    (standing.rank is none) == (amount_of(standing.basket) is none)
      and if standing.rank is some(own) {
        own == 1 + listed.count(other => is_ahead(other, standing.basket, would_undercut(listed)))
      }
  }
}

// The unranked come last. Those that share a rank, or have none, are in the order of `markets`.
spec fn is_listed_by_rank(standings: [Standing], markets: [Name]) -> Bool {
  every at, later in standings {
    every earlier in standings[..at] {
      if earlier.rank == later.rank {
        appears_before(markets, earlier.basket.market, later.basket.market)
      } else {
        earlier.rank is some(first) and if later.rank is some(second) { first < second }
      }
    }
  }
}

// Whatever its estimate, a basket that lacks a price never ranks above one that has them all, and
// only ranks with it if they show the same.
spec fn no_gap_ranks_as_cheaper(standings: [Standing]) -> Bool {
  every gap in standings {
    every whole in standings {
      if not gap.basket.is_complete and whole.basket.is_complete and gap.rank is some(second) {
        whole.rank is some(first)
          and (first < second or (first == second and gap.basket.estimate == whole.basket.cost))
      }
    }
  }
}
