// Ranks the markets as comparison.stet does, and also those whose basket has an estimate.
part proofs/estimates

import ./baskets { Basket }
import ./changes
import ./comparison { Ranking, Standing }
import ./rejection { Rejection }
import ./state { State }
import ./tables { Tables }
import ./weeks { Week }

pub fn ranking(state: State, tables: Tables, week: Week) -> Ranking fails Rejection {
  rank(comparison.all_baskets(state, tables, week))
}

fn rank(all: [Basket]) -> Ranking {
  estimates_go_last = has_estimate_below_a_cost(all)
  listed = all.sorted_by(basket => place(basket, estimates_go_last))
  standings = listed.map(basket => Standing {
    basket,
    rank: rank_among(basket, listed, estimates_go_last),
    change: changes.over(basket.lines),
  })

  Ranking { standings, overall: changes.over(all.flat_map(basket => basket.lines)) }
}

// An estimated basket still has a missing item, so it's never ranked as cheaper than a complete
// one. If the amounts alone would do that, all the estimates go after all the costs.
fn has_estimate_below_a_cost(all: [Basket]) -> Bool {
  dearest = all.filter_map(basket => if basket.is_complete { basket.cost } else { none }).max()
    else return false
  all.any(basket => basket.estimate is some(estimate) and estimate < dearest)
}

// Baskets are ordered by a group, and within it by the amount that's shown.
fn place(basket: Basket, estimates_go_last: Bool) -> (Int, i128) {
  if basket.is_complete { return (0, basket.cost) }
  estimate = basket.estimate else return (2, 0)
  (if estimates_go_last { 1 } else { 0 }, estimate)
}

// This is a binary search, since a full week may have 200,000 markets.
fn rank_among(basket: Basket, listed: [Basket], estimates_go_last: Bool) -> Int? {
  if not basket.is_complete and basket.estimate is none { return none }

  own = place(basket, estimates_go_last)
  1 + listed.partition_point(other => place(other, estimates_go_last) < own)
}
