// What buyers are shown: each market's prices for the basket, beside those of the week before.
part proofs/comparison

import ./baskets { Basket, Line }
import ./changes
import ./estimates
import ./names { Name }
import ./ranks { Place, Ranking, Standing }
import ./rejection { Rejection }
import ./screening { Far, Reason }
import ./state { State }
import ./survey { Survey }
import ./tables { Item, Tables }
import ./warnings { Source }
import ./weeks { Week }

// Whether last week's prices may stand in for those that a basket lacks. That's all that tells
// ESTIMATES from BASKETS.
pub type Gaps = left_open | filled

pub fn ranking(state: State, tables: Tables, week: Week, gaps: Gaps) -> Ranking<Basket>
    fails Rejection {
  claim if week.previous() is none { fails :date } else { succeeds }

  // Every market is listed once, with its own basket, and in ESTIMATES its own estimate.
  claim if succeeds {
    is_permutation(result.standings.map(standing => standing.entry.market), tables.markets.keys())
      and every standing in result.standings {
        is_basket_of(standing.entry, state, tables, week, gaps)
          and if gaps is :filled {
            estimates.has_its_estimate(standing.entry, state, tables, week)
          }
      }
  }

  claim if succeeds { is_in_rank_order(result.standings, tables.markets.keys()) }
  claim if succeeds { no_gap_ranks_as_cheaper(result.standings) }
  claim if succeeds { cheaper_ranks_higher(result.standings) }

  // In BASKETS, a market has a rank just if it has a price for all of basket.csv.
  claim if succeeds and gaps is :left_open {
    every standing in result.standings {
      (standing.rank is not none) == has_every_price(state, tables, week, standing.entry.market)
    }
  }

  // The overall change is over all of the markets' lines. A price that's filled in isn't among
  // those, so it's never compared with itself.
  claim if succeeds {
    changes.is_over(
      result.overall,
      tables.markets.keys()
        .flat_map(market => baskets.pairs_of(lines_of(state, tables, week, market))),
    )
  }

  all = all_baskets(state, tables, week, gaps)
  prove all.map(basket => basket.market) == tables.markets.keys()
  prove every basket in all {
    if gaps is :filled { estimates.has_its_estimate(basket, state, tables, week) }
  } by {
    estimates.estimate_is_own(basket, state, tables, week)
  }

  spec unranked = all
  ranked = rank(all)
  proof permutation_map(
    ranked.standings.map(standing => standing.entry),
    unranked,
    basket => basket.market,
  )
  ranked
}

pub fn rank(take all: List<Basket>) -> Ranking<Basket> {
  claim is_permutation(result.standings.map(standing => standing.entry), old all)
  claim is_in_rank_order(result.standings, (old all).map(basket => basket.market))
  claim no_gap_ranks_as_cheaper(result.standings) and cheaper_ranks_higher(result.standings)
  claim changes.is_over(
    result.overall,
    (old all).flat_map(basket => baskets.pairs_of(basket.lines)),
  )

  estimates_go_last = has_estimate_below_a_cost(all)
  overall = changes.over(all.flat_map(basket => basket.pairs()))
  standings = ranks.rank(all, basket => place(basket, estimates_go_last))
  prove would_undercut(standings.map(standing => standing.entry)) == estimates_go_last
  prove is_in_rank_order(standings, (old all).map(basket => basket.market))
  proof ranks_do_no_harm(standings, (old all).map(basket => basket.market))
  Ranking { standings, overall }
}

// An estimated basket still has a missing item, so it's never ranked as cheaper than a complete
// one. If the amounts alone would do that, all the estimates go after all the costs.
fn has_estimate_below_a_cost(all: [Basket]) -> Bool {
  claim result == would_undercut(all)

  dearest = all.filter_map(basket => if basket.is_complete { basket.cost } else { none }).max()
    else return false
  all.any(basket => basket.estimate is some(estimate) and estimate.amount < dearest)
}

// A basket is ranked by the amount that it shows. One with neither a cost nor an estimate isn't
// ranked by its partial cost, since it holds different things from the others.
fn place(basket: Basket, estimates_go_last: Bool) -> Place? {
  if basket.is_complete { return (0, basket.cost) }
  (if estimates_go_last { 1 } else { 0 }, try basket.estimate?.amount)
}

fn all_baskets(state: State, tables: Tables, week: Week, gaps: Gaps) -> List<Basket>
    fails Rejection {
  claim if week.previous() is none { fails :date } else { succeeds }

  // Each market in markets.csv has a basket, with a line for every item in basket.csv.
  claim if succeeds {
    result.size == tables.markets.size and every at, basket in result {
      basket.market == tables.markets.keys()[at] and is_basket_of(basket, state, tables, week, gaps)
    }
  }

  previous = week.previous() else fail Rejection.date
  var this_week = Survey(state, tables, week), last_week = Survey(state, tables, previous)
  var all = List<Basket>()
  markets = tables.markets.keys()
  for done, market in markets {
    invariant this_week.is_of(state, tables, week) and last_week.is_of(state, tables, previous)
    invariant all.size == done and every at, basket in all {
      basket.market == markets[at] and is_basket_of(basket, state, tables, week, gaps)
    }

    lines = lines_in(edit this_week, edit last_week, market)
    estimate = if gaps is :filled { estimates.of(lines, market, edit last_week) } else { none }
    all.push(Basket(market, lines, estimate))
  }

  all
}

pub fn item_prices(state: State, tables: Tables, market: Name, week: Week) -> List<Line>
    fails Rejection {
  claim if not tables.markets.has(market) {
    fails :market
  } else if week.previous() is none {
    fails :date
  } else {
    succeeds
  }

  claim if succeeds { result == lines_of(state, tables, week, market) }

  tables.check_market(market)
  previous = week.previous() else fail Rejection.date
  var this_week = Survey(state, tables, week), last_week = Survey(state, tables, previous)
  lines_in(edit this_week, edit last_week, market)
}

fn lines_in(edit this_week: Survey, edit last_week: Survey, market: Name) -> List<Line> {
  spec state = old this_week.state
  spec tables = old this_week.tables
  spec week = old this_week.week
  proved require last_week.is_of(this_week.state, this_week.tables, this_week.week.week_before())
  claim this_week.is_of(state, tables, week) and last_week.is_of(state, tables, week.week_before())
  claim result == lines_of(state, tables, week, market)

  var lines = List<Line>()
  items = this_week.tables.basket.values()
  lines.reserve(items.size)
  for done, item in items {
    invariant lines == items[..done].map(earlier => line_of(state, tables, week, market, earlier))

    summary = this_week.summary(market, item.name)
    last_price = if summary.price is none { none } else { last_week.price(market, item.name) }
    lines.push(Line { item: item.name, quantity: item.quantity, summary, last_price })
  }

  lines
}

// ## What the claims mean by a basket

pub spec fn is_basket_of(
  basket: Basket,
  state: State,
  tables: Tables,
  week: Week,
  gaps: Gaps,
) -> Bool {
  Basket { market, lines, estimate, .. } = basket
  lines == lines_of(state, tables, week, market)
    and if gaps is :filled {
      estimates.is_made_from(estimate, lines, state, tables, week.week_before(), market)
    } else {
      estimate is none
    }
}

spec fn lines_of(state: State, tables: Tables, week: Week, market: Name) -> [Line] {
  tables.basket.values().map(item => line_of(state, tables, week, market, item))
}

// Last week's price is the same market's and the same item's, from the calendar week before.
spec fn line_of(state: State, tables: Tables, week: Week, market: Name, item: Item) -> Line {
  summary = survey.summary_of(state, tables, week, market, item.name)
  last_price = survey.price_of(state, tables, week.week_before(), market, item.name)
  Line {
    item: item.name,
    quantity: item.quantity,
    summary,
    last_price: if summary.price is none { none } else { last_price },
  }
}

spec fn has_every_price(state: State, tables: Tables, week: Week, market: Name) -> Bool {
  every item in tables.basket.values() {
    survey.price_of(state, tables, week, market, item.name) is not none
  }
}

// A line of BASKETS or ESTIMATES has the warnings of just the prices that are behind its figures,
// each from its own week.
pub proof fn warnings_follow_prices(
  basket: Basket,
  state: State,
  tables: Tables,
  week: Week,
  gaps: Gaps,
  name: Name,
) {
  spec market = basket.market

  require is_basket_of(basket, state, tables, week, gaps)

  spec is_in_basket = any item in tables.basket.values() { item.name == name }
  spec is_filled =
    basket.estimate is not none and survey.price_of(state, tables, week, market, name) is none
  spec own_week = if is_filled { week.week_before() } else { week }
  claim basket.warnings().lone.has(name)
    == (is_in_basket and survey.prices_that_count(state, tables, own_week, market, name).size == 1)
  claim every side: Far {
    basket.warnings().far.has((name, side))
      == (is_in_basket and survey.far_of(state, tables, own_week, market, name) == side)
  }

  // What's missing or set aside is always the asked week's.
  claim basket.warnings().missing.has(name)
    == (is_in_basket and survey.price_of(state, tables, week, market, name) is none)
  claim every reason: Reason {
    basket.warnings().aside.has((name, reason))
      == (is_in_basket and survey.reason_of(state, tables, week, market, name) == reason)
  }

  sources_are_own(basket, state, tables, week, gaps, name)
}

// ## What the claims mean by a rank

// A basket with a cost or an estimate is ranked by that.
spec fn is_in_rank_order(standings: [Standing<Basket>], markets: [Name]) -> Bool {
  estimates_go_last = would_undercut(standings.map(standing => standing.entry))
  ranks.is_ranked(
    standings,
    basket => amount_of(basket) is not none,
    (one, other) => is_ahead(one, other, estimates_go_last),
  )
    and ranks.is_listed_by_rank(
      standings,
      (one, other) => appears_before(markets, one.market, other.market),
    )
}

spec fn amount_of(basket: Basket) -> i128? {
  if basket.is_complete { basket.cost } else { basket.estimate?.amount }
}

spec fn would_undercut(all: [Basket]) -> Bool {
  any gap in all {
    any whole in all {
      whole.is_complete and gap.estimate is some(estimate) and estimate.amount < whole.cost
    }
  }
}

spec fn is_ahead(basket: Basket, other: Basket, estimates_go_last: Bool) -> Bool {
  own = amount_of(basket) else return false
  others = amount_of(other) else return true
  if estimates_go_last and basket.is_complete != other.is_complete { return basket.is_complete }
  own < others
}

// Whatever its estimate, a basket that lacks a price never ranks above one that has them all, and
// only ranks with it if they show the same.
spec fn no_gap_ranks_as_cheaper(standings: [Standing<Basket>]) -> Bool {
  every gap in standings {
    every whole in standings {
      if not gap.entry.is_complete and whole.entry.is_complete and gap.rank is some(second) {
        whole.rank is some(first)
          and (first < second
            or (first == second and gap.entry.estimate?.amount == whole.entry.cost))
      }
    }
  }
}

// Of two complete baskets, the one that shows less ranks higher, and they only tie if neither does.
spec fn cheaper_ranks_higher(standings: [Standing<Basket>]) -> Bool {
  every one in standings {
    every other in standings {
      if one.entry.is_complete and other.entry.is_complete {
        one.rank is some(first)
          and other.rank is some(second)
          and (first < second) == (one.entry.cost < other.entry.cost)
      }
    }
  }
}
