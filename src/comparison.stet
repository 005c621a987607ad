// What buyers are shown: each market's prices for the basket, beside those of the week before.
part proofs/comparison

import ./baskets { Basket, Gaps, Line, Warnings }
import ./changes
import ./estimates
import ./names { Name }
import ./ranks { Place, Ranking, Standing }
import ./rejection { Rejection }
import ./screening { Far }
import ./state { State }
import ./survey { MarketPrice, Survey }
import ./tables { Item, Tables }
import ./weeks { Week }

// One item's line in one market, with how many vendors were quoted and how many of them count.
pub data ItemPrice { item: Item, line: Line, quoted: Size, counted: Size }

pub fn ranking(state: State, tables: Tables, week: Week, gaps: Gaps) -> Ranking<Basket>
    fails Rejection {
  claim if week.previous() is none { fails :date } else { succeeds }

  // Every market is listed once, with its own basket, and in ESTIMATES its own estimate.
  claim if succeeds {
    is_permutation(result.standings.map(standing => standing.entry.market), tables.markets.keys())
      and every standing in result.standings {
        is_basket_of(standing.entry, state, tables, week, gaps)
      }
  }

  claim if succeeds { is_in_rank_order(result.standings, tables.markets.keys()) }
  claim if succeeds { no_gap_ranks_as_cheaper(result.standings) }
  claim if succeeds { cheaper_ranks_higher(result.standings) }

  // In BASKETS, a market has a rank just if it has a price for all of basket.csv.
  claim if succeeds and gaps is :left_open {
    every standing in result.standings {
      (standing.rank is not none) == has_every_price(state, tables, week, standing.entry.market)
    }
  }

  // The overall change is over all of the markets' lines. A price that's filled in isn't among
  // those, so it's never compared with itself.
  claim if succeeds {
    changes.is_over(
      result.overall,
      tables.markets.keys()
        .flat_map(market => baskets.pairs_of(lines_of(state, tables, week, market))),
    )
  }

  all = all_baskets(state, tables, week, gaps)
  prove all.map(basket => basket.market) == tables.markets.keys()
  ranked = rank(all)
  proof permutation_map(
    ranked.standings.map(standing => standing.entry),
    all,
    basket => basket.market,
  )
  ranked
}

pub fn rank(all: [Basket]) -> Ranking<Basket> {
  claim is_permutation(result.standings.map(standing => standing.entry), all)
  claim is_in_rank_order(result.standings, all.map(basket => basket.market))
  claim no_gap_ranks_as_cheaper(result.standings) and cheaper_ranks_higher(result.standings)
  claim changes.is_over(result.overall, all.flat_map(basket => baskets.pairs_of(basket.lines)))

  estimates_go_last = has_estimate_below_a_cost(all)
  standings = ranks.rank(all, basket => place(basket, estimates_go_last))
  Ranking { standings, overall: changes.over(all.flat_map(basket => basket.pairs())) }
}

// An estimated basket still has a missing item, so it's never ranked as cheaper than a complete
// one. If the amounts alone would do that, all the estimates go after all the costs.
fn has_estimate_below_a_cost(all: [Basket]) -> Bool {
  claim result == would_undercut(all)

  dearest = all.filter_map(basket => if basket.is_complete { basket.cost } else { none }).max()
    else return false
  all.any(basket => basket.estimate is some(estimate) and estimate < dearest)
}

// A basket is ranked by the amount that it shows. One with neither a cost nor an estimate isn't
// ranked by its partial cost, since it holds different things from the others.
fn place(basket: Basket, estimates_go_last: Bool) -> Place? {
  if basket.is_complete { return (0, basket.cost) }
  (if estimates_go_last { 1 } else { 0 }, try basket.estimate)
}

fn all_baskets(state: State, tables: Tables, week: Week, gaps: Gaps) -> List<Basket>
    fails Rejection {
  claim if week.previous() is none { fails :date } else { succeeds }

  // Each market in markets.csv has a basket, with a line for every item in basket.csv.
  claim if succeeds {
    result.size == tables.markets.size and every at, basket in result {
      basket.market == tables.markets.keys()[at] and is_basket_of(basket, state, tables, week, gaps)
    }
  }

  previous = week.previous() else fail Rejection.date
  var this_week = Survey(state, tables, week), last_week = Survey(state, tables, previous)
  var all = List<Basket>()
  markets = tables.markets.keys()
  for done, market in markets {
    invariant this_week.is_of(state, tables, week) and last_week.is_of(state, tables, previous)
    invariant all.size == done and every at, basket in all {
      basket.market == markets[at] and is_basket_of(basket, state, tables, week, gaps)
    }

    all.push(
      Basket(market, compare(edit this_week, edit last_week, market).map(found => found.line), gaps)
    )
  }

  all
}

pub fn item_prices(state: State, tables: Tables, market: Name, week: Week) -> List<ItemPrice>
    fails Rejection {
  claim if not tables.markets.has(market) {
    fails :market
  } else if week.previous() is none {
    fails :date
  } else {
    succeeds
  }

  claim if succeeds { are_prices_of(result, state, tables, week, market) }

  tables.check_market(market)
  previous = week.previous() else fail Rejection.date
  var this_week = Survey(state, tables, week), last_week = Survey(state, tables, previous)
  compare(edit this_week, edit last_week, market)
}

fn compare(edit this_week: Survey, edit last_week: Survey, market: Name) -> List<ItemPrice> {
  spec state = old this_week.state
  spec tables = old this_week.tables
  spec week = old this_week.week
  proved require last_week.is_of(this_week.state, this_week.tables, this_week.week.week_before())
  claim this_week.is_of(state, tables, week) and last_week.is_of(state, tables, week.week_before())
  claim are_prices_of(result, state, tables, week, market)

  var all = List<ItemPrice>()
  items = this_week.tables.basket.values()
  for done, item in items {
    invariant all.size == done
      and every at, found in all { is_price_of(found, state, tables, week, market, items[at]) }

    current = this_week.price(market, item.name)
    earlier = last_week.price(market, item.name)
    line = Line {
      item: item.name,
      quantity: item.quantity,
      price: current.median,
      last_price: earlier.median,
      warnings: warnings_on(edit this_week, item.name, current),
      gap_warnings: if current.median is none {
        warnings_on(edit last_week, item.name, earlier)
      } else {
        none
      },
      aside: current.aside,
    }

    counted = current.counted_vendors()
    all.push(ItemPrice { item, line, quoted: current.findings.size, counted })
  }

  all
}

fn warnings_on(edit one_week: Survey, item: Name, found: MarketPrice) -> Warnings {
  Warnings { is_lone: found.counted_vendors() == 1, far: one_week.far(item, found.median) }
}

// ## What the claims mean by a basket

spec fn is_basket_of(basket: Basket, state: State, tables: Tables, week: Week, gaps: Gaps) -> Bool {
  are_lines_of(basket.lines, state, tables, week, basket.market)
    and if gaps is :filled {
      estimates.has_its_estimate(basket, state, tables, week)
    } else {
      basket.estimate is none
    }
}

spec fn are_prices_of(
  all: [ItemPrice],
  state: State,
  tables: Tables,
  week: Week,
  market: Name,
) -> Bool {
  items = tables.basket.values()
  all.size == items.size
    and every at, found in all { is_price_of(found, state, tables, week, market, items[at]) }
}

spec fn is_price_of(
  found: ItemPrice,
  state: State,
  tables: Tables,
  week: Week,
  market: Name,
  item: Item,
) -> Bool {
  found.item == item
    and found.line == line_of(state, tables, week, market, item)
    and found.quoted == state.quotes_for(week, market, item.name).size
    and found.counted == survey.prices_that_count(state, tables, week, market, item.name).size
}

pub spec fn are_lines_of(
  lines: [Line],
  state: State,
  tables: Tables,
  week: Week,
  market: Name,
) -> Bool {
  lines == lines_of(state, tables, week, market)
}

pub spec fn lines_of(state: State, tables: Tables, week: Week, market: Name) -> [Line] {
  tables.basket.values().map(item => line_of(state, tables, week, market, item))
}

// Last week's price is the same market's and the same item's, from the calendar week before.
spec fn line_of(state: State, tables: Tables, week: Week, market: Name, item: Item) -> Line {
  price = survey.price_of(state, tables, week, market, item.name)
  Line {
    item: item.name,
    quantity: item.quantity,
    price,
    last_price: survey.price_of(state, tables, week.week_before(), market, item.name),
    warnings: warnings_of(state, tables, week, market, item.name),
    gap_warnings: if price is none {
      warnings_of(state, tables, week.week_before(), market, item.name)
    } else {
      none
    },
    aside: survey.reason_of(state, tables, week, market, item.name),
  }
}

spec fn warnings_of(
  state: State,
  tables: Tables,
  week: Week,
  market: Name,
  item: Name,
) -> Warnings {
  Warnings {
    is_lone: survey.prices_that_count(state, tables, week, market, item).size == 1,
    far: survey.far_of(state, tables, week, market, item),
  }
}

spec fn has_every_price(state: State, tables: Tables, week: Week, market: Name) -> Bool {
  every item in tables.basket.values() {
    survey.price_of(state, tables, week, market, item.name) is not none
  }
}

// A line of BASKETS or ESTIMATES has the warnings of just the prices that are behind its figures,
// each from its own week.
pub proof fn warnings_follow_prices(
  basket: Basket,
  state: State,
  tables: Tables,
  week: Week,
  name: Name,
) {
  spec market = basket.market

  require are_lines_of(basket.lines, state, tables, week, market)

  spec is_in_basket = any item in tables.basket.values() { item.name == name }
  spec is_filled =
    basket.estimate is not none and survey.price_of(state, tables, week, market, name) is none
  spec own_week = if is_filled { week.week_before() } else { week }
  claim basket.lone_items().has(name)
    == (is_in_basket and survey.prices_that_count(state, tables, own_week, market, name).size == 1)
  claim every side: Far {
    basket.far_items().has((name, side))
      == (is_in_basket and survey.far_of(state, tables, own_week, market, name) == side)
  }
}

// ## What the claims mean by a rank

// A basket with a cost or an estimate is ranked by that.
spec fn is_in_rank_order(standings: [Standing<Basket>], markets: [Name]) -> Bool {
  estimates_go_last = would_undercut(standings.map(standing => standing.entry))
  ranks.is_ranked(
    standings,
    basket => amount_of(basket) is not none,
    (one, other) => is_ahead(one, other, estimates_go_last),
  )
    and ranks.is_listed_by_rank(
      standings,
      (one, other) => appears_before(markets, one.market, other.market),
    )
}

spec fn amount_of(basket: Basket) -> i128? {
  if basket.is_complete { basket.cost } else { basket.estimate }
}

spec fn would_undercut(all: [Basket]) -> Bool {
  any gap in all {
    any whole in all {
      whole.is_complete and gap.estimate is some(estimate) and estimate < whole.cost
    }
  }
}

spec fn is_ahead(basket: Basket, other: Basket, estimates_go_last: Bool) -> Bool {
  own = amount_of(basket) else return false
  others = amount_of(other) else return true
  if estimates_go_last and basket.is_complete != other.is_complete { return basket.is_complete }
  own < others
}

// Whatever its estimate, a basket that lacks a price never ranks above one that has them all, and
// only ranks with it if they show the same.
spec fn no_gap_ranks_as_cheaper(standings: [Standing<Basket>]) -> Bool {
  every gap in standings {
    every whole in standings {
      if not gap.entry.is_complete and whole.entry.is_complete and gap.rank is some(second) {
        whole.rank is some(first)
          and (first < second or (first == second and gap.entry.estimate == whole.entry.cost))
      }
    }
  }
}

// Of two complete baskets, the one that shows less ranks higher, and they only tie if neither does.
spec fn cheaper_ranks_higher(standings: [Standing<Basket>]) -> Bool {
  every one in standings {
    every other in standings {
      if one.entry.is_complete and other.entry.is_complete {
        one.rank is some(first)
          and other.rank is some(second)
          and (first < second) == (one.entry.cost < other.entry.cost)
      }
    }
  }
}
