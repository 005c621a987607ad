// Ranks the markets by how far their prices have risen since a normal week.
part proofs/rises

import ./changes { Change, Pair }
import ./names { Name }
import ./ranks { Place, Ranking, Standing }
import ./rejection { Rejection }
import ./screening { Far, Reason }
import ./state { State }
import ./tables { Item, Tables }
import ./trends { History, Period, Trend }
import ./warnings { Warnings }

// One market's rise, over the whole basket or over one item.
pub type Rise {
  pub readonly market: Name,
  pub readonly trends: List<Trend>,
  pub readonly change: Change,
  shown: i128?,  // in tenths of a percent
}
  claim @shown == changes.in_tenths(@change)
  claim changes.is_over(@change, pairs_of(@trends))
  claim has_a_cause(@change, @trends)

fn Rise.new(market: Name, take all: List<Trend>) -> Rise {
  change = changes.over(all.map(trend => trend.pair()))
  Rise { market, trends: all, change, shown: change.tenths() }
}

// The item that added the most money to the basket, if any rose. The first wins a tie.
pub fn Rise.driver(self) -> Name? {
  claim if result is some(name) {
    any at, top in @trends {
      top.item.name == name
        and has_risen(top)
        and (every other in @trends { added_by(other) <= added_by(top) })
        and every other in @trends[..at] { added_by(other) < added_by(top) }
    }
  } else {
    not any trend in @trends { has_risen(trend) }
  }

  top = try @trends.max_by(trend => trend.added_cost())
  if top.added_cost() > 0 { top.item.name } else { none }
}

// Each comes with how many weeks old its latest price is.
pub fn Rise.stale_items(self) -> List<(Name, Size)> {
  claim every item: Name, age: Size {
    result.has((item, age)) == any trend in @trends {
      trend.item.name == item and has_both(trend) and trend.newest?.weeks_old == age and age > 0
    }
  }

  @trends.filter_map(trend => {
    newest = try trend.newest
    is_stale = trend.is_compared() and newest.weeks_old > 0
    if is_stale { (trend.item.name, newest.weeks_old) } else { none }
  })
}

pub fn Rise.warnings(self) -> Warnings {
  claim every item: Name {
    result.missing.has(item)
      == any trend in @trends { trend.item.name == item and not has_both(trend) }
  }

  claim every item: Name {
    result.lone.has(item) == any trend in @trends {
      trend.item.name == item and has_both(trend) and trend.newest?.summary.counted == 1
    }
  }

  claim every item: Name, reason: Reason {
    result.aside.has((item, reason)) == any trend in @trends {
      trend.item.name == item and trend.newest?.summary.aside == reason
    }
  }

  claim every item: Name, side: Far {
    result.far.has((item, side)) == any trend in @trends {
      trend.item.name == item and has_both(trend) and trend.newest?.summary.far == side
    }
  }

  warnings.of(@trends.map(trend => trend.source()))
}

pub fn ranking(state: State, tables: Tables, items: [Item], period: Period) -> Ranking<Rise>
    fails Rejection {
  claim if period.since.value < period.week.value { succeeds } else { fails :since }

  // Every market is listed once, with its own two prices for each item.
  claim if succeeds {
    is_permutation(result.standings.map(standing => standing.entry.market), tables.markets.keys())
      and every standing in result.standings {
        is_rise_of(standing.entry, state, tables, items, period)
      }
  }

  claim if succeeds { is_in_rank_order(result.standings, tables.markets.keys()) }

  // The overall rise is over all of the markets' items, each set against its own baseline.
  claim if succeeds {
    changes.is_over(
      result.overall,
      tables.markets.keys()
        .flat_map(market => pairs_of(trends.trends_of(state, tables, period, market, items))),
    )
  }

  // Whatever drops in or out, neither the heading nor a line can show a rise or a fall unless an
  // item has moved that way from its own baseline in its own market.
  claim if succeeds {
    has_a_cause(
      result.overall,
      tables.markets.keys()
        .flat_map(market => trends.trends_of(state, tables, period, market, items)),
    )
      and every standing in result.standings {
        has_a_cause(standing.entry.change, standing.entry.trends)
      }
  }

  all = all_rises(state, tables, items, period)
  spec unranked = all
  ranked = rank(all)
  proof permutation_map(
    ranked.standings.map(standing => standing.entry),
    unranked,
    rise => rise.market,
  )
  ranked
}

fn all_rises(state: State, tables: Tables, items: [Item], period: Period) -> List<Rise>
    fails Rejection {
  claim if period.since.value < period.week.value { succeeds } else { fails :since }
  claim if succeeds {
    result.map(rise => rise.market) == tables.markets.keys()
      and every rise in result { is_rise_of(rise, state, tables, items, period) }
  }

  var history = History(state, tables, period), all = List<Rise>()
  markets = tables.markets.keys()
  for done, market in markets {
    invariant history.is_of(state, tables, period)
    invariant all.map(rise => rise.market) == markets[..done]
    invariant every rise in all { is_rise_of(rise, state, tables, items, period) }

    all.push(Rise(market, history.trends(market, items)))
  }

  all
}

fn rank(take all: List<Rise>) -> Ranking<Rise> {
  claim is_permutation(result.standings.map(standing => standing.entry), old all)
  claim is_in_rank_order(result.standings, (old all).map(rise => rise.market))
  claim changes.is_over(result.overall, (old all).flat_map(rise => pairs_of(rise.trends)))
  claim has_a_cause(result.overall, (old all).flat_map(rise => rise.trends[..]))

  proof pairs_of_all(all)
  overall = changes.over(all.flat_map(rise => rise.pairs()))
  Ranking { standings: ranks.rank(all, rise => rise.place()), overall }
}

fn Rise.pairs(self) -> List<Pair> {
  claim result == pairs_of(@trends)

  @trends.map(trend => trend.pair())
}

// The highest rise as it's shown comes first, and a market with nothing compared has no rank.
fn Rise.place(self) -> Place? { (0, -(try @shown)) }

// ## What the claims mean by a rise

spec fn is_rise_of(
  rise: Rise,
  state: State,
  tables: Tables,
  items: [Item],
  period: Period,
) -> Bool {
  rise.trends[..] == trends.trends_of(state, tables, period, rise.market, items)
}

spec fn pairs_of(all: [Trend]) -> [Pair] {
  all.map(trend => Pair {
    quantity: trend.item.quantity,
    before: trend.baseline,
    after: trend.newest?.summary.price,
  })
}

spec fn has_both(trend: Trend) -> Bool {
  trend.baseline is not none and trend.newest?.summary.price is not none
}

spec fn has_risen(trend: Trend) -> Bool {
  trend.baseline is some(baseline)
    and trend.newest?.summary.price is some(latest)
    and latest > baseline
}

spec fn has_fallen(trend: Trend) -> Bool {
  trend.baseline is some(baseline)
    and trend.newest?.summary.price is some(latest)
    and latest < baseline
}

spec fn has_a_cause(change: Change, all: [Trend]) -> Bool {
  (if change.after > change.before {
    any trend in all { has_risen(trend) }
  })
    and if change.after < change.before {
      any trend in all { has_fallen(trend) }
    }
}

spec fn added_by(trend: Trend) -> Int {
  if trend.baseline is some(baseline) and trend.newest?.summary.price is some(latest) {
    latest * trend.item.quantity.units - baseline * trend.item.quantity.units
  } else {
    0
  }
}

// A market with an item compared is ranked by the rise that it shows.
spec fn is_in_rank_order(standings: [Standing<Rise>], markets: [Name]) -> Bool {
  ranks.is_ranked(
    standings,
    rise => rise.change.compared > 0,
    (one, other) => shows_more(one, other),
  )
    and ranks.is_listed_by_rank(
      standings,
      (one, other) => appears_before(markets, one.market, other.market),
    )
}

spec fn shows_more(rise: Rise, other: Rise) -> Bool {
  own = rise.shown else return false
  others = other.shown else return true
  own > others
}
