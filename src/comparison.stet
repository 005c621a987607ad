// What buyers are shown: each market's prices for the basket, beside those of the week before.
part proofs/comparison

import ./baskets { Basket, Line, Warnings }
import ./changes { Change }
import ./names { Name }
import ./rejection { Rejection }
import ./screening { Far }
import ./state { State }
import ./survey { MarketPrice, Survey }
import ./tables { Item, Tables }
import ./weeks { Week }

// One item's line in one market, with how many vendors were quoted and how many of them count.
pub data ItemPrice { item: Item, line: Line, quoted: Size, counted: Size }

pub data Standing { basket: Basket, rank: Int? }

pub fn Standing.lone_items(self) -> List<Name> {
  claim every item: Name {
    result.has(item)
      == any line in @basket.lines { line.item == item and @warnings_for(line).is_lone }
  }

  @basket.lines.filter(line => @warnings_for(line).is_lone).map(line => line.item)
}

pub fn Standing.far_items(self) -> List<(Name, Far)> {
  claim every item: Name, side: Far {
    result.has((item, side))
      == any line in @basket.lines { line.item == item and @warnings_for(line).far == side }
  }

  @basket.lines.filter_map(line => @warnings_for(line).far.map(side => (line.item, side)))
}

// An estimate carries the warnings of every price that's in it. It's only shown with a rank, which
// BASKETS doesn't give it.
fn Standing.warnings_for(self, line: Line) -> Warnings {
  shows_estimate = @rank is not none and @basket.estimate is not none
  if shows_estimate and line.gap_warnings is some(filled) { filled } else { line.warnings }
}

// The markets in the order that they're listed, and the change over all of them.
pub data Ranking { standings: List<Standing>, overall: Change }

pub fn ranking(state: State, tables: Tables, week: Week) -> Ranking fails Rejection {
  claim if week.previous() is none { fails :date } else { succeeds }

  // Every market is listed once, with its own basket.
  claim if succeeds {
    is_permutation(result.standings.map(standing => standing.basket.market), tables.markets.keys())
      and every standing in result.standings {
        are_lines_of(standing.basket.lines, state, tables, week, standing.basket.market)
      }
  }

  // A market has a rank just if it has a price for all of basket.csv, and no other comes before it.
  claim if succeeds {
    every standing in result.standings {
      (standing.rank is not none) == has_every_price(state, tables, week, standing.basket.market)
    }
  }

  claim if succeeds { is_in_rank_order(result.standings) }
  claim if succeeds { lists_ties_as_in(result.standings, tables.markets.keys()) }

  // The overall change is over all of the markets' lines.
  claim if succeeds {
    changes.is_over(
      result.overall,
      tables.markets.keys()
        .flat_map(market => baskets.pairs_of(lines_of(state, tables, week, market))),
    )
  }

  all = all_baskets(state, tables, week)
  prove all.map(basket => basket.market) == tables.markets.keys()
  ranked = rank(all)
  proof permutation_map(
    ranked.standings.map(standing => standing.basket),
    all,
    basket => basket.market,
  )
  ranked
}

fn rank(all: [Basket]) -> Ranking {
  claim is_permutation(result.standings.map(standing => standing.basket), all)
  claim every standing in result.standings {
    (standing.rank is not none) == standing.basket.is_complete
  }

  claim is_in_rank_order(result.standings)
  claim lists_ties_as_in(result.standings, all.map(basket => basket.market))
  claim changes.is_over(result.overall, all.flat_map(basket => baskets.pairs_of(basket.lines)))

  listed = baskets.in_order(all)
  standings = listed.map(basket => Standing { basket, rank: basket.rank_among(listed) })

  prove is_in_rank_order(standings)
  proof ties_keep_their_order(standings, listed, all)
  Ranking { standings, overall: changes.over(all.flat_map(basket => basket.pairs())) }
}

pub fn all_baskets(state: State, tables: Tables, week: Week) -> List<Basket> fails Rejection {
  claim if week.previous() is none { fails :date } else { succeeds }

  // Each market in markets.csv has a basket, with a line for every item in basket.csv.
  claim if succeeds {
    result.size == tables.markets.size and every at, basket in result {
      basket.market == tables.markets.keys()[at]
        and are_lines_of(basket.lines, state, tables, week, basket.market)
    }
  }

  previous = week.previous() else fail Rejection.date
  var this_week = Survey(state, tables, week), last_week = Survey(state, tables, previous)
  var all = List<Basket>()
  markets = tables.markets.keys()
  for done, market in markets {
    invariant this_week.is_of(state, tables, week) and last_week.is_of(state, tables, previous)
    invariant all.size == done and every at, basket in all {
      basket.market == markets[at]
        and are_lines_of(basket.lines, state, tables, week, basket.market)
    }

    all.push(
      Basket(market, compare(edit this_week, edit last_week, market).map(found => found.line))
    )
  }

  all
}

pub fn item_prices(state: State, tables: Tables, market: Name, week: Week) -> List<ItemPrice>
    fails Rejection {
  claim if not tables.markets.has(market) {
    fails :market
  } else if week.previous() is none {
    fails :date
  } else {
    succeeds
  }

  claim if succeeds { are_prices_of(result, state, tables, week, market) }

  tables.check_market(market)
  previous = week.previous() else fail Rejection.date
  var this_week = Survey(state, tables, week), last_week = Survey(state, tables, previous)
  compare(edit this_week, edit last_week, market)
}

fn compare(edit this_week: Survey, edit last_week: Survey, market: Name) -> List<ItemPrice> {
  spec state = old this_week.state
  spec tables = old this_week.tables
  spec week = old this_week.week
  proved require last_week.is_of(this_week.state, this_week.tables, this_week.week.week_before())
  claim this_week.is_of(state, tables, week) and last_week.is_of(state, tables, week.week_before())
  claim are_prices_of(result, state, tables, week, market)

  var all = List<ItemPrice>()
  items = this_week.tables.basket.values()
  for done, item in items {
    invariant all.size == done
      and every at, found in all { is_price_of(found, state, tables, week, market, items[at]) }

    current = this_week.price(market, item.name)
    earlier = last_week.price(market, item.name)
    line = Line {
      item: item.name,
      quantity: item.quantity,
      price: current.median,
      last_price: earlier.median,
      warnings: warnings_on(edit this_week, item.name, current),
      gap_warnings: if current.median is none {
        warnings_on(edit last_week, item.name, earlier)
      } else {
        none
      },
      aside: current.aside,
    }

    counted = current.counted_vendors()
    all.push(ItemPrice { item, line, quoted: current.findings.size, counted })
  }

  all
}

fn warnings_on(edit one_week: Survey, item: Name, found: MarketPrice) -> Warnings {
  Warnings { is_lone: found.counted_vendors() == 1, far: one_week.far(item, found.median) }
}

spec fn are_prices_of(
  all: [ItemPrice],
  state: State,
  tables: Tables,
  week: Week,
  market: Name,
) -> Bool {
  items = tables.basket.values()
  all.size == items.size
    and every at, found in all { is_price_of(found, state, tables, week, market, items[at]) }
}

spec fn is_price_of(
  found: ItemPrice,
  state: State,
  tables: Tables,
  week: Week,
  market: Name,
  item: Item,
) -> Bool {
  found.item == item
    and found.line == line_of(state, tables, week, market, item)
    and found.quoted == state.quotes_for(week, market, item.name).size
    and found.counted == survey.prices_that_count(state, tables, week, market, item.name).size
}

pub spec fn are_lines_of(
  lines: [Line],
  state: State,
  tables: Tables,
  week: Week,
  market: Name,
) -> Bool {
  lines == lines_of(state, tables, week, market)
}

pub spec fn lines_of(state: State, tables: Tables, week: Week, market: Name) -> [Line] {
  tables.basket.values().map(item => line_of(state, tables, week, market, item))
}

// Last week's price is the same market's and the same item's, from the calendar week before.
spec fn line_of(state: State, tables: Tables, week: Week, market: Name, item: Item) -> Line {
  price = survey.price_of(state, tables, week, market, item.name)
  Line {
    item: item.name,
    quantity: item.quantity,
    price,
    last_price: survey.price_of(state, tables, week.week_before(), market, item.name),
    warnings: warnings_of(state, tables, week, market, item.name),
    gap_warnings: if price is none {
      warnings_of(state, tables, week.week_before(), market, item.name)
    } else {
      none
    },
    aside: survey.reason_of(state, tables, week, market, item.name),
  }
}

spec fn warnings_of(
  state: State,
  tables: Tables,
  week: Week,
  market: Name,
  item: Name,
) -> Warnings {
  Warnings {
    is_lone: survey.prices_that_count(state, tables, week, market, item).size == 1,
    far: survey.far_of(state, tables, week, market, item),
  }
}

spec fn has_every_price(state: State, tables: Tables, week: Week, market: Name) -> Bool {
  every item in tables.basket.values() {
    survey.price_of(state, tables, week, market, item.name) is not none
  }
}

// Whatever comes before a ranked basket has a rank too, and is either cheaper and ranked higher,
// or costs the same and shares its rank.
spec fn is_in_rank_order(standings: [Standing]) -> Bool {
  every at, later in standings {
    every earlier in standings[..at] {
      if later.rank is some(second) {
        earlier.rank is some(first)
          and earlier.basket.cost <= later.basket.cost
          and if earlier.basket.cost < later.basket.cost { first < second } else { first == second }
      }
    }
  }
}

spec fn lists_ties_as_in(standings: [Standing], markets: [Name]) -> Bool {
  every at, later in standings {
    every earlier in standings[..at] {
      if later.rank is not none and earlier.rank == later.rank {
        appears_before(markets, earlier.basket.market, later.basket.market)
      }
    }
  }
}

// A line of BASKETS or ESTIMATES has the warnings of just the prices that are behind its figures,
// each from its own week.
pub proof fn warnings_follow_prices(
  standing: Standing,
  state: State,
  tables: Tables,
  week: Week,
  name: Name,
) {
  spec market = standing.basket.market

  require are_lines_of(standing.basket.lines, state, tables, week, market)

  spec is_in_basket = any item in tables.basket.values() { item.name == name }
  spec is_filled = standing.rank is not none
    and standing.basket.estimate is not none
    and survey.price_of(state, tables, week, market, name) is none
  spec own_week = if is_filled { week.week_before() } else { week }
  claim standing.lone_items().has(name)
    == (is_in_basket and survey.prices_that_count(state, tables, own_week, market, name).size == 1)
  claim every side: Far {
    standing.far_items().has((name, side))
      == (is_in_basket and survey.far_of(state, tables, own_week, market, name) == side)
  }
}
