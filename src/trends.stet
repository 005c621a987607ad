// The two prices behind a rise: what an item normally cost in a market, and its latest price there.
part proofs/trends

import time
import ./amounts { UnitPrice }
import ./changes { Pair }
import ./names { Name }
import ./rejection { Rejection }
import ./screening
import ./state { State }
import ./survey { Summary, Survey }
import ./tables { Item, Tables }
import ./warnings { Source }
import ./weeks { Week }

const baseline_weeks = 4  // the last normal week and the three before
const recent_weeks = 3    // the asked week and the two before

// From the last normal week to the one that's asked for.
pub data Period { since: Week, week: Week }

// The newest week in which a market has a quote for an item.
pub data Newest {
  week: Week,
  weeks_old: Size,  // before the asked week
  summary: Summary,
}

// One item in one market.
pub data Trend { item: Item, baseline: UnitPrice?, newest: Newest? }

// What the newest week says, or that nobody was quoted.
pub fn Trend.summary(self) -> Summary { @newest?.summary else Summary {} }

pub fn Trend.latest(self) -> UnitPrice? { @summary().price }

pub fn Trend.is_compared(self) -> Bool { @baseline is not none and @latest() is not none }

// How much more the basket's quantity costs than at the baseline, exactly. It's 0 unless compared.
pub fn Trend.added_cost(self) -> i128 {
  baseline = @baseline else return 0
  latest = @latest() else return 0
  i128(latest - baseline) * @item.quantity.units
}

// The two prices, as a change is worked out from them.
pub fn Trend.pair(self) -> Pair {
  Pair { quantity: @item.quantity, before: @baseline, after: @latest() }
}

pub fn Trend.source(self) -> Source {
  Source {
    item: @item.name,
    role: if @is_compared() { :used } else { :left_out },
    summary: @summary(),
  }
}

// A survey of each week that a period reads, from the newest. They're kept from one market to the
// next, so that each works out the middle of all the markets' prices just once.
pub type History {
  pub readonly state: read State,
  pub readonly tables: read Tables,
  pub readonly period: Period,
  normal: List<Survey>,
  recent: List<Survey>,
}
  claim are_surveys_of(@normal, @state, @tables, weeks_of_baseline(@period))
  claim are_surveys_of(@recent, @state, @tables, weeks_of_latest(@period))

pub fn History.new(state: State, tables: Tables, period: Period) -> History fails Rejection {
  claim if period.since.value < period.week.value {
    succeeds and result.is_of(state, tables, period)
  } else {
    fails :since
  }

  if period.since.value >= period.week.value { fail Rejection.since }

  normal = period.since.going_back(baseline_weeks)
  recent = period.week.going_back(recent_weeks).filter(week => week.value > period.since.value)
  History {
    state,
    tables,
    period,
    normal: normal.map(week => Survey(state, tables, week)),
    recent: recent.map(week => Survey(state, tables, week)),
  }
}

pub fn History.trends(edit self, market: Name, items: [Item]) -> List<Trend> {
  spec state = old @state
  spec tables = old @tables
  spec period = old @period
  claim @is_of(state, tables, period)
  claim result == trends_of(state, tables, period, market, items)

  var all = List<Trend>()
  for done, item in items {
    invariant all == trends_of(state, tables, period, market, items[..done])

    baseline = @baseline(market, item.name)
    all.push(Trend { item, baseline, newest: @newest(market, item.name) })
  }

  all
}

fn History.baseline(edit self, market: Name, item: Name) -> UnitPrice? {
  spec state = old @state
  spec tables = old @tables
  spec period = old @period
  claim @is_of(state, tables, period)
  claim result == baseline_of(state, tables, period, market, item)

  spec normal = weeks_of_baseline(period)
  var prices = List<UnitPrice>()
  for done, edit one_week in @normal {
    invariant are_surveys_of(@normal, state, tables, normal)
    invariant prices
      == normal[..done].filter_map(week => survey.price_of(state, tables, week, market, item))

    if one_week.price(market, item) is some(price) { prices.push(price) }
  }

  screening.median_of(prices)
}

// This stops at the first week with a quote, even if that gives no price, since an older price
// could hide the jump.
fn History.newest(edit self, market: Name, item: Name) -> Newest? {
  spec state = old @state
  spec tables = old @tables
  spec period = old @period
  claim @is_of(state, tables, period)
  claim result == newest_of(state, tables, period, market, item)

  spec recent = weeks_of_latest(period)
  for weeks_old, edit one_week in @recent {
    invariant are_surveys_of(@recent, state, tables, recent)
    invariant every week in recent[..weeks_old] { not is_quoted(state, week, market, item) }

    summary = one_week.summary(market, item)
    if summary.quoted > 0 { return Newest { week: one_week.week, weeks_old, summary } }
  }

  none
}

// ## What the claims mean by the two prices

pub spec fn History.is_of(self, state: State, tables: Tables, period: Period) -> Bool {
  identical(@state, state) and identical(@tables, tables) and @period == period
}

spec fn are_surveys_of(surveys: [Survey], state: State, tables: Tables, all: [Week]) -> Bool {
  surveys.size == all.size
    and every at, one_week in surveys { one_week.is_of(state, tables, all[at]) }
}

// These two have the numbers from README.md, and not the constants that they check.
spec fn weeks_of_baseline(period: Period) -> [Week] { period.since.going_back(4) }

spec fn weeks_of_latest(period: Period) -> [Week] {
  period.week.going_back(3).filter(week => week.value > period.since.value)
}

// Both of an item's prices are its own, in that one market.
pub spec fn trends_of(
  state: State,
  tables: Tables,
  period: Period,
  market: Name,
  items: [Item],
) -> [Trend] {
  items.map(item => Trend {
    item,
    baseline: baseline_of(state, tables, period, market, item.name),
    newest: newest_of(state, tables, period, market, item.name),
  })
}

spec fn baseline_of(
  state: State,
  tables: Tables,
  period: Period,
  market: Name,
  item: Name,
) -> UnitPrice? {
  screening.exact_median(
    weeks_of_baseline(period).filter_map(week => survey.price_of(state, tables, week, market, item))
  )
}

spec fn newest_of(
  state: State,
  tables: Tables,
  period: Period,
  market: Name,
  item: Name,
) -> Newest? {
  recent = weeks_of_latest(period)
  weeks_old = try recent.find_where(week => is_quoted(state, week, market, item))
  found = recent[weeks_old]
  Newest { week: found, weeks_old, summary: survey.summary_of(state, tables, found, market, item) }
}

spec fn is_quoted(state: State, week: Week, market: Name, item: Name) -> Bool {
  state.quotes_for(week, market, item).size > 0
}

// An old price never passes for a new one. It's marked with its true age, and there's no quote in
// any week from then to the asked one.
pub proof fn no_newer_quote_is_passed_over(
  state: State,
  tables: Tables,
  period: Period,
  market: Name,
  item: Name,
) {
  spec asked_day = time.epoch_day(period.week.value)
  claim if newest_of(state, tables, period, market, item) is some(newest) {
    newest.week.value > period.since.value
      and newest.weeks_old <= 2
      and time.epoch_day(newest.week.value) == asked_day - 7 * newest.weeks_old
      and every back in 0..newest.weeks_old {
        every week: Week {
          if time.epoch_day(week.value) == asked_day - 7 * back {
            not is_quoted(state, week, market, item)
          }
        }
      }
  }

  recent_weeks_have_no_gap(period)
}
