// The two prices behind a rise: what an item normally cost in a market, and its latest price there.
import ./amounts { UnitPrice }
import ./baskets { Line }
import ./names { Name }
import ./rejection { Rejection }
import ./screening { Reason }
import ./state { State }
import ./survey { Survey }
import ./tables { Item, Tables }
import ./weeks { Week }

const baseline_weeks = 4  // the last normal week and the three before
const recent_weeks = 3    // the asked week and the two before

// From the last normal week to the one that's asked for.
pub data Period { since: Week, week: Week }

// What came of the newest week in which a market has a quote for an item.
pub data Newest {
  week: Week,
  weeks_old: Size,  // before the asked week
  price: UnitPrice?,
  vendors: Size,   // who counted
  aside: Reason?,  // if there's no price
}

// One item in one market.
pub data Trend { item: Item, baseline: UnitPrice?, newest: Newest? }

pub fn Trend.latest(self) -> UnitPrice? { @newest?.price }

pub fn Trend.is_compared(self) -> Bool { @baseline is not none and @latest() is not none }

// How much more the basket's quantity costs than at the baseline, exactly. It's 0 unless compared.
pub fn Trend.added_cost(self) -> i128 {
  baseline = @baseline else return 0
  latest = @latest() else return 0
  i128(latest - baseline) * @item.quantity.units
}

// The two prices, as a change is worked out from them.
pub fn Trend.line(self) -> Line {
  Line { item: @item.name, quantity: @item.quantity, price: @latest(), last_price: @baseline }
}

// A survey of each week that a period reads, from the newest. They're kept from one market to the
// next, so that each works out the middle of all the markets' prices just once.
pub type History { normal: List<Survey>, recent: List<Survey> }

pub fn History.new(state: State, tables: Tables, period: Period) -> History fails Rejection {
  if period.since.value >= period.week.value { fail Rejection.since }

  normal = period.since.going_back(baseline_weeks)
  recent = period.week.going_back(recent_weeks).filter(week => week.value > period.since.value)
  History {
    normal: normal.map(week => Survey(state, tables, week)),
    recent: recent.map(week => Survey(state, tables, week)),
  }
}

pub fn History.trends(edit self, market: Name, items: [Item]) -> List<Trend> {
  var all = List<Trend>()
  for item in items {
    baseline = @baseline(market, item.name)
    all.push(Trend { item, baseline, newest: @newest(market, item.name) })
  }

  all
}

fn History.baseline(edit self, market: Name, item: Name) -> UnitPrice? {
  var prices = List<UnitPrice>()
  for edit one_week in @normal {
    if one_week.price(market, item).median is some(price) { prices.push(price) }
  }

  screening.median_of(prices)
}

// This stops at the first week with a quote, even if that gives no price, since an older price
// could hide the jump.
fn History.newest(edit self, market: Name, item: Name) -> Newest? {
  for weeks_old, edit one_week in @recent {
    found = one_week.price(market, item)
    if found.findings.is_empty() { continue }

    return Newest {
      week: one_week.week,
      weeks_old,
      price: found.median,
      vendors: found.counted_vendors(),
      aside: found.aside,
    }
  }

  none
}
