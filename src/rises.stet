// Ranks the markets by how far their prices have risen since a normal week.
import ./baskets { Line }
import ./changes { Change }
import ./names { Name }
import ./rejection { Rejection }
import ./screening { Reason }
import ./state { State }
import ./tables { Item, Tables }
import ./trends { History, Period, Trend }

// One market's rise, over the whole basket or over one item.
pub type Rise {
  pub readonly market: Name,
  pub readonly trends: Frozen<List<Trend>>,  // so that ranking the markets doesn't copy them
  pub readonly change: Change,
}

fn Rise.new(market: Name, take trends: List<Trend>) -> Rise {
  change = changes.over(trends.map(trend => trend.line()))
  Rise { market, trends: Frozen.of(trends), change }
}

// The item that added the most money to the basket, if any rose. The first wins a tie.
pub fn Rise.driver(self) -> Name? {
  top = try @trends.max_by(trend => trend.added_cost())
  if top.added_cost() > 0 { top.item.name } else { none }
}

pub fn Rise.missing_items(self) -> List<Name> {
  @trends.filter(trend => not trend.is_compared()).map(trend => trend.item.name)
}

// Each comes with how many weeks old its latest price is.
pub fn Rise.stale_items(self) -> List<(Name, Size)> {
  @trends.filter_map(trend => {
    newest = try trend.newest
    is_stale = trend.is_compared() and newest.weeks_old > 0
    if is_stale { (trend.item.name, newest.weeks_old) } else { none }
  })
}

pub fn Rise.lone_items(self) -> List<Name> {
  @trends
    .filter(trend => trend.is_compared() and trend.newest?.vendors == 1)
    .map(trend => trend.item.name)
}

pub fn Rise.items_set_aside(self) -> List<(Name, Reason)> {
  @trends.filter_map(trend => (trend.newest?.aside).map(reason => (trend.item.name, reason)))
}

pub data Standing { rise: Rise, rank: Int? }

// The markets in the order that they're listed, and the rise over all of them.
pub data Ranking { standings: List<Standing>, overall: Change }

pub fn ranking(state: State, tables: Tables, items: [Item], period: Period) -> Ranking
    fails Rejection {
  rank(all_rises(state, tables, items, period))
}

fn all_rises(state: State, tables: Tables, items: [Item], period: Period) -> List<Rise>
    fails Rejection {
  var history = History(state, tables, period), all = List<Rise>()
  for market in tables.markets.keys() { all.push(Rise(market, history.trends(market, items))) }
  all
}

fn rank(all: [Rise]) -> Ranking {
  listed = all.sorted_by(rise => rise.place())
  standings = listed.map(rise => Standing { rise, rank: rise.rank_among(listed) })
  Ranking { standings, overall: changes.over(all.flat_map(rise => rise.lines())) }
}

fn Rise.lines(self) -> List<Line> { @trends.map(trend => trend.line()) }

// The highest rise as it's shown comes first, and a market with nothing compared comes last.
fn Rise.place(self) -> (Bool, i128) {
  if @change.tenths() is some(tenths) { (false, -tenths) } else { (true, 0) }
}

// This is a binary search, since a full week may have 200,000 markets.
fn Rise.rank_among(self, listed: [Rise]) -> Int? {
  if @change.compared == 0 { return none }

  place = @place()
  1 + listed.partition_point(other => other.place() < place)
}
