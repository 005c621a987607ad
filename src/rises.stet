// Ranks the markets by how far their prices have risen since a normal week.
import ./baskets { Line }
import ./changes { Change }
import ./names { Name }
import ./rejection { Rejection }
import ./state { State }
import ./tables { Item, Tables }
import ./trends { History, Period, Trend }

// One market's rise, over the whole basket or over one item.
pub type Rise {
  pub readonly market: Name,
  pub readonly trends: List<Trend>,
  pub readonly change: Change,
}

fn Rise.new(market: Name, take trends: List<Trend>) -> Rise {
  change = changes.over(trends.map(trend => trend.line()))
  Rise { market, trends, change }
}

pub data Standing { rise: Rise, rank: Int? }

// The markets in the order that they're listed, and the rise over all of them.
pub data Ranking { standings: List<Standing>, overall: Change }

pub fn ranking(state: State, tables: Tables, items: [Item], period: Period) -> Ranking
    fails Rejection {
  rank(all_rises(state, tables, items, period))
}

fn all_rises(state: State, tables: Tables, items: [Item], period: Period) -> List<Rise>
    fails Rejection {
  var history = History(state, tables, period), all = List<Rise>()
  for market in tables.markets.keys() { all.push(Rise(market, history.trends(market, items))) }
  all
}

fn rank(all: [Rise]) -> Ranking {
  listed = all.sorted_by(rise => rise.place())
  standings = listed.map(rise => Standing { rise, rank: rise.rank_among(listed) })
  Ranking { standings, overall: changes.over(all.flat_map(rise => rise.lines())) }
}

fn Rise.lines(self) -> List<Line> { @trends.map(trend => trend.line()) }

// The highest rise as it's shown comes first, and a market with nothing compared comes last.
fn Rise.place(self) -> (Bool, i128) {
  if @change.tenths() is some(tenths) { (false, -tenths) } else { (true, 0) }
}

// This is a binary search, since a full week may have 200,000 markets.
fn Rise.rank_among(self, listed: [Rise]) -> Int? {
  if @change.compared == 0 { return none }

  place = @place()
  1 + listed.partition_point(other => other.place() < place)
}
