// The cost of a household's basket in one market.
import ./amounts { Quantity, UnitPrice }
import ./changes { Change, Pair }
import ./names { Name }
import ./screening { Far, Reason }

// A line's cost is exact, so it has the ten decimal places of a unit price times a quantity.
const cost_per_hundredth = 100_000_000

// What buyers are told about a price that counts.
pub data Warnings {
  is_lone: Bool = false,  // It rests on one counted vendor.
  far: Far? = none,       // beside the markets' prices in its week
}

// One item of the basket, with its price in one market and its price there last week.
pub data Line {
  item: Name,
  quantity: Quantity,
  price: UnitPrice?,
  last_price: UnitPrice? = none,
  warnings: Warnings = Warnings {},
  gap_warnings: Warnings? = none,  // Last week's, if there's no price.
  aside: Reason? = none,           // Why the week's quotes gave no price.
}

pub fn Line.pair(self) -> Pair {
  Pair { quantity: @quantity, before: @last_price, after: @price }
}

pub spec fn pairs_of(lines: [Line]) -> [Pair] {
  lines.map(line => Pair { quantity: line.quantity, before: line.last_price, after: line.price })
}

fn Line.cost(self) -> i128 {
  if @price is some(price) { i128(price) * @quantity.units } else { 0 }
}

// An item that was quoted and set aside is never filled, since an older price could hide a jump.
fn Line.filled_cost(self) -> i128? {
  if @price is not none { return @cost() }
  if @aside is not none { return none }
  i128(try @last_price) * @quantity.units
}

// Whether last week's prices may stand in for those that a basket lacks. That's all that tells
// ESTIMATES from BASKETS.
pub type Gaps = left_open | filled

// A basket keeps only its rounded sums, so it can't be ranked by anything that buyers aren't shown.
pub type Basket {
  pub readonly market: Name,
  pub readonly lines: List<Line>,
  pub readonly cost: i128,  // in hundredths, of the items that have a price
  pub readonly is_complete: Bool,
  pub readonly estimate: i128?,  // in hundredths, with last week's prices for the other items
  pub readonly change: Change,
}
  claim changes.is_over(@change, pairs_of(@lines))
  claim @cost == shown_cost(@lines)
  claim @is_complete == every line in @lines { line.price is not none }
  claim if @estimate is some(estimate) { not @is_complete and estimate == shown_estimate(@lines) }

// The exact sum, rounded once to hundredths, with a half going up.
spec fn shown_cost(lines: [Line]) -> Int {
  (lines.sum(line => (line.price else 0) * line.quantity.units) + 50_000_000) / 100_000_000
}

spec fn can_be_filled(lines: [Line]) -> Bool {
  2 * lines.count(line => line.price is not none) >= lines.size and every line in lines {
    if line.price is none { line.aside is none and line.last_price is not none }
  }
}

spec fn shown_estimate(lines: [Line]) -> Int {
  exact = lines.sum(line => (line.price else line.last_price else 0) * line.quantity.units)
  (exact + 50_000_000) / 100_000_000
}

pub fn Basket.new(market: Name, take lines: List<Line>, gaps: Gaps) -> Basket {
  claim (result.estimate is not none)
    == (gaps is :filled and not result.is_complete and can_be_filled(result.lines))

  cost = in_hundredths(lines.sum(line => line.cost()))
  is_complete = lines.all(line => line.price is not none)
  estimate = if is_complete or gaps is :left_open { none } else { estimate_of(lines) }
  change = changes.over(lines.map(line => line.pair()))
  Basket { market, lines, cost, is_complete, estimate, change }
}

fn estimate_of(lines: [Line]) -> i128? {
  claim (result is not none) == can_be_filled(lines)
  claim if result is some(estimate) { estimate == shown_estimate(lines) }

  if 2 * lines.count(line => line.price is not none) < lines.size { return none }

  var exact: i128 = 0
  for line in lines { exact += try line.filled_cost() }
  in_hundredths(exact)
}

fn in_hundredths(exact: i128) -> i128 { (exact + cost_per_hundredth / 2) / cost_per_hundredth }

pub fn Basket.pairs(self) -> List<Pair> {
  claim result == pairs_of(@lines)

  @lines.map(line => line.pair())
}

pub fn Basket.cost_text(self) -> Text { money_text(@cost) }

pub fn Basket.estimate_text(self) -> Text? { @estimate.map(money_text) }

fn money_text(hundredths: i128) -> Text { "{hundredths / 100}.{Int(hundredths % 100).zero_pad(2)}" }

pub fn Basket.missing_items(self) -> List<Name> {
  claim every item: Name {
    result.has(item) == any line in @lines { line.item == item and line.price is none }
  }

  @lines.filter(line => line.price is none).map(line => line.item)
}

pub fn Basket.items_set_aside(self) -> List<(Name, Reason)> {
  claim every item: Name, reason: Reason {
    result.has((item, reason)) == any line in @lines { line.item == item and line.aside == reason }
  }

  @lines.filter_map(line => line.aside.map(reason => (line.item, reason)))
}

pub fn Basket.lone_items(self) -> List<Name> {
  claim every item: Name {
    result.has(item) == any line in @lines { line.item == item and @warnings_for(line).is_lone }
  }

  @lines.filter(line => @warnings_for(line).is_lone).map(line => line.item)
}

pub fn Basket.far_items(self) -> List<(Name, Far)> {
  claim every item: Name, side: Far {
    result.has((item, side))
      == any line in @lines { line.item == item and @warnings_for(line).far == side }
  }

  @lines.filter_map(line => @warnings_for(line).far.map(side => (line.item, side)))
}

// An estimate carries the warnings of every price that's in it.
fn Basket.warnings_for(self, line: Line) -> Warnings {
  if @estimate is not none and line.gap_warnings is some(filled) { filled } else { line.warnings }
}
