// The cost of a household's basket in one market.
import ./amounts { Quantity, UnitPrice }
import ./changes { Change, Pair }
import ./estimates { Estimate }
import ./names { Name }
import ./survey { Summary }
import ./warnings { Source, Warnings }

// A line's cost is exact, so it has the ten decimal places of a unit price times a quantity.
const cost_per_hundredth = 100_000_000

// One item of the basket in one market.
pub data Line {
  item: Name,
  quantity: Quantity,
  summary: Summary,               // of the asked week
  last_price: UnitPrice? = none,  // Last week's, if there's a price to compare it with.
}

pub fn Line.price(self) -> UnitPrice? { @summary.price }

fn Line.cost(self) -> i128 {
  if @price() is some(price) { i128(price) * @quantity.units } else { 0 }
}

pub fn Line.pair(self) -> Pair {
  Pair { quantity: @quantity, before: @last_price, after: @price() }
}

pub fn Line.source(self) -> Source {
  Source { item: @item, role: if @price() is none { :left_out } else { :used }, summary: @summary }
}

// A basket keeps only its rounded sums, so it can't be ranked by anything that buyers aren't shown.
pub type Basket {
  pub readonly market: Name,
  pub readonly lines: List<Line>,
  pub readonly cost: i128,  // in hundredths, of the items that have a price
  pub readonly is_complete: Bool,
  pub readonly estimate: Estimate?,  // only in ESTIMATES
  pub readonly change: Change,
}
  claim @cost == shown_cost(@lines)
  claim @is_complete == every line in @lines { line.summary.price is not none }
  claim @estimate is none or not @is_complete
  claim changes.is_over(@change, pairs_of(@lines))

pub fn Basket.new(market: Name, take lines: List<Line>, take estimate: Estimate? = none) -> Basket {
  proved require estimate is none or any line in lines { line.summary.price is none }

  cost = in_hundredths(lines.sum(line => line.cost()))
  is_complete = lines.all(line => line.price() is not none)
  change = changes.over(lines.map(line => line.pair()))
  Basket { market, lines, cost, is_complete, estimate, change }
}

pub fn Basket.pairs(self) -> List<Pair> {
  claim result == pairs_of(@lines)

  @lines.map(line => line.pair())
}

pub fn Basket.warnings(self) -> Warnings {
  if @estimate is some(estimate) { return warnings.of(estimate.sources) }
  warnings.of(@lines.map(line => line.source()))
}

pub fn Basket.cost_text(self) -> Text { money_text(@cost) }

pub fn in_hundredths(exact: i128) -> i128 { (exact + cost_per_hundredth / 2) / cost_per_hundredth }

pub fn money_text(hundredths: i128) -> Text {
  "{hundredths / 100}.{Int(hundredths % 100).zero_pad(2)}"
}

// ## What the claims mean by a cost and a change

// The exact sum, rounded once to hundredths, with a half going up.
spec fn shown_cost(lines: [Line]) -> Int {
  (lines.sum(line => (line.summary.price else 0) * line.quantity.units) + 50_000_000) / 100_000_000
}

pub spec fn pairs_of(lines: [Line]) -> [Pair] {
  lines.map(line => Pair {
    quantity: line.quantity,
    before: line.last_price,
    after: line.summary.price,
  })
}
