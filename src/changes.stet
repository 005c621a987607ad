// The change in cost since last week. It compares like with like, so an item or a market that
// drops in or out isn't taken for a rise or a fall.
import ./baskets { Line }

// What the lines that have a price in both weeks cost in each.
pub data Change { compared: Size, last_week: i128, this_week: i128 }

// The lines may be of one market or of many.
pub fn over(lines: [Line]) -> Change {
  claim is_over(result, lines)

  // No rise is shown unless some price really rose, and no fall unless one fell.
  claim if result.this_week > result.last_week {
    any line in lines { has_risen(line) }
  }

  claim if result.this_week < result.last_week {
    any line in lines { has_fallen(line) }
  }

  var change = Change { compared: 0, last_week: 0, this_week: 0 }
  for line in lines {
    price = line.price else continue
    last_price = line.last_price else continue
    change.compared += 1
    change.last_week += i128(last_price) * line.quantity.units
    change.this_week += i128(price) * line.quantity.units
  }

  change
}

pub spec fn is_over(change: Change, lines: [Line]) -> Bool {
  matched = lines.filter(line => line.price is not none and line.last_price is not none)
  change.compared == matched.size
    and change.last_week == matched.sum(line => (line.last_price else 0) * line.quantity.units)
    and change.this_week == matched.sum(line => (line.price else 0) * line.quantity.units)
}

spec fn has_risen(line: Line) -> Bool {
  line.price is some(price) and line.last_price is some(last_price) and price > last_price
}

spec fn has_fallen(line: Line) -> Bool {
  line.price is some(price) and line.last_price is some(last_price) and price < last_price
}

// As in +12.5%, with a half rounded away from zero. With nothing to compare it's "none", and not 0.
pub fn Change.percent_text(self) -> Text {
  if @compared == 0 { return "none" }

  difference = max(@this_week, @last_week) - min(@this_week, @last_week)
  tenths = (2_000 * difference + @last_week) / (2 * @last_week)
  sign = if tenths == 0 { "" } else if @this_week > @last_week { "+" } else { "-" }
  "{sign}{tenths / 10}.{tenths % 10}%"
}
