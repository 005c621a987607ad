// The change in cost since last week, or since a baseline. It compares like with like, so an item
// or a market that drops in or out isn't taken for a rise or a fall.
import ./baskets { Line }

// What the lines that have both prices cost at each.
pub data Change { compared: Size, before: i128, after: i128 }

// The lines may be of one market or of many.
pub fn over(lines: [Line]) -> Change {
  claim is_over(result, lines)

  // No rise is shown unless some price really rose, and no fall unless one fell.
  claim if result.after > result.before {
    any line in lines { has_risen(line) }
  }

  claim if result.after < result.before {
    any line in lines { has_fallen(line) }
  }

  var change = Change { compared: 0, before: 0, after: 0 }
  for line in lines {
    price = line.price else continue
    last_price = line.last_price else continue
    change.compared += 1
    change.before += i128(last_price) * line.quantity.units
    change.after += i128(price) * line.quantity.units
  }

  change
}

pub spec fn is_over(change: Change, lines: [Line]) -> Bool {
  matched = lines.filter(line => line.price is not none and line.last_price is not none)
  change.compared == matched.size
    and change.before == matched.sum(line => (line.last_price else 0) * line.quantity.units)
    and change.after == matched.sum(line => (line.price else 0) * line.quantity.units)
}

spec fn has_risen(line: Line) -> Bool {
  line.price is some(price) and line.last_price is some(last_price) and price > last_price
}

spec fn has_fallen(line: Line) -> Bool {
  line.price is some(price) and line.last_price is some(last_price) and price < last_price
}

// The change as it's shown, in tenths of a percent, with a half rounded away from zero.
pub fn Change.tenths(self) -> i128? {
  claim result == in_tenths(self)
  claim if result is some(shown) and @before > 0 {
    twice_the_error = 2 * (shown * @before - 1_000 * (@after - @before))
    if @after < @before {
      -@before <= twice_the_error < @before
    } else {
      -@before < twice_the_error <= @before
    }
  }

  if @compared == 0 { return none }

  difference = max(@after, @before) - min(@after, @before)
  size = (2_000 * difference + @before) / (2 * @before)
  if @after < @before { -size } else { size }
}

pub spec fn in_tenths(change: Change) -> Int? {
  opaque

  claim (result is none) == (change.compared == 0)

  if change.compared == 0 { return none }
  if change.before == 0 { return 0 }  // No price is 0, but a spec needs a value for every input.
  difference = max(change.after - change.before, change.before - change.after)
  size = (2_000 * difference + change.before) / (2 * change.before)
  if change.after < change.before { -size } else { size }
}

// As in +12.5%. With nothing to compare it's "none", and not 0.
pub fn Change.percent_text(self) -> Text {
  tenths = @tenths() else return "none"
  sign = if tenths > 0 { "+" } else if tenths < 0 { "-" } else { "" }
  size = max(tenths, -tenths)
  "{sign}{size / 10}.{size % 10}%"
}
