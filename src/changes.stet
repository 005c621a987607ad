// The change in cost since last week, or since a baseline. It compares like with like, so an item
// or a market that drops in or out isn't taken for a rise or a fall.
import ./amounts { Quantity, UnitPrice }

// A quantity of one item in one market, with an earlier price and a later one.
pub data Pair { quantity: Quantity, before: UnitPrice?, after: UnitPrice? }

// What the pairs that have both prices cost at each.
pub data Change { compared: Size, before: i128, after: i128 }

// The pairs may be of one market or of many.
pub fn over(pairs: [Pair]) -> Change {
  claim is_over(result, pairs)

  // No rise is shown unless some price really rose, and no fall unless one fell.
  claim if result.after > result.before {
    any pair in pairs { has_risen(pair) }
  }

  claim if result.after < result.before {
    any pair in pairs { has_fallen(pair) }
  }

  var change = Change { compared: 0, before: 0, after: 0 }
  for pair in pairs {
    after = pair.after else continue
    before = pair.before else continue
    change.compared += 1
    change.before += i128(before) * pair.quantity.units
    change.after += i128(after) * pair.quantity.units
  }

  change
}

pub spec fn is_over(change: Change, pairs: [Pair]) -> Bool {
  matched = pairs.filter(pair => pair.after is not none and pair.before is not none)
  change.compared == matched.size
    and change.before == matched.sum(pair => (pair.before else 0) * pair.quantity.units)
    and change.after == matched.sum(pair => (pair.after else 0) * pair.quantity.units)
}

spec fn has_risen(pair: Pair) -> Bool {
  pair.after is some(after) and pair.before is some(before) and after > before
}

spec fn has_fallen(pair: Pair) -> Bool {
  pair.after is some(after) and pair.before is some(before) and after < before
}

// The change as it's shown, in tenths of a percent, with a half rounded away from zero.
pub fn Change.tenths(self) -> i128? {
  claim result == in_tenths(self)
  claim if result is some(shown) and @before > 0 {
    twice_the_error = 2 * (shown * @before - 1_000 * (@after - @before))
    if @after < @before {
      -@before <= twice_the_error < @before
    } else {
      -@before < twice_the_error <= @before
    }
  }

  if @compared == 0 { return none }

  difference = max(@after, @before) - min(@after, @before)
  size = (2_000 * difference + @before) / (2 * @before)
  if @after < @before { -size } else { size }
}

pub spec fn in_tenths(change: Change) -> Int? {
  opaque

  claim (result is none) == (change.compared == 0)

  if change.compared == 0 { return none }
  if change.before == 0 { return 0 }  // No price is 0, but a spec needs a value for every input.
  difference = max(change.after - change.before, change.before - change.after)
  size = (2_000 * difference + change.before) / (2 * change.before)
  if change.after < change.before { -size } else { size }
}

// As in +12.5%. With nothing to compare it's "none", and not 0.
pub fn Change.percent_text(self) -> Text {
  tenths = @tenths() else return "none"
  sign = if tenths > 0 { "+" } else if tenths < 0 { "-" } else { "" }
  size = max(tenths, -tenths)
  "{sign}{size / 10}.{size % 10}%"
}
