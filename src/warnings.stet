// The lists of items that end a market's line, worked out in the same way for every query.
import ./names { Name }
import ./screening { Far, Reason }
import ./survey { Summary }

// What an item is to the figure that a line shows.
pub type Role =
  | used      // Its price is in the figure.
  | filled    // It has no price, so last week's is in the estimate.
  | left_out  // It lacks a price that the figure needs.

// One item, with the summary of the week that the line takes it from.
pub data Source { item: Name, role: Role, summary: Summary }

pub data Warnings {
  missing: List<Name>,
  lone: List<Name>,
  aside: List<(Name, Reason)>,
  far: List<(Name, Far)>,
}

// A price is only warned of if it's in the figure.
pub fn of(sources: [Source]) -> Warnings {
  claim every item: Name {
    result.missing.has(item)
      == any source in sources { source.item == item and source.role is not :used }
  }

  claim every item: Name {
    result.lone.has(item) == any source in sources {
      source.item == item and source.role is not :left_out and source.summary.counted == 1
    }
  }

  claim every item: Name, reason: Reason {
    result.aside.has((item, reason))
      == any source in sources { source.item == item and source.summary.aside == reason }
  }

  claim every item: Name, side: Far {
    result.far.has((item, side)) == any source in sources {
      source.item == item and source.role is not :left_out and source.summary.far == side
    }
  }

  var all = Warnings { missing: [], lone: [], aside: [], far: [] }
  for source in sources {
    Source { item, role, summary } = source
    if role is not :used { all.missing.push(item) }
    if summary.aside is some(reason) { all.aside.push((item, reason)) }
    if role is :left_out { continue }

    if summary.is_lone() { all.lone.push(item) }
    if summary.far is some(side) { all.far.push((item, side)) }
  }

  all
}
