// Ranks and lists the markets, in the same way for every query. A query only gives each market its
// place, and has its own claims on what that means.
import ./changes { Change }

// A group, and a figure within it. The lower place ranks higher.
pub type Place = (Int, i128)

// An entry is one market's basket or rise.
pub data Standing<T> { entry: T, rank: Int? }

// The markets in the order that they're listed, and the change over all of them.
pub data Ranking<T> { standings: List<Standing<T>>, overall: Change }

// An entry with no place has no rank. The entries are moved, since a copy of them all is large.
pub fn rank<T: Owned>(take all: List<T>, place: fn(T) -> Place?) -> List<Standing<T>> {
  claim is_permutation(result.map(standing => standing.entry), old all)
  claim is_ranked(
    result,
    entry => place(entry) is not none,
    (one, other) => is_before(place(one), place(other)),
  )
  claim is_listed_by_rank(result, (one, other) => appears_before(old all, one, other))

  all.sort_by(entry => sort_key(place(entry)))
  places = all.map(entry => place(entry))

  spec listed = all
  prove every at, later in listed {
    every earlier in 0..at {
      if places[earlier] == places[at] { appears_before(old all, listed[earlier], later) }
    }
  }

  var standings = List<Standing<T>>()
  standings.reserve(places.size)
  for at, entry in take all {
    invariant standings.map(standing => standing.entry) == listed[..at]
    invariant every done, standing in standings {
      is_rank_among(standing.rank, places[done], places)
    }

    standings.push(Standing { entry, rank: rank_among(places[at], places) })
  }

  standings
}

fn sort_key(place: Place?) -> (Bool, Place) { (place is none, place else (0, 0)) }

// This is a binary search, since a full week may have 200,000 markets.
fn rank_among(own: Place?, places: [Place?]) -> Int? {
  proved require is_in_order(places)
  claim is_rank_among(result, own, places)

  if own is none { return none }
  1 + places.partition_point(other => sort_key(other) < sort_key(own))
}

// ## What the claims mean by a ranking

// Just the entries that can be ranked have a rank, which is one more than the number ahead of it.
pub spec fn is_ranked<T>(
  standings: [Standing<T>],
  can_be_ranked: fn(T) -> Bool,
  is_ahead: fn(T, T) -> Bool,
) -> Bool {
  every standing in standings {
    (standing.rank is not none) == can_be_ranked(standing.entry)
      and if standing.rank is some(own) {
        own == 1 + standings.count(other => is_ahead(other.entry, standing.entry))
      }
  }
}

// The unranked come last. Those that share a rank, or have none, are in the order that's given.
pub spec fn is_listed_by_rank<T>(standings: [Standing<T>], comes_first: fn(T, T) -> Bool) -> Bool {
  every at, later in standings {
    every earlier in standings[..at] {
      if earlier.rank == later.rank {
        comes_first(earlier.entry, later.entry)
      } else {
        earlier.rank is some(first) and if later.rank is some(second) { first < second }
      }
    }
  }
}

pub spec fn is_before(place: Place?, other: Place?) -> Bool {
  own = place else return false
  others = other else return true
  own.0 < others.0 or (own.0 == others.0 and own.1 < others.1)
}

spec fn is_rank_among(rank: Int?, own: Place?, places: [Place?]) -> Bool {
  (rank is none) == (own is none)
    and if rank is some(found) { found == 1 + places.count(other => is_before(other, own)) }
}

spec fn is_in_order(places: [Place?]) -> Bool {
  every at, later in places {
    every earlier in places[..at] { not is_before(later, earlier) }
  }
}
