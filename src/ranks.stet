// Ranks and lists the markets, in the same way for every query. A query only gives each market its
// place, and has its own claims on what that means.
import ./changes { Change }

// A group, and a figure within it. The lower place ranks higher.
pub type Place = (Int, i128)

// An entry is one market's basket or rise.
pub data Standing<T> { entry: T, rank: Int? }

// The markets in the order that they're listed, and the change over all of them.
pub data Ranking<T> { standings: List<Standing<T>>, overall: Change }

// An entry with no place has no rank.
pub fn rank<T: Copy + Owned>(all: [T], place: fn(T) -> Place?) -> List<Standing<T>> {
  claim is_permutation(result.map(standing => standing.entry), all)
  claim is_ranked(
    result,
    entry => place(entry) is not none,
    (one, other) => is_before(place(one), place(other)),
  )
  claim is_listed_by_rank(result, (one, other) => appears_before(all, one, other))

  listed = all.sorted_by(entry => sort_key(place(entry)))
  places = listed.map(entry => place(entry))
  standings = listed.map(entry => Standing { entry, rank: rank_among(place(entry), places) })
  prove standings.map(standing => standing.entry) == listed
  standings
}

fn sort_key(place: Place?) -> (Bool, Place) { (place is none, place else (0, 0)) }

// This is a binary search, since a full week may have 200,000 markets.
fn rank_among(own: Place?, places: [Place?]) -> Int? {
  proved require is_in_order(places)
  claim (result is none) == (own is none)
  claim if result is some(found) { found == 1 + places.count(other => is_before(other, own)) }

  if own is none { return none }
  1 + places.partition_point(other => sort_key(other) < sort_key(own))
}

// ## What the claims mean by a ranking

// Just the entries that can be ranked have a rank, which is one more than the number ahead of it.
pub spec fn is_ranked<T>(
  standings: [Standing<T>],
  can_be_ranked: fn(T) -> Bool,
  is_ahead: fn(T, T) -> Bool,
) -> Bool {
  every standing in standings {
    (standing.rank is not none) == can_be_ranked(standing.entry)
      and if standing.rank is some(own) {
        own == 1 + standings.count(other => is_ahead(other.entry, standing.entry))
      }
  }
}

// The unranked come last. Those that share a rank, or have none, are in the order that's given.
pub spec fn is_listed_by_rank<T>(standings: [Standing<T>], comes_first: fn(T, T) -> Bool) -> Bool {
  every at, later in standings {
    every earlier in standings[..at] {
      if earlier.rank == later.rank {
        comes_first(earlier.entry, later.entry)
      } else {
        earlier.rank is some(first) and if later.rank is some(second) { first < second }
      }
    }
  }
}

pub spec fn is_before(place: Place?, other: Place?) -> Bool {
  own = place else return false
  others = other else return true
  own.0 < others.0 or (own.0 == others.0 and own.1 < others.1)
}

spec fn is_in_order(places: [Place?]) -> Bool {
  every at, later in places {
    every earlier in places[..at] { not is_before(later, earlier) }
  }
}
