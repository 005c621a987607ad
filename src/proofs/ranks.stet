// The lemmas of ranks.stet.
part of ranks

proof fn lower_place_ranks_higher(places: [Place?], one: Place?, other: Place?) {
  require places.has(one), is_before(one, other)
  claim places.count(each => is_before(each, one)) < places.count(each => is_before(each, other))
}
