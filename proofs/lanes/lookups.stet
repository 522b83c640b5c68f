// Lemmas on how positions match indexes. They serve the lookups and their laws, and the other files
// here build on them.
part of mixed

// Every position's index is one that its lane has.
proof fn index_is_in_lane(kinds: [Kind], position: Int) {
  require 0 <= position < kinds.size
  claim index_of(kinds, position) < kinds.count_of(kinds[position])
}

// No two positions share a lane's item.
proof fn indexes_differ(kinds: [Kind]) {
  claim every i in 0..kinds.size {
    every j in i + 1..kinds.size {
      if kinds[i] == kinds[j] { index_of(kinds, i) < index_of(kinds, j) }
    }
  } by {
    tags.counts_grow(kinds, kinds[i], i + 1, j)
  }
}

// The latest item of a kind has the last index that's counted before the position.
proof fn latest_has_last_index(kinds: [Kind], kind: Kind, position: Int) {
  require 0 <= position <= kinds.size
  decreases position
  claim match kinds[..position].find_last_where(tag => tag == kind) {
    some(latest) => index_of(kinds, latest) == kinds[..position].count_of(kind) - 1
    none => kinds[..position].count_of(kind) == 0
  }

  claim kinds[..position].count_of(kind) <= kinds.count_of(kind)

  if position > 0 { latest_has_last_index(kinds, kind, position - 1) }
}

// The items of one kind in a range of positions are neighbors in their lane. This serves
// `batch_in`, and the law `lanes_keep_the_order`.
proof fn range_is_in_lane<A: Owned, B: Owned, C: Owned, D: Owned>(
  lanes: Lanes<A, B, C, D>,
  kind: Kind,
  start: Int,
  end: Int,
) {
  require 0 <= start <= end <= lanes.kinds().size
  decreases end

  spec of_kind = lanes.items()[start..end].filter(item => item.kind() == kind)
  spec first = lanes.kinds()[..start].count_of(kind)
  claim first + of_kind.size == lanes.kinds()[..end].count_of(kind) <= lanes.kinds().count_of(kind)
  claim every i in 0..of_kind.size { identical(of_kind[i], lanes.lane_item(kind, first + i)) }

  if end > start { range_is_in_lane(lanes, kind, start, end - 1) }
}
