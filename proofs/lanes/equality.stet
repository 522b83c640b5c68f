// Lemmas for the law `equal_by_items`.
part of mixed

// Each item of a lane is at some position, so equal lists of items make equal lanes.
proof fn lane_follows_items<A: Owned + Equal, B: Owned + Equal, C: Owned + Equal, D: Owned + Equal>(
  one: Lanes<A, B, C, D>,
  other: Lanes<A, B, C, D>,
  kind: Kind,
) {
  require one.kinds() == other.kinds(), are_equal(one.items(), other.items())
  claim every index in 0..one.kinds().count_of(kind) {
    one.lane_item(kind, index) == other.lane_item(kind, index)
  } by {
    spec position = position_in(one.kinds(), kind, index)
    prove one.items()[position] == other.items()[position]
  }
}

// The position of a lane's item.
spec fn position_in(kinds: [Kind], kind: Kind, index: Int) -> Int {
  require 0 <= index < kinds.count_of(kind)
  decreases kinds.size
  claim 0 <= result < kinds.size and kinds[result] == kind and index_of(kinds, result) == index

  earlier = kinds[..kinds.size - 1]
  if index < earlier.count_of(kind) { position_in(earlier, kind, index) } else { earlier.size }
}
