// Lemmas for `push`, `insert` and `remove`.
part of mixed

// An insert raises the index of each later item of its own kind, and no others.
proof fn insert_moves_indexes(was: [Kind], position: Int, kind: Kind) {
  require 0 <= position <= was.size

  spec now = was[..position] + [kind] + was[position..]
  spec index = was[..position].count_of(kind)
  claim every other: Kind {
    now.count_of(other) == was.count_of(other) + Int(other == kind)
  }

  claim index_of(now, position) == index
  claim every i in 0..position {
    index_of(now, i) == index_of(was, i) and (was[i] != kind or index_of(was, i) < index)
  } by {
    tags.counts_grow(was, kind, i + 1, position)
  }

  claim every i in position..was.size {
    index_of(now, i + 1) == index_of(was, i) + Int(was[i] == kind)
      and (was[i] != kind or index_of(was, i) >= index)
  } by {
    prove now[..i + 1] == was[..position] + [kind] + was[position..i]
  }
}

// A removal is an insert run backward.
proof fn remove_moves_indexes(was: [Kind], position: Int) {
  require 0 <= position < was.size

  spec now = was.without(position)
  spec kind = was[position]
  spec index = index_of(was, position)
  claim every other: Kind {
    now.count_of(other) == was.count_of(other) - Int(other == kind)
  }

  claim every i in 0..position {
    index_of(now, i) == index_of(was, i) and (was[i] != kind or index_of(was, i) < index)
  }

  claim every i in position..now.size {
    index_of(was, i + 1) == index_of(now, i) + Int(now[i] == kind)
      and (now[i] != kind or index_of(now, i) >= index)
  }

  insert_moves_indexes(now, position, kind)
}
