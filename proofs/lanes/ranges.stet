// Lemmas for a cut and a paste. The first two are about the tags alone, and the last carries them
// over to the items.
part of mixed

// A paste raises the index of each later item by the number of pasted items of its kind.
proof fn paste_moves_indexes(was: [Kind], position: Int, piece: [Kind]) {
  require 0 <= position <= was.size

  spec now = was[..position] + piece + was[position..]
  claim every kind: Kind {
    now.count_of(kind) == was.count_of(kind) + piece.count_of(kind)
      and was[..position].count_of(kind) <= was.count_of(kind)
  }

  claim every i in 0..position {
    index_of(now, i) == index_of(was, i) and index_of(was, i) < was[..position].count_of(was[i])
  } by {
    tags.counts_grow(was, was[i], i + 1, position)
  }

  claim every i in 0..piece.size {
    index_of(now, position + i) == was[..position].count_of(piece[i]) + index_of(piece, i)
  } by {
    prove now[..position + i] == was[..position] + piece[..i]
  }

  claim every i in position..was.size {
    index_of(now, i + piece.size) == index_of(was, i) + piece.count_of(was[i])
      and index_of(was, i) >= was[..position].count_of(was[i])
  } by {
    prove now[..i + piece.size] == was[..position] + piece + was[position..i]
  }
}

// A cut divides each kind's count between the piece and the rest.
proof fn cut_moves_counts(was: [Kind], start: Int, end: Int) {
  require 0 <= start <= end <= was.size

  spec now = was[..start] + was[end..]
  claim now[..start] + was[start..end] + now[start..] == was and now[..start] == was[..start]
  claim every kind: Kind {
    was[..start].count_of(kind) + was[start..end].count_of(kind) == was[..end].count_of(kind)
      and now.count_of(kind) + was[start..end].count_of(kind) == was.count_of(kind)
      and was[..end].count_of(kind) <= was.count_of(kind)
  }
}

// Whether `whole` is `rest` with `piece` put in.
spec fn is_pasted<T: Exact>(whole: [T], rest: [T], at: Int, piece: [T]) -> Bool {
  0 <= at <= rest.size and identical(whole, rest[..at] + piece + rest[at..])
}

// This serves for a cut too, which takes the whole apart.
proof fn pasted_lanes_give_pasted_items<A: Owned, B: Owned, C: Owned, D: Owned>(
  whole: Lanes<A, B, C, D>,
  rest: Lanes<A, B, C, D>,
  position: Int,
  piece: Lanes<A, B, C, D>,
) {
  require is_pasted(whole.kinds(), rest.kinds(), position, piece.kinds())
  require is_pasted(whole.a, rest.a, rest.kinds()[..position].count_of(:a), piece.a)
  require is_pasted(whole.b, rest.b, rest.kinds()[..position].count_of(:b), piece.b)
  require is_pasted(whole.c, rest.c, rest.kinds()[..position].count_of(:c), piece.c)
  require is_pasted(whole.d, rest.d, rest.kinds()[..position].count_of(:d), piece.d)
  claim is_pasted(whole.items(), rest.items(), position, piece.items())

  spec moved = piece.kinds().size
  paste_moves_indexes(rest.kinds(), position, piece.kinds())
  prove every i in 0..position { identical(whole.item_at(i), rest.item_at(i)) }
  prove every i in 0..moved { identical(whole.item_at(position + i), piece.item_at(i)) } by {
    index_is_in_lane(piece.kinds(), i)
  }

  prove every i in position..rest.kinds().size {
    identical(whole.item_at(i + moved), rest.item_at(i))
  }
}
