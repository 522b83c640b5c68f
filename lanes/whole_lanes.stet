// Lends or replaces a whole lane. Neither changes the tags.
part of mixed

// Lends a whole lane, in the sequence's order. If the sequence can be changed then so can these
// items, but their number can't. The other three work the same way.
pub fn Lanes.lane_a(self) -> edit [A] { @a[..] }

pub fn Lanes.lane_b(self) -> edit [B] { @b[..] }

pub fn Lanes.lane_c(self) -> edit [C] { @c[..] }

pub fn Lanes.lane_d(self) -> edit [D] { @d[..] }

// Gives a lane's positions to new items, in order, and returns the old ones. It fails, and changes
// nothing, unless there's exactly one for each position. The other three work the same way.
pub fn Lanes.replace_a(edit self, take items: List<A>) -> ignorable List<A> fails WrongLength {
  claim fails == (old items.size != (old self).kinds().count_of(:a))
  claim identical(self, if fails { old self } else { Lanes { ..old self, a: old items } })
  claim if succeeds { identical(result, old @a) }
  claim if fails WrongLength(refusal) { refusal == @refusal(:a, old items.size) }

  replace_lane(edit @a, :a, items)
}

pub fn Lanes.replace_b(edit self, take items: List<B>) -> ignorable List<B> fails WrongLength {
  claim fails == (old items.size != (old self).kinds().count_of(:b))
  claim identical(self, if fails { old self } else { Lanes { ..old self, b: old items } })
  claim if succeeds { identical(result, old @b) }
  claim if fails WrongLength(refusal) { refusal == @refusal(:b, old items.size) }

  replace_lane(edit @b, :b, items)
}

pub fn Lanes.replace_c(edit self, take items: List<C>) -> ignorable List<C> fails WrongLength {
  claim fails == (old items.size != (old self).kinds().count_of(:c))
  claim identical(self, if fails { old self } else { Lanes { ..old self, c: old items } })
  claim if succeeds { identical(result, old @c) }
  claim if fails WrongLength(refusal) { refusal == @refusal(:c, old items.size) }

  replace_lane(edit @c, :c, items)
}

pub fn Lanes.replace_d(edit self, take items: List<D>) -> ignorable List<D> fails WrongLength {
  claim fails == (old items.size != (old self).kinds().count_of(:d))
  claim identical(self, if fails { old self } else { Lanes { ..old self, d: old items } })
  claim if succeeds { identical(result, old @d) }
  claim if fails WrongLength(refusal) { refusal == @refusal(:d, old items.size) }

  replace_lane(edit @d, :d, items)
}

fn replace_lane<T: Owned>(edit lane: List<T>, kind: Kind, take items: List<T>) -> List<T> {
  if items.size != lane.size {
    fail WrongLength { kind, expected: lane.size, given: items.size }
  }

  replace(edit lane, items)
}
