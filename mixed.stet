// One ordered sequence of two, three or four kinds of item, stored as a dense list for each kind.
//
// A *position* counts through the whole sequence, and an *index* counts through one lane. Both
// start at 0.
//
// This file has the types and the sizes. The other calls are in this module's parts, in lanes/.
//
// Don't add `must only panic explicitly` here. This module's indexes are in range because of the
// claims on Lanes, and an importer's release doesn't use those at its own types, so it would fail.

pub module

part lanes/lookups, lanes/single_edits, lanes/ranges, lanes/filters, lanes/whole_lanes, lanes/walks

// The terms that the claims use, and the laws that take more than one call to state.
part lanes/definitions, proved

// The lemmas, in a file for each job that they serve.
part proofs/lanes/lookups, proofs/lanes/single_edits, proofs/lanes/ranges, proofs/lanes/filters
part proofs/lanes/walks, proofs/lanes/equality

import ./block { KindSet }
import ./tags { Tags, left_by_filter }

// Names a lane: `:a`, `:b`, `:c` or `:d`, in the order of the type's arguments.
pub type Kind = block.Kind

// The type of a lane that isn't needed. Nobody can make one, so such a lane is always empty.
pub type Unused { sealed_off: () }

pub Unused is Equal

// One item, with the lane that it belongs in.
pub type Item<A, B, C = Unused, D = Unused> = a(A) | b(B) | c(C) | d(D)

pub fn Item.kind(self) -> Kind {
  claim (result == :a) == (self is :a(_)) and (result == :b) == (self is :b(_))
  claim (result == :c) == (self is :c(_)) and (result == :d) == (self is :d(_))

  match self {
    :a(_) => :a
    :b(_) => :b
    :c(_) => :c
    :d(_) => :d
  }
}

// Where an item is, both in the whole sequence and in its lane. Adding or removing items before it
// makes this out of date.
pub data Location { position: Size, kind: Kind, index: Size }

// A replacement lane didn't have one item for each tag of its kind.
pub data WrongLength { kind: Kind, expected: Size, given: Size }

WrongLength is Shown {
  fn text(self) -> LogLine {
    "lane {@kind.name} has length {@expected}, but its replacement has length {@given}"
  }
}

// The nth tag of a kind stands for the nth item of that kind's lane. A lane can't keep a gap or
// spare room at its front to make edits cheaper: it's lent as one slice, and there are no spare
// items to fill the room with.
pub type Lanes<A: Owned, B: Owned, C: Owned = Unused, D: Owned = Unused> {
  tags: Tags,
  a: List<A>,
  b: List<B>,
  c: List<C>,
  d: List<D>,
}
  claim @a.size == @tags.kinds().count_of(:a) and @b.size == @tags.kinds().count_of(:b)
  claim @c.size == @tags.kinds().count_of(:c) and @d.size == @tags.kinds().count_of(:d)

// Two sequences are equal if they have equal items in the same order.
pub Lanes is Equal

pub fn Lanes.new() -> Lanes<A, B, C, D> {
  claim result.items().size == 0

  Lanes { tags: Tags.new(), a: [], b: [], c: [], d: [] }
}

pub fn Lanes.of(take items: List<Item<A, B, C, D>>) -> Lanes<A, B, C, D> {
  claim identical(result.items(), old items)

  var lanes = Lanes<A, B, C, D>.new()
  for item in take items { lanes.push(item) }
  lanes
}

pub fn Lanes.size(self) -> Size {
  claim result == @items().size

  @tags.size
}

pub fn Lanes.is_empty(self) -> Bool {
  claim result == (@items().size == 0)

  @tags.size == 0
}

// Returns the number of items in one lane.
pub fn Lanes.count(self, kind: Kind) -> Size {
  claim result == @kinds().count_of(kind)

  match kind {
    :a => @a.size
    :b => @b.size
    :c => @c.size
    :d => @d.size
  }
}
