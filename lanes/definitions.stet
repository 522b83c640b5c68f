// This module's definitions for the claims on its calls. They're never compiled. One that only a
// law or a lemma uses is beside it, in proved.stet or proofs/.
part of mixed

// The plain list of variants that the sequence stands for. The claims are about this list.
pub spec fn Lanes.items(self) -> [Item<A, B, C, D>] {
  opaque

  claim result.size == @kinds().size
  claim every position in 0..result.size { identical(result[position], @item_at(position)) }
  claim every position in 0..result.size { result[position].kind() == @kinds()[position] }

  range_list(0, @tags.size).map(position => @item_at(position))
}

// The kind of each item in that list.
pub spec fn Lanes.kinds(self) -> [Kind] { @tags.kinds() }

spec fn Lanes.item_at(self, position: Int) -> Item<A, B, C, D> {
  require 0 <= position < @tags.size

  proof index_is_in_lane(@kinds(), position)

  @lane_item(@kinds()[position], index_of(@kinds(), position))
}

spec fn Lanes.lane_item(self, kind: Kind, index: Int) -> Item<A, B, C, D> {
  require 0 <= index < @kinds().count_of(kind)

  match kind {
    :a => :a(@a[index])
    :b => :b(@b[index])
    :c => :c(@c[index])
    :d => :d(@d[index])
  }
}

// An item's index is the number of earlier items of its kind.
spec fn index_of(kinds: [Kind], position: Int) -> Int {
  require 0 <= position < kinds.size

  kinds[..position].count_of(kinds[position])
}

pub spec fn is_borrow_of<A, B, C, D>(
  borrowed: Item<read A, read B, read C, read D>,
  item: Item<A, B, C, D>,
) -> Bool {
  match borrowed {
    :a(value) => item is :a(other) and identical(value, other)
    :b(value) => item is :b(other) and identical(value, other)
    :c(value) => item is :c(other) and identical(value, other)
    :d(value) => item is :d(other) and identical(value, other)
  }
}

// Whether a location's position and its lane index name the same item.
pub spec fn Lanes.is_located(self, location: Location) -> Bool {
  location.position < @kinds().size
    and @kinds()[location.position] == location.kind
    and location.index == index_of(@kinds(), location.position)
}

// Whether `picked` has the items that got this answer from a filter's test, in order.
spec fn is_picked<T: Exact>(picked: [T], items: [T], passed: [Bool], answer: Bool) -> Bool {
  passed.size == items.size
    and picked.size == passed.count_of(answer)
    and every i in 0..items.size {
      if passed[i] == answer {
        0 <= passed[..i].count_of(answer) < picked.size
          and identical(picked[passed[..i].count_of(answer)], items[i])
      }
    }
}

// What a replacement lane is refused with, if it has the wrong length.
pub spec fn Lanes.refusal(self, kind: Kind, given: Size) -> WrongLength {
  WrongLength { kind, expected: @kinds().count_of(kind), given }
}

// Whether a batch has the items at its positions, has at least one, and couldn't go on further.
pub spec fn Lanes.is_batch(self, batch: Batch<A, B, C, D>) -> Bool {
  batch.start < batch.end <= @items().size
    and identical(batch.listed(), @items()[batch.start..batch.end])
    and (batch.end == @items().size or @kinds()[batch.end] != batch.items.kind())
}

// Whether a batch starts and ends at items of its kind, and has just those and the ones between.
pub spec fn Lanes.is_span(self, batch: Batch<A, B, C, D>) -> Bool {
  kind = batch.items.kind()
  batch.start < batch.end <= @items().size
    and @kinds()[batch.start] == kind
    and @kinds()[batch.end - 1] == kind
    and identical(batch.listed(), @items()[batch.start..batch.end].filter(it => it.kind() == kind))
}

pub spec fn Batch.listed(self) -> [Item<A, B, C, D>] {
  match @items {
    :a(values) => values.map(value => Item<A, B, C, D>.a(value))
    :b(values) => values.map(value => Item<A, B, C, D>.b(value))
    :c(values) => values.map(value => Item<A, B, C, D>.c(value))
    :d(values) => values.map(value => Item<A, B, C, D>.d(value))
  }
}
