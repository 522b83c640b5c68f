// Laws that can't be stated on the methods themselves, because those lend a place, or because they
// take several calls. A law that has to edit something is an ordinary function that nothing runs.
part of mixed

pub spec fn Lanes.items_of(self, kind: Kind) -> [Item<A, B, C, D>] {
  @items().filter(item => item.kind() == kind)
}

pub proof fn lanes_keep_the_order<A: Owned, B: Owned, C: Owned, D: Owned>(
  lanes: Lanes<A, B, C, D>,
) {
  claim identical(lanes.lane_a().map(value => Item<A, B, C, D>.a(value)), lanes.items_of(:a))
  claim identical(lanes.lane_b().map(value => Item<A, B, C, D>.b(value)), lanes.items_of(:b))
  claim identical(lanes.lane_c().map(value => Item<A, B, C, D>.c(value)), lanes.items_of(:c))
  claim identical(lanes.lane_d().map(value => Item<A, B, C, D>.d(value)), lanes.items_of(:d))

  range_is_in_lane(lanes, :a, 0, lanes.size())
  range_is_in_lane(lanes, :b, 0, lanes.size())
  range_is_in_lane(lanes, :c, 0, lanes.size())
  range_is_in_lane(lanes, :d, 0, lanes.size())
}

// Translating a position to its lane and back gives that position, and no other item's.
pub proof fn translation_comes_back<A: Owned, B: Owned, C: Owned, D: Owned>(
  lanes: Lanes<A, B, C, D>,
  position: Int,
) {
  require 0 <= position < lanes.size()
  claim lanes.locate(position) is some(location)
    and lanes.position_of(location.kind, location.index) == position

  indexes_differ(lanes.kinds())
}

pub proof fn latest_is_the_nearest<A: Owned, B: Owned, C: Owned, D: Owned>(
  lanes: Lanes<A, B, C, D>,
  position: Int,
) {
  require 0 <= position <= lanes.size()
  claim lanes.is_latest(
    :a,
    position,
    lanes.latest_a_before(position).map(value => Item<A, B, C, D>.a(value)),
  )
  claim lanes.is_latest(
    :b,
    position,
    lanes.latest_b_before(position).map(value => Item<A, B, C, D>.b(value)),
  )
  claim lanes.is_latest(
    :c,
    position,
    lanes.latest_c_before(position).map(value => Item<A, B, C, D>.c(value)),
  )
  claim lanes.is_latest(
    :d,
    position,
    lanes.latest_d_before(position).map(value => Item<A, B, C, D>.d(value)),
  )

  latest_has_last_index(lanes.kinds(), :a, position)
  latest_has_last_index(lanes.kinds(), :b, position)
  latest_has_last_index(lanes.kinds(), :c, position)
  latest_has_last_index(lanes.kinds(), :d, position)
}

pub spec fn Lanes.is_latest(self, kind: Kind, position: Int, found: Item<A, B, C, D>?) -> Bool {
  require 0 <= position <= @kinds().size

  match @kinds()[..position].find_last_where(tag => tag == kind) {
    some(latest) => found is some(item) and identical(item, @items()[latest])
    none => found is none
  }
}

// `==` compares the fields, so this needs equal lists of items to be stored alike, whatever edits
// made them. A Map or a Set finds its keys by the same fields.
pub proof fn equal_by_items<A: Owned + Equal, B: Owned + Equal, C: Owned + Equal, D: Owned + Equal>(
  one: Lanes<A, B, C, D>,
  other: Lanes<A, B, C, D>,
) {
  claim (one == other) == are_equal(one.items(), other.items())

  if are_equal(one.items(), other.items()) {
    one.tags.stored_one_way(other.tags)
    lane_follows_items(one, other, :a)
    lane_follows_items(one, other, :b)
    lane_follows_items(one, other, :c)
    lane_follows_items(one, other, :d)
  }
}

// What `==` on two lists means. A proof's lists may be too long for the real one.
pub spec fn are_equal<T: Equal>(one: [T], other: [T]) -> Bool {
  one.size == other.size and every i in 0..one.size { one[i] == other[i] }
}

// Writes through a lent lane. Any other edit of the slice, such as a sort, is a series of these.
internal fn lane_edit_changes_one_item<A: Owned, B: Owned, C: Owned, D: Owned>(
  edit lanes: Lanes<A, B, C, D>,
  index: Size,
  take item: Item<A, B, C, D>,
) {
  require index < lanes.count(item.kind())
  spec was = (old lanes).items()
  spec kind = (old item).kind()
  claim lanes.items().size == was.size
  claim every position in 0..was.size {
    identical(
      lanes.items()[position],
      if (old lanes).is_located(Location { position, kind, index }) {
        old item
      } else {
        was[position]
      },
    )
  }

  match take item {
    :a(value) => lanes.lane_a()[index] = value
    :b(value) => lanes.lane_b()[index] = value
    :c(value) => lanes.lane_c()[index] = value
    :d(value) => lanes.lane_d()[index] = value
  }
}

// Writes over the latest item of the new item's kind, if there is one.
internal fn latest_edit_changes_one_item<A: Owned, B: Owned, C: Owned, D: Owned>(
  edit lanes: Lanes<A, B, C, D>,
  position: Int,
  take item: Item<A, B, C, D>,
) {
  require 0 <= position <= lanes.size()
  spec was = (old lanes).items()
  spec kind = (old item).kind()
  spec nearest = (old lanes).kinds()[..position].find_last_where(tag => tag == kind)
  claim lanes.items().size == was.size
  claim every other in 0..was.size {
    identical(lanes.items()[other], if other == nearest { old item } else { was[other] })
  }

  proof latest_has_last_index(lanes.kinds(), kind, position)
  proof indexes_differ(lanes.kinds())
  match take item {
    :a(value) => if edit lanes.latest_a_before(position) is some(latest) { latest = value }
    :b(value) => if edit lanes.latest_b_before(position) is some(latest) { latest = value }
    :c(value) => if edit lanes.latest_c_before(position) is some(latest) { latest = value }
    :d(value) => if edit lanes.latest_d_before(position) is some(latest) { latest = value }
  }
}

// The items are the very same afterward, so `equal_by_items` makes the sequence equal to the first.
internal fn cut_pastes_back<A: Owned, B: Owned, C: Owned, D: Owned>(
  edit lanes: Lanes<A, B, C, D>,
  start: Int,
  end: Int,
) {
  require 0 <= start <= end <= lanes.size()
  claim identical(lanes.items(), (old lanes).items())

  piece = lanes.cut(start, end)
  lanes.paste(start, piece)
}

// Walks to the end, which takes at most a batch for each item, and then asks for `extra` more.
internal fn walk_gives_each_item_once<A: Owned, B: Owned, C: Owned, D: Owned>(
  lanes: Lanes<A, B, C, D>,
  extra: Size,
) -> ProofOnly<Bool> {
  claim result
  claim terminates

  var batches = lanes.batches()
  spec var walked: [Item<A, B, C, D>] = []
  for round in 0..lanes.size() {
    invariant identical(batches.lanes, lanes) and round <= batches.position
    invariant identical(walked, lanes.items()[..batches.position])

    batch = batches.next() else break
    spec walked = walked + batch.listed()
  }

  for _ in 0..extra {
    invariant identical(batches.lanes, lanes) and batches.position == lanes.size()

    if batches.next() is not none { return proof_only(false) }
  }

  proof_only(identical(walked, lanes.items()))
}

// The same, with some kinds hidden. No batch could be longer, since the next is of another kind.
internal fn walk_gives_each_shown_item_once<A: Owned, B: Owned, C: Owned, D: Owned>(
  lanes: Lanes<A, B, C, D>,
  hidden: [Kind],
  extra: Size,
) -> ProofOnly<Bool> {
  claim result
  claim terminates

  var batches = lanes.batches_without(hidden), previous: Kind? = none
  spec var walked: [Item<A, B, C, D>] = []
  proof shown_items_grow(lanes, hidden, :a, 0, 0, batches.position)
  for round in 0..lanes.size() {
    invariant identical(batches.lanes, lanes) and round <= batches.position
    invariant identical(walked, lanes.shown_before(hidden, batches.position))
    invariant batches.position == lanes.size() or previous != lanes.kinds()[batches.position]

    batch = batches.next() else break
    if previous == batch.items.kind() { return proof_only(false) }
    previous = batch.items.kind()
    proof shown_items_grow(
      lanes,
      hidden,
      batch.items.kind(),
      batch.start,
      batch.end,
      batches.position,
    )
    spec walked = walked + batch.listed()
  }

  for _ in 0..extra {
    invariant identical(batches.lanes, lanes) and batches.position == lanes.size()

    if batches.next() is not none { return proof_only(false) }
  }

  proof_only(identical(walked, lanes.items().filter(item => not hidden.has(item.kind()))))
}

// After any number of steps of both walks, the next gives the same batch.
internal fn hiding_nothing_is_the_ordinary_walk<A: Owned, B: Owned, C: Owned, D: Owned>(
  lanes: Lanes<A, B, C, D>,
  steps: Size,
) -> ProofOnly<Bool> {
  claim result

  var ordinary = lanes.batches(), hiding = lanes.batches_without([])
  for _ in 0..steps {
    invariant identical(ordinary.lanes, lanes) and identical(hiding.lanes, lanes)
    invariant ordinary.position == hiding.position and every kind: Kind { hiding.shown.has(kind) }

    _ = ordinary.next()
    _ = hiding.next()
  }

  one = ordinary.next()
  other = hiding.next()
  proof if one is some(run) and other is some(span) {
    prove run.items.kind() == lanes.kinds()[run.start] == span.items.kind()
    prove every i in run.start..run.end { lanes.kinds()[i] == run.items.kind() }
    prove run.end == span.end
    full_span_is_batch(lanes, run, span)
  }

  proof_only(identical(one, other))
}
