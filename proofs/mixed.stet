part of mixed

proof fn index_is_in_lane(kinds: [Kind], position: Int) {
  require 0 <= position < kinds.size
  claim index_of(kinds, position) < kinds.count_of(kinds[position])
}

// No two positions share a lane's item.
proof fn indexes_differ(kinds: [Kind]) {
  claim every i in 0..kinds.size {
    every j in i + 1..kinds.size {
      if kinds[i] == kinds[j] { index_of(kinds, i) < index_of(kinds, j) }
    }
  } by {
    tags.counts_grow(kinds, kinds[i], i + 1, j)
  }
}

// An insert raises the index of each later item of its own kind, and no others.
proof fn insert_moves_indexes(was: [Kind], position: Int, kind: Kind) {
  require 0 <= position <= was.size

  spec now = was[..position] + [kind] + was[position..]
  spec index = was[..position].count_of(kind)
  claim every other: Kind {
    now.count_of(other) == was.count_of(other) + Int(other == kind)
  }

  claim index_of(now, position) == index
  claim every i in 0..position {
    index_of(now, i) == index_of(was, i) and (was[i] != kind or index_of(was, i) < index)
  } by {
    tags.counts_grow(was, kind, i + 1, position)
  }

  claim every i in position..was.size {
    index_of(now, i + 1) == index_of(was, i) + Int(was[i] == kind)
      and (was[i] != kind or index_of(was, i) >= index)
  } by {
    prove now[..i + 1] == was[..position] + [kind] + was[position..i]
  }
}

proof fn remove_moves_indexes(was: [Kind], position: Int) {
  require 0 <= position < was.size

  spec now = was.without(position)
  spec kind = was[position]
  spec index = index_of(was, position)
  claim every other: Kind {
    now.count_of(other) == was.count_of(other) - Int(other == kind)
  }

  claim every i in 0..position {
    index_of(now, i) == index_of(was, i) and (was[i] != kind or index_of(was, i) < index)
  }

  claim every i in position..now.size {
    index_of(was, i + 1) == index_of(now, i) + Int(now[i] == kind)
      and (now[i] != kind or index_of(now, i) >= index)
  }

  insert_moves_indexes(now, position, kind)
}

// A paste raises the index of each later item by the number of pasted items of its kind.
proof fn paste_moves_indexes(was: [Kind], position: Int, piece: [Kind]) {
  require 0 <= position <= was.size

  spec now = was[..position] + piece + was[position..]
  claim every kind: Kind {
    now.count_of(kind) == was.count_of(kind) + piece.count_of(kind)
      and was[..position].count_of(kind) <= was.count_of(kind)
  }

  claim every i in 0..position {
    index_of(now, i) == index_of(was, i) and index_of(was, i) < was[..position].count_of(was[i])
  } by {
    tags.counts_grow(was, was[i], i + 1, position)
  }

  claim every i in 0..piece.size {
    index_of(now, position + i) == was[..position].count_of(piece[i]) + index_of(piece, i)
  } by {
    prove now[..position + i] == was[..position] + piece[..i]
  }

  claim every i in position..was.size {
    index_of(now, i + piece.size) == index_of(was, i) + piece.count_of(was[i])
      and index_of(was, i) >= was[..position].count_of(was[i])
  } by {
    prove now[..i + piece.size] == was[..position] + piece + was[position..i]
  }
}

proof fn cut_moves_counts(was: [Kind], start: Int, end: Int) {
  require 0 <= start <= end <= was.size

  spec now = was[..start] + was[end..]
  claim now[..start] + was[start..end] + now[start..] == was and now[..start] == was[..start]
  claim every kind: Kind {
    was[..start].count_of(kind) + was[start..end].count_of(kind) == was[..end].count_of(kind)
      and now.count_of(kind) + was[start..end].count_of(kind) == was.count_of(kind)
      and was[..end].count_of(kind) <= was.count_of(kind)
  }
}

spec fn is_pasted<T: Exact>(whole: [T], rest: [T], at: Int, piece: [T]) -> Bool {
  0 <= at <= rest.size and identical(whole, rest[..at] + piece + rest[at..])
}

// This serves for a cut too, which takes the whole apart.
proof fn pasted_lanes_give_pasted_items<A: Owned, B: Owned, C: Owned, D: Owned>(
  whole: Lanes<A, B, C, D>,
  rest: Lanes<A, B, C, D>,
  position: Int,
  piece: Lanes<A, B, C, D>,
) {
  require is_pasted(whole.kinds(), rest.kinds(), position, piece.kinds())
  require is_pasted(whole.a, rest.a, rest.kinds()[..position].count_of(:a), piece.a)
  require is_pasted(whole.b, rest.b, rest.kinds()[..position].count_of(:b), piece.b)
  require is_pasted(whole.c, rest.c, rest.kinds()[..position].count_of(:c), piece.c)
  require is_pasted(whole.d, rest.d, rest.kinds()[..position].count_of(:d), piece.d)
  claim is_pasted(whole.items(), rest.items(), position, piece.items())

  spec moved = piece.kinds().size
  paste_moves_indexes(rest.kinds(), position, piece.kinds())
  prove every i in 0..position { identical(whole.item_at(i), rest.item_at(i)) }
  prove every i in 0..moved { identical(whole.item_at(position + i), piece.item_at(i)) } by {
    index_is_in_lane(piece.kinds(), i)
  }

  prove every i in position..rest.kinds().size {
    identical(whole.item_at(i + moved), rest.item_at(i))
  }
}

proof fn picked_is_filter<T: Exact>(
  picked: [T],
  items: [T],
  passed: [Bool],
  answer: Bool,
  is_wanted: fn(T) -> Bool,
) {
  require is_picked(picked, items, passed, answer)
  require every i in 0..items.size { is_wanted(items[i]) == (passed[i] == answer) }
  decreases items.size
  claim identical(picked, items.filter(is_wanted))

  if items.size > 0 {
    spec last = items.size - 1
    spec earlier = picked[..passed[..last].count_of(answer)]

    picked_is_filter(earlier, items[..last], passed[..last], answer, is_wanted)

    // This keeps the proof short enough for any type of item.
    prove identical(picked, if is_wanted(items[last]) { earlier + [items[last]] } else { earlier })
  }
}

proof fn nothing_failed(kinds: [Kind], kind: Kind, passed: [Bool]) {
  require passed.size == kinds.count_of(kind), passed.count(passes => not passes) == 0
  claim left_by_filter(kinds, kind, passed, kinds.size) == kinds
  claim passed.count_of(false) == 0
  claim every i in 0..=passed.size { passed[..i].count_of(true) == i }

  tags.passing_tags_stay(kinds, kind, passed, 0, kinds.size)
}

// A filter lowers the count of its own kind, and no others.
proof fn filter_moves_counts(was: [Kind], kind: Kind, passed: [Bool], end: Int) {
  require 0 <= end <= was.size, was[..end].count_of(kind) <= passed.size
  decreases end
  claim every other: Kind {
    left_by_filter(was, kind, passed, end).count_of(other)
      == if other == kind {
        passed[..was[..end].count_of(kind)].count_of(true)
      } else {
        was[..end].count_of(other)
      }
  }

  if end > 0 { filter_moves_counts(was, kind, passed, end - 1) }
}

proof fn filter_only_adds(was: [Kind], kind: Kind, passed: [Bool], start: Int, end: Int) {
  require 0 <= start <= end <= was.size
  decreases end
  claim left_by_filter(was, kind, passed, start)
    .is_prefix_of(left_by_filter(was, kind, passed, end))

  if end > start { filter_only_adds(was, kind, passed, start, end - 1) }
}

// Where a tag that stays ends up, and its index there.
proof fn filter_moves_tag(was: [Kind], kind: Kind, passed: [Bool], position: Int) {
  require 0 <= position < was.size, passed.size == was.count_of(kind)
  require tags.stays(was, kind, passed, position)

  spec now = left_by_filter(was, kind, passed, was.size)
  spec moved = left_by_filter(was, kind, passed, position).size
  spec index = index_of(was, position)
  claim moved < now.size and now[moved] == was[position] and index < was.count_of(was[position])
  claim index_of(now, moved)
    == if was[position] == kind { passed[..index].count_of(true) } else { index }

  filter_moves_counts(was, kind, passed, position)
  filter_only_adds(was, kind, passed, position + 1, was.size)
  prove now[..moved] == left_by_filter(was, kind, passed, position)
}

spec fn is_lane_filtered<T: Exact>(now: [T], was: [T], is_filtered: Bool, passed: [Bool]) -> Bool {
  if is_filtered { is_picked(now, was, passed, true) } else { identical(now, was) }
}

// Whether `now` has the tags and the lanes that a filter with these answers makes of `self`.
spec fn Lanes.filters_to(self, now: Lanes<A, B, C, D>, kind: Kind, passed: [Bool]) -> Bool {
  passed.size == @kinds().count_of(kind)
    and now.kinds() == left_by_filter(@kinds(), kind, passed, @kinds().size)
    and is_lane_filtered(now.a, @a, kind == :a, passed)
    and is_lane_filtered(now.b, @b, kind == :b, passed)
    and is_lane_filtered(now.c, @c, kind == :c, passed)
    and is_lane_filtered(now.d, @d, kind == :d, passed)
}

// `keep` is the filter's test as a plain list would put it, where other kinds always pass.
proof fn filter_moves_items<A: Owned, B: Owned, C: Owned, D: Owned>(
  was: Lanes<A, B, C, D>,
  now: Lanes<A, B, C, D>,
  kind: Kind,
  passed: [Bool],
  keep: fn(Item<A, B, C, D>) -> Bool,
) {
  require was.filters_to(now, kind, passed)
  require every other: Kind {
    every index in 0..was.kinds().count_of(other) {
      keep(was.lane_item(other, index)) == (other != kind or passed[index])
    }
  }

  claim identical(now.items(), was.items().filter(keep))

  spec staying = staying_tags(was.kinds(), kind, passed)
  prove every i in 0..was.kinds().size { keep(was.items()[i]) == staying[i] } by {
    index_is_in_lane(was.kinds(), i)
  }

  staying_items_are_picked(was, now, kind, passed)
  picked_is_filter(now.items(), was.items(), staying, true, keep)
}

proof fn staying_items_are_picked<A: Owned, B: Owned, C: Owned, D: Owned>(
  was: Lanes<A, B, C, D>,
  now: Lanes<A, B, C, D>,
  kind: Kind,
  passed: [Bool],
) {
  require was.filters_to(now, kind, passed)

  spec staying = staying_tags(was.kinds(), kind, passed)
  claim is_picked(now.items(), was.items(), staying, true)

  filter_leaves_staying(was.kinds(), kind, passed, was.kinds().size)
  prove every i in 0..was.kinds().size {
    if staying[i] {
      staying[..i].count_of(true) < now.kinds().size
        and identical(now.item_at(staying[..i].count_of(true)), was.item_at(i))
    }
  } by {
    filter_leaves_staying(was.kinds(), kind, passed, i)
    if staying[i] { filter_moves_tag(was.kinds(), kind, passed, i) }
  }
}

spec fn staying_tags(kinds: [Kind], kind: Kind, passed: [Bool]) -> [Bool] {
  opaque

  claim result.size == kinds.size
  claim every i in 0..kinds.size { result[i] == tags.stays(kinds, kind, passed, i) }

  range_list(0, kinds.size).map(i => tags.stays(kinds, kind, passed, i))
}

proof fn filter_leaves_staying(was: [Kind], kind: Kind, passed: [Bool], end: Int) {
  require 0 <= end <= was.size
  decreases end
  claim left_by_filter(was, kind, passed, end).size
    == staying_tags(was, kind, passed)[..end].count_of(true)

  if end > 0 { filter_leaves_staying(was, kind, passed, end - 1) }
}

proof fn run_has_neighboring_indexes(kinds: [Kind], start: Int, end: Int) {
  require 0 <= start < end <= kinds.size, every i in start..end { kinds[i] == kinds[start] }
  decreases end
  claim every i in start..end { index_of(kinds, i) == index_of(kinds, start) + i - start }
  claim index_of(kinds, start) + end - start <= kinds.count_of(kinds[start])
  claim every kind: Kind {
    kinds[..end].count_of(kind)
      == kinds[..start].count_of(kind) + if kind == kinds[start] { end - start } else { 0 }
  }

  if end > start + 1 { run_has_neighboring_indexes(kinds, start, end - 1) }
}

proof fn latest_has_last_index(kinds: [Kind], kind: Kind, position: Int) {
  require 0 <= position <= kinds.size
  decreases position
  claim match kinds[..position].find_last_where(tag => tag == kind) {
    some(latest) => index_of(kinds, latest) == kinds[..position].count_of(kind) - 1
    none => kinds[..position].count_of(kind) == 0
  }

  claim kinds[..position].count_of(kind) <= kinds.count_of(kind)

  if position > 0 { latest_has_last_index(kinds, kind, position - 1) }
}

// The items of one kind in a range of positions are neighbors in their lane.
proof fn range_is_in_lane<A: Owned, B: Owned, C: Owned, D: Owned>(
  lanes: Lanes<A, B, C, D>,
  kind: Kind,
  start: Int,
  end: Int,
) {
  require 0 <= start <= end <= lanes.kinds().size
  decreases end

  spec of_kind = lanes.items()[start..end].filter(item => item.kind() == kind)
  spec first = lanes.kinds()[..start].count_of(kind)
  claim first + of_kind.size == lanes.kinds()[..end].count_of(kind) <= lanes.kinds().count_of(kind)
  claim every i in 0..of_kind.size { identical(of_kind[i], lanes.lane_item(kind, first + i)) }

  if end > start { range_is_in_lane(lanes, kind, start, end - 1) }
}

proof fn full_span_is_batch<A: Owned, B: Owned, C: Owned, D: Owned>(
  lanes: Lanes<A, B, C, D>,
  run: Batch<A, B, C, D>,
  span: Batch<A, B, C, D>,
) {
  require lanes.is_batch(run), lanes.is_span(span), run.start == span.start, run.end == span.end
  require every i in run.start..run.end { lanes.kinds()[i] == span.items.kind() }
  claim identical(run, span)

  run_is_all_of_one_kind(lanes, span.items.kind(), run.start, run.end)
}

proof fn run_is_all_of_one_kind<A: Owned, B: Owned, C: Owned, D: Owned>(
  lanes: Lanes<A, B, C, D>,
  kind: Kind,
  start: Int,
  end: Int,
) {
  require 0 <= start <= end <= lanes.kinds().size,
    every i in start..end { lanes.kinds()[i] == kind }
  decreases end

  spec run = lanes.items()[start..end]
  claim identical(run.filter(item => item.kind() == kind), run)

  if end > start { run_is_all_of_one_kind(lanes, kind, start, end - 1) }
}

// What a step of a walk adds, if it goes from `start` to `next` and gives a batch up to `end`.
proof fn shown_items_grow<A: Owned, B: Owned, C: Owned, D: Owned>(
  lanes: Lanes<A, B, C, D>,
  hidden: [Kind],
  kind: Kind,
  start: Int,
  end: Int,
  next: Int,
) {
  require 0 <= start <= end <= next <= lanes.kinds().size
  require every i in start..next {
    (not hidden.has(lanes.kinds()[i])) == (i < end and lanes.kinds()[i] == kind)
  }

  decreases next
  claim identical(
    lanes.shown_before(hidden, next),
    lanes.shown_before(hidden, start) + lanes.items()[start..end].filter(it => it.kind() == kind),
  )

  if next > start {
    shown_items_grow(lanes, hidden, kind, start, min(end, next - 1), next - 1)
  }
}

spec fn Lanes.shown_before(self, hidden: [Kind], end: Int) -> [Item<A, B, C, D>] {
  require 0 <= end <= @kinds().size

  @items()[..end].filter(item => not hidden.has(item.kind()))
}

// Each item of a lane is at some position, so equal lists of items make equal lanes.
proof fn lane_follows_items<A: Owned + Equal, B: Owned + Equal, C: Owned + Equal, D: Owned + Equal>(
  one: Lanes<A, B, C, D>,
  other: Lanes<A, B, C, D>,
  kind: Kind,
) {
  require one.kinds() == other.kinds(), are_equal(one.items(), other.items())
  claim every index in 0..one.kinds().count_of(kind) {
    one.lane_item(kind, index) == other.lane_item(kind, index)
  } by {
    spec position = position_in(one.kinds(), kind, index)
    prove one.items()[position] == other.items()[position]
  }
}

spec fn position_in(kinds: [Kind], kind: Kind, index: Int) -> Int {
  require 0 <= index < kinds.count_of(kind)
  decreases kinds.size
  claim 0 <= result < kinds.size and kinds[result] == kind and index_of(kinds, result) == index

  earlier = kinds[..kinds.size - 1]
  if index < earlier.count_of(kind) { position_in(earlier, kind, index) } else { earlier.size }
}
