// Lemmas for the filters. `filter_lane` calls the first two, and `filter_a` to `filter_d` call the
// next two. The rest are steps toward `filter_moves_items`.
part of mixed

// A filter lowers the count of its own kind, and no others.
proof fn filter_moves_counts(was: [Kind], kind: Kind, passed: [Bool], end: Int) {
  require 0 <= end <= was.size, was[..end].count_of(kind) <= passed.size
  decreases end
  claim every other: Kind {
    left_by_filter(was, kind, passed, end).count_of(other)
      == if other == kind {
        passed[..was[..end].count_of(kind)].count_of(true)
      } else {
        was[..end].count_of(other)
      }
  }

  if end > 0 { filter_moves_counts(was, kind, passed, end - 1) }
}

// If every item passes, the tags and the lane can stay as they are.
proof fn nothing_failed(kinds: [Kind], kind: Kind, passed: [Bool]) {
  require passed.size == kinds.count_of(kind), passed.count(passes => not passes) == 0
  claim left_by_filter(kinds, kind, passed, kinds.size) == kinds
  claim passed.count_of(false) == 0
  claim every i in 0..=passed.size { passed[..i].count_of(true) == i }

  tags.passing_tags_stay(kinds, kind, passed, 0, kinds.size)
}

// Picking items by a test's answers gives what a List's `filter` would.
proof fn picked_is_filter<T: Exact>(
  picked: [T],
  items: [T],
  passed: [Bool],
  answer: Bool,
  is_wanted: fn(T) -> Bool,
) {
  require is_picked(picked, items, passed, answer)
  require every i in 0..items.size { is_wanted(items[i]) == (passed[i] == answer) }
  decreases items.size
  claim identical(picked, items.filter(is_wanted))

  if items.size > 0 {
    spec last = items.size - 1
    spec earlier = picked[..passed[..last].count_of(answer)]

    picked_is_filter(earlier, items[..last], passed[..last], answer, is_wanted)

    // This keeps the proof short enough for any type of item.
    prove identical(picked, if is_wanted(items[last]) { earlier + [items[last]] } else { earlier })
  }
}

// `keep` is the filter's test as a plain list would put it, where other kinds always pass.
proof fn filter_moves_items<A: Owned, B: Owned, C: Owned, D: Owned>(
  was: Lanes<A, B, C, D>,
  now: Lanes<A, B, C, D>,
  kind: Kind,
  passed: [Bool],
  keep: fn(Item<A, B, C, D>) -> Bool,
) {
  require was.filters_to(now, kind, passed)
  require every other: Kind {
    every index in 0..was.kinds().count_of(other) {
      keep(was.lane_item(other, index)) == (other != kind or passed[index])
    }
  }

  claim identical(now.items(), was.items().filter(keep))

  spec staying = staying_tags(was.kinds(), kind, passed)
  prove every i in 0..was.kinds().size { keep(was.items()[i]) == staying[i] } by {
    index_is_in_lane(was.kinds(), i)
  }

  staying_items_are_picked(was, now, kind, passed)
  picked_is_filter(now.items(), was.items(), staying, true, keep)
}

// Whether `now` has the tags and the lanes that a filter with these answers makes of `self`.
spec fn Lanes.filters_to(self, now: Lanes<A, B, C, D>, kind: Kind, passed: [Bool]) -> Bool {
  passed.size == @kinds().count_of(kind)
    and now.kinds() == left_by_filter(@kinds(), kind, passed, @kinds().size)
    and is_lane_filtered(now.a, @a, kind == :a, passed)
    and is_lane_filtered(now.b, @b, kind == :b, passed)
    and is_lane_filtered(now.c, @c, kind == :c, passed)
    and is_lane_filtered(now.d, @d, kind == :d, passed)
}

spec fn is_lane_filtered<T: Exact>(now: [T], was: [T], is_filtered: Bool, passed: [Bool]) -> Bool {
  if is_filtered { is_picked(now, was, passed, true) } else { identical(now, was) }
}

// The items that are left are those whose tags stay, in order.
proof fn staying_items_are_picked<A: Owned, B: Owned, C: Owned, D: Owned>(
  was: Lanes<A, B, C, D>,
  now: Lanes<A, B, C, D>,
  kind: Kind,
  passed: [Bool],
) {
  require was.filters_to(now, kind, passed)

  spec staying = staying_tags(was.kinds(), kind, passed)
  claim is_picked(now.items(), was.items(), staying, true)

  filter_leaves_staying(was.kinds(), kind, passed, was.kinds().size)
  prove every i in 0..was.kinds().size {
    if staying[i] {
      staying[..i].count_of(true) < now.kinds().size
        and identical(now.item_at(staying[..i].count_of(true)), was.item_at(i))
    }
  } by {
    filter_leaves_staying(was.kinds(), kind, passed, i)
    if staying[i] { filter_moves_tag(was.kinds(), kind, passed, i) }
  }
}

// Says for each position whether its tag stays.
spec fn staying_tags(kinds: [Kind], kind: Kind, passed: [Bool]) -> [Bool] {
  opaque

  claim result.size == kinds.size
  claim every i in 0..kinds.size { result[i] == tags.stays(kinds, kind, passed, i) }

  range_list(0, kinds.size).map(i => tags.stays(kinds, kind, passed, i))
}

// The tags left before `end` are as many as those that stay.
proof fn filter_leaves_staying(was: [Kind], kind: Kind, passed: [Bool], end: Int) {
  require 0 <= end <= was.size
  decreases end
  claim left_by_filter(was, kind, passed, end).size
    == staying_tags(was, kind, passed)[..end].count_of(true)

  if end > 0 { filter_leaves_staying(was, kind, passed, end - 1) }
}

// Where a tag that stays ends up, and its index there.
proof fn filter_moves_tag(was: [Kind], kind: Kind, passed: [Bool], position: Int) {
  require 0 <= position < was.size, passed.size == was.count_of(kind)
  require tags.stays(was, kind, passed, position)

  spec now = left_by_filter(was, kind, passed, was.size)
  spec moved = left_by_filter(was, kind, passed, position).size
  spec index = index_of(was, position)
  claim moved < now.size and now[moved] == was[position] and index < was.count_of(was[position])
  claim index_of(now, moved)
    == if was[position] == kind { passed[..index].count_of(true) } else { index }

  filter_moves_counts(was, kind, passed, position)
  filter_only_adds(was, kind, passed, position + 1, was.size)
  prove now[..moved] == left_by_filter(was, kind, passed, position)
}

// Later tags don't change what a filter leaves of the earlier ones.
proof fn filter_only_adds(was: [Kind], kind: Kind, passed: [Bool], start: Int, end: Int) {
  require 0 <= start <= end <= was.size
  decreases end
  claim left_by_filter(was, kind, passed, start)
    .is_prefix_of(left_by_filter(was, kind, passed, end))

  if end > start { filter_only_adds(was, kind, passed, start, end - 1) }
}
