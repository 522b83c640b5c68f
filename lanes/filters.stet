// Takes out the items of one lane that fail a test.
part of mixed

// Keeps a lane's items that pass a test, and takes out and returns the others, in order. The test
// is asked once about each, first to last, before anything changes. The other three work the same
// way.
pub fn Lanes.filter_a(edit self, keep: fn(A) -> Bool) -> ignorable List<A> {
  claim identical(@items(), (old self).items().filter(item => item is not :a(it) or keep(it)))
  claim identical(result, (old self).lane_a().filter(it => not keep(it)))
  claim identical(@b, old @b) and identical(@c, old @c) and identical(@d, old @d)

  passed = @a.map(keep)
  removed = filter_lane(edit @tags, edit @a, :a, passed)
  proof picked_is_filter(removed, old @a, passed, false, it => not keep(it))
  proof filter_moves_items(old self, self, :a, passed, item => item is not :a(it) or keep(it))
  removed
}

pub fn Lanes.filter_b(edit self, keep: fn(B) -> Bool) -> ignorable List<B> {
  claim identical(@items(), (old self).items().filter(item => item is not :b(it) or keep(it)))
  claim identical(result, (old self).lane_b().filter(it => not keep(it)))
  claim identical(@a, old @a) and identical(@c, old @c) and identical(@d, old @d)

  passed = @b.map(keep)
  removed = filter_lane(edit @tags, edit @b, :b, passed)
  proof picked_is_filter(removed, old @b, passed, false, it => not keep(it))
  proof filter_moves_items(old self, self, :b, passed, item => item is not :b(it) or keep(it))
  removed
}

pub fn Lanes.filter_c(edit self, keep: fn(C) -> Bool) -> ignorable List<C> {
  claim identical(@items(), (old self).items().filter(item => item is not :c(it) or keep(it)))
  claim identical(result, (old self).lane_c().filter(it => not keep(it)))
  claim identical(@a, old @a) and identical(@b, old @b) and identical(@d, old @d)

  passed = @c.map(keep)
  removed = filter_lane(edit @tags, edit @c, :c, passed)
  proof picked_is_filter(removed, old @c, passed, false, it => not keep(it))
  proof filter_moves_items(old self, self, :c, passed, item => item is not :c(it) or keep(it))
  removed
}

pub fn Lanes.filter_d(edit self, keep: fn(D) -> Bool) -> ignorable List<D> {
  claim identical(@items(), (old self).items().filter(item => item is not :d(it) or keep(it)))
  claim identical(result, (old self).lane_d().filter(it => not keep(it)))
  claim identical(@a, old @a) and identical(@b, old @b) and identical(@c, old @c)

  passed = @d.map(keep)
  removed = filter_lane(edit @tags, edit @d, :d, passed)
  proof picked_is_filter(removed, old @d, passed, false, it => not keep(it))
  proof filter_moves_items(old self, self, :d, passed, item => item is not :d(it) or keep(it))
  removed
}

// `passed` has the test's answer for each of the lane's items.
fn filter_lane<T: Owned>(
  edit tags: Tags,
  edit lane: List<T>,
  kind: Kind,
  passed: [Bool],
) -> List<T> {
  require passed.size == lane.size == tags.count_before(kind, tags.size)
  claim tags.kinds() == left_by_filter((old tags).kinds(), kind, passed, old tags.size)
  claim every other: Kind {
    tags.kinds().count_of(other)
      == if other == kind { lane.size } else { (old tags).kinds().count_of(other) }
  }

  claim is_picked(lane, old lane, passed, true) and is_picked(result, old lane, passed, false)

  proof filter_moves_counts(tags.kinds(), kind, passed, tags.size)
  var removed = List<T>()
  removed_count = passed.count(passes => not passes)
  if removed_count == 0 {
    proof nothing_failed(tags.kinds(), kind, passed)
    return removed
  }

  tags = tags.filtered(kind, passed)
  items = lane.take()
  lane.reserve(items.size - removed_count)
  removed.reserve(removed_count)
  for index, item in take items {
    invariant is_picked(lane, (old lane)[..index], passed[..index], true)
    invariant is_picked(removed, (old lane)[..index], passed[..index], false)

    if passed[index] { lane.push(item) } else { removed.push(item) }
  }

  removed
}
