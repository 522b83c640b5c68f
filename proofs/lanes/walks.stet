// Lemmas for the walks. The first serves `Batches.next`, the next two serve the law
// `walk_gives_each_shown_item_once`, and the last two serve `hiding_nothing_is_the_ordinary_walk`.
part of mixed

// A run of one kind is a slice of its lane, and adds to no other count.
proof fn run_has_neighboring_indexes(kinds: [Kind], start: Int, end: Int) {
  require 0 <= start < end <= kinds.size, every i in start..end { kinds[i] == kinds[start] }
  decreases end
  claim every i in start..end { index_of(kinds, i) == index_of(kinds, start) + i - start }
  claim index_of(kinds, start) + end - start <= kinds.count_of(kinds[start])
  claim every kind: Kind {
    kinds[..end].count_of(kind)
      == kinds[..start].count_of(kind) + if kind == kinds[start] { end - start } else { 0 }
  }

  if end > start + 1 { run_has_neighboring_indexes(kinds, start, end - 1) }
}

// The items before `end` whose kinds aren't hidden.
spec fn Lanes.shown_before(self, hidden: [Kind], end: Int) -> [Item<A, B, C, D>] {
  require 0 <= end <= @kinds().size

  @items()[..end].filter(item => not hidden.has(item.kind()))
}

// What a step of a walk adds, if it goes from `start` to `next` and gives a batch up to `end`.
proof fn shown_items_grow<A: Owned, B: Owned, C: Owned, D: Owned>(
  lanes: Lanes<A, B, C, D>,
  hidden: [Kind],
  kind: Kind,
  start: Int,
  end: Int,
  next: Int,
) {
  require 0 <= start <= end <= next <= lanes.kinds().size
  require every i in start..next {
    (not hidden.has(lanes.kinds()[i])) == (i < end and lanes.kinds()[i] == kind)
  }

  decreases next
  claim identical(
    lanes.shown_before(hidden, next),
    lanes.shown_before(hidden, start) + lanes.items()[start..end].filter(it => it.kind() == kind),
  )

  if next > start {
    shown_items_grow(lanes, hidden, kind, start, min(end, next - 1), next - 1)
  }
}

// Both walks give the same batch for a range that has nothing hidden in it.
proof fn full_span_is_batch<A: Owned, B: Owned, C: Owned, D: Owned>(
  lanes: Lanes<A, B, C, D>,
  run: Batch<A, B, C, D>,
  span: Batch<A, B, C, D>,
) {
  require lanes.is_batch(run), lanes.is_span(span), run.start == span.start, run.end == span.end
  require every i in run.start..run.end { lanes.kinds()[i] == span.items.kind() }
  claim identical(run, span)

  run_is_all_of_one_kind(lanes, span.items.kind(), run.start, run.end)
}

proof fn run_is_all_of_one_kind<A: Owned, B: Owned, C: Owned, D: Owned>(
  lanes: Lanes<A, B, C, D>,
  kind: Kind,
  start: Int,
  end: Int,
) {
  require 0 <= start <= end <= lanes.kinds().size,
    every i in start..end { lanes.kinds()[i] == kind }
  decreases end

  spec run = lanes.items()[start..end]
  claim identical(run.filter(item => item.kind() == kind), run)

  if end > start { run_is_all_of_one_kind(lanes, kind, start, end - 1) }
}
