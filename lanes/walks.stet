// Walks the sequence as batches of one kind, either all of it or with some kinds hidden.
part of mixed

// Items of one kind, as a slice of their lane. The first is at `start`, and the last is just before
// `end`. They fill the positions between, apart from those of any items that the walk hides.
pub data Batch<A, B, C = Unused, D = Unused> {
  start: Size,
  end: Size,
  items: Item<[A], [B], [C], [D]>,
}

// Walks the sequence in order, as batches that are each as long as they can be.
pub fn Lanes.batches(self) -> Batches<A, B, C, D> {
  claim identical(result.lanes, self) and result.position == 0

  Batches { lanes: self, position: 0, indexes: [0; 4], known_ends: 0 }
}

// `indexes` has each lane's next index, and `known_ends` is for `Tags.next_run_end`.
pub type Batches<A: Owned, B: Owned, C: Owned = Unused, D: Owned = Unused> {
  lanes: read Lanes<A, B, C, D>,
  position: Size,
  indexes: [Size; 4],
  known_ends: u64,
}
  claim @position <= @lanes.tags.size and @lanes.tags.are_known_ends(@known_ends, @position)
  claim every kind: Kind {
    @indexes[Int(kind)] == @lanes.kinds()[..@position].count_of(kind)
  }

pub Batches<A: Owned, B: Owned, C: Owned, D: Owned> is Iterator {
  fn next(edit self) -> Batch<A, B, C, D>? {
    claim identical(@lanes, old @lanes)
    claim (result is none) == (old @position >= @lanes.items().size)
    claim if result is some(batch) {
      batch.start == old @position and batch.end == @position and @lanes.is_batch(batch)
    }

    // So a walk that has ended stays ended.
    claim if result is none { identical(self, old self) }

    start = @position
    if start >= @lanes.tags.size { return none }
    end = @lanes.tags.next_run_end(start, edit @known_ends)
    proof run_has_neighboring_indexes(@lanes.kinds(), start, end)
    @position = end
    items: Item<[A], [B], [C], [D]> = match @lanes.tags.get(start) {
      :a => :a(next_items(@lanes.a, edit @indexes[0], end - start))
      :b => :b(next_items(@lanes.b, edit @indexes[1], end - start))
      :c => :c(next_items(@lanes.c, edit @indexes[2], end - start))
      :d => :d(next_items(@lanes.d, edit @indexes[3], end - start))
    }

    Batch { start, end, items }
  }
}

// Returns `count` items from `index` on, and moves `index` past them.
inline fn next_items<T>(lane: [T], edit index: Size, count: Int) -> [T] {
  from lane

  start = index
  index += count
  lane[start..index]
}

// Walks the items whose kinds aren't hidden, in order, as batches that are each as long as they can
// be. So a batch runs on past hidden items, and only a shown item of another kind ends it.
pub fn Lanes.batches_without(self, hidden: [Kind]) -> ShownBatches<A, B, C, D> {
  claim identical(result.lanes, self)
  claim every kind: Kind { result.shown.has(kind) == not hidden.has(kind) }
  claim every i in 0..result.position { hidden.has(@kinds()[i]) }
  claim never allocates

  var shown = KindSet.all()
  for kind in hidden { shown = shown.without(kind) }

  ShownBatches { lanes: self, shown, position: @tags.next_among(shown, 0) }
}

// `position` is that of the next item to show, or else the size. This is apart from `Batches` so
// that the ordinary walk pays nothing for hiding.
pub type ShownBatches<A: Owned, B: Owned, C: Owned = Unused, D: Owned = Unused> {
  lanes: read Lanes<A, B, C, D>,
  shown: KindSet,
  position: Size,
}
  claim @position <= @lanes.tags.size
  claim @position == @lanes.tags.size or @shown.has(@lanes.kinds()[@position])

pub ShownBatches<A: Owned, B: Owned, C: Owned, D: Owned> is Iterator {
  fn next(edit self) -> Batch<A, B, C, D>? {
    claim identical(@lanes, old @lanes) and @shown == old @shown
    claim (result is none) == (old @position >= @lanes.items().size)
    claim if result is some(batch) {
      batch.start == old @position and batch.end <= @position and @lanes.is_span(batch)
    }

    // Of the items that it passes, the batch has exactly those that are shown.
    claim if result is some(batch) {
      every i in batch.start..@position {
        @shown.has(@lanes.kinds()[i]) == (i < batch.end and @lanes.kinds()[i] == batch.items.kind())
      }
    }

    // It couldn't be longer.
    claim if result is some(batch) {
      @position == @lanes.items().size or @lanes.kinds()[@position] != batch.items.kind()
    }

    // So a walk that has ended stays ended.
    claim if result is none { identical(self, old self) }
    claim never allocates

    start = @position
    if start >= @lanes.tags.size { return none }
    kind = @lanes.tags.get(start)
    @position = @lanes.tags.next_among(@shown.without(kind), start)
    last = @lanes.tags.latest_before(kind, @position) else panic("the tag at start is of this kind")
    @lanes.batch_in(kind, start, last + 1)
  }
}

// Lends all the items of one kind in `start..end`.
inline fn Lanes.batch_in(self, kind: Kind, start: Size, end: Size) -> Batch<A, B, C, D> {
  require start <= end <= @tags.size
  claim result.start == start and result.end == end and result.items.kind() == kind
  claim identical(result.listed(), @items()[start..end].filter(item => item.kind() == kind))

  proof range_is_in_lane(self, kind, start, end)
  first = @tags.count_before(kind, start)
  after = @tags.count_before(kind, end)
  items: Item<[A], [B], [C], [D]> = match kind {
    :a => :a(@a[first..after])
    :b => :b(@b[first..after])
    :c => :c(@c[first..after])
    :d => :d(@d[first..after])
  }

  Batch { start, end, items }
}
