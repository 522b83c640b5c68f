// One ordered sequence of two, three or four kinds of item, stored as a dense list for each kind.
//
// A *position* counts through the whole sequence, and an *index* counts through one lane. Both
// start at 0.
//
// Don't add `must only panic explicitly` here. This module's indexes are in range because of the
// claims on Lanes, and an importer's release doesn't use those at its own types, so it would fail.

pub module

part proved, proofs/mixed

import ./block { KindSet }
import ./tags { Tags, left_by_filter }

// Names a lane: `:a`, `:b`, `:c` or `:d`, in the order of the type's arguments.
pub type Kind = block.Kind

// The type of a lane that isn't needed. Nobody can make one, so such a lane is always empty.
pub type Unused { sealed_off: () }

pub Unused is Equal

// One item, with the lane that it belongs in.
pub type Item<A, B, C = Unused, D = Unused> = a(A) | b(B) | c(C) | d(D)

pub fn Item.kind(self) -> Kind {
  claim (result == :a) == (self is :a(_)) and (result == :b) == (self is :b(_))
  claim (result == :c) == (self is :c(_)) and (result == :d) == (self is :d(_))

  match self {
    :a(_) => :a
    :b(_) => :b
    :c(_) => :c
    :d(_) => :d
  }
}

// Where an item is, both in the whole sequence and in its lane. Adding or removing items before it
// makes this out of date.
pub data Location { position: Size, kind: Kind, index: Size }

// A replacement lane didn't have one item for each tag of its kind.
pub data WrongLength { kind: Kind, expected: Size, given: Size }

WrongLength is Shown {
  fn text(self) -> LogLine {
    "lane {@kind.name} has length {@expected}, but its replacement has length {@given}"
  }
}

// The nth tag of a kind stands for the nth item of that kind's lane. A lane can't keep a gap or
// spare room at its front to make edits cheaper: it's lent as one slice, and there are no spare
// items to fill the room with.
pub type Lanes<A: Owned, B: Owned, C: Owned = Unused, D: Owned = Unused> {
  tags: Tags,
  a: List<A>,
  b: List<B>,
  c: List<C>,
  d: List<D>,
}
  claim @a.size == @tags.kinds().count_of(:a) and @b.size == @tags.kinds().count_of(:b)
  claim @c.size == @tags.kinds().count_of(:c) and @d.size == @tags.kinds().count_of(:d)

// Two sequences are equal if they have equal items in the same order.
pub Lanes is Equal

// The plain list of variants that the sequence stands for. The claims are about this list.
pub spec fn Lanes.items(self) -> [Item<A, B, C, D>] {
  opaque

  claim result.size == @kinds().size
  claim every position in 0..result.size { identical(result[position], @item_at(position)) }
  claim every position in 0..result.size { result[position].kind() == @kinds()[position] }

  range_list(0, @tags.size).map(position => @item_at(position))
}

// The kind of each item in that list.
pub spec fn Lanes.kinds(self) -> [Kind] { @tags.kinds() }

pub fn Lanes.new() -> Lanes<A, B, C, D> {
  claim result.items().size == 0

  Lanes { tags: Tags.new(), a: [], b: [], c: [], d: [] }
}

pub fn Lanes.of(take items: List<Item<A, B, C, D>>) -> Lanes<A, B, C, D> {
  claim identical(result.items(), old items)

  var lanes = Lanes<A, B, C, D>.new()
  for item in take items { lanes.push(item) }
  lanes
}

pub fn Lanes.size(self) -> Size {
  claim result == @items().size

  @tags.size
}

pub fn Lanes.is_empty(self) -> Bool {
  claim result == (@items().size == 0)

  @tags.size == 0
}

// Returns the number of items in one lane.
pub fn Lanes.count(self, kind: Kind) -> Size {
  claim result == @kinds().count_of(kind)

  match kind {
    :a => @a.size
    :b => @b.size
    :c => @c.size
    :d => @d.size
  }
}

// Borrows the item at a position, or returns none if there's no such position.
pub fn Lanes.get(self, position: Int) -> Item<read A, read B, read C, read D>? {
  claim (result is not none) == (0 <= position < @items().size)
  claim if result is some(item) { is_borrow_of(item, @items()[position]) }

  if not (0 <= position < @tags.size) { return none }

  // Each arm counts for itself, so that fetching the item needn't wait for the tag to be decoded.
  match @tags.get(position) {
    :a => :a(@a[@tags.count_before(:a, position)])
    :b => :b(@b[@tags.count_before(:b, position)])
    :c => :c(@c[@tags.count_before(:c, position)])
    :d => :d(@d[@tags.count_before(:d, position)])
  }
}

// Says which lane a position's item is in, and where, or returns none if there's no such position.
pub fn Lanes.locate(self, position: Int) -> Location? {
  claim (result is not none) == (0 <= position < @items().size)
  claim if result is some(location) { location.position == position and @is_located(location) }

  if not (0 <= position < @tags.size) { return none }
  kind = @tags.get(position)
  Location { position, kind, index: @tags.count_before(kind, position) }
}

// Returns the position of a lane's item, or none if the lane has no such index.
pub inline fn Lanes.position_of(self, kind: Kind, index: Int) -> Size? {
  claim (result is not none) == (0 <= index < @kinds().count_of(kind))
  claim if result is some(position) { @is_located(Location { position, kind, index }) }

  if not (0 <= index < @count(kind)) { return none }
  @tags.position_of(kind, index)
}

// Counts the items of one kind before a position, which may be the size. Two such counts give the
// part of a lane that lies between two positions.
pub fn Lanes.count_before(self, kind: Kind, position: Int) -> Size {
  require 0 <= position <= @size()
  claim result == @kinds()[..position].count_of(kind)

  @tags.count_before(kind, position)
}

// Locates the nearest item of one kind that's strictly before a position, which may be the size.
pub inline fn Lanes.latest_before(self, kind: Kind, position: Int) -> Location? {
  require 0 <= position <= @size()
  claim if result is some(found) {
    found.kind == kind and found.position < position and @is_located(found)
  }

  claim every later in 0..position {
    if later > (result?.position else -1) { @kinds()[later] != kind }
  }

  found = try @tags.latest_before(kind, position)
  proof latest_is_last_counted(@kinds(), found, position)
  Location { position: found, kind, index: @tags.count_before(kind, position) - 1 }
}

// Lends the item that `latest_before` would locate. This never has to search, since it doesn't need
// the item's position. The other three work the same way.
pub fn Lanes.latest_a_before(self, position: Int) -> edit A? {
  require 0 <= position <= @size()

  @a.get(@tags.count_before(:a, position) - 1)
}

pub fn Lanes.latest_b_before(self, position: Int) -> edit B? {
  require 0 <= position <= @size()

  @b.get(@tags.count_before(:b, position) - 1)
}

pub fn Lanes.latest_c_before(self, position: Int) -> edit C? {
  require 0 <= position <= @size()

  @c.get(@tags.count_before(:c, position) - 1)
}

pub fn Lanes.latest_d_before(self, position: Int) -> edit D? {
  require 0 <= position <= @size()

  @d.get(@tags.count_before(:d, position) - 1)
}

pub fn Lanes.push(edit self, take item: Item<A, B, C, D>) {
  claim identical(@items(), (old self).items() + [old item])

  proof insert_moves_indexes(@kinds(), @tags.size, item.kind())
  @tags.push(item.kind())
  match take item {
    :a(value) => @a.push(value)
    :b(value) => @b.push(value)
    :c(value) => @c.push(value)
    :d(value) => @d.push(value)
  }
}

// Puts an item at a position, and moves the later ones up. The position may be the size.
pub fn Lanes.insert(edit self, position: Int, take item: Item<A, B, C, D>) {
  require 0 <= position <= @size()
  spec was = (old self).items()
  claim identical(@items(), was[..position] + [old item] + was[position..])

  kind = item.kind()
  index = @tags.count_before(kind, position)
  proof insert_moves_indexes(@kinds(), position, kind)
  @tags.insert(position, kind)
  match take item {
    :a(value) => @a.insert(index, value)
    :b(value) => @b.insert(index, value)
    :c(value) => @c.insert(index, value)
    :d(value) => @d.insert(index, value)
  }
}

// Takes out the item at a position, and moves the later ones down.
pub fn Lanes.remove(edit self, position: Int) -> ignorable Item<A, B, C, D> {
  require 0 <= position < @size()
  claim identical(result, (old self).items()[position])
  claim identical(@items(), (old self).items().without(position))

  kind = @tags.get(position)
  index = @tags.count_before(kind, position)
  proof remove_moves_indexes(@kinds(), position)
  @tags.remove(position)
  match kind {
    :a => :a(@a.remove(index))
    :b => :b(@b.remove(index))
    :c => :c(@c.remove(index))
    :d => :d(@d.remove(index))
  }
}

// Takes out the items in `start..end`, and returns them as a sequence. The later ones move down.
// If that leaves fewer than half of the items, the sequence gives back its spare memory.
pub fn Lanes.cut(edit self, start: Int, end: Int) -> ignorable Lanes<A, B, C, D> {
  require 0 <= start <= end <= @size()
  spec was = (old self).items()
  claim identical(result.items(), was[start..end])
  claim identical(@items(), was[..start] + was[end..])

  size_before = @size()
  piece = @cut_keeping_room(start, end)
  @shrink_if_under_half(size_before)
  piece
}

// Shrinking moves every item that's left. Under half, those are fewer than the edit took out, so it
// stays within the edit's cost. Lanes that the edit didn't touch may have room from earlier ones.
fn Lanes.shrink_if_under_half(edit self, size_before: Size) {
  claim identical(self, old self)

  if 2 * @size() >= size_before { return }
  @tags.shrink_to_fit()
  @a.shrink_to_fit()
  @b.shrink_to_fit()
  @c.shrink_to_fit()
  @d.shrink_to_fit()
}

// Without `inline`, small cuts at the end are measurably slower.
inline fn Lanes.cut_keeping_room(edit self, start: Int, end: Int) -> Lanes<A, B, C, D> {
  require 0 <= start <= end <= @size()
  spec was = (old self).items()
  claim identical(result.items(), was[start..end])
  claim identical(@items(), was[..start] + was[end..])

  proof cut_moves_counts(@kinds(), start, end)
  a = cut_lane(edit @a, @tags.count_before(:a, start), @tags.count_before(:a, end))
  b = cut_lane(edit @b, @tags.count_before(:b, start), @tags.count_before(:b, end))
  c = cut_lane(edit @c, @tags.count_before(:c, start), @tags.count_before(:c, end))
  d = cut_lane(edit @d, @tags.count_before(:d, start), @tags.count_before(:d, end))
  piece = Lanes { tags: @tags.cut(start, end), a, b, c, d }
  proof pasted_lanes_give_pasted_items(old self, self, start, piece)
  piece
}

// Rotating the range to the end is about three times as fast as splitting off the later items and
// putting them back, since they need no second list.
fn cut_lane<T: Owned>(edit lane: List<T>, start: Size, end: Size) -> List<T> {
  require start <= end <= lane.size
  claim identical(result, (old lane)[start..end])
  claim identical(lane, (old lane)[..start] + (old lane)[end..])

  if start == end { return [] }
  lane[start..].rotate_left(end - start)
  lane.split_off(lane.size - (end - start))
}

// Puts another sequence's items at a position, and moves the later ones up. The position may be the
// size.
pub fn Lanes.paste(edit self, position: Int, take piece: Lanes<A, B, C, D>) {
  require 0 <= position <= @size()
  spec was = (old self).items()
  claim identical(@items(), was[..position] + (old piece).items() + was[position..])

  proof paste_moves_indexes(@kinds(), position, piece.kinds())
  Lanes { tags, a, b, c, d } = take piece
  paste_lane(edit @a, @tags.count_before(:a, position), a)
  paste_lane(edit @b, @tags.count_before(:b, position), b)
  paste_lane(edit @c, @tags.count_before(:c, position), c)
  paste_lane(edit @d, @tags.count_before(:d, position), d)
  @tags.paste(position, tags)
  proof pasted_lanes_give_pasted_items(self, old self, position, old piece)
}

fn paste_lane<T: Owned>(edit lane: List<T>, index: Size, take items: List<T>) {
  require index <= lane.size

  lane.replace_range(index, index, items)
}

// Puts another sequence's items in place of those in `start..end`, and returns the old ones. If
// that leaves fewer than half as many items, the sequence gives back its spare memory.
pub fn Lanes.splice(
  edit self,
  start: Int,
  end: Int,
  take piece: Lanes<A, B, C, D>,
) -> ignorable Lanes<A, B, C, D> {
  require 0 <= start <= end <= @size()
  spec was = (old self).items()
  claim identical(result.items(), was[start..end])
  claim identical(@items(), was[..start] + (old piece).items() + was[end..])

  // The piece may need the room that the cut leaves, so shrinking waits until it's in.
  size_before = @size()
  replaced = @cut_keeping_room(start, end)
  @paste(start, piece)
  @shrink_if_under_half(size_before)
  replaced
}

// Keeps a lane's items that pass a test, and takes out and returns the others, in order. The test
// is asked once about each, first to last, before anything changes. The other three work the same
// way.
pub fn Lanes.filter_a(edit self, keep: fn(A) -> Bool) -> ignorable List<A> {
  claim identical(@items(), (old self).items().filter(item => item is not :a(it) or keep(it)))
  claim identical(result, (old self).lane_a().filter(it => not keep(it)))
  claim identical(@b, old @b) and identical(@c, old @c) and identical(@d, old @d)

  passed = @a.map(keep)
  removed = filter_lane(edit @tags, edit @a, :a, passed)
  proof picked_is_filter(removed, old @a, passed, false, it => not keep(it))
  proof filter_moves_items(old self, self, :a, passed, item => item is not :a(it) or keep(it))
  removed
}

pub fn Lanes.filter_b(edit self, keep: fn(B) -> Bool) -> ignorable List<B> {
  claim identical(@items(), (old self).items().filter(item => item is not :b(it) or keep(it)))
  claim identical(result, (old self).lane_b().filter(it => not keep(it)))
  claim identical(@a, old @a) and identical(@c, old @c) and identical(@d, old @d)

  passed = @b.map(keep)
  removed = filter_lane(edit @tags, edit @b, :b, passed)
  proof picked_is_filter(removed, old @b, passed, false, it => not keep(it))
  proof filter_moves_items(old self, self, :b, passed, item => item is not :b(it) or keep(it))
  removed
}

pub fn Lanes.filter_c(edit self, keep: fn(C) -> Bool) -> ignorable List<C> {
  claim identical(@items(), (old self).items().filter(item => item is not :c(it) or keep(it)))
  claim identical(result, (old self).lane_c().filter(it => not keep(it)))
  claim identical(@a, old @a) and identical(@b, old @b) and identical(@d, old @d)

  passed = @c.map(keep)
  removed = filter_lane(edit @tags, edit @c, :c, passed)
  proof picked_is_filter(removed, old @c, passed, false, it => not keep(it))
  proof filter_moves_items(old self, self, :c, passed, item => item is not :c(it) or keep(it))
  removed
}

pub fn Lanes.filter_d(edit self, keep: fn(D) -> Bool) -> ignorable List<D> {
  claim identical(@items(), (old self).items().filter(item => item is not :d(it) or keep(it)))
  claim identical(result, (old self).lane_d().filter(it => not keep(it)))
  claim identical(@a, old @a) and identical(@b, old @b) and identical(@c, old @c)

  passed = @d.map(keep)
  removed = filter_lane(edit @tags, edit @d, :d, passed)
  proof picked_is_filter(removed, old @d, passed, false, it => not keep(it))
  proof filter_moves_items(old self, self, :d, passed, item => item is not :d(it) or keep(it))
  removed
}

// `passed` has the test's answer for each of the lane's items.
fn filter_lane<T: Owned>(
  edit tags: Tags,
  edit lane: List<T>,
  kind: Kind,
  passed: [Bool],
) -> List<T> {
  require passed.size == lane.size == tags.count_before(kind, tags.size)
  claim tags.kinds() == left_by_filter((old tags).kinds(), kind, passed, old tags.size)
  claim every other: Kind {
    tags.kinds().count_of(other)
      == if other == kind { lane.size } else { (old tags).kinds().count_of(other) }
  }

  claim is_picked(lane, old lane, passed, true) and is_picked(result, old lane, passed, false)

  proof filter_moves_indexes(tags.kinds(), kind, passed, tags.size)
  var removed = List<T>()
  removed_count = passed.count(passes => not passes)
  if removed_count == 0 {
    proof nothing_failed(tags.kinds(), kind, passed)
    return removed
  }

  tags = tags.filtered(kind, passed)
  items = lane.take()
  lane.reserve(items.size - removed_count)
  removed.reserve(removed_count)
  for index, item in take items {
    invariant is_picked(lane, (old lane)[..index], passed[..index], true)
    invariant is_picked(removed, (old lane)[..index], passed[..index], false)

    if passed[index] { lane.push(item) } else { removed.push(item) }
  }

  removed
}

// Lends a whole lane, in the sequence's order. If the sequence can be changed then so can these
// items, but their number can't. The other three work the same way.
pub fn Lanes.lane_a(self) -> edit [A] { @a[..] }

pub fn Lanes.lane_b(self) -> edit [B] { @b[..] }

pub fn Lanes.lane_c(self) -> edit [C] { @c[..] }

pub fn Lanes.lane_d(self) -> edit [D] { @d[..] }

// Gives a lane's positions to new items, in order, and returns the old ones. It fails, and changes
// nothing, unless there's exactly one for each position. The other three work the same way.
pub fn Lanes.replace_a(edit self, take items: List<A>) -> ignorable List<A> fails WrongLength {
  claim fails == (old items.size != (old self).kinds().count_of(:a))
  claim identical(self, if fails { old self } else { Lanes { ..old self, a: old items } })
  claim if succeeds { identical(result, old @a) }
  claim if fails WrongLength(refusal) { refusal == @refusal(:a, old items.size) }

  replace_lane(edit @a, :a, items)
}

pub fn Lanes.replace_b(edit self, take items: List<B>) -> ignorable List<B> fails WrongLength {
  claim fails == (old items.size != (old self).kinds().count_of(:b))
  claim identical(self, if fails { old self } else { Lanes { ..old self, b: old items } })
  claim if succeeds { identical(result, old @b) }
  claim if fails WrongLength(refusal) { refusal == @refusal(:b, old items.size) }

  replace_lane(edit @b, :b, items)
}

pub fn Lanes.replace_c(edit self, take items: List<C>) -> ignorable List<C> fails WrongLength {
  claim fails == (old items.size != (old self).kinds().count_of(:c))
  claim identical(self, if fails { old self } else { Lanes { ..old self, c: old items } })
  claim if succeeds { identical(result, old @c) }
  claim if fails WrongLength(refusal) { refusal == @refusal(:c, old items.size) }

  replace_lane(edit @c, :c, items)
}

pub fn Lanes.replace_d(edit self, take items: List<D>) -> ignorable List<D> fails WrongLength {
  claim fails == (old items.size != (old self).kinds().count_of(:d))
  claim identical(self, if fails { old self } else { Lanes { ..old self, d: old items } })
  claim if succeeds { identical(result, old @d) }
  claim if fails WrongLength(refusal) { refusal == @refusal(:d, old items.size) }

  replace_lane(edit @d, :d, items)
}

fn replace_lane<T: Owned>(edit lane: List<T>, kind: Kind, take items: List<T>) -> List<T> {
  if items.size != lane.size {
    fail WrongLength { kind, expected: lane.size, given: items.size }
  }

  replace(edit lane, items)
}

// Walks the sequence in order, as batches that are each as long as they can be.
pub fn Lanes.batches(self) -> Batches<A, B, C, D> {
  claim identical(result.lanes, self) and result.position == 0

  Batches { lanes: self, position: 0, indexes: [0; 4], known_ends: 0 }
}

// Walks the items whose kinds aren't hidden, in order, as batches that are each as long as they can
// be. So a batch runs on past hidden items, and only a shown item of another kind ends it.
pub fn Lanes.batches_without(self, hidden: [Kind]) -> ShownBatches<A, B, C, D> {
  claim identical(result.lanes, self)
  claim every kind: Kind { result.shown.has(kind) == not hidden.has(kind) }
  claim every i in 0..result.position { hidden.has(@kinds()[i]) }
  claim never allocates

  var shown = KindSet.all()
  for kind in hidden { shown = shown.without(kind) }

  ShownBatches { lanes: self, shown, position: @tags.next_among(shown, 0) }
}

// Copies the items out, in their overall order.
pub fn Lanes.to_list<A: Owned + Copy, B: Owned + Copy, C: Owned + Copy, D: Owned + Copy>(
  self,
) -> List<Item<A, B, C, D>> {
  claim identical(result, @items())

  List.filled_by(@tags.size, position => @copy_at(position))
}

// This is apart from `to_list` because its indexes take minutes to prove inside a closure.
fn Lanes.copy_at<A: Owned + Copy, B: Owned + Copy, C: Owned + Copy, D: Owned + Copy>(
  self,
  position: Int,
) -> Item<A, B, C, D> {
  require 0 <= position < @tags.size
  claim identical(result, @items()[position])

  match @tags.get(position) {
    :a => :a(@a[@tags.count_before(:a, position)])
    :b => :b(@b[@tags.count_before(:b, position)])
    :c => :c(@c[@tags.count_before(:c, position)])
    :d => :d(@d[@tags.count_before(:d, position)])
  }
}

// Items of one kind, as a slice of their lane. The first is at `start`, and the last is just before
// `end`. They fill the positions between, apart from those of any items that the walk hides.
pub data Batch<A, B, C = Unused, D = Unused> {
  start: Size,
  end: Size,
  items: Item<[A], [B], [C], [D]>,
}

// `indexes` has each lane's next index, and `known_ends` is for `Tags.next_run_end`.
pub type Batches<A: Owned, B: Owned, C: Owned = Unused, D: Owned = Unused> {
  lanes: read Lanes<A, B, C, D>,
  position: Size,
  indexes: [Size; 4],
  known_ends: u64,
}
  claim @position <= @lanes.tags.size and @lanes.tags.are_known_ends(@known_ends, @position)
  claim every kind: Kind {
    @indexes[Int(kind)] == @lanes.kinds()[..@position].count_of(kind)
  }

pub Batches<A: Owned, B: Owned, C: Owned, D: Owned> is Iterator {
  fn next(edit self) -> Batch<A, B, C, D>? {
    claim identical(@lanes, old @lanes)
    claim (result is none) == (old @position >= @lanes.items().size)
    claim if result is some(batch) {
      batch.start == old @position and batch.end == @position and @lanes.is_batch(batch)
    }

    // So a walk that has ended stays ended.
    claim if result is none { identical(self, old self) }

    start = @position
    if start >= @lanes.tags.size { return none }
    end = @lanes.tags.next_run_end(start, edit @known_ends)
    proof run_has_neighboring_indexes(@lanes.kinds(), start, end)
    @position = end
    items: Item<[A], [B], [C], [D]> = match @lanes.tags.get(start) {
      :a => :a(next_items(@lanes.a, edit @indexes[0], end - start))
      :b => :b(next_items(@lanes.b, edit @indexes[1], end - start))
      :c => :c(next_items(@lanes.c, edit @indexes[2], end - start))
      :d => :d(next_items(@lanes.d, edit @indexes[3], end - start))
    }

    Batch { start, end, items }
  }
}

// Returns `count` items from `index` on, and moves `index` past them.
inline fn next_items<T>(lane: [T], edit index: Size, count: Int) -> [T] {
  from lane

  start = index
  index += count
  lane[start..index]
}

// `position` is that of the next item to show, or else the size. This is apart from `Batches` so
// that the ordinary walk pays nothing for hiding.
pub type ShownBatches<A: Owned, B: Owned, C: Owned = Unused, D: Owned = Unused> {
  lanes: read Lanes<A, B, C, D>,
  shown: KindSet,
  position: Size,
}
  claim @position <= @lanes.tags.size
  claim @position == @lanes.tags.size or @shown.has(@lanes.kinds()[@position])

pub ShownBatches<A: Owned, B: Owned, C: Owned, D: Owned> is Iterator {
  fn next(edit self) -> Batch<A, B, C, D>? {
    claim identical(@lanes, old @lanes) and @shown == old @shown
    claim (result is none) == (old @position >= @lanes.items().size)
    claim if result is some(batch) {
      batch.start == old @position and batch.end <= @position and @lanes.is_span(batch)
    }

    // Of the items that it passes, the batch has exactly those that are shown.
    claim if result is some(batch) {
      every i in batch.start..@position {
        @shown.has(@lanes.kinds()[i]) == (i < batch.end and @lanes.kinds()[i] == batch.items.kind())
      }
    }

    // It couldn't be longer.
    claim if result is some(batch) {
      @position == @lanes.items().size or @lanes.kinds()[@position] != batch.items.kind()
    }

    // So a walk that has ended stays ended.
    claim if result is none { identical(self, old self) }
    claim never allocates

    start = @position
    if start >= @lanes.tags.size { return none }
    kind = @lanes.tags.get(start)
    @position = @lanes.tags.next_among(@shown.without(kind), start)
    last = @lanes.tags.latest_before(kind, @position) else panic("the tag at start is of this kind")
    @lanes.batch_in(kind, start, last + 1)
  }
}

// Lends all the items of one kind in `start..end`.
inline fn Lanes.batch_in(self, kind: Kind, start: Size, end: Size) -> Batch<A, B, C, D> {
  require start <= end <= @tags.size
  claim result.start == start and result.end == end and result.items.kind() == kind
  claim identical(result.listed(), @items()[start..end].filter(item => item.kind() == kind))

  proof range_is_in_lane(self, kind, start, end)
  first = @tags.count_before(kind, start)
  after = @tags.count_before(kind, end)
  items: Item<[A], [B], [C], [D]> = match kind {
    :a => :a(@a[first..after])
    :b => :b(@b[first..after])
    :c => :c(@c[first..after])
    :d => :d(@d[first..after])
  }

  Batch { start, end, items }
}

// The claims above are written in terms of these definitions, which are never compiled.

spec fn Lanes.item_at(self, position: Int) -> Item<A, B, C, D> {
  require 0 <= position < @tags.size

  proof index_is_in_lane(@kinds(), position)

  @lane_item(@kinds()[position], index_of(@kinds(), position))
}

spec fn Lanes.lane_item(self, kind: Kind, index: Int) -> Item<A, B, C, D> {
  require 0 <= index < @kinds().count_of(kind)

  match kind {
    :a => :a(@a[index])
    :b => :b(@b[index])
    :c => :c(@c[index])
    :d => :d(@d[index])
  }
}

// An item's index is the number of earlier items of its kind.
spec fn index_of(kinds: [Kind], position: Int) -> Int {
  require 0 <= position < kinds.size

  kinds[..position].count_of(kinds[position])
}

pub spec fn Lanes.items_of(self, kind: Kind) -> [Item<A, B, C, D>] {
  @items().filter(item => item.kind() == kind)
}

// What a replacement lane is refused with, if it has the wrong length.
pub spec fn Lanes.refusal(self, kind: Kind, given: Size) -> WrongLength {
  WrongLength { kind, expected: @kinds().count_of(kind), given }
}

// Whether a location's position and its lane index name the same item.
pub spec fn Lanes.is_located(self, location: Location) -> Bool {
  location.position < @kinds().size
    and @kinds()[location.position] == location.kind
    and location.index == index_of(@kinds(), location.position)
}

// Whether a batch has the items at its positions, has at least one, and couldn't go on further.
pub spec fn Lanes.is_batch(self, batch: Batch<A, B, C, D>) -> Bool {
  batch.start < batch.end <= @items().size
    and identical(batch.listed(), @items()[batch.start..batch.end])
    and (batch.end == @items().size or @kinds()[batch.end] != batch.items.kind())
}

// Whether a batch starts and ends at items of its kind, and has just those and the ones between.
pub spec fn Lanes.is_span(self, batch: Batch<A, B, C, D>) -> Bool {
  kind = batch.items.kind()
  batch.start < batch.end <= @items().size
    and @kinds()[batch.start] == kind
    and @kinds()[batch.end - 1] == kind
    and identical(batch.listed(), @items()[batch.start..batch.end].filter(it => it.kind() == kind))
}

pub spec fn Batch.listed(self) -> [Item<A, B, C, D>] {
  match @items {
    :a(values) => values.map(value => Item<A, B, C, D>.a(value))
    :b(values) => values.map(value => Item<A, B, C, D>.b(value))
    :c(values) => values.map(value => Item<A, B, C, D>.c(value))
    :d(values) => values.map(value => Item<A, B, C, D>.d(value))
  }
}

pub spec fn is_borrow_of<A, B, C, D>(
  borrowed: Item<read A, read B, read C, read D>,
  item: Item<A, B, C, D>,
) -> Bool {
  match borrowed {
    :a(value) => item is :a(other) and identical(value, other)
    :b(value) => item is :b(other) and identical(value, other)
    :c(value) => item is :c(other) and identical(value, other)
    :d(value) => item is :d(other) and identical(value, other)
  }
}
