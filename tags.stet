// A counted sequence of tags. It stores how many tags of each kind come before each block, so
// turning a position into a lane index takes no search, however long the sequence is.
//
// The price is that an insert or a removal visits every later block. A tree would avoid that, but
// would slow every read, and the lanes have to move their later items in any case.
//
// Here and in the modules below, a function with a `proved require` is `internal`. If it were
// `pub`, every importer's release would have to prove its calls again.

part proofs/tags

import ./block { Block, Kind, KindSet, Offset, Wanted, width }
import ./counts { Adjustment, Counts, rises_by_blocks }

// The last block always has room, so every position up to and including `size` has a block. Its
// spare tags are all `:a`, so equal sequences have equal fields, as a key must. The `where` takes
// the guards off each read, which the claim can't do in an importer's build.
pub type Tags { blocks: List<Block>, counts: Counts, pub readonly size: Size }
  where size < blocks.size * width and size < counts.size * width
  claim all_hold(@blocks, @counts, kinds_in(@blocks, @size))

pub Tags is Equal

// The tags as a plain list, which is what the claims are about.
pub spec fn Tags.kinds(self) -> [Kind] {
  claim result.size == @size

  kinds_in(@blocks, @size)
}

pub fn Tags.new() -> Tags {
  claim result.size == 0

  Tags { blocks: [Block.new()], counts: Counts.new(), size: 0 }
}

pub fn Tags.get(self, position: Int) -> Kind {
  require 0 <= position < @size
  claim result == @kinds()[position]

  @blocks[position / width].get(position % width)
}

pub fn Tags.count_before(self, kind: Kind, position: Int) -> Size {
  require 0 <= position <= @size
  claim result == @kinds()[..position].count_of(kind)

  number = position / width
  proof count_within(@blocks[number], number, @kinds(), kind, position % width)
  @counts.before(kind, number) + @blocks[number].count_before(kind, position % width)
}

// Finds the tag of this kind that has `index` others before it.
internal inline fn Tags.position_of(self, kind: Kind, index: Int) -> Int {
  proved require 0 <= index < @kinds().count_of(kind)
  claim 0 <= result < @size and @kinds()[result] == kind
  claim @kinds()[..result].count_of(kind) == index

  (number, in_block) = @counts.last_at_most(kind, index)
  @position_in_block(@blocks[number], number, kind, in_block)
}

// Finds the tag of this kind that has `in_block` others before it in a block, which must have it.
// The caller fetches the block, since doing that here adds an instruction to a filter's loop.
inline fn Tags.position_in_block(
  self,
  block: Block,
  number: Int,
  kind: Kind,
  in_block: Int,
) -> Int {
  proved require 0 <= number < @counts.size and block == @blocks[number] and in_block >= 0
  spec index = @counts.of(kind)[number] + in_block
  proved require index < @kinds().count_of(kind)
  proved require number + 1 == @counts.size or index < @counts.of(kind)[number + 1]
  claim 0 <= result < @size and @kinds()[result] == kind
  claim @kinds()[..result].count_of(kind) == index

  proof count_within(block, number, @kinds(), kind, min(width, @size - number * width))
  offset = block.offset_of(kind, in_block)
  proof found_within(block, number, @kinds(), kind, offset)
  number * width + offset
}

// Returns the position of the nearest earlier tag of this kind.
pub inline fn Tags.latest_before(self, kind: Kind, position: Int) -> Int? {
  require 0 <= position <= @size
  claim if result is some(found) { 0 <= found < position and @kinds()[found] == kind }
  claim every i in 0..position {
    if i > (result else -1) { @kinds()[i] != kind }
  }

  number = position / width
  block = @blocks[number]
  if number == 0 { return block.latest_before(kind, position) }

  // Unless the kind is rare, it's among the last 64 tags, which saves a search.
  if block.distance_back(@blocks[number - 1], kind, position % width) is some(distance) {
    return position - distance
  }

  spec start = number * width
  prove every i in start..position { @kinds()[i] != kind }

  found = @counts.last_with_any(kind, number) else {
    proof none_between(@kinds(), kind, 0, start)
    return none
  }

  proof count_within(@blocks[found], found, @kinds(), kind, width)
  proof none_between(@kinds(), kind, (found + 1) * width, start)

  found * width + @blocks[found].last(kind)
}

// Does what `run_end` does, for a caller that walks the runs in order. `known_ends` starts at 0,
// and then remembers where the block's other runs end, so that most calls needn't read a tag.
internal inline fn Tags.next_run_end(self, start: Int, edit known_ends: u64) -> Int {
  require 0 <= start < @size
  proved require @are_known_ends(known_ends, start)
  claim @is_run(start, result) and @are_known_ends(known_ends, result)

  if known_ends != 0 {
    end = start / width * width + known_ends.trailing_zeros()
    proof @blocks[start / width].lowest_change(start % width)
    prove every i in start..=end {
      padded(@kinds(), i) == @blocks[start / width].get(i - start / width * width)
    }

    known_ends &= known_ends - 1
    return end
  }

  end = @run_end(start)
  known_ends = @blocks[end / width].changes_after(end % width)
  end
}

// Whether the tags in `start..end` are alike, and the next one, if any, differs.
pub spec fn Tags.is_run(self, start: Int, end: Int) -> Bool {
  0 <= start < end <= @size
    and (every i in start..end { @kinds()[i] == @kinds()[start] })
    and (end == @size or @kinds()[end] != @kinds()[start])
}

pub spec fn Tags.are_known_ends(self, known_ends: u64, start: Int) -> Bool {
  require 0 <= start <= @size

  known_ends == 0 or known_ends == @blocks[start / width].changes_after(start % width)
}

// Returns the first position after `start` whose tag differs from it, or else the size.
fn Tags.run_end(self, start: Int) -> Int {
  require 0 <= start < @size
  claim @is_run(start, result)

  @next_wanted(:other_than(@get(start)), start)
}

// Returns the first position from `start` on whose tag is of one of these kinds, or else the size.
pub fn Tags.next_among(self, wanted: KindSet, start: Int) -> Size {
  require 0 <= start <= @size
  claim start <= result <= @size and (result == @size or wanted.has(@kinds()[result]))
  claim every i in start..result { not wanted.has(@kinds()[i]) }

  @next_wanted(:among(wanted), start)
}

// The search behind `run_end` and `next_among`.
inline fn Tags.next_wanted(self, wanted: Wanted, start: Int) -> Size {
  require 0 <= start <= @size
  claim start <= result <= @size and (result == @size or wanted.has(@kinds()[result]))
  claim every i in start..result { not wanted.has(@kinds()[i]) }

  var offset = start % width
  for number in start / width..@blocks.size {
    invariant 0 <= offset < width and number * width + offset == max(start, number * width)
    invariant every i in start..number * width { not wanted.has(padded(@kinds(), i)) }

    prove every i in number * width..(number + 1) * width {
      padded(@kinds(), i) == @blocks[number].get(i - number * width)
    }

    // A match among the spare tags is at the size exactly, since they're all alike.
    if @blocks[number].next_wanted(wanted, offset) is some(found) { return number * width + found }
    offset = 0
  }

  @size
}

pub fn Tags.insert(edit self, position: Int, kind: Kind) {
  require 0 <= position <= @size
  claim @kinds() == (old self).kinds()[..position] + [kind] + (old self).kinds()[position..]

  spec was = @kinds()
  spec now = inserted(was, position, kind)
  first = position / width
  carried = @blocks[first].insert(position % width, kind)
  prove holds(@blocks[first], first, now) and carried == padded(now, (first + 1) * width)
  if first + 1 < @blocks.size {
    block.shift_up(edit @blocks[first + 1..], carried)
    prove blocks_hold(@blocks, now)
    spec adjustment = Adjustment { blocks: @blocks, start: first + 1, kind, step: 1 }
    prove every other: Kind {
      counts_fit(adjustment.applied(@counts.of(other), other), now, other)
    } by {
      adjusted_for_insert(@counts.of(other), @blocks, was, position, kind, other)
    }

    @counts.adjust(@blocks, first + 1, kind, 1)
  } else {
    proof counts_still_hold(@counts, was, now)
  }

  @size += 1
  proof read_back(@blocks, now)
  add_block_if_full(edit @blocks, edit @counts, @size)
}

// Does what an insert at the end does, but has nothing to shift.
pub fn Tags.push(edit self, kind: Kind) {
  claim @kinds() == (old self).kinds() + [kind]

  spec now = @kinds() + [kind]
  proof counts_still_hold(@counts, @kinds(), now)
  @blocks[@size / width].set_spare(@size % width, kind)
  prove blocks_hold(@blocks, now)
  @size += 1
  add_block_if_full(edit @blocks, edit @counts, @size)
}

// Ends an edit that adds tags, by making sure that the last block has room. It takes the fields
// because they don't make a valid Tags until it's done.
inline fn add_block_if_full(edit blocks: List<Block>, edit counts: Counts, size: Size) {
  spec kinds = kinds_in(old blocks, size)
  proved require (blocks.size - 1) * width < size <= blocks.size * width
  proved require counts.size == blocks.size
    and blocks_hold(blocks, kinds)
    and counts_hold(counts, kinds)
  claim all_hold(blocks, counts, kinds) and kinds_in(blocks, size) == kinds

  if size % width == 0 { add_block(edit blocks, edit counts) }
}

// Adds an empty block after a full one.
fn add_block(edit blocks: List<Block>, edit counts: Counts) {
  proved require counts.size == blocks.size
    and counts_hold(counts, kinds_in(blocks, blocks.size * width))
  claim all_hold(blocks, counts, kinds_in(old blocks, old blocks.size * width))

  spec kinds = kinds_in(blocks, blocks.size * width)
  last = blocks[blocks.size - 1]
  prove every kind: Kind {
    counts.of(kind)[blocks.size - 1] + last.count(kind) == kinds.count_of(kind)
  } by {
    count_within(last, blocks.size - 1, kinds, kind, width)
  }

  counts.push(last)
  blocks.push(Block.new())
}

pub fn Tags.remove(edit self, position: Int) {
  require 0 <= position < @size
  claim @kinds() == (old self).kinds().without(position)

  spec was = @kinds()
  spec now = removed(was, position)
  kind = @get(position)
  if @size % width == 0 {
    @blocks.pop()
    @counts.pop()
  }

  prove blocks_hold(@blocks, was) and counts_hold(@counts, was)
  @size -= 1

  first = position / width
  var carried = Kind.a
  if first + 1 < @blocks.size {
    spec adjustment = Adjustment { blocks: @blocks, start: first + 1, kind, step: -1 }
    prove every other: Kind {
      counts_fit(adjustment.applied(@counts.of(other), other), now, other)
    } by {
      adjusted_for_removal(@counts.of(other), @blocks, was, position, other)
    }

    @counts.adjust(@blocks, first + 1, kind, -1)
    carried = @blocks[first + 1].get(0)
    spec unshifted = @blocks
    block.shift_down(edit @blocks[first + 1..])
    prove every number in first + 1..@blocks.size { holds(@blocks[number], number, now) } by {
      prove holds(unshifted[number], number, was)
    }
  } else {
    proof counts_still_hold(@counts, was, now)
  }

  prove carried == padded(was, (first + 1) * width) and counts_hold(@counts, now)
  _ = @blocks[first].remove(position % width, carried)
  prove holds(@blocks[first], first, now)
  prove blocks_hold(@blocks, now)
  proof read_back(@blocks, now)
}

// Takes out the tags in `start..end`, and returns them. This and `paste` don't visit earlier
// blocks.
pub fn Tags.cut(edit self, start: Int, end: Int) -> Tags {
  require 0 <= start <= end <= @size
  spec was = (old self).kinds()
  claim result.kinds() == was[start..end] and @kinds() == was[..start] + was[end..]

  piece = @slice(start, end)
  later = @slice(end, @size)
  @truncate(start)
  @extend(later, 0, later.size)
  piece
}

pub fn Tags.paste(edit self, position: Int, piece: Tags) {
  require 0 <= position <= @size
  spec was = (old self).kinds()
  claim @kinds() == was[..position] + piece.kinds() + was[position..]

  later = @slice(position, @size)
  @truncate(position)
  @extend(piece, 0, piece.size)
  @extend(later, 0, later.size)
}

pub fn Tags.shrink_to_fit(edit self) {
  claim identical(self, old self)

  @blocks.shrink_to_fit()
  @counts.shrink_to_fit()
}

// Leaves out the nth tag of this kind unless `passed[n]` is true.
pub fn Tags.filtered(self, kind: Kind, passed: [Bool]) -> Tags {
  require passed.size == @count_before(kind, @size)
  claim result.kinds() == left_by_filter(@kinds(), kind, passed, @size)

  var kept = Tags.new(), start = 0
  for index, passes in passed {
    // The tags before `start` have been dealt with, and those of this kind since then all passed.
    invariant 0 <= start <= @size and @kinds()[..start].count_of(kind) <= index
    invariant every i in @kinds()[..start].count_of(kind)..index { passed[i] }
    invariant kept.kinds() == left_by_filter(@kinds(), kind, passed, start)

    if passes { continue }
    position = @position_from(start, kind, index)
    proof passing_tags_stay(@kinds(), kind, passed, start, position)
    kept.extend(self, start, position)
    start = position + 1
  }

  proof passing_tags_stay(@kinds(), kind, passed, start, @size)
  kept.extend(self, start, @size)
  kept
}

// Does what `position_of` does, for a tag at or after `start`. It steps through the blocks, because
// a search for each tag would make a filter take more than linear time.
inline fn Tags.position_from(self, start: Int, kind: Kind, index: Int) -> Int {
  proved require 0 <= start <= @size
  proved require @kinds()[..start].count_of(kind) <= index < @kinds().count_of(kind)
  claim start <= result < @size and @kinds()[result] == kind
  claim @kinds()[..result].count_of(kind) == index

  var number = start / width
  proof counts_grow(@kinds(), kind, number * width, start)
  while number + 1 < @counts.size and @counts.before(kind, number + 1) <= index {
    // The tag is in this block or a later one.
    invariant 0 <= number < @counts.size and @counts.of(kind)[number] <= index

    number += 1
  }

  @position_in_block(@blocks[number], number, kind, index - @counts.before(kind, number))
}

fn Tags.slice(self, start: Int, end: Int) -> Tags {
  require 0 <= start <= end <= @size
  claim result.kinds() == @kinds()[start..end]

  var tags = Tags.new()
  tags.extend(self, start, end)
  tags
}

// Adds a copy of the source's tags in `start..end`.
fn Tags.extend(edit self, source: Tags, start: Int, end: Int) {
  require 0 <= start <= end <= source.size
  claim @kinds() == (old self).kinds() + source.kinds()[start..end]

  var at = start
  while at < end {
    invariant start <= at <= end and @kinds() == (old self).kinds() + source.kinds()[start..at]

    // Go as far as the next edge of a block, on either side.
    offset = at % width
    count = min(end - at, width - max(offset, @size % width))
    @push_from(source.blocks[at / width], offset, offset + count)
    at += count
  }
}

// Adds a block's tags in `start..end`, which have to fit in the last block.
inline fn Tags.push_from(edit self, source: Block, start: Offset, end: Int) {
  proved require start < end <= width and @size % width + end - start <= width
  claim @kinds() == (old self).kinds() + source.kinds()[start..end]

  spec now = @kinds() + source.kinds()[start..end]
  proof counts_still_hold(@counts, @kinds(), now)
  @blocks[@size / width].copy_to_spare(@size % width, source, start, end)
  @size += end - start
  proof read_back(@blocks, now)
  add_block_if_full(edit @blocks, edit @counts, @size)
}

// Keeps the first `size` tags.
fn Tags.truncate(edit self, size: Size) {
  require size <= @size
  claim @kinds() == (old self).kinds()[..size]

  spec was = @kinds()
  spec now = was[..size]
  @size = size
  last = size / width
  @blocks.truncate(last + 1)
  @blocks[last].clear_from(size % width)
  while @counts.size > last + 1 { @counts.pop() }

  proof counts_still_hold(@counts, was, now)
  proof read_back(@blocks, now)
}
