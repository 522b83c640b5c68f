// A counted sequence of tags. It stores how many tags of each kind come before each block, so
// turning a position into a lane index takes no search, however long the sequence is.
//
// The price is that an insert or a removal visits every later block. A tree would avoid that, but
// would slow every read, and the lanes have to move their later items in any case.

part proofs/tags

import ./block { Block, Kind, width }
import ./counts { Counts }

// The last block always has room, so every position up to and including `size` has a block. Its
// spare tags are all `:a`, so equal sequences have equal fields.
pub type Tags { blocks: List<Block>, counts: Counts, pub readonly size: Size }
  tested claim all_hold(@blocks, @counts, kinds_in(@blocks, @size))

pub Tags is Equal

// The tags as a plain list, which is what the claims are about.
pub spec fn Tags.kinds(self) -> [Kind] {
  tested claim result.size == @size

  kinds_in(@blocks, @size)
}

pub fn Tags.new() -> Tags {
  tested claim result.size == 0

  var counts = Counts.new()
  counts.push([0; 4])
  Tags { blocks: [Block.new()], counts, size: 0 }
}

pub fn Tags.get(self, position: Int) -> Kind {
  require 0 <= position < @size
  tested claim result == @kinds()[position]

  @blocks[position / width].get(position % width)
}

pub fn Tags.count_before(self, kind: Kind, position: Int) -> Size {
  require 0 <= position <= @size
  tested claim result == @kinds()[..position].count_of(kind)

  number = position / width
  @counts.before(kind, number) + @blocks[number].count_before(kind, position % width)
}

// Finds the tag of this kind that has `index` others before it.
pub inline fn Tags.position_of(self, kind: Kind, index: Int) -> Int {
  proved require 0 <= index < @kinds().count_of(kind)
  tested claim 0 <= result < @size and @kinds()[result] == kind
  tested claim @kinds()[..result].count_of(kind) == index

  (number, in_block) = @counts.last_at_most(kind, index)
  number * width + @blocks[number].offset_of(kind, in_block)
}

// Returns the position of the nearest earlier tag of this kind.
pub inline fn Tags.latest_before(self, kind: Kind, position: Int) -> Int? {
  require 0 <= position <= @size
  tested claim if result is some(found) { 0 <= found < position and @kinds()[found] == kind }
  tested claim every i in 0..position {
    if i > (result else -1) { @kinds()[i] != kind }
  }

  number = position / width
  block = @blocks[number]
  if number == 0 { return block.latest_before(kind, position) }

  // Unless the kind is rare, it's among the last 64 tags, which saves a search.
  if block.distance_back(@blocks[number - 1], kind, position % width) is some(distance) {
    return position - distance
  }

  found = try @counts.last_with_any(kind, number)
  found * width + @blocks[found].last(kind)
}

// Does what `run_end` does, for a caller that walks the runs in order. `known_ends` starts at 0,
// and then remembers where the block's other runs end, so that most calls needn't read a tag.
pub inline fn Tags.next_run_end(self, start: Int, edit known_ends: u64) -> Int {
  require 0 <= start < @size
  proved require @are_known_ends(known_ends, start)
  tested claim result == @run_end(start) and @are_known_ends(known_ends, result)

  if known_ends != 0 {
    end = start / width * width + known_ends.trailing_zeros()
    known_ends &= known_ends - 1
    return end
  }

  end = @run_end(start)
  known_ends = @blocks[end / width].changes_after(end % width)
  end
}

pub spec fn Tags.are_known_ends(self, known_ends: u64, start: Int) -> Bool {
  require 0 <= start <= @size

  known_ends == 0 or known_ends == @blocks[start / width].changes_after(start % width)
}

// Returns the first position after `start` whose tag differs from it, or else the size.
pub fn Tags.run_end(self, start: Int) -> Int {
  require 0 <= start < @size
  tested claim start < result <= @size
  tested claim every i in start..result { @kinds()[i] == @kinds()[start] }
  tested claim result == @size or @kinds()[result] != @kinds()[start]

  kind = @get(start)
  var offset = start % width
  for number in start / width..@blocks.size {
    // A difference among the spare tags is at the size exactly, since they're all alike.
    if @blocks[number].next_other(kind, offset) is some(end) { return number * width + end }
    offset = 0
  }

  @size
}

pub fn Tags.insert(edit self, position: Int, kind: Kind) {
  require 0 <= position <= @size
  tested claim @kinds() == (old self).kinds()[..position] + [kind] + (old self).kinds()[position..]

  first = position / width
  carried = @blocks[first].insert(position % width, kind)
  if first + 1 < @blocks.size {
    block.shift_up(edit @blocks[first + 1..], carried)
    @counts.adjust(@blocks, first + 1, kind, 1)
  }

  @size += 1
  if @size % width == 0 { add_block(edit @blocks, edit @counts) }
}

// Does what an insert at the end does, but has nothing to shift.
pub fn Tags.push(edit self, kind: Kind) {
  tested claim @kinds() == (old self).kinds() + [kind]

  @blocks[@size / width].set_spare(@size % width, kind)
  @size += 1
  if @size % width == 0 { add_block(edit @blocks, edit @counts) }
}

// Adds an empty block after a full one.
fn add_block(edit blocks: List<Block>, edit counts: Counts) {
  last = blocks.size - 1
  var before: [Size; 4] = [0; 4]
  for kind in Kind.all {
    before[Int(kind)] = counts.before(kind, last) + blocks[last].count(kind)
  }

  counts.push(before)
  blocks.push(Block.new())
}

pub fn Tags.remove(edit self, position: Int) {
  require 0 <= position < @size
  tested claim @kinds() == (old self).kinds().without(position)

  kind = @get(position)
  if @size % width == 0 {
    @blocks.pop()
    @counts.pop()
  }

  @size -= 1

  first = position / width
  var carried = Kind.a
  if first + 1 < @blocks.size {
    @counts.adjust(@blocks, first + 1, kind, -1)
    carried = @blocks[first + 1].get(0)
    block.shift_down(edit @blocks[first + 1..])
  }

  _ = @blocks[first].remove(position % width, carried)
}
