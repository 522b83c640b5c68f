// A counted sequence of tags. Each block stores how many tags of each kind come before it, so
// turning a position into a lane index reads one block, however long the sequence is.
//
// The price is that an insert or a removal visits every later block. A tree would avoid that, but
// would slow every read, and the lanes have to move their later items in any case.

import ./block { Block, Kind, width }

// `before` is indexed by kind.
data CountedBlock { tags: Block, before: [Int; 4] }

// The last block always has room, so every position up to and including `size` has a block. Its
// spare tags are all `:a`, so equal sequences have equal fields.
pub type Tags { blocks: List<CountedBlock>, pub readonly size: Size }

pub Tags is Equal

pub fn Tags.new() -> Tags {
  Tags { blocks: [CountedBlock { tags: Block.new(), before: [0; 4] }], size: 0 }
}

pub fn Tags.get(self, position: Int) -> Kind {
  require 0 <= position < @size

  @blocks[position / width].tags.get(position % width)
}

pub fn Tags.count_before(self, kind: Kind, position: Int) -> Int {
  require 0 <= position <= @size

  block = @blocks[position / width]
  block.before[Int(kind)] + block.tags.count_before(kind, position % width)
}

// Finds the tag of this kind that has `index` others before it.
pub fn Tags.position_of(self, kind: Kind, index: Int) -> Int {
  require 0 <= index < @count_before(kind, @size)

  // The tag is in the last block that has at most `index` before it.
  var first = 0, candidates = @blocks.size
  while candidates > 1 {
    half = candidates / 2
    if @blocks[first + half].before[Int(kind)] <= index { first += half }
    candidates -= half
  }

  block = @blocks[first]
  first * width + block.tags.offset_of(kind, index - block.before[Int(kind)])
}

// Returns the position of the nearest earlier tag of this kind.
pub fn Tags.latest_before(self, kind: Kind, position: Int) -> Int? {
  require 0 <= position <= @size

  // Unless the kind is rare, it's in the same block, which saves a search.
  block = @blocks[position / width]
  if block.tags.latest_before(kind, position % width) is some(offset) {
    return position / width * width + offset
  }

  count = block.before[Int(kind)]
  if count == 0 { none } else { @position_of(kind, count - 1) }
}

// Returns the first position after `start` whose tag differs from it, or else the size.
pub fn Tags.run_end(self, start: Int) -> Int {
  require 0 <= start < @size

  kind = @get(start)
  var offset = start % width
  for number in start / width..@blocks.size {
    // A difference among the spare tags is at the size exactly, since they're all alike.
    if @blocks[number].tags.next_other(kind, offset) is some(end) { return number * width + end }
    offset = 0
  }

  @size
}

pub fn Tags.insert(edit self, position: Int, kind: Kind) {
  require 0 <= position <= @size

  first = position / width
  var carried = @blocks[first].tags.insert(position % width, kind)
  for edit block in @blocks[first + 1..] {
    block.before[Int(kind)] += 1
    block.before[Int(carried)] -= 1
    carried = block.tags.insert(0, carried)
  }

  @size += 1
  if @size % width == 0 { @blocks.push(@blocks[@blocks.size - 1].empty_successor()) }
}

pub fn Tags.remove(edit self, position: Int) {
  require 0 <= position < @size

  kind = @get(position)
  if @size % width == 0 { @blocks.pop() }
  @size -= 1

  first = position / width
  var carried = Kind.a
  for edit block in reverse @blocks[first + 1..] {
    carried = block.tags.remove(0, carried)
    block.before[Int(carried)] += 1
    block.before[Int(kind)] -= 1
  }

  _ = @blocks[first].tags.remove(position % width, carried)
}

fn CountedBlock.empty_successor(self) -> CountedBlock {
  before = [@count_through(:a), @count_through(:b), @count_through(:c), @count_through(:d)]
  CountedBlock { tags: Block.new(), before }
}

// Counts the tags of this kind from the start of the sequence to the end of this block.
fn CountedBlock.count_through(self, kind: Kind) -> Int { @before[Int(kind)] + @tags.count(kind) }
