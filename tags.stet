// A counted sequence of tags. Each block stores how many tags of each kind come before it, so
// turning a position into a lane index reads one block, however long the sequence is.
//
// The price is that an insert or a removal visits every later block. A tree would avoid that, but
// would slow every read, and the lanes have to move their later items in any case.

part proofs/tags

must only panic explicitly

import ./block { Block, Kind, width }

// `before` is indexed by kind.
data CountedBlock { tags: Block, before: [Size; 4] }

// The last block always has room, so every position up to and including `size` has a block. Its
// spare tags are all `:a`, so equal sequences have equal fields.
pub type Tags { blocks: List<CountedBlock>, pub readonly size: Size }
  tested claim all_hold(@blocks, kinds_in(@blocks, @size))

pub Tags is Equal

// The tags as a plain list, which is what the claims are about.
pub spec fn Tags.kinds(self) -> [Kind] {
  tested claim result.size == @size

  kinds_in(@blocks, @size)
}

pub fn Tags.new() -> Tags {
  tested claim result.size == 0

  Tags { blocks: [CountedBlock { tags: Block.new(), before: [0; 4] }], size: 0 }
}

pub fn Tags.get(self, position: Int) -> Kind {
  require 0 <= position < @size
  tested claim result == @kinds()[position]

  @blocks[position / width].tags.get(position % width)
}

pub fn Tags.count_before(self, kind: Kind, position: Int) -> Size {
  require 0 <= position <= @size
  tested claim result == @kinds()[..position].count_of(kind)

  block = @blocks[position / width]
  proof count_within(block, position / width, @kinds(), kind, position % width)
  block.before[Int(kind)] + block.tags.count_before(kind, position % width)
}

// Finds the tag of this kind that has `index` others before it.
pub fn Tags.position_of(self, kind: Kind, index: Int) -> Int {
  require 0 <= index < @count_before(kind, @size)
  tested claim 0 <= result < @size and @kinds()[result] == kind
  tested claim @kinds()[..result].count_of(kind) == index

  // The tag is in the last block that has at most `index` before it.
  var first = 0, candidates = @blocks.size
  while candidates > 1 {
    invariant first >= 0 and candidates >= 1 and first + candidates <= @blocks.size
    invariant @blocks[first].before[Int(kind)] <= index
    invariant index < @kinds()[..min((first + candidates) * width, @size)].count_of(kind)

    half = candidates / 2
    proof counts_grow(
      @kinds(),
      kind,
      (first + half) * width,
      min((first + candidates - half) * width, @size),
    )
    if @blocks[first + half].before[Int(kind)] <= index { first += half }
    candidates -= half
  }

  block = @blocks[first]
  spec used = min(width, @size - first * width)
  proof count_within(block, first, @kinds(), kind, used)
  proof counts_grow(block.tags.kinds(), kind, used, width)
  offset = block.tags.offset_of(kind, index - block.before[Int(kind)])
  proof found_within(block, first, @kinds(), kind, offset)
  first * width + offset
}

// Returns the position of the nearest earlier tag of this kind.
pub fn Tags.latest_before(self, kind: Kind, position: Int) -> Int? {
  require 0 <= position <= @size
  tested claim if result is some(found) { 0 <= found < position and @kinds()[found] == kind }
  tested claim every i in 0..position {
    if i > (result else -1) { @kinds()[i] != kind }
  }

  // Unless the kind is rare, it's in the same block, which saves a search.
  block = @blocks[position / width]
  if block.tags.latest_before(kind, position % width) is some(offset) {
    return position / width * width + offset
  }

  count = block.before[Int(kind)]
  spec start = position / width * width
  prove every i in start..position { @kinds()[i] != kind }

  proof counts_grow(@kinds(), kind, start, @size)
  if count == 0 {
    proof none_between(@kinds(), kind, 0, start)
    return none
  }

  found = @position_of(kind, count - 1)
  proof none_between(@kinds(), kind, found + 1, start)
  found
}

// Returns the first position after `start` whose tag differs from it, or else the size.
pub fn Tags.run_end(self, start: Int) -> Int {
  require 0 <= start < @size
  tested claim start < result <= @size
  tested claim every i in start..result { @kinds()[i] == @kinds()[start] }
  tested claim result == @size or @kinds()[result] != @kinds()[start]

  kind = @get(start)
  var offset = start % width
  for number in start / width..@blocks.size {
    invariant 0 <= offset < width and number * width + offset == max(start, number * width)
    invariant every i in start..number * width { padded(@kinds(), i) == kind }

    prove every i in number * width..(number + 1) * width {
      padded(@kinds(), i) == @blocks[number].tags.get(i - number * width)
    }

    // A difference among the spare tags is at the size exactly, since they're all alike.
    if @blocks[number].tags.next_other(kind, offset) is some(end) { return number * width + end }
    offset = 0
  }

  @size
}

pub fn Tags.insert(edit self, position: Int, kind: Kind) {
  require 0 <= position <= @size
  tested claim @kinds() == (old self).kinds()[..position] + [kind] + (old self).kinds()[position..]

  spec was = @kinds()
  spec now = inserted(was, position, kind)
  first = position / width
  var carried = @blocks[first].tags.insert(position % width, kind)
  prove now[..first * width] == was[..first * width]
  prove holds(@blocks[first], first, now)
  proof earlier_blocks_hold(@blocks[..first], was, now)
  for number in first + 1..@blocks.size {
    // Earlier blocks hold the new sequence, and the rest still hold the old one.
    invariant every n in 0..number { holds(@blocks[n], n, now) }
    invariant every n in number..@blocks.size { holds(@blocks[n], n, was) }
    invariant carried == padded(was, number * width - 1)

    proof counts_after_insert(was, position, kind, number * width)
    edit block = @blocks[number]
    block.before[Int(kind)] += 1
    block.before[Int(carried)] -= 1
    carried = block.tags.insert(0, carried)
    prove holds(block, number, now)
  }

  @size += 1
  if @size % width == 0 {
    last = @blocks[@blocks.size - 1]
    prove every other: Kind { last.count_through(other) == now.count_of(other) } by {
      count_within(last, @blocks.size - 1, now, other, width)
    }

    @blocks.push(last.empty_successor())
  }

  proof read_back(@blocks, now)
}

pub fn Tags.remove(edit self, position: Int) {
  require 0 <= position < @size
  tested claim @kinds() == (old self).kinds().without(position)

  spec was = @kinds()
  spec now = removed(was, position)
  kind = @get(position)
  if @size % width == 0 { @blocks.pop() }
  @size -= 1

  first = position / width
  var carried = Kind.a
  for number in reverse first + 1..@blocks.size {
    // Later blocks hold the new sequence, and the rest still hold the old one.
    invariant every n in number..@blocks.size { holds(@blocks[n], n, now) }
    invariant every n in 0..number { holds(@blocks[n], n, was) }
    invariant @blocks.size == @size / width + 1
    invariant carried == padded(was, number * width)

    proof counts_after_removal(was, position, number * width)
    edit block = @blocks[number]
    carried = block.tags.remove(0, carried)
    block.before[Int(carried)] += 1
    block.before[Int(kind)] -= 1
    prove holds(block, number, now)
  }

  _ = @blocks[first].tags.remove(position % width, carried)
  prove now[..first * width] == was[..first * width]
  prove holds(@blocks[first], first, now)
  proof earlier_blocks_hold(@blocks[..first], was, now)
  proof read_back(@blocks, now)
}

fn CountedBlock.empty_successor(self) -> CountedBlock {
  proved require every kind: Kind { @count_through(kind) <= Size.largest() }

  before: [Size; 4] = [
    @count_through(:a),
    @count_through(:b),
    @count_through(:c),
    @count_through(:d),
  ]
  CountedBlock { tags: Block.new(), before }
}

// Counts the tags of this kind from the start of the sequence to the end of this block.
fn CountedBlock.count_through(self, kind: Kind) -> Int { @before[Int(kind)] + @tags.count(kind) }
