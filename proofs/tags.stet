part of tags

spec fn kinds_in(blocks: [Block], size: Size) -> [Kind] {
  opaque

  claim result.size == size
  claim every i in 0..size { result[i] == tag_in(blocks, i) }

  range_list(0, size).map(i => tag_in(blocks, i))
}

spec fn tag_in(blocks: [Block], position: Int) -> Kind {
  if 0 <= position < blocks.size * width {
    blocks[position / width].get(position % width)
  } else {
    :a
  }
}

// Reads a list as if spare tags followed it.
spec fn padded(kinds: [Kind], position: Int) -> Kind {
  if 0 <= position < kinds.size { kinds[position] } else { :a }
}

// Whether a block has the right tags to be the one with this number.
spec fn holds(block: Block, number: Int, kinds: [Kind]) -> Bool {
  every offset in 0..width { block.get(offset) == padded(kinds, number * width + offset) }
}

spec fn blocks_hold(blocks: [Block], kinds: [Kind]) -> Bool {
  every number in 0..blocks.size { holds(blocks[number], number, kinds) }
}

// Whether each of these is the number of tags of this kind before its block.
spec fn are_counts(counts: [Int], kinds: [Kind], kind: Kind) -> Bool {
  (counts.size - 1) * width <= kinds.size
    and every number in 0..counts.size { counts[number] == kinds[..number * width].count_of(kind) }
}

spec fn counts_hold(counts: Counts, kinds: [Kind]) -> Bool {
  every kind: Kind { are_counts(counts.of(kind), kinds, kind) }
}

spec fn all_hold(blocks: [Block], counts: Counts, kinds: [Kind]) -> Bool {
  blocks.size == kinds.size / width + 1
    and counts.size == blocks.size
    and blocks_hold(blocks, kinds)
    and counts_hold(counts, kinds)
}

spec fn inserted(kinds: [Kind], position: Int, kind: Kind) -> [Kind] {
  require 0 <= position <= kinds.size

  kinds[..position] + [kind] + kinds[position..]
}

spec fn removed(kinds: [Kind], position: Int) -> [Kind] {
  require 0 <= position < kinds.size

  kinds[..position] + kinds[position + 1..]
}

proof fn read_back(blocks: [Block], kinds: [Kind]) {
  require blocks_hold(blocks, kinds), kinds.size <= min(blocks.size * width, 1 << 56)
  claim kinds_in(blocks, kinds.size) == kinds
}

proof fn count_within(block: Block, number: Int, kinds: [Kind], kind: Kind, offset: Int) {
  require holds(block, number, kinds), number >= 0
  require 0 <= offset <= width, number * width + offset <= kinds.size
  claim kinds[..number * width].count_of(kind) + block.kinds()[..offset].count_of(kind)
    == kinds[..number * width + offset].count_of(kind)
}

// A tag that a block finds isn't a spare one, so long as the sequence has enough of its kind.
proof fn found_within(block: Block, number: Int, kinds: [Kind], kind: Kind, offset: Int) {
  require holds(block, number, kinds), 0 <= number * width <= kinds.size
  require 0 <= offset < width, block.get(offset) == kind

  spec index = kinds[..number * width].count_of(kind) + block.kinds()[..offset].count_of(kind)

  require index < kinds.count_of(kind)

  claim number * width + offset < kinds.size and kinds[number * width + offset] == kind
  claim kinds[..number * width + offset].count_of(kind) == index

  if number * width + offset >= kinds.size {
    count_within(block, number, kinds, kind, kinds.size - number * width)
  }
}

pub proof fn counts_grow(kinds: [Kind], kind: Kind, start: Int, end: Int) {
  require 0 <= start <= end <= kinds.size
  claim 0 <= kinds[..end].count_of(kind) - kinds[..start].count_of(kind) <= end - start
}

proof fn counts_rise(counts: [Int], kinds: [Kind], kind: Kind) {
  require counts.size > 0, are_counts(counts, kinds, kind)
  claim rises_by_blocks(counts)
}

proof fn none_between(kinds: [Kind], kind: Kind, start: Int, end: Int) {
  require 0 <= start <= end <= kinds.size
  require kinds[..start].count_of(kind) == kinds[..end].count_of(kind)
  claim every i in start..end { kinds[i] != kind }
}

proof fn counts_after_insert(kinds: [Kind], position: Int, kind: Kind, end: Int) {
  require 0 <= position < end <= kinds.size
  claim every other: Kind {
    inserted(kinds, position, kind)[..end].count_of(other)
      == kinds[..end].count_of(other) + Int(other == kind) - Int(other == kinds[end - 1])
  } by {
    prove inserted(kinds, position, kind)[..end]
      == kinds[..position] + [kind] + kinds[position..end - 1]
  }
}

proof fn counts_after_removal(kinds: [Kind], position: Int, end: Int) {
  require 0 <= position < end < kinds.size
  claim every other: Kind {
    removed(kinds, position)[..end].count_of(other)
      == kinds[..end].count_of(other) - Int(other == kinds[position]) + Int(other == kinds[end])
  } by {
    prove removed(kinds, position)[..end]
      == kinds[..position] + kinds[position + 1..end] + [kinds[end]]
  }
}

// `blocks` already have the new tags.
proof fn adjusted_for_insert(
  counts: [Int],
  blocks: [Block],
  was: [Kind],
  position: Int,
  kind: Kind,
  other: Kind,
) {
  require 0 <= position <= was.size, counts.size == blocks.size > 0, are_counts(counts, was, other)

  spec now = inserted(was, position, kind)

  require blocks_hold(blocks, now)

  spec adjusted =
    Adjustment { blocks, start: position / width + 1, kind, step: 1 }.applied(counts, other)
  claim are_counts(adjusted, now, other) and rises_by_blocks(adjusted)

  prove every number in 0..counts.size {
    adjusted[number] == now[..number * width].count_of(other)
  } by {
    if number * width > position {
      prove blocks[number].get(0) == was[number * width - 1]
      counts_after_insert(was, position, kind, number * width)
    } else {
      prove now[..number * width] == was[..number * width]
    }
  }

  counts_rise(adjusted, now, other)
}

// `blocks` still have the old tags.
proof fn adjusted_for_removal(
  counts: [Int],
  blocks: [Block],
  was: [Kind],
  position: Int,
  other: Kind,
) {
  require 0 <= position < was.size, counts.size == blocks.size > 0, are_counts(counts, was, other)
  require (counts.size - 1) * width < was.size, blocks_hold(blocks, was)

  spec now = removed(was, position)
  spec adjusted = Adjustment {
    blocks,
    start: position / width + 1,
    kind: was[position],
    step: -1,
  }.applied(counts, other)

  claim are_counts(adjusted, now, other) and rises_by_blocks(adjusted)

  prove every number in 0..counts.size {
    adjusted[number] == now[..number * width].count_of(other)
  } by {
    if number * width > position {
      prove blocks[number].get(0) == was[number * width]
      counts_after_removal(was, position, number * width)
    }
  }

  counts_rise(adjusted, now, other)
}

// Counts only depend on the tags before the last block.
proof fn counts_still_hold(counts: Counts, was: [Kind], now: [Kind]) {
  spec end = (counts.size - 1) * width

  require counts_hold(counts, was), end <= min(was.size, now.size), was[..end] == now[..end]

  claim counts_hold(counts, now)
}

spec fn counts_fit(counts: [Int], kinds: [Kind], kind: Kind) -> Bool {
  are_counts(counts, kinds, kind) and rises_by_blocks(counts)
}

// The tags decide every field, so no trace is left of the edits that made them.
pub proof fn Tags.stored_one_way(self, other: Tags) {
  require @kinds() == other.kinds()
  claim self == other

  prove every number in 0..@blocks.size { @blocks[number] == other.blocks[number] } by {
    @blocks[number].stored_one_way(other.blocks[number])
  }

  @counts.stored_one_way(other.counts)
}

// Whether a filter keeps the tag at a position, given its answers for each tag of one kind.
pub spec fn stays(kinds: [Kind], kind: Kind, passed: [Bool], position: Int) -> Bool {
  require 0 <= position < kinds.size

  kinds[position] != kind or passed.get(kinds[..position].count_of(kind)) == true
}

// The tags before `end` that a filter keeps.
pub spec fn left_by_filter(kinds: [Kind], kind: Kind, passed: [Bool], end: Int) -> [Kind] {
  require 0 <= end <= kinds.size
  decreases end

  if end == 0 { return [] }
  earlier = left_by_filter(kinds, kind, passed, end - 1)
  if stays(kinds, kind, passed, end - 1) { earlier + [kinds[end - 1]] } else { earlier }
}

pub proof fn passing_tags_stay(kinds: [Kind], kind: Kind, passed: [Bool], start: Int, end: Int) {
  require 0 <= start <= end <= kinds.size, kinds[..end].count_of(kind) <= passed.size
  require every i in kinds[..start].count_of(kind)..kinds[..end].count_of(kind) { passed[i] }
  decreases end
  claim left_by_filter(kinds, kind, passed, end)
    == left_by_filter(kinds, kind, passed, start) + kinds[start..end]

  if end > start { passing_tags_stay(kinds, kind, passed, start, end - 1) }
}
