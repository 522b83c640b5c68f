part of tags

spec fn kinds_in(blocks: [CountedBlock], size: Size) -> [Kind] {
  opaque

  claim result.size == size
  claim every i in 0..size { result[i] == tag_in(blocks, i) }

  range_list(0, size).map(i => tag_in(blocks, i))
}

spec fn tag_in(blocks: [CountedBlock], position: Int) -> Kind {
  if 0 <= position < blocks.size * width {
    blocks[position / width].tags.get(position % width)
  } else {
    :a
  }
}

// Reads a list as if spare tags followed it.
spec fn padded(kinds: [Kind], position: Int) -> Kind {
  if 0 <= position < kinds.size { kinds[position] } else { :a }
}

// Whether a block has the right tags and counts to be the one with this number.
spec fn holds(block: CountedBlock, number: Int, kinds: [Kind]) -> Bool {
  0 <= number * width <= kinds.size
    and (every offset in 0..width {
      block.tags.get(offset) == padded(kinds, number * width + offset)
    })
    and every kind: Kind {
      block.before[Int(kind)] == kinds[..number * width].count_of(kind)
    }
}

spec fn all_hold(blocks: [CountedBlock], kinds: [Kind]) -> Bool {
  blocks.size == kinds.size / width + 1
    and every number in 0..blocks.size { holds(blocks[number], number, kinds) }
}

spec fn inserted(kinds: [Kind], position: Int, kind: Kind) -> [Kind] {
  require 0 <= position <= kinds.size

  kinds[..position] + [kind] + kinds[position..]
}

spec fn removed(kinds: [Kind], position: Int) -> [Kind] {
  require 0 <= position < kinds.size

  kinds[..position] + kinds[position + 1..]
}

proof fn read_back(blocks: [CountedBlock], kinds: [Kind]) {
  require all_hold(blocks, kinds), kinds.size <= 1 << 56
  claim kinds_in(blocks, kinds.size) == kinds

  prove every i in 0..kinds.size { tag_in(blocks, i) == kinds[i] }
}

proof fn earlier_blocks_hold(blocks: [CountedBlock], was: [Kind], now: [Kind]) {
  require blocks.size * width <= min(was.size, now.size)
  require was[..blocks.size * width] == now[..blocks.size * width]
  require every n in 0..blocks.size { holds(blocks[n], n, was) }
  claim every n in 0..blocks.size { holds(blocks[n], n, now) }
}

proof fn count_within(block: CountedBlock, number: Int, kinds: [Kind], kind: Kind, offset: Int) {
  require holds(block, number, kinds), 0 <= offset <= width, number * width + offset <= kinds.size
  claim block.before[Int(kind)] + block.tags.kinds()[..offset].count_of(kind)
    == kinds[..number * width + offset].count_of(kind)
}

// A tag that a block finds isn't a spare one, so long as the sequence has enough of its kind.
proof fn found_within(block: CountedBlock, number: Int, kinds: [Kind], kind: Kind, offset: Int) {
  require holds(block, number, kinds), 0 <= offset < width, block.tags.get(offset) == kind

  spec index = block.before[Int(kind)] + block.tags.kinds()[..offset].count_of(kind)

  require index < kinds[..min((number + 1) * width, kinds.size)].count_of(kind)

  claim number * width + offset < kinds.size and kinds[number * width + offset] == kind
  claim kinds[..number * width + offset].count_of(kind) == index

  if number * width + offset >= kinds.size {
    count_within(block, number, kinds, kind, kinds.size - number * width)
  }
}

pub proof fn counts_grow(kinds: [Kind], kind: Kind, start: Int, end: Int) {
  require 0 <= start <= end <= kinds.size
  claim kinds[..start].count_of(kind) <= kinds[..end].count_of(kind)
}

proof fn none_between(kinds: [Kind], kind: Kind, start: Int, end: Int) {
  require 0 <= start <= end <= kinds.size
  require kinds[..start].count_of(kind) == kinds[..end].count_of(kind)
  claim every i in start..end { kinds[i] != kind }
}

proof fn counts_after_insert(kinds: [Kind], position: Int, kind: Kind, end: Int) {
  require 0 <= position < end <= kinds.size
  claim every other: Kind {
    inserted(kinds, position, kind)[..end].count_of(other)
      == kinds[..end].count_of(other) + Int(other == kind) - Int(other == kinds[end - 1])
  } by {
    prove inserted(kinds, position, kind)[..end]
      == kinds[..position] + [kind] + kinds[position..end - 1]
  }
}

proof fn counts_after_removal(kinds: [Kind], position: Int, end: Int) {
  require 0 <= position < end < kinds.size
  claim every other: Kind {
    removed(kinds, position)[..end].count_of(other)
      == kinds[..end].count_of(other) - Int(other == kinds[position]) + Int(other == kinds[end])
  } by {
    prove removed(kinds, position)[..end]
      == kinds[..position] + kinds[position + 1..end] + [kinds[end]]
  }
}
