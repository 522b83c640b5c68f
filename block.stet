// Sixty-four tags in two machine words, so that counting, searching and shifting them takes a few
// instructions.

part proofs/block

must only panic explicitly

// Names a lane. A tag is the Kind of one item.
pub type Kind = a | b | c | d

pub const width = 64

pub type Offset = Int where 0 <= it < width

// Bit i of `low` and bit i of `high` are the two bits of tag i.
pub type Block { low: u64, high: u64 }

pub Block is Equal

// The tags as a plain list, which is what the claims are about.
pub spec fn Block.kinds(self) -> [Kind] {
  opaque

  tested claim result.size == width
  tested claim every offset in 0..width { result[offset] == @get(offset) }

  range_list(0, width).map(offset => @get(offset))
}

// A new block is all `:a`.
pub fn Block.new() -> Block {
  tested claim every offset in 0..width { result.get(offset) == :a }

  Block { low: 0, high: 0 }
}

pub fn Block.get(self, offset: Offset) -> Kind {
  if has_bit(@high, offset) {
    if has_bit(@low, offset) { :d } else { :c }
  } else {
    if has_bit(@low, offset) { :b } else { :a }
  }
}

// The first tag as a number, for vector code.
pub fn Block.first_code(self) -> u16 { u16((@low & 1) | ((@high & 1) << 1)) }

// Changes a tag that's still `:a`.
pub fn Block.set_spare(edit self, offset: Offset, kind: Kind) {
  proved require @get(offset) == :a
  tested claim every i in 0..width {
    @get(i) == if i == offset { kind } else { (old self).get(i) }
  }

  @low |= low_bit(kind) << offset
  @high |= high_bit(kind) << offset
}

// Moves the tags from `offset` on up by one, and returns the one that falls off the end.
pub fn Block.insert(edit self, offset: Offset, kind: Kind) -> Kind {
  tested claim result == (old self).get(width - 1) and @get(offset) == kind
  tested claim every i in 0..width {
    if i < offset { @get(i) == (old self).get(i) }
  }

  tested claim every i in 1..width {
    if i > offset { @get(i) == (old self).get(i - 1) }
  }

  last = @get(width - 1)
  @low = with_bit_inserted(@low, offset, low_bit(kind))
  @high = with_bit_inserted(@high, offset, high_bit(kind))
  last
}

// Removes and returns the tag at `offset`. The later ones move down, and `last` fills the end.
pub fn Block.remove(edit self, offset: Offset, last: Kind) -> Kind {
  tested claim result == (old self).get(offset) and @get(width - 1) == last
  tested claim every i in 0..width {
    if i < offset { @get(i) == (old self).get(i) }
  }

  tested claim every i in 0..width - 1 {
    if i >= offset { @get(i) == (old self).get(i + 1) }
  }

  removed = @get(offset)
  @low = with_bit_removed(@low, offset, low_bit(last))
  @high = with_bit_removed(@high, offset, high_bit(last))
  removed
}

// Moves all these blocks' tags up by one. `carried` comes in at the start, and the last is lost.
pub simd fn shift_up(edit blocks: [Block], carried: Kind) {
  var before = Block {
    low: low_bit(carried) << (width - 1),
    high: high_bit(carried) << (width - 1),
  }

  for edit block in blocks {
    was = block
    block = Block {
      low: (was.low <<% 1) | (before.low >> (width - 1)),
      high: (was.high <<% 1) | (before.high >> (width - 1)),
    }

    before = was
  }
}

// Moves all these blocks' tags down by one. The first is lost, and an `:a` fills the end.
pub simd fn shift_down(edit blocks: [Block]) {
  require blocks.size > 0

  last = blocks.size - 1
  for number in 0..last {
    block = blocks[number]
    next = blocks[number + 1]
    blocks[number] = Block {
      low: (block.low >> 1) | (next.low <<% (width - 1)),
      high: (block.high >> 1) | (next.high <<% (width - 1)),
    }
  }

  blocks[last] = Block { low: blocks[last].low >> 1, high: blocks[last].high >> 1 }
}

pub fn Block.count(self, kind: Kind) -> Int {
  tested claim result == @kinds().count_of(kind)

  proof ones_count_all_tags(self, kind)
  @matches(kind).count_ones()
}

pub fn Block.count_before(self, kind: Kind, offset: Offset) -> Int {
  tested claim result == @kinds()[..offset].count_of(kind)

  proof ones_count_tags(self, kind, offset)
  (@matches(kind) & bits_below(offset)).count_ones()
}

// Finds the tag of this kind that has `index` others before it.
pub fn Block.offset_of(self, kind: Kind, index: Int) -> Offset {
  require 0 <= index < @count(kind)
  tested claim @get(result) == kind and @kinds()[..result].count_of(kind) == index

  // Three steps find the byte. Each chooses a value, since a branch couldn't be predicted.
  var start = 0
  for step in [32, 16, 8] {
    start = if @count_before(kind, start + step) <= index { start + step } else { start }
  }

  byte = Int((@matches(kind) >> start) & 0xff)
  start + nth_set_bit[8 * byte + index - @count_before(kind, start)]
}

pub fn Block.latest_before(self, kind: Kind, offset: Offset) -> Offset? {
  tested claim if result is some(found) { found < offset and @get(found) == kind }
  tested claim every i in 0..width {
    if (result else -1) < i < offset { @get(i) != kind }
  }

  highest_bit_below(@matches(kind), offset)
}

// Finds the last tag of this kind.
pub fn Block.last(self, kind: Kind) -> Offset {
  require @count(kind) > 0
  tested claim @get(result) == kind and every i in result + 1..width { @get(i) != kind }

  width - 1 - @matches(kind).leading_zeros()
}

// Says how far before `offset` the nearest tag of this kind is, if that's at most 64. Those 64 tags
// begin in the previous block.
pub fn Block.distance_back(self, previous: Block, kind: Kind, offset: Offset) -> Int? {
  spec both = previous.kinds() + @kinds()
  tested claim if result is some(distance) {
    1 <= distance <= width and both[width + offset - distance] == kind
  }

  tested claim every i in offset..width + offset {
    if i > width + offset - (result else width + 1) { both[i] != kind }
  }

  window = ((@matches(kind) <<% 1) <<% (width - 1 - offset)) | (previous.matches(kind) >> offset)
  if window == 0 { none } else { window.leading_zeros() + 1 }
}

// Finds the first tag at or after `offset` that isn't of this kind.
pub fn Block.next_other(self, kind: Kind, offset: Offset) -> Offset? {
  tested claim if result is some(found) { found >= offset and @get(found) != kind }
  tested claim every i in 0..width {
    if offset <= i < (result else width) { @get(i) == kind }
  }

  others = ~@matches(kind) & ~bits_below(offset)
  if others == 0 { none } else { others.trailing_zeros() }
}

// Has a bit set for each tag after `offset` that differs from the one before it.
pub fn Block.changes_after(self, offset: Offset) -> u64 {
  tested claim every i in 0..width {
    has_bit(result, i) == (i > offset and @get(i) != @get(i - 1))
  }

  ((@low ^ (@low <<% 1)) | (@high ^ (@high <<% 1))) & (~u64(1) <<% offset)
}

// Has a bit set for each tag of this kind.
fn Block.matches(self, kind: Kind) -> u64 {
  tested claim every i in 0..width { has_bit(result, i) == (@get(i) == kind) }

  // Subtracting 1 turns a 0 into all ones, which flips the word without a branch.
  (@low ^ (low_bit(kind) -% 1)) & (@high ^ (high_bit(kind) -% 1))
}

fn low_bit(kind: Kind) -> u64 { u64(Int(kind)) & 1 }

fn high_bit(kind: Kind) -> u64 { u64(Int(kind)) >> 1 }

fn has_bit(word: u64, offset: Offset) -> Bool { ((word >> offset) & 1) == 1 }

fn bits_below(offset: Offset) -> u64 { (u64(1) << offset) - 1 }

// Entry `8 * byte + n` is the offset of the byte's set bit that has n others below it, if any.
const nth_set_bit: [u8] =
  List.filled_by(256 * 8, entry => { u8(set_bits(u64(entry / 8)).get(entry % 8) else 0) })

fn set_bits(byte: u64) -> List<Int> { [0, 1, 2, 3, 4, 5, 6, 7].filter(bit => has_bit(byte, bit)) }

fn highest_bit_below(word: u64, offset: Offset) -> Offset? {
  tested claim if result is some(found) { found < offset and has_bit(word, found) } by bits
  tested claim every i in 0..64 {
    if (result else -1) < i < offset { not has_bit(word, i) }
  } by bits

  earlier = word & bits_below(offset)
  if earlier == 0 { none } else { width - 1 - earlier.leading_zeros() }
}

fn with_bit_inserted(word: u64, offset: Offset, bit: u64) -> u64 {
  below = bits_below(offset)
  (word & below) | (bit <<% offset) | ((word & ~below) <<% 1)
}

fn with_bit_removed(word: u64, offset: Offset, last_bit: u64) -> u64 {
  below = bits_below(offset)
  (word & below) | ((word >> 1) & ~below) | (last_bit <<% (width - 1))
}
