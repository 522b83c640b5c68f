// Sixty-four tags in two machine words, so that counting, searching and shifting them takes a few
// instructions.

part proofs/block

must only panic explicitly

// Names a lane. A tag is the Kind of one item.
pub type Kind = a | b | c | d

// Some of the four kinds. It's indexed by kind.
pub data KindSet { members: [Bool; 4] }

pub fn KindSet.all() -> KindSet { KindSet { members: [true; 4] } }

pub fn KindSet.has(self, kind: Kind) -> Bool { @members[Int(kind)] }

pub fn KindSet.without(self, kind: Kind) -> KindSet {
  var members = @members
  members[Int(kind)] = false
  KindSet { members }
}

// What a search is looking for. A KindSet could say either, but would make `batches()` half again
// as slow on long runs. The searches are `inline`, so each caller gets just its own case's code.
pub type Wanted = other_than(Kind) | among(KindSet)

pub fn Wanted.has(self, kind: Kind) -> Bool {
  match self {
    :other_than(unwanted) => kind != unwanted
    :among(kinds) => kinds.has(kind)
  }
}

pub const width = 64

pub type Offset = Int where 0 <= it < width

// Bit i of `low` and bit i of `high` are the two bits of tag i.
pub type Block { low: u64, high: u64 }

pub Block is Equal

// The tags as a plain list, which is what the claims are about.
pub spec fn Block.kinds(self) -> [Kind] {
  opaque

  claim result.size == width
  claim every offset in 0..width { result[offset] == @get(offset) }

  range_list(0, width).map(offset => @get(offset))
}

// A new block is all `:a`.
pub fn Block.new() -> Block {
  claim every offset in 0..width { result.get(offset) == :a }

  Block { low: 0, high: 0 }
}

pub fn Block.get(self, offset: Offset) -> Kind {
  if has_bit(@high, offset) {
    if has_bit(@low, offset) { :d } else { :c }
  } else {
    if has_bit(@low, offset) { :b } else { :a }
  }
}

// The first tag as a number, for vector code.
pub fn Block.first_code(self) -> u16 {
  claim result == Int(@get(0))

  u16((@low & 1) | ((@high & 1) << 1))
}

// Changes a tag that's still `:a`.
internal fn Block.set_spare(edit self, offset: Offset, kind: Kind) {
  proved require @get(offset) == :a
  claim every i in 0..width {
    @get(i) == if i == offset { kind } else { (old self).get(i) }
  }

  @low |= low_bit(kind) << offset
  @high |= high_bit(kind) << offset
}

// Copies the tags `start..end` of another block over ones that are still `:a`, from `offset` on.
internal fn Block.copy_to_spare(edit self, offset: Offset, source: Block, start: Offset, end: Int) {
  proved require start < end <= width and offset + end - start <= width
  proved require every i in offset..width { @get(i) == :a }
  claim every i in 0..width {
    @get(i)
      == if offset <= i < offset + end - start {
        source.get(start + i - offset)
      } else {
        (old self).get(i)
      }
  }

  @low |= bits_between(source.low, start, end - 1) <<% offset
  @high |= bits_between(source.high, start, end - 1) <<% offset
}

// Makes the tags from `offset` on spare.
pub fn Block.clear_from(edit self, offset: Offset) {
  claim every i in 0..width {
    @get(i) == if i < offset { (old self).get(i) } else { :a }
  }

  @low &= bits_below(offset)
  @high &= bits_below(offset)
}

// Moves the tags from `offset` on up by one, and returns the one that falls off the end.
pub fn Block.insert(edit self, offset: Offset, kind: Kind) -> Kind {
  claim result == (old self).get(width - 1) and @get(offset) == kind
  claim every i in 0..width {
    if i < offset { @get(i) == (old self).get(i) }
  }

  claim every i in 1..width {
    if i > offset { @get(i) == (old self).get(i - 1) }
  }

  last = @get(width - 1)
  @low = with_bit_inserted(@low, offset, low_bit(kind))
  @high = with_bit_inserted(@high, offset, high_bit(kind))
  last
}

// Removes and returns the tag at `offset`. The later ones move down, and `last` fills the end.
pub fn Block.remove(edit self, offset: Offset, last: Kind) -> Kind {
  claim result == (old self).get(offset) and @get(width - 1) == last
  claim every i in 0..width {
    if i < offset { @get(i) == (old self).get(i) }
  }

  claim every i in 0..width - 1 {
    if i >= offset { @get(i) == (old self).get(i + 1) }
  }

  removed = @get(offset)
  @low = with_bit_removed(@low, offset, low_bit(last))
  @high = with_bit_removed(@high, offset, high_bit(last))
  removed
}

// Moves all these blocks' tags up by one. `carried` comes in at the start, and the last is lost.
pub simd fn shift_up(edit blocks: [Block], carried: Kind) {
  claim every number in 0..blocks.size {
    blocks[number].is_shifted_up(
      (old blocks)[number],
      if number == 0 { carried } else { (old blocks)[number - 1].get(width - 1) },
    )
  }

  var before = Block {
    low: low_bit(carried) << (width - 1),
    high: high_bit(carried) << (width - 1),
  }

  for edit block in blocks {
    was = block
    block = was.shifted_up(before)
    before = was
  }
}

// Moves all these blocks' tags down by one. The first is lost, and an `:a` fills the end.
pub simd fn shift_down(edit blocks: [Block]) {
  require blocks.size > 0
  claim every number in 0..blocks.size {
    blocks[number].is_shifted_down(
      (old blocks)[number],
      if number == blocks.size - 1 { :a } else { (old blocks)[number + 1].get(0) },
    )
  }

  last = blocks.size - 1
  for number in 0..last {
    blocks[number] = blocks[number].shifted_down(blocks[number + 1])
  }

  blocks[last] = blocks[last].shifted_down(Block.new())
}

inline fn Block.shifted_up(self, previous: Block) -> Block {
  claim result.is_shifted_up(self, previous.get(width - 1))

  Block {
    low: (@low <<% 1) | (previous.low >> (width - 1)),
    high: (@high <<% 1) | (previous.high >> (width - 1)),
  }
}

inline fn Block.shifted_down(self, next: Block) -> Block {
  claim result.is_shifted_down(self, next.get(0))

  Block {
    low: (@low >> 1) | (next.low <<% (width - 1)),
    high: (@high >> 1) | (next.high <<% (width - 1)),
  }
}

pub spec fn Block.is_shifted_up(self, was: Block, first: Kind) -> Bool {
  @get(0) == first and every i in 1..width { @get(i) == was.get(i - 1) }
}

pub spec fn Block.is_shifted_down(self, was: Block, last: Kind) -> Bool {
  @get(width - 1) == last and every i in 0..width - 1 { @get(i) == was.get(i + 1) }
}

pub fn Block.count(self, kind: Kind) -> Int {
  claim result == @kinds().count_of(kind)

  proof ones_count_all_tags(self, kind)
  @matches(kind).count_ones()
}

pub fn Block.count_before(self, kind: Kind, offset: Offset) -> Int {
  claim result == @kinds()[..offset].count_of(kind)

  proof ones_count_tags(self, kind, offset)
  ones_below(@matches(kind), offset)
}

// Finds the tag of this kind that has `index` others before it.
pub fn Block.offset_of(self, kind: Kind, index: Int) -> Offset {
  require 0 <= index < @count(kind)
  claim @get(result) == kind and @kinds()[..result].count_of(kind) == index

  offset = nth_set_bit(@matches(kind), index)
  proof ones_count_tags(self, kind, offset)
  offset
}

pub fn Block.latest_before(self, kind: Kind, offset: Offset) -> Offset? {
  claim if result is some(found) { found < offset and @get(found) == kind }
  claim every i in 0..width {
    if (result else -1) < i < offset { @get(i) != kind }
  }

  highest_bit_below(@matches(kind), offset)
}

// Finds the last tag of this kind.
pub fn Block.last(self, kind: Kind) -> Offset {
  require @count(kind) > 0
  claim @get(result) == kind and every i in result + 1..width { @get(i) != kind }

  width - 1 - @matches(kind).leading_zeros()
}

// Says how far before `offset` the nearest tag of this kind is, if that's at most 64. Those 64 tags
// begin in the previous block.
pub fn Block.distance_back(self, previous: Block, kind: Kind, offset: Offset) -> Int? {
  spec both = previous.kinds() + @kinds()
  claim if result is some(distance) {
    1 <= distance <= width and both[width + offset - distance] == kind
  }

  claim every i in offset..width + offset {
    if i > width + offset - (result else width + 1) { both[i] != kind }
  }

  window = bits_before(@matches(kind), previous.matches(kind), offset)
  width - try highest_bit(window)
}

// Finds the first tag at or after `offset` that's wanted.
pub inline fn Block.next_wanted(self, wanted: Wanted, offset: Offset) -> Offset? {
  claim if result is some(found) { found >= offset and wanted.has(@get(found)) }
  claim every i in 0..width {
    if offset <= i < (result else width) { not wanted.has(@get(i)) }
  }

  matching = match wanted {
    :other_than(kind) => ~@matches(kind)
    :among(kinds) => @matches_any(kinds)
  }

  later = matching & ~bits_below(offset)
  if later == 0 { none } else { later.trailing_zeros() }
}

// Has a bit set for each tag after `offset` that differs from the one before it.
pub fn Block.changes_after(self, offset: Offset) -> u64 {
  claim every i in 0..width {
    has_bit(result, i) == (i > offset and @get(i) != @get(i - 1))
  }

  ((@low ^ (@low <<% 1)) | (@high ^ (@high <<% 1))) & (~u64(1) <<% offset)
}

// Has a bit set for each tag of this kind.
fn Block.matches(self, kind: Kind) -> u64 {
  claim every i in 0..width { has_bit(result, i) == (@get(i) == kind) }

  // Subtracting 1 turns a 0 into all ones, which flips the word without a branch.
  (@low ^ (low_bit(kind) -% 1)) & (@high ^ (high_bit(kind) -% 1))
}

// Has a bit set for each tag that's of one of these kinds.
inline fn Block.matches_any(self, kinds: KindSet) -> u64 {
  claim every i in 0..width { has_bit(result, i) == kinds.has(@get(i)) }

  var matching = u64(0)
  for kind in Kind.all {
    if kinds.has(kind) { matching |= @matches(kind) }
  }

  matching
}

fn low_bit(kind: Kind) -> u64 { u64(Int(kind)) & 1 }

fn high_bit(kind: Kind) -> u64 { u64(Int(kind)) >> 1 }

fn has_bit(word: u64, offset: Offset) -> Bool { ((word >> offset) & 1) == 1 }

fn bits_below(offset: Offset) -> u64 { (u64(1) << offset) - 1 }

// Returns the bits from `first` through `last`, moved down to the start of the word.
fn bits_between(word: u64, first: Offset, last: Offset) -> u64 {
  (word & (~u64(0) >> (width - 1 - last))) >> first
}

// Entry `8 * byte + n` is the offset of the byte's set bit that has n others below it, if any.
type BitOffsets = [u8; 2048]
  where every entry in 0..2048 {
    it[entry] < 8
      and (entry % 8 >= u64(entry / 8).count_ones()
        or is_nth_set_bit(u64(entry / 8), entry % 8, it[entry]))
  }

const bit_offsets: BitOffsets = list_bit_offsets()

fn list_bit_offsets() -> [u8; 2048] {
  var offsets = [u8(0); 2048]
  for byte in 0..256 {
    for bit in 0..8 {
      if has_bit(u64(byte), bit) { offsets[8 * byte + ones_below(u64(byte), bit)] = u8(bit) }
    }
  }

  offsets
}

fn ones_below(word: u64, offset: Offset) -> Int { (word & bits_below(offset)).count_ones() }

fn is_nth_set_bit(word: u64, index: Int, offset: Offset) -> Bool {
  has_bit(word, offset) and ones_below(word, offset) == index
}

// Finds the set bit that has `index` others below it.
inline fn nth_set_bit(word: u64, index: Int) -> Offset {
  proved require 0 <= index < word.count_ones()
  claim is_nth_set_bit(word, index, result)

  start = byte_of_nth_set_bit(word, index)
  byte = (word >> start) & 0xff
  bit = bit_offsets[8 * Int(byte) + index - ones_below(word, start)]
  proof bit_of_byte(word, start, bit)
  start + bit
}

// Returns the offset at which that bit's byte starts. Each step chooses a value, since a branch
// couldn't be predicted.
inline fn byte_of_nth_set_bit(word: u64, index: Int) -> Offset {
  proved require 0 <= index < word.count_ones()
  claim result <= width - 8
  claim 0 <= index - ones_below(word, result) < ((word >> result) & 0xff).count_ones()

  var start = 0
  for round, step in [32, 16, 8] {
    invariant 0 <= start <= width - (width >> round)
    invariant ones_below(word, start) <= index < ones_up_to(word, start + (width >> round))

    start = if ones_below(word, start + step) <= index { start + step } else { start }
  }

  proof one_more_byte(word, start)
  start
}

// Returns the 64 bits before `offset`, which begin in the previous word.
fn bits_before(word: u64, previous: u64, offset: Offset) -> u64 {
  claim every i in 0..64 {
    has_bit(result, i)
      == if offset + i < width {
        has_bit(previous, offset + i)
      } else {
        has_bit(word, offset + i - width)
      }
  } by bits

  ((word <<% 1) <<% (width - 1 - offset)) | (previous >> offset)
}

fn highest_bit(word: u64) -> Offset? {
  claim if result is some(found) { has_bit(word, found) } by bits
  claim every i in 0..64 {
    if i > (result else -1) { not has_bit(word, i) }
  } by bits

  if word == 0 { none } else { width - 1 - word.leading_zeros() }
}

fn highest_bit_below(word: u64, offset: Offset) -> Offset? {
  claim if result is some(found) { found < offset and has_bit(word, found) } by bits
  claim every i in 0..64 {
    if (result else -1) < i < offset { not has_bit(word, i) }
  } by bits

  highest_bit(word & bits_below(offset))
}

fn with_bit_inserted(word: u64, offset: Offset, bit: u64) -> u64 {
  below = bits_below(offset)
  (word & below) | (bit <<% offset) | ((word & ~below) <<% 1)
}

fn with_bit_removed(word: u64, offset: Offset, last_bit: u64) -> u64 {
  below = bits_below(offset)
  (word & below) | ((word >> 1) & ~below) | (last_bit <<% (width - 1))
}
