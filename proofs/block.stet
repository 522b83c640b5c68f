part of block

proof fn one_more_bit(word: u64, offset: Offset) {
  require offset < width - 1
  claim (word & bits_below(offset + 1)).count_ones()
    == (word & bits_below(offset)).count_ones() + Int(has_bit(word, offset)) by bits
}

proof fn last_bit(word: u64) {
  claim word.count_ones()
    == (word & bits_below(width - 1)).count_ones() + Int(has_bit(word, width - 1)) by bits
}

proof fn ones_count_tags(block: Block, kind: Kind, offset: Offset) {
  decreases offset
  claim (block.matches(kind) & bits_below(offset)).count_ones()
    == block.kinds()[..offset].count_of(kind)

  if offset > 0 {
    ones_count_tags(block, kind, offset - 1)
    one_more_bit(block.matches(kind), offset - 1)
  }
}

proof fn ones_count_all_tags(block: Block, kind: Kind) {
  claim block.matches(kind).count_ones() == block.kinds().count_of(kind)

  ones_count_tags(block, kind, width - 1)
  last_bit(block.matches(kind))
}

proof fn bit_of_byte(word: u64, start: Offset, bit: Offset) {
  require start <= width - 8, bit < 8

  spec byte = (word >> start) & 0xff
  claim has_bit(word, start + bit) == has_bit(byte, bit) by bits
  claim ones_below(word, start + bit) == ones_below(word, start) + ones_below(byte, bit) by bits
}

// Like `ones_below`, but `end` may be the end of the word.
spec fn ones_up_to(word: u64, end: Int) -> Int {
  if 0 <= end < width { ones_below(word, end) } else { word.count_ones() }
}

proof fn one_more_byte(word: u64, start: Offset) {
  require start <= width - 8

  spec through = ones_below(word, start) + ((word >> start) & 0xff).count_ones()
  claim if start < width - 8 { ones_below(word, start + 8) == through } by bits
  claim if start == width - 8 { word.count_ones() == through } by bits
}

// The lowest change is the end of the run, and the others are the changes after that.
pub proof fn Block.lowest_change(self, offset: Offset) {
  spec changes = @changes_after(offset)

  require changes != 0

  spec end = changes.trailing_zeros()
  claim offset < end < width and (changes & (changes - 1)) == @changes_after(end) by bits
  claim @get(end) != @get(offset) and every i in offset..end { @get(i) == @get(offset) }

  alike_without_changes(self, offset, end - 1)
}

proof fn alike_without_changes(block: Block, first: Offset, last: Offset) {
  require every i in first + 1..=last { block.get(i) == block.get(i - 1) }
  decreases last
  claim every i in first..=last { block.get(i) == block.get(first) }

  if last > first { alike_without_changes(block, first, last - 1) }
}

pub proof fn Block.stored_one_way(self, other: Block) {
  require every offset in 0..width { @get(offset) == other.get(offset) }
  claim self == other
}
