part of block

proof fn one_more_bit(word: u64, offset: Offset) {
  require offset < width - 1
  claim (word & bits_below(offset + 1)).count_ones()
    == (word & bits_below(offset)).count_ones() + Int(has_bit(word, offset)) by bits
}

proof fn last_bit(word: u64) {
  claim word.count_ones()
    == (word & bits_below(width - 1)).count_ones() + Int(has_bit(word, width - 1)) by bits
}

proof fn ones_count_tags(block: Block, kind: Kind, offset: Offset) {
  decreases offset
  claim (block.matches(kind) & bits_below(offset)).count_ones()
    == block.kinds()[..offset].count_of(kind)

  if offset > 0 {
    ones_count_tags(block, kind, offset - 1)
    one_more_bit(block.matches(kind), offset - 1)
  }
}

proof fn ones_count_all_tags(block: Block, kind: Kind) {
  claim block.matches(kind).count_ones() == block.kinds().count_of(kind)

  ones_count_tags(block, kind, width - 1)
  last_bit(block.matches(kind))
}
