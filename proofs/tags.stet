part of tags

spec fn kinds_in(blocks: [Block], size: Size) -> [Kind] {
  opaque

  claim result.size == size
  claim every i in 0..size { result[i] == tag_in(blocks, i) }

  range_list(0, size).map(i => tag_in(blocks, i))
}

spec fn tag_in(blocks: [Block], position: Int) -> Kind {
  if 0 <= position < blocks.size * width {
    blocks[position / width].get(position % width)
  } else {
    :a
  }
}

// Reads a list as if spare tags followed it.
spec fn padded(kinds: [Kind], position: Int) -> Kind {
  if 0 <= position < kinds.size { kinds[position] } else { :a }
}

// Whether the blocks have these tags, and the counts are theirs.
spec fn all_hold(blocks: [Block], counts: Counts, kinds: [Kind]) -> Bool {
  blocks.size == kinds.size / width + 1
    and counts.size == blocks.size
    and (every position in 0..blocks.size * width {
      tag_in(blocks, position) == padded(kinds, position)
    })
    and every number in 0..blocks.size {
      every kind: Kind {
        counts.before(kind, number) == kinds[..number * width].count_of(kind)
      }
    }
}
