// For each block of tags, how many of each kind come before it.
//
// Thirty-two blocks make a page, and thirty-two pages make a section. Only a section has full
// counts. Those of its pages and blocks start from the section's beginning, so they fit in 16 bits.
// One kind's counts for a page's blocks, or for a section's pages, are then a single cache line,
// which a few vector instructions can search.

part proofs/counts

import masks
import ./block { Block, Kind, width }

const slots = 32
const section_blocks = slots * slots

type Slot = Int where 0 <= it < slots

// Indexed by kind, and then by slot.
type Table = [[u16; slots]; 4]

// Fills the slots past the last block. It's above every count, so searches pass it over.
const unused: u16 = 0xffff

// `before` is indexed by kind, and `pages` repeats the first count in each of the section's pages.
data Section { before: [Size; 4], pages: Table }

// `size` is the number of blocks.
pub type Counts { pages: List<Table>, sections: List<Section>, pub readonly size: Size }
  tested claim is_laid_out(@pages, @sections, @size)

pub Counts is Equal

pub fn Counts.new() -> Counts { Counts { pages: [], sections: [], size: 0 } }

// Counts the tags of this kind before a block.
pub fn Counts.before(self, kind: Kind, number: Size) -> Int {
  @sections[number / section_blocks].before[Int(kind)]
    + @pages[number / slots][Int(kind)][number % slots]
}

// Finds the last block that has at most `index` tags of this kind before it. Returns its number,
// and how many fewer than `index` it has.
pub inline fn Counts.last_at_most(self, kind: Kind, index: Size) -> (Size, Int) {
  var first: Size = 0, candidates = @sections.size
  while candidates > 1 {
    half = candidates / 2

    // Choosing a value takes no branch. `if … { first += half }` would take an unpredictable one.
    first = if @sections[first + half].before[Int(kind)] <= index { first + half } else { first }
    candidates -= half
  }

  @last_in_section(kind, first, u16(index - @sections[first].before[Int(kind)]))
}

// Finds the last block before this one that has any tag of this kind.
pub inline fn Counts.last_with_any(self, kind: Kind, number: Size) -> Size? {
  in_section = @pages[number / slots][Int(kind)][number % slots]
  if in_section > 0 {
    return @last_in_section(kind, number / section_blocks, in_section - 1).0
  }

  count = @sections[number / section_blocks].before[Int(kind)]
  if count == 0 { none } else { @last_at_most(kind, count - 1).0 }
}

// Does the work of `last_at_most` within one section. `limit` counts from the section's start.
inline fn Counts.last_in_section(self, kind: Kind, section: Size, limit: u16) -> (Size, Int) {
  page = section * slots + last_slot_at_most(@sections[section].pages[Int(kind)], limit)
  row = @pages[page][Int(kind)]
  slot = last_slot_at_most(row, limit)
  (page * slots + slot, Int(limit) - row[slot])
}

inline fn last_slot_at_most(row: [u16; slots], limit: u16) -> Slot {
  masks.bitmask_x32(slot => row[slot] <= limit).count_ones() - 1
}

// Adds a block, given how many tags of each kind come before it.
pub fn Counts.push(edit self, before: [Size; 4]) {
  number = @size
  if number % slots == 0 { @pages.push([[unused; slots]; 4]) }
  if number % section_blocks == 0 {
    @sections.push(Section { before, pages: [[unused; slots]; 4] })
  }

  edit section = @sections[number / section_blocks]
  for kind in 0..4 {
    count = u16(before[kind] - section.before[kind])
    @pages[number / slots][kind][number % slots] = count
    if number % slots == 0 { section.pages[kind][number / slots % slots] = count }
  }

  @size += 1
}

pub fn Counts.pop(edit self) {
  require @size > 0

  @size -= 1
  number = @size
  if number % section_blocks == 0 {
    @sections.pop()
    @pages.pop()
  } else if number % slots == 0 {
    for edit row in @sections[number / section_blocks].pages {
      row[number / slots % slots] = unused
    }

    @pages.pop()
  } else {
    for edit row in @pages[number / slots] { row[number % slots] = unused }
  }
}

// Updates the blocks from `start` on, for a tag that's been inserted before them (`step` is 1) or
// is about to be removed (`step` is -1). Either way, each block's first tag is the one that crosses
// its edge.
pub simd fn Counts.adjust(edit self, blocks: [Block], start: Size, kind: Kind, step: Int) {
  var entering = kind
  for page in start / slots..@pages.size {
    edit section = @sections[page / slots]
    if page % slots == 0 and page * slots >= start {
      entering = blocks[page * slots].get(0)
      section.before[Int(kind)] += step
      section.before[Int(entering)] -= step
    }

    var leaving = [u16(Int(entering)); slots]
    page_blocks = blocks[page * slots..]
    if page * slots >= start and page_blocks.size >= slots {
      for slot in 0..slots { leaving[slot] = page_blocks[slot].first_code() }
    } else {
      for slot in max(start - page * slots, 0)..min(page_blocks.size, slots) {
        leaving[slot] = page_blocks[slot].first_code()
      }
    }

    for other, edit row in @pages[page] {
      adjust_row(edit row, leaving, u16(other), u16(Int(entering)), u16.wrap(step))
      section.pages[other][page % slots] = row[0]
    }
  }
}

inline fn adjust_row(
  edit row: [u16; slots],
  leaving: [u16; slots],
  code: u16,
  entering: u16,
  step: u16,
) {
  gained = if entering == code { step } else { 0 }
  var counts = row
  for slot in 0..slots {
    counts[slot] = counts[slot] +% gained -% if leaving[slot] == code { step } else { 0 }
  }

  row = counts
}
