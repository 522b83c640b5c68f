// For each block of tags, how many of each kind come before it.
//
// Thirty-two blocks make a page, and thirty-two pages make a section. Only a section has full
// counts. Those of its pages and blocks start from the section's beginning, so they fit in 16 bits.
// One kind's counts for a page's blocks, or for a section's pages, are then a single cache line,
// which a few vector instructions can search.

part proofs/counts

import masks
import ./block { Block, Kind, width }

const slots = 32
const section_blocks = slots * slots

type Slot = Int where 0 <= it < slots

// No list has more than 2^48 blocks. Unlike a Size, this leaves room to add to it without a guard.
type Count = Int where 0 <= it <= (1 << 48) * width

// Indexed by kind, and then by slot.
type Table = [[u16; slots]; 4]

// Fills the slots past the last block. It's above every count, so searches pass it over.
const unused: u16 = 0xffff

// `before` is indexed by kind, and `pages` repeats the first count in each of the section's pages.
data Section { before: [Count; 4], pages: Table }

// `size` is the number of blocks. The `where` takes the guards off each read.
pub type Counts { pages: List<Table>, sections: List<Section>, pub readonly size: Size }
  where size <= pages.size * slots and pages.size <= sections.size * slots
  claim is_laid_out(@pages, @sections, @size)
  claim every kind in 0..4 {
    rises_by_blocks(stored_counts(@pages, @sections, @size, kind))
  }

pub Counts is Equal

// One kind's counts as a plain list, which is what the claims are about.
pub spec fn Counts.of(self, kind: Kind) -> [Int] {
  claim result.size == @size and rises_by_blocks(result)

  stored_counts(@pages, @sections, @size, Int(kind))
}

// There's one block at first, with nothing before it.
pub fn Counts.new() -> Counts {
  claim result.size == 1

  table = table_starting_with([0; 4])
  Counts { pages: [table], sections: [Section { before: [0; 4], pages: table }], size: 1 }
}

// Counts the tags of this kind before a block.
internal fn Counts.before(self, kind: Kind, number: Size) -> Int {
  require number < @size
  claim result == @of(kind)[number]

  @sections[number / section_blocks].before[Int(kind)]
    + @pages[number / slots][Int(kind)][number % slots]
}

// Finds the last block that has at most `index` tags of this kind before it. Returns its number,
// and how many fewer than `index` it has.
internal inline fn Counts.last_at_most(self, kind: Kind, index: Size) -> (Size, Int) {
  proved require index < @of(kind)[@size - 1] + width
  claim is_last_at_most(@of(kind), index, result.0) and result.1 == index - @of(kind)[result.0]

  proof section_starts(self)
  var first: Size = 0, candidates = @sections.size
  while candidates > 1 {
    spec end = first + candidates

    // The block is in one of the sections `first..end`.
    invariant @of(kind)[first * section_blocks] <= index
    invariant end == @sections.size or index < @of(kind)[end * section_blocks]

    half = candidates / 2

    // Choosing a value takes no branch. `if … { first += half }` would take an unpredictable one.
    first = if @sections[first + half].before[Int(kind)] <= index { first + half } else { first }
    candidates -= half
  }

  @last_in_section(kind, first, u16(index - @sections[first].before[Int(kind)]))
}

// Finds the last block before this one that has any tag of this kind.
internal inline fn Counts.last_with_any(self, kind: Kind, number: Size) -> Size? {
  require number < @size
  claim (result is none) == (@of(kind)[number] == 0)
  claim if result is some(found) {
    found < number and @of(kind)[found] < @of(kind)[found + 1] == @of(kind)[number]
  }

  in_section = @pages[number / slots][Int(kind)][number % slots]
  if in_section > 0 {
    return @last_in_section(kind, number / section_blocks, in_section - 1).0
  }

  count = @sections[number / section_blocks].before[Int(kind)]
  if count == 0 { none } else { @last_at_most(kind, count - 1).0 }
}

// Does the work of `last_at_most` within one section. `limit` counts from the section's start.
inline fn Counts.last_in_section(self, kind: Kind, section: Size, limit: u16) -> (Size, Int) {
  proved require section < @sections.size
  spec index = @sections[section].before[Int(kind)] + limit
  proved require limit < unused or (section + 1) * section_blocks <= @size
  proved require section + 1 == @sections.size or index < @of(kind)[(section + 1) * section_blocks]
  claim is_last_at_most(@of(kind), index, result.0) and result.1 == index - @of(kind)[result.0]

  page = section * slots + last_slot_at_most(@sections[section].pages[Int(kind)], limit)
  row = @pages[page][Int(kind)]
  slot = last_slot_at_most(row, limit)
  (page * slots + slot, Int(limit) - row[slot])
}

inline fn last_slot_at_most(row: [u16; slots], limit: u16) -> Slot {
  proved require row[0] <= limit
  claim row[result] <= limit and (result == slots - 1 or limit < row[result + 1])

  masks.bitmask_x32(slot => row[slot] > limit).trailing_zeros() - 1
}

// Adds a block after `last`, which has the tags of the one that's last now.
internal fn Counts.push(edit self, last: Block) {
  proved require @size <= 1 << 48
  claim @size == old @size + 1
  claim every kind: Kind {
    @of(kind) == (old self).of(kind) + [(old self).of(kind)[old @size - 1] + last.count(kind)]
  }

  number = @size
  before = @counts_after(last)
  proof section_starts(self)
  if number % section_blocks == 0 {
    table = table_starting_with([0; 4])
    @sections.push(Section { before, pages: table })
    @pages.push(table)
  } else {
    edit section = @sections[number / section_blocks]
    counts = counts_since(section.before, before)
    if number % slots == 0 {
      set_slot(edit section.pages, number / slots % slots, counts)
      @pages.push(table_starting_with(counts))
    } else {
      set_slot(edit @pages[number / slots], number % slots, counts)
    }
  }

  @size += 1
  prove repeats_first_counts(@pages, @sections)
  prove is_laid_out(@pages, @sections, @size)
  prove every kind in 0..4 {
    stored_count(@pages, @sections, kind, number) == before[kind]
  }

  prove every kind in 0..4 {
    every n in 0..number {
      stored_count(@pages, @sections, kind, n) == stored_count(old @pages, old @sections, kind, n)
    }
  }
}

fn Counts.counts_after(self, last: Block) -> [Count; 4] {
  proved require @size <= 1 << 48
  claim every kind: Kind { result[Int(kind)] == @of(kind)[@size - 1] + last.count(kind) }

  [
    @before(:a, @size - 1) + last.count(:a),
    @before(:b, @size - 1) + last.count(:b),
    @before(:c, @size - 1) + last.count(:c),
    @before(:d, @size - 1) + last.count(:d),
  ]
}

fn counts_since(start: [Count; 4], end: [Count; 4]) -> [u16; 4] {
  proved require every kind in 0..4 { 0 <= end[kind] - start[kind] < unused }
  claim every kind in 0..4 { result[kind] == end[kind] - start[kind] }

  var counts = [u16(0); 4]
  for kind in 0..4 { counts[kind] = u16(end[kind] - start[kind]) }
  counts
}

pub fn Counts.pop(edit self) {
  require @size > 1
  claim @size == old @size - 1
  claim every kind: Kind { @of(kind) == (old self).of(kind)[..@size] }

  @size -= 1
  number = @size
  if number % section_blocks == 0 {
    @sections.pop()
    @pages.pop()
  } else if number % slots == 0 {
    set_slot(edit @sections[number / section_blocks].pages, number / slots % slots, [unused; 4])
    @pages.pop()
  } else {
    set_slot(edit @pages[number / slots], number % slots, [unused; 4])
  }
}

pub fn Counts.shrink_to_fit(edit self) {
  claim identical(self, old self)

  @pages.shrink_to_fit()
  @sections.shrink_to_fit()
}

fn table_starting_with(counts: [u16; 4]) -> Table {
  claim every kind in 0..4 {
    every slot in 0..slots {
      result[kind][slot] == if slot == 0 { counts[kind] } else { unused }
    }
  }

  var table: Table = [[unused; slots]; 4]
  set_slot(edit table, 0, counts)
  table
}

fn set_slot(edit table: Table, slot: Slot, counts: [u16; 4]) {
  claim every kind in 0..4 {
    every other in 0..slots {
      table[kind][other] == if other == slot { counts[kind] } else { (old table)[kind][other] }
    }
  }

  for kind in 0..4 { table[kind][slot] = counts[kind] }
}

// One more tag, or one fewer.
pub type Step = Int where it == 1 or it == -1

// Updates the blocks from `start` on, for a tag that's just been inserted before them, or is about
// to be removed. Either way, each block's first tag is the one that crosses its edge.
internal simd fn Counts.adjust(edit self, blocks: [Block], start: Size, kind: Kind, step: Step) {
  proved require 0 < start < blocks.size and blocks.size == @size
  spec adjustment = Adjustment { blocks, start, kind, step }
  proved require every other: Kind { rises_by_blocks(adjustment.applied(@of(other), other)) }
  claim @size == old @size
  claim every other: Kind {
    @of(other) == adjustment.applied((old self).of(other), other)
  }

  proof adjusted_counts_fit(self, adjustment)
  for page in start / slots..@pages.size {
    invariant adjustment.is_done_before(page, old @pages, old @sections, @pages, @sections)

    edit section = @sections[page / slots]
    section_start = page / slots * section_blocks

    // Counts within a section only see the tag that crosses into it.
    entering = if section_start >= start { blocks[section_start].get(0) } else { kind }
    if page % slots == 0 and entering != kind {
      section.before[Int(kind)] += step
      section.before[Int(entering)] -= step
    }

    leaving = first_codes(blocks[page * slots..], start - page * slots, entering)
    prove every other in 0..4 {
      every slot in 0..slots {
        change(other, Int(entering), leaving[slot], step)
          == adjustment.change_in_section(other, page, slot)
      }
    }

    firsts = adjust_table(edit @pages[page], leaving, entering, step)
    set_slot(edit section.pages, page % slots, firsts)
  }

  proof adjusted_tables_hold(old self, adjustment, @pages, @sections)
}

// Lists the first tag of each of a page's blocks, from `start` on. Other slots get `otherwise`.
inline fn first_codes(blocks: [Block], start: Int, otherwise: Kind) -> [u16; slots] {
  claim every slot in 0..slots {
    result[slot] == Int(if start <= slot < blocks.size { blocks[slot].get(0) } else { otherwise })
  }

  var codes = [u16(Int(otherwise)); slots]
  if start <= 0 and blocks.size >= slots {
    // With a fixed count, this is a few vector instructions.
    for slot in 0..slots { codes[slot] = blocks[slot].first_code() }
  } else {
    for slot in max(start, 0)..min(blocks.size, slots) { codes[slot] = blocks[slot].first_code() }
  }

  codes
}

// Adjusts each kind's row, and returns their first counts.
inline fn adjust_table(
  edit table: Table,
  leaving: [u16; slots],
  entering: Kind,
  step: Step,
) -> [u16; 4] {
  claim every kind in 0..4 {
    result[kind] == table[kind][0] and every slot in 0..slots {
      table[kind][slot]
        == u16.wrap((old table)[kind][slot] + change(kind, Int(entering), leaving[slot], step))
    }
  }

  var firsts = [u16(0); 4]
  for kind in 0..4 {
    row = adjusted_row(table[kind], leaving, u16(kind), entering, step)
    table[kind] = row
    firsts[kind] = row[0]
  }

  firsts
}

// Adds the step to a row if the tag that enters is of its kind, and takes it from each slot whose
// leaving tag is. A step of -1 is added as 0xffff, so the sums are meant to wrap.
inline fn adjusted_row(
  row: [u16; slots],
  leaving: [u16; slots],
  code: u16,
  entering: Kind,
  step: Step,
) -> [u16; slots] {
  claim every slot in 0..slots {
    result[slot] == u16.wrap(row[slot] + change(code, Int(entering), leaving[slot], step))
  }

  gained = if Int(entering) == code { u16.wrap(step) } else { 0 }
  var counts = row
  for slot in 0..slots {
    lost = if leaving[slot] == code { u16.wrap(step) } else { 0 }
    counts[slot] = counts[slot] +% gained -% lost
  }

  counts
}
