part of counts

// Whether the tables have a count for each of `size` blocks, and nothing else.
spec fn is_laid_out(pages: [Table], sections: [Section], size: Size) -> Bool {
  size > 0
    and pages.size == (size - 1) / slots + 1
    and sections.size == (size - 1) / section_blocks + 1
    and (every kind in 0..4 {
      every slot in (size - 1) % slots + 1..slots { pages[pages.size - 1][kind][slot] == unused }
    })
    and (every number in 0..sections.size {
      every kind in 0..4 { pages[number * slots][kind][0] == 0 }
    })
    and repeats_first_counts(pages, sections)
}

spec fn repeats_first_counts(pages: [Table], sections: [Section]) -> Bool {
  every number in 0..sections.size {
    every kind in 0..4 {
      every slot in 0..slots {
        sections[number].pages[kind][slot]
          == if number * slots + slot < pages.size {
            pages[number * slots + slot][kind][0]
          } else {
            unused
          }
      }
    }
  }
}

spec fn stored_count(pages: [Table], sections: [Section], kind: Int, number: Int) -> Int {
  if 0 <= kind < 4 and 0 <= number < min(pages.size * slots, sections.size * section_blocks) {
    sections[number / section_blocks].before[kind] + pages[number / slots][kind][number % slots]
  } else {
    0
  }
}

spec fn stored_counts(pages: [Table], sections: [Section], size: Size, kind: Int) -> [Int] {
  opaque

  claim result.size == size
  claim every number in 0..size {
    result[number] == stored_count(pages, sections, kind, number)
  }

  range_list(0, size).map(number => stored_count(pages, sections, kind, number))
}

// Whether the counts start at 0, and each block adds no more than it can hold.
pub spec fn rises_by_blocks(counts: [Int]) -> Bool {
  counts.size > 0 and counts[0] == 0 and every i in 0..counts.size {
    every j in i..counts.size { 0 <= counts[j] - counts[i] <= (j - i) * width }
  }
}

pub spec fn is_last_at_most(counts: [Int], index: Int, number: Int) -> Bool {
  0 <= number < counts.size
    and counts[number] <= index
    and (number + 1 == counts.size or index < counts[number + 1])
}

// How one kind's count changes where one tag comes in and another goes out. Kinds are numbers here.
spec fn change(kind: Int, entering: Int, leaving: Int, step: Int) -> Int {
  (if entering == kind { step } else { 0 }) - (if leaving == kind { step } else { 0 })
}

// The arguments of `Counts.adjust`.
pub spec data Adjustment { blocks: [Block], start: Int, kind: Kind, step: Int }

spec fn Adjustment.change_at(self, other: Int, number: Int) -> Int {
  if 0 <= @start <= number < @blocks.size {
    change(other, Int(@kind), Int(@blocks[number].get(0)), @step)
  } else {
    0
  }
}

pub spec fn Adjustment.applied(self, counts: [Int], other: Kind) -> [Int] {
  opaque

  claim result.size == counts.size
  claim every number in 0..counts.size {
    result[number] == counts[number] + @change_at(Int(other), number)
  }

  range_list(0, counts.size).map(number => counts[number] + @change_at(Int(other), number))
}

// Whether the tables have been adjusted for the pages before `end`, and for no others.
spec fn Adjustment.is_done_before(
  self,
  end: Int,
  old_pages: [Table],
  old_sections: [Section],
  pages: [Table],
  sections: [Section],
) -> Bool {
  pages.size == old_pages.size
    and sections.size == old_sections.size
    and (every page in 0..pages.size {
      every kind in 0..4 {
        every slot in 0..slots {
          pages[page][kind][slot]
            == old_pages[page][kind][slot]
              + if page < end { @change_in_section(kind, page, slot) } else { 0 }
        }
      }
    })
    and (every number in 0..sections.size {
      every kind in 0..4 {
        sections[number].before[kind]
          == old_sections[number].before[kind]
            + if number * slots < end { @change_at(kind, number * section_blocks) } else { 0 }
      }
    })
    and repeats_first_counts(pages, sections)
}

spec fn Adjustment.change_in_section(self, kind: Int, page: Int, slot: Int) -> Int {
  if page * slots + slot < @blocks.size {
    @change_at(kind, page * slots + slot) - @change_at(kind, page / slots * section_blocks)
  } else {
    0
  }
}

proof fn section_starts(counts: Counts) {
  claim every kind: Kind {
    every number in 0..counts.sections.size {
      counts.of(kind)[number * section_blocks] == counts.sections[number].before[Int(kind)]
    }
  }
}

spec fn Adjustment.suits(self, counts: Counts) -> Bool {
  0 < @start < @blocks.size
    and @blocks.size == counts.size
    and every other: Kind { rises_by_blocks(@applied(counts.of(other), other)) }
}

// No adjusted count wraps around, or goes below 0.
proof fn adjusted_counts_fit(counts: Counts, adjustment: Adjustment) {
  require adjustment.suits(counts)
  claim every page in 0..counts.pages.size {
    every kind in 0..4 {
      every slot in 0..slots {
        0
          <= counts.pages[page][kind][slot] + adjustment.change_in_section(kind, page, slot)
          <= unused
      }
    }
  } by {
    adjusted_count_fits(counts, adjustment, Kind.all[kind], page, slot)
  }

  claim every number in 0..counts.sections.size {
    every kind in 0..4 {
      0
        <= counts.sections[number].before[kind]
          + adjustment.change_at(kind, number * section_blocks)
        <= counts.size * width
    }
  } by {
    prove counts.of(Kind.all[kind])[number * section_blocks] == counts.sections[number].before[kind]
  }
}

proof fn adjusted_count_fits(
  counts: Counts,
  adjustment: Adjustment,
  kind: Kind,
  page: Int,
  slot: Slot,
) {
  require adjustment.suits(counts), 0 <= page < counts.pages.size
  claim 0
    <= counts.pages[page][Int(kind)][slot] + adjustment.change_in_section(Int(kind), page, slot)
    <= unused
}

proof fn adjusted_tables_hold(
  was: Counts,
  adjustment: Adjustment,
  pages: [Table],
  sections: [Section],
) {
  require adjustment.suits(was)
  require adjustment.is_done_before(pages.size, was.pages, was.sections, pages, sections)
  claim is_laid_out(pages, sections, was.size)
  claim every kind: Kind {
    stored_counts(pages, sections, was.size, Int(kind)) == adjustment.applied(was.of(kind), kind)
  } by {
    prove every number in 0..was.size {
      stored_count(pages, sections, Int(kind), number)
        == stored_count(was.pages, was.sections, Int(kind), number)
          + adjustment.change_at(Int(kind), number)
    }
  }
}

pub proof fn Counts.stored_one_way(self, other: Counts) {
  require every kind: Kind { @of(kind) == other.of(kind) }
  claim self == other

  prove @of(:a).size == other.of(:a).size

  prove every number in 0..@sections.size {
    every kind in 0..4 {
      @sections[number].before[kind] == other.sections[number].before[kind]
    }
  } by {
    prove stored_count(@pages, @sections, kind, number * section_blocks)
      == stored_count(other.pages, other.sections, kind, number * section_blocks)
  }

  prove every page in 0..@pages.size {
    every kind in 0..4 {
      every slot in 0..slots { @pages[page][kind][slot] == other.pages[page][kind][slot] }
    }
  } by {
    if page * slots + slot < @size {
      prove stored_count(@pages, @sections, kind, page * slots + slot)
        == stored_count(other.pages, other.sections, kind, page * slots + slot)
    }
  }
}
