part of counts

// Whether the tables have a count for each of `size` blocks, and nothing else.
spec fn is_laid_out(pages: [Table], sections: [Section], size: Size) -> Bool {
  pages.size == (size + slots - 1) / slots
    and sections.size == (size + section_blocks - 1) / section_blocks
    and (every number in 0..pages.size * slots {
      every kind in 0..4 {
        if number < size {
          pages[number / slots][kind][number % slots] <= number % section_blocks * width
        } else {
          pages[number / slots][kind][number % slots] == unused
        }
      }
    })
    and every page in 0..sections.size * slots {
      every kind in 0..4 {
        sections[page / slots].pages[kind][page % slots]
          == if page < pages.size { pages[page][kind][0] } else { unused }
      }
    }
}
