// Runs generated edits on both the package and a plain list of variants, for other tests to
// compare.

import mixed { Kind }
import ./samples { Sample, SampleItem, filter_items, is_of, item_of }

// Each step repeats, since single items would seldom fill a block of tags. A place is taken modulo
// the size.
pub type Repeats = Int where 1 <= it <= 100

pub type Step =
  | push(Kind, Repeats)
  | insert(Kind, u16, Repeats)
  | remove(u16, Repeats)
  | move_range(u16, Repeats, u16)
  | keep_range(u16, u16)
  | splice(u16, u8, List<Kind>)
  | filter(Kind, u16)

pub type Steps = List<Step> where it.size <= 12

pub fn range_in(size: Int, place: u16, length: Int) -> (Int, Int) {
  start = Int(place) % (size + 1)
  (start, min(start + length, size))
}

// Each bit of the pattern decides for one serial number in 16.
pub fn passes(item: SampleItem, pattern: u16) -> Bool {
  serial = match item {
    :a(value) | :c(value) => value
    :b(text) => text.to_int() else panic("not a serial number")
    :d(values) => values[0]
  }

  ((pattern >> (serial % 16)) & 1) == 1
}

// Every item is different, so two that changed places would be noticed.
pub fn run(steps: Steps) -> (Sample, List<SampleItem>) {
  var lanes = Sample.new(), model = List<SampleItem>(), serial = 0
  for step in steps {
    match step {
      :push(kind, repeats) => for _ in 0..repeats {
        serial += 1
        lanes.push(item_of(kind, serial))
        model.push(item_of(kind, serial))
      }
      :insert(kind, place, repeats) => for _ in 0..repeats {
        serial += 1
        position = Int(place) % (model.size + 1)
        lanes.insert(position, item_of(kind, serial))
        model.insert(position, item_of(kind, serial))
      }
      :remove(place, repeats) => for _ in 0..min(repeats, model.size) {
        position = Int(place) % model.size
        expect lanes.remove(position) == model.remove(position)
      }
      :move_range(place, length, target) => {
        (start, end) = range_in(model.size, place, length)
        piece = lanes.cut(start, end)
        items = copy model[start..end]
        model.remove_range(start, end)
        expect piece.to_list() == items and lanes.to_list() == model

        position = Int(target) % (model.size + 1)
        lanes.paste(position, piece)
        model = model[..position] + items + model[position..]
      }
      // The later steps and the test then use a sequence that a cut returned.
      :keep_range(place, length) => {
        (start, end) = range_in(model.size, place, length)
        lanes = lanes.cut(start, end)
        model = copy model[start..end]
      }
      :splice(place, length, kinds) => {
        (start, end) = range_in(model.size, place, length)
        items = List.filled_by(kinds.size, n => item_of(kinds[n], serial + 1 + n))
        serial += items.size
        expect lanes.splice(start, end, Sample.of(items)).to_list() == model[start..end]
        model = model[..start] + items + model[end..]
      }
      :filter(kind, pattern) => {
        stays = model.filter(item => not is_of(item, kind) or passes(item, pattern))
        leaves = model.filter(item => is_of(item, kind) and not passes(item, pattern))
        expect filter_items(edit lanes, kind, item => passes(item, pattern)) == leaves
        model = stays
      }
    }
  }

  (lanes, model)
}
