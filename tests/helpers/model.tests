// Runs generated edits on both the package and a plain list, for other tests to compare.

import mixed { Kind, Lanes }
import ./samples { Sample, SampleItem, item_of }
import ./stubs { Serial, Stub, filter_items, item_for, lanes_for, read_each, stubs_for }

// Each step repeats, since single items would seldom fill a block of tags. A place is taken modulo
// the size.
pub type Repeats = Int where 1 <= it <= 100

pub type Step =
  | push(Kind, Repeats)
  | insert(Kind, u16, Repeats)
  | remove(u16, Repeats)
  | move_range(u16, Repeats, u16)
  | keep_range(u16, u16)
  | splice(u16, u8, List<Kind>)
  | filter(Kind, u16)

pub type Steps = List<Step> where it.size <= 12

pub fn range_in(size: Int, place: u16, length: Int) -> (Int, Int) {
  start = Int(place) % (size + 1)
  (start, min(start + length, size))
}

// Each bit of the pattern decides for one serial number in 16.
fn passes(serial: Int, pattern: u16) -> Bool { ((pattern >> (serial % 16)) & 1) == 1 }

// A sequence, and the plain list that it should match. `issued` counts the items made so far. Each
// has its own serial number, so two that changed places would be noticed.
pub data Trial<A: Serial, B: Serial, C: Serial, D: Serial> {
  lanes: Lanes<A, B, C, D>,
  model: List<Stub>,
  issued: Int,
}

pub fn Trial.of(kinds: [Kind]) -> Trial<A, B, C, D> {
  model = stubs_for(kinds)
  Trial { lanes: lanes_for(model), model, issued: kinds.size }
}

fn Trial.issue(edit self, kinds: [Kind]) -> List<Stub> {
  @issued += kinds.size
  stubs_for(kinds, @issued - kinds.size)
}

// Takes a step in both, and compares them. It drops no item, and returns those that it took out.
pub fn Trial.take_step(edit self, step: Step) -> Lanes<A, B, C, D> {
  var taken = Lanes<A, B, C, D>.new(), leaving = List<Stub>()
  match step {
    :push(kind, repeats) => for stub in @issue(List.filled(repeats, kind)) {
      @lanes.push(item_for(stub))
      @model.push(stub)
    }
    :insert(kind, place, repeats) => for stub in @issue(List.filled(repeats, kind)) {
      position = Int(place) % (@model.size + 1)
      @lanes.insert(position, item_for(stub))
      @model.insert(position, stub)
    }
    :remove(place, repeats) => for _ in 0..min(repeats, @model.size) {
      position = Int(place) % @model.size
      taken.push(@lanes.remove(position))
      leaving.push(@model.remove(position))
    }
    :move_range(place, length, target) => {
      (start, end) = range_in(@model.size, place, length)
      piece = @lanes.cut(start, end)
      stubs = copy @model[start..end]
      @model.remove_range(start, end)
      expect read_each(piece) == stubs and read_each(@lanes) == @model

      position = Int(target) % (@model.size + 1)
      @lanes.paste(position, piece)
      @model = @model[..position] + stubs + @model[position..]
    }
    // The later steps and the test then use a sequence that a cut returned.
    :keep_range(place, length) => {
      (start, end) = range_in(@model.size, place, length)
      piece = @lanes.cut(start, end)
      taken = replace(edit @lanes, piece)
      leaving = @model[..start] + @model[end..]
      @model = copy @model[start..end]
    }
    :splice(place, length, kinds) => {
      (start, end) = range_in(@model.size, place, length)
      stubs = @issue(kinds)
      taken = @lanes.splice(start, end, lanes_for(stubs))
      leaving = copy @model[start..end]
      @model = @model[..start] + stubs + @model[end..]
    }
    :filter(kind, pattern) => {
      taken =
        Lanes<A, B, C, D>.of(filter_items(edit @lanes, kind, serial => passes(serial, pattern)))
      leaving = @model.filter(stub => stub.kind == kind and not passes(stub.serial, pattern))
      @model.retain(stub => stub.kind != kind or passes(stub.serial, pattern))
    }
  }

  expect read_each(taken) == leaving and read_each(@lanes) == @model
  taken
}

// Returns the sequence that the steps make, and its plain list of variants.
pub fn run(steps: Steps) -> (Sample, List<SampleItem>) {
  var trial = Trial<Int, Text, Int, List<Int>>.of([]), items = List<SampleItem>()
  for step in steps {
    _ = trial.take_step(step)
    items = trial.model.map(stub => item_of(stub.kind, stub.serial))
    expect trial.lanes.to_list() == items
  }

  (trial.lanes, items)
}
