import mixed { Kind, Lanes }
import ./helpers/model { Steps, run }
import ./helpers/samples { Sample, SampleItem, item_of }

// Makes the sequence by another route than `of`: from its end, and among items that are then
// removed.
fn made_by_edits(items: [SampleItem]) -> Sample {
  var lanes = Sample.of(List.filled(70, item_of(:d, -1)))
  for item in reverse items { lanes.insert(0, item) }
  while lanes.size() > items.size { lanes.remove(items.size) }
  lanes
}

// Every list of up to three items, with two values of each kind.
fn short_lists() -> List<List<SampleItem>> {
  var lists: List<List<SampleItem>> = [[]], at = 0
  while lists[at].size < 3 {
    for kind in Kind.all {
      for serial in 0..2 { lists.push(lists[at] + [item_of(kind, serial)]) }
    }

    at += 1
  }

  lists
}

test "sequences with the same items are equal, however they were made" (steps: Steps) {
  (lanes, model) = run(steps)
  expect lanes == Sample.of(model)
}

test "the same lanes in another order aren't equal" {
  expect Lanes<Int, Int>.of([:a(1), :b(2)]) != Lanes<Int, Int>.of([:b(2), :a(1)])
}

test "each short sequence equals itself, and no other" {
  lists = short_lists()
  edited = lists.map(items => made_by_edits(items))
  for number, items in lists {
    lanes = Sample.of(items)
    expect lanes == edited[number] and edited.count(other => other == lanes) == 1
  }
}

test "one difference makes a sequence unequal, and another key" (steps: Steps, place: u16) {
  (lanes, model) = run(steps)
  if model.is_empty() { return }
  keys = Set.of([copy lanes])
  expect keys.has(Sample.of(model))

  // One of these has the same order of kinds, and differs only in an item's value.
  position = Int(place) % model.size
  before = model[..position]
  after = model[position + 1..]
  changed = Kind.all.map(kind => before + [item_of(kind, -1)] + after)
  for items in changed + [before + after, model + [item_of(:a, 0)]] {
    other = Sample.of(items)
    expect other != lanes and not keys.has(other)
  }
}

test "items are compared by their own ==" {
  expect Lanes<F64, Int>.of([:a(0.0)]) == Lanes<F64, Int>.of([:a(-0.0)])
  expect Lanes<F64, Int>.of([:a(0.0 / 0.0)]) != Lanes<F64, Int>.of([:a(0.0 / 0.0)])
}

test "a NaN that's cut and pasted back is there again, but still isn't equal" {
  var lanes = Lanes<F64, Int>.of([:a(0.0 / 0.0), :b(1), :a(2.0)])
  first = copy lanes
  piece = lanes.cut(0, 2)
  lanes.paste(0, piece)
  expect lanes.lane_a() is [nan, two] and nan.is_nan() and two == 2.0
  expect lanes.get(1) is some(:b(1)) and lanes != first
}

test "a sequence can be a key, however it was made" {
  var edited = Lanes<Int, Text>.of([:b("x"), :b("y"), :a(1)])
  edited.remove(1)
  expect Set.of([Lanes<Int, Text>.of([:b("x"), :a(1)])]).has(edited)
}

test "each short sequence finds its own entry in a Map" {
  lists = short_lists()
  var numbers = Map<Sample, Int>()
  for number, items in lists { numbers[Sample.of(items)] = number }
  expect numbers.size == 1 + 8 + 64 + 512
  for number, items in lists { expect numbers.get(made_by_edits(items)) == number }
}

test "a key is found after it has grown past an edge of the tags and shrunk again" {
  size = each(63, 64, 2047, 2048, 65_535, 65_536)
  start = Lanes<Int, Int>.of(List.filled_by(size, n => if n % 3 == 0 { :a(n) } else { :b(n) }))
  keys = Set.of([copy start])
  var lanes = copy start
  for _ in 0..70 { lanes.insert(1, :b(-1)) }
  expect not keys.has(lanes)
  for _ in 0..70 { lanes.remove(1) }
  expect keys.has(lanes)
}
