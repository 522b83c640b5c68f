import mixed { Kind, WrongLength }
import ./helpers/model { Steps, run }
import ./helpers/samples { Sample, SampleItem, is_of, item_of }

fn lane_items(lanes: Sample, kind: Kind) -> List<SampleItem> {
  match kind {
    :a => lanes.lane_a().map(value => SampleItem.a(value))
    :b => lanes.lane_b().map(value => SampleItem.b(value))
    :c => lanes.lane_c().map(value => SampleItem.c(value))
    :d => lanes.lane_d().map(value => SampleItem.d(value))
  }
}

// Offers the items with serial numbers 0, -1, -2 and so on, and returns those that they replaced.
fn offer(edit lanes: Sample, kind: Kind, length: Int) -> List<SampleItem> {
  serials = List.filled_by(length, index => -index)
  match kind {
    :a => lanes.replace_a(serials).map(value => SampleItem.a(value))
    :b => lanes.replace_b(serials.map(n => "{n}")).map(value => SampleItem.b(value))
    :c => lanes.replace_c(serials).map(value => SampleItem.c(value))
    :d => lanes.replace_d(serials.map(n => List.filled(1, n))).map(value => SampleItem.d(value))
  }
}

test "each lane keeps the plain list's order" (steps: Steps) {
  (lanes, model) = run(steps)
  for kind in Kind.all {
    expect lane_items(lanes, kind) == model.filter(item => is_of(item, kind))
  }
}

test "a replacement takes its lane's positions, and no others" (steps: Steps, kind: Kind) {
  (start, model) = run(steps)
  var lanes = copy start, expected = copy model, index = 0
  for edit item in expected {
    if is_of(item, kind) {
      item = item_of(kind, -index)
      index += 1
    }
  }

  expect offer(edit lanes, kind, index) == model.filter(item => is_of(item, kind))
  expect lanes.to_list() == expected
}

test "a replacement of any other length changes nothing" (steps: Steps, kind: Kind) {
  (start, model) = run(steps)
  expected = model.count(item => is_of(item, kind))
  for given in [0, expected - 1, expected + 1, model.size] {
    if given < 0 or given == expected { continue }
    var lanes = copy start
    expect offer(edit lanes, kind, given) fails WrongLength(refusal)
      and refusal == WrongLength { kind, expected, given }
    expect lanes == start
  }
}

test "edits to a lane show in the sequence" {
  var lanes = Sample.of([:a(2), :b("x"), :c(3), :a(1), :d([])])
  lanes.lane_a().sort()
  lanes.lane_b()[0].add("y")
  for edit number in lanes.lane_c() { number *= 10 }
  lanes.lane_d()[0].push(4)
  expect lanes.to_list() == [:a(1), :b("xy"), :c(30), :a(2), :d([4])]
}

test "an edit through a lane changes that item alone" (steps: Steps, places: [u16; 8]) {
  (start, items) = run(steps)
  if items.is_empty() { return }
  var lanes = copy start, model = copy items
  for round, place in places {
    position = Int(place) % model.size
    kind = model[position].kind()
    index = model[..position].count(item => is_of(item, kind))
    model[position] = item_of(kind, -1 - round)
    match copy model[position] {
      :a(value) => lanes.lane_a()[index] = value
      :b(value) => lanes.lane_b()[index] = value
      :c(value) => lanes.lane_c()[index] = value
      :d(value) => lanes.lane_d()[index] = value
    }

    expect lanes.to_list() == model
  }
}

test "reversing a lane moves its items among its own positions" (steps: Steps, kind: Kind) {
  (start, model) = run(steps)
  var lanes = copy start, unplaced = model.filter(item => is_of(item, kind))
  match kind {
    :a => lanes.lane_a().reverse()
    :b => lanes.lane_b().reverse()
    :c => lanes.lane_c().reverse()
    :d => lanes.lane_d().reverse()
  }

  var expected = copy model
  for edit item in expected {
    if is_of(item, kind) { item = try unplaced.pop() }
  }

  expect lanes.to_list() == expected
}

test "a refusal gives both lengths" {
  refusal = WrongLength { kind: :b, expected: 2, given: 3 }
  expect "{refusal}" == "lane b has length 2, but its replacement has length 3"
}
