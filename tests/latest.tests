import mixed { Kind, Lanes, Location }
import ./helpers/model { Steps, run }
import ./helpers/samples { Sample, SampleItem, is_of, item_of }

fn latest_item(lanes: Sample, kind: Kind, position: Int) -> SampleItem? {
  match kind {
    :a => :a(try lanes.latest_a_before(position))
    :b => :b(try lanes.latest_b_before(position))
    :c => :c(try lanes.latest_c_before(position))
    :d => :d(try lanes.latest_d_before(position))
  }
}

// Returns whether there was an item to write over.
fn overwrite_latest(edit lanes: Sample, position: Int, take item: SampleItem) -> Bool {
  match take item {
    :a(value) => {
      edit latest = lanes.latest_a_before(position) else return false
      latest = value
    }
    :b(value) => {
      edit latest = lanes.latest_b_before(position) else return false
      latest = value
    }
    :c(value) => {
      edit latest = lanes.latest_c_before(position) else return false
      latest = value
    }
    :d(value) => {
      edit latest = lanes.latest_d_before(position) else return false
      latest = value
    }
  }

  true
}

test "the latest item is the last that a scan would have passed" (steps: Steps) {
  (lanes, model) = run(steps)
  for kind in Kind.all {
    var location: Location? = none, item: SampleItem? = none, index = 0
    for position in 0..=model.size {
      expect lanes.latest_before(kind, position) == location
      expect latest_item(lanes, kind, position) == item
      if position < model.size and is_of(model[position], kind) {
        location = Location { position, kind, index }
        item = model[position]
        index += 1
      }
    }
  }
}

test "the item at the position doesn't count" {
  lanes = Lanes<Text, Int>.of([:a("red"), :b(1), :a("blue")])
  expect lanes.latest_a_before(0) is none
  expect lanes.latest_a_before(2) == "red"
  expect lanes.latest_a_before(3) == "blue"
}

test "a stored none can be told from no item" {
  lanes = Lanes<Int?, Int>.of([:b(1), :a(none), :a(7)])
  expect lanes.latest_a_before(1) is none
  expect lanes.latest_a_before(2) is some(none)
  expect lanes.latest_a_before(3) is some(some(7))
  expect lanes.count(:a) == 2
}

test "the latest item may be many blocks back" {
  var lanes = Lanes<Text, Int>.of([:b(0), :a("red")])
  for number in 0..10_000 { lanes.push(:b(number)) }
  expect lanes.latest_before(:a, lanes.size()) == Location { position: 1, kind: :a, index: 0 }
}

test "the latest item can be changed in place" {
  var lanes = Lanes<Text, Int>.of([:a("red"), :b(1)])
  if edit lanes.latest_a_before(2) is some(color) { color = "green" }
  expect lanes.to_list() == [:a("green"), :b(1)]
}

test "an edit of the latest item changes that item alone" (steps: Steps, places: [u16; 3]) {
  (start, items) = run(steps)
  var lanes = copy start, model = copy items, serial = 0
  for position in [0, model.size] + places.map(place => Int(place) % (model.size + 1)) {
    for kind in Kind.all {
      serial -= 1
      nearest = model[..position].find_last_where(item => is_of(item, kind))
      if nearest is some(found) { model[found] = item_of(kind, serial) }
      expect overwrite_latest(edit lanes, position, item_of(kind, serial)) == (nearest is not none)
      expect lanes.to_list() == model
    }
  }
}
