import mixed { Kind, Lanes, Location }
import ./model { Sample, SampleItem, Steps, is_of, run }

fn latest_item(lanes: Sample, kind: Kind, position: Int) -> SampleItem? {
  match kind {
    :a => :a(try lanes.latest_a_before(position))
    :b => :b(try lanes.latest_b_before(position))
    :c => :c(try lanes.latest_c_before(position))
    :d => :d(try lanes.latest_d_before(position))
  }
}

test "the latest item is the last that a scan would have passed" (steps: Steps) {
  (lanes, model) = run(steps)
  for kind in Kind.all {
    var location: Location? = none, item: SampleItem? = none, index = 0
    for position in 0..=model.size {
      expect lanes.latest_before(kind, position) == location
      expect latest_item(lanes, kind, position) == item
      if position < model.size and is_of(model[position], kind) {
        location = Location { position, kind, index }
        item = model[position]
        index += 1
      }
    }
  }
}

test "the item at the position doesn't count" {
  lanes = Lanes<Text, Int>.of([:a("red"), :b(1), :a("blue")])
  expect lanes.latest_a_before(0) is none
  expect lanes.latest_a_before(2) == "red"
  expect lanes.latest_a_before(3) == "blue"
}

test "the latest item may be many blocks back" {
  var lanes = Lanes<Text, Int>.of([:b(0), :a("red")])
  for number in 0..10_000 { lanes.push(:b(number)) }
  expect lanes.latest_before(:a, lanes.size()) == Location { position: 1, kind: :a, index: 0 }
}

test "the latest item can be changed in place" {
  var lanes = Lanes<Text, Int>.of([:a("red"), :b(1)])
  if edit lanes.latest_a_before(2) is some(color) { color = "green" }
  expect lanes.to_list() == [:a("green"), :b(1)]
}
