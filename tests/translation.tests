import mixed { Kind, Lanes, Location }
import ./helpers/model { Steps, run }
import ./helpers/samples { example, is_of }

test "positions and indexes translate both ways" (steps: Steps) {
  (lanes, model) = run(steps)
  for kind in Kind.all {
    var index = 0
    for position, item in model {
      expect lanes.count_before(kind, position) == index
      if is_of(item, kind) {
        expect lanes.locate(position) == Location { position, kind, index }
        expect lanes.position_of(kind, index) == position
        index += 1
      }
    }

    expect lanes.count_before(kind, model.size) == index
    expect lanes.position_of(kind, index) is none
  }

  expect lanes.locate(model.size) is none
}

test "a rare kind is found past many blocks that have none" {
  var lanes = Lanes<Int, Int>.new()
  rare = [0, 63, 64, 5000, 9983]
  for position in 0..9984 {
    lanes.push(if rare.has(position) { :b(0) } else { :a(0) })
  }

  for index, position in rare { expect lanes.position_of(:b, index) == position }
}

test "nothing translates from outside the sequence or a lane" {
  lanes = Lanes<Int, Text>.of([:a(1)])
  outside = each(Int.min_value(), -1, 1, Int.max_value())
  expect lanes.locate(outside) is none and lanes.position_of(:a, outside) is none
  expect lanes.position_of(each(Kind.b, :c, :d), 0) is none
}

test "a location doesn't follow its item through later edits" {
  var lanes = example()
  location = try lanes.locate(3)
  expect location == Location { position: 3, kind: :a, index: 1 } and lanes.lane_a()[1] == 4

  lanes.insert(0, :a(0))
  expect location == Location { position: 3, kind: :a, index: 1 } and lanes.lane_a()[1] == 1
  expect lanes.locate(4) == Location { position: 4, kind: :a, index: 2 } and lanes.lane_a()[2] == 4
}
