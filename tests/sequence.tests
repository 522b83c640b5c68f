import mixed { Item, Kind, Lanes }
import ./helpers/model { Steps, run }
import ./helpers/samples { Sample, SampleItem, is_of, item_of }

fn copy_at(lanes: Sample, position: Int) -> SampleItem? {
  match try lanes.get(position) {
    :a(value) => :a(value)
    :b(value) => :b(value)
    :c(value) => :c(value)
    :d(value) => :d(value)
  }
}

test "reading by position matches a plain list" (steps: Steps) {
  (lanes, model) = run(steps)
  expect lanes.size() == model.size and lanes.is_empty() == model.is_empty()
  for position, item in model { expect copy_at(lanes, position) == item }
  expect lanes.get(model.size) is none
  expect lanes.to_list() == model
  for kind in Kind.all {
    expect lanes.count(kind) == model.count(item => is_of(item, kind))
  }
}

test "two lanes are enough" {
  var lanes = Lanes<Int, Text>.of([:a(1), :a(2)])
  lanes.insert(1, :b("and"))
  expect lanes.remove(0) == :a(1)
  expect lanes.to_list() == [:b("and"), :a(2)]
  expect lanes.count(:c) == 0 and lanes.count(:d) == 0
}

test "three lanes may hold the same type" {
  lanes = Lanes<Int, Int, Int>.of([:c(7), :a(7), :b(7)])
  expect lanes.get(0) is some(:c(7)) and lanes.get(1) is some(:a(7))
}

test "there's nothing to read outside the sequence" {
  lanes = Lanes<Int, Text>.of([:a(1)])
  expect lanes.get(each(Int.min_value(), -1, 1, 64, Int.max_value())) is none
}

unique type Ticket { number: Int }

test "items needn't be copyable" {
  var lanes = Lanes<Ticket, Text>.new()
  lanes.push(:a(Ticket { number: 7 }))
  expect lanes.get(0) is some(:a(ticket)) and ticket.number == 7
  expect lanes.remove(0) is :a(removed) and removed.number == 7
}

// Generated steps stay within a few blocks of tags, and within a count that would fit in 16 bits.
test "a long sequence matches a plain list after edits all along it" {
  var model = List.filled_by(150_000, n => item_of(Kind.all[(n * n / 7) % 4], n))
  var lanes = Sample.of(model)
  for n in 0..40 {
    position = n * 3_701
    lanes.insert(position, item_of(Kind.all[n % 4], -n))
    model.insert(position, item_of(Kind.all[n % 4], -n))
    expect lanes.remove(position / 2) == model.remove(position / 2)
  }

  expect lanes.to_list() == model
  for position in 0..model.size by 97 {
    location = try lanes.locate(position)
    expect lanes.position_of(location.kind, location.index) == position
  }
}
