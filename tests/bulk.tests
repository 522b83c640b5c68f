// Edits of many items at once. helpers/model.tests also makes them among its generated steps, so
// the other files try every call on their results.
import mixed { Kind, Lanes, Location, WrongLength }
import ./helpers/model { Steps, range_in, run }
import ./helpers/numbers { Numbers }
import ./helpers/samples { Sample, SampleItem, example, is_of, item_of, sequence }
import ./helpers/stubs { batch_text, filter_items }

test "a cut leaves two sequences that can be read at once" {
  var lanes = example()
  piece = lanes.cut(1, 4)
  expect piece == sequence("b2 b3 a4") and lanes == sequence("a1 c5 a6 b7")
  expect lanes.lane_a() == [1, 6]
  expect lanes.locate(2) == Location { position: 2, kind: :a, index: 1 }
  expect lanes.latest_b_before(3) is none
  expect piece.position_of(:a, 0) == 2
  lanes.paste(1, piece)
  expect lanes == example()
}

test "pasted items join their neighbors' batches" {
  var lanes = example()
  lanes.paste(1, sequence("a8 b9"))
  expect lanes == sequence("a1 a8 b9 b2 b3 a4 c5 a6 b7")
  expect lanes.batches().map(batch_text) == [
    "a [1, 8] at 0 to 2",
    "b [9, 2, 3] at 2 to 5",
    "a [4] at 5 to 6",
    "c [5] at 6 to 7",
    "a [6] at 7 to 8",
    "b [7] at 8 to 9",
  ]
}

test "pasting at the size joins two sequences" {
  var lanes = example()
  lanes.paste(7, sequence("a8 b9"))
  expect lanes == sequence("a1 b2 b3 a4 c5 a6 b7 a8 b9")
}

test "a splice returns the old items, and changes the lanes' lengths" {
  var lanes = example()
  expect lanes.splice(3, 6, sequence("b8")) == sequence("a4 c5 a6")
  expect lanes == sequence("a1 b2 b3 b8 b7")
  expect lanes.batches().map(batch_text) == ["a [1] at 0 to 1", "b [2, 3, 8, 7] at 1 to 5"]
  expect lanes.replace_a([10, 40, 60]) fails WrongLength { expected: 1, given: 3, .. }
  expect lanes.replace_a([10]) == [1]
}

test "an empty cut or paste changes nothing" {
  var lanes = example()
  expect lanes.cut(3, 3) == Numbers.new() and lanes == example()
  expect lanes.cut(7, 7) == Numbers.new() and lanes == example()
  lanes.paste(2, Numbers.new())
  expect lanes == example()
}

test "cutting everything leaves a new sequence" {
  var lanes = example()
  expect lanes.cut(0, 7) == example()
  expect lanes == Numbers.new()
}

test "a sequence can be pasted into itself" {
  var lanes = Lanes<Int, Text, Int>.of([:a(1), :b("x"), :c(2)])
  lanes.paste(1, lanes)
  expect lanes.to_list() == [:a(1), :a(1), :b("x"), :c(2), :b("x"), :c(2)]
}

test "a sequence can be spliced into itself" {
  var lanes = sequence("a1 b2 c3")
  expect lanes.splice(1, 2, lanes) == sequence("b2")
  expect lanes == sequence("a1 a1 b2 c3 c3") and lanes.batches().count() == 3
}

test "editing a copy leaves its original alone" {
  original = example()
  var lanes = copy original
  lanes.cut(0, 5)
  lanes.lane_a()[0] = 60
  lanes.push(:d(8))
  expect lanes == sequence("a60 b7 d8") and original == example()
}

test "pasting a cut back gives the first sequence" (steps: Steps, place: u16, length: u8) {
  (first, model) = run(steps)
  (start, end) = range_in(model.size, place, length)
  var lanes = copy first
  piece = lanes.cut(start, end)
  expect piece == Sample.of(model[start..end])
  expect lanes == Sample.of(model[..start] + model[end..])
  lanes.paste(start, piece)
  expect lanes == first
}

test "a cut from a million items, across sections of tags, can be pasted back" {
  set_time_limit(120s)
  first = Lanes<Int, Int>.of(List.filled_by(1_000_000, n => if n % 3 == 0 { :a(n) } else { :b(n) }))
  var lanes = copy first
  piece = lanes.cut(65_530, 200_001)
  expect piece.size() == 134_471 and piece.count(:a) == 44_823
  expect lanes.size() == 865_529 and lanes.get(65_530) is some(:a(200_001))
  expect lanes.locate(65_530) == Location { position: 65_530, kind: :a, index: 21_844 }
  lanes.paste(65_530, piece)
  expect lanes == first and Set.of([first]).has(lanes)
}

test "a filter asks about its lane in order, and returns the items that fail" {
  var lanes = example(), asked = List<Int>()
  removed = lanes.filter_a(value => {
    asked.push(value)
    value % 2 == 1
  })

  expect asked == [1, 4, 6] and removed == [4, 6]
  expect lanes == sequence("a1 b2 b3 c5 b7")
}

test "filtering out what's between two batches joins them" {
  var lanes = example()
  expect lanes.filter_c(_ => false) == [5]
  expect lanes.batches().map(batch_text)
    == ["a [1] at 0 to 1", "b [2, 3] at 1 to 3", "a [4, 6] at 3 to 5", "b [7] at 5 to 6"]
}

test "a filter of an empty or an unused lane asks nothing, and changes nothing" {
  var lanes = example()
  expect lanes.filter_d(_ => panic("asked")) == [] and lanes == example()

  var three = Lanes<Int, Text, Int>.of([:c(1), :b("x"), :c(2)])
  expect three.filter_d(_ => panic("asked")).is_empty()
  expect three.filter_c(value => value == 2) == [1] and three.to_list() == [:b("x"), :c(2)]
}

// The answers don't depend on the item, so asking twice or out of turn would change them.
test "a filter follows each answer, and leaves the other lanes alone" (
  steps: Steps,
  kind: Kind,
  pattern: u64,
) {
  (start, model) = run(steps)
  answers = List.filled_by(model.size, turn => ((pattern >> (turn % 64)) & 1) == 1)
  var lanes = copy start, asked = List<SampleItem>()
  removed = filter_items(edit lanes, kind, serial => {
    asked.push(item_of(kind, serial))
    answers[asked.size - 1]
  })

  expect asked == model.filter(item => is_of(item, kind))
  var failed = List<SampleItem>()
  for turn, item in asked {
    if not answers[turn] { failed.push(item) }
  }

  expect removed == failed
  expect lanes == Sample.of(model.filter(item => not failed.has(item)))
  expect kind == :a or lanes.lane_a() == start.lane_a()
  expect kind == :b or lanes.lane_b() == start.lane_b()
  expect kind == :c or lanes.lane_c() == start.lane_c()
  expect kind == :d or lanes.lane_d() == start.lane_d()
}
