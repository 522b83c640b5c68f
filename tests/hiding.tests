// Walks with some kinds hidden. uncopyable.tests has one too.
import mixed { Kind, Lanes }
import ./helpers/model { Steps, run }
import ./helpers/numbers { Numbers, numbered }
import ./helpers/plain { Copied, copied, plain_batches, ways_to_hide }
import ./helpers/samples { SampleItem, is_of, items_of, sequence }
import ./helpers/stubs { batch_text }

fn four_kinds() -> Numbers { sequence("a1 a2 b3 c4 c5 a6 d7 b8") }

fn shown(lanes: Numbers, hidden: [Kind]) -> List<Text> {
  lanes.batches_without(hidden).map(batch_text)
}

test "a hidden kind is left out, but still counts for positions, and stays in the sequence" {
  lanes = four_kinds()
  expect shown(lanes, [:b])
    == ["a [1, 2] at 0 to 2", "c [4, 5] at 3 to 5", "a [6] at 5 to 6", "d [7] at 6 to 7"]
  expect lanes.size() == 8 and lanes.lane_b() == [3, 8] and lanes == four_kinds()
}

test "kinds can be named in any order, and more than once" {
  expected: List<Text> = ["b [3] at 2 to 3", "c [4, 5] at 3 to 5", "b [8] at 7 to 8"]
  expect shown(four_kinds(), [:d, :a]) == expected
  expect shown(four_kinds(), [:a, :d, :a]) == expected
}

test "none, three or all of the kinds can be hidden" {
  lanes = four_kinds()
  expect lanes.batches().count() == 6
  expect lanes.batches_without([]).map(copied) == lanes.batches().map(copied)
  expect shown(lanes, [:a, :b, :d]) == ["c [4, 5] at 3 to 5"]
  expect shown(lanes, [:a, :b, :c, :d]) == []
}

test "an empty sequence has no batches, whatever is hidden" {
  expect shown(Numbers.new(), each(ways_to_hide())) == []
}

test "both parts of a cut count their own positions" {
  var lanes = four_kinds()
  piece = lanes.cut(0, 2)
  expect shown(lanes, [:c])
    == ["b [3] at 0 to 1", "a [6] at 3 to 4", "d [7] at 4 to 5", "b [8] at 5 to 6"]
  expect shown(piece, [:a]) == []
}

test "a long run can be hidden, or be all that's shown" {
  middle = List.filled_by(200_000, serial => numbered(:b, serial))
  lanes = Numbers.of([numbered(:a, 1)] + middle + [numbered(:c, 2)])
  expect shown(lanes, [:b]) == ["a [1] at 0 to 1", "c [2] at 200001 to 200002"]
  expect lanes.batches_without([:a, :c]).map(copied)
    == [Copied { start: 1, end: 200_001, items: middle }]
}

test "a batch runs on past hidden items, but doesn't start or end with one" {
  expect shown(sequence("a1 b2 a3"), [:b]) == ["a [1, 3] at 0 to 3"]
  expect shown(sequence("b1 a2 b3 d4 a5 b6 c7 a8 d9"), [:b, :d])
    == ["a [2, 5] at 1 to 5", "c [7] at 6 to 7", "a [8] at 7 to 8"]
}

test "README.md's formula finds each item of a batch that runs past hidden ones" {
  lanes = sequence("c9 a1 b2 b3 a4 b5 a6 c7")
  expect shown(lanes, [:b]) == ["c [9] at 0 to 1", "a [1, 4, 6] at 1 to 7", "c [7] at 7 to 8"]

  batch = lanes.batches_without([:b]).list()[1]
  kind = batch.items.kind()
  first = lanes.count_before(kind, batch.start)
  for n, position in [1, 4, 6] { expect lanes.position_of(kind, first + n) == position }
}

// The spare tags after the last item are all `:a`, and mustn't be taken for items.
test "hidden items can reach the end of the sequence, on either side of a block's edge" {
  kind = each(Kind.a, :b)
  lanes = Numbers.of([numbered(kind, 1)] + List.filled(each(1, 62, 63, 64, 127), numbered(:c, 0)))
  expect shown(lanes, [:c]) == ["{kind.name} [1] at 0 to 1"]
  expect shown(lanes, [:c, kind]) == []
}

test "three kinds of different types can be walked with one hidden" {
  lanes = Lanes<Int, Text, F64>.of([:b("x"), :a(1), :b("y"), :c(0.5)])
  expect lanes.batches_without([:a, :d]).list() is [labels, sizes]
    and labels.items is :b(["x", "y"])
    and sizes.items is :c(values)
    and values == [0.5]
}

test "a walk keeps to the kinds that it was given, even if the caller's list then changes" {
  lanes = four_kinds()
  var hidden: List<Kind> = [:b], starts = List<Int>()
  for batch in lanes.batches_without(hidden) {
    hidden.push(:d)
    starts.push(batch.start)
  }

  expect starts == [0, 3, 5, 6]
}

test "every way to hide matches a plain list" (kinds: List<Kind>) {
  model = List.filled_by(kinds.size, position => numbered(kinds[position], position))
  lanes = Numbers.of(model)
  for hidden in ways_to_hide() {
    expect lanes.batches_without(hidden).map(copied) == plain_batches(model, hidden)
  }
}

test "after any edits, a walk gives each shown item once, in order, and then stays ended" (
  steps: Steps,
  hidden: List<Kind>,
) {
  (lanes, model) = run(steps)
  var batches = lanes.batches_without(hidden), walked = List<SampleItem>()
  while batches.next() is some(batch) {
    items = items_of(batch)
    expect items[0] == model[batch.start] and items.last() == model[batch.end - 1]
    if walked.last() is some(previous) { expect previous.name != items[0].name }
    walked.append(items)
  }

  expect walked == model.filter(item => not hidden.any(kind => is_of(item, kind)))
  for _ in 0..3 { expect batches.next() is none }
  expect lanes.to_list() == model
}
