import mixed { Kind, Lanes }
import ./helpers/model { Steps, run }
import ./helpers/samples { Sample, SampleItem, example, item_of, items_of }

test "batches give every item in order, and none could be longer" (steps: Steps) {
  (lanes, model) = run(steps)
  var walked = List<SampleItem>()
  for batch in lanes.batches() {
    items = items_of(batch)
    expect not items.is_empty()
    if walked.last() is some(previous) { expect previous.name != items[0].name }
    expect batch.start == walked.size and batch.end == walked.size + items.size
    walked.append(items)
  }

  expect walked == model
}

test "an empty sequence has no batches" { expect Lanes<Int, Text>.new().batches().count() == 0 }

test "removing what's between two batches joins them" {
  var lanes = Lanes<Int, Text>.of([:a(1), :b("x"), :a(2)])
  expect lanes.batches().count() == 3
  lanes.remove(1)
  expect lanes.batches().list() is [batch] and batch.items is :a([1, 2])
}

test "a batch runs across blocks of tags, and stops at the end of the sequence" {
  kind = each(Kind.all)
  size = each(1, 63, 64, 65, 128, 200)
  items = List.filled_by(size, serial => item_of(kind, serial))
  lanes = Sample.of(items)
  expect lanes.batches().map(batch => items_of(batch)) == [items]
}

test "a walk that has ended stays ended" (steps: Steps) {
  (lanes, _) = run(steps)
  var batches = lanes.batches()
  while batches.next() is not none {}
  for _ in 0..3 { expect batches.next() is none }
}

test "a walk that's copied partway goes on by itself, with or without a kind hidden" {
  lanes = example()
  var ordinary = lanes.batches(), hiding = lanes.batches_without([:c])
  for _ in 0..2 {
    _ = ordinary.next()
    _ = hiding.next()
  }

  for walk in take [copy ordinary, take ordinary] {
    expect walk.map(it => it.start) == [3, 4, 5, 6]
  }

  for walk in take [copy hiding, take hiding] { expect walk.map(it => it.start) == [3, 6] }
}
