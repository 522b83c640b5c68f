// Items that can't be copied. Each reports when it's dropped, so these tests also notice one that's
// lost, or dropped twice.
import mixed { Kind, Lanes, WrongLength }
import ./helpers/model { Step, Trial }
import ./helpers/stubs { Serial, Stub, batch_text, lanes_for, read_each, stubs_for }

port Bin {
  discard(number: Int)
}

unique type Ticket { number: Int } cleanup Bin.discard(number)

Ticket is Serial {
  fn with_serial(serial: Int) -> Ticket { Ticket { number: serial } }
  fn serial(self) -> Int { @number }
}

type FakeBin { numbers: List<Int> = [] }

FakeBin is Bin {
  fn discard(edit self, number: Int) { @numbers.push(number) }
}

with Bin = FakeBin {}

type Tickets = Lanes<Ticket, Ticket, Ticket, Ticket>

fn tickets_for(stubs: [Stub]) -> Tickets { lanes_for(stubs) }

// Offers new tickets with these numbers, and returns the ones that they replaced.
fn offer(edit lanes: Tickets, kind: Kind, numbers: [Int]) -> List<Ticket> {
  tickets = numbers.map(number => Ticket { number })
  match kind {
    :a => lanes.replace_a(tickets)
    :b => lanes.replace_b(tickets)
    :c => lanes.replace_c(tickets)
    :d => lanes.replace_d(tickets)
  }
}

test "edits move each ticket, and drop none" (kinds: List<Kind>, steps: List<Step>) {
  var trial = Trial<Ticket, Ticket, Ticket, Ticket>.of(kinds), dropped = List<Int>()
  for step in steps {
    var taken = trial.take_step(step)
    expect Bin.numbers == dropped

    dropped.append(read_each(taken).map(stub => stub.serial))
    while not taken.is_empty() { _ = taken.remove(0) }
    expect Bin.numbers == dropped
  }

  issued = trial.issued
  _ = take trial
  expect Bin.numbers.sorted() == List.filled_by(issued, number => number)
}

test "a cut, a paste and a filter drop nothing, and each ticket is dropped once in the end" {
  var lanes = Lanes<Ticket, Ticket>.of([
    :a(Ticket { number: 1 }),
    :b(Ticket { number: 2 }),
    :a(Ticket { number: 3 }),
    :b(Ticket { number: 4 }),
  ])

  piece = lanes.cut(0, 2)
  lanes.paste(lanes.size(), piece)
  removed = lanes.filter_a(ticket => ticket.number == 1)
  expect removed.map(ticket => ticket.number) == [3]
  expect lanes.size() == 3
  expect lanes.get(0) is some(:b(first)) and first.number == 4
  expect lanes.get(1) is some(:a(second)) and second.number == 1
  expect lanes.get(2) is some(:b(third)) and third.number == 2
  expect Bin.numbers == []

  _ = take lanes
  _ = take removed
  expect Bin.numbers.sorted() == [1, 2, 3, 4]
}

test "a cut that gives memory back drops nothing, and can be pasted back" {
  stubs = List.filled_by(5, n => Stub { kind: Kind.all[n % 2], serial: n + 1 })
  var lanes = tickets_for(stubs)
  piece = lanes.cut(1, 5)
  expect read_each(lanes) == stubs[..1] and read_each(piece) == stubs[1..]
  lanes.paste(1, piece)
  expect read_each(lanes) == stubs and Bin.numbers == []

  _ = take lanes
  expect Bin.numbers.sorted() == [1, 2, 3, 4, 5]
}

test "getting the memory back as README.md shows drops nothing" {
  stubs = stubs_for([:a, :b, :a], 1)
  var lanes = tickets_for(stubs)
  lanes = lanes.cut(0, lanes.size())
  expect read_each(lanes) == stubs and Bin.numbers == []

  _ = take lanes
  expect Bin.numbers.sorted() == [1, 2, 3]
}

test "batches lend every ticket in order, and drop none" (kinds: List<Kind>) {
  model = stubs_for(kinds)
  lanes = tickets_for(model)
  walked = lanes.batches().map(batch => {
    (:a(tickets) | :b(tickets) | :c(tickets) | :d(tickets)) = batch.items
    tickets.map(ticket => Stub { kind: batch.items.kind(), serial: ticket.number })
  })

  expect walked == model.chunks_by(stub => stub.kind).map(run => copy run)
  expect Bin.numbers == []
}

test "a walk with a kind or a spare lane hidden lends the other tickets, and drops none" {
  lanes = Lanes<Ticket, Ticket>.of([
    :a(Ticket { number: 1 }),
    :a(Ticket { number: 2 }),
    :b(Ticket { number: 3 }),
  ])

  expect lanes.batches_without([:c]).map(batch_text) == ["a [1, 2] at 0 to 2", "b [3] at 2 to 3"]
  expect lanes.batches_without([:a]).map(batch_text) == ["b [3] at 2 to 3"]
  expect Bin.numbers == []

  _ = take lanes
  expect Bin.numbers.sorted() == [1, 2, 3]
}

test "an accepted lane hands back the old tickets, and drops none" (kinds: List<Kind>, kind: Kind) {
  model = stubs_for(kinds)
  var lanes = tickets_for(model)
  numbers = model.filter(stub => stub.kind == kind).map(stub => stub.serial)

  replaced = offer(edit lanes, kind, numbers.map(number => -1 - number))
  expect replaced.map(ticket => ticket.number) == numbers
  expect read_each(lanes) == model.map(stub => if stub.kind == kind {
    Stub { kind, serial: -1 - stub.serial }
  } else {
    stub
  })

  expect Bin.numbers == []
}

test "a refused lane's tickets are dropped, and no others" (
  kinds: List<Kind>,
  kind: Kind,
  given: u8,
) {
  model = stubs_for(kinds)
  var lanes = tickets_for(model)
  expected = kinds.count(other => other == kind)
  for length in [0, expected - 1, expected + 1, Int(given)] {
    if length < 0 or length == expected { continue }
    numbers = List.filled_by(length, index => -1 - index)
    dropped_before = Bin.numbers.size
    expect offer(edit lanes, kind, numbers) fails WrongLength(refusal)
      and refusal == WrongLength { kind, expected, given: length }
    expect Bin.numbers[dropped_before..] == numbers
    expect read_each(lanes) == model
  }
}
