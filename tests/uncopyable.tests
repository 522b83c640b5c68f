// Items that can't be copied. Each reports when it's dropped, so these tests also notice one that's
// lost, or dropped twice.
import mixed { Item, Kind, Lanes, WrongLength }
import ./helpers/model { range_in }
import ./helpers/stubs { Serial, batch_text }

port Bin {
  discard(number: Int)
}

unique type Ticket { number: Int } cleanup Bin.discard(number)

Ticket is Serial {
  fn serial(self) -> Int { @number }
}

type FakeBin { numbers: List<Int> = [] }

FakeBin is Bin {
  fn discard(edit self, number: Int) { @numbers.push(number) }
}

with Bin = FakeBin {}

type Tickets = Lanes<Ticket, Ticket, Ticket, Ticket>
type TicketItem = Item<Ticket, Ticket, Ticket, Ticket>

// What the plain list holds in place of a ticket.
data Stub { kind: Kind, number: Int }

fn ticket_for(stub: Stub) -> TicketItem {
  ticket = Ticket { number: stub.number }
  match stub.kind {
    :a => :a(ticket)
    :b => :b(ticket)
    :c => :c(ticket)
    :d => :d(ticket)
  }
}

fn stub_of(item: TicketItem) -> Stub {
  (:a(ticket) | :b(ticket) | :c(ticket) | :d(ticket)) = item
  Stub { kind: item.kind(), number: ticket.number }
}

fn stubs_for(kinds: [Kind]) -> List<Stub> {
  List.filled_by(kinds.size, number => Stub { kind: kinds[number], number })
}

fn tickets_for(stubs: [Stub]) -> Tickets { Tickets.of(stubs.map(ticket_for)) }

fn read_each(lanes: Tickets) -> List<Stub> {
  List.filled_by(lanes.size(), position => {
    item = lanes.get(position) else panic("no item")
    (:a(ticket) | :b(ticket) | :c(ticket) | :d(ticket)) = item
    Stub { kind: item.kind(), number: ticket.number }
  })
}

// Offers new tickets with these numbers, and returns the ones that they replaced.
fn offer(edit lanes: Tickets, kind: Kind, numbers: [Int]) -> List<Ticket> {
  tickets = numbers.map(number => Ticket { number })
  match kind {
    :a => lanes.replace_a(tickets)
    :b => lanes.replace_b(tickets)
    :c => lanes.replace_c(tickets)
    :d => lanes.replace_d(tickets)
  }
}

fn filter_tickets(edit lanes: Tickets, kind: Kind, keep: fn(Int) -> Bool) -> List<Ticket> {
  match kind {
    :a => lanes.filter_a(ticket => keep(ticket.number))
    :b => lanes.filter_b(ticket => keep(ticket.number))
    :c => lanes.filter_c(ticket => keep(ticket.number))
    :d => lanes.filter_d(ticket => keep(ticket.number))
  }
}

// Each bit of the pattern decides for one number in 8.
fn passes(number: Int, pattern: u8) -> Bool { ((pattern >> (number % 8)) & 1) == 1 }

// A place is taken modulo the size.
type Edit =
  | push(Kind)
  | insert(Kind, u8)
  | remove(u8)
  | move_range(u8, u8, u8)
  | splice(u8, u8, List<Kind>)
  | filter(Kind, u8)

test "edits move each ticket, and drop none" (kinds: List<Kind>, edits: List<Edit>) {
  var model = stubs_for(kinds), issued = kinds.size, removed_numbers = List<Int>()
  var lanes = tickets_for(model)
  for step in edits {
    match step {
      :push(kind) => {
        model.push(Stub { kind, number: issued })
        lanes.push(ticket_for(Stub { kind, number: issued }))
        issued += 1
      }
      :insert(kind, place) => {
        position = Int(place) % (model.size + 1)
        model.insert(position, Stub { kind, number: issued })
        lanes.insert(position, ticket_for(Stub { kind, number: issued }))
        issued += 1
      }
      :remove(place) => if not model.is_empty() {
        position = Int(place) % model.size
        removed = lanes.remove(position)
        expect stub_of(removed) == model.remove(position)
        expect Bin.numbers == removed_numbers
        removed_numbers.push(stub_of(removed).number)
      }
      :move_range(place, length, target) => {
        (start, end) = range_in(model.size, place, length)
        piece = lanes.cut(start, end)
        stubs = copy model[start..end]
        model.remove_range(start, end)
        expect read_each(piece) == stubs and read_each(lanes) == model

        position = Int(target) % (model.size + 1)
        lanes.paste(position, piece)
        model = model[..position] + stubs + model[position..]
      }
      :splice(place, length, new_kinds) => {
        (start, end) = range_in(model.size, place, length)
        stubs = List.filled_by(new_kinds.size, n => Stub { kind: new_kinds[n], number: issued + n })
        issued += stubs.size
        var replaced = lanes.splice(start, end, tickets_for(stubs))
        expect read_each(replaced) == model[start..end]
        expect Bin.numbers == removed_numbers
        model = model[..start] + stubs + model[end..]
        while not replaced.is_empty() { removed_numbers.push(stub_of(replaced.remove(0)).number) }
      }
      :filter(kind, pattern) => {
        leaving = model.filter(stub => stub.kind == kind and not passes(stub.number, pattern))
        removed = filter_tickets(edit lanes, kind, number => passes(number, pattern))
        expect removed.map(ticket => Stub { kind, number: ticket.number }) == leaving
        expect Bin.numbers == removed_numbers
        model.retain(stub => not leaving.has(stub))
        for ticket in take removed { removed_numbers.push(ticket.number) }
      }
    }

    expect read_each(lanes) == model
    expect Bin.numbers == removed_numbers
  }

  _ = take lanes
  expect Bin.numbers.sorted() == List.filled_by(issued, number => number)
}

test "a cut, a paste and a filter drop nothing, and each ticket is dropped once in the end" {
  var lanes = Lanes<Ticket, Ticket>.of([
    :a(Ticket { number: 1 }),
    :b(Ticket { number: 2 }),
    :a(Ticket { number: 3 }),
    :b(Ticket { number: 4 }),
  ])

  piece = lanes.cut(0, 2)
  lanes.paste(lanes.size(), piece)
  removed = lanes.filter_a(ticket => ticket.number == 1)
  expect removed.map(ticket => ticket.number) == [3]
  expect lanes.size() == 3
  expect lanes.get(0) is some(:b(first)) and first.number == 4
  expect lanes.get(1) is some(:a(second)) and second.number == 1
  expect lanes.get(2) is some(:b(third)) and third.number == 2
  expect Bin.numbers == []

  _ = take lanes
  _ = take removed
  expect Bin.numbers.sorted() == [1, 2, 3, 4]
}

test "a cut that gives memory back drops nothing, and can be pasted back" {
  stubs = List.filled_by(5, n => Stub { kind: Kind.all[n % 2], number: n + 1 })
  var lanes = tickets_for(stubs)
  piece = lanes.cut(1, 5)
  expect read_each(lanes) == stubs[..1] and read_each(piece) == stubs[1..]
  lanes.paste(1, piece)
  expect read_each(lanes) == stubs and Bin.numbers == []

  _ = take lanes
  expect Bin.numbers.sorted() == [1, 2, 3, 4, 5]
}

test "batches lend every ticket in order, and drop none" (kinds: List<Kind>) {
  model = stubs_for(kinds)
  lanes = tickets_for(model)
  walked = lanes.batches().map(batch => {
    (:a(tickets) | :b(tickets) | :c(tickets) | :d(tickets)) = batch.items
    tickets.map(ticket => Stub { kind: batch.items.kind(), number: ticket.number })
  })

  expect walked == model.chunks_by(stub => stub.kind).map(run => copy run)
  expect Bin.numbers == []
}

test "a walk with a kind or a spare lane hidden lends the other tickets, and drops none" {
  lanes = Lanes<Ticket, Ticket>.of([
    :a(Ticket { number: 1 }),
    :a(Ticket { number: 2 }),
    :b(Ticket { number: 3 }),
  ])

  expect lanes.batches_without([:c]).map(batch_text) == ["a [1, 2] at 0 to 2", "b [3] at 2 to 3"]
  expect lanes.batches_without([:a]).map(batch_text) == ["b [3] at 2 to 3"]
  expect Bin.numbers == []

  _ = take lanes
  expect Bin.numbers.sorted() == [1, 2, 3]
}

test "an accepted lane hands back the old tickets, and drops none" (kinds: List<Kind>, kind: Kind) {
  model = stubs_for(kinds)
  var lanes = tickets_for(model)
  numbers = model.filter(stub => stub.kind == kind).map(stub => stub.number)

  replaced = offer(edit lanes, kind, numbers.map(number => -1 - number))
  expect replaced.map(ticket => ticket.number) == numbers
  expect read_each(lanes) == model.map(stub => if stub.kind == kind {
    Stub { kind, number: -1 - stub.number }
  } else {
    stub
  })

  expect Bin.numbers == []
}

test "a refused lane's tickets are dropped, and no others" (
  kinds: List<Kind>,
  kind: Kind,
  given: u8,
) {
  model = stubs_for(kinds)
  var lanes = tickets_for(model)
  expected = kinds.count(other => other == kind)
  for length in [0, expected - 1, expected + 1, Int(given)] {
    if length < 0 or length == expected { continue }
    numbers = List.filled_by(length, index => -1 - index)
    dropped_before = Bin.numbers.size
    expect offer(edit lanes, kind, numbers) fails WrongLength(refusal)
      and refusal == WrongLength { kind, expected, given: length }
    expect Bin.numbers[dropped_before..] == numbers
    expect read_each(lanes) == model
  }
}
