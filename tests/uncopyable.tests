// Items that can't be copied. Each reports when it's dropped, so these tests also notice one that's
// lost, or dropped twice.
import mixed { Item, Kind, Lanes, WrongLength }
import ./model { range_in }

port Bin {
  discard(number: Int)
}

unique type Ticket { number: Int } cleanup Bin.discard(number)

type FakeBin { numbers: List<Int> = [] }

FakeBin is Bin {
  fn discard(edit self, number: Int) { @numbers.push(number) }
}

with Bin = FakeBin {}

type Tickets = Lanes<Ticket, Ticket, Ticket, Ticket>
type TicketItem = Item<Ticket, Ticket, Ticket, Ticket>

// What the plain list holds in place of a ticket.
data Stub { kind: Kind, number: Int }

fn ticket_for(stub: Stub) -> TicketItem {
  ticket = Ticket { number: stub.number }
  match stub.kind {
    :a => :a(ticket)
    :b => :b(ticket)
    :c => :c(ticket)
    :d => :d(ticket)
  }
}

fn stub_of(item: TicketItem) -> Stub {
  (:a(ticket) | :b(ticket) | :c(ticket) | :d(ticket)) = item
  Stub { kind: item.kind(), number: ticket.number }
}

fn stubs_for(kinds: [Kind]) -> List<Stub> {
  List.filled_by(kinds.size, number => Stub { kind: kinds[number], number })
}

fn tickets_for(stubs: [Stub]) -> Tickets { Tickets.of(stubs.map(ticket_for)) }

fn read_each(lanes: Tickets) -> List<Stub> {
  List.filled_by(lanes.size(), position => {
    item = lanes.get(position) else panic("no item")
    (:a(ticket) | :b(ticket) | :c(ticket) | :d(ticket)) = item
    Stub { kind: item.kind(), number: ticket.number }
  })
}

// Offers new tickets with these numbers, and returns the ones that they replaced.
fn offer(edit lanes: Tickets, kind: Kind, numbers: [Int]) -> List<Ticket> {
  tickets = numbers.map(number => Ticket { number })
  match kind {
    :a => lanes.replace_a(tickets)
    :b => lanes.replace_b(tickets)
    :c => lanes.replace_c(tickets)
    :d => lanes.replace_d(tickets)
  }
}

// A place is taken modulo the size.
type Edit =
  | push(Kind)
  | insert(Kind, u8)
  | remove(u8)
  | move_range(u8, u8, u8)
  | splice(u8, u8, List<Kind>)

test "edits move each ticket, and drop none" (kinds: List<Kind>, edits: List<Edit>) {
  var model = stubs_for(kinds), issued = kinds.size, removed_numbers = List<Int>()
  var lanes = tickets_for(model)
  for step in edits {
    match step {
      :push(kind) => {
        model.push(Stub { kind, number: issued })
        lanes.push(ticket_for(Stub { kind, number: issued }))
        issued += 1
      }
      :insert(kind, place) => {
        position = Int(place) % (model.size + 1)
        model.insert(position, Stub { kind, number: issued })
        lanes.insert(position, ticket_for(Stub { kind, number: issued }))
        issued += 1
      }
      :remove(place) => if not model.is_empty() {
        position = Int(place) % model.size
        removed = lanes.remove(position)
        expect stub_of(removed) == model.remove(position)
        expect Bin.numbers == removed_numbers
        removed_numbers.push(stub_of(removed).number)
      }
      :move_range(place, length, target) => {
        (start, end) = range_in(model.size, place, length)
        piece = lanes.cut(start, end)
        stubs = copy model[start..end]
        model.remove_range(start, end)
        expect read_each(piece) == stubs and read_each(lanes) == model

        position = Int(target) % (model.size + 1)
        lanes.paste(position, piece)
        model = model[..position] + stubs + model[position..]
      }
      :splice(place, length, new_kinds) => {
        (start, end) = range_in(model.size, place, length)
        stubs = List.filled_by(new_kinds.size, n => Stub { kind: new_kinds[n], number: issued + n })
        issued += stubs.size
        var replaced = lanes.splice(start, end, tickets_for(stubs))
        expect read_each(replaced) == model[start..end]
        expect Bin.numbers == removed_numbers
        model = model[..start] + stubs + model[end..]
        while not replaced.is_empty() { removed_numbers.push(stub_of(replaced.remove(0)).number) }
      }
    }

    expect read_each(lanes) == model
    expect Bin.numbers == removed_numbers
  }

  _ = take lanes
  expect Bin.numbers.sorted() == List.filled_by(issued, number => number)
}

test "batches lend every ticket in order, and drop none" (kinds: List<Kind>) {
  model = stubs_for(kinds)
  lanes = tickets_for(model)
  walked = lanes.batches().map(batch => {
    (:a(tickets) | :b(tickets) | :c(tickets) | :d(tickets)) = batch.items
    tickets.map(ticket => Stub { kind: batch.items.kind(), number: ticket.number })
  })

  expect walked == model.chunks_by(stub => stub.kind).map(run => copy run)
  expect Bin.numbers == []
}

test "an accepted lane hands back the old tickets, and drops none" (kinds: List<Kind>, kind: Kind) {
  model = stubs_for(kinds)
  var lanes = tickets_for(model)
  numbers = model.filter(stub => stub.kind == kind).map(stub => stub.number)

  replaced = offer(edit lanes, kind, numbers.map(number => -1 - number))
  expect replaced.map(ticket => ticket.number) == numbers
  expect read_each(lanes) == model.map(stub => if stub.kind == kind {
    Stub { kind, number: -1 - stub.number }
  } else {
    stub
  })

  expect Bin.numbers == []
}

test "a refused lane's tickets are dropped, and no others" (
  kinds: List<Kind>,
  kind: Kind,
  given: u8,
) {
  model = stubs_for(kinds)
  var lanes = tickets_for(model)
  expected = kinds.count(other => other == kind)
  for length in [0, expected - 1, expected + 1, Int(given)] {
    if length < 0 or length == expected { continue }
    numbers = List.filled_by(length, index => -1 - index)
    dropped_before = Bin.numbers.size
    expect offer(edit lanes, kind, numbers) fails WrongLength(refusal)
      and refusal == WrongLength { kind, expected, given: length }
    expect Bin.numbers[dropped_before..] == numbers
    expect read_each(lanes) == model
  }
}
