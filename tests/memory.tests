// How much memory a sequence holds after a cut or a splice, beside one that's built afresh.
import mixed { Kind }
import runtime
import tasks
import ./helpers/numbers { Numbers, numbered }

// The runtime only counts single bytes in work that has a limit on memory.
fn counting_bytes(work: fn()) {
  tasks.isolated(limits: tasks.Limits { memory: 1 << 30 }, () => work())
}

fn bytes_left() -> Int {
  runtime.read(:memory_left) else panic("bytes aren't being counted")
}

// Returns the bytes that dropping a sequence frees.
fn bytes_held(take lanes: Numbers) -> Int {
  before = bytes_left()
  _ = take lanes
  bytes_left() - before
}

// It takes the sequence, since a copy wouldn't have its spare room.
fn expect_as_if_fresh(take lanes: Numbers) {
  fresh = Numbers.of(lanes.to_list())
  expect lanes == fresh and Set.of([copy fresh]).has(lanes)

  fresh_bytes = bytes_held(take fresh)
  expect fresh_bytes > 0
  expect bytes_held(take lanes) <= fresh_bytes + fresh_bytes / 4
}

type Length = Int where 0 <= it <= 3000
type Runs = List<(Kind, Length)> where it.size <= 6

// A sequence has the `items`. It once had the `removed` ones too, and still has their room.
data History { items: Runs, removed: Runs }

fn History.lanes(self) -> Numbers {
  var lanes = Numbers.new()
  for (kind, length) in @items + @removed {
    for _ in 0..length { lanes.push(numbered(kind, lanes.size())) }
  }

  for _ in 0..@removed.sum(run => run.1) { lanes.remove(lanes.size() - 1) }
  lanes
}

// Cuts the range, or splices over it if there's a piece.
fn check_edit(take lanes: Numbers, start: Int, end: Int, take piece: Numbers?) {
  had = lanes.size()
  returned = match take piece {
    some(items) => lanes.splice(start, end, items)
    none => lanes.cut(start, end)
  }

  expect_as_if_fresh(take returned)
  if 2 * lanes.size() < had { expect_as_if_fresh(take lanes) }
}

test "what a cut or a splice returns, or leaves of under half, holds what a fresh sequence would" (
  history: History,
  piece: History?,
  kept_first: u16,
  kept_last: u16,
) {
  counting_bytes(() => {
    lanes = history.lanes()
    start = Int(kept_first) % (lanes.size() + 1)
    end = lanes.size() - Int(kept_last) % (lanes.size() - start + 1)
    check_edit(take lanes, start, end, piece.map(it => it.lanes()))
  })
}

fn short_with_room(size: Int) -> Numbers {
  History {
    items: List.filled_by(size, n => (Kind.all[n % 3], 1)),
    removed: Kind.all.map(kind => (kind, 100)),
  }.lanes()
}

test "every edit of a short sequence gives its room back, right up to half" {
  size = each(0..=6)
  piece_size: Int? = each(none, 0, 1, 2)
  counting_bytes(() => {
    for end in 0..=size {
      for start in 0..=end {
        check_edit(short_with_room(size), start, end, piece_size.map(short_with_room))
      }
    }
  })
}

test "a cut gives back the room for many sections of tags" {
  counting_bytes(() => {
    var lanes = Numbers.of(Kind.all.map(kind => numbered(kind, 0)))
    while lanes.size() < 500_000 { lanes.paste(lanes.size(), lanes) }
    end = lanes.size() - 3
    check_edit(take lanes, 3, end, none)
  })
}

// Giving the room back would move every item, and so make these edits slower.
test "an edit that leaves half keeps its room, even a splice that first takes out everything" {
  counting_bytes(() => {
    untouched = bytes_held(short_with_room(6))
    var cut = short_with_room(6), spliced = short_with_room(6)
    cut.cut(3, 6)
    spliced.splice(0, 6, short_with_room(3))
    expect bytes_held(take cut) == untouched and bytes_held(take spliced) == untouched
  })
}
