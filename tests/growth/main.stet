// Makes bulk edits and walks of ten million items, for test/growth.sh. Its argument names a trial,
// which makes its own sequence, takes under a second, and says whether its answer was right. If an
// edit at the end visited even the earlier tags, or one elsewhere moved an item at a time, or each
// batch of a walk looked at all the later tags, its trial would take minutes.
import mixed { Lanes }

type Trial = join | walk | edit_the_end | cross_a_section | move_half | filter | cut_down

const pieces = 1_000_000
const piece_size = 10
const size = pieces * piece_size

// Each piece has the values 0 to 9, with the even ones in lane a. This pushes the items, so that a
// slow paste only slows the trials that paste.
fn sequence_of(piece_count: Int) -> Lanes<Int, Int> {
  var lanes = Lanes<Int, Int>.new()
  for _ in 0..piece_count {
    for value in 0..piece_size {
      lanes.push(if value % 2 == 0 { :a(value) } else { :b(value) })
    }
  }

  lanes
}

fn join() -> Bool {
  piece = sequence_of(1)
  var whole = Lanes<Int, Int>.new()
  for _ in 0..pieces { whole.paste(whole.size(), piece) }
  whole == sequence_of(pieces)
}

// Each item is a batch, until a kind is hidden and the other's items all join.
fn walk() -> Bool {
  whole = sequence_of(pieces)
  whole.batches_without([:c]).count() == size
    and whole.batches_without([:b]).count() == 1
    and whole.batches_without([:a, :b]).count() == 0
}

// None of these gives memory back, which would move all the items.
fn edit_the_end() -> Bool {
  piece = sequence_of(1)
  var whole = sequence_of(pieces)
  for _ in 0..pieces {
    whole.paste(size, piece)
    whole.cut(size, whole.size())
  }

  whole == sequence_of(pieces)
}

// The size crosses the edge of a section of tags each time.
fn cross_a_section() -> Bool {
  var whole = sequence_of(pieces)
  edge = size / 65_536 * 65_536
  rest = whole.cut(edge + 3, size)
  for _ in 0..pieces {
    last = whole.cut(edge - 3, edge + 3)
    whole.paste(edge - 3, last)
  }

  whole.paste(whole.size(), rest)
  whole == sequence_of(pieces)
}

// The pieces are all alike, so moving whole ones leaves an equal sequence.
fn move_half() -> Bool {
  var whole = sequence_of(pieces)
  oldest = whole.cut(0, size / 2)
  whole.paste(piece_size, oldest)
  whole == sequence_of(pieces)
}

fn filter() -> Bool {
  var whole = sequence_of(pieces)
  culled = whole.filter_a(value => value < 4)
  culled.size == 3 * pieces and whole.size() == 7 * pieces
}

fn cut_down() -> Bool {
  var whole = sequence_of(pieces)
  for _ in 0..pieces { whole.cut(whole.size() - piece_size, whole.size()) }
  whole.is_empty()
}

fn main() {
  trial = Trial.from_name(Env.args().first()?.utf8() else "") else panic("name a trial")
  is_right = match trial {
    :join => join()
    :walk => walk()
    :edit_the_end => edit_the_end()
    :cross_a_section => cross_a_section()
    :move_half => move_half()
    :filter => filter()
    :cut_down => cut_down()
  }

  Console.print(if is_right { "right" } else { "wrong answer" })
}
