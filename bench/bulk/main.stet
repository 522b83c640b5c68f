// Times the bulk edits beside copying the items out and rebuilding the sequence. Its argument is
// the number of items.
import mixed { Item, Lanes }
import random { Rng }

data Rectangle { x: i32, y: i32, width: i32, height: i32 }

// The lanes hold rectangles, labels and colors.
type Drawing = Lanes<Rectangle, Text, u32>
type Shape = Item<Rectangle, Text, u32>

// Three items in four are rectangles.
fn new_shape(edit rng: Rng) -> Shape {
  number = rng.below(1000)
  match rng.below(20) {
    0 => :c(u32(number))
    1..=4 => :b("label {number}")
    else => :a(Rectangle { x: i32(number), y: 0, width: 20, height: 10 })
  }
}

// Returns the best of five times, each on a fresh copy, and what the edit leaves.
fn best_time(start: Drawing, change: fn(edit Drawing)) -> (Duration, Drawing) {
  var best = 24h, drawing = Drawing.new()
  for _ in 0..5 {
    drawing = start
    began = Clock.monotonic()
    change(edit drawing)
    best = min(best, Clock.monotonic() - began)
  }

  (best, drawing)
}

fn compare(job: Str, start: Drawing, change: fn(edit Drawing), change_list: fn(edit List<Shape>)) {
  (bulk_time, edited) = best_time(start, change)
  (rebuild_time, rebuilt) = best_time(start, (edit drawing) => {
    var shapes = drawing.to_list()
    change_list(edit shapes)
    drawing = Drawing.of(shapes)
  })

  if edited != rebuilt { panic("the edit doesn't match the plain list") }
  Console.print("{job}: {bulk_time}, or {rebuild_time} by rebuilding")
}

fn compare_edits(start: Drawing, pasted: [Shape]) {
  middle = start.size() / 2
  end = middle + pasted.size
  piece = Drawing.of(pasted)
  compare(
    "Cut from the middle",
    start,
    (edit drawing) => _ = drawing.cut(middle, end),
    (edit shapes) => shapes.remove_range(middle, end),
  )

  compare(
    "Cut the oldest",
    start,
    (edit drawing) => _ = drawing.cut(0, pasted.size),
    (edit shapes) => shapes.remove_range(0, pasted.size),
  )

  compare(
    "Paste in the middle",
    start,
    (edit drawing) => drawing.paste(middle, piece),
    (edit shapes) => shapes.replace_range(middle, middle, pasted),
  )

  compare(
    "Splice in the middle",
    start,
    (edit drawing) => _ = drawing.splice(middle, end, piece),
    (edit shapes) => shapes.replace_range(middle, end, pasted),
  )

  for percent in [10, 50, 100] {
    compare(
      "Cull {percent}% of the rectangles",
      start,
      (edit drawing) => _ = drawing.filter_a(rectangle => rectangle.x / 10 >= percent),
      (edit shapes) => shapes.retain(shape => not (shape is :a(it) and it.x / 10 < percent)),
    )
  }
}

// The time for each piece shouldn't grow with the sequence.
fn time_the_end(piece: Drawing, pieces: Int) {
  var whole = Drawing.new()
  began = Clock.monotonic()
  for _ in 0..pieces { whole.paste(whole.size(), piece) }
  joined = Clock.monotonic()
  while not whole.is_empty() { whole.cut(whole.size() - piece.size(), whole.size()) }
  emptied = Clock.monotonic()
  Console.print(
    "Join {pieces} pieces: {joined - began}, and cut them off again: {emptied - joined}"
  )
}

fn main() -> u8 {
  size = Env.args().first()?.to_int() else 0
  if size < 1000 {
    Log.line("give the number of items (at least 1000), such as 1000000")
    return 2
  }

  var rng = random.new(1)
  start = Drawing.of(List.filled_by(size, _ => new_shape(edit rng)))
  compare_edits(start, List.filled_by(size / 100, _ => new_shape(edit rng)))

  piece = Drawing.of(List.filled_by(10, _ => new_shape(edit rng)))
  for pieces in [size / 1000, size / 10] { time_the_end(piece, pieces) }
  0
}
