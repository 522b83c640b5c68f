// Builds a drawing list and uses it for some frames. The arguments are the number of items, the
// number of frames and the number of lookups of each sort in a frame.
//
// It prints a checksum of every answer, so that two builds can be compared, and logs the times.
import mixed { Item, Kind, Lanes }
import random { Rng }

data Rectangle { x: i32, y: i32, width: i32, height: i32 }
data Clip { depth: u32 }

// The lanes hold rectangles, labels, colors and clip marks.
type Drawing = Lanes<Rectangle, Text, u32, Clip>
type Shape = Item<Rectangle, Text, u32, Clip>

type Phase = build | edit_items | read | locate | position_of | latest | change_lanes | batches

// Adds up the time and the answers of each phase.
type Totals { times: [Duration; 8] = [0s; 8], checksum: Int = 0 }

fn Totals.run(edit self, phase: Phase, work: fn() -> Int) {
  start = Clock.monotonic()
  @checksum = @checksum *% 31 +% work()
  @times[Int(phase)] += Clock.monotonic() - start
}

fn new_shape(edit rng: Rng, kind: Kind) -> Shape {
  number = rng.below(4096)
  match kind {
    :a => :a(Rectangle { x: i32(number), y: i32(number / 2), width: 20, height: 10 })
    :b => :b("label {number}")
    :c => :c(u32(number))
    :d => :d(Clip { depth: u32(number) })
  }
}

// Picks a kind by the first three kinds' weights, out of a total.
fn pick_kind(edit rng: Rng, weights: [Int; 3], total: Int) -> Kind {
  draw = rng.below(total)
  if draw < weights[0] { return :a }
  if draw < weights[0] + weights[1] { return :b }
  if draw < weights[0] + weights[1] + weights[2] { :c } else { :d }
}

fn kind_of_item(edit rng: Rng) -> Kind { pick_kind(edit rng, [3039, 800, 160], 4000) }

// Rectangles and labels come 4.5 at a time on average, so their runs are that much rarer.
fn kind_of_run(edit rng: Rng) -> Kind { pick_kind(edit rng, [16_883, 4444, 4000], 25_352) }

fn build(edit drawing: Drawing, edit rng: Rng, size: Int) -> Int {
  while drawing.size() < size {
    kind = kind_of_run(edit rng)
    length = if kind is :a | :b { 1 + rng.below(8) } else { 1 }
    for _ in 0..min(length, size - drawing.size()) { drawing.push(new_shape(edit rng, kind)) }
  }

  drawing.count(:a)
}

fn edit_place(edit rng: Rng, cursor: Int?, size: Int) -> Int {
  near = cursor else return rng.below(size)
  (near - 100 + rng.below(201)).clamp(0, size - 1)
}

fn edit_items(edit drawing: Drawing, edit rng: Rng) -> Int {
  cursor = rng.below(drawing.size())
  var sum = 0
  for round in 0..50 {
    near: Int? = if round % 2 == 0 { cursor } else { none }
    position = edit_place(edit rng, near, drawing.size() + 1)
    drawing.insert(position, new_shape(edit rng, kind_of_item(edit rng)))
    sum += match drawing.remove(edit_place(edit rng, near, drawing.size())) {
      :a(rectangle) => Int(rectangle.x)
      :b(label) => label.size
      :c(color) => Int(color)
      :d(clip) => Int(clip.depth)
    }
  }

  sum
}

fn read_items(drawing: Drawing, edit rng: Rng, lookups: Int) -> Int {
  var sum = 0
  for _ in 0..lookups {
    sum += match drawing.get(rng.below(drawing.size())) else panic("no item") {
      :a(rectangle) => Int(rectangle.x)
      :b(label) => label.size
      :c(color) => Int(color)
      :d(clip) => Int(clip.depth)
    }
  }

  sum
}

fn locate_items(drawing: Drawing, edit rng: Rng, lookups: Int) -> Int {
  var sum = 0
  for _ in 0..lookups {
    location = drawing.locate(rng.below(drawing.size())) else panic("no item")
    sum += location.index + Int(location.kind)
  }

  sum
}

// Every item is as likely as any other, so most are rectangles.
fn find_positions(drawing: Drawing, edit rng: Rng, lookups: Int) -> Int {
  labels_start = drawing.count(:a)
  colors_start = labels_start + drawing.count(:b)
  clips_start = colors_start + drawing.count(:c)
  starts = [0, labels_start, colors_start, clips_start]
  var sum = 0
  for _ in 0..lookups {
    draw = rng.below(drawing.size())
    lane = Int(draw >= labels_start) + Int(draw >= colors_start) + Int(draw >= clips_start)
    sum += drawing.position_of(Kind.all[lane], draw - starts[lane]) else panic("no item")
  }

  sum
}

fn find_latest(drawing: Drawing, edit rng: Rng, lookups: Int) -> Int {
  var sum = 0
  for round in 0..lookups {
    kind: Kind = if round % 2 == 0 { :c } else { :d }
    if drawing.latest_before(kind, rng.below(drawing.size() + 1)) is some(found) {
      sum += found.position + found.index
    }
  }

  sum
}

fn change_lanes(edit drawing: Drawing, frame: Int) -> Int {
  for edit rectangle in drawing.lane_a() { rectangle.x += 1 }
  if frame % 10 != 9 { return 0 }
  old_colors = drawing.replace_c(drawing.lane_c().map(color => color ^ 0xff)) catch refusal {
    panic("{refusal}")
  }

  old_colors.size
}

fn walk_batches(drawing: Drawing) -> Int {
  var sum = 0
  for batch in drawing.batches() {
    sum += match batch.items {
      :a(rectangles) => rectangles.size + Int(drawing.latest_c_before(batch.start) else 0)
      :b(labels) => 2 * labels.size
      :c(colors) => 3 * colors.size
      :d(clips) => 4 * clips.size
    }
  }

  sum
}

// Returns the exit code.
fn refuse_arguments() -> u8 {
  Log.line("give the numbers of items (at least 1), frames and lookups, such as 1000000 100 100000")
  2
}

fn main() -> u8 {
  numbers = Env.args().map(argument => argument.to_int())
  [some(size), some(frames), some(lookups)] = numbers else return refuse_arguments()
  if size < 1 or frames < 0 or lookups < 0 { return refuse_arguments() }

  var rng = random.new(1), drawing = Drawing.new(), totals = Totals {}
  totals.run(:build, () => build(edit drawing, edit rng, size))
  for frame in 0..frames {
    totals.run(:edit_items, () => edit_items(edit drawing, edit rng))
    totals.run(:read, () => read_items(drawing, edit rng, lookups))
    totals.run(:locate, () => locate_items(drawing, edit rng, lookups))
    totals.run(:position_of, () => find_positions(drawing, edit rng, lookups))
    totals.run(:latest, () => find_latest(drawing, edit rng, lookups))
    totals.run(:change_lanes, () => change_lanes(edit drawing, frame))
    totals.run(:batches, () => walk_batches(drawing))
  }

  Console.print("{Kind.all.map(kind => drawing.count(kind))} items, checksum {totals.checksum}")
  for phase in Phase.all {
    Log.line("{phase.name} {totals.times[Int(phase)].micros() / 1000} ms")
  }

  Log.line("total {totals.times.sum().micros() / 1000} ms")
  0
}
