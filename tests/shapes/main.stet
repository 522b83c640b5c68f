// Compares every call with a plain list, at every position, on shapes that strain the tags' 16-bit
// counts. test/shapes.sh releases it, so that it runs the real vector instructions.
import mixed { Kind }
import random { Rng }
import /tests/helpers/numbers { Numbered, Numbers, numbered, value_of }
import /tests/helpers/plain {
  Pattern, copied, plain_batches, plain_list, wrong_hidden_walks, wrong_lookups,
}

// The number of items that one set of 16-bit counts covers.
const section = 65_536

// The first positions of a block, a page and a section of tags.
const edges = [64, 2048, section, 2 * section]

type Shape = runs(List<(Kind, Int)>) | drawn(Pattern, Int)

fn shapes() -> List<Shape> {
  var all: List<Shape> = [:runs([]), :drawn(:long_runs, 33 * section + 1)]
  for number, kind in Kind.all {
    other = Kind.all[(number + 1) % 4]
    rare = Kind.all[(number + 2) % 4]
    for length in [section - 1, section, section + 1] {
      all.push(:runs([(kind, length)]))
      all.push(:runs([(kind, length), (other, length), (kind, 1)]))
    }

    // Gaps: whole sections have none of the rare kind.
    all.push(:runs([(rare, 1), (kind, 3 * section), (rare, 1), (other, section + 1), (rare, 1)]))
    all.push(:runs([(kind, section - 1), (rare, 2), (other, 2 * section + 70)]))
  }

  for pattern in [Pattern.drawing, :uniform, :long_runs] {
    for size in [2047, 2 * section - 3, 5 * section] { all.push(:drawn(pattern, size)) }
  }

  all
}

fn Shape.items(self, edit rng: Rng) -> List<Numbered> {
  match self {
    :drawn(pattern, size) => plain_list(edit rng, pattern, size)
    :runs(runs) => {
      var items = List<Numbered>()
      for (kind, length) in runs {
        for _ in 0..length { items.push(numbered(kind, items.size)) }
      }

      items
    }
  }
}

fn item_at(lanes: Numbers, position: Int) -> Numbered? {
  item = try lanes.get(position)
  (:a(value) | :b(value) | :c(value) | :d(value)) = item
  numbered(item.kind(), value)
}

fn latest_values(lanes: Numbers, position: Int) -> [Int?; 4] {
  [
    lanes.latest_a_before(position),
    lanes.latest_b_before(position),
    lanes.latest_c_before(position),
    lanes.latest_d_before(position),
  ]
}

fn wrong_answers(lanes: Numbers, model: [Numbered]) -> List<Text> {
  var wrong = wrong_lookups(lanes, model, 1)
  var latest: [Int?; 4] = [none; 4], values = List.filled(4, List<Int>())
  for position in 0..=model.size {
    if latest_values(lanes, position) != latest { wrong.push("latest items before {position}") }
    if item_at(lanes, position) != model.get(position) { wrong.push("get({position})") }
    item = model.get(position) else break
    latest[Int(item.kind())] = value_of(item)
    values[Int(item.kind())].push(value_of(item))
  }

  for number, lane in [lanes.lane_a(), lanes.lane_b(), lanes.lane_c(), lanes.lane_d()] {
    if lane != values[number] { wrong.push("lane {Kind.all[number]}") }
  }

  if lanes.to_list() != model { wrong.push("to_list") }
  if lanes.batches().map(copied) != plain_batches(model, []) { wrong.push("batches") }
  if not Set.of([Numbers.of(model)]).has(lanes) { wrong.push("use as a key") }
  wrong
}

// Lists both ends, each side of each edge, and some positions at random.
fn places(edit rng: Rng, last: Int) -> List<Int> {
  beside_edges = edges.flat_map(edge => [edge - 1, edge]).filter(position => position < last)
  [last, 0] + beside_edges + List.filled_by(6, _ => rng.below(last + 1))
}

type Mismatch { stage: Text, wrong: List<Text> }

fn compare(stage: Str, lanes: Numbers, model: [Numbered]) {
  wrong = wrong_answers(lanes, model)
  if not wrong.is_empty() { fail Mismatch { stage, wrong } }
}

// Sixteen walks cost about as much as all of `compare`, so this isn't done at every stage.
fn compare_hidden_walks(stage: Str, lanes: Numbers, model: [Numbered]) {
  wrong = wrong_hidden_walks(lanes, model)
  if not wrong.is_empty() { fail Mismatch { stage, wrong } }
}

// Inserts and removals are compared apart, since a slip in one could undo a slip in the other.
fn try_shape(edit rng: Rng, shape: Shape) {
  var model = shape.items(edit rng)
  var lanes = Numbers.of(model)
  compare("pushes", lanes, model)
  compare_hidden_walks("pushes", lanes, model)

  for round, position in places(edit rng, model.size) {
    item = numbered(Kind.all[rng.below(4)], -1 - round)
    lanes.insert(position, item)
    model.insert(position, item)
  }

  compare("inserts", lanes, model)

  // This goes down past the first size.
  for place in places(edit rng, model.size - 1) + [0, 0, 0] {
    if model.is_empty() { break }
    position = min(place, model.size - 1)
    if lanes.remove(position) != model.remove(position) {
      fail Mismatch { stage: "removals", wrong: ["remove({position})"] }
    }
  }

  compare("removals", lanes, model)
  try_ranges(edit rng, edit lanes, edit model)
  compare("cuts, pastes and splices", lanes, model)
  try_filters(edit rng, edit lanes, edit model)
  compare("filters", lanes, model)
  compare_hidden_walks("filters", lanes, model)
}

// Moves a range that starts at each place. Every other one replaces some items where it lands.
fn try_ranges(edit rng: Rng, edit lanes: Numbers, edit model: List<Numbered>) {
  for round, place in places(edit rng, model.size) {
    start = min(place, model.size)
    end = start + rng.below(model.size - start + 1)
    piece = lanes.cut(start, end)
    items = copy model[start..end]
    model.remove_range(start, end)
    if piece != Numbers.of(items) {
      fail Mismatch { stage: "cuts", wrong: ["cut({start}, {end})"] }
    }

    position = rng.below(model.size + 1)
    var replaced_end = position
    if round % 2 == 0 {
      lanes.paste(position, piece)
    } else {
      replaced_end = min(position + rng.below(200), model.size)
      replaced = lanes.splice(position, replaced_end, piece)
      if replaced != Numbers.of(copy model[position..replaced_end]) {
        fail Mismatch { stage: "splices", wrong: ["splice({position}, {replaced_end})"] }
      }
    }

    model.replace_range(position, replaced_end, items)
  }
}

// The lanes lose all their items, half, a few, or ones that are about a section apart.
fn try_filters(edit rng: Rng, edit lanes: Numbers, edit model: List<Numbered>) {
  for kind in Kind.all {
    gap = [1, 2, 100, section + 1][rng.below(4)]
    removed = match kind {
      :a => lanes.filter_a(value => value % gap != 0)
      :b => lanes.filter_b(value => value % gap != 0)
      :c => lanes.filter_c(value => value % gap != 0)
      :d => lanes.filter_d(value => value % gap != 0)
    }

    failing = model.filter(item => item.kind() == kind and value_of(item) % gap == 0)
    if removed != failing.map(value_of) {
      fail Mismatch { stage: "filters", wrong: ["lane {kind}, with a gap of {gap}"] }
    }

    model.retain(item => item.kind() != kind or value_of(item) % gap != 0)
  }
}

fn main() -> u8 {
  var rng = random.new(1)
  all = shapes()
  for shape in all {
    try_shape(edit rng, shape) catch mismatch {
      Console.print("{shape} is wrong after its {mismatch.stage}: {mismatch.wrong.first_items(5)}")
      return 1
    }
  }

  Console.print("{all.size} shapes match a plain list")
  0
}
