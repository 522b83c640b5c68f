// Compares every call with a plain list on long sequences, since generated steps stay short.
import mixed { Item, Kind, Lanes, Location }
import random { Rng }

type Numbers = Lanes<Int, Int, Int, Int>
type Numbered = Item<Int, Int, Int, Int>

type Pattern = drawing | uniform | one_kind(Kind) | long_runs

fn numbered(kind: Kind, serial: Int) -> Numbered {
  match kind {
    :a => :a(serial)
    :b => :b(serial)
    :c => :c(serial)
    :d => :d(serial)
  }
}

// Returns the kind and the length of a run of items.
fn next_run(edit rng: Rng, pattern: Pattern) -> (Kind, Int) {
  match pattern {
    :drawing => match rng.below(1000) {
      0 => (:d, 1)
      1..=160 => (:c, 1)
      161..=335 => (:b, 1 + rng.below(8))
      else => (:a, 1 + rng.below(8))
    }
    :uniform => (Kind.all[rng.below(4)], 1)
    :one_kind(kind) => (kind, 1)
    :long_runs => (Kind.all[rng.below(4)], 1 << rng.below(17))
  }
}

fn plain_list(edit rng: Rng, pattern: Pattern, size: Int) -> List<Numbered> {
  var items = List<Numbered>()
  while items.size < size {
    (kind, length) = next_run(edit rng, pattern)
    for _ in 0..min(length, size - items.size) { items.push(numbered(kind, items.size)) }
  }

  items
}

// Lists what's wrong at every `stride`th position, and at each one beside a multiple of 1,024.
fn wrong_lookups(lanes: Numbers, model: [Numbered], stride: Int) -> List<Text> {
  var wrong = List<Text>(), counts = [0; 4], latest: [Location?; 4] = [none; 4]
  for position in 0..=model.size {
    is_tried = position % stride == 0 or (position + 1) % 1024 < 3 or position >= model.size - 1
    if is_tried {
      for kind in Kind.all {
        if lanes.count_before(kind, position) != counts[Int(kind)] {
          wrong.push("count_before({kind}, {position})")
        }

        if lanes.latest_before(kind, position) != latest[Int(kind)] {
          wrong.push("latest_before({kind}, {position})")
        }
      }
    }

    kind = model.get(position)?.kind() else break
    location = Location { position, kind, index: counts[Int(kind)] }
    if is_tried or kind == :d {
      if lanes.locate(position) != location { wrong.push("locate({position})") }
      if lanes.position_of(kind, location.index) != position {
        wrong.push("position_of({kind}, {location.index})")
      }
    }

    latest[Int(kind)] = location
    counts[Int(kind)] += 1
  }

  wrong
}

// Returns the items of the batches, and the position where each batch starts.
fn walk(lanes: Numbers) -> (List<Numbered>, List<Int>) {
  var items = List<Numbered>(), starts = List<Int>()
  for batch in lanes.batches() {
    starts.push(batch.start)
    (:a(values) | :b(values) | :c(values) | :d(values)) = batch.items
    for value in values { items.push(numbered(batch.items.kind(), value)) }
  }

  (items, starts)
}

fn run_starts(model: [Numbered]) -> List<Int> {
  var starts = List<Int>()
  for position, item in model {
    if position == 0 or item.kind() != model[position - 1].kind() { starts.push(position) }
  }

  starts
}

fn compare_after_edits(seed: Int, pattern: Pattern, size: Int, stride: Int) {
  var rng = random.new(seed)
  var model = plain_list(edit rng, pattern, size)
  var lanes = Numbers.of(model)

  // The size goes up past its start, down past it and back, and each end is edited too.
  for round in 0..24 {
    is_insert = round < 6 or round >= 18 or model.is_empty()
    last = if is_insert { model.size } else { model.size - 1 }
    position = [0, last, rng.below(last + 1)][rng.below(3)]
    if is_insert {
      item = numbered(Kind.all[rng.below(4)], -1 - round)
      lanes.insert(position, item)
      model.insert(position, item)
    } else {
      expect lanes.remove(position) == model.remove(position)
    }
  }

  expect lanes.to_list() == model
  expect lanes == Numbers.of(model)
  expect wrong_lookups(lanes, model, stride) == []
  expect walk(lanes) == (model, run_starts(model))
}

test "a long sequence matches a plain list" {
  set_time_limit(120s)
  pattern = each(Pattern.drawing, :uniform, :long_runs, :one_kind(:a), :one_kind(:c))
  compare_after_edits(1, pattern, each(65_536, 140_001), 61)
}

type Thousands = Int where 0 <= it <= 6
type Slack = Int where -8 <= it <= 8

test "a sequence of some thousands matches a plain list" (
  seed: u32,
  pattern: Pattern,
  thousands: Thousands,
  slack: Slack,
) {
  compare_after_edits(seed, pattern, max(0, thousands * 1024 + slack), 13)
}
