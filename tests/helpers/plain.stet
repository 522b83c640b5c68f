// Makes long plain lists, and compares a sequence with one. It isn't a .tests file because a
// released program uses it too.
import mixed { Batch, Kind, Location }
import random { Rng }
import ./numbers { Numbered, Numbers, numbered }

pub type Pattern = drawing | uniform | one_kind(Kind) | long_runs

// Returns the kind and the length of a run of items.
fn next_run(edit rng: Rng, pattern: Pattern) -> (Kind, Int) {
  match pattern {
    :drawing => match rng.below(1000) {
      0 => (:d, 1)
      1..=160 => (:c, 1)
      161..=335 => (:b, 1 + rng.below(8))
      else => (:a, 1 + rng.below(8))
    }
    :uniform => (Kind.all[rng.below(4)], 1)
    :one_kind(kind) => (kind, 1)
    :long_runs => (Kind.all[rng.below(4)], 1 << rng.below(17))
  }
}

pub fn plain_list(edit rng: Rng, pattern: Pattern, size: Int) -> List<Numbered> {
  var items = List<Numbered>()
  while items.size < size {
    (kind, length) = next_run(edit rng, pattern)
    for _ in 0..min(length, size - items.size) { items.push(numbered(kind, items.size)) }
  }

  items
}

// Lists what's wrong at every `stride`th position, and at each one beside a multiple of 1,024.
pub fn wrong_lookups(lanes: Numbers, model: [Numbered], stride: Int) -> List<Text> {
  var wrong = List<Text>(), counts = [0; 4], latest: [Location?; 4] = [none; 4]
  for position in 0..=model.size {
    is_tried = position % stride == 0 or (position + 1) % 1024 < 3 or position >= model.size - 1
    if is_tried {
      for kind in Kind.all {
        if lanes.count_before(kind, position) != counts[Int(kind)] {
          wrong.push("count_before({kind}, {position})")
        }

        if lanes.latest_before(kind, position) != latest[Int(kind)] {
          wrong.push("latest_before({kind}, {position})")
        }
      }
    }

    kind = model.get(position)?.kind() else break
    location = Location { position, kind, index: counts[Int(kind)] }
    if is_tried or kind == :d {
      if lanes.locate(position) != location { wrong.push("locate({position})") }
      if lanes.position_of(kind, location.index) != position {
        wrong.push("position_of({kind}, {location.index})")
      }
    }

    latest[Int(kind)] = location
    counts[Int(kind)] += 1
  }

  wrong
}

// A batch, with its items copied out.
pub data Copied { start: Int, end: Int, items: List<Numbered> }

pub fn copied(batch: Batch<Int, Int, Int, Int>) -> Copied {
  (:a(values) | :b(values) | :c(values) | :d(values)) = batch.items
  items = values.map(value => numbered(batch.items.kind(), value))
  Copied { start: batch.start, end: batch.end, items }
}

// The model of both walks. Each item that's shown joins the last batch if that's of its kind, and
// otherwise starts one.
pub fn plain_batches(model: [Numbered], hidden: [Kind]) -> List<Copied> {
  var batches = List<Copied>()
  for position, item in model {
    if hidden.has(item.kind()) { continue }
    if edit batches.last() is some(last) and last.items[0].kind() == item.kind() {
      last.items.push(item)
      last.end = position + 1
    } else {
      batches.push(Copied { start: position, end: position + 1, items: [item] })
    }
  }

  batches
}

// Lists all sixteen choices of kinds to hide.
pub fn ways_to_hide() -> List<List<Kind>> {
  List.filled_by(16, bits => Kind.all.filter(kind => ((bits >> Int(kind)) & 1) == 1))
}

// Lists the ways to hide whose walks differ from the plain list's.
pub fn wrong_hidden_walks(lanes: Numbers, model: [Numbered]) -> List<Text> {
  ways_to_hide()
    .filter(hidden => lanes.batches_without(hidden).map(copied) != plain_batches(model, hidden))
    .map(hidden => "batches_without({hidden})")
}
