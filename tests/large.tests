// Compares every call with a plain list on long sequences, since generated steps stay short.
import mixed { Kind }
import random
import ./helpers/numbers { Numbers, numbered }
import ./helpers/plain { Pattern, copied, plain_batches, plain_list, wrong_lookups }

fn compare_after_edits(seed: Int, pattern: Pattern, size: Int, stride: Int) {
  var rng = random.new(seed)
  var model = plain_list(edit rng, pattern, size)
  var lanes = Numbers.of(model)

  // The size goes up past its start, down past it and back, and each end is edited too.
  for round in 0..24 {
    is_insert = round < 6 or round >= 18 or model.is_empty()
    last = if is_insert { model.size } else { model.size - 1 }
    position = [0, last, rng.below(last + 1)][rng.below(3)]
    if is_insert {
      item = numbered(Kind.all[rng.below(4)], -1 - round)
      lanes.insert(position, item)
      model.insert(position, item)
    } else {
      expect lanes.remove(position) == model.remove(position)
    }
  }

  expect lanes.to_list() == model
  expect lanes == Numbers.of(model)
  expect wrong_lookups(lanes, model, stride) == []
  expect lanes.batches().map(copied) == plain_batches(model, [])
}

test "a long sequence matches a plain list" {
  set_time_limit(120s)
  pattern = each(Pattern.drawing, :uniform, :long_runs, :one_kind(:a), :one_kind(:c))
  compare_after_edits(1, pattern, each(65_536, 140_001), 61)
}

type Thousands = Int where 0 <= it <= 6
type Slack = Int where -8 <= it <= 8

test "a sequence of some thousands matches a plain list" (
  seed: u32,
  pattern: Pattern,
  thousands: Thousands,
  slack: Slack,
) {
  compare_after_edits(seed, pattern, max(0, thousands * 1024 + slack), 13)
}
