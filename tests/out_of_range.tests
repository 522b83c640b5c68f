import mixed { Kind }
import runtime
import sim
import tasks
import ./helpers/samples { Sample, item_of }

type Call =
  | insert
  | remove
  | count_before
  | latest_before
  | latest_item_before
  | paste
  | paste_nothing

// Sizes on each side of a block's edge. Past the size, the last block has spare tags that read as
// `:a`, so a call that wasn't stopped could find something there.
const sizes = [0, 1, 5, 7, 63, 64, 65]

fn sample_of(size: Int) -> Sample {
  Sample.of(List.filled_by(size, n => item_of(Kind.all[n % 4], n)))
}

fn make_call(call: Call, kind: Kind, size: Int, position: Int) {
  var lanes = sample_of(size)
  match call {
    :insert => lanes.insert(position, item_of(kind, -1))
    :remove => _ = lanes.remove(position)
    :count_before => _ = lanes.count_before(kind, position)
    :latest_before => _ = lanes.latest_before(kind, position)
    :latest_item_before => match kind {
      :a => _ = lanes.latest_a_before(position)
      :b => _ = lanes.latest_b_before(position)
      :c => _ = lanes.latest_c_before(position)
      :d => _ = lanes.latest_d_before(position)
    }
    :paste => lanes.paste(position, Sample.of([item_of(kind, -1)]))
    :paste_nothing => lanes.paste(position, Sample.new())
  }
}

fn last_position(call: Call, size: Int) -> Int {
  if call == :remove { size - 1 } else { size }
}

fn expect_refused(call: fn()) {
  expect tasks.isolated(() => call()) fails tasks.StopReport { reason: :panic, .. }

  // A `require` blames its caller, so this is the call's own, and not a guard partway through it.
  stop = runtime.last_stop() else panic("no report of the panic")
  expect stop.kind == "Requires" and stop.file.ends_with("out_of_range.tests")
}

test "a position out of range panics before the call starts" {
  call = each(Call.all)
  kind = each(Kind.all)
  size = each(sizes)
  last = last_position(call, size)
  outside = [Int.min_value(), -64, -1, last + 1, last + 2, last + 64, Int.max_value()]
  sim.allow_panics(outside.size)
  for position in outside { expect_refused(() => make_call(call, kind, size, position)) }
}

test "a position in range doesn't panic" {
  call = each(Call.all)
  kind = each(Kind.all)
  size = each(sizes)
  for position in 0..=last_position(call, size) {
    expect tasks.isolated(() => make_call(call, kind, size, position)) succeeds
  }
}

type RangeCall = cut | splice | splice_nothing

fn edit_range(call: RangeCall, size: Int, start: Int, end: Int) {
  var lanes = sample_of(size)
  match call {
    :cut => lanes.cut(start, end)
    :splice => lanes.splice(start, end, sample_of(2))
    :splice_nothing => lanes.splice(start, end, Sample.new())
  }
}

test "a range that's backward or outside the sequence panics before the call starts" {
  call = each(RangeCall.all)
  size = each(sizes)
  (start, end) = each(
    (4, 3),
    (size, size - 1),
    (-1, 2),
    (-1, -1),
    (5, size + 1),
    (size + 1, size + 1),
    (0, Int.max_value()),
    (Int.min_value(), size),
  )

  sim.allow_panics(1)
  expect_refused(() => edit_range(call, size, start, end))
}
