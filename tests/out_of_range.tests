import mixed { Kind }
import runtime
import sim
import tasks
import ./model { Sample, item_of }

type Call = insert | remove | count_before | latest_before | latest_item_before

// Sizes on each side of a block's edge. Past the size, the last block has spare tags that read as
// `:a`, so a call that wasn't stopped could find something there.
const sizes = [0, 1, 5, 63, 64, 65]

fn make_call(call: Call, kind: Kind, size: Int, position: Int) {
  var lanes = Sample.of(List.filled_by(size, n => item_of(Kind.all[n % 4], n)))
  match call {
    :insert => lanes.insert(position, item_of(kind, -1))
    :remove => _ = lanes.remove(position)
    :count_before => _ = lanes.count_before(kind, position)
    :latest_before => _ = lanes.latest_before(kind, position)
    :latest_item_before => match kind {
      :a => _ = lanes.latest_a_before(position)
      :b => _ = lanes.latest_b_before(position)
      :c => _ = lanes.latest_c_before(position)
      :d => _ = lanes.latest_d_before(position)
    }
  }
}

fn last_position(call: Call, size: Int) -> Int {
  if call == :remove { size - 1 } else { size }
}

test "a position out of range panics before the call starts" {
  call = each(Call.all)
  kind = each(Kind.all)
  size = each(sizes)
  last = last_position(call, size)
  outside = [Int.min_value(), -64, -1, last + 1, last + 2, last + 64, Int.max_value()]
  sim.allow_panics(outside.size)
  for position in outside {
    expect tasks.isolated(() => make_call(call, kind, size, position)) fails tasks.StopReport {
      reason: :panic,
      ..,
    }

    // A `require` blames its caller, so this is the call's own, and not a guard partway through it.
    stop = try runtime.last_stop()
    expect stop.kind == "Requires" and stop.file.ends_with("out_of_range.tests")
  }
}

test "a position in range doesn't panic" {
  call = each(Call.all)
  kind = each(Kind.all)
  size = each(sizes)
  for position in 0..=last_position(call, size) {
    expect tasks.isolated(() => make_call(call, kind, size, position)) succeeds
  }
}
