// Times one batch of each walk, with nothing hidden, for several orders of kinds. Its argument is
// the number of items.
import mixed { Batch, Kind, Lanes }
import random
import extra/timing

type Numbers = Lanes<Int, Int, Int>

fn sequence_of(size: Int, lane_at: fn(Int) -> Int) -> Numbers {
  Numbers.of(List.filled_by(size, position => match lane_at(position) {
    0 => :a(position)
    1 => :b(position)
    else => :c(position)
  }))
}

// Reading each batch's items keeps the compiler from leaving out the work of finding them.
fn first_item(batch: Batch<Int, Int, Int>) -> Int {
  (:a(values) | :b(values) | :c(values)) = batch.items else panic("the unused lane has a batch")
  values[0]
}

fn compare(order: Str, lanes: Numbers) {
  nothing = timing.inputs([List<Kind>()])
  report = timing.run((edit bench) => {
    bench.time("batches", nothing, _ => {
      var sum = 0
      for batch in lanes.batches() { sum += first_item(batch) }
      sum
    })

    bench.time("batches_without", nothing, hidden => {
      var sum = 0
      for batch in lanes.batches_without(hidden) { sum += first_item(batch) }
      sum
    })
  })

  batches = F64(lanes.batches().count())
  times = report.cases.map(it => "{(it.median() / batches).to_fixed(1)} ns in {it.name}")
  Console.print("{order}: {times.join(", ")}")
}

fn main() -> u8 {
  size = Env.args().first()?.to_int() else 0
  if size < 1 {
    Log.line("give the number of items, such as 1000000")
    return 2
  }

  var rng = random.new(1)
  compare("Two kinds in strict turn", sequence_of(size, position => position % 2))
  compare("Three kinds in strict turn", sequence_of(size, position => position % 3))
  compare("Three kinds in random order", sequence_of(size, _ => rng.below(3)))
  compare("Three kinds in runs of 100", sequence_of(size, position => position / 100 % 3))
  0
}
