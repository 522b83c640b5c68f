// Times the package beside a plain list of variants. Its argument is the number of items.
import mixed { Item, Kind, Lanes }
import random
import extra/timing

type Sample = Lanes<Int, [Int; 4], u32, Int>
type SampleItem = Item<Int, [Int; 4], u32, Int>

// Three kinds are common, and `:d` is one item in 10,000.
fn random_item(edit rng: random.Rng) -> SampleItem {
  if rng.below(10_000) == 0 { return :d(1) }
  match rng.below(3) {
    0 => :a(1)
    1 => :b([1; 4])
    else => :c(1)
  }
}

fn compare_edits(edit lanes: Sample, edit plain: List<SampleItem>, item: SampleItem) {
  middle = timing.inputs([plain.size / 2])
  report = timing.run((edit bench) => {
    bench.time("plain", middle, position => {
      plain.insert(position, item)
      plain.remove(position)
    })

    bench.time("lanes", middle, position => {
      lanes.insert(position, item)
      lanes.remove(position)
    })
  })

  Console.print("Insert and remove :{item.name} in the middle\n{report.comparison_text("plain")}")
}

fn compare(title: Str, inputs: [Int], plain: fn(Int) -> Int, lanes: fn(Int) -> Int) {
  cases = timing.inputs(inputs)
  report = timing.run((edit bench) => {
    bench.time("plain", cases, input => plain(input))
    bench.time("lanes", cases, input => lanes(input))
  })

  Console.print("{title}\n{report.comparison_text("plain")}")
}

fn compare_reads(lanes: Sample, plain: [SampleItem], positions: [Int]) {
  compare(
    "Read by position",
    positions,
    position => if plain[position] is :a(n) { n } else { 0 },
    position => if lanes.get(position) is some(:a(n)) { n } else { 0 },
  )

  compare(
    "Find the latest rare item",
    positions[..1000],
    position => plain[..position].find_last_where(item => item is :d(_)) else -1,
    position => lanes.latest_before(:d, position)?.position else -1,
  )

  compare(
    "Add up one lane",
    [1],
    factor => factor * plain.sum(item => if item is :a(n) { n } else { 0 }),
    factor => factor * lanes.lane_a().sum(),
  )

  compare(
    "Count the batches",
    [1],
    factor => factor * count_runs(plain),
    factor => factor * lanes.batches().count(),
  )

  compare_hiding(lanes, plain, [])
  compare_hiding(lanes, plain, [:b])
  compare_hiding(lanes, plain, [:a, :b, :c])
}

fn count_runs(plain: [SampleItem]) -> Int {
  var runs = 0
  for position, item in plain {
    if position == 0 or item.kind() != plain[position - 1].kind() { runs += 1 }
  }

  runs
}

fn compare_hiding(lanes: Sample, plain: [SampleItem], hidden: [Kind]) {
  is_shown = Kind.all.map(kind => not hidden.has(kind))
  compare(
    "Count the batches without {hidden}",
    [1],
    factor => factor * count_shown_runs(plain, is_shown),
    factor => factor * lanes.batches_without(hidden).count(),
  )
}

fn count_shown_runs(plain: [SampleItem], is_shown: [Bool]) -> Int {
  var runs = 0, previous: Kind? = none
  for item in plain {
    if not is_shown[Int(item.kind())] { continue }
    if item.kind() != previous { runs += 1 }
    previous = item.kind()
  }

  runs
}

// A plain list could only do these by a scan, so there's nothing to compare them with.
fn time_translation(lanes: Sample, positions: [Int]) {
  cases = timing.inputs(positions)
  indexes = timing.inputs(positions.map(position => lanes.count_before(:a, position)))
  report = timing.run((edit bench) => {
    bench.time("locate", cases, position => lanes.locate(position))
    bench.time("position_of", indexes, index => lanes.position_of(:a, index))
  })

  Console.print("Translate\n{report.text()}")
}

fn main() -> u8 {
  size = Env.args().first()?.to_int() else 0
  if size < 1 {
    Log.line("give the number of items, such as 1000000")
    return 2
  }

  var rng = random.new(1)
  var plain = List.filled_by(size, _ => random_item(edit rng))
  positions = List.filled_by(100_000, _ => rng.below(size))

  start = Clock.monotonic()
  var lanes = Sample.new()
  for item in plain { lanes.push(item) }
  Console.print("Pushed {size} items in {Clock.monotonic() - start}\n")

  compare_reads(lanes, plain, positions)
  time_translation(lanes, positions)
  compare_edits(edit lanes, edit plain, :a(1))
  compare_edits(edit lanes, edit plain, :d(1))
  if lanes.to_list() != plain { panic("the lanes no longer match the plain list") }
  0
}
