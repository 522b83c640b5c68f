// Keeps many long records after cutting each one down, for test/memory.sh. Its argument names the
// way to cut them. It fails if the wrong items are left, or if they take too much memory.
import mixed { Kind }
import runtime
import /tests/helpers/numbers { Numbers, numbered }

const long = 500_000

// How many records to keep, how many kinds they have, and the megabytes that they have to stay
// under.
table Way      | records: Int | kinds: Int | limit: Int {
  cut_newest   | 300          | 1          | 30
  cut_oldest   | 300          | 1          | 30
  cut_all      | 300          | 1          | 30
  splice_all   | 300          | 1          | 30
  cut_to_fifth | 100          | 1          | 130
  cut_middle   | 300          | 4          | 30
  keep_piece   | 300          | 1          | 30
}

// Each item's value is its position in the long record, and the kinds take turns.
fn record_of(ranges: [(Int, Int)], kinds: Int) -> Numbers {
  var record = Numbers.new()
  for (start, end) in ranges {
    for position in start..end { record.push(numbered(Kind.all[position % kinds], position)) }
  }

  record
}

// Returns the ranges of the long record that should be left.
fn cut_down(edit record: Numbers, way: Way) -> List<(Int, Int)> {
  match way {
    :cut_newest => {
      record.cut(10, long)
      [(0, 10)]
    }
    :cut_oldest => {
      record.cut(0, long - 10)
      [(long - 10, long)]
    }
    :cut_all => {
      record.cut(0, long)
      []
    }
    :splice_all => {
      record.splice(0, long, record_of([(0, 10)], way.kinds))
      [(0, 10)]
    }
    :cut_to_fifth => {
      record.cut(100_000, long)
      [(0, 100_000)]
    }
    :cut_middle => {
      record.cut(3, long - 3)
      [(0, 3), (long - 3, long)]
    }
    :keep_piece => {
      while record.size() > 10 { record.remove(record.size() - 1) }
      record = record.cut(0, 10)
      [(0, 10)]
    }
  }
}

fn main() -> u8 {
  way = Way.from_name(Env.args().first()?.utf8() else "") else panic("name a way to cut")
  var kept = List<Numbers>(), most_bytes = 0
  for _ in 0..way.records {
    var record = record_of([(0, long)], way.kinds)

    // The memory peaks while a record is at its longest.
    most_bytes = max(most_bytes, runtime.read(:memory) else panic("memory isn't counted"))
    expected = record_of(cut_down(edit record, way), way.kinds)
    if record != expected or not Set.of([expected]).has(record) {
      panic("the wrong items are left")
    }

    kept.push(record)
  }

  Console.print(
    "{way.name}: {kept.sum(record => record.size())} items in {most_bytes / 1_000_000} MB"
  )
  if most_bytes < way.limit * 1_000_000 { 0 } else { 1 }
}
