// Makes bulk edits and walks of ten million items, for test/growth.sh. They take about a second. If
// an edit at the end visited even the earlier tags, or one elsewhere moved an item at a time, or
// each batch of a walk looked at all the later tags, they'd take many minutes.
import mixed { Lanes }

const pieces = 1_000_000

fn main() {
  piece = Lanes<Int, Int>.of(List.filled_by(10, n => if n % 2 == 0 { :a(n) } else { :b(n) }))
  var whole = Lanes<Int, Int>.new()
  for _ in 0..pieces { whole.paste(whole.size(), piece) }

  // Each item is a batch, until a kind is hidden and the other's items all join.
  batches = [
    whole.batches_without([:c]).count(),
    whole.batches_without([:b]).count(),
    whole.batches_without([:a, :b]).count(),
  ]

  // None of these gives memory back, which would move all the items.
  before = copy whole
  for _ in 0..pieces {
    whole.paste(whole.size(), piece)
    whole.cut(before.size(), whole.size())
  }

  if whole != before { panic("pasting and cutting at the end changed the sequence") }

  // The size crosses the edge of a section of tags each time.
  edge = whole.size() / 65_536 * 65_536
  rest = whole.cut(edge + 3, whole.size())
  for _ in 0..pieces {
    last = whole.cut(edge - 3, edge + 3)
    whole.paste(edge - 3, last)
  }

  whole.paste(whole.size(), rest)

  oldest = whole.cut(0, whole.size() / 2)
  whole.paste(10, oldest)
  culled = whole.filter_a(value => value < 4)

  var cuts = 0
  while not whole.is_empty() {
    whole.cut(whole.size() - 7, whole.size())
    cuts += 1
  }

  Console.print("{culled.size} culled, {cuts} pieces, {batches} batches")
}
