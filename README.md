# mixed
This Stet package keeps one ordered sequence of two, three or four kinds of item. It's for data such as a drawing list or an event record, where the overall order matters but most passes care about only one kind. It stores each kind in its own dense list, called a *lane*, so a pass over one kind never touches the others. It keeps the overall order as a *tag* for each item, which takes about three bits.

## Getting started
Add the package to your project with `stet add PATH/TO/THIS/FOLDER local/mixed`. Then put this in src/main.stet, and run it with `stet run src/main.stet`.

```stet
import local/mixed { Lanes }

fn main() {
  // Lane a holds readings, and lane b holds the places where they were taken.
  var record = Lanes<Int, Text>.of([:b("cellar"), :a(11), :a(12), :a(24)])

  // Insert an item by its position in the whole sequence.
  record.insert(3, :b("attic"))

  // Change every reading, without looking at the places.
  for edit reading in record.lane_a() { reading += 1 }

  // Walk the sequence in batches of one kind, and find the latest place before each.
  for batch in record.batches() {
    if batch.items is :a(readings) {
      place = record.latest_b_before(batch.start) else "nowhere"
      Console.print("{place}: {readings}")
    }
  }
}
```

It prints this:

```text
cellar: [12, 13]
attic: [25]
```

demo/main.stet is a longer example, which edits and draws a drawing list with three lanes.

## Calls
The lanes are `:a` to `:d`, in the order of the type's arguments, and an item is written `:a(value)`. A *position* counts through the whole sequence, and an *index* counts through one lane. Both start at 0.

Lanes that you leave out have the type `Unused` and stay empty, though a `match` still needs an arm or an `else` for them. An `Unused` can't be written as Json or Bytes, so to save the items of two or three kinds, convert them to a variant of your own first.

| Call | What it does | Time |
|-|-|-|
| `Lanes<A, B>.new()` | Makes an empty sequence. | Constant |
| `Lanes<A, B>.of(items)`, `to_list()` | Converts from or to a list of items. | Linear |
| `size()`, `is_empty()`, `count(kind)` | Counts all the items, or one lane's. | Constant |
| `get(position)` | Borrows an item, or returns none. | Constant |
| `push(item)` | Adds an item at the end. | Constant, amortized |
| `insert(position, item)`, `remove(position)` | Adds an item, or takes one out and returns it. | Moves the later items of its own lane, and the later tags 64 at a time |
| `locate(position)` | Returns the item's kind and index, or none. | Constant |
| `position_of(kind, index)` | Returns the item's position, or none. | Logarithmic |
| `count_before(kind, position)` | Counts the earlier items of a kind. | Constant |
| `latest_a_before(position)` | Lends the nearest item of that lane that's strictly before the position, or returns none. | Constant |
| `latest_before(kind, position)` | Returns that item's position and index, or none. | At most logarithmic |
| `lane_a()` | Lends the whole lane as a slice, to read or to change in place. | Constant |
| `replace_a(items)` | Swaps in a new lane and returns the old one. It fails with `WrongLength` unless the lengths match. | Constant |
| `batches()` | Walks the sequence as slices of one kind, each as long as it can be. | Constant for each batch, plus a step for every 64 items |
| `batches_without(hidden)` | Does the same, but leaves out the kinds in a list. | Constant for each batch, plus a step for every 64 items, hidden or not |
| `cut(start, end)` | Takes a range out, and returns it as a sequence. | Moves the items from `start` on. At the very end, that's only the ones that it cuts |
| `paste(position, piece)` | Takes over another sequence, and puts its items at a position. | Moves the piece and the later items. At the very end, that's only the piece, amortized |
| `splice(start, end, piece)` | Replaces a range with another sequence, and returns the old items as a sequence. | A cut and a paste |
| `filter_a(keep)` | Keeps the lane's items that pass a test, and returns the others as a list. | Linear in that lane, plus a step for every 64 items of the sequence |

Each call with `_a` in its name has a `_b`, a `_c` and a `_d` too. `insert`, `count_before` and the `latest` calls require a position from 0 to the size, and so does `paste`. `remove` requires one below the size, and `cut` and `splice` require 0 <= start <= end <= size. Like a List, they panic on any other, even if there's nothing to move. Two sequences are `==` if they have equal items in the same order, and a sequence can be a key if its items can.

A refused replacement lane is dropped, so if its items can't be copied, compare its length with `count` first.

## Hiding some kinds
`batches_without` takes the kinds to hide, and gives the other items as the same `Batch` type, so one function can draw either walk. It copies nothing, allocates nothing, and leaves the sequence as it was. You can name kinds in any order, name one twice, or name an empty or unused lane.

```stet
import local/mixed { Batch, Lanes }

fn show(batch: Batch<Int, Text>) {
  match batch.items {
    :a(readings) => Console.print("{readings} at {batch.start} to {batch.end}")
    :b(places) => Console.print(places.join(", "))
    else => {}
  }
}

fn main() {
  record = Lanes<Int, Text>.of([:b("cellar"), :a(11), :a(12), :b("attic"), :a(24)])

  Console.print("Everything:")
  for batch in record.batches() { show(batch) }

  Console.print("Without the places:")
  for batch in record.batches_without([:b]) { show(batch) }
}
```

It prints this:

```text
Everything:
cellar
[11, 12] at 1 to 3
attic
[24] at 4 to 5
Without the places:
[11, 12, 24] at 1 to 5
```

Positions still count through the whole sequence. A batch's `start` is the position of its first item, and its `end` is one more than the position of its last. Batches are still as long as they can be, so **a batch runs on past hidden items,** as the last one above does. That matters in two ways:
- `end - start` can be more than the number of items, and item n needn't be at `start + n`. Its position is `position_of(kind, count_before(kind, start) + n)`.
- The latest hidden item before `start` needn't be the latest for the whole batch. If your drawing code looks up a place or a color that way, don't hide that kind.

## Editing many items at once
Use `cut`, `paste`, `splice` and the filters in place of a loop of inserts or removals, which moves the later items each time around. A range runs from its start up to, but not including, its end. Cutting through to the end splits a sequence in two, and pasting at the size joins two. They move items and never copy them, so they work for items that can't be copied.

```stet
import local/mixed { Lanes }

fn main() {
  var record = Lanes<Int, Text>.of([:b("cellar"), :a(11), :a(12), :b("attic"), :a(24), :a(99)])

  // Move the cellar's readings to the end.
  cellar = record.cut(0, 3)
  record.paste(record.size(), cellar)  // attic 24 99 cellar 11 12

  replaced = record.splice(4, 6, Lanes<Int, Text>.of([:a(13)]))  // attic 24 99 cellar 13
  Console.print("Replaced: {replaced.lane_a()}")

  faulty = record.filter_a(reading => reading < 50)  // attic 24 cellar 13
  Console.print("Faulty: {faulty}")
  Console.print("Left: {record.lane_a()}")
}
```

It prints this:

```text
Replaced: [11, 12]
Faulty: [99]
Left: [24, 13]
```

Unlike a List's `filter`, `filter_a` edits the sequence, and returns the items that *fail*. It asks about each item of its lane once, first to last, before it changes anything. If it removes any, it needs room for a second copy of that lane while it runs.

## Getting memory back
When a cut or a splice leaves a sequence with fewer than half of the items that it had, the sequence then holds about as much memory as one built afresh from what's left. So does the sequence that any cut or splice returns. Giving the memory back moves the items that are left. They're fewer than the edit took out, so the costs above still hold.

**A sequence that shrinks by single removals or by smaller cuts may keep its room,** however short it gets. The same goes for splices that each leave half or more. To get the memory back, cut out everything, and keep the piece:

```stet
import local/mixed { Lanes }

fn main() {
  var record = Lanes<Int, Text>.of(List.filled_by(500_000, n => :a(n)))
  while record.size() > 10 { record.remove(record.size() - 1) }  // It still has room for 500,000.

  record = record.cut(0, record.size())  // Now it has room for about ten.
  Console.print("{record.size()} items")
}
```

It prints this:

```text
10 items
```

## Speed
All these times were measured on one machine, a 2.7 GHz Intel Xeon with four virtual cores and AVX-512. Each is the median of five runs with a million items. That machine's speed varies by a third or so from run to run, so don't read much into small differences.

To repeat one, build its file, as in `stet build bench/main.stet -o tmp/bench`, and give it the number of items, as in `tmp/bench 1000000`.

bench/main.stet times the package beside a plain list of variants. Its items have 4 to 32 bytes and come in random order, with three common kinds and a rare one.

| | Lanes | Plain list |
|-|-:|-:|
| Add up one lane | 0.11 ms | 9.5 ms |
| Insert and remove in the middle | 0.07 ms | 3.4 ms |
| Find the latest item of the rare kind | 14 ns | 41,000 ns |
| Translate a position to its index | 11 ns | Needs a scan |
| Translate an index to its position | 27 ns | Needs a scan |
| Read at a random position | 16 ns | 12 ns |
| Count the batches, when most have one item | 5.1 ms | 7.1 ms |
| Count them with `batches_without`, hiding nothing | 11 ms | 6.2 ms |
| Count them with one common kind hidden | 4.2 ms | 12 ms |
| Count them with all three common kinds hidden | 0.015 ms | 5.7 ms |

Hidden items cost very little, but **a batch costs about two to five times as much in `batches_without` as in `batches()`,** so use `batches()` when there's nothing to hide. The gap is widest when the kinds come in strict turn, where `batches()` is at its fastest. bench/walks/main.stet times one batch of each walk, with nothing hidden.

| The order of the kinds | `batches()` | `batches_without([])` |
|-|-:|-:|
| Two in strict turn | 4.0 ns | 13 ns |
| Three in strict turn | 3.5 ns | 15 ns |
| Three at random | 8.9 ns | 22 ns |
| Three in runs of 100 | 10 ns | 18 ns |

bench/bulk/main.stet times the bulk edits, on a list of rectangles, labels and colors.

| | Bulk edit | Copying out and rebuilding |
|-|-:|-:|
| Cut 10,000 from the middle | 1.5 ms | 26 ms |
| Cut the oldest 10,000 | 3.5 ms | 30 ms |
| Paste 10,000 in the middle | 1.5 ms | 30 ms |
| Splice 10,000 over as many in the middle | 2.6 ms | 24 ms |
| Filter out 75,000 of the 750,000 rectangles | 7.8 ms | 32 ms |
| Filter out all of them | 20 ms | 23 ms |

Pasting a piece of ten items at the end, or cutting one off, takes about 0.15 microseconds, whether the sequence grows to ten thousand items or to ten million.

bench/drawing/main.stet times a whole job, in which a drawing list is edited, searched and walked in each frame. Give it `1000000 100 100000`, which are the numbers of items, of frames, and of lookups of each sort in a frame. Those 100 frames take about 3.5 s and 22.5 MB. Two thirds of that time goes on inserts and removals, which have to move a lane's later items. That's the price of lending each lane as one slice. The tags take 0.4 MB of the memory, and about 600 bytes in even the shortest sequence.

## What's proved
These rules compare a sequence with a plain list of variants that has had the same edits. They hold after any of the edits below, and for a sequence that a cut or a splice returns. They're proved for three sets of item types, and not for every type, as the limits after them explain.
- After any pushes, inserts and removals, `get`, `to_list` and `remove` give the items that the plain list would.
- A cut, a paste and a splice leave and return exactly the items that the same edit of that list would, in the same order, whether or not they give memory back. Pasting a cut back gives the items that you began with.
- A filter takes out just the items of its lane that fail the test, and returns them in order. The rest keep their order, and the other lanes don't change. This is proved for a test that has no effects.
- Each lane is that list's items of its kind, in the same order.
- `locate`, `position_of` and `count_before` agree with counting through that list. The first two return none exactly when the position or the index doesn't exist. Translating a position to its index and back gives the same position.
- The `latest` calls find the nearest earlier item of the kind, and return none only if there is none.
- Writing an item through a lent lane, or through the latest item, changes that item and no other, and leaves the order alone. If there's no latest item, nothing changes.
- `batches()` gives every item once, in order. Each batch has exactly the items from its `start` up to its `end`, isn't empty, and couldn't be longer. A walk that has ended stays ended.
- `batches_without` gives every item of the kinds that aren't hidden once, in order, and no hidden item. Each batch starts at its first item's position and ends just after its last's, and two in a row are never of the same kind. With nothing hidden, it gives what `batches()` does. It never allocates, it leaves the sequence as it was, and once it has ended it stays ended.
- A replacement lane is accepted exactly when its length matches the tags. It changes only that lane, and returns the old one. A refused one leaves the sequence as it was, and its `WrongLength` names the lane and gives both lengths.
- Two sequences are `==` exactly when they have equal items in the same order, whatever edits made them.
- Given a valid position or range, no call panics, unless memory runs out or a filter's own test panics.

The proofs go down to the bit operations on the tags, and have these limits:
- The three sets of item types are in proved_types.stet. One has four lanes of Int. One has Text, F64, a record and a Map. The last has two lanes of items that can't be copied, and so has no `==` or `to_list`. To rely on a claim at your own types, put a claim on your function that calls the package, and your release has to prove it. It can cite the `pub` laws in proved.stet, as in `proof mixed.translation_comes_back(lanes, position)`.
- Your release doesn't get the proof that no call panics. So your code that calls the package can have `must only panic explicitly`, but not `must not panic`.
- The proofs don't rule out a call that never returns.
- They're about the source code, and not the machine code or the times above.

## What's only tested
- A sequence works as a key of a Map or a Set. The `==` that this rests on is proved, but the hashing isn't.
- A filter's test is asked once about each item of its lane, in order, and about nothing else. A test that has effects, such as counting its calls, has each of its answers followed.
- The times of the bulk edits, and of a walk with kinds hidden, grow no faster than the table of calls says. test/growth.sh makes millions of edits at the end of ten million items, some large ones elsewhere, and three such walks. Each trial has a limit on its CPU time.
- A cut or a splice gives memory back as described above. tests/memory.tests compares its bytes with those of one built afresh, and test/memory.sh keeps hundreds of records that it has cut down from 500,000 items. Both measure native code.
- A position or a range that's out of bounds panics before the call changes anything. That's checked at run time, on every call.
- An item that can't be copied is dropped exactly once, no bulk edit or walk drops one, and a refused lane drops only its own items.
- The compiler refuses to resize a lent lane, to edit a sequence during a walk, or to make an item for an unused lane (test/misuse.sh).
- `WrongLength`'s message names the lane and gives both lengths.
- The examples above print what this page says (test/readme.sh).
- Released builds give the right answers, with AVX-512 and without. test/shapes.sh compares their reads, searches, walks, inserts, removals and bulk edits with a plain list, on up to two million items, with runs and gaps of more than 65,536. test/importer.sh checks the drawing load's checksum. A machine only runs the vector instructions that it has.

Generated tests also compare the proved calls with a plain list.

## Working on the package
Run `stet test` as you work. Before a change lands, `stet prove --thorough` and `stet test --thorough --scripts` have to pass. NOTES.md has the rules that every change must keep.

| Where | What's there |
|-|-|
| mixed.stet and lanes/ | These are the module that users import. mixed.stet has the types, and lanes/ has a file for each group of calls, and one for the terms that their claims use. |
| tags.stet, counts.stet and block.stet | These private modules store the overall order. Their own tests are beside them. |
| proved.stet and proved_types.stet | The first has the laws that can't be stated on one call. The second has every call and law proved for the three sets of item types. |
| proofs/ | This has the lemmas, the searches that the prover saved, and a program that has the calls proved not to panic. |
| tests/ | This has the tests that are written in Stet. `stet test` runs its .tests files, and tests/helpers has what they share. Each of its other folders is a program for the script of the same name in test/. |
| test/ | This has shell scripts, for what only a built program or a separate project can show. `stet test --scripts` runs them, and only looks for them in a folder of this name. |
| bench/ and demo/ | These have the benchmarks above, and the longer example. |
