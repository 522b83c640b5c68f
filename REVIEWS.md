# Reviews

## 2027-01-07, at 9a649af
**No bug found.**

Tried, from a separate project that imports the package:
- About 35,000 rounds of random edits beside a plain list, on up to about 300,000 items, aimed at the edges of the tags' blocks, pages and sections. They included splicing a sequence into itself, and filters that count their calls. After each round, the items, translations, searches, `==` and a walk with random kinds hidden were compared. It ran with AVX-512, without it, and as a development build.
- Odd item types: optionals, Bools, empty records, three-byte and 64 KB records, Frozen values, sequences inside sequences, and a group that holds a sequence of groups.
- The smallest and largest Int as a position, a sequence as a constant, a cut passed straight to a paste, and a walk returned from the function that made its list of hidden kinds.
- Items that can't be copied, through the bulk edits, a refused lane and a filter whose test panics. Each was dropped once.
- Times at 1, 4 and 16 million items. Edits at the end stayed flat, and other cuts, pastes, filters and hidden walks grew about linearly. A Set of 262,144 sequences that differ only in their order of kinds took 0.7 s.
- README.md's three examples print what they say. An importer's release proved its own claims at its own item types, under `must only panic explicitly`.
- In a scratch copy, `stet prove` refused an allocation put into the hidden walk, and a rare panic put into a paste, a filter and a replacement.

Not tried: JavaScript and Wasm builds.

### For the owner to decide
README.md warns of both of these, so they aren't bugs, but each could hurt a user.
1. **Hiding a kind can silently change how the other items are drawn.** Take the color red, shape 1, the color blue and shape 2, and hide the colors. The walk gives one batch, (1, 2) at 1 to 4. Drawing code that looks up the color at `batch.start`, as demo/main.stet does, gets red for shape 2, where the ordinary walk gives it blue. The ticket wants the batches handed to existing drawing code, and SPEC.md wants them as long as possible. This is the open question in NOTES.md.
2. **A refused replacement lane is destroyed.** Offering one ticket that can't be copied to a lane of two fails with `WrongLength`, and runs that ticket's cleanup. The caller can't get it back to try again. The sequence itself is unharmed.

## 2027-01-07, again, at 5ff0e23
**No bug found.** This looked where the review above didn't.

Tried, from a separate project and a scratch copy:
- **JavaScript and Wasm,** by `stet test --js` and `--wasm`. The package's tests that can run there passed, 84 and 81 of them. So did 12 of the shapes in tests/shapes, on up to 327,680 items. New tests passed too: editing a copy leaves its original alone, a lane of optionals tells a stored none from no item, a position past 2^32 or 2^53 gives none, and a cut, a paste and a filter move items that can't be copied.
- **4.4 billion items,** built from a known pattern, so that positions and one lane's indexes pass 2^32. Three million reads, translations and searches were right, and so were the number of batches and a walk with a kind hidden. They were right again after inserts, a removal, a filter, and a cut and paste across position 2^32.
- **Several cores.** Four made 80,000 inserts, with cuts and pastes, in one sequence behind a locked port, and lost or doubled nothing. Four walked one sequence at once with different kinds hidden. Pieces cut on different cores joined up to equal the original.
- **A sequence used in its own call,** such as a removal inside an insert, a cut inside a splice, a filter inside a replacement, and a swap between two lanes. Each gave the right answer. The compiler refused a filter's test that reads or edits its own sequence, a write through a batch, `get` or a constant, and a lent item that's used after a push or a removal.
- **Walks** copied halfway, nested in one another, and collected into a list. README.md's formula for an item's position in a batch that runs past hidden items is right.
- **Saving** four kinds of item, a `Location` and a list of kinds, as Json and as Bytes, and reading them back.
- **Times,** from 65,536 to 16 million items. Pushes, removals and splices back and forth over the edge of a section stayed flat. So did taking just the first batch, and searching for a kind that has no items. Adding 2,000 long sequences that differ in one item to a Set took as long wherever that item was.
- **Memory.** A window of 10,000 items, pasted at the end and cut at the front 200,000 times, stayed under 14 MB.
- `stet release` of the package, and `stet prove deps` in an importer, both pass.

Not tried: a real browser, or a processor other than x86-64.

### For the owner to decide
The two above are still open. This one isn't a bug either, since a List's `split_off` does the same, but README.md doesn't mention it.

3. **A cut doesn't give memory back, though a filter does.** Make 300 sequences of 500,000 Ints, one at a time, and keep each after `cut(10, size)`. The 3,000 items that are left hold 1.27 GB. Filtered down to the same items, they take under 14 MB. So does keeping the piece that `cut(0, 10)` returns, which is the way around it.
