# Reviews

## 2027-01-07, at 9a649af
**No bug found.**

Tried, from a separate project that imports the package:
- About 35,000 rounds of random edits beside a plain list, on up to about 300,000 items, aimed at the edges of the tags' blocks, pages and sections. They included splicing a sequence into itself, and filters that count their calls. After each round, the items, translations, searches, `==` and a walk with random kinds hidden were compared. It ran with AVX-512, without it, and as a development build.
- Odd item types: optionals, Bools, empty records, three-byte and 64 KB records, Frozen values, sequences inside sequences, and a group that holds a sequence of groups.
- The smallest and largest Int as a position, a sequence as a constant, a cut passed straight to a paste, and a walk returned from the function that made its list of hidden kinds.
- Items that can't be copied, through the bulk edits, a refused lane and a filter whose test panics. Each was dropped once.
- Times at 1, 4 and 16 million items. Edits at the end stayed flat, and other cuts, pastes, filters and hidden walks grew about linearly. A Set of 262,144 sequences that differ only in their order of kinds took 0.7 s.
- README.md's three examples print what they say. An importer's release proved its own claims at its own item types, under `must only panic explicitly`.
- In a scratch copy, `stet prove` refused an allocation put into the hidden walk, and a rare panic put into a paste, a filter and a replacement.

Not tried: JavaScript and Wasm builds.

### For the owner to decide
README.md warns of both of these, so they aren't bugs, but each could hurt a user.
1. **Hiding a kind can silently change how the other items are drawn.** Take the color red, shape 1, the color blue and shape 2, and hide the colors. The walk gives one batch, (1, 2) at 1 to 4. Drawing code that looks up the color at `batch.start`, as demo/main.stet does, gets red for shape 2, where the ordinary walk gives it blue. The ticket wants the batches handed to existing drawing code, and SPEC.md wants them as long as possible. This is the open question in NOTES.md.
2. **A refused replacement lane is destroyed.** Offering one ticket that can't be copied to a lane of two fails with `WrongLength`, and runs that ticket's cleanup. The caller can't get it back to try again. The sequence itself is unharmed.
