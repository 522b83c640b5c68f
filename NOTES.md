# Notes

## Open questions
- SPEC.md asks for two, three or four element types. Stet has no variadic generics and no empty variant, so there is one type with four lanes, whose last two default to `Unused`. No item can be put in an unused lane, but a `match` on an item still needs an arm for it, and an item of a two- or three-lane sequence can't be written as Json or Bytes, as one of four lanes can. Would separate types for two and three lanes be worth three copies of the interface?
- "The latest item of one kind before a position" is read as strictly before: the item at that position doesn't count.
- A replacement lane that's refused is dropped, so a caller whose items can't be copied loses them, and their cleanups run. Should it get them back? `replace_a(edit items)` could swap the two lists and leave a refused one alone, but every caller would have to change.

## Rules that must always hold
1. Reading by position gives me what a plain list of variants would, after any inserts and removals.
2. Each lane holds all my items of its kind and no others, in that list's order.
3. An overall position and the lane index that it translates to name the same item, in both directions.
4. The latest item of a kind before a position is the nearest one, and I'm told there's none only if there is none.
5. Batches give me every item once, in order, and no batch is empty or could be longer. A walk that has ended stays ended.
6. A replacement lane is accepted exactly when its length matches the tags. It changes no other lane and no order, and a refused one changes nothing.
7. An edit through a lent lane, or through the latest item, changes the item that I edited and nothing else.
8. Two sequences are equal, and are the same key, exactly when they have equal items in the same order.
9. An insert, a removal, a count or a search for the latest item panics if its position is out of range, and not if it's in range.

## Other rules
- An importer can't interpolate an `Item` or a `Batch` in a string, and has to match it and print what it holds.
- Items are compared by their own `==`, so a sequence that holds a NaN isn't equal to itself.
- A `Location` is a plain value, and doesn't follow its item through later inserts and removals.
