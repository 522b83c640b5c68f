# Notes

## Open questions
None.

## Rules that must always hold
1. Reading by position gives me what a plain list of variants would, after any edits.
2. Each lane holds all my items of its kind and no others, in that list's order.
3. An overall position and the lane index that it translates to name the same item, in both directions.
4. The latest item of a kind before a position is the nearest one that's strictly before it, and I'm told there's none only if there is none.
5. Batches give me every item once, in order, and no batch is empty or could be longer. A walk that has ended stays ended. With some kinds hidden, the same goes for the items that are shown, so two batches in a row are never of the same kind.
6. A replacement lane is accepted exactly when its length matches the tags. It changes no other lane and no order, and a refused one changes nothing.
7. An edit through a lent lane, or through the latest item, changes the item that I edited and nothing else.
8. Two sequences are equal, and are the same key, exactly when they have equal items in the same order.
9. An insert, a removal, a count or a search for the latest item panics if its position is out of range, and not if it's in range.
10. A cut, a paste, a splice or a filter never loses, doubles or reorders an item. Each one ends up in the sequence or in what's returned, exactly where the same edit of a plain list of variants would put it.
11. Pasting what I cut back where it came from gives a sequence equal to the one I began with.
12. A filter leaves every other lane exactly as it was.
13. A filter's test is asked once about each item of its lane, first to last, and about nothing else.
14. A cut or a splice panics unless 0 <= start <= end <= size, and a paste unless its position is from 0 to the size. It does so before anything changes, even if there's nothing to move.
15. A cut, a paste, a splice or a filter takes time at most in proportion to the sizes of the sequences involved. A cut or a paste at the very end takes time in proportion to the items moved, on average.
16. A walk with some kinds hidden gives me every item of the kinds that I didn't hide, exactly once and in order, and no hidden item. With nothing hidden, it gives what the ordinary walk gives.
17. Hiding a kind for a walk changes nothing in the sequence.
18. A batch's start is the position of its first item in the whole sequence, and its end is one more than the position of its last, whatever is hidden.
19. A walk with some kinds hidden takes time at most in proportion to the size of the sequence, and no extra memory that grows with it.
20. A sequence that one cut or splice leaves with fewer than half of its items holds memory in proportion to the items left, and not to those that it once had. So does the sequence that any cut or splice returns.
21. Giving memory back never loses, copies or reorders an item, and never changes which sequences are equal or are the same key.

## Other rules
- An importer can't interpolate an `Item` or a `Batch` in a string, and has to match it and print what it holds.
- Items are compared by their own `==`, so a sequence that holds a NaN isn't equal to itself. After a cut is pasted back it has the very same items, but still isn't `==` to what it was.
- A `Location` is a plain value, and doesn't follow its item through later edits.
