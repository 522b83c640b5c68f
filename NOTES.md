# Notes

## Open questions
None.

## Rules that must always hold
1. Reading by position gives me what a plain list of variants would, after any edits. No edit loses, copies or reorders an item, even when it gives memory back. Each item ends up in the sequence or in what's returned, exactly where the same edit of that list would put it. So pasting what I cut back where it came from gives the sequence that I began with.
2. Each lane holds all my items of its kind and no others, in that list's order.
3. An overall position and the lane index that it translates to name the same item, in both directions.
4. The latest item of a kind before a position is the nearest one that's strictly before it, and I'm told there's none only if there is none.
5. A walk gives me every item of the kinds that I didn't hide, exactly once and in order, and no hidden item. No batch is empty or could be longer, so two in a row are never of the same kind, and hiding nothing gives the ordinary walk. A walk changes nothing in the sequence, and one that has ended stays ended.
6. A batch's start is the position of its first item in the whole sequence, and its end is one more than the position of its last, whatever is hidden.
7. A replacement lane is accepted exactly when its length matches the tags. It changes no other lane and no order, and a refused one changes nothing.
8. An edit through a lent lane, or through the latest item, changes the item that I edited and nothing else.
9. A filter's test is asked once about each item of its lane, first to last, and about nothing else. Every other lane stays exactly as it was.
10. Two sequences are equal, and are the same key, exactly when they have equal items in the same order, whatever edits made them and however much memory they hold.
11. An insert, a removal, a cut, a paste, a splice, `count_before` or a search for the latest item panics if its position or range is out of bounds, and not if it's in bounds. A removal needs a position from 0 to below the size, a cut or a splice needs 0 <= start <= end <= size, and the others need a position from 0 to the size. The panic comes before anything changes, even if there's nothing to move.
12. A cut, a paste, a splice, a filter or a walk with some kinds hidden takes time at most in proportion to the sizes of the sequences involved. A cut or a paste at the very end takes time in proportion to the items moved, on average. The walk takes no extra memory that grows with the sequence.
13. A sequence that one cut or splice leaves with fewer than half of its items holds memory in proportion to the items left, and not to those that it once had. So does the sequence that any cut or splice returns.

## Other rules
- An importer can't interpolate an `Item` or a `Batch` in a string, and has to match it and print what it holds.
- Items are compared by their own `==`, so a sequence that holds a NaN isn't equal to itself. After a cut is pasted back it has the very same items, but still isn't `==` to what it was.
- A `Location` is a plain value, and doesn't follow its item through later edits.
