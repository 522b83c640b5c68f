// Cuts, pastes and splices many items at once.
part of mixed

// Takes out the items in `start..end`, and returns them as a sequence. The later ones move down.
// If that leaves fewer than half of the items, the sequence gives back its spare memory.
pub fn Lanes.cut(edit self, start: Int, end: Int) -> ignorable Lanes<A, B, C, D> {
  require 0 <= start <= end <= @size()
  spec was = (old self).items()
  claim identical(result.items(), was[start..end])
  claim identical(@items(), was[..start] + was[end..])

  size_before = @size()
  piece = @cut_keeping_room(start, end)
  @shrink_if_under_half(size_before)
  piece
}

// Without `inline`, small cuts at the end are measurably slower.
inline fn Lanes.cut_keeping_room(edit self, start: Int, end: Int) -> Lanes<A, B, C, D> {
  require 0 <= start <= end <= @size()
  spec was = (old self).items()
  claim identical(result.items(), was[start..end])
  claim identical(@items(), was[..start] + was[end..])

  proof cut_moves_counts(@kinds(), start, end)
  a = cut_lane(edit @a, @tags.count_before(:a, start), @tags.count_before(:a, end))
  b = cut_lane(edit @b, @tags.count_before(:b, start), @tags.count_before(:b, end))
  c = cut_lane(edit @c, @tags.count_before(:c, start), @tags.count_before(:c, end))
  d = cut_lane(edit @d, @tags.count_before(:d, start), @tags.count_before(:d, end))
  piece = Lanes { tags: @tags.cut(start, end), a, b, c, d }
  proof pasted_lanes_give_pasted_items(old self, self, start, piece)
  piece
}

// Rotating the range to the end is about three times as fast as splitting off the later items and
// putting them back, since they need no second list.
fn cut_lane<T: Owned>(edit lane: List<T>, start: Size, end: Size) -> List<T> {
  require start <= end <= lane.size
  claim identical(result, (old lane)[start..end])
  claim identical(lane, (old lane)[..start] + (old lane)[end..])

  if start == end { return [] }
  lane[start..].rotate_left(end - start)
  lane.split_off(lane.size - (end - start))
}

// Puts another sequence's items at a position, and moves the later ones up. The position may be the
// size.
pub fn Lanes.paste(edit self, position: Int, take piece: Lanes<A, B, C, D>) {
  require 0 <= position <= @size()
  spec was = (old self).items()
  claim identical(@items(), was[..position] + (old piece).items() + was[position..])

  proof paste_moves_indexes(@kinds(), position, piece.kinds())
  Lanes { tags, a, b, c, d } = take piece
  paste_lane(edit @a, @tags.count_before(:a, position), a)
  paste_lane(edit @b, @tags.count_before(:b, position), b)
  paste_lane(edit @c, @tags.count_before(:c, position), c)
  paste_lane(edit @d, @tags.count_before(:d, position), d)
  @tags.paste(position, tags)
  proof pasted_lanes_give_pasted_items(self, old self, position, old piece)
}

fn paste_lane<T: Owned>(edit lane: List<T>, index: Size, take items: List<T>) {
  require index <= lane.size

  lane.replace_range(index, index, items)
}

// Puts another sequence's items in place of those in `start..end`, and returns the old ones. If
// that leaves fewer than half as many items, the sequence gives back its spare memory.
pub fn Lanes.splice(
  edit self,
  start: Int,
  end: Int,
  take piece: Lanes<A, B, C, D>,
) -> ignorable Lanes<A, B, C, D> {
  require 0 <= start <= end <= @size()
  spec was = (old self).items()
  claim identical(result.items(), was[start..end])
  claim identical(@items(), was[..start] + (old piece).items() + was[end..])

  // The piece may need the room that the cut leaves, so shrinking waits until it's in.
  size_before = @size()
  replaced = @cut_keeping_room(start, end)
  @paste(start, piece)
  @shrink_if_under_half(size_before)
  replaced
}

// Shrinking moves every item that's left. Under half, those are fewer than the edit took out, so it
// stays within the edit's cost. Lanes that the edit didn't touch may have room from earlier ones.
fn Lanes.shrink_if_under_half(edit self, size_before: Size) {
  claim identical(self, old self)

  if 2 * @size() >= size_before { return }
  @tags.shrink_to_fit()
  @a.shrink_to_fit()
  @b.shrink_to_fit()
  @c.shrink_to_fit()
  @d.shrink_to_fit()
}
