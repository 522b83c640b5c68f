// Reads items by position, and translates between positions and indexes.
part of mixed

// Borrows the item at a position, or returns none if there's no such position.
pub fn Lanes.get(self, position: Int) -> Item<read A, read B, read C, read D>? {
  claim (result is not none) == (0 <= position < @items().size)
  claim if result is some(item) { is_borrow_of(item, @items()[position]) }

  if not (0 <= position < @tags.size) { return none }
  @borrow_at(position)
}

// `to_list` uses this in place of `get`, which would make it up to 40% slower.
inline fn Lanes.borrow_at(self, position: Int) -> Item<read A, read B, read C, read D> {
  require 0 <= position < @tags.size
  claim is_borrow_of(result, @items()[position])

  // Each arm counts for itself, so that fetching the item needn't wait for the tag to be decoded.
  match @tags.get(position) {
    :a => :a(@a[@tags.count_before(:a, position)])
    :b => :b(@b[@tags.count_before(:b, position)])
    :c => :c(@c[@tags.count_before(:c, position)])
    :d => :d(@d[@tags.count_before(:d, position)])
  }
}

// Copies the items out, in their overall order.
pub fn Lanes.to_list<A: Owned + Copy, B: Owned + Copy, C: Owned + Copy, D: Owned + Copy>(
  self,
) -> List<Item<A, B, C, D>> {
  claim identical(result, @items())

  List.filled_by(@tags.size, position => match @borrow_at(position) {
    :a(value) => :a(value)
    :b(value) => :b(value)
    :c(value) => :c(value)
    :d(value) => :d(value)
  })
}

// Says which lane a position's item is in, and where, or returns none if there's no such position.
pub fn Lanes.locate(self, position: Int) -> Location? {
  claim (result is not none) == (0 <= position < @items().size)
  claim if result is some(location) { location.position == position and @is_located(location) }

  if not (0 <= position < @tags.size) { return none }
  kind = @tags.get(position)
  Location { position, kind, index: @tags.count_before(kind, position) }
}

// Returns the position of a lane's item, or none if the lane has no such index.
pub inline fn Lanes.position_of(self, kind: Kind, index: Int) -> Size? {
  claim (result is not none) == (0 <= index < @kinds().count_of(kind))
  claim if result is some(position) { @is_located(Location { position, kind, index }) }

  if not (0 <= index < @count(kind)) { return none }
  @tags.position_of(kind, index)
}

// Counts the items of one kind before a position, which may be the size. Two such counts give the
// part of a lane that lies between two positions.
pub fn Lanes.count_before(self, kind: Kind, position: Int) -> Size {
  require 0 <= position <= @size()
  claim result == @kinds()[..position].count_of(kind)

  @tags.count_before(kind, position)
}

// Locates the nearest item of one kind that's strictly before a position, which may be the size.
pub inline fn Lanes.latest_before(self, kind: Kind, position: Int) -> Location? {
  require 0 <= position <= @size()
  claim if result is some(found) {
    found.kind == kind and found.position < position and @is_located(found)
  }

  claim every later in 0..position {
    if later > (result?.position else -1) { @kinds()[later] != kind }
  }

  found = try @tags.latest_before(kind, position)
  proof latest_has_last_index(@kinds(), kind, position)
  Location { position: found, kind, index: @tags.count_before(kind, position) - 1 }
}

// Lends the item that `latest_before` would locate. This never has to search, since it doesn't need
// the item's position. The other three work the same way.
pub fn Lanes.latest_a_before(self, position: Int) -> edit A? {
  require 0 <= position <= @size()

  @a.get(@tags.count_before(:a, position) - 1)
}

pub fn Lanes.latest_b_before(self, position: Int) -> edit B? {
  require 0 <= position <= @size()

  @b.get(@tags.count_before(:b, position) - 1)
}

pub fn Lanes.latest_c_before(self, position: Int) -> edit C? {
  require 0 <= position <= @size()

  @c.get(@tags.count_before(:c, position) - 1)
}

pub fn Lanes.latest_d_before(self, position: Int) -> edit D? {
  require 0 <= position <= @size()

  @d.get(@tags.count_before(:d, position) - 1)
}
