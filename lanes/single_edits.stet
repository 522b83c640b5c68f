// Adds or removes one item.
part of mixed

pub fn Lanes.push(edit self, take item: Item<A, B, C, D>) {
  claim identical(@items(), (old self).items() + [old item])

  proof insert_moves_indexes(@kinds(), @tags.size, item.kind())
  @tags.push(item.kind())
  match take item {
    :a(value) => @a.push(value)
    :b(value) => @b.push(value)
    :c(value) => @c.push(value)
    :d(value) => @d.push(value)
  }
}

// Puts an item at a position, and moves the later ones up. The position may be the size.
pub fn Lanes.insert(edit self, position: Int, take item: Item<A, B, C, D>) {
  require 0 <= position <= @size()
  spec was = (old self).items()
  claim identical(@items(), was[..position] + [old item] + was[position..])

  kind = item.kind()
  index = @tags.count_before(kind, position)
  proof insert_moves_indexes(@kinds(), position, kind)
  @tags.insert(position, kind)
  match take item {
    :a(value) => @a.insert(index, value)
    :b(value) => @b.insert(index, value)
    :c(value) => @c.insert(index, value)
    :d(value) => @d.insert(index, value)
  }
}

// Takes out the item at a position, and moves the later ones down.
pub fn Lanes.remove(edit self, position: Int) -> ignorable Item<A, B, C, D> {
  require 0 <= position < @size()
  claim identical(result, (old self).items()[position])
  claim identical(@items(), (old self).items().without(position))

  kind = @tags.get(position)
  index = @tags.count_before(kind, position)
  proof remove_moves_indexes(@kinds(), position)
  @tags.remove(position)
  match kind {
    :a => :a(@a.remove(index))
    :b => :b(@b.remove(index))
    :c => :c(@c.remove(index))
    :d => :d(@d.remove(index))
  }
}
