// Sequences whose lanes hold different types, two of which own memory.
import mixed { Batch, Item, Kind, Lanes }

pub type Sample = Lanes<Int, Text, Int, List<Int>>
pub type SampleItem = Item<Int, Text, Int, List<Int>>

pub fn item_of(kind: Kind, serial: Int) -> SampleItem {
  match kind {
    :a => :a(serial)
    :b => :b("{serial}")
    :c => :c(serial)
    :d => :d([serial])
  }
}

// This goes by the case's name, so that what a test expects doesn't rest on `Item.kind`, which the
// package uses to choose an item's tag. Since these tests check `kind`, the others can call it.
pub fn is_of(item: SampleItem, kind: Kind) -> Bool { item.name == kind.name }

pub fn items_of(batch: Batch<Int, Text, Int, List<Int>>) -> List<SampleItem> {
  match batch.items {
    :a(values) => values.map(value => SampleItem.a(value))
    :b(values) => values.map(value => SampleItem.b(value))
    :c(values) => values.map(value => SampleItem.c(value))
    :d(values) => values.map(value => SampleItem.d(value))
  }
}

pub fn filter_items(
  edit lanes: Sample,
  kind: Kind,
  keep: fn(SampleItem) -> Bool,
) -> List<SampleItem> {
  match kind {
    :a => lanes.filter_a(value => keep(:a(value))).map(value => SampleItem.a(value))
    :b => lanes.filter_b(value => keep(:b(value))).map(value => SampleItem.b(value))
    :c => lanes.filter_c(value => keep(:c(value))).map(value => SampleItem.c(value))
    :d => lanes.filter_d(value => keep(:d(value))).map(value => SampleItem.d(value))
  }
}
