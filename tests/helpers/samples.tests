// Sequences whose lanes hold different types, two of which own memory.
import mixed { Batch, Item, Kind, Lanes }
import ./stubs { Stub, item_for }

pub type Sample = Lanes<Int, Text, Int, List<Int>>
pub type SampleItem = Item<Int, Text, Int, List<Int>>

pub fn item_of(kind: Kind, serial: Int) -> SampleItem { item_for(Stub { kind, serial }) }

// This goes by the case's name, so that what a test expects doesn't rest on `Item.kind`, which the
// package uses to choose an item's tag. Since these tests check `kind`, the others can call it.
pub fn is_of(item: SampleItem, kind: Kind) -> Bool { item.name == kind.name }

pub fn items_of(batch: Batch<Int, Text, Int, List<Int>>) -> List<SampleItem> {
  match batch.items {
    :a(values) => values.map(value => SampleItem.a(value))
    :b(values) => values.map(value => SampleItem.b(value))
    :c(values) => values.map(value => SampleItem.c(value))
    :d(values) => values.map(value => SampleItem.d(value))
  }
}
