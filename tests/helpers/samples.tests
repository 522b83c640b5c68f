// Short sequences for the .tests files.
import mixed { Batch, Item, Kind, Lanes }
import ./numbers { Numbers, numbered }
import ./stubs { Stub, item_for }

// The lanes hold different types, two of which own memory.
pub type Sample = Lanes<Int, Text, Int, List<Int>>
pub type SampleItem = Item<Int, Text, Int, List<Int>>

pub fn item_of(kind: Kind, serial: Int) -> SampleItem { item_for(Stub { kind, serial }) }

// This goes by the case's name, so that what a test expects doesn't rest on `Item.kind`, which the
// package uses to choose an item's tag. Since these tests check `kind`, the others can call it.
pub fn is_of(item: SampleItem, kind: Kind) -> Bool { item.name == kind.name }

pub fn items_of(batch: Batch<Int, Text, Int, List<Int>>) -> List<SampleItem> {
  match batch.items {
    :a(values) => values.map(value => SampleItem.a(value))
    :b(values) => values.map(value => SampleItem.b(value))
    :c(values) => values.map(value => SampleItem.c(value))
    :d(values) => values.map(value => SampleItem.d(value))
  }
}

// Reads a text such as "a1 b2", where "a1" is an item of the first kind with the value 1.
pub fn sequence(text: Str) -> Numbers {
  Numbers.of(
    text.words().map(
      word => numbered(
        Kind.from_name(word[..1]) else panic("no such kind"),
        word[1..].to_int() else panic("no number"),
      )
    )
  )
}

pub fn example() -> Numbers { sequence("a1 b2 b3 a4 c5 a6 b7") }
