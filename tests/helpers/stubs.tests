// Lets one helper serve sequences of any item types, including those that can't be copied. Each
// item carries a serial number, which a test compares in place of the item itself.
import mixed { Batch, Item, Kind, Lanes, Unused }

pub trait Serial: Owned {
  with_serial(serial: Int) -> Self
  serial(self) -> Int
}

pub Int is Serial {
  fn with_serial(serial: Int) -> Int { serial }
  fn serial(self) -> Int { self }
}

pub Text is Serial {
  fn with_serial(serial: Int) -> Text { "{serial}" }
  fn serial(self) -> Int { @to_int() else panic("not a serial number") }
}

pub List<T: Serial> is Serial {
  fn with_serial(serial: Int) -> List<T> { [T.with_serial(serial)] }

  fn serial(self) -> Int {
    [only] = self else panic("not one serial number")
    only.serial()
  }
}

pub Unused is Serial {
  fn with_serial(_serial: Int) -> Unused { panic("an unused lane can't have an item") }
  fn serial(self) -> Int { panic("an unused lane has an item") }
}

// What a plain list holds in place of an item.
pub data Stub { kind: Kind, serial: Int }

pub fn item_for<A: Serial, B: Serial, C: Serial, D: Serial>(stub: Stub) -> Item<A, B, C, D> {
  match stub.kind {
    :a => :a(A.with_serial(stub.serial))
    :b => :b(B.with_serial(stub.serial))
    :c => :c(C.with_serial(stub.serial))
    :d => :d(D.with_serial(stub.serial))
  }
}

pub fn stubs_for(kinds: [Kind], first_serial: Int = 0) -> List<Stub> {
  List.filled_by(kinds.size, n => Stub { kind: kinds[n], serial: first_serial + n })
}

pub fn lanes_for<A: Serial, B: Serial, C: Serial, D: Serial>(stubs: [Stub]) -> Lanes<A, B, C, D> {
  Lanes<A, B, C, D>.of(stubs.map(stub => item_for<A, B, C, D>(stub)))
}

pub fn read_each<A: Serial, B: Serial, C: Serial, D: Serial>(
  lanes: Lanes<A, B, C, D>,
) -> List<Stub> {
  List.filled_by(lanes.size(), position => match lanes.get(position) else panic("no item") {
    :a(value) => Stub { kind: :a, serial: value.serial() }
    :b(value) => Stub { kind: :b, serial: value.serial() }
    :c(value) => Stub { kind: :c, serial: value.serial() }
    :d(value) => Stub { kind: :d, serial: value.serial() }
  })
}

// Filters one lane by its items' serial numbers, and returns the items that fail.
pub fn filter_items<A: Serial, B: Serial, C: Serial, D: Serial>(
  edit lanes: Lanes<A, B, C, D>,
  kind: Kind,
  keep: fn(Int) -> Bool,
) -> List<Item<A, B, C, D>> {
  var failed = List<Item<A, B, C, D>>()
  match kind {
    :a => for value in take lanes.filter_a(it => keep(it.serial())) { failed.push(:a(value)) }
    :b => for value in take lanes.filter_b(it => keep(it.serial())) { failed.push(:b(value)) }
    :c => for value in take lanes.filter_c(it => keep(it.serial())) { failed.push(:c(value)) }
    :d => for value in take lanes.filter_d(it => keep(it.serial())) { failed.push(:d(value)) }
  }

  failed
}

// Returns a text such as "a [1, 2] at 0 to 2".
pub fn batch_text<A: Serial, B: Serial, C: Serial, D: Serial>(batch: Batch<A, B, C, D>) -> Text {
  serials = match batch.items {
    :a(values) => values.map(value => value.serial())
    :b(values) => values.map(value => value.serial())
    :c(values) => values.map(value => value.serial())
    :d(values) => values.map(value => value.serial())
  }

  "{batch.items.kind().name} {serials} at {batch.start} to {batch.end}"
}
