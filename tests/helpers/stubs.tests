// Lets one helper serve sequences of any item types, including those that can't be copied. Each
// item carries a serial number, which a test compares in place of the item itself.
import mixed { Batch, Unused }

pub trait Serial: Owned { serial(self) -> Int }

pub Int is Serial {
  fn serial(self) -> Int { self }
}

pub Text is Serial {
  fn serial(self) -> Int { @to_int() else panic("not a serial number") }
}

pub List<T: Serial> is Serial {
  fn serial(self) -> Int {
    [only] = self else panic("not one serial number")
    only.serial()
  }
}

pub Unused is Serial {
  fn serial(self) -> Int { panic("an unused lane has an item") }
}

// Returns a text such as "a [1, 2] at 0 to 2".
pub fn batch_text<A: Serial, B: Serial, C: Serial, D: Serial>(batch: Batch<A, B, C, D>) -> Text {
  serials = match batch.items {
    :a(values) => values.map(value => value.serial())
    :b(values) => values.map(value => value.serial())
    :c(values) => values.map(value => value.serial())
    :d(values) => values.map(value => value.serial())
  }

  "{batch.items.kind().name} {serials} at {batch.start} to {batch.end}"
}
