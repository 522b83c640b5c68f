// Sequences whose four lanes all hold numbers. It isn't a .tests file because built programs use it
// too.
import mixed { Item, Kind, Lanes }

pub type Numbers = Lanes<Int, Int, Int, Int>
pub type Numbered = Item<Int, Int, Int, Int>

pub fn numbered(kind: Kind, serial: Int) -> Numbered {
  match kind {
    :a => :a(serial)
    :b => :b(serial)
    :c => :c(serial)
    :d => :d(serial)
  }
}

pub fn value_of(item: Numbered) -> Int {
  (:a(value) | :b(value) | :c(value) | :d(value)) = item
  value
}
