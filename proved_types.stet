// A generic function is proved for the types that something calls it with, so this calls each one
// with several. Nothing runs it, and the package's users can't import it.
import ./mixed { Item, Lanes }

pub data Rectangle { x: i32, label: Text? }
pub unique type Ticket { number: Int }

pub fn prove_for_numbers(
  edit lanes: Lanes<Int, Int, Int, Int>,
  take items: List<Item<Int, Int, Int, Int>>,
) {
  compare_and_copy(lanes, items)
  call_the_rest(edit lanes, items)
}

// These own memory, or have an `==` that doesn't mean "identical", as a float and a Map do.
pub fn prove_for_varied_items(
  edit lanes: Lanes<Text, F64, Rectangle, Map<Text, Int>>,
  take items: List<Item<Text, F64, Rectangle, Map<Text, Int>>>,
) {
  compare_and_copy(lanes, items)
  call_the_rest(edit lanes, items)
}

// The last two lanes are unused.
pub fn prove_for_uncopyable_items(
  edit lanes: Lanes<Ticket, List<Ticket>>,
  take items: List<Item<Ticket, List<Ticket>>>,
) {
  call_the_rest(edit lanes, items)
}

fn compare_and_copy<A: Owned + Equal + Copy, B: Owned + Equal + Copy, C: Owned + Equal + Copy, D: Owned + Equal + Copy>(
  lanes: Lanes<A, B, C, D>,
  items: [Item<A, B, C, D>],
) {
  other = Lanes<A, B, C, D>.of(items)
  proof mixed.equal_by_items(lanes, other)
  _ = lanes.to_list()
}

// A call or a law that's added to the package needs a line here.
fn call_the_rest<A: Owned, B: Owned, C: Owned, D: Owned>(
  edit lanes: Lanes<A, B, C, D>,
  take items: List<Item<A, B, C, D>>,
) {
  proof mixed.lanes_keep_the_order(lanes)
  proof mixed.latest_is_the_nearest(lanes, 0)
  _ = mixed.walk_gives_each_item_once(lanes, 0)

  _ = lanes.is_empty()
  _ = lanes.get(0)
  _ = lanes.locate(0)
  _ = lanes.position_of(:a, 0)
  _ = lanes.count_before(:a, 0)
  _ = lanes.latest_before(:a, 0)
  _ = lanes.replace_a([]) catch _ {}
  _ = lanes.replace_b([]) catch _ {}
  _ = lanes.replace_c([]) catch _ {}
  _ = lanes.replace_d([]) catch _ {}

  var spares = Lanes<A, B, C, D>.of(items)
  lanes.insert(0, spares.remove(0))
  mixed.lane_edit_changes_one_item(edit lanes, 0, spares.remove(0))
  mixed.latest_edit_changes_one_item(edit lanes, 0, spares.remove(0))
}
