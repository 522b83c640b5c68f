// A generic function is proved for the types that something calls it with, so this calls each one
// with several. Nothing runs it, and the package's users can't import it.
import ./mixed { Item, Kind, Lanes }

pub data Rectangle { x: i32, label: Text? }
pub unique type Ticket { number: Int }

pub fn prove_for_numbers(
  edit lanes: Lanes<Int, Int, Int, Int>,
  take items: List<Item<Int, Int, Int, Int>>,
  kind: Kind,
  number: Int,
) {
  compare_and_copy(lanes, items)
  call_the_rest(edit lanes, items, kind, number)
}

// These own memory, or have an `==` that doesn't mean "identical", as a float and a Map do.
pub fn prove_for_varied_items(
  edit lanes: Lanes<Text, F64, Rectangle, Map<Text, Int>>,
  take items: List<Item<Text, F64, Rectangle, Map<Text, Int>>>,
  kind: Kind,
  number: Int,
) {
  compare_and_copy(lanes, items)
  call_the_rest(edit lanes, items, kind, number)
}

// The last two lanes are unused.
pub fn prove_for_uncopyable_items(
  edit lanes: Lanes<Ticket, List<Ticket>>,
  take items: List<Item<Ticket, List<Ticket>>>,
  kind: Kind,
  number: Int,
) {
  call_the_rest(edit lanes, items, kind, number)
}

// A test that's a parameter here stands for every test that has no effects.
pub fn prove_filters_for_numbers(
  edit lanes: Lanes<Int, Int, Int, Int>,
  keep: pure fn(Int) -> Bool,
) {
  filter_each_lane(edit lanes, keep, keep, keep, keep)
}

pub fn prove_filters_for_varied_items(
  edit lanes: Lanes<Text, F64, Rectangle, Map<Text, Int>>,
  keep_a: pure fn(Text) -> Bool,
  keep_b: pure fn(F64) -> Bool,
  keep_c: pure fn(Rectangle) -> Bool,
  keep_d: pure fn(Map<Text, Int>) -> Bool,
) {
  filter_each_lane(edit lanes, keep_a, keep_b, keep_c, keep_d)
}

pub fn prove_filters_for_uncopyable_items(
  edit lanes: Lanes<Ticket, List<Ticket>>,
  keep_a: pure fn(Ticket) -> Bool,
  keep_b: pure fn(List<Ticket>) -> Bool,
  answer: Bool,
) {
  // An Unused holds nothing, so a test can only give each the same answer.
  filter_each_lane(edit lanes, keep_a, keep_b, _ => answer, _ => answer)
}

fn filter_each_lane<A: Owned, B: Owned, C: Owned, D: Owned>(
  edit lanes: Lanes<A, B, C, D>,
  keep_a: fn(A) -> Bool,
  keep_b: fn(B) -> Bool,
  keep_c: fn(C) -> Bool,
  keep_d: fn(D) -> Bool,
) {
  _ = lanes.filter_a(keep_a)
  _ = lanes.filter_b(keep_b)
  _ = lanes.filter_c(keep_c)
  _ = lanes.filter_d(keep_d)
}

fn compare_and_copy<A: Owned + Equal + Copy, B: Owned + Equal + Copy, C: Owned + Equal + Copy, D: Owned + Equal + Copy>(
  lanes: Lanes<A, B, C, D>,
  items: [Item<A, B, C, D>],
) {
  other = Lanes<A, B, C, D>.of(items)

  // This has the law proved for these types.
  proof mixed.equal_by_items(lanes, other)
  _ = lanes.to_list()
}

// A call or a law that's added to the package needs a line here. Keep the arguments general, since
// an inline function's guards are proved for just the ones that it's given.
fn call_the_rest<A: Owned, B: Owned, C: Owned, D: Owned>(
  edit lanes: Lanes<A, B, C, D>,
  take items: List<Item<A, B, C, D>>,
  kind: Kind,
  number: Int,
) {
  // This has the law proved for these types. Without a comment, `--prune` would delete it.
  proof mixed.lanes_keep_the_order(lanes)
  _ = mixed.walk_gives_each_item_once(lanes, items.size)
  _ = mixed.walk_gives_each_shown_item_once(lanes, items.map(item => item.kind()), items.size)
  _ = mixed.hiding_nothing_is_the_ordinary_walk(lanes, items.size)
  _ = lanes.is_empty()
  _ = lanes.get(number)
  _ = lanes.locate(number)
  _ = lanes.position_of(kind, number)
  if 0 <= number <= lanes.size() {
    // This has the law proved for these types.
    proof mixed.latest_is_the_nearest(lanes, number)
    _ = lanes.count_before(kind, number)
    _ = lanes.latest_before(kind, number)
  }

  if 0 <= number < lanes.size() {
    // This has the law proved for these types.
    proof mixed.translation_comes_back(lanes, number)
    _ = lanes.remove(number)
  }

  if items.pop() is some(item) and 0 <= number <= lanes.size() { lanes.insert(number, item) }
  if items.pop() is some(item) and 0 <= number <= lanes.size() {
    mixed.latest_edit_changes_one_item(edit lanes, number, item)
  }

  if items.pop() is some(item) and 0 <= number < lanes.count(item.kind()) {
    mixed.lane_edit_changes_one_item(edit lanes, number, item)
  }

  end = items.size
  if 0 <= number <= end <= lanes.size() {
    mixed.cut_pastes_back(edit lanes, number, end)
    _ = lanes.splice(number, end, Lanes<A, B, C, D>.of(items.take()))
  }

  // A filter's guards are only proved where it's given an actual test. This one may answer
  // anything.
  var answers = items.map(item => item.kind() == kind)
  _ = lanes.filter_a(_ => answers.pop() == true)
  _ = lanes.filter_b(_ => answers.pop() == true)
  _ = lanes.filter_c(_ => answers.pop() == true)
  _ = lanes.filter_d(_ => answers.pop() == true)

  _ = lanes.replace_a([]) catch _ {}
  _ = lanes.replace_b([]) catch _ {}
  _ = lanes.replace_c([]) catch _ {}
  _ = lanes.replace_d([]) catch _ {}
  lanes = Lanes<A, B, C, D>.of(items)
}
