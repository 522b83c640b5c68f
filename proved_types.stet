// A generic function is only proved for the types that something calls it with. So this makes every
// call of the package, and cites every law, for three sets of item types. proofs/guards/main.stet
// then has them proved not to panic. Nothing runs this, and the package's users can't import it.
//
// Below the three sets, there's a function for each file of calls, with its laws from proved.stet.
// Give a new call or law a line there, even if another call reaches it. Keep its arguments general,
// since an inline function's guards are proved for just the ones that it's given. A `proof` line
// needs a comment, or `--prune` would delete it.
import ./mixed { Item, Kind, Lanes }

pub data Rectangle { x: i32, label: Text? }
pub unique type Ticket { number: Int }

// The calls' arguments, apart from items. The prover tries every value of each.
pub data Inputs {
  kind: Kind,
  position: Int,
  end: Int,
  index: Int,
  steps: Size,
  hidden: List<Kind>,
  answers: List<Bool>,
}

// The first set is four lanes of Int.

pub fn prove_for_numbers(
  edit lanes: Lanes<Int, Int, Int, Int>,
  edit items: List<Item<Int, Int, Int, Int>>,
  inputs: Inputs,
) {
  prove_equality_and_to_list(lanes, items)
  prove_for_any_items(edit lanes, edit items, inputs)
}

pub fn prove_filters_for_numbers(
  edit lanes: Lanes<Int, Int, Int, Int>,
  keep: pure fn(Int) -> Bool,
) {
  prove_filter_claims(edit lanes, keep, keep, keep, keep)
}

// The second set's items own memory, or have an `==` that doesn't mean "identical", as a float and
// a Map do.

pub fn prove_for_varied_items(
  edit lanes: Lanes<Text, F64, Rectangle, Map<Text, Int>>,
  edit items: List<Item<Text, F64, Rectangle, Map<Text, Int>>>,
  inputs: Inputs,
) {
  prove_equality_and_to_list(lanes, items)
  prove_for_any_items(edit lanes, edit items, inputs)
}

pub fn prove_filters_for_varied_items(
  edit lanes: Lanes<Text, F64, Rectangle, Map<Text, Int>>,
  keep_a: pure fn(Text) -> Bool,
  keep_b: pure fn(F64) -> Bool,
  keep_c: pure fn(Rectangle) -> Bool,
  keep_d: pure fn(Map<Text, Int>) -> Bool,
) {
  prove_filter_claims(edit lanes, keep_a, keep_b, keep_c, keep_d)
}

// The third set's items can't be copied, so it has no `==` or `to_list`. Two lanes are unused.

pub fn prove_for_uncopyable_items(
  edit lanes: Lanes<Ticket, List<Ticket>>,
  edit items: List<Item<Ticket, List<Ticket>>>,
  inputs: Inputs,
) {
  prove_for_any_items(edit lanes, edit items, inputs)
}

pub fn prove_filters_for_uncopyable_items(
  edit lanes: Lanes<Ticket, List<Ticket>>,
  keep_a: pure fn(Ticket) -> Bool,
  keep_b: pure fn(List<Ticket>) -> Bool,
  answer: Bool,
) {
  // An Unused holds nothing, so a test can only give each the same answer.
  prove_filter_claims(edit lanes, keep_a, keep_b, _ => answer, _ => answer)
}

fn prove_equality_and_to_list<A: Owned + Equal + Copy, B: Owned + Equal + Copy, C: Owned + Equal + Copy, D: Owned + Equal + Copy>(
  lanes: Lanes<A, B, C, D>,
  items: [Item<A, B, C, D>],
) {
  _ = lanes.to_list()
  other = Lanes<A, B, C, D>.of(items)

  // The law on `==`.
  proof mixed.equal_by_items(lanes, other)
}

fn prove_for_any_items<A: Owned, B: Owned, C: Owned, D: Owned>(
  edit lanes: Lanes<A, B, C, D>,
  edit items: List<Item<A, B, C, D>>,
  inputs: Inputs,
) {
  prove_basics(lanes, edit items, inputs)
  prove_lookups(edit lanes, edit items, inputs)
  prove_single_edits(edit lanes, edit items, inputs)
  prove_ranges(edit lanes, edit items, inputs)
  prove_filter_guards(edit lanes, inputs)
  prove_whole_lanes(edit lanes, edit items, inputs)
  prove_walks(lanes, inputs)
}

// The calls in mixed.stet itself.
fn prove_basics<A: Owned, B: Owned, C: Owned, D: Owned>(
  lanes: Lanes<A, B, C, D>,
  edit items: List<Item<A, B, C, D>>,
  inputs: Inputs,
) {
  _ = items.map(item => item.kind())
  _ = Lanes<A, B, C, D>.new()
  _ = Lanes<A, B, C, D>.of(items.take())
  _ = lanes.size()
  _ = lanes.is_empty()
  _ = lanes.count(inputs.kind)
}

fn prove_lookups<A: Owned, B: Owned, C: Owned, D: Owned>(
  edit lanes: Lanes<A, B, C, D>,
  edit items: List<Item<A, B, C, D>>,
  inputs: Inputs,
) {
  Inputs { kind, position, index, .. } = inputs
  _ = lanes.get(position)
  _ = lanes.locate(position)
  _ = lanes.position_of(kind, index)

  // The law on `locate` and `position_of`.
  proof if 0 <= position < lanes.size() { mixed.translation_comes_back(lanes, position) }

  if not (0 <= position <= lanes.size()) { return }
  _ = lanes.count_before(kind, position)
  _ = lanes.latest_before(kind, position)
  _ = lanes.latest_a_before(position) is none
  _ = lanes.latest_b_before(position) is none
  _ = lanes.latest_c_before(position) is none
  _ = lanes.latest_d_before(position) is none

  // The laws on reading and writing the latest item.
  proof mixed.latest_is_the_nearest(lanes, position)
  if items.pop() is some(item) {
    mixed.latest_edit_changes_one_item(edit lanes, position, item)
  }
}

fn prove_single_edits<A: Owned, B: Owned, C: Owned, D: Owned>(
  edit lanes: Lanes<A, B, C, D>,
  edit items: List<Item<A, B, C, D>>,
  inputs: Inputs,
) {
  position = inputs.position
  if items.pop() is some(item) { lanes.push(item) }
  if items.pop() is some(item) and 0 <= position <= lanes.size() { lanes.insert(position, item) }
  if 0 <= position < lanes.size() { _ = lanes.remove(position) }
}

fn prove_ranges<A: Owned, B: Owned, C: Owned, D: Owned>(
  edit lanes: Lanes<A, B, C, D>,
  edit items: List<Item<A, B, C, D>>,
  inputs: Inputs,
) {
  Inputs { position, end, .. } = inputs
  var piece = Lanes<A, B, C, D>.of(items.take())
  if 0 <= position <= end <= lanes.size() { _ = lanes.cut(position, end) }
  if 0 <= position <= end <= lanes.size() { piece = lanes.splice(position, end, piece) }
  if 0 <= position <= lanes.size() { lanes.paste(position, piece) }
  if 0 <= position <= end <= lanes.size() { mixed.cut_pastes_back(edit lanes, position, end) }
}

// The filters take two functions. This one has their claims proved. The tests that it's given stand
// for every test that has no effects, since they're the parameters of a `pub` function. But the
// guards below such a function aren't proved, so each set has one that calls only this.
fn prove_filter_claims<A: Owned, B: Owned, C: Owned, D: Owned>(
  edit lanes: Lanes<A, B, C, D>,
  keep_a: fn(A) -> Bool,
  keep_b: fn(B) -> Bool,
  keep_c: fn(C) -> Bool,
  keep_d: fn(D) -> Bool,
) {
  _ = lanes.filter_a(keep_a)
  _ = lanes.filter_b(keep_b)
  _ = lanes.filter_c(keep_c)
  _ = lanes.filter_d(keep_d)
}

// This one has their guards proved, by giving each an actual test. It may answer anything.
fn prove_filter_guards<A: Owned, B: Owned, C: Owned, D: Owned>(
  edit lanes: Lanes<A, B, C, D>,
  inputs: Inputs,
) {
  var answers = copy inputs.answers
  _ = lanes.filter_a(_ => answers.pop() == true)
  _ = lanes.filter_b(_ => answers.pop() == true)
  _ = lanes.filter_c(_ => answers.pop() == true)
  _ = lanes.filter_d(_ => answers.pop() == true)
}

fn prove_whole_lanes<A: Owned, B: Owned, C: Owned, D: Owned>(
  edit lanes: Lanes<A, B, C, D>,
  edit items: List<Item<A, B, C, D>>,
  inputs: Inputs,
) {
  _ = lanes.lane_a()
  _ = lanes.lane_b()
  _ = lanes.lane_c()
  _ = lanes.lane_d()

  // The laws on reading and writing a lent lane.
  proof mixed.lanes_keep_the_order(lanes)
  if items.pop() is some(item) and 0 <= inputs.index < lanes.count(item.kind()) {
    mixed.lane_edit_changes_one_item(edit lanes, inputs.index, item)
  }

  // These aren't inline, so they're proved for any list.
  _ = lanes.replace_a([]) catch _ {}
  _ = lanes.replace_b([]) catch _ {}
  _ = lanes.replace_c([]) catch _ {}
  _ = lanes.replace_d([]) catch _ {}
}

fn prove_walks<A: Owned, B: Owned, C: Owned, D: Owned>(lanes: Lanes<A, B, C, D>, inputs: Inputs) {
  for _ in lanes.batches() {}
  for _ in lanes.batches_without(inputs.hidden) {}
  _ = mixed.walk_gives_each_item_once(lanes, inputs.steps)
  _ = mixed.walk_gives_each_shown_item_once(lanes, inputs.hidden, inputs.steps)
  _ = mixed.hiding_nothing_is_the_ordinary_walk(lanes, inputs.steps)
}
