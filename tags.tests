// Each step repeats, since single tags would seldom fill a block. A place is taken modulo the size.
type Repeats = Int where 1 <= it <= 150
type Step = insert(Kind, u16, Repeats) | remove(u16, Repeats)
type Steps = List<Step> where it.size <= 12

fn run(steps: Steps) -> (Tags, List<Kind>) {
  var tags = Tags.new(), model = List<Kind>()
  for step in steps {
    match step {
      :insert(kind, place, repeats) => for _ in 0..repeats {
        position = Int(place) % (model.size + 1)
        tags.insert(position, kind)
        model.insert(position, kind)
      }
      :remove(place, repeats) => for _ in 0..min(repeats, model.size) {
        position = Int(place) % model.size
        tags.remove(position)
        model.remove(position)
      }
    }
  }

  (tags, model)
}

fn tags_of(kinds: [Kind]) -> Tags {
  var tags = Tags.new()
  for kind in kinds { tags.push(kind) }
  tags
}

fn mixed_kinds(size: Int) -> List<Kind> { List.filled_by(size, n => Kind.all[(n * n / 7) % 4]) }

test "tags and counts agree with a plain list" (steps: Steps) {
  (tags, model) = run(steps)
  expect List.filled_by(tags.size, position => tags.get(position)) == model
  for kind in Kind.all {
    var seen = 0
    for position, tag in model {
      expect tags.count_before(kind, position) == seen
      if tag == kind { seen += 1 }
    }

    expect tags.count_before(kind, model.size) == seen
  }
}

test "the next tag among some kinds agrees with a scan" (steps: Steps, wanted: KindSet) {
  (tags, model) = run(steps)
  var next = model.size
  for start in reverse 0..model.size + 1 {
    if start < model.size and wanted.has(model[start]) { next = start }
    expect tags.next_among(wanted, start) == next
  }
}

test "edits leave no trace but the tags" (steps: Steps) {
  (tags, model) = run(steps)
  expect tags == tags_of(model)
}

test "every position can be edited, at sizes around a block's edge" {
  kinds = mixed_kinds(each(0, 1, 63, 64, 65, 127, 128, 129, 192))
  kind = each(Kind.all)
  start = tags_of(kinds)
  for position in 0..=kinds.size {
    var tags = copy start
    tags.insert(position, kind)
    expect tags == tags_of(kinds[..position] + [kind] + kinds[position..])
    tags.remove(position)
    expect tags == start
  }
}

test "crossing the edge of a page or a section leaves no trace" {
  kinds = mixed_kinds(each(2047, 4095, 65_535))
  start = tags_of(kinds)
  for position in [0, 2000, kinds.size] {
    var tags = copy start
    tags.insert(position, :d)
    expect tags == tags_of(kinds[..position] + [Kind.d] + kinds[position..])
    tags.remove(position)
    expect tags == start
  }
}

fn cut_and_paste_back(kinds: [Kind], places: [Int]) {
  whole = tags_of(kinds)
  for start in places {
    for end in places.filter(place => place >= start) {
      var tags = copy whole
      piece = tags.cut(start, end)
      expect piece == tags_of(kinds[start..end])
      expect tags == tags_of(kinds[..start] + kinds[end..])
      tags.paste(start, piece)
      expect tags == whole
    }
  }
}

test "every range can be cut and pasted back, at sizes around a block's edge" {
  size = each(0, 1, 63, 64, 65, 128, 130)
  cut_and_paste_back(mixed_kinds(size), List.filled_by(size + 1, position => position))
}

test "a cut or a paste across the edge of a page or a section leaves no trace" {
  cut_and_paste_back(mixed_kinds(67_600), [0, 2047, 2048, 65_535, 65_536, 67_600])
}
