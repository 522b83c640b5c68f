fn Block.list(self) -> List<Kind> { List.filled_by(width, offset => @get(offset)) }

test "a new block is all of the first kind" {
  expect Block.new().list() == List.filled(width, Kind.a)
}

test "inserting pushes the last tag out" (start: Block, offset: Offset, kind: Kind) {
  var block = copy start, model = start.list()
  model.insert(offset, kind)
  expect block.insert(offset, kind) == model.pop()
  expect block.list() == model
}

test "removing pulls a new last tag in" (start: Block, offset: Offset, last: Kind) {
  var block = copy start, model = start.list()
  model.push(last)
  expect block.remove(offset, last) == model.remove(offset)
  expect block.list() == model
}

test "counts agree with a scan" (block: Block, kind: Kind) {
  model = block.list()
  expect block.count(kind) == model.count(tag => tag == kind)
  for offset in 0..width {
    expect block.count_before(kind, offset) == model[..offset].count(tag => tag == kind)
  }
}

test "each tag is found by its kind and index" (block: Block) {
  model = block.list()
  for offset, kind in model {
    expect block.offset_of(kind, model[..offset].count(tag => tag == kind)) == offset
  }
}

test "the latest tag before an offset agrees with a scan" (block: Block, kind: Kind) {
  model = block.list()
  for offset in 0..width {
    expect block.latest_before(kind, offset) == model[..offset].find_last_where(tag => tag == kind)
  }
}

test "the next tag of another kind agrees with a scan" (block: Block, kind: Kind) {
  model = block.list()
  for offset in 0..width {
    distance = model[offset..].find_where(tag => tag != kind)
    expect block.next_wanted(:other_than(kind), offset) == distance.map(it => offset + it)
  }
}

test "the next tag among some kinds agrees with a scan" (block: Block, wanted: KindSet) {
  model = block.list()
  for offset in 0..width {
    distance = model[offset..].find_where(tag => wanted.has(tag))
    expect block.next_wanted(:among(wanted), offset) == distance.map(it => offset + it)
  }
}

fn joined(blocks: [Block]) -> List<Kind> { blocks.flat_map(block => block.list()) }

test "shifting blocks moves every tag by one" (first: Block, rest: List<Block>, carried: Kind) {
  start = [first] + rest
  model = joined(start)
  var up = copy start, down = copy start
  shift_up(edit up, carried)
  expect joined(up) == [carried] + model[..model.size - 1]
  shift_down(edit down)
  expect joined(down) == model[1..] + [Kind.a]
}

test "the last tag of a kind agrees with a scan" (block: Block, kind: Kind) {
  if block.list().find_last(kind) is some(offset) { expect block.last(kind) == offset }
}

test "looking back 64 tags agrees with a scan" (previous: Block, block: Block, kind: Kind) {
  model = joined([previous, block])
  for offset in 0..width {
    found = model[offset..offset + width].find_last(kind)
    expect block.distance_back(previous, kind, offset) == found.map(it => width - it)
  }
}

test "a range of tags is copied over cleared ones" (start: Block, source: Block, offset: Offset) {
  var cleared = copy start
  cleared.clear_from(offset)
  kept = start.list()[..offset]
  expect cleared.list() == kept + List.filled(width - offset, Kind.a)
  for first in [0, 1, 31, 63] {
    for count in 1..=width - max(first, offset) {
      var block = copy cleared
      block.copy_to_spare(offset, source, first, first + count)
      spare = List.filled(width - offset - count, Kind.a)
      expect block.list() == kept + source.list()[first..first + count] + spare
    }
  }
}
