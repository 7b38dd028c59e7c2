fn bytes(start: Int, end: Int) -> Span { Span { start, end } }

fn Space.occupy_at(edit self, start: Int, end: Int) -> SegmentId {
  @occupy(@gap_at(start) else panic("the test frees these bytes first"), bytes(start, end))
}

test "a freed block merges with the gaps on both sides" {
  var space = Space.new(bytes(100, 200), 1)
  block = space.occupy_at(120, 130)
  expect space.gap_at(119) is not none and space.gap_at(130) is not none
  expect [99, 120, 129, 200].all(offset => space.gap_at(offset) is none)
  expect space.find_gap(nobody, 71, 1) is none

  gap = space.vacate(block)
  expect space.segments[gap].span == bytes(100, 200) and space.find_gap(nobody, 100, 1) == gap
}

test "a gap that fits is found behind one of its class that doesn't" {
  var space = Space.new(bytes(0, 140), 1)
  blocks = [space.occupy_at(0, 70), space.occupy_at(70, 72), space.occupy_at(72, 140)]
  larger = space.vacate(blocks[0])
  _ = space.vacate(blocks[2])
  expect space.find_gap(nobody, 69, 1) == larger and space.find_gap(nobody, 68, 16) == larger
}

test "a steady turnover of blocks needs no more segments" {
  var space = Space.new(bytes(0, 100), 1)
  for _ in 0..100 { _ = space.vacate(space.occupy_at(10, 20)) }
  expect space.segments.size == 4
}
