import random
import ./audiences { only }
import ./span { bytes }

pub fn occupy_at(edit space: Space, start: Int, end: Int) -> SegmentId {
  space.occupy(
    space.gap_at(start) else panic("the test frees these bytes first"),
    bytes(start, end),
  )
}

test "a freed block merges with the gaps on both sides" {
  var space = Space.new(bytes(100, 200), 1)
  block = occupy_at(edit space, 120, 130)
  expect space.gap_at(119) is not none and space.gap_at(130) is not none
  expect [99, 120, 129, 200].all(offset => space.gap_at(offset) is none)
  expect space.pick_gap(nobody, 71, 1) is none

  gap = space.vacate(block)
  expect space.segments[gap].span == bytes(100, 200) and space.pick_gap(nobody, 100, 1) == gap
}

test "a steady turnover of blocks needs no more segments" {
  var space = Space.new(bytes(0, 100), 1)
  for _ in 0..100 { _ = space.vacate(occupy_at(edit space, 10, 20)) }
  expect space.segments.size == 4
}

fn Space.roles_at(self, offset: Int) -> [Role] {
  @roles_of(@gap_at(offset) else panic("the byte is free"))
}

test "free bytes are split by who can reach them, and merge again" {
  var space = Space.new(bytes(0, 100), 2)
  space.grant(0, [bytes(10, 50)])
  space.grant(1, [bytes(30, 70)])
  expect space.roles_at(9) == [] and space.roles_at(10) == [0] and space.roles_at(30) == [0, 1]
  expect space.roles_at(50) == [1] and space.roles_at(70) == []
  expect space.pick_gap(only(0), 20, 1) is some(gap)
    and space.free_run(gap, audience => audience != only(1)) == bytes(0, 50)

  space.revoke(0, [bytes(10, 50)])
  space.revoke(1, [bytes(30, 70)])
  expect space.pick_gap(nobody, 100, 1) is not none and space.audiences.find([0, 1]) is none
}

test "bytes are free whoever can reach them, unless they're in a block or outside the heap" {
  var space = Space.new(bytes(10, 100), 1)
  space.grant(0, [bytes(30, 60)])
  _ = occupy_at(edit space, 50, 51)
  expect space.is_free(bytes(10, 50)) and space.is_free(bytes(51, 100))
  expect [bytes(9, 50), bytes(10, 51), bytes(51, 101)].all(span => not space.is_free(span))
}

test "each byte's gap is found, wherever the landmarks fall" (seed: u64) {
  var rng = random.new(seed), space = Space.new(bytes(10, 310), 1)
  var blocks = List.filled<SegmentId?>(300, none)
  for _ in 0..600 {
    index = rng.below(300)
    if blocks[index].take() is some(block) {
      _ = space.vacate(block)
    } else {
      blocks[index] = occupy_at(edit space, 10 + index, 11 + index)
    }
  }

  for offset in -1..320 {
    is_free = 10 <= offset < 310 and blocks[offset - 10] is none
    expect (space.gap_at(offset) is not none) == is_free
  }
}

test "no regular pattern of ids misses the landmarks for long" {
  stride = each(1..=32)
  var run = 0
  for id in 0..100_000 by stride {
    run = if is_landmark(u32(id)) { 0 } else { run + 1 }
    expect run < 64
  }
}
