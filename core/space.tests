import random
import ./audiences { only }
import ./span { bytes }

fn Space.occupy_at(edit self, start: Int, end: Int) -> SegmentId {
  @occupy(@gap_at(start) else panic("the test frees these bytes first"), bytes(start, end))
}

test "a freed block merges with the gaps on both sides" {
  var space = Space.new(bytes(100, 200), 1)
  block = space.occupy_at(120, 130)
  expect space.gap_at(119) is not none and space.gap_at(130) is not none
  expect [99, 120, 129, 200].all(offset => space.gap_at(offset) is none)
  expect space.find_gap(nobody, 71, 1) is none

  gap = space.vacate(block)
  expect space.segments[gap].span == bytes(100, 200) and space.find_gap(nobody, 100, 1) == gap
}

test "a gap that fits is found behind one of its class that doesn't" {
  var space = Space.new(bytes(0, 140), 1)
  blocks = [space.occupy_at(0, 70), space.occupy_at(70, 72), space.occupy_at(72, 140)]
  larger = space.vacate(blocks[0])
  _ = space.vacate(blocks[2])
  (size, alignment) = each((69, 1), (68, 16))
  expect space.find_gap(nobody, size, alignment) == larger
}

test "a steady turnover of blocks needs no more segments" {
  var space = Space.new(bytes(0, 100), 1)
  for _ in 0..100 { _ = space.vacate(space.occupy_at(10, 20)) }
  expect space.segments.size == 4
}

fn Space.roles_at(self, offset: Int) -> [Role] {
  @roles_of(@gap_at(offset) else panic("the byte is free"))
}

test "free bytes are split by who can reach them, and merge again" {
  var space = Space.new(bytes(0, 100), 2)
  space.grant(0, [bytes(10, 50)])
  space.grant(1, [bytes(30, 70)])
  expect space.roles_at(9) == [] and space.roles_at(10) == [0] and space.roles_at(30) == [0, 1]
  expect space.roles_at(50) == [1] and space.roles_at(70) == []
  expect space.find_gap(only(0), 20, 1) is some(gap)
    and space.free_run(gap, audience => audience != only(1)) == bytes(0, 50)

  space.revoke(0, [bytes(10, 50)])
  space.revoke(1, [bytes(30, 70)])
  expect space.find_gap(nobody, 100, 1) is not none and space.audiences.find([0, 1]) is none
}

test "bytes are free whoever can reach them, unless they're in a block or outside the heap" {
  var space = Space.new(bytes(10, 100), 1)
  space.grant(0, [bytes(30, 60)])
  _ = space.occupy_at(50, 51)
  expect space.is_free(bytes(10, 50)) and space.is_free(bytes(51, 100))
  expect [bytes(9, 50), bytes(10, 51), bytes(51, 101)].all(span => not space.is_free(span))
}

test "each byte's gap is found, wherever the landmarks fall" (seed: u64) {
  var rng = random.new(seed), space = Space.new(bytes(10, 310), 1)
  var blocks = List.filled<SegmentId?>(300, none)
  for _ in 0..600 {
    index = rng.below(300)
    if blocks[index].take() is some(block) {
      _ = space.vacate(block)
    } else {
      blocks[index] = space.occupy_at(10 + index, 11 + index)
    }
  }

  for offset in -1..320 {
    is_free = 10 <= offset < 310 and blocks[offset - 10] is none
    expect (space.gap_at(offset) is not none) == is_free
  }
}

test "no regular pattern of ids misses the landmarks for long" {
  stride = each(1..=32)
  var run = 0
  for id in 0..100_000 by stride {
    run = if is_landmark(u32(id)) { 0 } else { run + 1 }
    expect run < 64
  }
}

fn Space.gaps_in(self, list: FreeList) -> List<Span> {
  var gaps = List<Span>()
  @each_gap(list, id => {
    gaps.push(@segments[id].span)
    true
  })

  gaps
}

test "what a list says of its gaps is what a walk finds, as they come and go" (seed: u64) {
  var rng = random.new(seed), space = Space.new(bytes(0, 1 << 16), 1), blocks = List<SegmentId>()
  for index in 0..4096 {
    blocks.push(space.occupy_at(16 * index, 16 * index + 15 + rng.below(2)))
  }

  while not blocks.is_empty() {
    _ = space.vacate(blocks.swap_remove(rng.below(blocks.size)))
    if blocks.size % 256 != 0 { continue }

    (size, alignment) = (1 + rng.below(40), 1 << rng.below(14))
    if space.find_gap(nobody, size, alignment) is some(gap) {
      start = space.segments[gap].span.start.round_up(alignment)
      _ = space.occupy(gap, bytes(start, start + size))
    }

    space.each_list(nobody, 1, list => {
      gaps = space.gaps_in(list)
      expect space.length_of(list) == gaps.size
      expect space.has_room_in(list, size, alignment)
        == gaps.any(gap => gap.has_room(size, alignment))

      var visited = List<Span>()
      space.each_gap_from(list, rng.below(1 << 16), (id, _) => {
        visited.push(space.segments[id].span)
        true
      })

      expect visited.sorted_by(gap => gap.start) == gaps.sorted_by(gap => gap.start)
      true
    })
  }
}

test "a list that's passed over counts as walked, both before a gap that fits and after" {
  var space = Space.new(bytes(0, 1 << 16), 1), blocks = List<SegmentId>()
  (before, between) = (each(0..6), each(0..6))

  // Each list has the gaps in the opposite order. Those that start 8 bytes in don't fit.
  layout = [(0, 48), (8, 48)]
    + List.filled(between, (8, 32))
    + [(0, 24), (8, 24)]
    + List.filled(before, (8, 16))
  for index, (skip, size) in layout {
    start = 128 * index + skip
    blocks.push(space.occupy_at(start, start + size))
  }

  while space.find_gap(nobody, 1, 1) is some(gap) {
    _ = space.occupy(gap, space.segments[gap].span)
  }

  gaps = blocks.map(block => space.vacate(block))
  expect space.find_gap(nobody, 16, 64) == gaps[between + 2]

  // The longest gap that fits is now at the front just if the walk went far enough to meet it.
  longest = space.gaps_in(FreeList { audience: nobody, class: class_of(48) })
  expect (longest[0].start == 0) == (before > between + 1)
}
