import random
import ./audiences { nobody }
import ./segment { no_block }
import ./space { Space, occupy_at }
import ./span { bytes }

test class_of {
  1       => 1
  15      => 15
  16      => 16
  17      => 16
  18      => 17
  32      => 24
  1 << 56 => 432
}

test "a larger size is never in an earlier class" (size: Size) {
  expect class_of(size) <= class_of(size + 1) <= class_of(size) + 1
}

test "a class's least size is the first that's in it" {
  class = each(1..=432)
  expect class_of(least_size_in(class)) == class and class_of(least_size_in(class) - 1) == class - 1
}

test "the search skips empty lists" {
  var lists = FreeLists.new()
  var segments = [0, 3, least_size_in(70), least_size_in(432)].map(size => {
    Segment { span: bytes(0, size), audience: nobody, serial: no_block, before: 0, after: 0 }
  })

  for id in 1..=3 { lists.add(edit segments, u32(id)) }
  expect lists.next_in_use(3) == 3 and lists.next_in_use(4) == 70 and lists.next_in_use(433) is none
  lists.remove(edit segments, 2)
  expect lists.next_in_use(4) == 432 and lists.of_class(432).head == 3
  expect lists.of_class(70).head == outside
}

test "a gap that fits is found behind one of its class that doesn't" {
  var space = Space.new(bytes(0, 140), 1)
  blocks = [
    occupy_at(edit space, 0, 70),
    occupy_at(edit space, 70, 72),
    occupy_at(edit space, 72, 140),
  ]
  larger = space.vacate(blocks[0])
  _ = space.vacate(blocks[2])
  (size, alignment) = each((69, 1), (68, 16))
  expect space.pick_gap(nobody, size, alignment) == larger
}

fn gaps_in(space: Space, list: FreeList) -> List<Span> {
  var gaps = List<Span>()
  list.each_gap(space.segments, id => {
    gaps.push(space.segments[id].span)
    true
  })

  gaps
}

test "what a list says of its gaps is what a walk finds, as they come and go" (seed: u64) {
  var rng = random.new(seed), space = Space.new(bytes(0, 1 << 16), 1), blocks = List<SegmentId>()
  for index in 0..4096 {
    blocks.push(occupy_at(edit space, 16 * index, 16 * index + 15 + rng.below(2)))
  }

  while not blocks.is_empty() {
    _ = space.vacate(blocks.swap_remove(rng.below(blocks.size)))
    if blocks.size % 256 != 0 { continue }

    (size, alignment) = (1 + rng.below(40), 1 << rng.below(14))
    if space.pick_gap(nobody, size, alignment) is some(gap) {
      start = space.segments[gap].span.start.round_up(alignment)
      _ = space.occupy(gap, bytes(start, start + size))
    }

    space.lists_of(nobody).each_list(1, list => {
      gaps = gaps_in(space, list)
      expect list.length() == gaps.size
      expect list.has_room(space.segments, size, alignment)
        == gaps.any(gap => gap.has_room(size, alignment))

      first = space.segment_at(rng.below(1 << 16))
      var visited = List<Span>(), swept_to = 0
      list.sweep(space.segments, first, stop => {
        gap = space.segments[stop.gap].span
        expect not space.segments[first].span.start <= gap.start < swept_to
        visited.push(gap)
        swept_to = stop.swept_to
        true
      })

      expect visited.sorted_by(gap => gap.start) == gaps.sorted_by(gap => gap.start)
      true
    })
  }
}

test "a list that's passed over counts as walked, both before a gap that fits and after" {
  var space = Space.new(bytes(0, 1 << 16), 1), blocks = List<SegmentId>()
  (before, between) = (each(0..6), each(0..6))

  // Each list has the gaps in the opposite order. Those that start 8 bytes in don't fit.
  layout = [(0, 48), (8, 48)]
    + List.filled(between, (8, 32))
    + [(0, 24), (8, 24)]
    + List.filled(before, (8, 16))
  for index, (skip, size) in layout {
    start = 128 * index + skip
    blocks.push(occupy_at(edit space, start, start + size))
  }

  while space.pick_gap(nobody, 1, 1) is some(gap) {
    _ = space.occupy(gap, space.segments[gap].span)
  }

  gaps = blocks.map(block => space.vacate(block))
  expect space.pick_gap(nobody, 16, 64) == gaps[between + 2]

  // The longest gap that fits is now at the front just if the walk went far enough to meet it.
  longest = gaps_in(space, space.lists_of(nobody).of_class(class_of(48)))
  expect (longest[0].start == 0) == (before > between + 1)
}
