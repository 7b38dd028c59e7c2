// Worked examples of blocks that shrink and grow.
import window_heap { Allocator, NotLive, Setup, Usage }
import ./helpers { heap_of, settings }

test "a block grows in a slice that's on, and takes the old one's place" {
  var heap = heap_of(2, 65_536)
  small = heap.allocate(0, 8)
  before = settings(heap)
  grown = heap.resize(small, 20)
  expect small.offset == 0 and grown.offset == 0 and grown.size == 24 and settings(heap) == before
  expect heap.usage() == Usage { in_blocks: 24, wasted: 8, open: 65_504 }
  expect not heap.is_live(small)
  expect heap.free(small) fails NotLive {}

  heap.free(grown)
  expect heap.usage().open == 65_536
}

test "a block grows by enabling slices" {
  var heap = heap_of(2, 65_536)
  small = heap.allocate(0, 8)
  grown = heap.resize(small, 100)
  expect grown.size == 104 and settings(heap) == ["256 bytes at 0 [####....]", ""]
  expect heap.usage() == Usage { in_blocks: 104, wasted: 24, open: 65_408 }
  expect heap.first_fault(0, 0, 104) is none and heap.first_fault(0, 126, 4) == 128
  expect heap.resize(grown, 97) == grown and heap.is_live(grown)
}

test "a block grows by widening a window" {
  var heap = heap_of(1, 65_536, windows_per_task: 1)
  small = heap.allocate(0, 256)
  expect small.offset == 0 and heap.resize(small, 1024).offset == 0
  expect heap.windows(0).size == 1 and heap.first_fault(0, 0, 1024) is none
  expect heap.usage() == Usage { in_blocks: 1024, wasted: 0, open: 64_512 }
}

// Widening the window would take a slice that reaches past the end of the heap.
test "a block grows by spending a window, and is refused if its task has none left" {
  var heap = heap_of(1, 4096 + 32, windows_per_task: 2)
  block = heap.allocate(0, 4096)
  _ = heap.resize(block, 4100)
  expect settings(heap) == ["4096 bytes at 0 [########], 256 bytes at 4096 [#.......]"]

  heap = heap_of(1, 4096 + 32, windows_per_task: 1)
  stuck = heap.allocate(0, 4096)
  expect heap.resize(stuck, 4100) fails :cannot_cover
  expect heap.is_live(stuck) and settings(heap) == ["4096 bytes at 0 [########]"]
}

test "a block that one of its tasks can't cover changes nothing for the rest" {
  var heap = heap_of(2, 4096 + 64, windows_per_task: 2)
  shared = heap.allocate_shared([0, 1], 4096)

  // One task spends its last window on the heap's last slice.
  busy = each(0, 1)
  spacer = heap.allocate_with_readers([], [busy], 32)
  _ = heap.allocate_with_readers([], [busy], 32)
  heap.free(spacer)

  (before, usage) = (settings(heap), heap.usage())
  expect heap.resize(shared, 4100) fails :cannot_cover
  expect heap.is_live(shared) and settings(heap) == before and heap.usage() == usage
}

test "a block can't grow into the next, or past the end of the heap" {
  var heap = heap_of(1, 256)
  (first, second) = (heap.allocate(0, 8), heap.allocate(0, 8))
  (before, usage) = (settings(heap), heap.usage())
  expect first.offset == 0 and second.offset == 8
  expect heap.resize(first, 16) fails :out_of_memory
  expect heap.resize(second, 256) fails :out_of_memory
  expect heap.is_live(first) and heap.is_live(second)
  expect settings(heap) == before and heap.usage() == usage

  _ = heap.resize(second, 248)
  expect heap.usage() == Usage { in_blocks: 256, wasted: 0, open: 0 }
}

test "a block can't grow into free bytes that an outsider or its task's other kind reaches" {
  var heap = Allocator.new(Setup { task_count: 2, heap_size: 64, headroom: 0 })
  reader = each(0, 1)
  block = heap.allocate(0, 8)
  next = heap.allocate_with_readers([], [reader], 8)
  _ = heap.allocate_with_readers([], [reader], 8)
  heap.free(next)
  expect next.offset == 32
  expect heap.resize(block, 40) fails :out_of_memory
  expect heap.resize(block, 32) succeeds
}

test "a block that's resized back to its first size doesn't bring the first one to life" {
  var heap = heap_of(1, 4096)
  first = heap.allocate(0, 64)
  second = heap.resize(first, each(8, 1024))
  third = heap.resize(second, 64)
  expect heap.is_live(third) and not heap.is_live(first) and not heap.is_live(second)
}

test "a writer's and a reader's windows follow a block that shrinks and grows again" {
  var heap = heap_of(2, 65_536)
  scan = heap.allocate_with_readers([0], [1], 1024)
  short = heap.resize(scan, 100)
  expect scan.offset == 0 and short.offset == 0 and short.size == 104
  expect heap.is_live(short) and not heap.is_live(scan)
  expect settings(heap) == ["256 bytes at 0 [####....]", "256 bytes at 0 [####....] read-only"]
  expect heap.usage() == Usage { in_blocks: 104, wasted: 24, open: 65_408 }

  _ = heap.resize(short, 512)
  expect heap.first_fault(0, 0, 512, :write) is none and heap.first_fault(1, 0, 512, :read) is none
  expect heap.first_fault(1, 500, 4, :write) == 500
}

test "a block that has only readers grows in each of their windows" {
  var heap = heap_of(3, 4096)
  small = heap.allocate_with_readers([], [1, 2], 40)
  grown = heap.resize(small, 300)
  window = "512 bytes at 0 [#####...] read-only"
  expect grown.offset == 0 and grown.size == 304 and settings(heap) == ["", window, window]
  expect heap.usage() == Usage { in_blocks: 304, wasted: 16, open: 3776 }
}

test "another task can have the bytes that are cut off" {
  var heap = heap_of(2, 256)
  whole = heap.allocate(0, 256)
  expect heap.allocate(1, 128) fails :out_of_memory
  _ = heap.resize(whole, 128)
  expect heap.allocate(1, 128).offset == 128
}

test "bytes that are cut off are only open to another task once their whole slice is free" {
  var heap = heap_of(2, 4096)
  whole = heap.allocate(0, 4096)
  shorter = heap.resize(whole, 3600)
  expect settings(heap) == ["4096 bytes at 0 [########]", ""]
  expect heap.usage() == Usage { in_blocks: 3600, wasted: 496, open: 0 }
  expect heap.allocate(1, 8) fails :out_of_memory

  _ = heap.resize(shorter, 3584)
  expect heap.usage() == Usage { in_blocks: 3584, wasted: 0, open: 512 }
  expect heap.allocate(1, 8).offset == 3584
}

test "a shared block takes the last of many gaps, once blocks have grown into the rest" {
  var heap = heap_of(2, 65_536)
  blocks = List.filled_by(1024, _ => heap.allocate(0, 64))
  for index in 1..blocks.size by 2 { heap.free(blocks[index]) }

  short = blocks.first_where(block => block.offset == 38_400) else panic("the heap was full")
  for index in 0..blocks.size by 2 {
    if blocks[index] != short { _ = heap.resize(blocks[index], 128) }
  }

  expect heap.usage() == Usage { in_blocks: 65_472, wasted: 64, open: 0 }
  expect heap.allocate_with_readers([0], [1], 16).offset == 38_464
  expect settings(heap)[1] == "256 bytes at 38400 [..#.....] read-only"
  expect heap.resize(short, 72) fails :out_of_memory
}

test "a block that shrinks gives back a window that only its end was in" {
  var heap = heap_of(1, 4096 + 32)
  _ = heap.allocate(0, 4000)
  straddling = heap.allocate(0, 128)
  expect heap.windows(0).size == 2
  _ = heap.resize(straddling, 96)
  expect settings(heap) == ["4096 bytes at 0 [########]"]
}

test "a size that rounds up to the block's own returns the same block" {
  var heap = heap_of(1, 65_536)
  block = heap.allocate(0, 100)
  expect heap.resize(block, each(97..=104)) == block and heap.is_live(block)
}

test "a resize that makes no sense is refused, and first of all for a block that isn't live" {
  var heap = heap_of(1, 65_536)
  block = heap.allocate(0, 100)
  expect heap.resize(block, each(0, -8, Int.min_value())) fails :bad_size
  expect heap.resize(block, each(65_537, Int.max_value())) fails :out_of_memory

  heap.free(block)
  expect heap.resize(block, each(8, 0, 104, 65_537)) fails NotLive {}
}

test "a block can grow to the whole of the largest heap, and shrink back" {
  var heap = heap_of(1, 1 << 56, windows_per_task: each(1, 4))
  small = heap.allocate(0, 1)
  whole = heap.resize(small, 1 << 56)
  expect heap.usage() == Usage { in_blocks: 1 << 56, wasted: 0, open: 0 }
  _ = heap.resize(whole, 1)
  expect settings(heap) == ["256 bytes at 0 [#.......]"]
}
