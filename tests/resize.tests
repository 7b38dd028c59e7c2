import window_heap { Allocator, NotLive, Setup, Usage }

fn heap_of(task_count: Int, heap_size: Int, windows_per_task: Int = 4) -> Allocator {
  Allocator.new(Setup { task_count, heap_size, windows_per_task })
}

fn settings(heap: Allocator) -> List<Text> {
  List.filled_by(heap.setup.task_count, task => {
    heap.windows(task).map(window => "{window}").join(", ")
  })
}

test "a block that shrinks has its writer's and its reader's windows trimmed" {
  var heap = heap_of(2, 65_536)
  scan = heap.allocate_with_readers([0], [1], 1024)
  short = heap.resize(scan, 100)
  expect scan.offset == 0 and short.offset == 0 and short.size == 104
  expect heap.is_live(short) and not heap.is_live(scan)
  expect settings(heap) == ["256 bytes at 0 [####....]", "256 bytes at 0 [####....] read-only"]
  expect heap.usage() == Usage { in_blocks: 104, wasted: 24, open: 65_408 }
}

test "another task can have the bytes that are cut off" {
  var heap = heap_of(2, 256)
  whole = heap.allocate(0, 256)
  expect heap.allocate(1, 128) fails :out_of_memory
  _ = heap.resize(whole, 128)
  expect heap.allocate(1, 128).offset == 128
}

test "a block that shrinks gives back a window that only its end was in" {
  var heap = heap_of(1, 4096 + 32)
  _ = heap.allocate(0, 4000)
  straddling = heap.allocate(0, 128)
  expect heap.windows(0).size == 2
  _ = heap.resize(straddling, 96)
  expect settings(heap) == ["4096 bytes at 0 [########]"]
}

test "a size that rounds up to the block's own returns the same block" {
  var heap = heap_of(1, 65_536)
  block = heap.allocate(0, 100)
  expect heap.resize(block, each(97..=104)) == block and heap.is_live(block)
}

test "a resize that makes no sense is refused, and first of all for a block that isn't live" {
  var heap = heap_of(1, 65_536)
  block = heap.allocate(0, 100)
  expect heap.resize(block, each(0, -8, Int.min_value())) fails :bad_size
  expect heap.resize(block, each(65_537, Int.max_value())) fails :out_of_memory

  heap.free(block)
  expect heap.resize(block, each(8, 0, 104, 65_537)) fails NotLive {}
}
