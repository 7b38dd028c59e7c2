// Worked examples of allocating, freeing and simulating accesses, with their exact answers.
import window_heap { Allocator, NotLive, Refusal, Setup, Usage }
import ./helpers { heap_of, settings }

test "a task fills a slice, and then enables the next" {
  var heap = heap_of(4, 4096)
  expect heap.allocate(0, 20).offset == 0 and heap.allocate(0, 8).offset == 24
  expect settings(heap)[0] == "256 bytes at 0 [#.......]"
  expect heap.allocate(0, 40).offset == 32
  expect settings(heap)[0] == "256 bytes at 0 [###.....]"
  expect heap.usage() == Usage { in_blocks: 72, wasted: 24, open: 4000 }
}

test "tasks can take turns in the slices of one window's bytes" {
  var heap = Allocator.new(Setup { task_count: 2, heap_size: 256, headroom: 0 })
  for task in [0, 1, 0, 1] { _ = heap.allocate(task, 32) }
  expect settings(heap)[0] == "256 bytes at 0 [#.#.....]"
  expect settings(heap)[1] == "256 bytes at 0 [.#.#....]"
  expect heap.first_fault(0, 0, 32) is none and heap.first_fault(0, 30, 4) == 32
}

test "a full window is widened" {
  var heap = heap_of(4, 4096)
  for _ in 0..9 { _ = heap.allocate(0, 32) }
  expect settings(heap)[0] == "512 bytes at 0 [#####...]"
}

test "tasks' first windows are set apart, so that each can widen, and half the heap is left whole" {
  var heap = heap_of(4, 1 << 16)
  expect [0, 1, 2, 3].map(task => heap.allocate(task, 8).offset) == [0, 8192, 16384, 24576]
  for task in 0..4 { _ = heap.allocate(task, 8000) }
  expect [0, 1, 2, 3].all(task => heap.windows(task).size == 1)
  expect heap.allocate(0, 1 << 15).offset == 1 << 15
}

test "a window is spent where widening would waste more than its price" {
  var heap = Allocator.new(Setup { task_count: 2, heap_size: 1 << 20, headroom: 256 })
  _ = heap.allocate(0, 32)
  _ = heap.allocate(1, 32)
  _ = heap.allocate(0, 2048)
  expect heap.windows(0).size == 2 and heap.usage().wasted == 0
}

test "a block that widens a window needn't be at either end of the free bytes" {
  var heap = Allocator.new(Setup { task_count: 1, heap_size: 1024, headroom: 0 })
  expect [8, 320, 200].map(size => heap.allocate(0, size).offset) == [0, 8, 416]
  expect heap.usage().wasted == 48
}

// No one window could cover the second block without reaching past the end of the heap.
test "a block can start in a window that its task has, and end in a new one" {
  var heap = heap_of(4, 4096 + 32)
  _ = heap.allocate(0, 4000)
  expect heap.allocate(0, 128).offset == 4000
  expect settings(heap)[0] == "4096 bytes at 0 [########], 256 bytes at 4096 [#.......]"
}

test "a task's first block has to fit in the whole slices of one window" {
  var heap = Allocator.new(Setup { task_count: 1, heap_start: 0x2000_0400, heap_size: 63 << 10 })
  expect heap.allocate(0, (56 << 10) + 1) fails :cannot_cover
  expect heap.allocate(0, 56 << 10) succeeds
}

test "an empty heap takes a block of two fifths of its size" (start: u16, last: u16) {
  heap_size = 32 * (Int(last) + 1)
  var heap = Allocator.new(Setup { task_count: 2, heap_start: 32 * Int(start), heap_size })
  expect heap.allocate_with_readers([0], [1], heap_size * 2 / 5) succeeds
}

test "a heap that straddles a large power of two takes no block that's much larger than that" {
  (heap_start, heap_size) = ((1 << 20) - 40_928, 2 * 40_928)
  var heap = Allocator.new(Setup { task_count: 1, heap_start, heap_size })
  expect heap.allocate(0, 32_769) fails :cannot_cover
}

test "if one of a block's tasks has to spend a window, another may widen though it has room" {
  var heap = heap_of(4, 1 << 16)
  _ = heap.allocate(0, 32)
  _ = heap.allocate_shared([0, 1], 32)
  expect heap.windows(0).map(window => window.length()) == [8192]
}

test "a window is narrowed when its blocks are all in one half" {
  var heap = heap_of(4, 4096, windows_per_task: 1)
  _ = heap.allocate(0, 32)
  large = heap.allocate(0, 3000)
  expect settings(heap)[0] == "4096 bytes at 0 [######..]"
  heap.free(large)
  expect settings(heap)[0] == "256 bytes at 0 [#.......]"
}

test "freeing switches slices off, and a block can be freed only once" {
  var heap = heap_of(4, 4096)
  (first, second) = (heap.allocate(0, 32), heap.allocate(0, 32))
  heap.free(first)
  expect settings(heap)[0] == "256 bytes at 0 [.#......]"

  third = heap.allocate(0, 32)
  expect third.offset == first.offset and not heap.is_live(first)
  expect heap.free(first) fails NotLive {}
  heap.free(second)
  heap.free(third)
  expect heap.windows(0).is_empty() and heap.usage().open == 4096
}

test "the one gap that's aligned is found behind hundreds that aren't, and then there's no other" {
  var heap = heap_of(2, 65_536)
  blocks = List.filled_by(1024, _ => heap.allocate(0, 64))
  heap.free(blocks[0])
  for index in 3..blocks.size by 2 { heap.free(blocks[index]) }

  expect heap.allocate(0, 16, 128).offset == 0
  expect heap.allocate(0, 16, 128) fails :out_of_memory
  expect heap.usage() == Usage { in_blocks: 32_784, wasted: 32_752, open: 0 }
}

test "a shared block is reached by its tasks alone, and opens none of their private blocks" {
  var heap = heap_of(4, 4096)
  private = heap.allocate(0, 100)
  shared = heap.allocate_shared([2, 0, 2], 100)
  expect [0, 2].all(task => heap.first_fault(task, shared.offset, 100) is none)
  expect heap.first_fault(1, shared.offset, 1) is not none
  expect heap.first_fault(2, private.offset + 99, 1) is not none

  heap.free(shared)
  expect heap.windows(2).is_empty() and settings(heap)[0] == "256 bytes at 0 [####....]"
}

test "one window can cover what a task shares with each of several others" {
  var heap = heap_of(4, 4096, windows_per_task: 1)
  for other in 1..4 { _ = heap.allocate_shared([0, other], 200) }
  expect heap.windows(0).size == 1 and heap.usage().in_blocks == 600
}

test "a shared block that one of its tasks can't cover changes nothing for the rest" {
  var heap = Allocator.new(Setup {
    task_count: 3,
    heap_size: 4096,
    windows_per_task: 1,
    slices_per_window: 1,
  })

  for task in [0, 1] { _ = heap.allocate(task, 32) }
  before = settings(heap)
  expect heap.allocate_shared([0, 1, 2], 32) fails :cannot_cover
  expect settings(heap) == before and before[2] == ""
}

// It would fit at 3,072 if task 0 could hand some of one window's bytes to its other.
test "a request can be refused because a widened window keeps all that it reached" {
  var heap = heap_of(2, 4096, windows_per_task: 2)
  expect heap.allocate_with_readers([], [1], 1040).offset == 0
  expect heap.allocate_shared([0, 1], 246).offset == 2048
  expect heap.allocate(0, 356, 32).offset == 2304
  expect heap.allocate(1, 54, 64).offset == 2688
  expect heap.allocate_shared([0, 1], 275, 16).offset == 2784

  (before, usage) = (settings(heap), heap.usage())
  expect heap.allocate(0, 754, 64) fails :cannot_cover
  expect settings(heap) == before and heap.usage() == usage
  expect usage == Usage { in_blocks: 1984, wasted: 320, open: 1792 }
}

test "another allocator's block isn't mistaken for one of this one's" {
  var heap = heap_of(4, 4096), other = heap_of(4, 4096)
  _ = heap.allocate(0, 32)
  expect heap.free(other.allocate(0, 64)) fails NotLive {}
}

test "a request that makes no sense is refused" {
  var heap = heap_of(4, 4096)
  expect heap.allocate(each(-1, 4), 8) fails :unknown_task
  expect heap.allocate_shared([1, 4], 8) fails :unknown_task
  expect heap.allocate_shared([], 8) fails :no_tasks
  expect heap.allocate(0, each(0, -1, Int.min_value())) fails :bad_size
  expect heap.allocate(0, 8, each(0, 3, Int.min_value())) fails :bad_alignment
  expect heap.allocate(0, each(4097, Int.max_value())) fails :out_of_memory
}

test "a request's tasks are checked first, then its size, and then its alignment" {
  var heap = heap_of(2, 4096)
  expect heap.allocate_shared([], 0, 3) fails :no_tasks
  expect heap.allocate_with_readers([], [], 0, 3) fails :no_tasks
  expect heap.allocate(2, 0, 3) fails :unknown_task
  expect heap.allocate_shared([0, 2], 0, 3) fails :unknown_task
  expect heap.allocate_with_readers([0], [2], 0, 3) fails :unknown_task
  expect heap.allocate(0, 0, 3) fails :bad_size
  expect heap.allocate(0, 8192, 3) fails :bad_alignment
}

test "a heap with one task doesn't blame others when it's out of memory" {
  var heap = Allocator.new(Setup { task_count: 1, heap_size: 32 })
  _ = heap.allocate(0, 32)
  expect heap.allocate(0, 8) fails :out_of_memory
  expect "{Refusal.out_of_memory}"
    == "there aren't enough usable free bytes in any place where the block may go"
}

test "an access at any offset is answered" {
  var heap = heap_of(4, 4096)
  _ = heap.allocate(0, 32)
  offset = each(Int.min_value(), -1, 32, Int.max_value())
  expect heap.first_fault(0, offset, 1 << 56) == offset and heap.first_fault(0, 0, 1 << 56) == 32
}

test "the largest heap can be given out whole, or at its very end" {
  var heap = heap_of(4, 1 << 56)
  whole = heap.allocate(0, 1 << 56, 1 << 62)
  expect heap.allocate(1, 1) fails :out_of_memory
  heap.free(whole)

  heap = Allocator.new(Setup { task_count: 1, heap_start: (1 << 56) - 32, heap_size: 32 })
  expect heap.allocate(0, 1, 1 << 62) fails :out_of_memory
  expect heap.allocate(0, 32).offset == (1 << 56) - 32
}
