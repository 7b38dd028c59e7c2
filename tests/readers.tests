// Worked examples of blocks that some tasks can only read.
import window_heap { Access, Allocator, Block, Kind, Setup, Usage }
import ./helpers { heap_of, settings }

fn kinds(heap: Allocator, task: Int) -> List<Kind> { heap.windows(task).map(window => window.kind) }

fn fault(heap: Allocator, task: Int, access: Access, block: Block) -> Int? {
  heap.first_fault(task, block.offset, block.size, access)
}

test "a reader can read a block but not write it, and an outsider can do neither" {
  var heap = heap_of(3, 65_536)
  block = heap.allocate_with_readers([0], [1], 1024)
  expect Access.all.all(access => fault(heap, 0, access, block) is none)
  expect fault(heap, 1, :read, block) is none and fault(heap, 1, :write, block) == block.offset
  expect Access.all.all(access => fault(heap, 2, access, block) == block.offset)
  expect kinds(heap, 0) == [:writable] and kinds(heap, 1) == [:read_only] and kinds(heap, 2) == []

  heap.free(block)
  expect settings(heap) == ["", "", ""] and heap.usage().open == 65_536
}

test "a block can have only readers, and an access that doesn't say is a write" {
  var heap = heap_of(2, 256)
  expect heap.allocate_with_readers([], [1], 256).offset == 0
  expect settings(heap) == ["", "256 bytes at 0 [########] read-only"]
  expect heap.first_fault(1, 100, 4, :write) == 100 and heap.first_fault(1, 100, 4) == 100
  expect heap.first_fault(1, 100, 0, :write) is none
  expect heap.first_fault(1, 252, 8, :read) == 256
}

test "both kinds share a task's window count, and one that's given back can be spent as either" {
  var heap = heap_of(2, 65_536, windows_per_task: 1)
  private = heap.allocate(1, 8)
  expect heap.allocate_with_readers([0], [1], 8) fails :cannot_cover
  expect heap.windows(0).is_empty()

  heap.free(private)
  expect heap.allocate_with_readers([0], [1], 8) succeeds
  expect heap.allocate(1, 8) fails :cannot_cover
}

test "free bytes that a task reaches through the other kind are unusable" {
  var heap = heap_of(1, 32)
  _ = heap.allocate(0, 8)
  before = settings(heap)
  expect heap.allocate_with_readers([], [0], 8) fails :out_of_memory
  expect heap.allocate_with_readers([0], [0], 8) succeeds
  expect settings(heap) == before

  heap = heap_of(1, 32)
  expect heap.allocate_with_readers([], [0], 8) succeeds
  expect heap.allocate(0, 8) fails :out_of_memory
}

test "a read may cross from one kind to the other, and a free leaves the other kind alone" {
  var heap = heap_of(1, 64)
  _ = heap.allocate(0, 32)
  writable = copy heap.windows(0)
  second = heap.allocate_with_readers([], [0], 32)
  expect kinds(heap, 0) == [:writable, :read_only]
  expect heap.first_fault(0, 0, 64, :read) is none
  expect heap.first_fault(0, 0, 64, :write) == second.offset

  heap.free(second)
  expect heap.windows(0) == writable and heap.first_fault(0, 0, 64, :read) == second.offset
}

test "blocks share a slice only if they have the same writers and the same readers" {
  var heap = heap_of(2, 65_536)
  first = heap.allocate_with_readers([0], [1], 8)
  before = settings(heap)
  second = heap.allocate_with_readers([0], [1], 8)
  expect settings(heap) == before
  expect heap.usage() == Usage { in_blocks: 16, wasted: 16, open: 65_504 }

  third = heap.allocate_with_readers([1], [0], 8)
  expect [0, 1].all(task => kinds(heap, task) == [:writable, :read_only])
  for (block, writer, reader) in [(first, 0, 1), (second, 0, 1), (third, 1, 0)] {
    expect fault(heap, writer, :write, block) is none and fault(heap, reader, :read, block) is none
    expect fault(heap, reader, :write, block) == block.offset
  }

  expect heap.usage() == Usage { in_blocks: 24, wasted: 40, open: 65_472 }
}

test "blocks with a reader share a slice on another controller, in a heap that doesn't start at 0" {
  var heap = Allocator.new(Setup {
    task_count: 2,
    heap_start: 536_870_912,
    heap_size: 1024,
    slices_per_window: 4,
    min_slice: 16,
    grain: 1,
  })

  first = heap.allocate_with_readers([0], [1], 17)
  before = settings(heap)
  expect first.offset == 536_870_912 and first.size == 17
  expect before[1] == "64 bytes at 536870912 [##..] read-only"
  expect heap.usage() == Usage { in_blocks: 17, wasted: 15, open: 992 }
  expect heap.first_fault(1, 536_870_942, 4, :read) == 536_870_944

  expect heap.allocate_with_readers([0], [1], 15).offset == 536_870_929
  expect settings(heap) == before
  expect heap.usage() == Usage { in_blocks: 32, wasted: 0, open: 992 }
}

test "a writer and a reader each fill the window that they have" {
  var heap = heap_of(2, 65_536)
  for _ in 0..8 { _ = heap.allocate_with_readers([0], [1], 32) }
  expect settings(heap) == ["256 bytes at 0 [########]", "256 bytes at 0 [########] read-only"]
}

test "a request with readers that makes no sense is refused" {
  var heap = heap_of(2, 65_536)
  unknown = each(2, -1, -2, Int.min_value(), Int.max_value())
  expect heap.allocate_with_readers([], [], 8) fails :no_tasks
  expect heap.allocate_with_readers([0], [unknown], 8) fails :unknown_task
  expect heap.allocate_with_readers([unknown], [0], 8) fails :unknown_task
  expect heap.allocate_with_readers([], [1], 0) fails :bad_size
  expect heap.allocate_with_readers([], [1], 8, 3) fails :bad_alignment
  expect settings(heap) == ["", ""]
}

test "a request whose readers are all writers too is just a shared request" {
  var heap = heap_of(2, 65_536), shared = heap_of(2, 65_536)
  block = heap.allocate_with_readers([1, 0], List.filled(each(2, 0), 1), 100)
  expect block.offset == shared.allocate_shared([0, 1], 100).offset and block.size == 104
  expect settings(heap) == settings(shared)
}
