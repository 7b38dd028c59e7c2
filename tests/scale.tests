// Long runs of different calls stay quick, as when many blocks are placed, freed and placed again.
// gaps.tests repeats a single request, in a heap that's the same each time.
//
// Each run here takes under a second. If its time grew with the square of its number of blocks, it
// would take minutes, and fail at a test's usual limit of 30 s.
import window_heap { Allocator, Block, Setup }

test "freed blocks are soon found again behind many that are a little shorter" {
  var heap = Allocator.new(Setup { task_count: 1, heap_size: 1 << 25 })
  var longer = List<Block>(), shorter = List<Block>()
  for _ in 0..heap.setup.heap_size / 280 {
    longer.push(heap.allocate(0, 136))
    _ = heap.allocate(0, 8)
    shorter.push(heap.allocate(0, 128))
    _ = heap.allocate(0, 8)
  }

  for block in longer + shorter { heap.free(block) }
  offsets = longer.map(_ => heap.allocate(0, 136).offset)
  expect offsets.sorted() == longer.map(block => block.offset)
}

// A decoy is a gap that's nearly right for the request, but is too short or in the wrong place. The
// first request walks past all of them, which is the first of README.md's slow patterns. This tests
// that the later ones don't.
test "a run of like requests walks past the decoys once, and not once each" {
  (size, alignment, decoy_size) = each((4600, 1, 4096), (64, 64, 64), (4096, 4096, 4200))
  tasks = List.filled_by(each(1, 2), task => task)
  (count, period) = (1 << 17, 4 << (size - 1).bit_width())
  var heap = Allocator.new(Setup { task_count: 2, heap_size: count * period })
  var wanted = List<Block>(), decoys = List<Block>()
  for _ in 0..count {
    wanted.push(heap.allocate_shared(tasks, size, alignment))
    _ = heap.allocate_shared(tasks, 8)
    decoys.push(heap.allocate_shared(tasks, decoy_size))
    _ = heap.allocate_shared(tasks, period - size - 8 - decoy_size)
  }

  for block in wanted + decoys { heap.free(block) }
  offsets = wanted.map(_ => heap.allocate_shared(tasks, size, alignment).offset)
  expect offsets.sorted() == wanted.map(block => block.offset)
}

test "many blocks with readers are soon placed, and soon placed again in the gaps that they left" {
  writers = List.filled(each(0, 1), 0)
  var heap = Allocator.new(Setup { task_count: 2, heap_size: 1 << 25 }), freed = List<Block>()
  for _ in 0..heap.setup.heap_size / 256 {
    freed.push(heap.allocate_with_readers(writers, [1], 128))
    _ = heap.allocate_with_readers(writers, [1], 128)
  }

  for block in freed { heap.free(block) }
  offsets = freed.map(_ => heap.allocate_with_readers(writers, [1], 128).offset)
  expect offsets.sorted() == freed.map(block => block.offset)
}

test "many blocks soon shrink, and soon grow back" {
  readers = List.filled(each(0, 1), 1)
  var heap = Allocator.new(Setup { task_count: 2, heap_size: 1 << 25 })
  blocks =
    List.filled_by(heap.setup.heap_size / 256, _ => heap.allocate_with_readers([0], readers, 256))
  shrunk = blocks.map(block => heap.resize(block, 8))
  expect heap.usage().in_blocks == 8 * blocks.size
  for block in shrunk { _ = heap.resize(block, 256) }
  expect heap.usage().in_blocks == heap.setup.heap_size
}

test "a log soon grows to fill the heap, a grain at a time" {
  var heap = Allocator.new(Setup { task_count: 2, heap_size: 1 << 20 })
  var log = heap.allocate_with_readers([0], [1], 8)
  while log.size < heap.setup.heap_size { log = heap.resize(log, log.size + 1) }
  expect log.offset == 0 and heap.usage().in_blocks == heap.setup.heap_size
}
