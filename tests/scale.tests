// Each run here takes under a second. If its time grew with the square of its number of blocks, it
// would take minutes, and fail at a test's usual limit of 30 s.
import window_heap { Allocator, Block, Setup }

test "freed blocks are soon found again behind many that are a little shorter" {
  var heap = Allocator.new(Setup { task_count: 1, heap_size: 1 << 25 })
  var longer = List<Block>(), shorter = List<Block>()
  for _ in 0..heap.setup.heap_size / 280 {
    longer.push(heap.allocate(0, 136))
    _ = heap.allocate(0, 8)
    shorter.push(heap.allocate(0, 128))
    _ = heap.allocate(0, 8)
  }

  for block in longer + shorter { heap.free(block) }
  offsets = longer.map(_ => heap.allocate(0, 136).offset)
  expect offsets.sorted() == longer.map(block => block.offset)
}
