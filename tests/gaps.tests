// Requests stay quick beside many gaps. Each run here takes about a second. If every request looked
// at every gap, it would take minutes, and fail at a test's usual limit of steps.
import window_heap { Allocator, Block, Refusal, Setup }

const repeats = 30_000

// Gives task 0 this many blocks, and frees every other one, from the block at this index on.
fn thinned(heap_size: Int, count: Int, size: Int, first_freed: Int = 0) -> Allocator {
  var heap = Allocator.new(Setup { task_count: 2, heap_size })
  blocks = List.filled_by(count, _ => heap.allocate(0, size))
  for index in first_freed..count by 2 { heap.free(blocks[index]) }
  heap
}

// Makes a request again and again, and frees each block before the next.
fn expect_each_at(
  edit heap: Allocator,
  offset: Int,
  request: fn(edit Allocator) -> Block fails Refusal,
) {
  for _ in 0..repeats {
    block = request(edit heap)
    expect block.offset == offset
    heap.free(block)
  }
}

test "a private request soon passes many gaps that are a little too short" {
  var heap = thinned(64 << 20, 262_144, 128)
  expect_each_at(edit heap, 33_554_432, (edit it) => it.allocate(0, 136))
}

test "a private request is soon refused when every gap is a little too short" {
  var heap = thinned(64 << 20, 524_288, 128)
  for _ in 0..repeats { expect heap.allocate(0, 136) fails :out_of_memory }
}

test "a private request soon passes many gaps that its alignment rules out" {
  var heap = thinned(64 << 20, 524_288, 64, first_freed: 1)
  expect_each_at(edit heap, 33_554_432, (edit it) => it.allocate(0, 16, 128))
}
