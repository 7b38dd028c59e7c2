// Heaps in which task 0 has many gaps, and requests to make of them. tests/gaps.tests checks the
// answers, and test/gaps.stet times them. A script can't import a .tests file, so they're here.
import random
import window_heap { Allocator, Block, Refusal, Setup }

const mib = 1 << 20

fn new_heap(heap_size: Int) -> Allocator { Allocator.new(Setup { task_count: 2, heap_size }) }

// Gives task 0 this many blocks, and frees every other one, from the block at this index on.
fn thinned(heap_size: Int, count: Int, size: Int, first_freed: Int = 0) -> Allocator {
  var heap = new_heap(heap_size)
  blocks = List.filled_by(count, _ => heap.allocate(0, size))
  for index in first_freed..count by 2 { heap.free(blocks[index]) }
  heap
}

// The upper half of each of these heaps is open.

pub fn with_gaps_of_64() -> Allocator { thinned(16 * mib, 131_072, 64) }

pub fn with_gaps_of_128() -> Allocator { thinned(64 * mib, 262_144, 128) }

pub fn with_unaligned_gaps() -> Allocator { thinned(64 * mib, 524_288, 64, first_freed: 1) }

// The only gap that's aligned to 128 is freed first, so it's at the back of its list.
pub fn with_one_aligned_gap() -> Allocator {
  var heap = new_heap(64 * mib)
  blocks = List.filled_by(524_288, _ => heap.allocate(0, 64))
  heap.free(blocks[0])
  for index in 3..blocks.size by 2 { heap.free(blocks[index]) }
  heap
}

pub fn with_padding() -> Allocator {
  var heap = new_heap(16 * mib)
  for _ in 0..131_072 { _ = heap.allocate(0, 32, 64) }
  heap
}

pub fn with_random_gaps() -> Allocator {
  var heap = new_heap(16 * mib), rng = random.new(1)
  var blocks = List.filled_by(116_508, _ => heap.allocate(0, rng.between(8, 127)))
  rng.shuffle(edit blocks)
  for block in blocks[..blocks.size / 2] { heap.free(block) }
  heap
}

// In these, the gaps are all that's left.

pub fn with_only_gaps_of_64() -> Allocator { thinned(16 * mib, 262_144, 64) }

pub fn with_only_gaps_of_128() -> Allocator { thinned(64 * mib, 524_288, 128) }

pub fn with_only_gaps_of_160() -> Allocator { thinned(16 * mib, 104_857, 160, first_freed: 1) }

pub fn message(edit heap: Allocator) -> Block fails Refusal {
  heap.allocate_with_readers([0], [1], 16)
}

pub fn message_of_160(edit heap: Allocator) -> Block fails Refusal {
  heap.allocate_with_readers([0], [1], 160)
}

pub fn two_writers(edit heap: Allocator) -> Block fails Refusal { heap.allocate_shared([0, 1], 16) }

pub fn private_136(edit heap: Allocator) -> Block fails Refusal { heap.allocate(0, 136) }

pub fn aligned_to_128(edit heap: Allocator) -> Block fails Refusal { heap.allocate(0, 16, 128) }

// Makes a request again and again, and frees each block before the next. It may be refused.
pub fn repeat(
  edit heap: Allocator,
  count: Int,
  request: fn(edit Allocator) -> Block fails Refusal,
) {
  for _ in 0..count {
    heap.free(request(edit heap) catch _ { continue })
  }
}
