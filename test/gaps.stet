// Times requests beside many gaps, and fails unless 10,000 of each that should be quick take under
// a second. The README's figures come from `stet build test/gaps.stet`, which optimizes it.
import random
import window_heap { Allocator, Block, Refusal, Setup }

const mib = 1 << 20

fn new_heap(heap_size: Int) -> Allocator { Allocator.new(Setup { task_count: 2, heap_size }) }

// Gives task 0 this many blocks, and frees every other one, from the block at this index on.
fn thinned(heap_size: Int, count: Int, size: Int, first_freed: Int = 0) -> Allocator {
  var heap = new_heap(heap_size)
  blocks = List.filled_by(count, _ => heap.allocate(0, size))
  for index in first_freed..count by 2 { heap.free(blocks[index]) }
  heap
}

fn padded() -> Allocator {
  var heap = new_heap(16 * mib)
  for _ in 0..131_072 { _ = heap.allocate(0, 32, 64) }
  heap
}

fn randomly_thinned() -> Allocator {
  var heap = new_heap(16 * mib), rng = random.new(1)
  var blocks = List.filled_by(116_508, _ => heap.allocate(0, rng.between(8, 127)))
  rng.shuffle(edit blocks)
  for block in blocks[..blocks.size / 2] { heap.free(block) }
  heap
}

// The only gap that's aligned to 128 is freed first, so it's at the back of its list.
fn with_one_aligned_gap() -> Allocator {
  var heap = new_heap(64 * mib)
  blocks = List.filled_by(524_288, _ => heap.allocate(0, 64))
  heap.free(blocks[0])
  for index in 3..blocks.size by 2 { heap.free(blocks[index]) }
  heap
}

// Prints the mean time of a request and its free, and returns the time for them all.
fn time(
  name: Str,
  take heap: Allocator,
  count: Int,
  request: fn(edit Allocator) -> Block fails Refusal,
) -> Duration {
  start = Clock.monotonic()
  for _ in 0..count {
    heap.free(request(edit heap) catch _ { continue })
  }

  elapsed = Clock.monotonic() - start
  Console.print(
    "{name.pad_end(46)}{(F64(elapsed.micros()) / F64(count)).to_fixed(1).pad_start(9)} µs"
  )
  elapsed
}

fn message(edit heap: Allocator) -> Block fails Refusal { heap.allocate_with_readers([0], [1], 16) }

fn two_writers(edit heap: Allocator) -> Block fails Refusal { heap.allocate_shared([0, 1], 16) }

fn too_long(edit heap: Allocator) -> Block fails Refusal { heap.allocate(0, 136) }

fn aligned(edit heap: Allocator) -> Block fails Refusal { heap.allocate(0, 16, 128) }

fn snug(edit heap: Allocator) -> Block fails Refusal { heap.allocate_with_readers([0], [1], 160) }

fn main() -> u8 {
  quick = [
    time("a message, beside 65,536 gaps", thinned(16 * mib, 131_072, 64), 10_000, message),
    time("two writers, beside the same", thinned(16 * mib, 131_072, 64), 10_000, two_writers),
    time("a message, beside padding", padded(), 10_000, message),
    time("two writers, beside random gaps", randomly_thinned(), 10_000, two_writers),
    time("a message, with only gaps left", thinned(16 * mib, 262_144, 64), 10_000, message),
    time("136 bytes, beside gaps of 128", thinned(64 * mib, 262_144, 128), 10_000, too_long),
    time("the same, refused", thinned(64 * mib, 524_288, 128), 10_000, too_long),
    time(
      "an alignment that rules out every gap",
      thinned(64 * mib, 524_288, 64, 1),
      10_000,
      aligned,
    ),
  ]

  _ = time("slow: a gap that fits, behind many that don't", with_one_aligned_gap(), 1, aligned)
  _ = time(
    "slow: a shared block that only just fits",
    thinned(16 * mib, 104_857, 160, 1),
    100,
    snug,
  )
  if quick.all(elapsed => elapsed < 1s) { 0 } else { 1 }
}
