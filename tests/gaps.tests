// A single request stays quick beside many gaps. Each test repeats one and frees its block, so the
// heap is the same each time. scale.tests has the long runs of calls that use gaps up.
//
// Each run here takes about a second. If every request looked at every gap, it would take minutes,
// and fail at a test's usual limit of steps.
import random { Rng }
import window_heap { Allocator, Block, Refusal, Setup }
import /bench/gap_patterns as gaps { aligned_to_128, message, private_136, two_writers }

const repeats = 30_000

// Makes a request again and again, and frees each block before the next.
fn expect_each_at(
  edit heap: Allocator,
  offset: Int,
  request: fn(edit Allocator) -> Block fails Refusal,
) {
  for _ in 0..repeats {
    block = request(edit heap)
    expect block.offset == offset
    heap.free(block)
  }
}

test "a private request soon passes many gaps that are a little too short" {
  var heap = gaps.with_gaps_of_128()
  expect_each_at(edit heap, 33_554_432, private_136)
}

test "a private request is soon refused when every gap is a little too short" {
  var heap = gaps.with_only_gaps_of_128()
  for _ in 0..repeats { expect private_136(edit heap) fails :out_of_memory }
}

test "a private request soon passes many gaps that its alignment rules out" {
  var heap = gaps.with_unaligned_gaps()
  expect_each_at(edit heap, 33_554_432, aligned_to_128)
}

test "small shared blocks soon pass their sender's many gaps" {
  var heap = gaps.with_gaps_of_64()
  first = message(edit heap)
  expect heap.windows(1).map(window => "{window}") == ["256 bytes at 8388608 [#.......] read-only"]
  heap.free(first)
  expect_each_at(edit heap, 8_388_608, message)
  expect_each_at(edit heap, 8_388_608, two_writers)
}

test "messages soon pass the padding between aligned blocks" {
  var heap = gaps.with_padding()
  expect_each_at(edit heap, 8_388_608, message)
}

test "blocks with two writers soon pass the gaps that random frees leave" {
  var heap = gaps.with_random_gaps()
  expect_each_at(edit heap, 8_388_608, two_writers)
}

test "a message soon takes the lowest of many gaps that tie" {
  var heap = gaps.with_only_gaps_of_64()
  expect_each_at(edit heap, 0, message)
}

// These tasks get blocks in half of a heap or all of it, and free every other one or a random half.
// The blocks' sizes start at `least`, and may be all the same. Task 2 may have a window already.
fn with_any_gaps(edit rng: Rng, owners: [Int], least: Int) -> Allocator {
  headroom = if rng.chance(0.3) { 0 } else { none }
  var heap = Allocator.new(Setup { task_count: 3, heap_size: 16 << 20, headroom })
  if rng.chance(0.3) { _ = heap.allocate(2, 100) }
  spread = if rng.chance(0.6) { 1 } else { 1 + rng.below(128) }
  alignment = if rng.chance(0.7) { 1 } else { 16 << rng.below(5) }
  left_open = rng.below(2) * heap.setup.heap_size / 2
  var blocks = List<Block>()
  while heap.usage().open >= left_open {
    blocks.push(heap.allocate_shared(owners, least + rng.below(spread), alignment) catch _ {
      break
    })
  }

  (is_random, first_freed) = (rng.chance(0.3), rng.below(2))
  for index, block in blocks {
    is_freed = if is_random { rng.chance(0.5) } else { index % 2 == first_freed }
    if is_freed { heap.free(block) }
  }

  heap
}

// Whether it's met or refused, a request that's repeated leaves as much in blocks as there was.
fn expect_quick(
  edit heap: Allocator,
  count: Int,
  request: fn(edit Allocator) -> Block fails Refusal,
) {
  in_blocks = heap.usage().in_blocks
  gaps.repeat(edit heap, count, request)
  expect heap.usage().in_blocks == in_blocks
}

test "a small request is quick beside any gaps of its own tasks" (seed: u64) {
  var rng = random.new(seed)
  owners = List.filled_by(1 + rng.below(2), task => task)
  least = 64 + 8 * rng.below(24)
  var heap = with_any_gaps(edit rng, owners, least)

  // Either its size or its alignment is likely to rule out the gaps.
  (size, alignment) = if rng.chance(0.5) {
    (least + 8, 1)
  } else {
    (1 + rng.below(least), 16 << rng.below(9))
  }

  expect_quick(edit heap, repeats, (edit it) => it.allocate_shared(owners, size, alignment))
}

test "a message is quick beside any gaps that some of its tasks have" (seed: u64) {
  var rng = random.new(seed)
  owners = List.filled_by(1 + rng.below(2), task => task)
  var heap = with_any_gaps(edit rng, owners, 64 + 8 * rng.below(24))

  var writers = List.filled_by(3, task => task)
  readers = writers.split_off(2 + rng.below(2))
  (size, alignment) = (1 + rng.below(32), if rng.chance(0.7) { 1 } else { 16 << rng.below(9) })
  expect_quick(
    edit heap,
    3000,
    (edit it) => it.allocate_with_readers(writers, readers, size, alignment),
  )
}
