// Times requests beside many gaps, and fails unless 10,000 of each that should be quick take under
// a second. The README's figures come from `stet build test/gaps.stet`, which optimizes it.
import window_heap { Allocator, Block, Refusal }
import /bench/gap_patterns as gaps {
  aligned_to_128, message, message_of_160, private_136, two_writers,
}

// Prints the mean time of a request and its free, and returns the time for them all.
fn time(
  name: Str,
  take heap: Allocator,
  request: fn(edit Allocator) -> Block fails Refusal,
  count: Int = 10_000,
) -> Duration {
  start = Clock.monotonic()
  gaps.repeat(edit heap, count, request)
  elapsed = Clock.monotonic() - start
  Console.print(
    "{name.pad_end(46)}{(F64(elapsed.micros()) / F64(count)).to_fixed(1).pad_start(9)} µs"
  )
  elapsed
}

fn main() -> u8 {
  quick = [
    time("a message, beside 65,536 gaps", gaps.with_gaps_of_64(), message),
    time("two writers, beside the same", gaps.with_gaps_of_64(), two_writers),
    time("a message, beside padding", gaps.with_padding(), message),
    time("two writers, beside random gaps", gaps.with_random_gaps(), two_writers),
    time("a message, with only gaps left", gaps.with_only_gaps_of_64(), message),
    time("136 bytes, beside gaps of 128", gaps.with_gaps_of_128(), private_136),
    time("the same, refused", gaps.with_only_gaps_of_128(), private_136),
    time("an alignment that rules out every gap", gaps.with_unaligned_gaps(), aligned_to_128),
  ]

  _ = time(
    "slow: a gap that fits, behind many that don't",
    gaps.with_one_aligned_gap(),
    aligned_to_128,
    count: 1,
  )
  _ = time(
    "slow: a shared block that only just fits",
    gaps.with_only_gaps_of_160(),
    message_of_160,
    count: 100,
  )
  if quick.all(elapsed => elapsed < 1s) { 0 } else { 1 }
}
