// Programs rely on getting the same offsets, settings and refusals from one version to the next.
import random
import window_heap { Allocator, Block, Setup }

fn mixed(digest: u64, text: Str) -> u64 {
  var mix = digest
  for byte in text.bytes { mix = (mix ^ u64(byte)) *% 0x100_0000_01b3 }
  mix
}

// Hashes every answer to some random traffic, and the settings after each call.
fn digest_of_traffic(windows_per_task: Int, slices_per_window: Int, has_readers: Bool) -> u64 {
  setup = Setup { task_count: 6, heap_size: 200_000, windows_per_task, slices_per_window }
  var heap = Allocator.new(setup), rng = random.new(1), live = List<Block>(), digest: u64 = 0
  for _ in 0..5000 {
    if not live.is_empty() and rng.chance(0.45) {
      heap.free(live.swap_remove(rng.below(live.size)))
    } else {
      var writers =
        List.filled_by(1 + rng.below(1 + rng.below(3)), _ => rng.below(setup.task_count))
      size = 1 + rng.below(8 << rng.below(11))
      block = (if has_readers {
        readers = writers.split_off(rng.below(writers.size + 1))
        heap.allocate_with_readers(writers, readers, size)
      } else {
        heap.allocate_shared(writers, size)
      }) catch refusal {
        digest = mixed(digest, refusal.name)
        continue
      }

      digest = mixed(digest, "{block.offset}")
      live.push(block)
    }

    for task in 0..setup.task_count {
      for window in heap.windows(task) { digest = mixed(digest, "{task}: {window}") }
    }
  }

  digest
}

// The first three were recorded before the package had readers, and the rest before it could
// resize.
test digest_of_traffic {
  4, 8, false  => 16_210_873_888_433_887_963
  1, 64, false => 3_567_081_886_732_306_322
  8, 1, false  => 4_132_804_885_318_464_879
  4, 8, true   => 14_307_957_642_614_275_028
  1, 64, true  => 9_545_745_952_845_477_739
  8, 1, true   => 13_777_332_672_688_544_636
}
