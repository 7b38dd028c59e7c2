// Programs rely on getting the same offsets, settings and refusals from one version to the next.
import random
import window_heap { Allocator, Block, Setup }

fn mixed(digest: u64, text: Str) -> u64 {
  var mix = digest
  for byte in text.bytes { mix = (mix ^ u64(byte)) *% 0x100_0000_01b3 }
  mix
}

// Hashes every answer to some random traffic, and the settings after each call.
fn digest_of_traffic(windows_per_task: Int, slices_per_window: Int, has_readers: Bool) -> u64 {
  setup = Setup { task_count: 6, heap_size: 200_000, windows_per_task, slices_per_window }
  var heap = Allocator.new(setup), rng = random.new(1), live = List<Block>(), digest: u64 = 0
  for _ in 0..5000 {
    if not live.is_empty() and rng.chance(0.45) {
      heap.free(live.swap_remove(rng.below(live.size)))
    } else {
      var writers =
        List.filled_by(1 + rng.below(1 + rng.below(3)), _ => rng.below(setup.task_count))
      size = 1 + rng.below(8 << rng.below(11))
      block = (if has_readers {
        readers = writers.split_off(rng.below(writers.size + 1))
        heap.allocate_with_readers(writers, readers, size)
      } else {
        heap.allocate_shared(writers, size)
      }) catch refusal {
        digest = mixed(digest, refusal.name)
        continue
      }

      digest = mixed(digest, "{block.offset}")
      live.push(block)
    }

    for task in 0..setup.task_count {
      for window in heap.windows(task) { digest = mixed(digest, "{task}: {window}") }
    }
  }

  digest
}

// The first three were recorded before the package had readers, and the rest before it could
// resize.
test digest_of_traffic {
  4, 8, false  => 16_210_873_888_433_887_963
  1, 64, false => 3_567_081_886_732_306_322
  8, 1, false  => 4_132_804_885_318_464_879
  4, 8, true   => 14_307_957_642_614_275_028
  1, 64, true  => 9_545_745_952_845_477_739
  8, 1, true   => 13_777_332_672_688_544_636
}

// The same, for traffic beside thousands of gaps, which blocks of like sizes leave when they're
// thinned. The first task's blocks may fill the heap, so that its gaps are the only places left.
fn digest_beside_gaps(seed: u64) -> u64 {
  var rng = random.new(seed)
  setup = Setup {
    task_count: 3,
    heap_size: 1 << (16 + rng.below(4)),
    windows_per_task: 2 + rng.below(7),
    headroom: if rng.chance(0.5) { 0 } else { none },
  }

  var heap = Allocator.new(setup), live = List<Block>(), digest: u64 = 0
  for owner_count in 1..=2 {
    owners = List.filled_by(owner_count, task => task)
    (least, spread) = (8 + 8 * rng.below(16), 1 + 60 * rng.below(3))
    sizes = List.filled_by(rng.below(4000), _ => least + rng.below(spread))
    for index, block in sizes.filter_map(size => heap.allocate_shared(owners, size) catch _ {
      none
    }) {
      if index % 2 == 0 or rng.chance(0.1) { heap.free(block) } else { live.push(block) }
    }
  }

  for _ in 0..500 {
    if not live.is_empty() and rng.chance(0.3) { heap.free(live.swap_remove(rng.below(live.size))) }

    var writers = List.filled_by(1 + rng.below(3), task => task)
    readers = writers.split_off(1 + rng.below(writers.size))
    (size, alignment) = (1 + rng.below(8 << rng.below(6)), 1 << rng.below(1 + rng.below(12)))
    block = heap.allocate_with_readers(writers, readers, size, alignment) catch refusal {
      digest = mixed(digest, refusal.name)
      continue
    }

    digest = mixed(digest, "{block.offset}")
    for task in 0..setup.task_count {
      for window in heap.windows(task) { digest = mixed(digest, "{task}: {window}") }
    }

    is_shared = writers.size + readers.size > 1
    if is_shared and rng.chance(0.98) { heap.free(block) } else { live.push(block) }
  }

  digest
}

// These were recorded while every request still searched every gap.
test digest_beside_gaps {
  1  => 835_609_087_699_590_385
  2  => 6_102_710_553_889_650_321
  3  => 17_819_119_581_578_485_556
  4  => 3_873_991_870_513_279_218
  5  => 1_071_820_010_950_840_779
  6  => 2_388_050_967_774_365_207
  7  => 4_887_618_617_001_592_515
  8  => 396_862_525_437_508_613
  9  => 7_405_950_289_678_368_113
  10 => 18_421_759_796_197_068_583
  11 => 17_076_428_263_989_959_718
  12 => 5_076_369_901_029_462_790
}
