// What the README says of waste and of the headroom, which a user sizes a heap by.
import random
import window_heap { Allocator, Setup, Usage }

const mib = 1 << 20

fn usage_of_three_blocks(headroom: Int?) -> Usage {
  var heap = Allocator.new(Setup { task_count: 2, heap_size: mib, headroom })
  _ = heap.allocate(1, 16)
  _ = heap.allocate(0, 16)
  _ = heap.allocate_shared([0, 1], 16)
  heap.usage()
}

test "waste follows the headroom, however small the blocks are" {
  expect usage_of_three_blocks(none) == Usage { in_blocks: 48, wasted: 147_408, open: 901_120 }
  expect usage_of_three_blocks(0) == Usage { in_blocks: 48, wasted: 48, open: 1_048_480 }
}

test "a few groups can use up a task's windows in a nearly empty heap" {
  var heap = Allocator.new(Setup { task_count: 4, heap_size: mib })
  _ = heap.allocate_with_readers([1], [3], 16)
  groups: List<List<Int>> = [[0], [1], [2], [0, 3], [0], [1, 3], [1]]
  for tasks in groups { _ = heap.allocate_shared(tasks, 16) }
  _ = heap.allocate_with_readers([2], [3], 16)
  expect heap.allocate_shared([2, 3], 16) fails :cannot_cover
  expect heap.usage().open == 982_976
}

data Runs { with_refusal: Int, mean_waste: Int }

// Makes 500 runs of forty 16-byte blocks among 4 tasks. Half of the blocks are shared by two tasks,
// and in half of those one is a reader.
fn small_runs(headroom: Int?) -> Runs {
  var with_refusal = 0, wasted = 0
  for seed in 0..500 {
    var rng = random.new(seed)
    var heap = Allocator.new(Setup { task_count: 4, heap_size: mib, headroom })
    for _ in 0..40 {
      task = rng.below(4)
      other = (task + 1 + rng.below(3)) % 4
      _ = match rng.below(4) {
        0 => heap.allocate_shared([task, other], 16)
        1 => heap.allocate_with_readers([task], [other], 16)
        else => heap.allocate(task, 16)
      } catch _ {
        continue
      }
    }

    with_refusal += Int(heap.usage().in_blocks < 40 * 16)
    wasted += heap.usage().wasted
  }

  Runs { with_refusal, mean_waste: wasted / 500 }
}

// Each task holds about 256 bytes.
test "a headroom of four times what a task holds wastes little, and is refused as the default is" {
  (by_rule, by_default) = (small_runs(1024), small_runs(none))
  expect by_rule.mean_waste < 4 << 10 and by_default.mean_waste > 400 << 10
  expect 25 < by_rule.with_refusal < 55 and 25 < by_default.with_refusal < 55
}

fn with_one_window_each(headroom: Int?) -> Allocator {
  var heap = Allocator.new(Setup { task_count: 2, heap_size: mib, windows_per_task: 1, headroom })
  for task in 0..2 { _ = heap.allocate(task, 8) }
  heap
}

test "with no headroom, a task's only window can't widen past its neighbor's" {
  var roomy = with_one_window_each(none), tight = with_one_window_each(0)
  expect roomy.allocate(0, 400_000).offset == 8
  expect tight.allocate(0, 193) fails :cannot_cover
  expect tight.allocate(0, 192).offset == 64
}

test "with no headroom, most runs of small blocks meet a refusal, though tasks have four windows" {
  expect 390 < small_runs(0).with_refusal < 430
}

test "wasted bytes only serve a block of all the tasks that reach them, each on the same side" {
  var heap = Allocator.new(Setup { task_count: 3, heap_size: 65_536 })
  _ = heap.allocate_shared([0, 1], 57_352)
  expect heap.usage() == Usage { in_blocks: 57_352, wasted: 8184, open: 0 }
  expect heap.allocate(0, 8) fails :out_of_memory
  expect heap.allocate_with_readers([0], [1], 8) fails :out_of_memory
  expect heap.allocate_shared([0, 1], 8).offset == 57_352
  expect heap.allocate_shared([0, 1, 2], 8) succeeds
}
