# window_heap
An allocator for a controller that guards memory with only a few windows for each task. A window is a power of two long, aligned to its length, and divided into slices that can be switched off. The package places private and shared blocks so that each task's windows cover all of its blocks and nobody else's. It deals in offsets and window settings, and never touches the memory itself.

Add it to a program with `stet add PATH robot/window_heap`.

```stet
import robot/window_heap { Allocator, Setup }

fn main() {
  var heap = Allocator.new(Setup { task_count: 3, heap_size: 65_536 })
  motors = heap.allocate(0, 100)
  scan = heap.allocate_shared([1, 2], 1024)

  // Load these when task 0 runs. This prints "256 bytes at 0 [####....]".
  for window in heap.windows(0) { Console.print("{window}") }

  // Task 1 can read the scan, but not the motors. This prints "true" and "false".
  Console.print("{heap.first_fault(1, scan.offset, scan.size) is none}")
  Console.print("{heap.first_fault(1, motors.offset, 4) is none}")

  heap.free(scan)
}
```

demo/main.stet is a longer example, which shows windows being spent, widened and narrowed. Build it with `stet build demo/main.stet -o tmp/demo`.

## Calls
| Call | What it does |
|-|-|
| `Allocator.new(setup)` | Makes an empty heap, or fails with the field that's wrong. |
| `allocate(task, size, alignment = 1)` | Returns a private block's `offset` and `size`, or fails with a `Refusal`. |
| `allocate_shared(tasks, size, alignment = 1)` | The same, for a block that all of these tasks can reach. |
| `free(block)` | Frees a block for all of its tasks. It fails if the block isn't live. |
| `windows(task)` | Returns the settings to load: each window's `base`, `length()`, `slice_length()` and `enabled` mask. |
| `first_fault(task, offset, size)` | Simulates an access, and returns the first byte that would be denied, or none. |
| `usage()` | Counts the bytes that are in blocks, wasted (free, but in an enabled slice) and open. |

A `Setup` needs `task_count` and `heap_size`. By default a task has 4 windows of 8 slices, a slice is at least 32 bytes, and sizes are rounded up to 8. If the heap doesn't start at 0, give its real address as `heap_start`, since windows are aligned by offset. core/setup.stet describes every field.

After an allocation or a free, reload the windows of that block's tasks. Clear a block before you free it if its contents are secret, since its bytes can come into another task's reach at any later call.

## How a block is placed
1. In slices that are already on for just its tasks. No settings change.
2. Otherwise by enabling slices in their windows, bringing the fewest bytes into reach.
3. Otherwise by widening a window or spending a new one, whichever costs less. Both cost the bytes that they bring into reach. A new window also has a price, which rises as the task runs short of them, and where it would have little room to widen.

A free switches off the slices that it empties, narrows a window that's half empty, and gives back one that's no longer needed. Blocks never move, so a request can be refused while memory is free. To leave room to widen, tasks' first windows are spread over about half of the heap. Ask for any larger block first, or lower the setup's `headroom`.

## How well it does
bench/main.stet runs random traffic on 20 seeds. Tasks have 4 windows of 8 slices unless it says otherwise, and shared blocks go to neighbors in a ring. The last three columns are for a heap that's kept half full.

| Workload | Full at first refusal: mean (least) | Heap wasted | Requests refused | An allocation and a free |
|-|-:|-:|-:|-:|
| 64 KiB, 8 tasks, blocks to 512 B | 88% (85%) | 26% | 0% | 0.25 µs |
| 1 MiB, 16 tasks, blocks to 512 B | 92% (89%) | 16% | 0% | 0.2 µs |
| 1 MiB, 16 tasks, blocks to 16 KiB | 73% (66%) | 22% | 1% | 0.9 µs |
| 1 MiB, 16 tasks, blocks to 2 KiB, 10% shared | 42% (16%) | 38% | 0.5% | 0.4 µs |
| The same, with 8 windows | 77% (62%) | 35% | 0.004% | 0.5 µs |

Wasted bytes aren't lost, since the tasks that reach them use them first. Sharing is what runs tasks out of windows, so a task that shares with several groups needs more than four to fill the heap.

The times are means on a server core, and not bounds. A call that changes settings searches the free runs, which takes longer with more tasks. With 256 tasks and 865,000 live blocks in 1 GiB, the mean is 2 to 3 µs, and 6% of requests are refused. The time to place a shared block in new windows grows with the square of its number of tasks, and is over a second for 1,000.

## What's proved and what's tested
**Proved,** for calls that return:
- No task ever has more windows than its count.
- A refused request changes nothing at all. Nor does a free that fails.
- An allocation changes the settings of no task that it isn't for.
- `first_fault` returns exactly the first byte of an access that's in no enabled slice of the task's windows.

**Checked on every call that changes settings,** with a panic if it fails:
- Each window is a power of two long, and aligned to its length.
- A task gains or loses only free bytes of the heap, and a block is placed only where its tasks, and no others, can reach. These checks rely on the allocator's own records, which are only tested.

**Only tested,** mostly against a model of every byte, on random controllers:
- A task can reach all of its live blocks, no other block, and nothing outside the heap.
- Blocks are aligned and don't overlap, and freed memory can be used again.
- If a block fits in its tasks' windows, none is widened or spent.
- A request isn't refused if each of its tasks could cover the block by enabling slices, widening one window or spending one.
- A free changes only the settings of the block's tasks, and leaves no empty slice on.

The choice between widening and spending is a heuristic. It's measured, and doesn't always waste the least that's possible.
