# window_heap
This package is a memory allocator for a controller that protects each task's memory with only a few windows. It places private and shared blocks so that a task's windows cover all of its own blocks and nobody else's, and so that a task that only reads a block can't write it. It gives your kernel the offsets of the blocks and the window settings to load, and never touches the memory itself.

## Windows
A *window* is a range of memory that's a power of two long and aligned to its length. It's writable or read-only as a whole, which is its *kind*, and it's divided into equal *slices* that can each be switched on or off. A task can *reach* the bytes in the slices that it has on. A window prints as `256 bytes at 0 [##......]`, with a `#` for each slice that's on.

When a task's slices don't reach a new block, the allocator has three ways to cover it:
- It can *enable* more slices of a window that the task has.
- It can *widen* a window, which doubles its length one or more times. The slices grow with it, and it goes on reaching all that it did.
- It can *spend* one of the task's unused windows.

Slices seldom fit a block exactly. A free byte in a slice that's on is *wasted*, since other tasks can't have it, and a free byte that no task reaches is *open*. So that a new window can be widened later, the allocator tries to leave free bytes around it. The amount that it aims for is the *headroom*.

## Using it
Add the package to a program with `stet add PATH robot/window_heap`. Then make an `Allocator`, ask it for blocks, and load each task's windows when that task runs.

```stet
import robot/window_heap { Allocator, Setup }

fn main() {
  var heap = Allocator.new(Setup { task_count: 3, heap_size: 65_536 })
  motors = heap.allocate(0, 100)
  var scan = heap.allocate_with_readers(writers: [1], readers: [2], size: 1024)

  // Load these when task 2 runs. This prints "1024 bytes at 8192 [########] read-only".
  for window in heap.windows(2) { Console.print("{window}") }

  // Task 2 can read the scan, but can't write it or read the motors. This prints "true", and then
  // "false" twice.
  Console.print("{heap.first_fault(2, scan.offset, scan.size, :read) is none}")
  Console.print("{heap.first_fault(2, scan.offset, 4, :write) is none}")
  Console.print("{heap.first_fault(2, motors.offset, 4, :read) is none}")

  // The scan filled only 300 bytes, so give the rest back. It stays where it is, but only the block
  // that's returned is live. This prints "304 bytes at 8192".
  scan = heap.resize(scan, 300)
  Console.print("{scan.size} bytes at {scan.offset}")

  heap.free(scan)
}
```

demo/main.stet is a longer example, which shows windows being spent, widened and narrowed. Build it with `stet build demo/main.stet -o tmp/demo`.

A `Setup` needs `task_count` and `heap_size`. By default a task has 4 windows of 8 slices, both kinds together, and a slice is at least 32 bytes long, which is `min_slice`. Sizes are rounded up to a multiple of the `grain`, which is 8 by default. If the heap doesn't start at 0, give its real address as `heap_start`, since windows are aligned by offset. core/setup.stet describes every field.

Your kernel has three jobs of its own:
- **Reload the windows of a block's tasks** after an allocation, a resize or a free, each with its kind.
- **Clear secrets.** Clear a block before you free it, or its end before you cut that off, since those bytes can come into another task's reach at any later call. A new block isn't cleared, nor are the bytes that one grows by, and another task may have written to them while they were free.
- **When you start a heap afresh, drop every `Block` of the old one.** Allocators have no ids, so the new one can take an old block for one of its own, and freeing or resizing that would act on another task's memory.

## Calls
| Call | What it does |
|-|-|
| `Allocator.new(setup)` | Makes an empty heap, or fails with the field that's wrong. |
| `allocate(task, size, alignment = 1)` | Returns a private `Block`, which has an `offset` and a `size`, or fails with a `Refusal`. |
| `allocate_shared(tasks, size, alignment = 1)` | Does the same for a block that all of these tasks can read and write. |
| `allocate_with_readers(writers, readers, size, alignment = 1)` | Does the same for a block that the writers can read and write, and the readers can only read. A task in both lists is a writer, and one of the lists may be empty. |
| `resize(block, size)` | Shrinks or grows a block where it is, and returns the block that takes its place, with the same offset, writers and readers. It fails with `NotLive` if the block isn't live, and otherwise may fail with a `Refusal`. |
| `free(block)` | Frees a block for all of its tasks. It fails with `NotLive` if the block isn't live. |
| `is_live(block)` | Says whether a block is live, which it is until it's freed or a resize replaces it. |
| `has_task(task)` | Says whether there's such a task. They're numbered from 0, and `windows` and `first_fault` panic for any other number. |
| `windows(task)` | Returns the settings to load: each window's `base`, `length()`, `slice_length()`, `enabled` mask and `kind`, which is `:writable` or `:read_only`. The writable ones come first. |
| `first_fault(task, offset, size, access = :write)` | Simulates a `:read` or a `:write`, and returns the first byte that would be denied, or none. |
| `usage()` | Counts the bytes that are in blocks, wasted and open. |

A refused request changes nothing, and its `Refusal` is the first of these that applies:

| Refusal | What it means |
|-|-|
| `no_tasks` | The request names no task. |
| `unknown_task` | It names a task that doesn't exist. |
| `bad_size` | The size is below 1. |
| `bad_alignment` | The alignment isn't a power of two. |
| `out_of_memory` | No run of usable bytes has room for the block. |
| `cannot_cover` | One has room, but some task's windows can't be made to cover it safely. |

Free bytes are *usable* for a block if every task that reaches them is one of its own, as a writer if it can write them and as a reader if it can only read them.

## How a block is placed
Writers use their writable windows, and readers their read-only ones. No byte is ever in enabled slices of both kinds for one task, so it doesn't matter which of two overlapping windows the controller prefers.

1. A block goes in slices that are already on for just its writers and its readers, if it fits there. No settings change.
2. Otherwise the allocator enables slices in their windows, and chooses the place that brings the fewest bytes into reach.
3. Otherwise it widens a window or spends a new one, whichever costs less. That window only has to cover what the task's others can't. Both cost the bytes that they bring into reach. A new window also has a price, which rises as the task runs short of them, and where it would have little room to widen.

This order is for the request as a whole. If any of its tasks must widen or spend, the cheapest place wins, even if that widens or spends a window of a task that had room. A request widens or spends at most one window for each of its tasks, and never changes another task's.

A free *trims* the windows of the block's tasks. It switches off the slices that it empties, narrows a window that's half empty, and gives back one that reaches nothing that the task's others don't, which can then be spent as either kind.

## How a block is resized
The new size is rounded up to the grain. If that's the old size, the same block comes back and nothing changes. Otherwise the old block is no longer live, so keep the one that's returned. A refused resize changes nothing, and its block is still live. A size below 1 is `bad_size`.

Shrinking always succeeds. The bytes that are cut off become free, and the windows are trimmed as after a free.

Growing takes the free bytes that follow the block. Each of its tasks uses slices that are on, then enables slices, and only then widens or spends one window. The refusal is `out_of_memory` unless those bytes are all free and usable, however much room there is elsewhere, and `cannot_cover` if they are but a task can't cover them. Nothing is kept free after a block, and its tasks' next one often goes there. So the only sure way to have room is to ask for the most that you'll need, and shrink the block once you know.

## Sizing a heap
Blocks never move, so a request can be refused while memory is free. bench/main.stet measures how soon that happens, with random traffic on 20 seeds. Tasks have 4 windows of 8 slices unless the table says otherwise, and shared blocks go to neighbors in a ring. The last three columns are for a heap that's kept half full.

| Workload | Full at first refusal: mean (least) | Heap wasted | Requests refused | An allocation and a free |
|-|-:|-:|-:|-:|
| 64 KiB, 8 tasks, blocks to 512 B | 88% (85%) | 27% | 0% | 0.6 µs |
| 1 MiB, 16 tasks, blocks to 512 B | 92% (89%) | 16% | 0% | 0.4 µs |
| 1 MiB, 16 tasks, blocks to 16 KiB | 73% (66%) | 22% | 1% | 2.3 µs |
| 1 MiB, 16 tasks, blocks to 2 KiB, 10% shared | 42% (16%) | 38% | 0.5% | 0.9 µs |
| The same, with 8 windows | 77% (62%) | 36% | 0.003% | 1.4 µs |
| 1 MiB, 16 tasks, blocks to 2 KiB, 10% shared by a writer and a reader | 22% (14%) | 36% | 2% | 1.1 µs |
| The same, with 8 windows | 56% (39%) | 35% | 0.07% | 1.7 µs |

### Large blocks
**Ask for any large block first.** To leave room to widen, tasks' first windows are spread over about half of the heap, or all of it if each has just one.

**A block's size is limited by one window.** Whatever a task's windows of that kind can't already cover has to fit in one window, in slices that are wholly inside the heap. An empty heap can be given out whole if it's a power of two long and aligned to its length, but one of 63 KiB at 0x2000_0400 refuses a block of over 56 KiB with `cannot_cover`. With 8 slices, any empty heap takes a block of two fifths of its size, unless it asks for an alignment, and the worst placed take little more.

### Shared blocks
**What's wasted around a shared block is lost to private ones.** Wasted bytes are only usable for a block of all the tasks that reach them, and blocks for just those tasks use them first. After 2 tasks share 57,352 of 65,536 bytes, a private request for 8 is `out_of_memory`, though 8,184 bytes are free and in its task's reach. One that they both write succeeds.

**Each group that a task shares with can cost it a window,** even for one small block. With 4 tasks in 1 MiB, a tenth 16-byte block can be refused while 982,976 bytes are open. So a task that shares with several groups needs more than four windows to fill the heap. Readers run out sooner still, since a window can't cover both what its task writes and what it only reads.

### Choosing a headroom
**As a rule, set the setup's `headroom` to four times the most that any task will hold at once, unless that's more than the default,** which is half of a task's even share of the heap. With forty 16-byte blocks among 4 tasks in 1 MiB, half of them shared, that's about 1,024. It cuts the mean waste from over 400 KiB to under 4 KiB, with about as many refusals. The rule is only measured, and it has a limit: it cuts waste, and doesn't prevent refusals. A task that outgrows your estimate runs out of windows sooner, and one that shares with many groups needs more windows, whatever the headroom.

**A large headroom wastes memory, however small the blocks are.** New windows are placed about that far apart, and a window that's widened to reach another has slices to match. So by default, with 2 tasks in 1 MiB, a 16-byte block for each and one that they share waste 147,408 bytes, where with a headroom of 0 they waste 48.

**A small headroom leaves longer runs for large blocks, but it can backfire,** since windows that are packed together can't widen. With one window for each of 2 tasks, 8 bytes each and no headroom, 193 bytes are refused in a nearly empty 1 MiB, where the default takes 400,000. Four windows don't cure it. In 500 random runs of the forty blocks above, 410 met a refusal with no headroom, and 42 with the default.

## Speed
The times here and in the table above are means on a server core, and not bounds. A call that changes settings or is refused searches for a place, which takes longer with more tasks. With 256 tasks and 865,000 live blocks in 1 GiB, the mean is about 4 µs, and 6% of requests are refused. The time to place a shared block in new windows grows with the square of its number of tasks, and is about 60 ms for 100 and 4 s for 1,000. `Allocator.new` takes about 230 bytes for each task, whether or not it's ever used.

### Beside many gaps
A *gap* is a run of free bytes, such as a freed block leaves. A request looks at each shape of gap that its tasks have, which is a length and an alignment, and not at each gap. So a small one stays quick however many there are. Beside 262,144 gaps that are too short or wrongly aligned, a private request and its free take about 2 µs, and a refusal less. A 16-byte message and its free take about 3 µs beside 65,536 of its sender's gaps, or when 131,072 of them are all that's left. Gaps of random lengths have more shapes, and in a full heap can take that to 50 µs or so.

Two patterns still take longer the more gaps there are:
- **A gap that fits is behind many of about its length that don't.** A block takes the first such gap in its tasks' free lists, so the request walks to it: about 4 ms behind 262,144 others. The walk brings gaps that fit to the front, so it only happens again once those are used up, or other gaps have been freed in front of them.
- **A shared block's likeliest gap doesn't work out.** This needs a task that spends a window on a gap in another's reach, because the heap is full or the `headroom` is small. If the gap that looks best can't be covered as cheaply as its shape suggests, the request walks the others of about that length. It's mostly blocks of over `min_slice` bytes that only just fit. With only 52,428 gaps of 160 bytes left in 16 MiB, each 160-byte message takes 1 to 2 ms.

test/gaps.stet times these.

## What's proved and what's tested
The proofs are about calls that return, so they don't show that a call ends, is quick or never panics. That a request is accepted, that a block can grow, and that bytes which are freed or cut off can be used again are only tested.

What a task can read or write means what the settings from `windows` allow, on a controller where overlapping windows add up. So a slice that's off in one window mustn't hide a slice that's on in another. The claims are in window_heap.stet, and allocator/terms.stet defines their terms.

**These are proved:**
- No task ever has more windows than its count, both kinds together. Each window has the controller's number of slices, none shorter than `min_slice`, and no bit in its mask past the last.
- An allocation returns a new, live block for just the tasks that were named, and its writers are just those that were named as writers. The tasks of `allocate` and `allocate_shared` are all writers. Its size is what was asked for, rounded up to the grain, and it's aligned as asked and to the grain.
- A request is refused as making no sense just when it has no tasks, an unknown task, a size below 1 or an alignment that isn't a power of two. Any other request succeeds, or fails with `out_of_memory` or `cannot_cover`.
- A free succeeds just when the block is live, and that block is never live again. No call frees another block, or changes its writers or its readers.
- A resize returns a live block at the same offset, whose size is what was asked for, rounded up to the grain. If that's the old size, it's the same block and nothing changes. Otherwise it has the old block's writers and readers, and the old block is never live again.
- A resize fails as not live just when the block isn't live, and with `bad_size` just when it's live and the size is below 1. Otherwise only growing can be refused, and only with `out_of_memory` or `cannot_cover`.
- An allocation, a resize or a free changes the settings of no task but the block's own. It leaves its writers' read-only windows as they were, and its readers' writable ones.
- A refused request changes nothing at all. Nor does a resize or a free that fails.
- `first_fault` returns exactly the first byte of a read that's in no enabled slice of the task's windows, or of a write that's in no writable one.

**These are checked on every call, by checks that are proved to be enough:**
- A task can read every byte of its live blocks, no byte of any other live block, and nothing outside the heap.
- It can write every byte of the live blocks that it's a writer of, and no byte of any other live block.
- No byte, free or not, is in both a writable and a read-only enabled slice of one task.
- Live blocks are inside the heap, and don't overlap.
- Each window is aligned to its length, which is a power of two.

The search for a place, the free lists and the narrowing of windows aren't proved to choose safely. So a call panics if it would give or take a byte that isn't free, give a task a byte that it reaches through the other kind, put a block anywhere but in free bytes that just its tasks reach, each through the right kind, or make a window that isn't aligned. The records that those checks read are proved to match the windows, so no call can return with one of these rules broken. That the checks never fail is only tested. An allocator that has panicked may be half changed, so don't use it again.

**These are only tested,** after each call of random traffic on random controllers, with readers and without. Small heaps are compared with a model of every byte, and heaps of up to 2^56 bytes with a model of runs of bytes. A widened window goes on reaching all that it did, so a request can be refused even though moving a block's cover from one window to another would make room.
- If a block fits in slices that are on, no settings change. If it fits in its tasks' windows, none is widened or spent.
- A request isn't refused if each of its tasks could cover the block by enabling slices, after widening or spending at most one window. So freed memory can be used again.
- When a block grows, a task that already reaches the bytes keeps its settings, and one that can enable slices for them widens and spends nothing. It isn't refused if those bytes are usable and each task could cover them after widening or spending at most one window.
- A request or a resize that finds no place is refused with `out_of_memory` just when the usable bytes have no room for it.
- A free or a resize leaves no empty slice on, and no window that could be halved.
- `usage` counts correctly.

The limit on a block's size and the order of the refusals are only tested too. So is that the same calls get the same offsets, settings and refusals from one version to the next: tests/unchanged.tests replays random traffic whose answers were recorded before readers, resizing or the quick search among gaps were added. That search is also tested against one that looks at every gap, and for its speed beside random patterns of gaps.

**Waste is only tested,** on small heaps and by examples:
- If enabling slices will do, no place brings fewer bytes into reach.
- Otherwise, each task takes the fewest bytes for its kind of change at the chosen place, and spends a window only if widening would take more. No place would take fewer bytes if the tasks that couldn't enable slices there each widened a window.
- When a block grows, each task takes the fewest bytes for its kind of change, and spends a window only if widening would take more.

The choice between widening and spending is a heuristic. It's measured, and doesn't always waste the least that's possible.
