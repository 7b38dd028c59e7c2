# Notes

## Open questions about the spec
None.

## Rules that must always hold
A block's tasks are its writers and its readers. A writer uses its writable windows for the block, and a reader its read-only ones. Rules 5, 10 and 11 are about the windows of that kind, and hold for a block that grows too, whose only place is where it is.

1. A task can read every byte of its live blocks, and write every byte of those that it's a writer of.
2. A task can write no byte of any other live block, and read none of a block that it wasn't given. It can reach nothing outside the heap.
3. No byte, free or not, is in both a writable and a read-only enabled slice of one task.
4. No task has more windows than the controller gives it, both kinds together, and the controller can load each one: it's a power of two long, is aligned to its length, and has the controller's number of slices, none too short, and no bit for any other.
5. If a block fits in the windows that all of its tasks already have, no window is widened or spent. This is for the request as a whole: if any of its tasks must widen or spend, the cheapest place wins.
6. A refused request changes nothing. Nor does a refused resize, whose block is still live.
7. No two live blocks overlap, and freed memory can be used again.
8. A block is inside the heap, and has the size and the alignment that were asked for.
9. An allocation, a resize or a free changes only the settings of the block's tasks, and none of their windows of the other kind. A window never changes kind.
10. If a block fits in its tasks' windows, it goes where it brings the fewest bytes into reach.
11. A request isn't refused if each of its tasks could cover the block with all of its windows together, after widening or spending at most one. A widened window goes on reaching all that it did, so a request may be refused even though handing some of that to another window would make room.
12. A resized block never moves, keeps its writers and readers, and has the size that was asked for, rounded up to the grain. If that's its old size, it's the same block and nothing changes. Otherwise the old block is never live again, even if the new one is resized back.
13. Shrinking a live block to a size of at least 1 always succeeds. The bytes that are cut off become free, and the windows are trimmed as after a free.
14. A small request stays quick however many gaps its tasks have, apart from the patterns that README.md names.
15. Speed never changes an answer: the same calls give the same offsets, settings and refusals from one version to the next.

## Other rules
- A block's writers and readers are fixed when it's allocated. One can't leave it, join it or change sides later.
- The order of writers and readers doesn't matter, nor do repeats, and a task in both lists is a writer. Either list may be empty, but not both.
- Free bytes that one of a block's tasks reaches through the other kind of window are as unusable as those that an outsider reaches. If no run of usable bytes has room the refusal is `out_of_memory`, and if one has but can't be covered it's `cannot_cover`.
- A block grows only into the bytes that follow it. Unless they're all free and usable the refusal is `out_of_memory`, however much room there is elsewhere, and if they are but can't be covered it's `cannot_cover`.
- A resize of a block that isn't live fails with `NotLive`, as a free does, whatever the size. Otherwise a size below 1 is `bad_size`.
- A request or a resize never changes other tasks' windows to make room, and widens or spends at most one window for each of its own tasks.
- Whether to widen or spend is a heuristic, which wastes some bytes now so that later requests aren't refused.
- A window that's given back can be spent as either kind.
- The caller gives the controller's numbers: how many windows a task has, how many slices a window has, and how short a slice can be.
- A task's windows may overlap, whatever their kinds, and they add up. A read needs an enabled slice of either kind, and a write needs a writable one. One access may cross from one window to another, and one that doesn't say which it is is a write.
- A task can reach the free bytes in its enabled slices, so an overrun into them doesn't fault, unless it's a write and they're read-only. Such a byte counts as wasted once, however many tasks reach it.
- `free` and `resize` don't ask which task is calling. The kernel that holds the `Block` decides who may free it or resize it.
- Allocators have no ids. A `Block` belongs to the one that returned it. Another refuses it, unless it has handed out an identical one, which it then frees or resizes, whoever that was given to. Heaps whose offsets don't overlap never have identical blocks.
- A request for 0 bytes is refused, and an access of 0 bytes is always allowed.
- Asking for the windows of a task that doesn't exist, or simulating its access, is the caller's bug and panics. `has_task` tests for one.
- A `Window` may gain fields. A program that takes one apart by naming all of its fields, with no `..`, may then need mending.
