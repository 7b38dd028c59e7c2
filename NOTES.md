# Notes

## Open questions about the spec
None.

## Rules that must always hold
A block's tasks are its writers and its readers. A writer uses its writable windows for the block, and a reader its read-only ones. Rules 5 and 6 are about the windows of that kind, and hold for a block that grows too, whose only place is where it is.

1. A task can read every byte of its live blocks, and write every byte of those that it's a writer of. It can write no byte of any other live block, read none of a block that it wasn't given, and reach nothing outside the heap.
2. No byte, free or not, is in both a writable and a read-only enabled slice of one task.
3. No task has more windows than the controller gives it, both kinds together, and the controller can load each one: it's a power of two long, is aligned to its length, and has the controller's number of slices, none too short, and no bit for any other.
4. A block is inside the heap, and overlaps no other live block. It has the alignment that was asked for, and the size, rounded up to the grain.
5. If a block fits in the windows that all of its tasks already have, no window is widened or spent, and the block goes where it brings the fewest bytes into reach. This is for the request as a whole: if any of its tasks must widen or spend, the cheapest place wins.
6. A request isn't refused if each of its tasks could cover the block with all of its windows together, after widening or spending at most one. A widened window goes on reaching all that it did, so a request may be refused even though handing some of that to another window would make room.
7. A refused request changes nothing. Nor does a refused resize, whose block is still live.
8. An allocation, a resize or a free changes only the settings of the block's tasks, and none of their windows of the other kind. A window never changes kind.
9. A resized block never moves, and keeps its writers and readers. If its size rounds up to the old one, it's the same block and nothing changes. Otherwise the old block is never live again, even if the new one is resized back.
10. Freeing a live block always succeeds, and so does shrinking it to a size of at least 1. The bytes that it gives up can be used again, and the windows are trimmed in the same way after both.
11. A small request stays quick however many gaps its tasks have, apart from the patterns that README.md names.

## Other rules
- The order of a block's writers and readers doesn't matter, nor do repeats.
- One access may cross from one window to another, and an access of 0 bytes is always allowed.
- A free byte that several tasks reach counts as wasted once.
- `free` and `resize` don't ask which task is calling. The kernel that holds the `Block` decides who may free it or resize it.
- An allocator refuses another's `Block`, unless it has handed out an identical one. Heaps whose offsets don't overlap never have identical blocks.
- A `Window` may gain fields. A program that takes one apart by naming all of its fields, with no `..`, may then need mending.
- A task can reach the free bytes in its enabled slices, so an overrun into them doesn't fault, unless it's a write and they're read-only.
