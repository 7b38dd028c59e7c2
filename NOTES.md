# Notes

## Open questions about the spec
- Does "room inside its existing windows is tried first" hold for each task of a shared block, when only some of them have room? Here it doesn't: once any of them needs a change, the cheapest place wins. So in 64 KiB with 4 tasks, `allocate(0, 32)` and then `allocate_shared([0, 1], 32)` widens task 0's window, though seven of its slices are free, and wastes 1,984 bytes. The alternative is to change as few tasks' windows as possible. The benchmark's shared workloads are then first refused at 18% and 56% full, and not at 42% and 77%.
- May one request widen or spend several of a task's windows? Here it may not, so an empty heap of 63 KiB at 0x2000_0400 refuses a block of over 56 KiB, which two windows could cover. The alternative lets one block use up a task's windows.
- Will a program mix up the blocks of two allocators with the same offsets, as it might after starting a heap afresh? Here that can free the wrong block (see below). The alternative is an id for each allocator, which the caller would have to give, or else grant the package random numbers.
- It gives no numbers for the controller. So the caller gives them: how many windows a task has, how many slices a window has, and how short a slice can be.
- It doesn't say what happens where a task's windows overlap. Here a byte can be reached if any of them has it in an enabled slice, and one access may cross from one window to another.
- It doesn't mention read-only access. Every task that's given a block has the same access to it.
- It doesn't say whether "as few bytes as it can" is for one request or for the heap's life. Within a task's windows it's the fewest for that request. Where a window has to be widened or spent, some bytes are wasted now so that later requests aren't refused.

## Rules that must always hold
1. A task can reach every byte of its live blocks.
2. A task can reach no byte of a block that it wasn't given, and nothing outside the heap.
3. No task has more windows than the controller gives it, and the controller can load each one: it's a power of two long, is aligned to its length, and has the controller's number of slices, none too short, and no bit for any other.
4. If a block fits in the windows that its tasks already have, no window is widened or spent.
5. A refused request changes nothing.
6. No two live blocks overlap, and freed memory can be used again.
7. A block is inside the heap, and has the size and the alignment that were asked for.
8. An allocation or a free changes only the settings of the block's tasks.
9. If a block fits in its tasks' windows, it goes where it brings the fewest bytes into reach.
10. A request isn't refused if each of its tasks could cover the block with all of its windows together, after widening or spending at most one.

## Other rules
- A shared block's tasks are fixed when it's allocated. One can't leave it or join it later.
- `free` doesn't ask which task is calling. The kernel that holds the `Block` decides who may free it.
- A `Block` belongs to the allocator that returned it. Another allocator refuses it, unless it has handed out an identical one, which it then frees, whoever that was given to. Heaps whose offsets don't overlap never have identical blocks.
- A task can reach the free bytes in its enabled slices, so an overrun into them doesn't fault.
- A request for 0 bytes is refused, and an access of 0 bytes is always allowed.
- Asking for the windows of a task that doesn't exist, or simulating its access, is the caller's bug and panics. `has_task` tests for one.
- A request never changes other tasks' windows to make room, and widens or spends at most one window for each of its own tasks.
