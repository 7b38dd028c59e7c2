# Notes

## Open questions about the spec
- It gives no numbers for the controller. So the caller gives them: how many windows a task has, how many slices a window has, and how short a slice can be.
- It doesn't say what happens where a task's windows overlap. Here a byte can be reached if any of them has it in an enabled slice, and one access may cross from one window to another.
- It doesn't mention read-only access. Every task that's given a block has the same access to it.

## Rules that must always hold
1. A task can reach every byte of its live blocks.
2. A task can reach no byte of a block that it wasn't given, and nothing outside the heap.
3. No task has more windows than the controller gives it, and the controller can load each one: it's a power of two long, and aligned to its length.
4. If a block fits in the windows that its tasks already have, no window is widened or spent.
5. A refused request changes nothing.
6. No two live blocks overlap, and freed memory can be used again.
