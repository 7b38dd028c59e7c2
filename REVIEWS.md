# Reviews

## 2027-01-08, at 4456753

### What was tried
Everything ran from a separate program that added the package with `stet add`.
- About 2.5 million random allocations, resizes and frees on 21,000 small heaps, against a brute-force model written for this review. They had readers, 1 to 5 windows of 1 to 64 slices, odd starts and alignments, and heaps that end at 2^56. It checked who reaches what, NOTES.md's rules 5, 10 and 11, trimming, `usage` and the kind of each refusal. There was no panic and no wrong answer, apart from question 1 below.
- The least and the largest Ints as sizes, alignments, tasks and offsets, a block of 2^56 bytes, 20,000 blocks shrunk and grown straight back, and changing or forging a `Block`, a `Window` or the setup from outside. All were right.
- The README's example, its 56 KiB limit, and its two fifths on 60,000 heaps. All hold.
- Times for aligned traffic with resizes in heaps that are 50% and 90% full, for a block with 1,000 tasks, and for shared blocks beside a task with many gaps. The last found the bug.

### Bug: passing small messages takes minutes once the sender has many gaps
```stet
var heap = Allocator.new(Setup { task_count: 2, heap_size: 1 << 24 })
blocks = List.filled_by(131_072, _ => heap.allocate(0, 64))
for i in 0..blocks.size by 2 { heap.free(blocks[i]) }

for _ in 0..10_000 { heap.free(heap.allocate_with_readers([0], [1], 16)) }
```
**The right answer:** the last line takes well under a second. Without the frees on the third line it takes 22 ms, and with them the heap has more room, being a quarter full. A task that has freed some of its blocks and then sends messages is ordinary use.

**What it did:** the last line took 210 s in a `stet build`, which is 21 ms for each message. The time for each grows with the sender's gaps:

| Heap, with blocks in half of it | No frees | Every other block freed |
|-|-:|-:|
| 64 KiB | 3 µs | 51 µs |
| 1 MiB | 4 µs | 1.3 ms |
| 16 MiB | 4 µs | 22 ms |
| 64 MiB | 7 µs | 116 ms |

It needs no special pattern. With blocks of 8 to 127 bytes and a random half of them freed, `allocate_shared([0, 1], 16)` and its free take 0.8 ms in 1 MiB and 31 ms in 16 MiB. With nothing freed at all, but the blocks made by `allocate(0, 32, 64)`, each message takes 62 ms in 16 MiB.

README.md gives about 1 µs for shared traffic in 1 MiB, and 4 µs in 1 GiB. It says that these aren't bounds, and warns of gaps that a block "nearly fits", but these gaps are four times the block's size.

### For the owner to decide
1. **May widening hand some of a window's bytes to another of the task's windows?** NOTES.md's rule 11 can be read that way, but the package and its tests take it that a widened window keeps all that it reached. On that first reading, 13 of about 90,000 random `cannot_cover` refusals were needless. For one, take 2 tasks with 2 windows each and 4,096 bytes, and call `allocate_with_readers([], [1], 1040)`, `allocate_shared([0, 1], 246)`, `allocate(0, 356, 32)`, `allocate(1, 54, 64)` and `allocate_shared([0, 1], 275, 16)`. Then `allocate(0, 754, 64)` is refused. It would fit at 3072 if task 0 widened one window to `2048 bytes at 2048 [##.####.]`, and enabled slices in its other to make `256 bytes at 2560 [####...#]`.
2. **Should an allocator refuse an earlier heap's blocks?** Task 0 gets 8 bytes, the heap is made afresh, and task 1 gets 8 bytes. Freeing task 0's old block then succeeds, and frees task 1's. README.md warns of this.
3. **Should the package help to clear memory?** In 256 bytes, task 0 gets them all and shrinks its block to 128. Task 1's request for 128 then gets the bytes that were cut off, with whatever task 0 left there. A task can also overrun a block into its slice's free bytes without a fault. README.md and NOTES.md say both.
4. **Is it acceptable that some wasted bytes are lost to private blocks?** README.md says that wasted bytes "aren't lost", but those in a shared slice only serve a block that has all of its tasks. With 2 tasks and 65,536 bytes, after `allocate_shared([0, 1], 57_352)`, `allocate(0, 8)` is `out_of_memory` while 8,184 bytes are free and in task 0's reach.
5. **Is the default `headroom` worth refusing large blocks?** With 2 tasks and 65,536 bytes, once each has 8 bytes, `allocate(0, 50_000)` is `out_of_memory` while 65,472 are open. README.md says to ask for large blocks first.

## 2027-01-08, at bff76fc
**No new bug was found.** The code is as it was at 4456753, so the bug and the five questions above are still open.

### What was tried
This review looked where the last one didn't. It ran from separate programs that added the package with `stet add`, unless it says otherwise.
- **Larger controllers and longer histories:** 1.8 million random calls on 600 heaps, with 6 to 40 tasks, 4 to 32 windows, and blocks of up to 9 tasks. About every fifth call was followed by a check of reach, window counts, trimming and `usage`. There was no panic and no wrong answer.
- **The same traffic with one thing changed.** Offsets and refusals stayed the same in a heap that had been used and emptied, and in one moved by 2^40. So they did with refused requests, same-size resizes and frees in a copy of the heap mixed in. Renumbering the tasks changed 84 of the 600 runs, but each first differed only in which gap of slices that were already on a block took.
- **Older programs:** 1.5 million calls each against the package from before readers (93abd35) and from before resizing (9348188). Today's gives the same offsets, settings and refusals.
- **"The cheapest place wins":** 336,000 requests, in a scratch copy that priced every offset whenever settings had to change. None was cheaper than the one chosen, by the package's own prices.
- **A long life:** 20 million allocations, with frees, resizes and ever-changing readers. Memory and the time for a call didn't grow. Also, 110,000 blocks in mixed heaps were shrunk and grown straight back, and none was refused.
- **The README's figures:** its table matches what bench/ prints, and a block with 100 tasks takes at most 0.1 s, even with 16 windows of 64 slices. First windows leave at least half of the heap for one block, for 2 to 24 tasks of 2 or 4 windows. The demo runs, and a caller can prove its own claims about who reads and writes a block.
- **Few, small blocks, one busy task among idle ones, and private requests beside many gaps.** These gave the questions below.

### For the owner to decide
The numbers go on from those above.

6. **Should a few small shared blocks cost so much?** The spec asks for "wasting as few bytes as it can". These aren't listed as bugs because the choice between widening and spending is settled as a heuristic, but the README's table doesn't prepare a user for them. Both have 1 MiB and the default setup, and every block is 16 bytes.
   - With 2 tasks, `allocate(1, 16)`, `allocate(0, 16)` and `allocate_shared([0, 1], 16)` waste 147,408 bytes, though each task has three windows to spare. With `headroom: 0` they waste 48.
   - With 4 tasks, the tenth block can be refused. Ask in turn for writer 1 with reader 3, for tasks `[0]`, `[1]`, `[2]`, `[0, 3]`, `[0]`, `[1, 3]` and `[1]`, and for writer 2 with reader 3. Then `allocate_shared([2, 3], 16)` is `cannot_cover`, with 144 bytes in blocks and 982,976 open. With `headroom: 0` all ten fit in the first 256 bytes. Of 4,000 random runs of 40 such requests, 337 met a refusal.
7. **Should the README's advice to lower `headroom` for a large block carry a warning?** With one window for each task it can do the opposite. Give each of 2 tasks 8 bytes of 1 MiB. By default task 0 can then have 400,000 bytes, but with `headroom: 0` even 193 are `cannot_cover`. Only core/setup.stet says that tasks then run out of windows sooner.
8. **Should the fix for slow messages cover private blocks too?** The README warns of gaps that a block "nearly fits", but gives no figure. Fill just half of a heap with task 0's 128-byte blocks, and free every other one. Each `free(allocate(0, 136))` then takes 18 µs in 1 MiB, 0.3 ms in 16 MiB and 2.3 ms in 64 MiB, against 2 or 3 µs without the frees. If the heap was full before the frees, each request is refused, and takes about twice as long. With 64-byte blocks in half of 64 MiB and the odd-numbered ones freed, `free(allocate(0, 16, 128))` takes 4.6 ms. After random sizes and frees, private requests took under 1 µs.
