// An allocator that places each task's blocks so that a few aligned protection windows cover all of
// its memory and nobody else's.
//
// It deals only in offsets and settings, and never touches the memory that it manages.
//
// This file has the calls, and what each of them claims. allocator/terms.stet defines the terms
// that those claims use.

pub module

part allocator/steps, allocator/terms, allocator/lemmas

import ./core/align { align_up, is_aligned }
import ./core/placement { NoPlace, Plan, Request }
import ./core/protection { Protection }
import ./core/role { Role, as_writers, kind_of, role_of, has_one_role_each, roles_for, task_of }
import ./core/segment { SegmentId }
import ./core/setup as setups
import ./core/space { Space }
import ./core/span { Span }
import ./core/window as windows

pub type Setup = setups.Setup
pub type BadSetup = setups.BadSetup
pub type Window = windows.Window
pub type Order = windows.Order
pub type Kind = windows.Kind
pub type Access = windows.Access

// A block's size is what was asked for, rounded up to the grain.
pub type Block { pub readonly offset: Int, pub readonly size: Int, segment: SegmentId, serial: Int }
  claim @segment > 0 and @serial > 0

pub Block is Equal

pub table Refusal | message: Str {
  no_tasks        | "a block needs at least one task"
  unknown_task    | "there's no such task"
  bad_size        | "the size must be at least 1"
  bad_alignment   | "the alignment must be a power of two"
  out_of_memory   | "there aren't enough usable free bytes in any place where the block may go"
  cannot_cover    | "there's free memory, but no window can be made to cover it safely"
}

pub Refusal is Shown {
  fn text(self) -> Text { @message }
}

pub data NotLive {}

pub NotLive is Shown {
  fn text(self) -> Text { "the block isn't a live block of this allocator" }
}

// Where the heap's bytes are. The three add up to its size.
pub data Usage {
  in_blocks: Int,
  wasted: Int,  // Free, but in an enabled slice, so not open to every task.
  open: Int,    // Free, and in no task's reach.
}

pub type Allocator {
  pub readonly setup: Setup,
  space: Space,
  protections: List<Protection>,
  // The roles that each block was asked for, by its serial.
  given: ProofOnly<SpecMap<Int, List<Role>>> = proof_only(SpecMap<Int, List<Role>>()),
}
  // A task can read every byte of its live blocks, and no byte of any other live block.
  claim every block: Block {
    every task in 0..@protections.size {
      every at: Int {
        if @holds(block) and block.has(at) { @reaches(task, at) == @was_given(task, block) }
      }
    }
  }
  // It can write every byte of the blocks that it's a writer of, and no byte of any other.
  claim every block: Block {
    every task in 0..@protections.size {
      every at: Int {
        if @holds(block) and block.has(at) { @can_write(task, at) == @is_writer(task, block) }
      }
    }
  }
  // No byte, free or not, is in enabled slices of both kinds for one task.
  claim every protection in @protections {
    every at: Int {
      not (windows.enables(protection.windows, :writable, at)
        and windows.enables(protection.windows, :read_only, at))
    }
  }
  // A task can't reach anything outside the heap.
  claim every task in 0..@protections.size {
    every at: Int {
      if @reaches(task, at) { @is_in_heap(at) }
    }
  }
  // Live blocks are inside the heap, and no two of them overlap.
  claim every block: Block {
    if @holds(block) {
      @is_in_heap(block.offset) and @is_in_heap(block.offset + block.size - 1)
    }
  }
  claim every a: Block {
    every b: Block {
      if a != b and @holds(a) and @holds(b) {
        a.offset + a.size <= b.offset or b.offset + b.size <= a.offset
      }
    }
  }
  // A block that has been freed is never live again.
  claim every method { @keeps_freed_blocks(old self) }
  // No task ever exceeds its window count, both kinds together, and the controller can load each of
  // its windows.
  claim every protection in @protections { @setup.can_load_all(protection.windows) }
  // The limits that those claims name are always the ones that the caller gave.
  claim every method { @setup == old @setup }
  // The records agree with the setup and with each task's windows.
  claim @setup.is_valid() and @protections.size == @space.audiences.task_count == @setup.task_count
  claim @space.heap == Span { start: @setup.heap_start, end: @setup.heap_start + @setup.heap_size }
  claim every task, protection in @protections {
    protection.task == task and protection.is_recorded_in(@space)
  }

pub fn Allocator.new(setup: Setup) -> Allocator fails BadSetup {
  claim if succeeds {
    result.setup == setup and every block: Block { not result.holds(block) }
  }

  setup.check()
  span = Span { start: setup.heap_start, end: setup.heap_end() }
  Allocator {
    setup,
    space: Space.new(span, setup.task_count),
    protections: List.filled_by(setup.task_count, task => Protection.new(task)),
  }
}

// Places a block that only this task can read or write. Only that task's settings can change.
pub fn Allocator.allocate(edit self, task: Int, size: Int, alignment: Int = 1) -> Block
    fails Refusal {
  claim if fails { identical(self, old self) }
  claim if succeeds { @has_added(old self, result, [task]) }
  claim if succeeds { result.answers(size, alignment, @setup.grain) }
  claim @makes_sense([task], size, alignment)
    == (succeeds or fails :out_of_memory or fails :cannot_cover)
  claim every other in 0..@protections.size {
    other == task or identical(@protections[other], old @protections[other])
  }

  claim @keeps_windows(old self, task, :read_only)

  if not @has_task(task) { fail :unknown_task }
  @place([role_of(task, :writable)], size, alignment)
}

// Places a block that all of these tasks can read and write, and no others. They may be in any
// order, and one that's named twice counts once. Only their settings can change.
pub fn Allocator.allocate_shared(edit self, tasks: [Int], size: Int, alignment: Int = 1) -> Block
    fails Refusal {
  claim if fails { identical(self, old self) }
  claim if succeeds { @has_added(old self, result, tasks) }
  claim if succeeds { result.answers(size, alignment, @setup.grain) }
  claim @makes_sense(tasks, size, alignment)
    == (succeeds or fails :out_of_memory or fails :cannot_cover)
  claim every other in 0..@protections.size {
    tasks.has(other) or identical(@protections[other], old @protections[other])
  }

  claim every task in tasks { @keeps_windows(old self, task, :read_only) }

  if tasks.is_empty() { fail :no_tasks }
  if not tasks.all(task => @has_task(task)) { fail :unknown_task }

  // A block's roles have to be in ascending order, with no repeats. Most callers' tasks already
  // are, and then there's no need to copy and sort them.
  if (tasks.size - 1).all_below(at => tasks[at] < tasks[at + 1]) {
    return @place(as_writers(tasks), size, alignment)
  }

  var ascending = tasks.sorted()
  ascending.dedup()

  // Sorting and dropping repeats leaves the same tasks.
  prove every task: Int { ascending.has(task) == tasks.has(task) }

  @place(as_writers(ascending), size, alignment)
}

// Places a block that the writers can read and write, the readers can only read, and no other task
// can reach. Order and repeats don't matter, a task in both lists is a writer, and one of the lists
// may be empty. Only the writers' writable windows and the readers' read-only ones can change.
pub fn Allocator.allocate_with_readers(
  edit self,
  writers: [Int],
  readers: [Int],
  size: Int,
  alignment: Int = 1,
) -> Block fails Refusal {
  claim if fails { identical(self, old self) }
  claim if succeeds { @has_added_with_readers(old self, result, writers, readers) }
  claim if succeeds { result.answers(size, alignment, @setup.grain) }
  claim @makes_sense(writers + readers, size, alignment)
    == (succeeds or fails :out_of_memory or fails :cannot_cover)
  claim every other in 0..@protections.size {
    writers.has(other)
      or readers.has(other)
      or identical(@protections[other], old @protections[other])
  }

  claim every task in 0..@protections.size {
    @keeps_windows(old self, task, if writers.has(task) { :read_only } else { :writable })
  }

  if writers.is_empty() and readers.is_empty() { fail :no_tasks }
  if not (writers.all(task => @has_task(task)) and readers.all(task => @has_task(task))) {
    fail :unknown_task
  }

  @place(roles_for(writers, readers), size, alignment)
}

// Frees a block for all of its tasks, and shrinks their windows to fit the blocks that are left.
pub fn Allocator.free(edit self, block: Block) fails NotLive {
  claim fails == not (old self).holds(block)
  claim if fails { identical(self, old self) }
  claim if succeeds { @has_freed(block) and @keeps_other_blocks(old self, block) }
  claim @changes_only_windows_for(old self, block)

  if not @is_live(block) { fail NotLive {} }

  gap = @space.vacate(block.segment)
  proof gap_has_its_roles(old self, block, @space, gap, block.offset)
  @trim_around(gap)
}

// Shrinks or grows a block where it is, and returns the block that takes its place, which has the
// same offset, writers and readers. The old one is no longer live, unless the size rounds up to the
// one that it has. Only the settings of the block's tasks can change.
pub fn Allocator.resize(edit self, block: Block, size: Int) -> Block fails NotLive | Refusal {
  spec was_live = (old self).holds(block)
  spec rounded = size.ceil_div(old @setup.grain) * old @setup.grain

  claim (fails NotLive) == not was_live and (fails :bad_size) == (was_live and size < 1)
  claim (was_live and size > 0) == (succeeds or fails :out_of_memory or fails :cannot_cover)
  claim if was_live and size > 0 and rounded <= block.size { succeeds }
  claim if fails { identical(self, old self) }
  claim if succeeds { result.offset == block.offset and result.size == rounded }
  claim if succeeds and rounded == block.size { result == block and identical(self, old self) }
  claim if succeeds and rounded != block.size { @has_replaced(old self, block, result) }
  claim @changes_only_windows_for(old self, block)

  if not @is_live(block) { fail NotLive {} }
  if size < 1 { fail Refusal.bad_size }
  if size > @setup.heap_size { fail Refusal.out_of_memory }

  span = Span { start: block.offset, end: block.offset + align_up(size, @setup.grain) }
  if span.size() == block.size { return block }

  if span.size() > block.size {
    @reach_added(block, Span { start: block.offset + block.size, end: span.end })
    return @replace(block, span)
  }

  resized = @replace(block, span)
  cut_off = @space.gap_at(span.end) else panic("the bytes that are cut off are free")
  proof gap_has_its_roles(old self, block, @space, cut_off, span.end)
  @trim_around(cut_off)
  resized
}

// Whether a block has yet to be freed. A later block at the same offset doesn't count.
pub fn Allocator.is_live(self, block: Block) -> Bool {
  claim result == @holds(block)

  @space.segments.get(block.segment) is some(segment)
    and segment.serial == block.serial
    and segment.span == Span { start: block.offset, end: block.offset + block.size }
}

pub fn Allocator.has_task(self, task: Int) -> Bool { 0 <= task < @protections.size }

// Returns the settings to load when this task runs. The controller's other windows should be off.
pub fn Allocator.windows(self, task: Int) -> [Window] {
  require @has_task(task)
  claim @setup.can_load_all(result)
  claim every at: Int { windows.allows(result, at) == @reaches(task, at) }
  claim every at: Int { windows.permits(result, at, :write) == @can_write(task, at) }

  @protections[task].windows
}

// Simulates an access by a task, using only its window settings. Returns the offset of the first
// byte that the controller would deny, or none if it would allow them all.
pub fn Allocator.first_fault(
  self,
  task: Int,
  offset: Int,
  size: Size,
  access: Access = :write,
) -> Int? {
  require @has_task(task)
  claim if result is some(at) {
    offset <= at < offset + size and not windows.permits(@windows(task), at, access)
  }

  claim every at in offset..(result else offset + size) {
    windows.permits(@windows(task), at, access)
  }

  windows.first_fault(@windows(task), offset, size, access)
}

pub fn Allocator.usage(self) -> Usage {
  (in_blocks, open) = (@space.block_bytes, @space.unreached_bytes)
  Usage { in_blocks, wasted: @setup.heap_size - in_blocks - open, open }
}
