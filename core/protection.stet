// One task's windows, and the changes that keep them around its blocks.
//
// Every enabled slice has part of a live block in it. So a task reaches a block exactly when it was
// given it, and a slice is safe to enable if each of its bytes is free or already in reach.
import ./audiences { Task }
import ./reach { Reach }
import ./space { Space }
import ./span { Span }
import ./window { Window }

pub type Protection { task: Task, pub readonly windows: List<Window>, pub readonly reach: Reach }

pub fn Protection.new(task: Task) -> Protection {
  Protection { task, windows: [], reach: Reach.of([]) }
}

// Extends a run of free bytes both ways, as far as the blocks that this task wasn't given.
pub fn Protection.clearing_around(self, space: Space, free: Span) -> Span {
  var clearing = free
  while @harmless_run_at(space, clearing.start - 1) is some(run) { clearing.start = run.start }
  while @harmless_run_at(space, clearing.end) is some(run) { clearing.end = run.end }
  clearing
}

fn Protection.harmless_run_at(self, space: Space, offset: Int) -> Span? {
  @reach.run_at(offset) else space.segments[try space.gap_at(offset)].span
}

// Visits the slices to enable for a block, by their window's index and their bytes. It takes the
// shortest that stay inside the clearing, and returns false if they can't cover the block.
pub fn Protection.slices_for(self, block: Span, clearing: Span, visit: fn(Int, Span)) -> Bool {
  var at = block.start
  while at < block.end {
    if @reach.run_at(at) is some(run) {
      at = run.end
      continue
    }

    var best: (Int, Span)? = none
    for index, window in @windows {
      if not window.base <= at < window.end() { continue }
      slice = window.slice_span(window.slice_at(at))
      is_shorter = best is not some((_, other)) or slice.size() < other.size()
      if is_shorter and clearing.contains(slice) { best = (index, slice) }
    }

    (index, slice) = best else return false
    visit(index, slice)
    at = slice.end
  }

  true
}

// Changes the task's settings, and tells the space which bytes it gains and loses.
pub fn Protection.load(edit self, edit space: Space, take windows: List<Window>) {
  reach = Reach.of(windows)
  reach.each_beyond(@reach, span => space.grant(@task, span))
  @reach.each_beyond(reach, span => space.revoke(@task, span))
  @windows = windows
  @reach = reach
}

// Follows the freeing of one of the task's blocks, which is now part of this run of free bytes.
// Switches off the slices that it left empty, and gives back a window that has none left on.
pub fn Protection.trim(edit self, edit space: Space, free: Span) {
  if @windows.all(window => window.enabled & emptied_slices(window, free) == 0) { return }

  var windows = copy @windows
  for edit window in windows { window.disable(emptied_slices(window, free)) }
  windows.retain(window => window.enabled != 0)
  @load(edit space, windows)
}

fn emptied_slices(window: Window, free: Span) -> u64 {
  window.slices_touching(window.whole_slices_in(free))
}
