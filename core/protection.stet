// One task's windows, and the changes that keep them around its blocks.
//
// Every enabled slice has part of a live block in it. So a task reaches a block exactly when it was
// given it, and a slice is safe to enable if each of its bytes is free or already in reach.
import ./audiences { Task }
import ./reach { Reach }
import ./space { Space }
import ./span { Span }
import ./window { Window }

pub type Protection { task: Task, pub readonly windows: List<Window>, pub readonly reach: Reach }

pub fn Protection.new(task: Task) -> Protection {
  Protection { task, windows: [], reach: Reach.of([]) }
}

// Extends a run of free bytes both ways, as far as the blocks that this task wasn't given.
pub fn Protection.clearing_around(self, space: Space, free: Span) -> Span {
  var clearing = free
  while @harmless_run_at(space, clearing.start - 1) is some(run) { clearing.start = run.start }
  while @harmless_run_at(space, clearing.end) is some(run) { clearing.end = run.end }
  clearing
}

fn Protection.harmless_run_at(self, space: Space, offset: Int) -> Span? {
  @reach.run_at(offset) else space.segments[try space.gap_at(offset)].span
}

// Visits the slices to enable for a block, by their window's index and their bytes. It takes the
// shortest that stay inside the clearing, and returns false if they can't cover the block.
pub fn Protection.slices_for(self, block: Span, clearing: Span, visit: fn(Int, Span)) -> Bool {
  var at = block.start
  while at < block.end {
    if @reach.run_at(at) is some(run) {
      at = run.end
      continue
    }

    var best: (Int, Span)? = none
    for index, window in @windows {
      if not window.base <= at < window.end() { continue }
      slice = window.slice_span(window.slice_at(at))
      is_shorter = best is not some((_, other)) or slice.size() < other.size()
      if is_shorter and clearing.contains(slice) { best = (index, slice) }
    }

    (index, slice) = best else return false
    visit(index, slice)
    at = slice.end
  }

  true
}

// A window that could replace the one at this index. The cost is the bytes it brings into reach.
pub data Widening { index: Int, window: Window, cost: Int }

// Lists every length that each window could safely be widened to, up to one that has the whole
// heap.
pub fn Protection.widenings(self, space: Space, heap: Span) -> List<Widening> {
  var widenings = List<Widening>()
  for index in 0..@windows.size {
    var window = @windows[index]
    while not window.span().contains(heap) {
      window = window.doubled()
      cost = @safe_cost(space, window) else break
      widenings.push(Widening { index, window, cost })
    }
  }

  widenings
}

// Counts the bytes that a window would bring into reach, or returns none unless they're all free.
fn Protection.safe_cost(self, space: Space, window: Window) -> Int? {
  var cost = 0, is_safe = true
  window.each_run(window.enabled, run => @reach.each_missing(run, span => {
    cost += span.size()
    is_safe = is_safe and space.is_free(span)
  }))

  if is_safe { cost } else { none }
}

// Changes the task's settings, and tells the space which bytes it gains and loses.
pub fn Protection.load(edit self, edit space: Space, take windows: List<Window>) {
  drop_needless(edit windows)
  reach = Reach.of(windows)
  reach.each_beyond(@reach, span => space.grant(@task, span))
  @reach.each_beyond(reach, span => space.revoke(@task, span))
  @windows = windows
  @reach = reach
}

// Gives back each window that reaches nothing, or nothing that another doesn't.
fn drop_needless(edit windows: List<Window>) {
  for index in reverse 0..windows.size {
    is_needless = windows[index].enabled == 0
      or windows.size.any_below(other => other != index and windows[other].subsumes(windows[index]))

    if is_needless { _ = windows.remove(index) }
  }
}

// Follows the freeing of one of the task's blocks, which is now part of this run of free bytes.
// Switches off the slices that it left empty.
pub fn Protection.trim(edit self, edit space: Space, free: Span) {
  if @windows.all(window => window.enabled & emptied_slices(window, free) == 0) { return }

  var windows = copy @windows
  for edit window in windows { window.disable(emptied_slices(window, free)) }
  @load(edit space, windows)
}

fn emptied_slices(window: Window, free: Span) -> u64 {
  window.slices_touching(window.whole_slices_in(free))
}
