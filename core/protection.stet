// One task's windows, and the changes that keep them around its blocks.
//
// Every enabled slice has part of a live block in it. So a task reaches a block exactly when it was
// given it, and a slice is safe to enable if each of its bytes is already in reach through that
// kind of window, or is free and not in reach through the other.
import ./reach { Reach }
import ./role { Task, role_of }
import ./setup { Setup }
import ./space { Space }
import ./span { Span }
import ./window as controller { Kind, Window, allows }

pub type Protection {
  pub readonly task: Task,
  pub readonly windows: List<Window>,  // The writable ones come first.
  writable_count: Size,
  writable: Reach,
  read_only: Reach,
}
  claim @writable_count <= @windows.size
    and every index, window in @windows { (window.kind == :writable) == (index < @writable_count) }
  claim every at: Int { @writable.has(at) == allows(@windows[..@writable_count], at) }
  claim every at: Int {
    @read_only.has(at) == allows(@windows[@writable_count..], at)
  }
  claim every at: Int { not (@writable.has(at) and @read_only.has(at)) }

// Whether the space's records of this task's two roles say just what its windows allow.
pub spec fn Protection.is_recorded_in(self, space: Space) -> Bool {
  0 <= @task < space.audiences.task_count
    and (every at: Int {
      space.is_reached(role_of(@task, :writable), at) == @writable.has(at)
    })
    and every at: Int {
      space.is_reached(role_of(@task, :read_only), at) == @read_only.has(at)
    }
}

pub fn Protection.new(task: Task) -> Protection {
  Protection {
    task,
    windows: [],
    writable_count: 0,
    writable: Reach.of([]),
    read_only: Reach.of([]),
  }
}

pub fn Protection.windows_of(self, kind: Kind) -> [Window] {
  match kind {
    :writable => @windows[..@writable_count]
    :read_only => @windows[@writable_count..]
  }
}

fn Protection.reach_of(self, kind: Kind) -> read Reach {
  match kind {
    :writable => @writable
    :read_only => @read_only
  }
}

// A task's windows of one kind, which are all that a request or a free may change.
pub data Side {
  kind: Kind,
  windows: [Window],
  reach: read Reach,
  barred: read Reach,  // What the task reaches through the other kind.
  other_count: Size,   // How many windows of the other kind it has.
}

pub fn Protection.side(self, kind: Kind) -> Side {
  Side {
    kind,
    windows: @windows_of(kind),
    reach: @reach_of(kind),
    barred: @reach_of(kind.other()),
    other_count: @windows_of(kind.other()).size,
  }
}

// Counts the task's windows of both kinds.
pub fn Side.windows_used(self) -> Int { @windows.size + @other_count }

// Whether a window is of this side's kind, and the controller could load it.
pub spec fn Side.can_load(self, setup: Setup, window: Window) -> Bool {
  window.kind == @kind and setup.can_load(window)
}

// Whether these could take the place of this side's windows, beside those of the other kind.
pub spec fn Side.can_load_all(self, setup: Setup, windows: [Window]) -> Bool {
  windows.size + @other_count <= setup.windows_per_task
    and every window in windows { @can_load(setup, window) }
}

// A side's clearing is the run of bytes around a place in which it may have slices on. Each of them
// is either in the side's reach already, or is free and isn't barred, whatever other tasks reach
// it. So a clearing goes through the side's own blocks, and ends at any other block, at a barred
// byte or at the end of the heap. A slice is safe to enable if it lies wholly inside one.
pub type Clearing = Span

// Returns the clearing that has these bytes, which are free and aren't barred.
pub fn Side.clearing_around(self, space: Space, free: Span) -> Clearing {
  // Each run of bytes that the side reaches leads on to any free ones behind it.
  var clearing = free_run_at(space, free.start) else panic("these bytes are free")
  while @reach.run_at(clearing.start - 1) is some(run) {
    clearing.start = (free_run_at(space, run.start - 1) else run).start
  }

  while @reach.run_at(clearing.end) is some(run) {
    clearing.end = (free_run_at(space, run.end) else run).end
  }

  // The nearest barred bytes on each side cut it short.
  for barred in @barred.spans {
    if barred.end <= free.start {
      clearing.start = max(clearing.start, barred.end)
    } else {
      clearing.end = min(clearing.end, barred.start)
    }
  }

  clearing
}

fn free_run_at(space: Space, offset: Int) -> Span? {
  space.free_run(try space.gap_at(offset), _ => true)
}

// Returns a block's bytes from the first to the last that no slice inside the clearing has. It's
// empty if enabling slices could cover the block.
pub fn Side.beyond_windows(self, block: Span, clearing: Clearing) -> Span {
  var rest = block
  while @usable_run_at(rest.start, clearing) is some(run) { rest.start = run.end }
  while not rest.is_empty() and @usable_run_at(rest.end - 1, clearing) is some(run) {
    rest.end = run.start
  }

  rest
}

fn Side.usable_run_at(self, offset: Int, clearing: Clearing) -> Span? {
  for window in @windows {
    run = window.whole_slices_in(clearing)
    if run.start <= offset < run.end { return run }
  }

  none
}

// A window that could replace the one at this index, or else follow the last. The cost is the bytes
// that it brings into reach before any slice is enabled for a block.
pub data Change { index: Int, window: Window, cost: Int }

// Whether the controller has a window at that index, and could load this one into it.
pub spec fn Change.is_loadable(self, setup: Setup, side: Side) -> Bool {
  @index + side.other_count < setup.windows_per_task and side.can_load(setup, @window)
}

// Visits the slices to enable for a block after any change, by their window's index and their
// bytes. It takes the shortest that stay inside the clearing, and returns false if they can't cover
// the block.
pub fn Side.slices_for(
  self,
  change: Change?,
  block: Span,
  clearing: Clearing,
  visit: fn(Int, Span),
) -> Bool {
  var at = block.start
  while at < block.end {
    if @reach.run_at(at) is some(run) {
      at = run.end
      continue
    }

    var best: (Int, Span)? = none
    @each_window_after(change, (index, window) => {
      if not window.base <= at < window.end() { return }
      slice = window.slice_span(window.slice_at(at))
      is_shorter = best is not some((_, other)) or slice.size() < other.size()
      if is_shorter and clearing.contains(slice) { best = (index, slice) }
    })

    (index, slice) = best else return false
    visit(index, slice)
    at = slice.end
  }

  true
}

fn Side.each_window_after(self, change: Change?, visit: fn(Int, Window)) {
  if change is some(made) { visit(made.index, made.window) }
  for index, window in @windows {
    if change?.index != index { visit(index, window) }
  }
}

// Counts the bytes that come into reach with any change and the slices for a block, if they'd do.
pub fn Side.cost_of(self, change: Change?, block: Span, clearing: Clearing) -> Int? {
  var covered = block
  fits = @slices_for(change, block, clearing, (_, slice) => { covered = covered.hull(slice) })
  if not fits { return none }

  var cost = @reach.missing_size(covered)
  made = change else return cost
  made.window.each_run(made.window.enabled, run => {
    cost -= @reach.missing_size(run.overlap(covered))  // The change's own cost counts these.
  })

  cost + made.cost
}

// Lists every length that each window could safely be widened to, up to one that has the whole
// heap.
pub fn Side.widenings(self, space: Space, setup: Setup) -> List<Change> {
  proved require @can_load_all(setup, @windows)
  claim every widening in result { widening.is_loadable(setup, self) }

  heap = Span { start: setup.heap_start, end: setup.heap_end() }
  var widenings = List<Change>()
  for index in 0..@windows.size {
    invariant every widening in widenings { widening.is_loadable(setup, self) }

    var window = @windows[index]
    while not window.span().contains(heap) {
      invariant @can_load(setup, window)

      window = window.doubled()

      // Doubling keeps the number of slices, and makes them longer.
      prove setup.can_load(window)

      cost = @safe_cost(space, window) else break
      widenings.push(Change { index, window, cost })
    }
  }

  widenings
}

// Counts the bytes that a window would bring into reach, or returns none unless they're all free
// and none is barred.
fn Side.safe_cost(self, space: Space, window: Window) -> Int? {
  var cost = 0, is_safe = true
  window.each_run(window.enabled, run => @reach.each_missing(run, span => {
    cost += span.size()
    is_safe = is_safe and space.is_free(span) and not @barred.meets(span)
  }))

  if is_safe { cost } else { none }
}

// Replaces the task's windows of one kind, and tells the space which bytes it gains and loses.
pub fn Protection.load(edit self, edit space: Space, kind: Kind, take windows: List<Window>) {
  proved require @is_recorded_in(space), every window in windows { window.kind == kind }
  claim @task == old @task and @is_recorded_in(space)
  claim space.has_changed_only_free_reach(old space, role_of(@task, kind))
  claim identical(@windows_of(kind.other()), (old self).windows_of(kind.other()))
  claim @windows_of(kind).size <= old windows.size
  claim every kept in @windows_of(kind) { (old windows).has(kept) }

  drop_needless(edit windows)
  reach = Reach.of(windows)
  gained = reach.beyond(@reach_of(kind))

  // This is the check that keeps the two kinds apart, whatever placement has decided.
  if gained.any(span => @reach_of(kind.other()).meets(span)) {
    panic("no byte is in enabled slices of both kinds")
  }

  space.grant(role_of(@task, kind), gained)
  space.revoke(role_of(@task, kind), @reach_of(kind).beyond(reach))
  match kind {
    :writable => {
      count = windows.size
      windows.extend(@windows_of(:read_only))
      @windows = windows
      @writable_count = count
      @writable = reach
    }
    :read_only => {
      @windows.truncate(@writable_count)
      @windows.append(windows)
      @read_only = reach
    }
  }
}

// Gives back each window that reaches nothing that the others don't.
fn drop_needless(edit windows: List<Window>) {
  claim windows.size <= old windows.size and every kept in windows { (old windows).has(kept) }

  for index in reverse 0..windows.size {
    window = windows.remove(index)
    if window.reaches_beyond(windows) { windows.insert(index, window) }
  }
}

// A quick test of whether `trim` could change anything, which it seldom can.
pub fn Protection.might_shrink(self, kind: Kind, free: Span) -> Bool {
  @windows_of(kind).any(window => might_shrink(window, free))
}

// Follows the freeing of one of the blocks in the task's windows of this kind, which is now part of
// this run of free bytes. Switches off the slices that it left empty, and narrows the windows that
// it left half empty.
pub fn Protection.trim(edit self, edit space: Space, kind: Kind, free: Span, setup: Setup) {
  proved require @is_recorded_in(space)
  claim @task == old @task and @is_recorded_in(space)
  claim space.has_changed_only_free_reach(old space, role_of(@task, kind))
  claim identical(@windows_of(kind.other()), (old self).windows_of(kind.other()))
  claim if setup.is_valid() and setup.can_load_all(old @windows) { setup.can_load_all(@windows) }

  var windows = copy @windows_of(kind)
  for edit window in windows {
    if might_shrink(window, free) { shrink(edit window, space, free, setup) }
  }

  @load(edit space, kind, windows)
}

fn shrink(edit window: Window, space: Space, free: Span, setup: Setup) {
  claim if setup.is_valid() and setup.can_load(old window) { setup.can_load(window) }
  claim window.kind == old window.kind

  window.disable(emptied_slices(window, free))
  while window.slice_length() > setup.min_slice and only_used_half(window, space) is some(half) {
    window = half
  }
}

fn emptied_slices(window: Window, free: Span) -> u64 {
  window.slices_touching(window.whole_slices_in(free))
}

// The second test is for a window that has just one slice, which can narrow without emptying it.
fn might_shrink(window: Window, free: Span) -> Bool {
  window.enabled & emptied_slices(window, free) != 0
    or 2 * free.overlap(window.span()).size() >= window.length()
}

// If a window's blocks are all in one half of it, returns a window on that half, with shorter
// slices.
fn only_used_half(window: Window, space: Space) -> Window? {
  claim if result is some(half) {
    half.order == window.order - 1
      and half.slice_order == window.slice_order - 1
      and half.kind == window.kind
  }

  (lower, upper) = window.halves()
  is_lower_used = reaches_block_in(window, lower.span(), space)
  if is_lower_used == reaches_block_in(window, upper.span(), space) { return none }

  var half = if is_lower_used { lower } else { upper }
  for slice in 0..half.slice_count() {
    if reaches_block_in(window, half.slice_span(slice), space) { half.enable(u64(1) << slice) }
  }

  half
}

// The span is either some whole slices or a part of one.
fn reaches_block_in(window: Window, span: Span, space: Space) -> Bool {
  window.enabled & window.slices_touching(span) != 0
    and (span.size() >= window.slice_length() or not space.is_free(span))
}
