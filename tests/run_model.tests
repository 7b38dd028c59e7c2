// Answers the model's questions by runs of bytes, so that it suits a heap of any size. It too calls
// nothing of the package's, and on small heaps the two models are checked against each other.
import window_heap { Setup }
import ./model { Ask, Member, Settings, Shape, all_members, enabled_slice_starts, windows_for }

pub data Run { start: Int, end: Int }

fn Run.contains(self, inner: Run) -> Bool { @start <= inner.start and inner.end <= @end }

fn Run.meets(self, other: Run) -> Bool { @start < other.end and other.start < @end }

fn Run.overlap(self, other: Run) -> Run {
  Run { start: max(@start, other.start), end: min(@end, other.end) }
}

fn is_inside(run: Run, runs: [Run]) -> Bool { runs.any(each => each.contains(run)) }

pub data Held { run: Run, ask: Ask }

pub data RunModel { setup: Setup, blocks: List<Held>, windows: List<List<Settings>> }

fn RunModel.heap(self) -> Run {
  Run { start: @setup.heap_start, end: @setup.heap_start + @setup.heap_size }
}

// Returns the unbroken runs of the heap's bytes that are in none of these.
fn RunModel.without(self, runs: [Run]) -> List<Run> {
  var rest = List<Run>(), at = @heap().start
  for run in runs.sorted_by(each => each.start) {
    if at < run.start { rest.push(Run { start: at, end: run.start }) }
    at = max(at, run.end)
  }

  if at < @heap().end { rest.push(Run { start: at, end: @heap().end }) }
  rest
}

fn enabled_slices(window: Settings) -> List<Run> {
  enabled_slice_starts(window).map(start => Run { start, end: start + window.shape.slice_length })
}

fn RunModel.windows_of(self, member: Member) -> List<Settings> { windows_for(@windows, member) }

fn RunModel.reached(self, member: Member) -> List<Run> {
  @windows_of(member).flat_map(enabled_slices)
}

// The bytes that a task could be let into, which are those in nobody else's block, and not in its
// reach through the other kind.
fn RunModel.harmless(self, member: Member) -> List<Run> {
  others = @blocks.filter(block => not block.ask.has(member)).map(block => block.run)
  @without(others + @reached(member.opposite()))
}

// Checks the rules that hold between any two calls.
pub fn RunModel.expect_sound(self) {
  expect @windows.all(windows => windows.size <= @setup.windows_per_task)
  for member in all_members(@setup) {
    windows = @windows_of(member)
    for window in windows {
      Shape { base, length, slice_length } = window.shape
      expect base % length == 0 and length == slice_length * @setup.slices_per_window
      expect slice_length >= @setup.min_slice and window.enabled != 0
    }

    (reached, harmless) = (@reached(member), @harmless(member))
    own = @blocks.filter(block => block.ask.has(member)).map(block => block.run)
    expect reached.all(slice => is_inside(slice, harmless) and own.any(run => run.meets(slice)))
    expect not @without(reached).any(denied => own.any(run => run.meets(denied)))

    // No window is longer than it has to be, so one that could be halved has blocks in both halves.
    for window in windows.filter(each => each.shape.slice_length > @setup.min_slice) {
      middle = window.shape.base + window.shape.length / 2
      used = enabled_slices(window).flat_map(slice => {
        own.filter(run => run.meets(slice)).map(run => run.overlap(slice))
      })

      expect used.any(run => run.start < middle) and used.any(run => run.end > middle)
    }
  }
}

// The bytes that are in a block, or in reach of any but these members.
fn RunModel.barred(self, members: [Member]) -> List<Run> {
  var runs = @blocks.map(block => block.run)
  for member in all_members(@setup) {
    if not members.has(member) { runs.append(@reached(member)) }
  }

  runs
}

pub fn RunModel.open_size(self) -> Int { @without(@barred([])).sum(run => run.end - run.start) }

pub fn RunModel.is_place(self, ask: Ask, start: Int) -> Bool {
  start % max(ask.alignment, @setup.grain) == 0
    and is_inside(@block_at(ask, start), @without(@barred(ask.members())))
}

fn RunModel.block_at(self, ask: Ask, start: Int) -> Run {
  Run { start, end: start + ask.size.round_up(@setup.grain) }
}

// Whether the block has a place that also avoids these runs.
fn RunModel.fits_avoiding(self, ask: Ask, runs: [Run]) -> Bool {
  @without(@barred(ask.members()) + runs).any(run => {
    run.contains(@block_at(ask, run.start.round_up(ask.alignment)))
  })
}

pub fn RunModel.fits_anywhere(self, ask: Ask) -> Bool { @fits_avoiding(ask, []) }

pub fn RunModel.fits_in_reach(self, ask: Ask) -> Bool {
  @fits_avoiding(ask, ask.members().flat_map(member => @without(@reached(member))))
}

pub fn RunModel.fits_in_windows(self, ask: Ask) -> Bool {
  @fits_avoiding(ask, ask.members().flat_map(member => @beyond(@shapes(member), @harmless(member))))
}

pub fn RunModel.reaches_all(self, member: Member, block: Run) -> Bool {
  part_in(block, @without(@reached(member))) is none
}

pub fn RunModel.windows_could_cover(self, member: Member, block: Run) -> Bool {
  part_in(block, @beyond(@shapes(member), @harmless(member))) is none
}

fn RunModel.shapes(self, member: Member) -> List<Shape> {
  @windows_of(member).map(each => each.shape)
}

// The bytes that windows of these shapes couldn't reach even with every harmless slice enabled.
fn RunModel.beyond(self, shapes: [Shape], harmless: [Run]) -> List<Run> {
  all_on = u64.max_value() >> (64 - @setup.slices_per_window)
  slices =
    shapes.flat_map(shape => enabled_slices(Settings { shape, enabled: all_on, kind: :writable }))
  @without(slices.filter(slice => is_inside(slice, harmless)))
}

fn rounded_out(run: Run, step: Int) -> Run {
  Run { start: run.start - run.start % step, end: run.end.round_up(step) }
}

// Every length of slice, up to that of the first window that has the whole heap.
fn RunModel.slice_lengths(self) -> List<Int> {
  var lengths: List<Int> = [@setup.min_slice]
  while lengths[lengths.size - 1] * @setup.slices_per_window < @heap().end {
    lengths.push(lengths[lengths.size - 1] * 2)
  }

  lengths
}

// Returns the shapes that a task's windows would have after each way of widening one.
fn RunModel.widenings(self, member: Member) -> List<List<Shape>> {
  harmless = @harmless(member)
  var widenings = List<List<Shape>>()
  for index, window in @windows_of(member) {
    var shapes = @shapes(member)
    slices = enabled_slices(window)
    for slice_length in @slice_lengths().filter(each => each > window.shape.slice_length) {
      if not slices.all(slice => is_inside(rounded_out(slice, slice_length), harmless)) { break }
      length = slice_length * @setup.slices_per_window
      base = window.shape.base - window.shape.base % length
      shapes[index] = Shape { base, length, slice_length }
      widenings.push(shapes)
    }
  }

  widenings
}

// The shortest window that has a block has the shortest slices, so no other new one could do
// better.
fn RunModel.shortest_shape(self, block: Run) -> Shape {
  for slice_length in @slice_lengths() {
    length = slice_length * @setup.slices_per_window
    base = block.start - block.start % length
    if block.end <= base + length { return Shape { base, length, slice_length } }
  }

  panic("the longest window has the whole heap")
}

// Whether the block has a place where each task could reach it by making just one change.
pub fn RunModel.fits_by_one_change(self, ask: Ask) -> Bool {
  choices = ask.members().map(member => [@shapes(member)] + @widenings(member))

  // The lowest such place is where a run, a slice or a window starts.
  bases = choices.join([]).join([]).map(shape => shape.base)
  var blocks = List<Run>()
  for run in @without(@barred(ask.members())).filter(each => each.end - each.start >= ask.size) {
    for start in bases + List.filled_by(57, order => run.start.round_up(1 << order)) {
      block = @block_at(ask, start.round_up(ask.alignment))
      if run.contains(block) { _ = blocks.push_unique(block) }
    }
  }

  @could_cover_any(ask, blocks)
}

// The same, for one place.
pub fn RunModel.could_cover(self, ask: Ask, start: Int) -> Bool {
  @could_cover_any(ask, [@block_at(ask, start)])
}

fn RunModel.could_cover_any(self, ask: Ask, take blocks: List<Run>) -> Bool {
  for member in ask.members() {
    harmless = @harmless(member)
    beyond_each = ([@shapes(member)] + @widenings(member)).map(shapes => @beyond(shapes, harmless))
    has_spare = @windows[member.task].size < @setup.windows_per_task
    blocks.retain(block => {
      rest = part_in(block, beyond_each[0]) else return true
      beyond_each.any(beyond => part_in(block, beyond) is none)
        or (has_spare and could_cover(@shortest_shape(rest), rest, harmless))
    })
  }

  not blocks.is_empty()
}

// Returns a block's bytes from the first that's in one of these ordered runs to the last.
fn part_in(block: Run, runs: [Run]) -> Run? {
  met = runs.filter(run => run.meets(block))
  block.overlap(Run { start: (try met.first()).start, end: (try met.last()).end })
}

fn could_cover(shape: Shape, block: Run, harmless: [Run]) -> Bool {
  Run { start: shape.base, end: shape.base + shape.length }.contains(block)
    and is_inside(rounded_out(block, shape.slice_length), harmless)
}
