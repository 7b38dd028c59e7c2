// A slow, plain account of who holds each byte, written from the spec. It reads the numbers in each
// window's settings, and calls nothing else of the package's.
import window_heap { Allocator, Kind, Setup, Window }

pub data Shape { base: Int, length: Int, slice_length: Int }

pub data Settings { shape: Shape, enabled: u64, kind: Kind }

// One of a block's tasks, with the kind of window that it uses for the block.
pub data Member { task: Int, kind: Kind }

pub fn Member.opposite(self) -> Member {
  Member { task: @task, kind: if @kind == :writable { :read_only } else { :writable } }
}

pub fn all_members(setup: Setup) -> List<Member> {
  Kind.all.flat_map(kind => List.filled_by(setup.task_count, task => Member { task, kind }))
}

pub data Ask { writers: List<Int>, readers: List<Int> = [], size: Int, alignment: Int }

// Repeats don't matter, and a task in both lists is a writer.
pub fn Ask.has(self, member: Member) -> Bool {
  if @writers.has(member.task) { return member.kind == :writable }
  @readers.has(member.task) and member.kind == :read_only
}

pub fn Ask.members(self) -> List<Member> {
  var members = List<Member>()
  for task in @writers + @readers {
    _ = members.push_unique(Member {
      task,
      kind: if @writers.has(task) { :writable } else { :read_only },
    })
  }

  members
}

fn settings_of(window: Window) -> Settings {
  Settings {
    shape: Shape {
      base: window.base,
      length: Int(2).pow(window.order),
      slice_length: Int(2).pow(window.slice_order),
    },
    enabled: window.enabled,
    kind: window.kind,
  }
}

pub fn reported(heap: Allocator) -> List<List<Settings>> {
  List.filled_by(heap.setup.task_count, task => heap.windows(task).map(settings_of))
}

// Picks a member's windows out of those of every task.
pub fn windows_for(windows: [List<Settings>], member: Member) -> List<Settings> {
  windows[member.task].filter(window => window.kind == member.kind)
}

// Checks that a task can read just its own blocks, and write just those that it's a writer of.
pub fn expect_access(heap: Allocator, start: Int, size: Int, ask: Ask) {
  for task in 0..heap.setup.task_count {
    (is_writer, is_reader) = (ask.writers.has(task), ask.readers.has(task))
    expect heap.first_fault(task, start, size, :write) == if is_writer { none } else { start }
    expect heap.first_fault(task, start, size, :read)
      == if is_writer or is_reader { none } else { start }
  }
}

// Offsets are looked up by the grain, since no block or slice ends inside one.
pub data Model {
  setup: Setup,
  holders: List<List<Member>>,    // For each grain of the heap. A free one has no holders.
  windows: List<List<Settings>>,  // For each task, as last reported.
}

pub fn Model.new(setup: Setup) -> Model {
  Model {
    setup,
    holders: List.filled(setup.heap_size / setup.grain, List<Member>()),
    windows: List.filled(setup.task_count, List<Settings>()),
  }
}

pub fn Model.grains(self, start: Int, size: Int) -> List<Int> {
  List.filled_by(size.ceil_div(@setup.grain), n => start + n * @setup.grain)
}

pub fn Model.heap_grains(self) -> List<Int> { @grains(@setup.heap_start, @setup.heap_size) }

fn Model.is_in_heap(self, start: Int, size: Int) -> Bool {
  start >= @setup.heap_start and start + size <= @setup.heap_start + @setup.heap_size
}

pub fn Model.holders_at(self, at: Int) -> [Member] {
  @holders[(at - @setup.heap_start) / @setup.grain]
}

pub fn Model.set_holders(edit self, start: Int, size: Int, members: [Member]) {
  for at in @grains(start, size) { @holders[(at - @setup.heap_start) / @setup.grain] = members }
}

pub fn Model.is_free(self, start: Int, size: Int) -> Bool {
  @is_in_heap(start, size) and @grains(start, size).all(at => @holders_at(at).is_empty())
}

fn Model.windows_of(self, member: Member) -> List<Settings> { windows_for(@windows, member) }

pub fn Model.reaches(self, member: Member, at: Int) -> Bool {
  @windows[member.task].any(window => {
    Shape { base, length, slice_length } = window.shape
    window.kind == member.kind
      and base <= at < base + length
      and (window.enabled >> ((at - base) / slice_length)) % 2 == 1
  })
}

pub fn enabled_slice_starts(window: Settings) -> List<Int> {
  List
    .filled_by(window.enabled.bit_width(), n => n)
    .filter(n => (window.enabled >> n) % 2 == 1)
    .map(n => window.shape.base + n * window.shape.slice_length)
}

// Checks the rules that hold between any two calls.
pub fn Model.expect_sound(self) {
  for windows in @windows {
    expect windows.size <= @setup.windows_per_task
    for window in windows {
      Shape { base, length, slice_length } = window.shape
      expect base % length == 0 and length == slice_length * @setup.slices_per_window
      expect slice_length >= @setup.min_slice and window.enabled != 0

      // No slice is left on for nothing, or strays outside its window or the heap.
      for start in enabled_slice_starts(window) {
        expect start < base + length and @is_in_heap(start, slice_length)
        expect not @is_free(start, slice_length)
      }

      // Nor is a window longer than it has to be.
      used = enabled_slice_starts(window)
        .flat_map(start => @grains(start, slice_length))
        .filter(at => not @holders_at(at).is_empty())

      middle = base + length / 2
      expect slice_length == @setup.min_slice or used[0] < middle <= used[used.size - 1]
    }
  }

  for member in all_members(@setup) {
    for at in @heap_grains() {
      holders = @holders_at(at)
      if not holders.is_empty() { expect @reaches(member, at) == holders.has(member) }
      expect not (@reaches(member, at) and @reaches(member.opposite(), at))
    }
  }
}

// Returns every aligned offset where the block would be in free bytes that no other task reaches,
// and that none of its own tasks reaches through the other kind.
pub fn Model.places(self, ask: Ask) -> List<Int> {
  others = all_members(@setup).filter(member => not ask.has(member))
  usable = Set.of(@heap_grains().filter(at => {
    @holders_at(at).is_empty() and not others.any(member => @reaches(member, at))
  }))

  @heap_grains().filter(start => {
    start % ask.alignment == 0 and @grains(start, ask.size).all(at => usable.has(at))
  })
}

fn Model.is_harmless(self, member: Member, at: Int) -> Bool {
  @holders_at(at).has(member)
    or (@holders_at(at).is_empty() and not @reaches(member.opposite(), at))
}

// Whether a window of this shape has a slice for this byte that the task could be let into.
fn Model.could_enable(self, member: Member, shape: Shape, at: Int) -> Bool {
  start = at - at % shape.slice_length
  shape.base <= at < shape.base + shape.length
    and @is_in_heap(start, shape.slice_length)
    and @grains(start, shape.slice_length).all(each => @is_harmless(member, each))
}

pub fn Model.is_in_reach(self, ask: Ask, start: Int) -> Bool {
  ask.members().all(member => @grains(start, ask.size).all(at => @reaches(member, at)))
}

pub fn Model.is_in_windows(self, ask: Ask, start: Int) -> Bool {
  ask.members().all(member => @windows_could_cover(member, start, ask.size))
}

fn Model.windows_could_cover(self, member: Member, start: Int, size: Int) -> Bool {
  @grains(start, size)
    .all(at => @windows_of(member).any(each => @could_enable(member, each.shape, at)))
}

// Returns each shape of window that contains this byte, up to the first that has the whole heap.
fn Model.shapes_around(self, at: Int) -> List<Shape> {
  var shapes = List<Shape>(), slice_length = @setup.min_slice
  loop {
    length = slice_length * @setup.slices_per_window
    shapes.push(Shape { base: at - at % length, length, slice_length })
    if length >= @setup.heap_start + @setup.heap_size { return shapes }
    slice_length *= 2
  }
}

// Whether one of the task's windows could take this shape, and still reach what it does now.
fn Model.could_widen(self, member: Member, window: Settings, shape: Shape) -> Bool {
  window.shape.length < shape.length
    and enabled_slice_starts(window).all(start => @could_enable(member, shape, start))
}

// Whether each task could reach the block by making just one change.
pub fn Model.could_cover(self, ask: Ask, start: Int) -> Bool {
  ask.members().all(member => {
    @windows_could_cover(member, start, ask.size)
      or @least_by_widening(member, start, ask.size) is not none
      or @least_by_spending(member, start, ask.size) is not none
  })
}

pub fn Model.reach_size(self, member: Member) -> Int {
  @heap_grains().count(at => @reaches(member, at)) * @setup.grain
}

// Counts the bytes that a task would gain from these slices, each given by its start and length.
fn Model.gain(self, member: Member, slices: [(Int, Int)]) -> Int {
  grains = Set.of(slices.flat_map(((start, length)) => @grains(start, length)))
  grains.count(at => not @reaches(member, at)) * @setup.grain
}

fn Shape.slice_at(self, at: Int) -> (Int, Int) { (at - at % @slice_length, @slice_length) }

fn Model.shapes(self, member: Member) -> List<Shape> { @windows_of(member).map(each => each.shape) }

// Returns the slices of these windows that cover a block with the fewest bytes, if any cover it.
// Slices that share a byte are nested, so the shortest one for each byte is best.
fn Model.least_slices(
  self,
  member: Member,
  shapes: [Shape],
  start: Int,
  size: Int,
) -> List<(Int, Int)>? {
  var slices = List<(Int, Int)>()
  for at in @grains(start, size) {
    usable = shapes.filter(shape => @could_enable(member, shape, at))
    _ = slices.push_unique((try usable.min_by(shape => shape.slice_length)).slice_at(at))
  }

  slices
}

// The fewest bytes that a task could gain by enabling slices for a block, if that would cover it.
pub fn Model.least_by_enabling(self, member: Member, start: Int, size: Int) -> Int? {
  @gain(member, try @least_slices(member, @shapes(member), start, size))
}

// The same, once one of its windows has been widened.
pub fn Model.least_by_widening(self, member: Member, start: Int, size: Int) -> Int? {
  var gains = List<Int>()
  for index, window in @windows_of(member) {
    var shapes = @shapes(member)
    for shape in @shapes_around(window.shape.base) {
      if not @could_widen(member, window, shape) { continue }
      shapes[index] = shape
      slices = @least_slices(member, shapes, start, size) else continue
      gains.push(@gain(member, slices + enabled_slice_starts(window).map(at => shape.slice_at(at))))
    }
  }

  gains.min()
}

// The same, once it has spent a window.
pub fn Model.least_by_spending(self, member: Member, start: Int, size: Int) -> Int? {
  if @windows[member.task].size == @setup.windows_per_task { return none }
  Set.of(@grains(start, size).flat_map(at => @shapes_around(at)))
    .filter_map(
      shape => @gain(member, try @least_slices(member, @shapes(member) + [shape], start, size))
    )
    .min()
}

// The fewest bytes that all of a block's tasks could gain, if each could cover it without spending
// a window.
pub fn Model.least_without_spending(self, ask: Ask, start: Int) -> Int? {
  var total = 0
  for member in ask.members() {
    total += try (@least_by_enabling(member, start, ask.size)
      else @least_by_widening(member, start, ask.size))
  }

  total
}
