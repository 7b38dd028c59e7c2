// Describes the controller and the memory that the heap manages.
import ./align { ceil_log2 }
import ./span { Span }
import ./window { Kind, Window }

// The largest Size.
const max_offset = 1 << 56

// Tasks and the groups that share blocks are numbered together, in 32 bits.
const max_task_count = 1 << 31

pub data Setup {
  task_count: Int,  // Tasks are numbered from 0.
  heap_size: Int,
  // Where the heap starts. Windows are aligned by offset, so pass the heap's real address.
  heap_start: Int = 0,
  windows_per_task: Int = 4,  // Writable and read-only ones together.
  slices_per_window: Int = 8,
  min_slice: Int = 32,  // The length of the shortest slice that the controller supports.
  grain: Int = 8,       // Every block starts at a multiple of this, and takes up a multiple of it.
  // How many bytes a new window should have free around it, to widen into. Less wastes less, and
  // leaves longer runs for huge blocks, but tasks run out of windows sooner. The default is half a
  // task's even share, and README.md has a rule for choosing another.
  headroom: Int? = none,
}

pub table BadSetup  | message: Str {
  task_count        | "task_count must be from 1 to 2^31"
  windows_per_task  | "windows_per_task must be at least 1"
  slices_per_window | "slices_per_window must be a power of two from 1 to 64"
  min_slice         | "min_slice must be a power of two, and a window of them at most 2^56 bytes"
  grain             | "grain must be a power of two, and no more than min_slice"
  heap_start        | "heap_start must be a multiple of min_slice, from 0 to 2^56"
  heap_size         | "heap_size must be a positive multiple of min_slice that ends by 2^56"
  headroom          | "headroom must be from 0 to heap_size"
}

pub BadSetup is Shown {
  fn text(self) -> Text { @message }
}

// What the rest of the package relies on.
pub spec fn Setup.is_valid(self) -> Bool {
  1 <= @task_count <= max_task_count
    and @windows_per_task >= 1
    and @slices_per_window.is_power_of_two()
    and @slices_per_window <= 64
    and @min_slice.is_power_of_two()
    and @grain.is_power_of_two()
    and 0 <= @heap_start < @heap_start + @heap_size <= max_offset
}

// Whether the controller can load a window: it's aligned to its length, and has the controller's
// number of slices, which aren't too short, and no bit for any other.
pub spec fn Setup.can_load(self, window: Window) -> Bool {
  window.base % (1 << window.order) == 0
    and 1 << (window.order - window.slice_order) == @slices_per_window
    and 1 << window.slice_order >= @min_slice
    and window.enabled < 1 << @slices_per_window
}

// Whether the controller can load all of these as one task's settings.
pub spec fn Setup.can_load_all(self, windows: [Window]) -> Bool {
  windows.size <= @windows_per_task and every window in windows { @can_load(window) }
}

pub fn Setup.check(self) fails BadSetup {
  claim if succeeds { @is_valid() }

  if not 1 <= @task_count <= max_task_count { fail :task_count }
  if @windows_per_task < 1 { fail :windows_per_task }
  if not @slices_per_window.is_power_of_two() or @slices_per_window > 64 { fail :slices_per_window }
  if not @min_slice.is_power_of_two() or @min_slice > max_offset / @slices_per_window {
    fail :min_slice
  }

  // Otherwise a block's padding could need a slice of its own.
  if not @grain.is_power_of_two() or @grain > @min_slice { fail :grain }

  // No window could cover part of a slice without reaching outside the heap.
  if not 0 <= @heap_start <= max_offset or @heap_start % @min_slice != 0 { fail :heap_start }
  if not 0 < @heap_size <= max_offset - @heap_start or @heap_size % @min_slice != 0 {
    fail :heap_size
  }

  if @headroom is some(bytes) and not 0 <= bytes <= @heap_size { fail :headroom }
}

pub fn Setup.heap_end(self) -> Int { @heap_start + @heap_size }

// Returns the shortest window that contains a span, with every slice off.
internal fn Setup.shortest_window(self, span: Span, kind: Kind) -> Window {
  claim if @is_valid() { @can_load(result) and result.kind == kind }

  count_order = ceil_log2(@slices_per_window)
  order = max((span.start ^ (span.end - 1)).bit_width(), ceil_log2(@min_slice) + count_order)
  Window.around(span.start, order, order - count_order, kind)
}
