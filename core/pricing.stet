// What it costs to spend a window, in bytes, so that it can be weighed against widening one.
//
// Counting only the bytes that a window wastes today packs windows so closely that none can be
// widened later, and tasks are then refused in a nearly empty heap. So a window also has a price,
// and costs more in a place where it has little room to grow. The ratios here come from bench/.
import ./setup { Setup }
import ./span { Span }

pub type Price { pub readonly least: Int, wanted_room: Int }

// Prices the next window of a task that reaches this many bytes, or returns none if it has none
// left.
pub fn Price.of(setup: Setup, windows_used: Int, reach_size: Int) -> Price? {
  spare = setup.windows_per_task - windows_used
  if spare == 0 { return none }

  // A task that has outgrown its windows will probably go on growing, and its last has to take all
  // that's left of that.
  headroom = setup.headroom else setup.heap_size / setup.task_count / 2
  room = max(headroom, 8 * reach_size) * if spare == 1 { 4 } else { 1 }
  Price { least: 2 * headroom / spare, wanted_room: min(room, setup.heap_size) }
}

// The price for a block at this offset in a stretch. It rises for each doubling that the window
// would fall short by.
pub fn Price.at(self, offset: Int, stretch: Span) -> Int {
  @with_room(room_to_grow(offset, stretch))
}

// The lowest price at any offset in a stretch.
pub fn Price.least_in(self, stretch: Span) -> Int {
  longest = 1 << (stretch.size().bit_width() - 1)
  @with_room(if stretch.has_room(longest, longest) { longest } else { longest / 2 })
}

fn Price.with_room(self, room: Int) -> Int {
  shortfall = @wanted_room.bit_width() - room.bit_width()
  @least + max(shortfall, 0) * (@wanted_room / 4)
}

// Returns the length of the longest aligned power of two around an offset that's inside the
// stretch.
fn room_to_grow(offset: Int, stretch: Span) -> Int {
  var apart = offset ^ stretch.end
  if stretch.start > 0 { apart = min(apart, offset ^ (stretch.start - 1)) }
  1 << (apart.bit_width() - 1)
}
