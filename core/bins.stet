// The heads of free lists, with a list for each class of sizes and a bitmap of those in use. A long
// list also has a census.
import ./census { Census }
import ./span { Span }

// Sizes below 16 have a class each, and from there on every doubling is split into eight.
pub fn class_of(size: Int) -> Int {
  shift = max(size.bit_width() - 4, 0)
  shift * 8 + (size >> shift)
}

pub fn least_size_in(class: Int) -> Int {
  shift = max(class / 8 - 1, 0)
  (class - shift * 8) << shift
}

// The head of a list that has nothing in it.
pub const no_head: u32 = 0

// A list's newest gaps, which are at its head, aren't counted. The rest are in its census.
pub type Bin {
  head: u32 = no_head,
  pub readonly uncounted: u32 = 0,
  pub readonly census: Box<Census>? = none,
}

pub fn Bin.length(self) -> Int { Int(@uncounted) + (@census?.size else 0) }

pub fn Bin.note_added(edit self) { @uncounted += 1 }

pub fn Bin.note_removed(edit self, gap: Span, was_counted: Bool) {
  if not was_counted {
    @uncounted -= 1
    return
  }

  edit census = @census else panic("a gap that's counted is in a census")
  census.remove(gap)
  if census.size == 0 { @census = none }
}

// Most gaps are soon used or merged, so counting each at once would only slow ordinary traffic. A
// list that's known to be long has smaller batches, whose gaps are still in the cache.
pub fn Bin.is_due_a_count(self) -> Bool {
  @uncounted > if @census is none { 256 } else { 32 }
}

pub fn Bin.count(edit self, gap: Span) {
  if @census is none { @census = Box.of(Census.new()) }
  if edit @census is some(census) { census.add(gap) }
  @uncounted -= 1
}

// The bitmap has room for the class of any Size.
pub type Bins { pub lists: List<Bin> = [], in_use: [u64; 7] = [0; 7] }

pub fn Bins.new() -> Bins { Bins {} }

pub fn Bins.head(self, class: Int) -> u32 {
  if class < @lists.size { @lists[class].head } else { no_head }
}

pub inline fn Bins.set_head(edit self, class: Int, head: u32) {
  if class >= @lists.size { @lists.grow_to(class + 1, Bin {}) }
  @lists[class].head = head
  bit = u64(1) << (class & 63)
  if head == no_head { @in_use[class >> 6] &= ~bit } else { @in_use[class >> 6] |= bit }
}

// Returns the first class from this one on whose list isn't empty.
pub fn Bins.next_in_use(self, from: Int) -> Int? {
  var wanted = u64.max_value() <<% (from & 63)
  for word in (from >> 6)..@in_use.size {
    found = @in_use[word] & wanted
    if found != 0 { return word * 64 + found.trailing_zeros() }
    wanted = u64.max_value()
  }

  none
}
