// The heads of free lists, with a list for each class of sizes and a bitmap of those in use.

// Sizes below 16 have a class each, and from there on every doubling is split into eight.
pub fn class_of(size: Int) -> Int {
  shift = max(size.bit_width() - 4, 0)
  shift * 8 + (size >> shift)
}

// The head of a list that has nothing in it.
pub const no_head: u32 = 0

// The bitmap has room for the class of any Size.
pub type Bins { heads: List<u32> = [], in_use: [u64; 7] = [0; 7] }

pub fn Bins.new() -> Bins { Bins {} }

pub fn Bins.head(self, class: Int) -> u32 {
  if class < @heads.size { @heads[class] } else { no_head }
}

pub fn Bins.set_head(edit self, class: Int, head: u32) {
  if class >= @heads.size { @heads.grow_to(class + 1, no_head) }
  @heads[class] = head
  bit = u64(1) << (class & 63)
  if head == no_head { @in_use[class >> 6] &= ~bit } else { @in_use[class >> 6] |= bit }
}

// Returns the first class from this one on whose list isn't empty.
pub fn Bins.next_in_use(self, from: Int) -> Int? {
  var wanted = u64.max_value() <<% (from & 63)
  for word in (from >> 6)..@in_use.size {
    found = @in_use[word] & wanted
    if found != 0 { return word * 64 + found.trailing_zeros() }
    wanted = u64.max_value()
  }

  none
}
