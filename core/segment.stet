// One link in the chain that space.stet keeps, which is a live block or a free gap.
import ./audiences { Audience }
import ./span { Span }

// A segment's index in the space's list of them.
pub type SegmentId = u32

// This segment closes the chain into a ring, and ends each free list. It counts as a block, so
// nothing merges with it.
pub const outside: SegmentId = 0

// A gap's serial. Each block has a larger one, which no other block ever has.
pub const no_block = 0

pub data Segment {
  span: Span,
  audience: Audience,
  serial: Int,
  before: SegmentId,
  after: SegmentId,
  // A gap is also in a free list, and only free_lists.stet uses these.
  previous_in_list: SegmentId = outside,
  next_in_list: SegmentId = outside,
  is_counted: Bool = false,  // Whether it's in that list's census.
}

pub fn Segment.is_gap(self) -> Bool { @serial == no_block }
