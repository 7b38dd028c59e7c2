// Counts gaps by their shapes, so that a request can tell what a long free list has to offer
// without walking it. However many gaps there are, short ones come in only so many shapes.
import ./span { Span }

// None of a shape's gaps starts below `lowest`, though the one that started there may have gone.
data Tally { count: Int, lowest: Int }

pub type Census { tallies: Map<Span, Tally> = Map(), pub readonly size: Int = 0 }

pub fn Census.new() -> Census { Census {} }

pub fn Census.add(edit self, gap: Span) {
  edit tally = @tallies.get_or_insert(shape_of(gap), Tally { count: 0, lowest: gap.start })
  tally.count += 1
  tally.lowest = min(tally.lowest, gap.start)
  @size += 1
}

pub fn Census.remove(edit self, gap: Span) {
  shape = shape_of(gap)
  edit tally = @tallies.get(shape) else panic("the gap was counted")
  tally.count -= 1
  if tally.count == 0 { @tallies.swap_remove(shape) }
  @size -= 1
}

// Visits a sample of each shape, until `visit` returns false. No gap is lower than its sample.
pub fn Census.each_sample(self, visit: fn(Span) -> Bool) {
  for shape, tally in @tallies {
    if not visit(Span { start: tally.lowest, end: tally.lowest + shape.size() }) { return }
  }
}

// Moves a gap as low as it can go with each of its offsets just as aligned as it was. So gaps of
// one shape have room for the same blocks.
pub fn shape_of(gap: Span) -> Span {
  if gap.start == 0 { return gap }
  start = gap.start & (least_power_missed(gap) - 1)
  Span { start, end: start + gap.size() }
}

// Returns the least power of two that has no multiple in a gap, which mustn't start at 0. Moving
// the gap by a multiple of that leaves each of its offsets just as aligned as it was.
//
// Counting from the offset before the gap to its last one changes bit n or a higher one just when
// the count comes to a multiple of 1 << n. So the answer is one bit above the highest that differs.
fn least_power_missed(gap: Span) -> Int { 1 << ((gap.start - 1) ^ (gap.end - 1)).bit_width() }
