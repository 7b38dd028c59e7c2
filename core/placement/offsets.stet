// Picks the few offsets in a stretch where a block could be cheapest.
part of placement

// An inner offset is at neither end of what a window could cover, so a block there would split that
// in two. One that's in both lists counts as outer, whichever it was added to first.
type Offsets { outer: List<Int> = [], inner: List<Int> = [] }

spec fn Offsets.are_aligned(self, request: Request) -> Bool {
  (every offset in @outer { is_aligned(offset, request.alignment) })
    and every offset in @inner { is_aligned(offset, request.alignment) }
}

fn Offsets.clear(edit self) {
  @outer.clear()
  @inner.clear()
}

// Adds the offsets that put the block at either end of what a window could cover. If the windows
// could cover it anywhere in the stretch, the lowest such place is among these.
fn Offsets.add_edges(edit self, usable: Span, request: Request) {
  proved require request.alignment.is_power_of_two(), @are_aligned(request)
  claim @are_aligned(request)

  if usable.is_empty() { return }
  _ = @outer.push_unique(align_up(usable.start, request.alignment))
  _ = @outer.push_unique(align_down(usable.end - request.size, request.alignment))
}

// Adds the first offset in each of a window's slices that starts inside the stretch. Moving a block
// down within its first slice never costs more, so the cheapest place is among these and the edges.
fn Offsets.add_slice_starts(edit self, window: Window, stretch: Span, request: Request) {
  proved require request.alignment.is_power_of_two(), @are_aligned(request)
  claim @are_aligned(request)

  starts = Span { start: stretch.start + 1, end: stretch.end - request.size + 1 }
  inside = starts.overlap(window.span())
  var start = align_up(inside.start, window.slice_length())
  while start < inside.end {
    _ = @inner.push_unique(align_up(start, request.alignment))
    start += window.slice_length()
  }
}

// Adds the stretch's first multiple of each power of two, where a new window or slice could start.
fn Offsets.add_boundaries(edit self, stretch: Span, request: Request) {
  proved require request.alignment.is_power_of_two(), @are_aligned(request)
  claim @are_aligned(request)

  var offset = align_up(stretch.start, request.alignment)
  while offset + request.size <= stretch.end {
    invariant @are_aligned(request) and is_aligned(offset, request.alignment)

    _ = @outer.push_unique(offset)
    if offset == 0 { break }
    offset = next_boundary(offset)
  }
}
