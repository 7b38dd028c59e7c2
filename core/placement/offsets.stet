// Picks the few offsets in a stretch where a block could be cheapest.
part of placement

// Adds the offsets that put the block at either end of what a window could cover. If the windows
// could cover it anywhere in the stretch, the lowest such place is among these.
fn add_edges(edit offsets: List<Int>, usable: Span, request: Request) {
  proved require request.alignment.is_power_of_two(), request.allows_all(offsets)
  claim request.allows_all(offsets)

  if usable.is_empty() { return }
  _ = offsets.push_unique(align_up(usable.start, request.alignment))
  _ = offsets.push_unique(align_down(usable.end - request.size, request.alignment))
}

// Adds the first offset in each slice that starts inside the stretch. Moving a block down within
// its first slice never costs more, so the cheapest place is among these and the edges.
fn add_slice_starts(edit offsets: List<Int>, holders: [Holder], stretch: Span, request: Request) {
  proved require request.alignment.is_power_of_two(), request.allows_all(offsets)
  claim request.allows_all(offsets)

  starts = Span { start: stretch.start + 1, end: stretch.end - request.size + 1 }
  for holder in holders {
    holder.each_window(window => {
      inside = starts.overlap(window.span())
      var start = align_up(inside.start, window.slice_length())
      while start < inside.end {
        _ = offsets.push_unique(align_up(start, request.alignment))
        start += window.slice_length()
      }
    })
  }
}

// Adds the stretch's first multiple of each power of two, where a new window or slice could start.
fn add_boundaries(edit offsets: List<Int>, stretch: Span, request: Request) {
  proved require request.alignment.is_power_of_two(), request.allows_all(offsets)
  claim request.allows_all(offsets)

  var offset = align_up(stretch.start, request.alignment)
  while offset + request.size <= stretch.end {
    invariant request.allows_all(offsets) and is_aligned(offset, request.alignment)

    _ = offsets.push_unique(offset)
    if offset == 0 { break }
    offset = next_boundary(offset)
  }
}

spec fn Request.allows_all(self, offsets: [Int]) -> Bool {
  every offset in offsets { is_aligned(offset, @alignment) }
}
