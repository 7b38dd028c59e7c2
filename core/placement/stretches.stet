// Finds where a block may go. A stretch is a whole run of free bytes that no role outside the
// request can reach. It's one gap, or several in a row.
part of placement

// The stretches that have room for a block, and the crowds that have more of them, which are too
// many to list.
data Stretches { listed: List<Span>, crowds: List<Audience> }

fn Stretches.is_empty(self) -> Bool { @listed.is_empty() and @crowds.is_empty() }

// Leaves out the stretches that are wholly in reach of all the request's roles already. It never
// looks at the many gaps that are too short and stand alone.
fn stretches_for(space: Space, protections: [Protection], request: Request) -> Stretches {
  var listed = List<Span>()

  // Wherever two gaps of a stretch meet, the reach of one of its roles starts or ends.
  for role in request.roles {
    for reached in side_for(protections, role).reach.spans {
      for edge in [reached.start, reached.end] {
        gap = space.gap_at(edge) else continue
        if not space.audiences.is_within(space.segments[gap].audience, request.roles) { continue }
        stretch = stretch_around(space, gap, request.roles)
        if stretch.start < edge and request.fits_in(stretch) { _ = listed.push_unique(stretch) }
      }
    }
  }

  // Every other stretch is a single gap.
  var crowds = List<Audience>()
  space.audiences.each_smaller(request.roles, smaller => {
    if is_crowd(space, smaller, request) {
      if has_room(space, smaller, request) { crowds.push(smaller) }
      return
    }

    space.lists_of(smaller).each_list(request.size, list => {
      list.each_gap(space.segments, gap => {
        if request.fits_alone_in(space, gap) { listed.push(space.segments[gap].span) }
        true
      })

      true
    })
  })

  Stretches { listed, crowds }
}

fn stretch_around(space: Space, gap: SegmentId, roles: [Role]) -> Span {
  space.free_run(gap, audience => space.audiences.is_within(audience, roles))
}

fn Request.fits_in(self, span: Span) -> Bool { span.has_room(@size, @alignment) }

// Whether a gap has room for the block, and is a whole stretch.
fn Request.fits_alone_in(self, space: Space, gap: SegmentId) -> Bool {
  span = space.segments[gap].span
  @fits_in(span) and stretch_around(space, gap, @roles) == span
}
