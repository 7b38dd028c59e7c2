// Finds the few gaps of a crowd that are worth searching. A crowd is an audience that has some of a
// request's roles, and many gaps. The request's other roles are its newcomers.
//
// A newcomer can reach one of those gaps in two ways. It may have a slice that meets the gap, in a
// window as it is or widened, but it has only so many slices. Otherwise it has to spend a window,
// and the gap's shape tells the least that this could cost.
part of placement

// Up to this many gaps, it's quicker to search them all.
const few_gaps = 16

// The gaps that nobody reaches lie between slices, so they don't grow in number as blocks are
// freed.
fn is_crowd(space: Space, audience: Audience, request: Request) -> Bool {
  if audience == nobody { return false }

  var count = 0
  space.lists_of(audience).each_list(request.size, list => {
    count += list.length()
    count <= few_gaps
  })

  count > few_gaps
}

fn has_room(space: Space, crowd: Audience, request: Request) -> Bool {
  var is_found = false
  space.lists_of(crowd).each_list(request.size, list => {
    is_found = list.has_room(space.segments, request.size, request.alignment)
    not is_found
  })

  is_found
}

// Finds what trying every gap of these crowds would.
fn Search.try_crowds(edit self, crowds: [Audience]) {
  var in_slices = List<Span>()
  for crowd in crowds { @add_gaps_in_slices(edit in_slices, crowd) }
  for gap in in_slices { @try_stretch(gap) }
  for crowd in crowds { @try_spending_in(crowd, in_slices) }
}

// Adds each of a crowd's gaps where a newcomer might not have to spend a window.
fn Search.add_gaps_in_slices(self, edit gaps: List<Span>, crowd: Audience) {
  roles = @space.audiences.roles(crowd)
  member = @request.roles.find(roles[0]) else panic("a crowd's roles are among the request's")
  for index, holder in @holders {
    if roles.has(@request.roles[index]) { continue }

    // A slice that has an outsider's block is of no use, so this stops at the first block.
    holder.each_unreached_part(@holders[member].side.reach.spans, part => {
      var at = part.start
      while at < part.end and @space.gap_at(at) is some(gap) {
        Segment { span, audience, .. } = @space.segments[gap]
        if audience == crowd and @request.fits_alone_in(@space, gap) { _ = gaps.push_unique(span) }
        at = span.end
      }
    })
  }
}

// Visits the parts of these spans that the task can't reach, cut to each slice that it has or could
// have by widening.
fn Holder.each_unreached_part(self, spans: [Span], visit: fn(Span)) {
  for span in spans {
    @side.reach.each_missing(span, missing => @each_window(window => {
      var rest = missing.overlap(window.span())
      while not rest.is_empty() {
        part = rest.overlap(window.slice_span(window.slice_at(rest.start)))
        visit(part)
        rest.start = part.end
      }
    }))
  }
}

// What it takes for each of a crowd's newcomers to spend a window. Whatever its slices are, it
// gains the block rounded out to the shortest, and those bytes have to be in the gap.
type Outlay { prices: List<Price>, size: Int, alignment: Int }

// Returns none if some newcomer may not spend one.
fn Search.outlay_for(self, crowd: Audience) -> Outlay? {
  roles = @space.audiences.roles(crowd)
  var prices = List<Price>()
  for index, holder in @holders {
    if not roles.has(@request.roles[index]) { prices.push(try holder.price) }
  }

  Outlay { prices, size: @least_gain, alignment: max(@request.alignment, @setup.min_slice) }
}

// Returns the best rank that a place in this gap could have.
fn Outlay.bound(self, gap: Span) -> Rank {
  var cost: i128 = 0
  for price in @prices { cost += @size + price.least_in(gap) }
  Rank.bound(gap, cost)
}

// No gap in a class is shorter or lower than this one, or has more room to grow.
fn Outlay.bound_by_class(self, class: Int) -> Rank {
  @bound(Span { start: 0, end: least_size_in(class) })
}

// Returns none if no gap in the list has room.
fn Outlay.bound_by_shapes(self, space: Space, list: FreeList) -> Rank? {
  var least: Rank? = none
  list.each_sample(space.segments, sample => {
    if @fits_in(sample) {
      bound = @bound(sample)
      if least is not some(other) or bound < other { least = bound }
    }

    true
  })

  least
}

fn Outlay.fits_in(self, gap: Span) -> Bool { gap.has_room(@size, @alignment) }

// Where each shape of gap has been tried lowest. What's around a gap can only make it cheaper to
// spend windows on, so an enclosed one can't beat a lower one of its shape.
type Tried { lowest: Map<Span, Int> = Map() }

fn Tried.add(edit self, gap: Span) {
  edit start = @lowest.get_or_insert(shape_of(gap), gap.start)
  start = min(start, gap.start)
}

fn Tried.rules_out(self, space: Space, gap: SegmentId) -> Bool {
  span = space.segments[gap].span
  @lowest.get(shape_of(span)) is some(start) and start < span.start and space.is_enclosed(gap)
}

// Tries a crowd's other gaps, where each newcomer has to spend a window. Those in slices are left
// out: they've been tried, and what they cost says nothing about the rest of their shape.
fn Search.try_spending_in(edit self, crowd: Audience, in_slices: [Span]) {
  outlay = @outlay_for(crowd) else return
  lists = @space.lists_of(crowd)
  var classes = List<Int>()
  lists.each_class(outlay.size, class => {
    if outlay.bound_by_class(class).beats(@best) { classes.push(class) }
    true
  })

  classes.sort_by(class => outlay.bound_by_class(class))
  for class in classes {
    if not outlay.bound_by_class(class).beats(@best) { break }
    @try_list(lists.of_class(class), outlay, in_slices)
  }
}

// Sweeps a list from its likeliest gap, until no other could beat the best place.
fn Search.try_list(edit self, list: FreeList, outlay: Outlay, in_slices: [Span]) {
  bound = outlay.bound_by_shapes(@space, list) else return
  if not bound.beats(@best) { return }

  var tried = Tried {}
  list.sweep(@space.segments, @space.segment_at(bound.start), stop => {
    span = @space.segments[stop.gap].span
    is_worth_trying = outlay.fits_in(span)
      and outlay.bound(span).beats(@best)
      and not tried.rules_out(@space, stop.gap)
      and @request.fits_alone_in(@space, stop.gap)
      and not in_slices.has(span)
    if is_worth_trying {
      tried.add(span)
      @try_stretch(span)
    }

    // The gaps that are as cheap and as short as the bound all start at or above it. So any of
    // those that's still to come starts at `swept_to` or above, and the rest rank worse anyway.
    Rank { ..bound, start: stop.swept_to }.beats(@best)
  })
}
