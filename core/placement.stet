// Chooses where a block goes when no slice that's already on has room for it, and how to cover the
// bytes that a block grows into. It changes nothing.
part crowds

import ./align { align_down, align_up, is_aligned, next_boundary }
import ./audiences { Audience, nobody }
import ./census { shape_of }
import ./free_lists { FreeList, least_size_in }
import ./pricing { Price }
import ./protection { Change, Protection, Side }
import ./role { Role, kind_of, task_of }
import ./segment { Segment, SegmentId }
import ./setup { Setup }
import ./space { Space }
import ./span { Span }
import ./window { Window }

// The roles are in ascending order, with one for each of the block's tasks. The size is a multiple
// of the grain, and so is the alignment.
pub data Request { roles: [Role], size: Int, alignment: Int }

// Whether a block has the size and the alignment that were asked for.
pub spec fn Request.is_met_by(self, block: Span) -> Bool {
  block.end - block.start == @size and is_aligned(block.start, @alignment)
}

pub type NoPlace = out_of_memory | cannot_cover

// Where the block goes, and the windows that each of the request's roles needs for it.
pub data Plan { block: Span, windows: List<List<Window>> }

// Whether the controller could load each role's windows, beside its task's of the other kind.
pub spec fn Plan.is_loadable(self, setup: Setup, protections: [Protection], roles: [Role]) -> Bool {
  @windows.size == roles.size and every index, role in roles {
    0 <= task_of(role) < protections.size
      and side_for(protections, role).can_load_all(setup, @windows[index])
  }
}

// The side of a task that's to be given the block, and what the current search may do for it. It
// has a price only if it may spend a window.
type Holder { side: Side, widenings: List<Change>, price: Price? }

// Whether the controller could load the task's windows after any change that it's allowed.
spec fn Holder.is_loadable(self, setup: Setup) -> Bool {
  @side.can_load_all(setup, @side.windows)
    and (@price is none or @side.windows_used() < setup.windows_per_task)
    and every widening in @widenings { widening.is_loadable(setup, @side) }
}

// A way for a task to reach a block, which has no change if enabling slices will do. Its cost is
// the bytes that it brings into reach, plus the price of any window that it spends.
data Offer { change: Change?, cost: Int }

// A stretch is a run of free bytes that no role outside the request can reach.
// An inner place is at neither end of what a window could cover, so it would split that in two.
data Candidate { block: Span, stretch: Span, cost: i128, is_inner: Bool }

// The least is the best.
fn Candidate.rank(self) -> (i128, Bool, Int, Int) {
  (@cost, @is_inner, @stretch.size(), @block.start)
}

fn Candidate.beats(self, other: Candidate?) -> Bool {
  other is not some(rival) or @rank() < rival.rank()
}

// A bound isn't a real place. No place in the stretch that costs this much or more can beat it.
fn Candidate.bound(stretch: Span, cost: i128) -> Candidate {
  Candidate { block: stretch, stretch, cost, is_inner: false }
}

// The stretches that have room for a block, and the crowds that have more of them, which are too
// many to list.
data Places { stretches: List<Span>, crowds: List<Audience> }

// The protections are those of all the tasks, by number.
pub fn plan(setup: Setup, space: Space, protections: [Protection], request: Request) -> Plan {
  proved require setup.is_valid(), every each in protections { setup.can_load_all(each.windows) }
  proved require request.alignment.is_power_of_two()
  claim if succeeds { request.is_met_by(result.block) }
  claim if succeeds { result.is_loadable(setup, protections, request.roles) }

  places = places_for(space, protections, request)
  if places.stretches.is_empty() and places.crowds.is_empty() { fail NoPlace.out_of_memory }

  var holders = List<Holder>()
  for role in request.roles {
    holders.push(Holder { side: side_for(protections, role), widenings: [], price: none })
  }

  chosen = choose(setup, space, edit holders, request, places) else fail NoPlace.cannot_cover
  Plan {
    block: chosen.block,
    windows: holders.map(holder => holder.windows_for(setup, space, chosen)),
  }
}

// Plans for a block that can only go in one place, as the bytes that another grows by do. With no
// places to compare, each task just takes its own best offer.
pub fn plan_at(
  setup: Setup,
  space: Space,
  protections: [Protection],
  roles: [Role],
  block: Span,
) -> Plan {
  proved require setup.is_valid(), every each in protections { setup.can_load_all(each.windows) }
  claim if succeeds { result.is_loadable(setup, protections, roles) }

  gap = space.gap_at(block.start) else fail NoPlace.out_of_memory
  if not space.audiences.is_within(space.segments[gap].audience, roles) {
    fail NoPlace.out_of_memory
  }

  stretch = stretch_around(space, gap, roles)
  if not stretch.contains(block) { fail NoPlace.out_of_memory }

  var windows = List<List<Window>>()
  for role in roles {
    side = side_for(protections, role)
    clearing = side.clearing_around(space, stretch)
    var holder = Holder { side, widenings: [], price: none }
    if not side.beyond_windows(block, clearing).is_empty() {
      holder.widenings = side.widenings(space, setup)
      holder.price = Price.of(setup, side.windows_used(), side.reach.size())
    }

    offer = holder.best_offer(setup, block, stretch, clearing) else fail NoPlace.cannot_cover
    windows.push(holder.windows_after(offer, block, clearing))
  }

  Plan { block, windows }
}

pub fn side_for(protections: [Protection], role: Role) -> Side {
  protections[task_of(role)].side(kind_of(role))
}

// Searches with the windows as they are, then with widened ones too, and then with new ones too.
fn choose(
  setup: Setup,
  space: Space,
  edit holders: [Holder],
  request: Request,
  places: Places,
) -> Candidate? {
  proved require every holder in holders { holder.is_loadable(setup) }
  proved require request.alignment.is_power_of_two()
  claim every holder in holders { holder.is_loadable(setup) }
  claim if result is some(chosen) { request.is_met_by(chosen.block) }

  if search_all(setup, space, holders, request, places, none) is some(enabled) { return enabled }

  for edit holder in holders { holder.widenings = holder.side.widenings(space, setup) }
  can_widen = holders.any(holder => not holder.widenings.is_empty())
  widened = if can_widen { search_all(setup, space, holders, request, places, none) } else { none }

  var could_spending_win = false
  for edit holder in holders {
    holder.price = Price.of(setup, holder.side.windows_used(), holder.side.reach.size())
    if holder.price is some(price) and (widened is not some(rival) or price.least < rival.cost) {
      could_spending_win = true
    }
  }

  if not could_spending_win { return widened }

  // Spending makes no place dearer, so the best so far still stands, and rules out most stretches.
  search_all(setup, space, holders, request, places, widened)
}

// Returns the places that have room for the block, apart from those that are wholly in reach of all
// its roles already. It never looks at the many gaps that are too short and stand alone.
fn places_for(space: Space, protections: [Protection], request: Request) -> Places {
  var stretches = List<Span>()

  // Wherever two gaps of a stretch meet, the reach of one of its roles starts or ends.
  for role in request.roles {
    for reached in side_for(protections, role).reach.spans {
      for edge in [reached.start, reached.end] {
        gap = space.gap_at(edge) else continue
        if not space.audiences.is_within(space.segments[gap].audience, request.roles) { continue }
        stretch = stretch_around(space, gap, request.roles)
        if stretch.start < edge and request.fits_in(stretch) { _ = stretches.push_unique(stretch) }
      }
    }
  }

  // Every other stretch is a single gap.
  var crowds = List<Audience>()
  space.audiences.each_smaller(request.roles, smaller => {
    if is_crowd(space, smaller, request) {
      if has_room(space, smaller, request) { crowds.push(smaller) }
      return
    }

    space.lists_of(smaller).each_list(request.size, list => {
      list.each_gap(space.segments, gap => {
        if request.fits_alone_in(space, gap) { stretches.push(space.segments[gap].span) }
        true
      })

      true
    })
  })

  Places { stretches, crowds }
}

fn stretch_around(space: Space, gap: SegmentId, roles: [Role]) -> Span {
  space.free_run(gap, audience => space.audiences.is_within(audience, roles))
}

spec fn Request.allows_all(self, offsets: [Int]) -> Bool {
  every offset in offsets { is_aligned(offset, @alignment) }
}

fn Request.fits_in(self, span: Span) -> Bool { span.has_room(@size, @alignment) }

// Whether a gap has room for the block, and is a whole stretch.
fn Request.fits_alone_in(self, space: Space, gap: SegmentId) -> Bool {
  span = space.segments[gap].span
  @fits_in(span) and stretch_around(space, gap, @roles) == span
}

// Returns what a search of every stretch would, but looks at few of the crowds' gaps.
fn search_all(
  setup: Setup,
  space: Space,
  holders: [Holder],
  request: Request,
  places: Places,
  rival: Candidate?,
) -> Candidate? {
  proved require request.alignment.is_power_of_two()
  proved require rival is not some(leader) or request.is_met_by(leader.block)
  claim if result is some(chosen) { request.is_met_by(chosen.block) }

  if places.crowds.is_empty() {
    return search(setup, space, holders, request, places.stretches, rival)
  }

  var stretches = copy places.stretches
  for crowd in places.crowds {
    add_gaps_in_slices(edit stretches, space, holders, request, crowd)
  }

  var best = search(setup, space, holders, request, stretches, rival)
  for crowd in places.crowds {
    gap = better_gap(setup, space, holders, request, crowd, stretches, best) else continue
    best = search(setup, space, holders, request, [gap], best)
  }

  best
}

// Returns the best place in these stretches, or the rival if none beats it.
fn search(
  setup: Setup,
  space: Space,
  holders: [Holder],
  request: Request,
  stretches: [Span],
  rival: Candidate?,
) -> Candidate? {
  proved require request.alignment.is_power_of_two()
  proved require rival is not some(leader) or request.is_met_by(leader.block)
  claim if result is some(chosen) { request.is_met_by(chosen.block) }

  var best = rival, offsets = List<Int>(), clearings = List<Span>()
  for stretch in stretches {
    invariant if best is some(leader) { request.is_met_by(leader.block) }

    least = least_cost(setup, holders, request, stretch) else continue
    if not Candidate.bound(stretch, least).beats(best) { continue }

    offsets.clear()
    clearings.clear()
    for holder in holders {
      clearing = holder.side.clearing_around(space, stretch)
      clearings.push(clearing)
      holder.each_window(window => {
        add_edges(edit offsets, window.whole_slices_in(clearing).overlap(stretch), request)
      })
    }

    if holders.any(holder => holder.price is not none) {
      add_boundaries(edit offsets, stretch, request)
    }

    first_inner = offsets.size
    add_slice_starts(edit offsets, holders, stretch, request)

    for index, offset in offsets {
      block = Span { start: offset, end: offset + request.size }
      if not stretch.contains(block) { continue }
      cost = total_cost(setup, holders, block, stretch, clearings, best?.cost) else continue
      candidate = Candidate { block, stretch, cost, is_inner: index >= first_inner }
      if candidate.beats(best) { best = candidate }
    }
  }

  best
}

// Returns none if some holder has no way to reach the block, or as soon as it's over the limit.
fn total_cost(
  setup: Setup,
  holders: [Holder],
  block: Span,
  stretch: Span,
  clearings: [Span],
  limit: i128?,
) -> i128? {
  var total: i128 = 0
  for index, holder in holders {
    total += (try holder.best_offer(setup, block, stretch, clearings[index])).cost
    if limit is some(most) and total > most { return none }
  }

  total
}

// Adds the offsets that put the block at either end of what a window could cover. If the windows
// could cover it anywhere in the stretch, the lowest such place is among these.
fn add_edges(edit offsets: List<Int>, usable: Span, request: Request) {
  proved require request.alignment.is_power_of_two(), request.allows_all(offsets)
  claim request.allows_all(offsets)

  if usable.is_empty() { return }
  _ = offsets.push_unique(align_up(usable.start, request.alignment))
  _ = offsets.push_unique(align_down(usable.end - request.size, request.alignment))
}

// Adds the first offset in each slice that starts inside the stretch. Moving a block down within
// its first slice never costs more, so the cheapest place is among these and the edges.
fn add_slice_starts(edit offsets: List<Int>, holders: [Holder], stretch: Span, request: Request) {
  proved require request.alignment.is_power_of_two(), request.allows_all(offsets)
  claim request.allows_all(offsets)

  starts = Span { start: stretch.start + 1, end: stretch.end - request.size + 1 }
  for holder in holders {
    holder.each_window(window => {
      inside = starts.overlap(window.span())
      var start = align_up(inside.start, window.slice_length())
      while start < inside.end {
        _ = offsets.push_unique(align_up(start, request.alignment))
        start += window.slice_length()
      }
    })
  }
}

// Adds the stretch's first multiple of each power of two, where a new window or slice could start.
fn add_boundaries(edit offsets: List<Int>, stretch: Span, request: Request) {
  proved require request.alignment.is_power_of_two(), request.allows_all(offsets)
  claim request.allows_all(offsets)

  var offset = align_up(stretch.start, request.alignment)
  while offset + request.size <= stretch.end {
    invariant request.allows_all(offsets) and is_aligned(offset, request.alignment)

    _ = offsets.push_unique(offset)
    if offset == 0 { break }
    offset = next_boundary(offset)
  }
}

// Visits the task's windows, and each that one of them may be widened to.
fn Holder.each_window(self, visit: fn(Window)) {
  for window in @side.windows { visit(window) }
  for widening in @widenings { visit(widening.window) }
}

// A quick test that rules out most stretches. A holder that has no window on one has to spend a
// window, and this returns none if it may not.
fn least_cost(setup: Setup, holders: [Holder], request: Request, stretch: Span) -> i128? {
  var total: i128 = 0
  for holder in holders {
    if holder.has_window_on(stretch) { continue }
    total += (try holder.price).least_in(stretch) + align_up(request.size, setup.min_slice)
  }

  total
}

fn Holder.has_window_on(self, stretch: Span) -> Bool {
  @side.windows.any(window => window.span().meets(stretch))
    or @widenings.any(widening => widening.window.span().meets(stretch))
}

// A widened or new window only has to cover the part of the block that the task's windows can't.
fn Holder.best_offer(self, setup: Setup, block: Span, stretch: Span, clearing: Span) -> Offer? {
  claim if setup.is_valid() and @is_loadable(setup) and result?.change is some(change) {
    change.is_loadable(setup, @side)
  }

  rest = @side.beyond_windows(block, clearing)
  if rest.is_empty() {
    cost = @side.cost_of(none, block, clearing) else panic("the windows cover the block")
    return Offer { change: none, cost }
  }

  var best: Offer? = none
  for change in @widenings {
    if best is some(other) and other.cost <= change.cost { continue }
    if not can_cover(change.window, rest, clearing) { continue }
    cost = @side.cost_of(change, block, clearing) else continue
    if best is not some(other) or cost < other.cost { best = Offer { change, cost } }
  }

  price = @price else return best
  spent = @new_window_offer(setup, block, rest, clearing) else return best
  cost = spent.cost + price.at(rest.start, stretch)
  if best is some(other) and other.cost <= cost { best } else { Offer { ..spent, cost } }
}

// Returns the cheapest new window for the rest of a block, before its price. That's the shortest,
// unless a longer one saves enabling a long slice of another window.
fn Holder.new_window_offer(self, setup: Setup, block: Span, rest: Span, clearing: Span) -> Offer? {
  claim if setup.is_valid() and result?.change is some(change) {
    change.index == @side.windows.size and @side.can_load(setup, change.window)
  }

  var best: Offer? = none, window = setup.shortest_window(rest, @side.kind)
  while can_cover(window, rest, clearing) {
    invariant if setup.is_valid() { @side.can_load(setup, window) }
    invariant if setup.is_valid() and best?.change is some(made) {
      made.index == @side.windows.size and @side.can_load(setup, made.window)
    }

    change = Change { index: @side.windows.size, window, cost: 0 }
    cost = @side.cost_of(change, block, clearing) else panic("this window covers the rest")
    if best is not some(other) or cost < other.cost { best = Offer { change, cost } }
    if window.span().contains(block) { break }
    window = window.doubled()
  }

  best
}

fn can_cover(window: Window, span: Span, clearing: Span) -> Bool {
  window.whole_slices_in(clearing).contains(span)
}

// Returns the side's windows as they will be once they reach the block.
fn Holder.windows_for(self, setup: Setup, space: Space, chosen: Candidate) -> List<Window> {
  claim if setup.is_valid() and @is_loadable(setup) { @side.can_load_all(setup, result) }

  (block, clearing) = (chosen.block, @side.clearing_around(space, chosen.stretch))
  offer =
    @best_offer(setup, block, chosen.stretch, clearing) else panic("the search found an offer here")
  @windows_after(offer, block, clearing)
}

fn Holder.windows_after(self, offer: Offer, block: Span, clearing: Span) -> List<Window> {
  claim every setup: Setup {
    if @is_loadable(setup)
        and (offer.change is not some(change) or change.is_loadable(setup, @side)) {
      @side.can_load_all(setup, result)
    }
  }

  var windows = copy @side.windows
  if offer.change is some(change) {
    if change.index == windows.size {
      windows.push(change.window)
    } else {
      windows[change.index] = change.window
    }
  }

  _ = @side.slices_for(offer.change, block, clearing, (index, slice) => {
    windows[index].cover(slice)
  })

  windows
}
