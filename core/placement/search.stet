// Compares the places where a block could go, and keeps the best.
part of placement

// Somewhere that the block could go, and what it would cost all of its tasks to reach it there.
// Offsets says which places are inner.
data Place { block: Span, stretch: Span, cost: i128, is_inner: Bool }

// What places are compared by, field by field. The least is the best, and no two places tie.
data Rank { cost: i128, is_inner: Bool, stretch_size: Int, start: Int }

Rank is Ordered

fn Place.rank(self) -> Rank {
  Rank { cost: @cost, is_inner: @is_inner, stretch_size: @stretch.size(), start: @block.start }
}

// Returns the best rank that a place in this stretch could have, if it costs at least this much.
fn Rank.bound(stretch: Span, cost: i128) -> Rank {
  Rank { cost, is_inner: false, stretch_size: stretch.size(), start: stretch.start }
}

fn Rank.beats(self, best: Place?) -> Bool { best is not some(rival) or self < rival.rank() }

// The search for one request's place.
type Search {
  setup: read Setup,
  space: read Space,
  request: read Request,
  holders: List<Holder>,  // One for each of the request's roles.
  least_gain: Int,        // The fewest bytes that a new window for the block brings into reach.
  best: Place? = none,
  // These are for the stretch that's being tried. They're kept so that their memory is reused.
  offsets: Offsets = Offsets {},
  clearings: List<Clearing> = [],  // One for each holder.
}
  claim @request.alignment.is_power_of_two()
  claim every holder in @holders { holder.is_loadable(@setup) }
  claim if @best is some(place) { @request.is_met_by(place.block) }

fn Search.new(setup: Setup, space: Space, protections: [Protection], request: Request) -> Search {
  proved require every each in protections { setup.can_load_all(each.windows) }
  proved require request.alignment.is_power_of_two()

  var holders = List<Holder>()
  for role in request.roles { holders.push(Holder { side: side_for(protections, role) }) }
  Search { setup, space, request, holders, least_gain: align_up(request.size, setup.min_slice) }
}

// Searches with the windows as they are, then with widened ones too, and then with new ones too.
fn Search.choose(edit self, stretches: Stretches) -> Place? {
  claim result == @best

  @try_all(stretches)
  if @best is not none { return @best }

  for edit holder in @holders { holder.widenings = holder.side.widenings(@space, @setup) }
  if @holders.any(holder => not holder.widenings.is_empty()) { @try_all(stretches) }

  var could_spending_win = false
  for edit holder in @holders {
    holder.price = Price.of(@setup, holder.side.windows_used(), holder.side.reach.size())
    if holder.price is some(price) and (@best is not some(best) or price.least < best.cost) {
      could_spending_win = true
    }
  }

  // Spending makes no place dearer, so the best so far still stands, and rules out most stretches.
  if could_spending_win { @try_all(stretches) }
  @best
}

fn Search.try_all(edit self, stretches: Stretches) {
  for stretch in stretches.listed { @try_stretch(stretch) }
  if not stretches.crowds.is_empty() { @try_crowds(stretches.crowds) }
}

// Keeps a stretch's best place, if that's the best so far. With many tasks there are hundreds of
// stretches, and it's inline so that ruling one out takes no call.
inline fn Search.try_stretch(edit self, stretch: Span) {
  least = @least_cost(stretch) else return
  if Rank.bound(stretch, least).beats(@best) { @try_offsets(stretch) }
}

fn Search.try_offsets(edit self, stretch: Span) {
  @offsets.clear()
  @clearings.clear()
  for holder in @holders {
    clearing = holder.side.clearing_around(@space, stretch)
    @clearings.push(clearing)
    holder.each_window(window => {
      if not window.span().meets(stretch) { return }
      @offsets.add_edges(window.whole_slices_in(clearing).overlap(stretch), @request)
      @offsets.add_slice_starts(window, stretch, @request)
    })
  }

  if @holders.any(holder => holder.price is not none) { @offsets.add_boundaries(stretch, @request) }

  for offset in @offsets.outer {
    if @better_place(offset, stretch, is_inner: false) is some(place) { @best = place }
  }

  for offset in @offsets.inner {
    if @offsets.outer.has(offset) { continue }
    if @better_place(offset, stretch, is_inner: true) is some(place) { @best = place }
  }
}

// Returns the place at this offset, if there is one and it beats the best so far.
fn Search.better_place(self, offset: Int, stretch: Span, is_inner: Bool) -> Place? {
  block = Span { start: offset, end: offset + @request.size }
  if not stretch.contains(block) { return none }
  place = Place { block, stretch, cost: try @total_cost(block, stretch), is_inner }
  if place.rank().beats(@best) { place } else { none }
}

// A quick test that rules out most stretches. A holder that has no window on one has to spend a
// window, and this returns none if it may not.
fn Search.least_cost(self, stretch: Span) -> i128? {
  var total: i128 = 0
  for holder in @holders {
    if holder.has_window_on(stretch) { continue }
    total += (try holder.price).least_in(stretch) + @least_gain
  }

  total
}

// Returns none if some holder has no way to reach the block, or as soon as it costs more than the
// best place so far.
fn Search.total_cost(self, block: Span, stretch: Span) -> i128? {
  var total: i128 = 0
  for index, holder in @holders {
    total += (try holder.best_offer(@setup, block, stretch, @clearings[index])).cost
    if @best is some(best) and total > best.cost { return none }
  }

  total
}
