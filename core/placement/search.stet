// Compares the places where a block could go, and keeps the best.
part of placement

// Somewhere that the block could go, and what it would cost all of its tasks to reach it there.
data Place { block: Span, stretch: Span, cost: i128, is_inner: Bool }

// What places are compared by, field by field. The least is the best, and no two places tie.
data Rank { cost: i128, is_inner: Bool, stretch_size: Int, start: Int }

Rank is Ordered

fn Place.rank(self) -> Rank {
  Rank { cost: @cost, is_inner: @is_inner, stretch_size: @stretch.size(), start: @block.start }
}

// Returns the best rank that a place in this stretch could have, if it costs at least this much.
fn Rank.bound(stretch: Span, cost: i128) -> Rank {
  Rank { cost, is_inner: false, stretch_size: stretch.size(), start: stretch.start }
}

fn Rank.beats(self, best: Place?) -> Bool { best is not some(rival) or self < rival.rank() }

// Searches with the windows as they are, then with widened ones too, and then with new ones too.
fn choose(
  setup: Setup,
  space: Space,
  edit holders: [Holder],
  request: Request,
  stretches: Stretches,
) -> Place? {
  proved require every holder in holders { holder.is_loadable(setup) }
  proved require request.alignment.is_power_of_two()
  claim every holder in holders { holder.is_loadable(setup) }
  claim if result is some(chosen) { request.is_met_by(chosen.block) }

  if search_all(setup, space, holders, request, stretches, none) is some(enabled) { return enabled }

  for edit holder in holders { holder.widenings = holder.side.widenings(space, setup) }
  can_widen = holders.any(holder => not holder.widenings.is_empty())
  widened = if can_widen {
    search_all(setup, space, holders, request, stretches, none)
  } else {
    none
  }

  var could_spending_win = false
  for edit holder in holders {
    holder.price = Price.of(setup, holder.side.windows_used(), holder.side.reach.size())
    if holder.price is some(price) and (widened is not some(rival) or price.least < rival.cost) {
      could_spending_win = true
    }
  }

  if not could_spending_win { return widened }

  // Spending makes no place dearer, so the best so far still stands, and rules out most stretches.
  search_all(setup, space, holders, request, stretches, widened)
}

// Returns the best place in any of the stretches, or the rival if none beats it.
fn search_all(
  setup: Setup,
  space: Space,
  holders: [Holder],
  request: Request,
  stretches: Stretches,
  rival: Place?,
) -> Place? {
  proved require request.alignment.is_power_of_two()
  proved require rival is not some(leader) or request.is_met_by(leader.block)
  claim if result is some(chosen) { request.is_met_by(chosen.block) }

  var search = Search { setup, space, holders, request, best: rival }
  for stretch in stretches.listed { search.try_stretch(stretch) }
  if not stretches.crowds.is_empty() { search.try_crowds(stretches.crowds) }
  search.best
}

// One search, with a holder for each of the request's roles.
type Search {
  setup: read Setup,
  space: read Space,
  holders: [Holder],
  request: read Request,
  best: Place?,
  // These are for the stretch that's being tried. They're kept so that their memory is reused.
  offsets: List<Int> = [],
  clearings: List<Clearing> = [],  // One for each holder.
}
  claim @request.alignment.is_power_of_two()
  claim if @best is some(place) { @request.is_met_by(place.block) }

// Keeps a stretch's best place, if that's the best so far.
fn Search.try_stretch(edit self, stretch: Span) {
  least = @least_cost(stretch) else return
  if not Rank.bound(stretch, least).beats(@best) { return }

  @offsets.clear()
  @clearings.clear()
  for holder in @holders {
    clearing = holder.side.clearing_around(@space, stretch)
    @clearings.push(clearing)
    holder.each_window(window => {
      add_edges(edit @offsets, window.whole_slices_in(clearing).overlap(stretch), @request)
    })
  }

  if @holders.any(holder => holder.price is not none) {
    add_boundaries(edit @offsets, stretch, @request)
  }

  first_inner = @offsets.size
  add_slice_starts(edit @offsets, @holders, stretch, @request)

  for index, offset in @offsets {
    block = Span { start: offset, end: offset + @request.size }
    if not stretch.contains(block) { continue }
    cost = @total_cost(block, stretch) else continue
    place = Place { block, stretch, cost, is_inner: index >= first_inner }
    if place.rank().beats(@best) { @best = place }
  }
}

// A quick test that rules out most stretches. A holder that has no window on one has to spend a
// window, and this returns none if it may not.
fn Search.least_cost(self, stretch: Span) -> i128? {
  var total: i128 = 0
  for holder in @holders {
    if holder.has_window_on(stretch) { continue }
    total += (try holder.price).least_in(stretch) + align_up(@request.size, @setup.min_slice)
  }

  total
}

// Returns none if some holder has no way to reach the block, or as soon as it costs more than the
// best place so far.
fn Search.total_cost(self, block: Span, stretch: Span) -> i128? {
  var total: i128 = 0
  for index, holder in @holders {
    total += (try holder.best_offer(@setup, block, stretch, @clearings[index])).cost
    if @best is some(best) and total > best.cost { return none }
  }

  total
}
