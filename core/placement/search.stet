// Compares the places where a block could go, and keeps the best.
part of placement

// An inner place is at neither end of what a window could cover, so it would split that in two.
data Candidate { block: Span, stretch: Span, cost: i128, is_inner: Bool }

// The least is the best.
fn Candidate.rank(self) -> (i128, Bool, Int, Int) {
  (@cost, @is_inner, @stretch.size(), @block.start)
}

fn Candidate.beats(self, other: Candidate?) -> Bool {
  other is not some(rival) or @rank() < rival.rank()
}

// A bound isn't a real place. No place in the stretch that costs this much or more can beat it.
fn Candidate.bound(stretch: Span, cost: i128) -> Candidate {
  Candidate { block: stretch, stretch, cost, is_inner: false }
}

// Searches with the windows as they are, then with widened ones too, and then with new ones too.
fn choose(
  setup: Setup,
  space: Space,
  edit holders: [Holder],
  request: Request,
  places: Places,
) -> Candidate? {
  proved require every holder in holders { holder.is_loadable(setup) }
  proved require request.alignment.is_power_of_two()
  claim every holder in holders { holder.is_loadable(setup) }
  claim if result is some(chosen) { request.is_met_by(chosen.block) }

  if search_all(setup, space, holders, request, places, none) is some(enabled) { return enabled }

  for edit holder in holders { holder.widenings = holder.side.widenings(space, setup) }
  can_widen = holders.any(holder => not holder.widenings.is_empty())
  widened = if can_widen { search_all(setup, space, holders, request, places, none) } else { none }

  var could_spending_win = false
  for edit holder in holders {
    holder.price = Price.of(setup, holder.side.windows_used(), holder.side.reach.size())
    if holder.price is some(price) and (widened is not some(rival) or price.least < rival.cost) {
      could_spending_win = true
    }
  }

  if not could_spending_win { return widened }

  // Spending makes no place dearer, so the best so far still stands, and rules out most stretches.
  search_all(setup, space, holders, request, places, widened)
}

// Returns what a search of every stretch would, but looks at few of the crowds' gaps.
fn search_all(
  setup: Setup,
  space: Space,
  holders: [Holder],
  request: Request,
  places: Places,
  rival: Candidate?,
) -> Candidate? {
  proved require request.alignment.is_power_of_two()
  proved require rival is not some(leader) or request.is_met_by(leader.block)
  claim if result is some(chosen) { request.is_met_by(chosen.block) }

  if places.crowds.is_empty() {
    return search(setup, space, holders, request, places.stretches, rival)
  }

  var stretches = copy places.stretches
  for crowd in places.crowds {
    add_gaps_in_slices(edit stretches, space, holders, request, crowd)
  }

  var best = search(setup, space, holders, request, stretches, rival)
  for crowd in places.crowds {
    gap = better_gap(setup, space, holders, request, crowd, stretches, best) else continue
    best = search(setup, space, holders, request, [gap], best)
  }

  best
}

// Returns the best place in these stretches, or the rival if none beats it.
fn search(
  setup: Setup,
  space: Space,
  holders: [Holder],
  request: Request,
  stretches: [Span],
  rival: Candidate?,
) -> Candidate? {
  proved require request.alignment.is_power_of_two()
  proved require rival is not some(leader) or request.is_met_by(leader.block)
  claim if result is some(chosen) { request.is_met_by(chosen.block) }

  var best = rival, offsets = List<Int>(), clearings = List<Clearing>()
  for stretch in stretches {
    invariant if best is some(leader) { request.is_met_by(leader.block) }

    least = least_cost(setup, holders, request, stretch) else continue
    if not Candidate.bound(stretch, least).beats(best) { continue }

    offsets.clear()
    clearings.clear()
    for holder in holders {
      clearing = holder.side.clearing_around(space, stretch)
      clearings.push(clearing)
      holder.each_window(window => {
        add_edges(edit offsets, window.whole_slices_in(clearing).overlap(stretch), request)
      })
    }

    if holders.any(holder => holder.price is not none) {
      add_boundaries(edit offsets, stretch, request)
    }

    first_inner = offsets.size
    add_slice_starts(edit offsets, holders, stretch, request)

    for index, offset in offsets {
      block = Span { start: offset, end: offset + request.size }
      if not stretch.contains(block) { continue }
      cost = total_cost(setup, holders, block, stretch, clearings, best?.cost) else continue
      candidate = Candidate { block, stretch, cost, is_inner: index >= first_inner }
      if candidate.beats(best) { best = candidate }
    }
  }

  best
}

// Returns none if some holder has no way to reach the block, or as soon as it's over the limit.
fn total_cost(
  setup: Setup,
  holders: [Holder],
  block: Span,
  stretch: Span,
  clearings: [Clearing],
  limit: i128?,
) -> i128? {
  var total: i128 = 0
  for index, holder in holders {
    total += (try holder.best_offer(setup, block, stretch, clearings[index])).cost
    if limit is some(most) and total > most { return none }
  }

  total
}

// A quick test that rules out most stretches. A holder that has no window on one has to spend a
// window, and this returns none if it may not.
fn least_cost(setup: Setup, holders: [Holder], request: Request, stretch: Span) -> i128? {
  var total: i128 = 0
  for holder in holders {
    if holder.has_window_on(stretch) { continue }
    total += (try holder.price).least_in(stretch) + align_up(request.size, setup.min_slice)
  }

  total
}
