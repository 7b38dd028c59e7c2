// Finds one task's cheapest way to reach a block at a given place: by enabling slices, by widening
// a window, or by spending a new one. The block lies in a stretch, and the slices that are switched
// on for it have to stay in the task's clearing around that, which protection.stet defines.
part of placement

// The side of a task that's to be given the block, and what the current search may do for it. It
// has a price only if it may spend a window.
type Holder { side: Side, widenings: List<Change> = [], price: Price? = none }

// Whether the controller could load the task's windows after any change that it's allowed.
spec fn Holder.is_loadable(self, setup: Setup) -> Bool {
  @side.can_load_all(setup, @side.windows)
    and (@price is none or @side.windows_used() < setup.windows_per_task)
    and every widening in @widenings { widening.is_loadable(setup, @side) }
}

// A way for a task to reach a block, which has no change if enabling slices will do. Its cost is
// the bytes that it brings into reach, plus the price of any window that it spends.
data Offer { change: Change?, cost: Int }

// Visits the task's windows, and each that one of them may be widened to.
fn Holder.each_window(self, visit: fn(Window)) {
  for window in @side.windows { visit(window) }
  for widening in @widenings { visit(widening.window) }
}

fn Holder.has_window_on(self, stretch: Span) -> Bool {
  @side.windows.any(window => window.span().meets(stretch))
    or @widenings.any(widening => widening.window.span().meets(stretch))
}

// A widened or new window only has to cover the part of the block that the task's windows can't.
fn Holder.best_offer(self, setup: Setup, block: Span, stretch: Span, clearing: Clearing) -> Offer? {
  claim if setup.is_valid() and @is_loadable(setup) and result?.change is some(change) {
    change.is_loadable(setup, @side)
  }

  rest = @side.beyond_windows(block, clearing)
  if rest.is_empty() {
    cost = @side.cost_of(none, block, clearing) else panic("the windows cover the block")
    return Offer { change: none, cost }
  }

  var best: Offer? = none
  for change in @widenings {
    if best is some(other) and other.cost <= change.cost { continue }
    if not can_cover(change.window, rest, clearing) { continue }
    cost = @side.cost_of(change, block, clearing) else continue
    if best is not some(other) or cost < other.cost { best = Offer { change, cost } }
  }

  price = @price else return best
  spent = @new_window_offer(setup, block, rest, clearing) else return best
  cost = spent.cost + price.at(rest.start, stretch)
  if best is some(other) and other.cost <= cost { best } else { Offer { ..spent, cost } }
}

// Returns the cheapest new window for the rest of a block, before its price. That's the shortest,
// unless a longer one saves enabling a long slice of another window.
fn Holder.new_window_offer(
  self,
  setup: Setup,
  block: Span,
  rest: Span,
  clearing: Clearing,
) -> Offer? {
  claim if setup.is_valid() and result?.change is some(change) {
    change.index == @side.windows.size and @side.can_load(setup, change.window)
  }

  var best: Offer? = none, window = setup.shortest_window(rest, @side.kind)
  while can_cover(window, rest, clearing) {
    invariant if setup.is_valid() { @side.can_load(setup, window) }
    invariant if setup.is_valid() and best?.change is some(made) {
      made.index == @side.windows.size and @side.can_load(setup, made.window)
    }

    change = Change { index: @side.windows.size, window, cost: 0 }
    cost = @side.cost_of(change, block, clearing) else panic("this window covers the rest")
    if best is not some(other) or cost < other.cost { best = Offer { change, cost } }
    if window.span().contains(block) { break }
    window = window.doubled()
  }

  best
}

fn can_cover(window: Window, span: Span, clearing: Clearing) -> Bool {
  window.whole_slices_in(clearing).contains(span)
}

// Returns the side's windows as they will be once they reach the block.
fn Holder.windows_for(self, setup: Setup, space: Space, chosen: Place) -> List<Window> {
  claim if setup.is_valid() and @is_loadable(setup) { @side.can_load_all(setup, result) }

  (block, clearing) = (chosen.block, @side.clearing_around(space, chosen.stretch))
  offer =
    @best_offer(setup, block, chosen.stretch, clearing) else panic("the search found an offer here")
  @windows_after(offer, block, clearing)
}

fn Holder.windows_after(self, offer: Offer, block: Span, clearing: Clearing) -> List<Window> {
  claim every setup: Setup {
    if @is_loadable(setup)
        and (offer.change is not some(change) or change.is_loadable(setup, @side)) {
      @side.can_load_all(setup, result)
    }
  }

  var windows = copy @side.windows
  if offer.change is some(change) {
    if change.index == windows.size {
      windows.push(change.window)
    } else {
      windows[change.index] = change.window
    }
  }

  _ = @side.slices_for(offer.change, block, clearing, (index, slice) => {
    windows[index].cover(slice)
  })

  windows
}
