// Chooses where a block goes when no slice that's already on has room for it. It changes nothing.
import ./align { align_down, align_up }
import ./audiences { Task, nobody, only }
import ./protection { Protection }
import ./setup { Setup }
import ./space { Space }
import ./span { Span }
import ./window { Window }

// The size is a multiple of the grain, and so is the alignment.
pub data Request { task: Task, size: Int, alignment: Int }

pub type NoPlace = out_of_memory | cannot_cover

// Where the block goes, and the windows that the task needs for it.
pub data Plan { block: Span, windows: List<Window> }

// What a search may do to a task's windows. Each allows the ones before it too.
type Means = enable | spend

type Change = enable | spend(Window)

// A way for a task to reach a block. Its cost is the bytes that it brings into reach.
data Offer { change: Change, cost: Int }

// A stretch is a run of free bytes that no other task can reach.
data Candidate { block: Span, stretch: Span, cost: Int }

fn Candidate.beats(self, other: Candidate) -> Bool {
  (@cost, @stretch.size(), @block.start) < (other.cost, other.stretch.size(), other.block.start)
}

pub fn plan(setup: Setup, space: Space, protection: Protection, request: Request) -> Plan {
  stretches = stretches_for(space, request)
  if stretches.is_empty() { fail NoPlace.out_of_memory }

  for means in Means.all {
    chosen = search(setup, space, protection, request, stretches, means) else continue
    clearing = protection.clearing_around(space, chosen.stretch)
    offer = best_offer(setup, protection, chosen.block, clearing, means)
      else panic("the search found this offer")

    windows = changed_windows(protection, offer.change, chosen.block, clearing)
    return Plan { block: chosen.block, windows }
  }

  fail NoPlace.cannot_cover
}

// Returns the stretches that have room for the block, apart from those already wholly in reach.
fn stretches_for(space: Space, request: Request) -> List<Span> {
  var stretches = List<Span>()
  space.each_gap(nobody, 1, gap => {
    stretch = space.free_run(gap, audience => audience == nobody or audience == only(request.task))
    if align_up(stretch.start, request.alignment) + request.size <= stretch.end {
      stretches.push(stretch)
    }

    true
  })

  stretches
}

fn search(
  setup: Setup,
  space: Space,
  protection: Protection,
  request: Request,
  stretches: [Span],
  means: Means,
) -> Candidate? {
  var best: Candidate? = none, offsets = List<Int>()
  for stretch in stretches {
    can_spend = means == :spend and protection.windows.size < setup.windows_per_task
    if not can_spend and not protection.windows.any(window => window.span().meets(stretch)) {
      continue
    }

    clearing = protection.clearing_around(space, stretch)
    offsets.clear()
    add_edges(edit offsets, protection.windows, request, stretch, clearing)
    if can_spend { add_boundaries(edit offsets, request, stretch) }

    for offset in offsets {
      block = Span { start: offset, end: offset + request.size }
      if not stretch.contains(block) { continue }
      offer = best_offer(setup, protection, block, clearing, means) else continue
      candidate = Candidate { block, stretch, cost: offer.cost }
      if best is not some(leader) or candidate.beats(leader) { best = candidate }
    }
  }

  best
}

// Adds the offsets that put the block at either end of what each window could cover. If the windows
// could cover it anywhere in the stretch, the lowest such place is among these.
fn add_edges(
  edit offsets: List<Int>,
  windows: [Window],
  request: Request,
  stretch: Span,
  clearing: Span,
) {
  for window in windows {
    usable = window.whole_slices_in(clearing).overlap(stretch)
    if usable.is_empty() { continue }
    _ = offsets.push_unique(align_up(usable.start, request.alignment))
    _ = offsets.push_unique(align_down(usable.end - request.size, request.alignment))
  }
}

// Adds the stretch's first multiple of each power of two, where a new window or slice could start.
fn add_boundaries(edit offsets: List<Int>, request: Request, stretch: Span) {
  var offset = align_up(stretch.start, request.alignment)
  while offset + request.size <= stretch.end {
    _ = offsets.push_unique(offset)
    if offset == 0 { break }
    offset += offset & -offset
  }
}

fn best_offer(
  setup: Setup,
  protection: Protection,
  block: Span,
  clearing: Span,
  means: Means,
) -> Offer? {
  var covered = block
  if protection.slices_for(block, clearing, (_, slice) => { covered = covered.hull(slice) }) {
    return Offer { change: :enable, cost: protection.reach.missing_size(covered) }
  }

  if means != :spend or protection.windows.size == setup.windows_per_task { return none }
  window = setup.shortest_window(block)
  covered = window.slices_around(block)
  if not clearing.contains(covered) { return none }
  Offer { change: :spend(window), cost: protection.reach.missing_size(covered) }
}

fn changed_windows(
  protection: Protection,
  change: Change,
  block: Span,
  clearing: Span,
) -> List<Window> {
  var windows = copy protection.windows
  match change {
    :enable =>
      _ = protection.slices_for(block, clearing, (index, slice) => windows[index].cover(slice))
    :spend(window) => {
      windows.push(window)
      windows[windows.size - 1].cover(block)
    }
  }

  windows
}
