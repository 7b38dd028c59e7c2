// Chooses where a block goes when no slice that's already on has room for it, and how to cover the
// bytes that a block grows into. It changes nothing. Each part has one job:
// - stretches.stet finds the stretches, which are the runs of bytes where the block may go.
// - offsets.stet picks the few offsets in a stretch that are worth trying.
// - offers.stet prices each task's ways to reach the block at one of those.
// - search.stet compares the places, and keeps the best.
// - crowds.stet does the same where the stretches are too many to list.
part placement/stretches, placement/offsets, placement/offers, placement/search, placement/crowds

import ./align { align_down, align_up, is_aligned, next_boundary }
import ./audiences { Audience, nobody }
import ./census { shape_of }
import ./free_lists { FreeList, least_size_in }
import ./pricing { Price }
import ./protection { Change, Clearing, Protection, Side }
import ./role { Role, kind_of, task_of }
import ./segment { Segment, SegmentId }
import ./setup { Setup }
import ./space { Space }
import ./span { Span }
import ./window { Window }

// The roles are in ascending order, with one for each of the block's tasks. The size is a multiple
// of the grain, and so is the alignment.
pub data Request { roles: [Role], size: Int, alignment: Int }

// Whether a block has the size and the alignment that were asked for.
pub spec fn Request.is_met_by(self, block: Span) -> Bool {
  block.end - block.start == @size and is_aligned(block.start, @alignment)
}

pub type NoPlace = out_of_memory | cannot_cover

// Where the block goes, and the windows that each of the request's roles needs for it.
pub data Plan { block: Span, windows: List<List<Window>> }

// Whether the controller could load each role's windows, beside its task's of the other kind.
pub spec fn Plan.is_loadable(self, setup: Setup, protections: [Protection], roles: [Role]) -> Bool {
  @windows.size == roles.size and every index, role in roles {
    0 <= task_of(role) < protections.size
      and side_for(protections, role).can_load_all(setup, @windows[index])
  }
}

// The protections are those of all the tasks, by number.
pub fn plan(setup: Setup, space: Space, protections: [Protection], request: Request) -> Plan {
  proved require setup.is_valid(), every each in protections { setup.can_load_all(each.windows) }
  proved require request.alignment.is_power_of_two()
  claim if succeeds { request.is_met_by(result.block) }
  claim if succeeds { result.is_loadable(setup, protections, request.roles) }

  stretches = stretches_for(space, protections, request)
  if stretches.is_empty() { fail NoPlace.out_of_memory }

  var search = Search.new(setup, space, protections, request)
  chosen = search.choose(stretches) else fail NoPlace.cannot_cover
  Plan {
    block: chosen.block,
    windows: search.holders.map(holder => holder.windows_for(setup, space, chosen)),
  }
}

// Plans for a block that can only go in one place, as the bytes that another grows by do. With no
// places to compare, each task just takes its own best offer.
pub fn plan_at(
  setup: Setup,
  space: Space,
  protections: [Protection],
  roles: [Role],
  block: Span,
) -> Plan {
  proved require setup.is_valid(), every each in protections { setup.can_load_all(each.windows) }
  claim if succeeds { result.is_loadable(setup, protections, roles) }

  gap = space.gap_at(block.start) else fail NoPlace.out_of_memory
  if not space.audiences.is_within(space.segments[gap].audience, roles) {
    fail NoPlace.out_of_memory
  }

  stretch = stretch_around(space, gap, roles)
  if not stretch.contains(block) { fail NoPlace.out_of_memory }

  var windows = List<List<Window>>()
  for role in roles {
    side = side_for(protections, role)
    clearing = side.clearing_around(space, stretch)
    var holder = Holder { side }
    if not side.beyond_windows(block, clearing).is_empty() {
      holder.widenings = side.widenings(space, setup)
      holder.price = Price.of(setup, side.windows_used(), side.reach.size())
    }

    offer = holder.best_offer(setup, block, stretch, clearing) else fail NoPlace.cannot_cover
    windows.push(holder.windows_after(offer, block, clearing))
  }

  Plan { block, windows }
}

pub fn side_for(protections: [Protection], role: Role) -> Side {
  protections[task_of(role)].side(kind_of(role))
}
