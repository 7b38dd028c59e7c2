// Checks that searching few of a crowd's gaps chooses what a search of every stretch would.
import random { Rng }
import ../span { bytes }

// Three tasks, whose blocks go where `plan` says.
type Crew { setup: Setup, space: Space, protections: List<Protection> }

fn Crew.new(setup: Setup) -> Crew {
  space = Space.new(bytes(setup.heap_start, setup.heap_end()), 3)
  Crew { setup, space, protections: List.filled_by(3, task => Protection.new(task)) }
}

fn Crew.gap_in_reach(edit self, request: Request) -> SegmentId? {
  @space.pick_gap(try @space.audiences.find(request.roles), request.size, request.alignment)
}

fn Crew.allocate(edit self, request: Request) -> SegmentId? {
  if @gap_in_reach(request) is some(gap) {
    start = align_up(@space.segments[gap].span.start, request.alignment)
    return @space.occupy(gap, bytes(start, start + request.size))
  }

  chosen = plan(@setup, @space, @protections, request) catch _ { return none }
  for index, role in request.roles {
    @protections[task_of(role)].load(edit @space, kind_of(role), chosen.windows[index])
  }

  @space.occupy(try @space.gap_at(chosen.block.start), chosen.block)
}

fn Crew.free(edit self, block: SegmentId) {
  gap = @space.vacate(block)
  (roles, run) = (copy @space.roles_of(gap), @space.free_run(gap, _ => true))
  for role in roles {
    @protections[task_of(role)].trim(edit @space, kind_of(role), run, @setup)
  }
}

// The slow way to find the stretches, which looks at every segment and leaves none to a crowd.
fn Crew.every_place(self, request: Request) -> Stretches {
  var stretches = Set<Span>()
  for id, segment in @space.segments {
    if segment.serial != 0 or segment.span.is_empty() { continue }
    if not @space.audiences.is_within(segment.audience, request.roles) { continue }
    stretches.add(stretch_around(@space, u32(id), request.roles))
  }

  Stretches { listed: stretches.filter(stretch => request.fits_in(stretch)).keys(), crowds: [] }
}

fn Crew.choice(self, request: Request, stretches: Stretches) -> Place? {
  var search = Search.new(@setup, @space, @protections, request)
  search.choose(stretches)
}

// Tasks 0, 1 and 2 write as 0, 1 and 2, and read as -1, -2 and -3.
const groups: List<List<Role>> = [
  [0],
  [0, 1],
  [-2, 0],
  [1],
  [0, 2],
  [0, 1, 2],
  [-3, 0, 1],
  [-3, -2, 0],
]

fn any_setup(edit rng: Rng) -> Setup {
  min_slice = 8 << rng.below(3)
  Setup {
    task_count: 3,
    heap_start: min_slice * rng.below(2) * rng.below(1000),
    heap_size: min_slice * (256 + rng.below(4096)),
    windows_per_task: 1 + rng.below(8),
    slices_per_window: 1 << rng.below(5),
    min_slice,
    headroom: if rng.chance(0.5) { none } else { rng.below(2) * rng.below(2048) },
  }
}

test "leaving gaps to crowds changes no choice and no refusal" (seed: u64) {
  var rng = random.new(seed), crew = Crew.new(any_setup(edit rng))
  for _ in 0..3 {
    (owners, least, spread) = (groups[rng.below(3)], 1 + rng.below(12), 1 + 3 * rng.below(3))
    sizes = List.filled_by(rng.below(2000), _ => 8 * (least + rng.below(spread)))
    blocks = sizes.filter_map(size => crew.allocate(Request { roles: owners, size, alignment: 8 }))
    for index, block in blocks {
      if index % 2 == 0 or rng.below(8) < spread - 1 { crew.free(block) }
    }

    for _ in 0..20 {
      request = Request {
        roles: groups[rng.below(groups.size)],
        size: 8 + 8 * rng.below(2 * least),
        alignment: 8 << rng.below(1 + rng.below(8)),
      }

      if crew.gap_in_reach(request) is none {
        (found, all) =
          (stretches_for(crew.space, crew.protections, request), crew.every_place(request))
        expect all.listed.is_empty() == found.is_empty()
        expect crew.choice(request, found) == crew.choice(request, all)
      }

      if crew.allocate(request) is some(block) and rng.chance(0.7) { crew.free(block) }
    }
  }
}

// The same stretches, but with every audience that could be a crowd taken as one, however few its
// gaps.
fn Crew.all_as_crowds(self, request: Request) -> Stretches {
  var stretches = Stretches { listed: [], crowds: [] }
  for stretch in @every_place(request).listed {
    Segment { span, audience, .. } =
      @space.segments[@space.gap_at(stretch.start) else panic("it's free")]
    if span == stretch and audience != nobody {
      _ = stretches.crowds.push_unique(audience)
    } else {
      stretches.listed.push(stretch)
    }
  }

  stretches
}

// Short windows and blocks of one size leave gaps of the same shapes, some of which are in a
// newcomer's slices or beside other tasks' gaps.
test "gaps of one shape are told apart by what's around them" (seed: u64) {
  var rng = random.new(seed), live = List<SegmentId>()
  var crew = Crew.new(Setup {
    task_count: 3,
    heap_size: 1024 << rng.below(3),
    windows_per_task: 4 + rng.below(12),
    slices_per_window: 2 << rng.below(3),
    min_slice: 8,
    headroom: rng.below(2) * rng.below(256),
  })

  size = 8 * (2 + rng.below(8))
  for _ in 0..200 {
    roles = groups[if rng.chance(0.8) { 0 } else { rng.below(groups.size) }]
    if crew.allocate(Request { roles, size, alignment: 8 }) is some(block) { live.push(block) }
  }

  while not live.is_empty() {
    crew.free(live.swap_remove(rng.below(live.size)))
    request = Request {
      roles: groups[rng.below(groups.size)],
      size: size - 8 * rng.below(2),
      alignment: 8,
    }

    if crew.gap_in_reach(request) is none {
      expect crew.choice(request, crew.all_as_crowds(request))
        == crew.choice(request, crew.every_place(request))
    }
  }
}

// Task 0 reaches all of 1,024 bytes, and another task has a window, with these bytes switched on.
// Every byte is in a block, apart from these gaps.
fn Crew.around(gaps: [Span], count_order: Int, task: Int, slice_order: Int, reached: Span) -> Crew {
  setup = Setup {
    task_count: 3,
    heap_size: 1024,
    slices_per_window: 1 << count_order,
    min_slice: 8,
    headroom: 0,
  }

  var crew = Crew.new(setup)
  for (owner, order, span) in [
    (0, 10 - count_order, bytes(0, 1024)),
    (task, slice_order, reached),
  ] {
    var window = Window.around(span.start, order + count_order, order, :writable)
    window.cover(span)
    crew.protections[owner].load(edit crew.space, :writable, [window])
  }

  for start in 0..1024 by 8 {
    block = bytes(start, start + 8)
    if gaps.any(gap => gap.contains(block)) { continue }
    _ = crew.space.occupy(crew.space.gap_at(start) else panic("it's free"), block)
  }

  crew
}

fn Crew.start_among_crowds(self, roles: [Role], size: Int) -> Int? {
  request = Request { roles, size, alignment: 8 }
  @choice(request, @all_as_crowds(request))?.block.start
}

// The new window's last slice runs 8 bytes past either gap.
test "a gap beside another task's wins where a lower one of its shape can't be covered" {
  crew = Crew.around(
    [bytes(16, 40), bytes(80, 112)],
    2,
    task: 2,
    slice_order: 3,
    reached: bytes(104, 120),
  )
  expect crew.start_among_crowds([0, 1], 24) == 80
}

// In the lower gap task 1 has to enable a slice of 16 bytes, and in the other it spends one of 8.
test "a gap wins where a lower one of its shape is in a newcomer's dearer slices" {
  crew = Crew.around(
    [bytes(384, 512), bytes(640, 768)],
    4,
    task: 1,
    slice_order: 4,
    reached: bytes(256, 272),
  )
  expect crew.start_among_crowds([0, 1, 2], 8) == 640
}

test "a gap in a newcomer's slice is found behind another task's" {
  var crew = Crew.around([bytes(64, 128)], 2, task: 1, slice_order: 6, reached: bytes(0, 64))
  crew.space.grant(2, [bytes(64, 72)])
  crew.setup.windows_per_task = 1
  expect crew.start_among_crowds([0, 1], 8) == 72
}
