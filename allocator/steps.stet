// The private steps that the calls are made of.
part of window_heap

// Places a block for these roles, which are in ascending order.
fn Allocator.place(edit self, roles: [Role], size: Int, alignment: Int) -> Block fails Refusal {
  proved require every role in roles { @space.audiences.has_role(role) }
  proved require has_one_role_each(roles)
  claim if fails { identical(self, old self) }
  claim if succeeds { @has_added_for(old self, result, roles) }
  claim if succeeds { result.answers(size, alignment, @setup.grain) }
  claim (size > 0 and alignment.is_power_of_two())
    == (succeeds or fails :out_of_memory or fails :cannot_cover)
  claim @changes_only(old self, roles)

  if size < 1 { fail :bad_size }
  if not alignment.is_power_of_two() { fail :bad_alignment }
  if size > @setup.heap_size { fail :out_of_memory }

  request = Request {
    roles,
    size: align_up(size, @setup.grain),
    alignment: max(alignment, @setup.grain),
  }

  // Most blocks fit in slices that are already on for just these roles.
  if @space.audiences.find(roles) is some(audience)
      and @space.pick_gap(audience, request.size, request.alignment) is some(gap) {
    start = align_up(@space.segments[gap].span.start, request.alignment)
    block = @occupy(gap, Span { start, end: start + request.size }, roles)
    proof meets_request(block, size, alignment, @setup.grain)
    return block
  }

  plan = placement.plan(@setup, @space, @protections, request) catch reason {
    fail refusal_for(reason)
  }

  @load_windows(roles, plan)
  gap = @space.gap_at(plan.block.start) else panic("a plan's block is in free bytes")
  block = @occupy(gap, plan.block, roles)

  // The request's one alignment stands for both the caller's and the grain.
  proof meets_request(block, size, alignment, @setup.grain)
  block
}

fn refusal_for(reason: NoPlace) -> Refusal {
  match reason {
    :out_of_memory => :out_of_memory
    :cannot_cover => :cannot_cover
  }
}

// Gives each role the windows that a plan has for it.
fn Allocator.load_windows(edit self, roles: [Role], plan: Plan) {
  proved require has_one_role_each(roles), plan.is_loadable(@setup, @protections, roles)
  claim @space.keeps_blocks(old @space) and @changes_only(old self, roles)

  for index, role in roles {
    invariant @space.keeps_blocks(old @space) and @changes_only(old self, roles)
    invariant every each, protection in @protections {
      protection.task == each and protection.is_recorded_in(@space)
    }

    @protections[task_of(role)].load(edit @space, kind_of(role), plan.windows[index])
  }
}

fn Allocator.occupy(edit self, gap: SegmentId, span: Span, roles: [Role]) -> Block {
  claim @has_added_for(old self, result, roles)
  claim result.offset == span.start >= 0 and result.size == span.end - span.start
  claim @space.keeps_reach(old @space)

  if @space.roles_of(gap) != roles { panic("a new block's roles can reach it, and no others") }
  segment = @space.occupy(gap, span)
  @given = proof_only(@given.with_entry(@space.last_serial, roles))
  Block { offset: span.start, size: span.size(), segment, serial: @space.segments[segment].serial }
}

// Brings the bytes that a block is to grow into within reach of its roles.
fn Allocator.reach_added(edit self, block: Block, added: Span) fails Refusal {
  proved require @holds(block)
  claim if fails {
    identical(self, old self) and (fails :out_of_memory or fails :cannot_cover)
  }

  claim @space.keeps_blocks(old @space) and @changes_only_windows_for(old self, block)

  proof roles_are_its_tasks(self, block, block.offset)
  roles = copy @space.roles_of(block.segment)
  plan = placement.plan_at(@setup, @space, @protections, roles, added) catch reason {
    fail refusal_for(reason)
  }

  @load_windows(roles, plan)
}

// Puts a new block for the same roles in a live block's place. No settings change.
fn Allocator.replace(edit self, block: Block, span: Span) -> Block {
  proved require @holds(block)
  claim @has_replaced(old self, block, result) and identical(@protections, old @protections)
  claim result.offset == span.start and result.size == span.end - span.start
  claim @space.keeps_reach(old @space)

  proof roles_are_its_tasks(self, block, block.offset)
  roles = copy @space.roles_of(block.segment)
  gap = @space.vacate(block.segment)
  @occupy(gap, span, roles)
}

// Trims the windows of the roles that reach a gap, some of whose bytes have just been freed.
fn Allocator.trim_around(edit self, gap: SegmentId) {
  proved require @space.is_gap(gap)
  claim @space.keeps_blocks(old @space) and @changes_only(old self, (old @space).roles_of(gap))

  free = @space.free_run(gap, _ => true)
  if not @space.roles_of(gap)
      .any(role => @protections[task_of(role)].might_shrink(kind_of(role), free)) {
    return
  }

  roles = copy @space.roles_of(gap)

  for role in roles {
    invariant @changes_only(old self, roles)

    // Trimming one task's windows leaves the records of the others right.
    invariant every each, protection in @protections {
      protection.task == each and protection.is_recorded_in(@space)
    }

    @protections[task_of(role)].trim(edit @space, kind_of(role), free, @setup)
  }
}
