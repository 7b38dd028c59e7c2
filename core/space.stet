// Keeps track of which bytes are in blocks, and which roles can reach the rest.
//
// The heap is a chain of segments in order of address. Each is a live block or a free gap, and has
// one audience: the roles that can reach it. Only a gap's audience ever changes, so whoever can
// reach a block when it's placed is who can reach it until it's freed. Each gap is also in one
// of its audience's free lists, which free_lists.stet keeps.
part proofs/space

import sorted { SortedMap }
import ./audiences { Audience, Audiences, nobody }
import ./free_lists { FreeLists, are_relisted, keeps_its_place }
import ./role { Role }
import ./segment { Segment, SegmentId, no_block, outside }
import ./span { Span, covers }

// Keeping every gap in a sorted map would take half of an ordinary call's time. So about one
// segment in four is in it, and the rest are found along the chain. The ids are scattered, so that
// no regular pattern of frees removes all the landmarks.
fn is_landmark(id: SegmentId) -> Bool { id *% 0x9e37_79b9 < 1 << 30 }

// Two gaps that touch always have different audiences.
pub type Space {
  pub readonly segments: List<Segment>,
  pub readonly audiences: Audiences,
  pub readonly block_bytes: Int = 0,
  pub readonly unreached_bytes: Int,  // The free bytes that no task can reach.
  vacant: List<SegmentId> = [],
  free_lists: List<FreeLists>,  // By audience.
  // Some of the segments, by their ends. No segment's end ever moves, and a block and a gap are
  // indexed alike, so only a split or a join changes this.
  landmarks: SortedMap<Int, SegmentId>,
  pub readonly last_serial: Int = 1,  // The first belongs to `outside`.
  pub readonly heap: ProofOnly<Span>,
}
  claim are_inside(@segments, @heap) and are_disjoint(@segments) and are_linked(@segments)
  claim are_vacant(@segments, @vacant) and are_numbered(@segments, @last_serial)
  claim are_indexed(@segments, @landmarks) and are_counted(@segments, @audiences)

pub fn Space.new(span: Span, task_count: Size) -> Space {
  proved require span.start < span.end
  claim result.heap == span and result.audiences.task_count == task_count
  claim every id: SegmentId { not result.is_block(id) }
  claim every role: Role {
    every at: Int { not result.is_reached(role, at) }
  }

  edge = Segment {
    span: Span { start: 0, end: 0 },
    audience: nobody,
    serial: 1,
    before: 1,
    after: 1,
  }

  whole = Segment { span, audience: nobody, serial: no_block, before: outside, after: outside }

  var space = Space {
    segments: [edge, whole],
    audiences: Audiences.new(task_count),
    unreached_bytes: span.size(),
    free_lists: List.filled(task_count + 1, FreeLists.new()),
    landmarks: SortedMap.new(),
    heap: proof_only(span),
  }

  space.add_to_list(1)
  space
}

// Returns the roles that can reach a segment.
pub fn Space.roles_of(self, id: SegmentId) -> [Role] { @audiences.roles(@segments[id].audience) }

pub fn Space.lists_of(self, audience: Audience) -> read FreeLists { @free_lists[audience] }

// Picks the gap of this audience that a block should go in, if any has room. It may reorder the
// free lists.
pub fn Space.pick_gap(edit self, audience: Audience, size: Int, alignment: Int) -> SegmentId? {
  claim @keeps_setup(old self) and @keeps_blocks(old self) and @keeps_reach(old self)
  claim if result is none { identical(self, old self) }

  if @free_lists[audience].fitting_head(@segments, size, alignment) is some(gap) { return gap }

  // One that barely fits may be further along. Moving those that do to the front spares the next
  // requests the same walk.
  fitting = @free_lists[audience].fitting_gaps(@segments, size, alignment)
  first = try fitting.first()
  for gap in fitting {
    @remove_from_list(gap)
    @add_to_list(gap)
  }

  first
}

// Returns the gap that has the byte at this offset, or none if that byte isn't free.
pub fn Space.gap_at(self, offset: Int) -> SegmentId? {
  claim if result is some(gap) { @is_gap(gap) and @segments[gap].span.has(offset) }

  id = @segment_at(offset)
  Segment { span, serial, .. } = @segments[id]
  if serial == no_block and span.start <= offset < span.end { id } else { none }
}

// Returns the last segment that starts at or below an offset, or else `outside`.
pub fn Space.segment_at(self, offset: Int) -> SegmentId {
  var id = @landmarks.iter().greater_than(offset).next()?.value else @segments[outside].before
  while id != outside and @segments[id].span.start > offset { id = @segments[id].before }
  id
}

// Returns the run of free bytes that a gap is in, going only through gaps whose audience passes.
pub fn Space.free_run(self, gap: SegmentId, passes: fn(Audience) -> Bool) -> Span {
  var first = gap, last = gap
  loop {
    before = @segments[@segments[first].before]
    if not (before.is_gap() and passes(before.audience)) { break }
    first = @segments[first].before
  }

  loop {
    after = @segments[@segments[last].after]
    if not (after.is_gap() and passes(after.audience)) { break }
    last = @segments[last].after
  }

  Span { start: @segments[first].span.start, end: @segments[last].span.end }
}

// Whether a gap lies between two blocks of its own audience, so that no other role's slice can
// reach out of it.
pub fn Space.is_enclosed(self, gap: SegmentId) -> Bool {
  Segment { before, after, audience, .. } = @segments[gap]
  @segments[before].audience == audience and @segments[after].audience == audience
}

// Whether all of these bytes are in the heap, and in no block.
pub fn Space.is_free(self, span: Span) -> Bool {
  var gap = @gap_at(span.start) else return false
  while @segments[gap].span.end < span.end {
    gap = @segments[gap].after
    if not @segments[gap].is_gap() { return false }
  }

  true
}

// Records that a role can now reach these free bytes, which it couldn't before.
pub fn Space.grant(edit self, role: Role, spans: [Span]) {
  proved require @audiences.has_role(role)
  claim @has_changed_only_free_reach(old self, role)
  claim every at: Int {
    @is_reached(role, at) == ((old self).is_reached(role, at) or covers(spans, at))
  }

  for span in spans {
    invariant @has_changed_only_free_reach(old self, role)

    @change_audience(role, span, true)
  }
}

// Records that a role can no longer reach these free bytes.
pub fn Space.revoke(edit self, role: Role, spans: [Span]) {
  proved require @audiences.has_role(role)
  claim @has_changed_only_free_reach(old self, role)
  claim every at: Int {
    @is_reached(role, at) == ((old self).is_reached(role, at) and not covers(spans, at))
  }

  for span in spans {
    invariant @has_changed_only_free_reach(old self, role)

    @change_audience(role, span, false)
  }
}

fn Space.change_audience(edit self, role: Role, span: Span, is_granted: Bool) {
  proved require @audiences.has_role(role)
  claim @keeps_setup(old self) and @keeps_blocks(old self)
  claim @has_changed_reach(old self, role, span, is_granted) and (old self).has_no_block_in(span)

  var done = span.start
  while done < span.end {
    invariant @keeps_setup(old self) and @keeps_blocks(old self) and span.start <= done
    invariant @has_changed_reach(
      old self,
      role,
      Span { start: span.start, end: min(done, span.end) },
      is_granted,
    )
    invariant (old self).has_no_block_in(Span { start: span.start, end: min(done, span.end) })

    // This is the check that keeps roles apart, whatever placement has decided.
    gap = @gap_at(done) else panic("a role's reach only changes over free bytes")
    if @roles_of(gap).has(role) == is_granted { panic("the role's reach has changed here") }

    end = min(@segments[gap].span.end, span.end)
    part = @cut_out(gap, Span { start: done, end })
    @change_gap_audience(part, role, is_granted)
    _ = @merge_and_list(part)
    done = end
  }
}

// Takes a gap that's in no list, and adds a role to its audience or removes one.
fn Space.change_gap_audience(edit self, gap: SegmentId, role: Role, is_granted: Bool) {
  proved require @audiences.has_role(role), @is_gap(gap)
  claim @keeps_setup(old self) and @keeps_blocks(old self) and @is_gap(gap)
  claim @has_changed_reach(old self, role, old @segments[gap].span, is_granted)

  Segment { span, audience: was, .. } = @segments[gap]
  audience = if is_granted { @audiences.adding(was, role) } else { @audiences.removing(was, role) }
  if audience == @free_lists.size { @free_lists.push(FreeLists.new()) }
  @audiences.hold(audience)
  @audiences.release(was)
  @segments[gap].audience = audience
  if was == nobody { @unreached_bytes -= span.size() }
  if audience == nobody { @unreached_bytes += span.size() }
}

// Makes a block of part of a gap. The block has the gap's audience.
pub fn Space.occupy(edit self, gap: SegmentId, span: Span) -> SegmentId {
  require @segments[gap].is_gap(), @segments[gap].span.contains(span), not span.is_empty()
  claim @keeps_setup(old self) and @keeps_reach(old self) and @last_serial == old @last_serial + 1
  claim @is_block(result) and not (old self).is_block(result)
  claim @segments[result].span == span and @segments[result].serial == @last_serial
  claim every id: SegmentId { id == result or @keeps_block(old self, id) }

  block = @cut_out(gap, span)
  @block_bytes += span.size()
  @last_serial += 1
  @segments[block].serial = @last_serial
  block
}

// Turns a block back into free space, and returns the gap that it's now part of.
pub fn Space.vacate(edit self, block: SegmentId) -> SegmentId {
  require block != outside, not @segments[block].is_gap()
  claim @keeps_setup(old self) and @keeps_reach(old self) and @last_serial == old @last_serial
  claim @is_gap(result) and @segments[result].span.contains(old @segments[block].span)
  claim not @is_block(block) and every id: SegmentId { id == block or @keeps_block(old self, id) }

  @block_bytes -= @segments[block].span.size()
  @segments[block].serial = no_block
  @merge_and_list(block)
}

// Makes part of a gap a segment of its own, which is in no list.
fn Space.cut_out(edit self, gap: SegmentId, span: Span) -> SegmentId {
  proved require @is_gap(gap), @segments[gap].span.contains(span), span.start < span.end
  claim @is_rearranged(old self) and @is_gap(result) and @segments[result].span == span

  // Blocks are often cut in turn from one long gap, which would go back to just where it is.
  whole = @segments[gap].span
  leaves_only_end = span.start == whole.start and span.end < whole.end
  if leaves_only_end and keeps_its_place(@segments[gap], whole.end - span.end) {
    return @split(gap, span.end)
  }

  @remove_from_list(gap)
  if span.start > whole.start { @add_to_list(@split(gap, span.start)) }
  if span.end == whole.end { return gap }

  part = @split(gap, span.end)
  @add_to_list(gap)
  part
}

// Cuts a segment in two, and returns the first part, which is new and in no list.
fn Space.split(edit self, id: SegmentId, at: Int) -> SegmentId {
  proved require @is_gap(id), @segments[id].span.start < at < @segments[id].span.end
  claim @is_rearranged(old self) and @is_gap(result) and @is_gap(id)
  claim @segments[result].span == Span { start: old @segments[id].span.start, end: at }
  claim @segments[id].span == Span { start: at, end: old @segments[id].span.end }

  whole = @segments[id]
  part = Segment { ..whole, span: Span { start: whole.span.start, end: at }, after: id }
  first = @vacant.pop() else u32(@segments.size)
  if first == @segments.size { @segments.push(part) } else { @segments[first] = part }

  if is_landmark(first) { _ = @landmarks.put(at, first) }
  @audiences.hold(part.audience)
  @segments[part.before].after = first
  @segments[id].before = first
  @segments[id].span.start = at
  first
}

// Takes a gap that's in no list, joins it to neighbors of its audience, and returns the result.
fn Space.merge_and_list(edit self, id: SegmentId) -> SegmentId {
  proved require @is_gap(id)
  claim @is_rearranged(old self) and @is_gap(result)
  claim @segments[result].span.contains(old @segments[id].span)

  Segment { before, after, audience, .. } = @segments[id]
  if @segments[before].is_gap() and @segments[before].audience == audience {
    @remove_from_list(before)
    @join_to_next(before)
  }

  if @segments[after].is_gap() and @segments[after].audience == audience {
    @remove_from_list(after)
    @join_to_next(id)
    @add_to_list(after)
    return after
  }

  @add_to_list(id)
  id
}

// Gives a gap's bytes to the segment after it. What's left has no bytes and no audience.
fn Space.join_to_next(edit self, id: SegmentId) {
  spec next = old @segments[id].after

  proved require @is_gap(id), @is_gap(@segments[id].after)
  proved require @segments[@segments[id].after].audience == @segments[id].audience
  claim @is_rearranged(old self)
  claim @is_gap(next)
    and @segments[next].span
      == Span { start: old @segments[id].span.start, end: old @segments[next].span.end }

  Segment { span, before, after, audience, .. } = @segments[id]
  if is_landmark(id) { _ = @landmarks.remove(span.end) }
  @segments[after].span.start = span.start
  @segments[after].before = before
  @segments[before].after = after
  @segments[id].span.end = span.start
  @segments[id].audience = nobody
  @audiences.release(audience)
  @vacant.push(id)
}

inline fn Space.add_to_list(edit self, gap: SegmentId) {
  claim @is_relisted(old self)

  audience = @segments[gap].audience
  @free_lists[audience].add(edit @segments, gap)
}

inline fn Space.remove_from_list(edit self, gap: SegmentId) {
  claim @is_relisted(old self)

  audience = @segments[gap].audience
  @free_lists[audience].remove(edit @segments, gap)
}

// The rest of this file defines the terms that callers' proofs use.

// Whether the records say that a role can reach the byte at this offset.
pub spec fn Space.is_reached(self, role: Role, offset: Int) -> Bool {
  any segment in @segments {
    segment.span.has(offset) and @audiences.includes(segment.audience, role)
  }
}

pub spec fn Space.is_block(self, id: SegmentId) -> Bool {
  outside < id < @segments.size and @segments[id].serial != no_block
}

pub spec fn Space.is_gap(self, id: SegmentId) -> Bool {
  id < @segments.size and @segments[id].serial == no_block and is_used(@segments[id])
}

// Whether a segment was the same block earlier, or else wasn't a block then either.
pub spec fn Space.keeps_block(self, earlier: Space, id: SegmentId) -> Bool {
  if not earlier.is_block(id) { return not @is_block(id) }
  @is_block(id)
    and @segments[id].span == earlier.segments[id].span
    and @segments[id].serial == earlier.segments[id].serial
}

pub spec fn Space.keeps_blocks(self, earlier: Space) -> Bool {
  @last_serial == earlier.last_serial and every id: SegmentId { @keeps_block(earlier, id) }
}

pub spec fn Space.keeps_reach(self, earlier: Space) -> Bool {
  every role: Role {
    every at: Int { @is_reached(role, at) == earlier.is_reached(role, at) }
  }
}

// Whether the only changes of reach are this role's, and none of them is in a block.
pub spec fn Space.has_changed_only_free_reach(self, earlier: Space, role: Role) -> Bool {
  @keeps_setup(earlier) and @keeps_blocks(earlier) and every each: Role {
    every at: Int {
      if each != role or earlier.is_in_block(at) {
        @is_reached(each, at) == earlier.is_reached(each, at)
      }
    }
  }
}

pub spec fn Space.is_in_block(self, offset: Int) -> Bool {
  any id: SegmentId { @is_block(id) and @segments[id].span.has(offset) }
}

pub spec fn Space.keeps_setup(self, earlier: Space) -> Bool {
  @heap == earlier.heap and @audiences.task_count == earlier.audiences.task_count
}
