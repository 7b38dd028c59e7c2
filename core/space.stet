// Keeps track of which bytes are in blocks, and which roles can reach the rest.
//
// The heap is a chain of segments in order of address. Each is a live block or a free gap, and has
// one audience: the roles that can reach it. Only a gap's audience ever changes, so whoever can
// reach a block when it's placed is who can reach it until it's freed.
part proofs/space

import sorted { SortedMap }
import ./audiences { Audience, Audiences, nobody }
import ./bins { Bin, Bins, class_of, no_head }
import ./role { Role }
import ./span { Span, covers }

pub type SegmentId = u32

// This segment closes the chain into a ring. It counts as a block, so nothing merges with it.
const outside: SegmentId = 0

// A gap's serial. Each block has a larger one, which no other block ever has.
const no_block = 0

pub type Segment {
  pub readonly span: Span,
  pub readonly audience: Audience,
  pub readonly serial: Int,
  before: SegmentId,
  after: SegmentId,
  // A gap is also in the free list for its audience and its class of size.
  previous_in_bin: SegmentId = no_head,
  next_in_bin: SegmentId = no_head,
  is_counted: Bool = false,  // Whether it's in that list's census.
}

fn Segment.is_gap(self) -> Bool { @serial == no_block }

// Keeping every gap in a sorted map would take half of an ordinary call's time. So about one
// segment in four is in it, and the rest are found along the chain. The ids are scattered, so that
// no regular pattern of frees removes all the landmarks.
fn is_landmark(id: SegmentId) -> Bool { id *% 0x9e37_79b9 < 1 << 30 }

// Names the list of an audience's gaps in one class of size.
pub data FreeList { audience: Audience, class: Int }

// Two gaps that touch always have different audiences.
pub type Space {
  pub readonly segments: List<Segment>,
  pub readonly audiences: Audiences,
  pub readonly block_bytes: Int = 0,
  pub readonly unreached_bytes: Int,  // The free bytes that no task can reach.
  vacant: List<SegmentId> = [],
  bins: List<Bins>,  // One for each audience.
  // Some of the segments, by their ends. No segment's end ever moves, and a block and a gap are
  // indexed alike, so only a split or a join changes this.
  landmarks: SortedMap<Int, SegmentId>,
  pub readonly last_serial: Int = 1,  // The first belongs to `outside`.
  pub readonly heap: ProofOnly<Span>,
}
  claim are_inside(@segments, @heap) and are_disjoint(@segments) and are_linked(@segments)
  claim are_vacant(@segments, @vacant) and are_numbered(@segments, @last_serial)
  claim are_indexed(@segments, @landmarks) and are_counted(@segments, @audiences)

pub fn Space.new(span: Span, task_count: Size) -> Space {
  proved require span.start < span.end
  claim result.heap == span and result.audiences.task_count == task_count
  claim every id: SegmentId { not result.is_block(id) }
  claim every role: Role {
    every at: Int { not result.is_reached(role, at) }
  }

  edge = Segment {
    span: Span { start: 0, end: 0 },
    audience: nobody,
    serial: 1,
    before: 1,
    after: 1,
  }

  whole = Segment { span, audience: nobody, serial: no_block, before: outside, after: outside }

  var space = Space {
    segments: [edge, whole],
    audiences: Audiences.new(task_count),
    unreached_bytes: span.size(),
    bins: List.filled(task_count + 1, Bins.new()),
    landmarks: SortedMap.new(),
    heap: proof_only(span),
  }

  space.add_to_bin(1)
  space
}

// Returns the roles that can reach a segment.
pub fn Space.roles_of(self, id: SegmentId) -> [Role] { @audiences.roles(@segments[id].audience) }

// Returns a gap of this audience that has room for a block, if there is one.
pub fn Space.find_gap(edit self, audience: Audience, size: Int, alignment: Int) -> SegmentId? {
  claim @keeps_setup(old self) and @keeps_blocks(old self) and @keeps_reach(old self)
  claim if result is none { identical(self, old self) }

  bins = @bins[audience]
  var class = class_of(size)
  while bins.next_in_use(class) is some(found) {
    if @has_room(bins.head(found), size, alignment) { return bins.head(found) }
    class = found + 1
  }

  // No list starts with a gap that fits, but one that barely does may be further along. So that
  // the next requests needn't pass the same gaps, this goes as far again after the first that
  // fits, and moves all that do to the front.
  var fitting = List<SegmentId>(), credit = 0
  @each_list(audience, size, list => {
    if not @has_room_in(list, size, alignment) {
      credit += if fitting.is_empty() { @length_of(list) } else { -@length_of(list) }
      return credit > 0
    }

    @each_gap(list, id => {
      if @has_room(id, size, alignment) { fitting.push(id) }
      credit += if fitting.is_empty() { 1 } else { -1 }
      credit > 0
    })

    credit > 0
  })

  first = try fitting.first()
  for id in fitting {
    @remove_from_bin(id)
    @add_to_bin(id)
  }

  first
}

fn Space.has_room(self, id: SegmentId, size: Int, alignment: Int) -> Bool {
  @segments[id].span.has_room(size, alignment)
}

// Visits an audience's lists, from the class of this size upward, until `visit` returns false.
pub fn Space.each_list(self, audience: Audience, from_size: Int, visit: fn(FreeList) -> Bool) {
  var class = class_of(from_size)
  while @bins[audience].next_in_use(class) is some(found) {
    if not visit(FreeList { audience, class: found }) { return }
    class = found + 1
  }
}

fn Space.bin_of(self, list: FreeList) -> read Bin { @bins[list.audience].lists[list.class] }

pub fn Space.length_of(self, list: FreeList) -> Int { @bin_of(list).length() }

// Visits a list's gaps, until `visit` returns false.
pub fn Space.each_gap(self, list: FreeList, visit: fn(SegmentId) -> Bool) {
  var id = @bins[list.audience].head(list.class)
  while id != no_head and visit(id) { id = @segments[id].next_in_bin }
}

// Visits spans that stand for a list's gaps, until `visit` returns false. Each gap has a sample of
// its own shape that's no higher than it is.
pub fn Space.each_sample(self, list: FreeList, visit: fn(Span) -> Bool) {
  var id = @bins[list.audience].head(list.class)
  for _ in 0..@bin_of(list).uncounted {
    if not visit(@segments[id].span) { return }
    id = @segments[id].next_in_bin
  }

  if @bin_of(list).census is some(census) { census.each_sample(visit) }
}

pub fn Space.has_room_in(self, list: FreeList, size: Int, alignment: Int) -> Bool {
  var has_room = false
  @each_sample(list, sample => {
    has_room = sample.has_room(size, alignment)
    not has_room
  })

  has_room
}

// Visits a list's gaps until `visit` returns false, starting with those from an offset upward, in
// order. It also tells `visit` how far that order has come. The order is given up after as many
// segments as the list has gaps, since they may be few and far apart.
pub fn Space.each_gap_from(self, list: FreeList, offset: Int, visit: fn(SegmentId, Int) -> Bool) {
  var done = Span { start: offset, end: offset }, id = @segment_at(offset)
  for _ in 0..@length_of(list) {
    if id == outside { break }
    segment = @segments[id]
    done = done.hull(segment.span)
    is_in_list = segment.is_gap()
      and segment.audience == list.audience
      and class_of(segment.span.size()) == list.class
    if is_in_list and not visit(id, done.end) { return }
    id = segment.after
  }

  @each_gap(list, gap => done.contains(@segments[gap].span) or visit(gap, done.end))
}

// Returns the gap that has the byte at this offset, or none if that byte isn't free.
pub fn Space.gap_at(self, offset: Int) -> SegmentId? {
  claim if result is some(gap) { @is_gap(gap) and @segments[gap].span.has(offset) }

  id = @segment_at(offset)
  Segment { span, serial, .. } = @segments[id]
  if serial == no_block and span.start <= offset < span.end { id } else { none }
}

// Returns the last segment that starts at or below an offset, or else `outside`.
fn Space.segment_at(self, offset: Int) -> SegmentId {
  var id = @landmarks.iter().greater_than(offset).next()?.value else @segments[outside].before
  while id != outside and @segments[id].span.start > offset { id = @segments[id].before }
  id
}

// Returns the run of free bytes that a gap is in, going only through gaps whose audience passes.
pub fn Space.free_run(self, gap: SegmentId, passes: fn(Audience) -> Bool) -> Span {
  var first = gap, last = gap
  loop {
    before = @segments[@segments[first].before]
    if not (before.is_gap() and passes(before.audience)) { break }
    first = @segments[first].before
  }

  loop {
    after = @segments[@segments[last].after]
    if not (after.is_gap() and passes(after.audience)) { break }
    last = @segments[last].after
  }

  Span { start: @segments[first].span.start, end: @segments[last].span.end }
}

// Whether a gap lies between two blocks of its own audience, so that no other role's slice can
// reach out of it.
pub fn Space.is_enclosed(self, gap: SegmentId) -> Bool {
  Segment { before, after, audience, .. } = @segments[gap]
  @segments[before].audience == audience and @segments[after].audience == audience
}

// Whether all of these bytes are in the heap, and in no block.
pub fn Space.is_free(self, span: Span) -> Bool {
  var gap = @gap_at(span.start) else return false
  while @segments[gap].span.end < span.end {
    gap = @segments[gap].after
    if not @segments[gap].is_gap() { return false }
  }

  true
}

// Records that a role can now reach these free bytes, which it couldn't before.
pub fn Space.grant(edit self, role: Role, spans: [Span]) {
  proved require @audiences.has_role(role)
  claim @has_changed_only_free_reach(old self, role)
  claim every at: Int {
    @is_reached(role, at) == ((old self).is_reached(role, at) or covers(spans, at))
  }

  for span in spans {
    invariant @has_changed_only_free_reach(old self, role)

    @change_audience(role, span, true)
  }
}

// Records that a role can no longer reach these free bytes.
pub fn Space.revoke(edit self, role: Role, spans: [Span]) {
  proved require @audiences.has_role(role)
  claim @has_changed_only_free_reach(old self, role)
  claim every at: Int {
    @is_reached(role, at) == ((old self).is_reached(role, at) and not covers(spans, at))
  }

  for span in spans {
    invariant @has_changed_only_free_reach(old self, role)

    @change_audience(role, span, false)
  }
}

fn Space.change_audience(edit self, role: Role, span: Span, is_granted: Bool) {
  proved require @audiences.has_role(role)
  claim @keeps_setup(old self) and @keeps_blocks(old self)
  claim @has_changed_reach(old self, role, span, is_granted) and (old self).has_no_block_in(span)

  var done = span.start
  while done < span.end {
    invariant @keeps_setup(old self) and @keeps_blocks(old self) and span.start <= done
    invariant @has_changed_reach(
      old self,
      role,
      Span { start: span.start, end: min(done, span.end) },
      is_granted,
    )
    invariant (old self).has_no_block_in(Span { start: span.start, end: min(done, span.end) })

    // This is the check that keeps roles apart, whatever placement has decided.
    gap = @gap_at(done) else panic("a role's reach only changes over free bytes")
    if @roles_of(gap).has(role) == is_granted { panic("the role's reach has changed here") }

    end = min(@segments[gap].span.end, span.end)
    part = @cut_out(gap, Span { start: done, end })
    @change_gap_audience(part, role, is_granted)
    _ = @merge_and_list(part)
    done = end
  }
}

// Takes a gap that's in no list, and adds a role to its audience or removes one.
fn Space.change_gap_audience(edit self, gap: SegmentId, role: Role, is_granted: Bool) {
  proved require @audiences.has_role(role), @is_gap(gap)
  claim @keeps_setup(old self) and @keeps_blocks(old self) and @is_gap(gap)
  claim @has_changed_reach(old self, role, old @segments[gap].span, is_granted)

  Segment { span, audience: was, .. } = @segments[gap]
  audience = if is_granted { @audiences.adding(was, role) } else { @audiences.removing(was, role) }
  if audience == @bins.size { @bins.push(Bins.new()) }
  @audiences.hold(audience)
  @audiences.release(was)
  @segments[gap].audience = audience
  if was == nobody { @unreached_bytes -= span.size() }
  if audience == nobody { @unreached_bytes += span.size() }
}

// Makes a block of part of a gap. The block has the gap's audience.
pub fn Space.occupy(edit self, gap: SegmentId, span: Span) -> SegmentId {
  require @segments[gap].is_gap(), @segments[gap].span.contains(span), not span.is_empty()
  claim @keeps_setup(old self) and @keeps_reach(old self) and @last_serial == old @last_serial + 1
  claim @is_block(result) and not (old self).is_block(result)
  claim @segments[result].span == span and @segments[result].serial == @last_serial
  claim every id: SegmentId { id == result or @keeps_block(old self, id) }

  block = @cut_out(gap, span)
  @block_bytes += span.size()
  @last_serial += 1
  @segments[block].serial = @last_serial
  block
}

// Turns a block back into free space, and returns the gap that it's now part of.
pub fn Space.vacate(edit self, block: SegmentId) -> SegmentId {
  require block != outside, not @segments[block].is_gap()
  claim @keeps_setup(old self) and @keeps_reach(old self) and @last_serial == old @last_serial
  claim @is_gap(result) and @segments[result].span.contains(old @segments[block].span)
  claim not @is_block(block) and every id: SegmentId { id == block or @keeps_block(old self, id) }

  @block_bytes -= @segments[block].span.size()
  @segments[block].serial = no_block
  @merge_and_list(block)
}

// Makes part of a gap a segment of its own, which is in no list.
fn Space.cut_out(edit self, gap: SegmentId, span: Span) -> SegmentId {
  proved require @is_gap(gap), @segments[gap].span.contains(span), span.start < span.end
  claim @is_rearranged(old self) and @is_gap(result) and @segments[result].span == span

  // Blocks are often cut in turn from one long gap, which would go back to just where it is.
  Segment { span: whole, previous_in_bin, is_counted, .. } = @segments[gap]
  keeps_class = span.end < whole.end and class_of(whole.end - span.end) == class_of(whole.size())
  if span.start == whole.start and keeps_class and previous_in_bin == no_head and not is_counted {
    return @split(gap, span.end)
  }

  @remove_from_bin(gap)
  if span.start > whole.start { @add_to_bin(@split(gap, span.start)) }
  if span.end == whole.end { return gap }

  part = @split(gap, span.end)
  @add_to_bin(gap)
  part
}

// Cuts a segment in two, and returns the first part, which is new and in no list.
fn Space.split(edit self, id: SegmentId, at: Int) -> SegmentId {
  proved require @is_gap(id), @segments[id].span.start < at < @segments[id].span.end
  claim @is_rearranged(old self) and @is_gap(result) and @is_gap(id)
  claim @segments[result].span == Span { start: old @segments[id].span.start, end: at }
  claim @segments[id].span == Span { start: at, end: old @segments[id].span.end }

  whole = @segments[id]
  part = Segment { ..whole, span: Span { start: whole.span.start, end: at }, after: id }
  first = @vacant.pop() else u32(@segments.size)
  if first == @segments.size { @segments.push(part) } else { @segments[first] = part }

  if is_landmark(first) { _ = @landmarks.put(at, first) }
  @audiences.hold(part.audience)
  @segments[part.before].after = first
  @segments[id].before = first
  @segments[id].span.start = at
  first
}

// Takes a gap that's in no list, joins it to neighbors of its audience, and returns the result.
fn Space.merge_and_list(edit self, id: SegmentId) -> SegmentId {
  proved require @is_gap(id)
  claim @is_rearranged(old self) and @is_gap(result)
  claim @segments[result].span.contains(old @segments[id].span)

  Segment { before, after, audience, .. } = @segments[id]
  if @segments[before].is_gap() and @segments[before].audience == audience {
    @remove_from_bin(before)
    @join_to_next(before)
  }

  if @segments[after].is_gap() and @segments[after].audience == audience {
    @remove_from_bin(after)
    @join_to_next(id)
    @add_to_bin(after)
    return after
  }

  @add_to_bin(id)
  id
}

// Gives a gap's bytes to the segment after it. What's left has no bytes and no audience.
fn Space.join_to_next(edit self, id: SegmentId) {
  spec next = old @segments[id].after

  proved require @is_gap(id), @is_gap(@segments[id].after)
  proved require @segments[@segments[id].after].audience == @segments[id].audience
  claim @is_rearranged(old self)
  claim @is_gap(next)
    and @segments[next].span
      == Span { start: old @segments[id].span.start, end: old @segments[next].span.end }

  Segment { span, before, after, audience, .. } = @segments[id]
  if is_landmark(id) { _ = @landmarks.remove(span.end) }
  @segments[after].span.start = span.start
  @segments[after].before = before
  @segments[before].after = after
  @segments[id].span.end = span.start
  @segments[id].audience = nobody
  @audiences.release(audience)
  @vacant.push(id)
}

inline fn Space.add_to_bin(edit self, id: SegmentId) {
  claim @is_relisted(old self)

  Segment { span, audience, .. } = @segments[id]
  class = class_of(span.size())
  edit bins = @bins[audience]
  next = bins.head(class)
  bins.set_head(class, id)
  bins.lists[class].note_added()
  @segments[id].previous_in_bin = no_head
  @segments[id].next_in_bin = next
  @segments[id].is_counted = false
  if next != no_head { @segments[next].previous_in_bin = id }
  if bins.lists[class].is_due_a_count() { @count_gaps(FreeList { audience, class }) }
}

// Adds the gaps at the head of a list to its census.
fn Space.count_gaps(edit self, list: FreeList) {
  claim @is_relisted(old self)

  var id = @bins[list.audience].head(list.class)
  for _ in 0..@bin_of(list).uncounted {
    @bins[list.audience].lists[list.class].count(@segments[id].span)
    @segments[id].is_counted = true
    id = @segments[id].next_in_bin
  }
}

inline fn Space.remove_from_bin(edit self, id: SegmentId) {
  claim @is_relisted(old self)

  Segment { span, audience, previous_in_bin: previous, next_in_bin: next, .. } = @segments[id]
  class = class_of(span.size())
  @bins[audience].lists[class].note_removed(span, @segments[id].is_counted)
  if next != no_head { @segments[next].previous_in_bin = previous }
  if previous != no_head {
    @segments[previous].next_in_bin = next
  } else {
    @bins[audience].set_head(class, next)
  }
}

// The rest of this file defines the terms that callers' proofs use.

// Whether the records say that a role can reach the byte at this offset.
pub spec fn Space.is_reached(self, role: Role, offset: Int) -> Bool {
  any segment in @segments {
    segment.span.has(offset) and @audiences.includes(segment.audience, role)
  }
}

pub spec fn Space.is_block(self, id: SegmentId) -> Bool {
  outside < id < @segments.size and @segments[id].serial != no_block
}

pub spec fn Space.is_gap(self, id: SegmentId) -> Bool {
  id < @segments.size and @segments[id].serial == no_block and is_used(@segments[id])
}

// Whether a segment was the same block earlier, or else wasn't a block then either.
pub spec fn Space.keeps_block(self, earlier: Space, id: SegmentId) -> Bool {
  if not earlier.is_block(id) { return not @is_block(id) }
  @is_block(id)
    and @segments[id].span == earlier.segments[id].span
    and @segments[id].serial == earlier.segments[id].serial
}

pub spec fn Space.keeps_blocks(self, earlier: Space) -> Bool {
  @last_serial == earlier.last_serial and every id: SegmentId { @keeps_block(earlier, id) }
}

pub spec fn Space.keeps_reach(self, earlier: Space) -> Bool {
  every role: Role {
    every at: Int { @is_reached(role, at) == earlier.is_reached(role, at) }
  }
}

// Whether the only changes of reach are this role's, and none of them is in a block.
pub spec fn Space.has_changed_only_free_reach(self, earlier: Space, role: Role) -> Bool {
  @keeps_setup(earlier) and @keeps_blocks(earlier) and every each: Role {
    every at: Int {
      if each != role or earlier.is_in_block(at) {
        @is_reached(each, at) == earlier.is_reached(each, at)
      }
    }
  }
}

pub spec fn Space.is_in_block(self, offset: Int) -> Bool {
  any id: SegmentId { @is_block(id) and @segments[id].span.has(offset) }
}

pub spec fn Space.keeps_setup(self, earlier: Space) -> Bool {
  @heap == earlier.heap and @audiences.task_count == earlier.audiences.task_count
}
