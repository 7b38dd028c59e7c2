// Finds an audience's gaps by their size. It has a free list for each class of sizes, which is
// linked through the gaps' own segments, with the newest gap at its head.
//
// A block takes the first gap that fits, so a change to the order of a list changes the answers.
import ./census { Census }
import ./segment { Segment, SegmentId, outside }
import ./span { Span }

// Sizes below 16 have a class each, and from there on every doubling is split into eight.
fn class_of(size: Int) -> Int {
  shift = max(size.bit_width() - 4, 0)
  shift * 8 + (size >> shift)
}

pub fn least_size_in(class: Int) -> Int {
  shift = max(class / 8 - 1, 0)
  (class - shift * 8) << shift
}

// All of one audience's lists.
pub type FreeLists {
  by_class: List<FreeList> = [],
  in_use: [u64; 7] = [0; 7],  // A bit for the class of any Size, which is set if it has gaps.
}

// A list's newest gaps aren't counted. The rest are in its census, which only a long list has.
pub type FreeList { head: SegmentId = outside, uncounted: u32 = 0, census: Box<Census>? = none }

pub fn FreeLists.new() -> FreeLists { FreeLists {} }

pub fn FreeLists.of_class(self, class: Int) -> read FreeList { @by_class[class] }

// Visits the classes that have gaps, from that of this size upward, until `visit` returns false.
pub fn FreeLists.each_class(self, from_size: Int, visit: fn(Int) -> Bool) {
  var class = class_of(from_size)
  while @next_in_use(class) is some(found) {
    if not visit(found) { return }
    class = found + 1
  }
}

// The same, for those classes' lists.
pub fn FreeLists.each_list(self, from_size: Int, visit: fn(FreeList) -> Bool) {
  @each_class(from_size, class => visit(@by_class[class]))
}

// Returns the first class from this one on whose list isn't empty.
fn FreeLists.next_in_use(self, from: Int) -> Int? {
  var wanted = u64.max_value() <<% (from & 63)
  for word in (from >> 6)..@in_use.size {
    found = @in_use[word] & wanted
    if found != 0 { return word * 64 + found.trailing_zeros() }
    wanted = u64.max_value()
  }

  none
}

// Returns the first gap that's at the head of a list and has room for a block.
pub fn FreeLists.fitting_head(self, segments: [Segment], size: Int, alignment: Int) -> SegmentId? {
  var class = class_of(size)
  while @next_in_use(class) is some(found) {
    head = @by_class[found].head
    if segments[head].span.has_room(size, alignment) { return head }
    class = found + 1
  }

  none
}

// Walks the lists to the first gap that has room for a block, and then as far again. Returns all
// those on the way that have room. A list with none is skipped, but counts as walked.
pub fn FreeLists.fitting_gaps(
  self,
  segments: [Segment],
  size: Int,
  alignment: Int,
) -> List<SegmentId> {
  var fitting = List<SegmentId>(), walked = 0, limit = Int.max_value()
  @each_list(size, list => {
    if list.has_room(segments, size, alignment) {
      list.each_gap(segments, id => {
        if segments[id].span.has_room(size, alignment) {
          if fitting.is_empty() { limit = 2 * walked }
          fitting.push(id)
        }

        walked += 1
        walked < limit
      })
    } else {
      walked += list.length()
    }

    walked < limit
  })

  fitting
}

// Puts a gap at the head of the list for its size.
pub inline fn FreeLists.add(edit self, edit segments: [Segment], id: SegmentId) {
  claim are_relisted(segments, old segments)

  class = class_of(segments[id].span.size())
  if class >= @by_class.size { @by_class.grow_to(class + 1, FreeList {}) }
  @in_use[class >> 6] |= u64(1) << (class & 63)
  @by_class[class].add(edit segments, id)
}

// Takes a gap out of its list, which has to come before any change to its size or its audience.
pub inline fn FreeLists.remove(edit self, edit segments: [Segment], id: SegmentId) {
  claim are_relisted(segments, old segments)

  class = class_of(segments[id].span.size())
  edit list = @by_class[class]
  list.remove(edit segments, id)
  if list.head == outside { @in_use[class >> 6] &= ~(u64(1) << (class & 63)) }
}

// Whether removing a gap, and adding it again at this size, would leave the lists as they are.
pub fn keeps_its_place(gap: Segment, size: Int) -> Bool {
  class_of(size) == class_of(gap.span.size())
    and gap.previous_in_list == outside
    and not gap.is_counted
}

inline fn FreeList.add(edit self, edit segments: [Segment], id: SegmentId) {
  claim are_relisted(segments, old segments)

  segments[id].previous_in_list = outside
  segments[id].next_in_list = @head
  segments[id].is_counted = false
  if @head != outside { segments[@head].previous_in_list = id }
  @head = id
  @uncounted += 1
  if @is_due_a_count() { @count_newest(edit segments) }
}

inline fn FreeList.remove(edit self, edit segments: [Segment], id: SegmentId) {
  claim are_relisted(segments, old segments)

  Segment { span, previous_in_list: previous, next_in_list: next, is_counted, .. } = segments[id]
  if is_counted { @remove_from_census(span) } else { @uncounted -= 1 }
  if next != outside { segments[next].previous_in_list = previous }
  if previous != outside { segments[previous].next_in_list = next } else { @head = next }
}

// Most gaps are soon used or merged, so counting each at once would only slow ordinary traffic. A
// list that's known to be long has smaller batches, whose gaps are still in the cache.
fn FreeList.is_due_a_count(self) -> Bool {
  @uncounted > if @census is none { 256 } else { 32 }
}

// Adds the gaps that aren't counted to the census.
fn FreeList.count_newest(edit self, edit segments: [Segment]) {
  claim are_relisted(segments, old segments)

  if @census is none { @census = Box.of(Census.new()) }
  edit census = @census else panic("the list has a census now")
  var id = @head
  for _ in 0..@uncounted {
    census.add(segments[id].span)
    segments[id].is_counted = true
    id = segments[id].next_in_list
  }

  @uncounted = 0
}

fn FreeList.remove_from_census(edit self, gap: Span) {
  edit census = @census else panic("a gap that's counted is in a census")
  census.remove(gap)
  if census.size == 0 { @census = none }
}

pub fn FreeList.length(self) -> Int { Int(@uncounted) + (@census?.size else 0) }

// Whether any of a list's gaps has room for a block. It needs no walk of a long list.
pub fn FreeList.has_room(self, segments: [Segment], size: Int, alignment: Int) -> Bool {
  var has_room = false
  @each_sample(segments, sample => {
    has_room = sample.has_room(size, alignment)
    not has_room
  })

  has_room
}

// Visits spans that stand for a list's gaps, until `visit` returns false. Each gap has a sample of
// its own shape that's no higher than it is.
pub fn FreeList.each_sample(self, segments: [Segment], visit: fn(Span) -> Bool) {
  var id = @head
  for _ in 0..@uncounted {
    if not visit(segments[id].span) { return }
    id = segments[id].next_in_list
  }

  if @census is some(census) { census.each_sample(visit) }
}

// Visits a list's gaps from its head, until `visit` returns false.
pub fn FreeList.each_gap(self, segments: [Segment], visit: fn(SegmentId) -> Bool) {
  var id = @head
  while id != outside and visit(id) { id = segments[id].next_in_list }
}

// A gap that a sweep has come to. Each of the list's gaps that's yet to be visited starts either
// below the sweep's first segment, or at `swept_to` or above.
pub data Stop { gap: SegmentId, swept_to: Int }

// Visits each of a list's gaps until `visit` returns false, starting with those from this segment
// upward, in order of address. That order is given up after as many segments as the list has gaps,
// since they may be few and far apart.
pub fn FreeList.sweep(self, segments: [Segment], first: SegmentId, visit: fn(Stop) -> Bool) {
  (audience, class) = (segments[@head].audience, class_of(segments[@head].span.size()))
  start = segments[first].span.start
  var swept = Span { start, end: start }, id = first
  for _ in 0..@length() {
    if id == outside { break }
    segment = segments[id]
    swept.end = segment.span.end
    is_in_list =
      segment.is_gap() and segment.audience == audience and class_of(segment.span.size()) == class
    if is_in_list and not visit(Stop { gap: id, swept_to: swept.end }) { return }
    id = segment.after
  }

  @each_gap(segments, gap => {
    swept.contains(segments[gap].span) or visit(Stop { gap, swept_to: swept.end })
  })
}

// Whether the segments are as they were, apart from their places in the lists.
pub spec fn are_relisted(segments: [Segment], earlier: [Segment]) -> Bool {
  segments.size == earlier.size and every id, segment in segments {
    was = earlier[id]
    segment.span == was.span
      and segment.audience == was.audience
      and segment.serial == was.serial
      and segment.before == was.before
      and segment.after == was.after
  }
}
