// The controller's protection windows, and how it checks an access against them.
part proofs/window

import ./align { align_down, align_up }
import ./span { Span }

// The base-2 logarithm of a length. Every offset is a Size, so no window has to be longer.
pub type Order = Int where 0 <= it <= 56

// What a window lets its task do with the bytes in its enabled slices.
pub type Kind = writable | read_only

internal fn Kind.other(self) -> Kind {
  if self == :writable { :read_only } else { :writable }
}

pub type Access = read | write

// The settings of one window. The `where` is what the controller asks of any that it loads.
pub type Window {
  pub readonly base: Size,
  pub readonly order: Order,  // The window is 1 << order bytes long.
  pub readonly slice_order: Order,  // Each slice is 1 << slice_order bytes long.
  pub readonly enabled: u64,  // Bit n is set if slice n, counting from the base, is switched on.
  pub readonly kind: Kind,
} where slice_order <= order <= slice_order + 6 and base & ((1 << order) - 1) == 0
  claim @has_slices(@enabled)

Window is Equal

pub Window is Shown {
  fn text(self) -> Text {
    var slices = ""
    for slice in 0..@slice_count() {
      slices.push(if @is_enabled(slice) { '#' } else { '.' })
    }

    mark = if @kind == :read_only { " read-only" } else { "" }
    "{@length()} bytes at {@base} [{slices}]{mark}"
  }
}

// Returns the window of this shape that contains the offset, with every slice off.
internal fn Window.around(offset: Int, order: Int, slice_order: Int, kind: Kind) -> Window {
  Window { base: align_down(offset, 1 << order), order, slice_order, enabled: 0, kind }
}

pub fn Window.length(self) -> Int { 1 << @order }

pub fn Window.end(self) -> Int { @base + @length() }

pub fn Window.slice_length(self) -> Int { 1 << @slice_order }

pub fn Window.slice_count(self) -> Int { 1 << (@order - @slice_order) }

pub fn Window.is_enabled(self, slice: Int) -> Bool {
  require 0 <= slice < 64

  (@enabled >> slice) & 1 == 1
}

// Whether a mask has no bit past this window's last slice.
internal spec fn Window.has_slices(self, slices: u64) -> Bool {
  @order - @slice_order == 6 or slices >> (1 << (@order - @slice_order)) == 0
}

// Whether the byte at this offset is in an enabled slice, so that the window's task can read it.
pub fn Window.reaches(self, offset: Int) -> Bool {
  claim result == @allows(offset)

  @base <= offset < @end() and @is_enabled(@slice_at(offset))
}

internal fn Window.slice_at(self, offset: Int) -> Int { (offset - @base) >> @slice_order }

internal fn Window.slice_start(self, slice: Int) -> Int { @base + (slice << @slice_order) }

internal fn Window.slice_span(self, slice: Int) -> Span {
  Span { start: @slice_start(slice), end: @slice_start(slice + 1) }
}

internal fn Window.span(self) -> Span { Span { start: @base, end: @end() } }

// Returns a mask of the slices that have any of these bytes.
internal fn Window.slices_touching(self, span: Span) -> u64 {
  claim @has_slices(result)

  inside = span.overlap(@span())
  if inside.is_empty() { return 0 }
  (first, last) = (@slice_at(inside.start), @slice_at(inside.end - 1))
  (u64.max_value() <<% first) & (u64.max_value() >> (63 - last))
}

// Returns the bytes of the slices that lie wholly inside a span.
internal fn Window.whole_slices_in(self, span: Span) -> Span {
  step = @slice_length()
  Span { start: align_up(span.start, step), end: align_down(span.end, step) }.overlap(@span())
}

// Visits the bytes of each unbroken run of slices in a mask.
internal fn Window.each_run(self, slices: u64, visit: fn(Span)) {
  var left = slices
  while left != 0 { visit(@take_run(edit left)) }
}

// Removes the lowest unbroken run of slices from a mask, and returns its bytes.
internal fn Window.take_run(self, edit slices: u64) -> Span {
  proved require slices != 0
  claim result.start < result.end
  claim if @has_slices(old slices) { @has_slices(slices) }
  claim every at: Int {
    if @has_slices(old slices) {
      @would_allow(old slices, at) == (result.has(at) or @would_allow(slices, at))
    }
  }

  (first, count) = take_lowest_ones(edit slices)
  prove every at: Int {
    if @has_slices(old slices) {
      @would_allow(old slices, at)
        == (@is_in_slices(first, first + count, at) or @would_allow(slices, at))
    }
  } by {
    run_has_its_slices(self, old slices, slices, first, first + count, at)
  }

  Span { start: @slice_start(first), end: @slice_start(first + count) }
}

// Clears the lowest unbroken run of ones, and returns where it started and how many it had.
fn take_lowest_ones(edit mask: u64) -> (Int, Int) {
  proved require mask != 0
  claim 0 <= result.0 and 1 <= result.1 and result.0 + result.1 <= 64 and mask <= old mask
  claim differ_by_run(old mask, mask, result.0, result.0 + result.1) by bits

  first = mask.trailing_zeros()
  count = (~(mask >> first)).trailing_zeros()
  mask &= mask +% (u64(1) << first)  // The carry clears the run.
  (first, count)
}

internal fn Window.enable(edit self, slices: u64) {
  proved require @has_slices(slices)

  @enabled |= slices
}

// Switches on each slice that has any of these bytes.
internal fn Window.cover(edit self, span: Span) { @enable(@slices_touching(span)) }

internal fn Window.disable(edit self, slices: u64) { @enabled &= ~slices }

// Returns the window of twice the length, whose slices reach all that these do, and perhaps more.
internal fn Window.doubled(self) -> Window {
  claim result.order == @order + 1 and result.slice_order == @slice_order + 1
  claim result.kind == @kind

  var wider = Window.around(@base, @order + 1, @slice_order + 1, @kind)
  @each_run(@enabled, run => wider.cover(run))
  wider
}

// Returns the two windows of half the length that make up this one, with every slice off.
internal fn Window.halves(self) -> (Window, Window) {
  lower = Window.around(@base, @order - 1, @slice_order - 1, @kind)
  (lower, Window.around(lower.end(), lower.order, lower.slice_order, @kind))
}

// Whether this window reaches a byte that none of the others does.
internal fn Window.reaches_beyond(self, others: [Window]) -> Bool {
  var left = @enabled
  while left != 0 {
    run = @take_run(edit left)
    if first_fault(others, run.start, run.size(), :read) is not none { return true }
  }

  false
}

// Simulates an access. Returns the offset of its first byte that no window permits it at, if any.
pub fn first_fault(windows: [Window], offset: Int, size: Size, access: Access) -> Int? {
  claim if result is some(at) {
    offset <= at < offset + size and not permits(windows, at, access)
  }

  claim every at in offset..(result else offset + size) { permits(windows, at, access) }

  var at = offset
  while at - offset < size {
    invariant offset <= at and every done in offset..at { permits(windows, done, access) }

    window =
      windows.first_where(each => each.kind.suits(access) and each.reaches(at)) else return at
    at = window.slice_start(window.slice_at(at) + 1)
  }

  none
}

fn Kind.suits(self, access: Access) -> Bool { self == :writable or access == :read }

// The controller's rule for one byte, in plain arithmetic.
pub spec fn Window.allows(self, offset: Int) -> Bool { @would_allow(@enabled, offset) }

internal spec fn Window.would_allow(self, enabled: u64, offset: Int) -> Bool {
  @base <= offset < @base + (1 << @order)
    and is_set(enabled, (offset - @base) / (1 << @slice_order))
}

pub spec fn allows(windows: [Window], offset: Int) -> Bool {
  any window in windows { window.allows(offset) }
}

// Whether a byte is in an enabled slice of this kind.
pub spec fn enables(windows: [Window], kind: Kind, offset: Int) -> Bool {
  any window in windows { window.kind == kind and window.allows(offset) }
}

// A read needs an enabled slice of either kind, and a write needs a writable one.
pub spec fn permits(windows: [Window], offset: Int, access: Access) -> Bool {
  match access {
    :read => allows(windows, offset)
    :write => enables(windows, :writable, offset)
  }
}

spec fn is_set(mask: u64, bit: Int) -> Bool { (mask >> bit) % 2 == 1 }
