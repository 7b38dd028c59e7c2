// Ties a run of ones in a mask to the bytes of its slices.
part of window

// Whether the first mask has the second's bits and those from `first` up to `end`, and no more.
spec fn differ_by_run(whole: u64, rest: u64, first: Int, end: Int) -> Bool {
  every n in 0..64 { is_set(whole, n) == (first <= n < end or is_set(rest, n)) }
}

spec fn Window.is_in_slices(self, first: Int, end: Int, at: Int) -> Bool {
  require 0 <= first, 0 <= end

  @base + (first << @slice_order) <= at < @base + (end << @slice_order)
}

proof fn run_has_its_slices(window: Window, whole: u64, rest: u64, first: Int, end: Int, at: Int) {
  require 0 <= first < end <= 64, window.has_slices(whole), differ_by_run(whole, rest, first, end)
  claim window.would_allow(whole, at)
    == (window.is_in_slices(first, end, at) or window.would_allow(rest, at))

  // The mask has no bit past the last slice, so the run ends inside the window.
  prove end <= 1 << (window.order - window.slice_order)

  // That turns the slices' numbers into offsets.
  slices_hold_their_bytes(window, first, end, at)
}

proof fn slices_hold_their_bytes(window: Window, first: Int, end: Int, at: Int) {
  require 0 <= first < end <= 1 << (window.order - window.slice_order)

  spec slice = (at - window.base) / (1 << window.slice_order)
  spec is_inside = window.base <= at < window.base + (1 << window.order)
  claim if is_inside { 0 <= slice < 64 }
  claim window.is_in_slices(first, end, at) == (is_inside and first <= slice < end)
}
