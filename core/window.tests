import ./span { bytes }

// A window of 256 bytes at 512, whose slices are 32 bytes long.
fn sample(enabled: u64, kind: Kind = :writable) -> Window {
  Window { base: 512, order: 8, slice_order: 5, enabled, kind }
}

// Describes a window of eight slices in the first 256 bytes, for other modules' tests to generate.
pub data Sketch { offset: u8, slice_order: Int where 0 <= it <= 5, enabled: u8 }

pub fn draw(sketch: Sketch) -> Window {
  var window = Window.around(sketch.offset, sketch.slice_order + 3, sketch.slice_order, :writable)
  window.enable(sketch.enabled)
  window
}

test "a window is aligned to its length" {
  expect Window.around(700, 8, 5, :writable) == sample(0)
  expect "{sample(0b110)}" == "256 bytes at 512 [.##.....]"
}

test "a range touches the slices that have its bytes" {
  expect sample(0).slices_touching(bytes(544, 577)) == 0b110
  expect sample(0).slices_touching(bytes(0, 513)) == 1
  expect sample(0).slices_touching(bytes(0, 512)) == 0
    and sample(0).slices_touching(bytes(768, 999)) == 0
  expect Window.around(0, 6, 0, :writable).slices_touching(bytes(0, 64)) == u64.max_value()
}

test "an access faults at its first byte outside the enabled slices" {
  windows = [sample(0b110)]
  access = each(Access.all)
  expect first_fault(windows, 544, 64, access) is none
  expect first_fault(windows, 543, 65, access) == 543
  expect first_fault(windows, 544, 65, access) == 608
  expect first_fault([], 5, 1, access) == 5 and first_fault([], 5, 0, access) is none
}

test "an access may cross windows, and a slice that's off hides no other window" {
  inner = Window { base: 544, order: 5, slice_order: 2, enabled: 0xff, kind: :writable }
  access = each(Access.all)
  expect first_fault([sample(0b101), inner], 512, 96, access) is none
}

test "a read may cross from one kind of window to the other, but a write needs a writable one" {
  windows = [sample(0b010, :read_only), sample(0b101)]
  expect first_fault(windows, 512, 100, :read) == 608
  expect first_fault(windows, 512, 100, :write) == 544
  expect first_fault(windows, 576, 32, :write) is none
  expect first_fault(windows, 544, 0, :write) is none
}

test "a read-only window says so, and stays so when it's doubled or halved" {
  window = sample(0b110, :read_only)
  expect "{window}" == "256 bytes at 512 [.##.....] read-only"
  (lower, upper) = window.halves()
  expect [window.doubled(), lower, upper].all(each => each.kind == :read_only)
}

test "runs of slices are found up to the last bit of the mask" {
  var runs = List<(Int, Int)>()
  window = Window.around(0, 6, 0, :writable)
  for mask in [u64(0xc000_0000_0000_0007), u64.max_value()] {
    window.each_run(mask, run => runs.push((run.start, run.end)))
  }

  expect runs == [(0, 3), (62, 64), (0, 64)]
}

test "a slice that's only partly in a span isn't one of its whole slices" {
  expect sample(0).whole_slices_in(bytes(513, 639)) == bytes(544, 608)
  expect sample(0).whole_slices_in(bytes(0, 999)) == bytes(512, 768)
  expect sample(0).whole_slices_in(bytes(513, 575)).is_empty()
}

test "doubling a window joins its slices in pairs" {
  var upper = Window.around(768, 8, 5, :writable)
  upper.enable(0b1000_0110)
  expect "{upper.doubled()}" == "512 bytes at 512 [....##.#]"
  expect upper.doubled().reaches_beyond([upper]) and not upper.reaches_beyond([upper.doubled()])
  expect sample(0b101).reaches_beyond([sample(0b110)])
  expect not sample(0b101).reaches_beyond([sample(0b111)])
}
