import ./span { bytes }
import ./window { Sketch, draw }

const usual = Setup { task_count: 2, heap_size: 4096 }

// Gives a task a block, with a new window of eight slices around it.
pub fn give(
  edit protection: Protection,
  edit space: Space,
  block: Span,
  slice_order: Int,
  kind: Kind = :writable,
) {
  var window = Window.around(block.start, slice_order + 3, slice_order, kind)
  window.cover(block)
  protection.load(edit space, kind, protection.windows_of(kind) + [window])
  _ = space.occupy(space.gap_at(block.start) else panic("the block's bytes are free"), block)
}

test "a clearing takes in the task's own blocks, and stops at another's" {
  var space = Space.new(bytes(0, 1024), 2)
  var ours = Protection.new(0)
  var theirs = Protection.new(1)
  give(edit ours, edit space, bytes(32, 40), 5)
  give(edit theirs, edit space, bytes(168, 176), 5)
  expect ours.side(:writable).clearing_around(space, bytes(64, 100)) == bytes(0, 168)

  var slices = List<Span>()
  expect ours.side(:writable)
    .slices_for(none, bytes(40, 100), bytes(0, 168), (_, slice) => slices.push(slice))
  expect slices == [bytes(64, 96), bytes(96, 128)]
  expect not ours.side(:writable).slices_for(none, bytes(128, 161), bytes(0, 168), (_, _) => {})
  expect ours.side(:writable).beyond_windows(bytes(128, 161), bytes(0, 168)) == bytes(160, 161)
}

test "a window can be widened until a slice would take in another task's block" {
  var space = Space.new(bytes(0, 4096), 2)
  var ours = Protection.new(0)
  var theirs = Protection.new(1)
  give(edit ours, edit space, bytes(0, 8), 5)
  give(edit theirs, edit space, bytes(160, 168), 5)
  widenings = ours.side(:writable).widenings(space, usual)
  expect widenings.map(each => (each.window.length(), each.cost)) == [(512, 32), (1024, 96)]
}

test "a clearing stops at the free bytes that the task reaches through the other kind" {
  var space = Space.new(bytes(0, 1024), 1), ours = Protection.new(0)
  kind = each(Kind.all)
  give(edit ours, edit space, bytes(32, 40), 5, kind.other())
  give(edit ours, edit space, bytes(184, 192), 5, kind.other())
  expect ours.side(kind).clearing_around(space, bytes(96, 100)) == bytes(64, 160)
}

// The slice from 0 to 128 would have no other block in it, but its upper half is in reach already.
test "a window can be widened until a slice would take in free bytes of the other kind" {
  var space = Space.new(bytes(0, 4096), 1), ours = Protection.new(0)
  kind = each(Kind.all)
  give(edit ours, edit space, bytes(0, 8), 5, kind)
  var other = Window.around(0, 8, 5, kind.other())
  other.cover(bytes(64, 128))
  ours.load(edit space, kind.other(), [other])
  expect ours.side(kind).widenings(space, usual).map(each => each.window.length()) == [512]
}

test "loading one kind of window leaves the other as it was" {
  var space = Space.new(bytes(0, 1024), 1), ours = Protection.new(0)
  kind = each(Kind.all)
  give(edit ours, edit space, bytes(0, 8), 5, kind.other())
  others = copy ours.windows
  give(edit ours, edit space, bytes(32, 40), 5, kind)
  expect ours.windows.map(window => window.kind) == [:writable, :read_only]
  block = space.segments.find_where(each => each.span == bytes(32, 40)) else panic("it was given")
  _ = space.vacate(u32(block))
  ours.load(edit space, kind, [])
  expect ours.windows == others
}

test "a window is given back once another reaches all that it does" {
  var space = Space.new(bytes(0, 4096), 1), ours = Protection.new(0)
  give(edit ours, edit space, bytes(0, 8), 5)
  give(edit ours, edit space, bytes(64, 512), 6)
  expect ours.windows.size == 2
  give(edit ours, edit space, bytes(512, 1024), 10)
  expect ours.windows.map(window => window.length()) == [8192]
}

test "a window is given back once two others reach all that it does between them" {
  var windows: List<Window> = [
    Window.around(0, 11, 8, :writable),
    Window.around(0, 12, 9, :writable),
    Window.around(0, 13, 10, :writable),
  ]
  for index, slices in [u64(0b11_1100), 0b1111_0100, 0b1_0001] { windows[index].enable(slices) }

  var space = Space.new(bytes(0, 8192), 1), ours = Protection.new(0)
  ours.load(edit space, :writable, windows)
  expect ours.windows.map(window => window.length()) == [4096, 8192]
}

test "a slice goes off once all of it is free, and a window with its last slice" {
  var space = Space.new(bytes(0, 1024), 1)
  var ours = Protection.new(0)
  var window = Window.around(0, 8, 5, :writable)
  window.enable(0b11)
  ours.load(edit space, :writable, [window])
  ours.trim(edit space, :writable, bytes(1, 1024), usual)
  expect ours.windows.map(each => each.enabled) == [1] and ours.writable.size() == 32
  ours.trim(edit space, :writable, bytes(0, 1024), usual)
  expect ours.windows.is_empty()
}

test "the windows that are kept reach the same bytes, and each is needed" (sketches: [Sketch]) {
  windows = sketches.map(draw)
  var space = Space.new(bytes(0, 256), 1), ours = Protection.new(0)
  ours.load(edit space, :writable, windows)
  counts = List.filled_by(256, at => ours.windows.count(window => window.reaches(at)))
  for at, count in counts {
    expect (count > 0) == windows.any(window => window.reaches(at))
  }

  for kept in ours.windows {
    expect counts.size.any_below(at => counts[at] == 1 and kept.reaches(at))
  }
}
