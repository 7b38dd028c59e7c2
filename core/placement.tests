// Checks which place a block gets, and which windows cover it, in scenes of one task.
import ./protection { give }
import ./role { role_of }
import ./span { bytes }
import ./window { Kind }

// One task, whose windows and blocks a test lays out by hand.
type Scene { setup: Setup, space: Space, protection: Protection = Protection.new(0) }

fn Scene.new(start: Int, end: Int) -> Scene {
  setup = Setup { task_count: 1, heap_start: start, heap_size: end - start, min_slice: 8, grain: 2 }
  Scene { setup, space: Space.new(bytes(start, end), 1) }
}

fn Scene.place(self, size: Int, alignment: Int = 2, kind: Kind = :writable) -> Text {
  chosen =
    plan(@setup, @space, [@protection], Request { roles: [role_of(0, kind)], size, alignment })
  "{chosen.block.start}: {chosen.windows[0].map(window => "{window}").join(", ")}"
}

test "a block goes in the window whose slices waste less, though the other has a tighter gap" {
  var scene = Scene.new(0, 1024)
  give(edit scene.protection, edit scene.space, bytes(0, 448), 6)
  give(edit scene.protection, edit scene.space, bytes(512, 576), 5)
  give(edit scene.protection, edit scene.space, bytes(768, 1024), 5)
  expect scene.place(32)
    == "576: 512 bytes at 0 [#######.], 256 bytes at 512 [###.....], 256 bytes at 768 [########]"
}

test "where two windows have a byte, the shorter slice is enabled" {
  var scene = Scene.new(0, 512)
  give(edit scene.protection, edit scene.space, bytes(0, 8), 3)
  give(edit scene.protection, edit scene.space, bytes(64, 512), 6)
  expect scene.place(8) == "8: 64 bytes at 0 [##......], 512 bytes at 0 [.#######]"
}

// At either end of the free bytes it would take 32.
test "a block straddles two windows if that wastes less" {
  var scene = Scene.new(208, 312)
  give(edit scene.protection, edit scene.space, bytes(208, 224), 4)
  give(edit scene.protection, edit scene.space, bytes(272, 312), 3)
  expect scene.place(22) == "240: 128 bytes at 128 [.....#.#], 64 bytes at 256 [#.#####.]"
}

test "of two places that waste the same, a block takes the one in the tighter gap" {
  var scene = Scene.new(0, 512)
  give(edit scene.protection, edit scene.space, bytes(128, 256), 5)
  give(edit scene.protection, edit scene.space, bytes(320, 512), 5)
  expect scene.place(32).starts_with("256:")
}

// At 160 it would waste the same, but leave free bytes on both sides.
test "a block goes at the far end of a gap if that wastes less than the near end" {
  var scene = Scene.new(0, 256)
  give(edit scene.protection, edit scene.space, bytes(248, 256), 5)
  expect scene.place(72) == "176: 256 bytes at 0 [.....###]"
}

// Widening takes 448 bytes. Spending takes 8, and a window's price is two thirds of the headroom.
test "a window is spent only if that's cheaper than widening" {
  var scene = Scene.new(0, 4096)
  give(edit scene.protection, edit scene.space, bytes(0, 64), 3)
  scene.setup.headroom = 659
  expect scene.place(8, 1024) == "1024: 64 bytes at 0 [########], 64 bytes at 1024 [#.......]"
  scene.setup.headroom = 660
  expect scene.place(8, 1024) == "1024: 2048 bytes at 0 [#...#...]"
}

// Widening is best at 512, for 192 bytes. A window at 1024 has room to grow, and costs 180 + 8.
test "a window is spent in its own best place, and not where widening would have been" {
  var scene = Scene.new(0, 4096)
  give(edit scene.protection, edit scene.space, bytes(0, 64), 3)
  scene.setup = Setup { ..scene.setup, windows_per_task: 13, headroom: 1080 }
  expect scene.place(8, 512) == "1024: 64 bytes at 0 [########], 64 bytes at 1024 [#.......]"
}

// The shortest window for the last 32 bytes would leave the rest to a slice of 256.
test "a new window takes more of a block if that saves enabling a long slice" {
  var scene = Scene.new(0, 704)
  give(edit scene.protection, edit scene.space, bytes(0, 256), 8)
  holder = Holder { side: scene.protection.side(:writable) }
  offer = holder.new_window_offer(scene.setup, bytes(448, 544), bytes(512, 544), bytes(0, 704))
  expect offer?.cost == 256
}

test "a block goes past the free bytes that its task reaches through the other kind" {
  var scene = Scene.new(0, 128)
  give(edit scene.protection, edit scene.space, bytes(0, 2), 4)
  give(edit scene.protection, edit scene.space, bytes(16, 32), 4, :read_only)
  expect scene.place(8, kind: :read_only) == "32: 128 bytes at 0 [.##.....] read-only"
}

test "a window of the other kind is never widened, and leaves one fewer to spend" {
  var scene = Scene.new(0, 4096)
  give(edit scene.protection, edit scene.space, bytes(0, 64), 3)
  scene.setup.windows_per_task = 1
  expect scene.place(8, kind: :read_only) fails :cannot_cover
}
