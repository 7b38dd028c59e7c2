const usual = Setup { task_count: 2, heap_size: 4096 }

test "each field that the controller couldn't have is named" {
  expect usual.check() succeeds
  expect Setup { ..usual, task_count: each(0, 1 << 32) }.check() fails :task_count
  expect Setup { ..usual, windows_per_task: 0 }.check() fails :windows_per_task
  expect Setup { ..usual, slices_per_window: each(0, 3, 128) }.check() fails :slices_per_window
  expect Setup { ..usual, min_slice: each(0, 48, 1 << 54) }.check() fails :min_slice
  expect Setup { ..usual, grain: each(-8, 64) }.check() fails :grain
  expect Setup { ..usual, heap_start: each(-32, 8) }.check() fails :heap_start
  expect Setup { ..usual, heap_size: each(0, 100) }.check() fails :heap_size
  expect Setup { ..usual, heap_start: 1 << 56 }.check() fails :heap_size
}

test "headroom can't be negative, or more than the heap" {
  expect Setup { ..usual, headroom: each(-1, 4097) }.check() fails :headroom
}

test "a span that crosses a boundary needs a window that has both sides" {
  expect "{usual.shortest_window(Span { start: 300, end: 301 }, :writable)}"
    == "256 bytes at 256 [........]"
  expect usual.shortest_window(Span { start: 512, end: 1024 }, :writable).length() == 512
  expect usual.shortest_window(Span { start: 1020, end: 1028 }, :writable).length() == 2048
}
