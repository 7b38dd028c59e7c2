const roomy = Setup { task_count: 2, heap_size: 1 << 16, headroom: 1024 }

test "the room to grow is the longest window that would fit" (a: u8, b: u8, c: u8) {
  [start, offset, last] = [Int(a), Int(b), Int(c)].sorted() else panic("there are three")
  stretch = Span { start, end: last + 1 }
  fitting = List.filled_by(9, order => 1 << order).filter(length => {
    base = offset - offset % length
    start <= base and base + length <= stretch.end
  })

  expect room_to_grow(offset, stretch) == fitting.max()
}

test "a window costs more as a task runs short of them" {
  expect [0, 1, 2, 3, 4].map(used => Price.of(roomy, used, 0)?.least)
    == [512, 682, 1024, 2048, none]
}

test "a window costs more where it couldn't grow" {
  price = Price.of(roomy, 0, 0) else panic("the task has windows")
  stretch = Span { start: 32, end: 1 << 16 }
  expect [256, 512, 1024, 2048].map(offset => price.at(offset, stretch)) == [1024, 768, 512, 512]
}

test "a task's last window needs four times the room" {
  stretch = Span { start: 32, end: 1 << 16 }
  price = Price.of(roomy, 3, 0) else panic("the task has a window left")
  expect [2048, 4096].map(offset => price.at(offset, stretch)) == [3072, 2048]
}

test "the least price in a stretch is that of its best offset" (start: u16, last: u8) {
  stretch = Span { start: Int(start), end: Int(start) + Int(last) + 1 }
  price = Price.of(Setup { task_count: 1, heap_size: 1 << 17, headroom: 100 }, 0, 0)
    else panic("it has windows")
  prices = List.filled_by(stretch.size(), step => price.at(stretch.start + step, stretch))
  expect price.least_in(stretch) == prices.min()
}
