test class_of {
  1       => 1
  15      => 15
  16      => 16
  17      => 16
  18      => 17
  32      => 24
  1 << 56 => 432
}

test "a larger size is never in an earlier class" (size: Size) {
  expect class_of(size) <= class_of(size + 1) <= class_of(size) + 1
}

test "a class's least size is the first that's in it" {
  class = each(1..=432)
  expect class_of(least_size_in(class)) == class and class_of(least_size_in(class) - 1) == class - 1
}

test "the search skips empty lists" {
  var bins = Bins.new()
  for class in [3, 70, 432] { bins.set_head(class, 9) }
  expect bins.next_in_use(3) == 3 and bins.next_in_use(4) == 70 and bins.next_in_use(433) is none
  bins.set_head(70, no_head)
  expect bins.next_in_use(4) == 432 and bins.head(432) == 9 and bins.head(440) == no_head
}
