test "a set of tasks has one number, whatever order they join in" {
  var audiences = Audiences.new(4)
  pair = audiences.adding(only(3), 1)
  expect audiences.adding(only(1), 3) == pair and audiences.roles(pair) == [1, 3]
  expect audiences.find([1, 3]) == pair and audiences.find([1, 2]) is none
  expect audiences.removing(pair, 1) == only(3) and audiences.removing(only(3), 3) == nobody
}

test "a set is forgotten at its last release, and its number is used again" {
  var audiences = Audiences.new(4)
  pair = audiences.adding(only(0), 1)
  audiences.hold(pair)
  audiences.hold(pair)
  audiences.release(pair)
  expect audiences.find([0, 1]) == pair
  audiences.release(pair)
  expect audiences.find([0, 1]) is none
  expect audiences.adding(only(2), 3) == pair and audiences.roles(pair) == [2, 3]
}

test "a reader alone is a group, which is forgotten like any other" {
  var audiences = Audiences.new(4)
  expect audiences.find([-1]) is none
  reader = audiences.adding(nobody, -1)
  audiences.hold(reader)
  expect audiences.find([-1]) == reader and audiences.removing(reader, -1) == nobody
  pair = audiences.adding(reader, 2)
  expect audiences.removing(pair, 2) == reader and audiences.removing(pair, -1) == only(2)
  audiences.release(reader)
  expect audiences.find([-1]) is none
}

fn members(mask: Int, reader_count: Int) -> List<Role> {
  List.filled_by(6, bit => bit).filter(bit => (mask >> bit) % 2 == 1).map(bit => bit - reader_count)
}

test "every smaller set of a group's roles is visited once" {
  var audiences = Audiences.new(6)
  reader_count = each(0, 3, 6)
  for mask in 0..64 { _ = audiences.find_or_add(members(mask, reader_count)) }

  group = each(1..64)
  var visited = List<List<Role>>()
  audiences.each_smaller(
    members(group, reader_count),
    audience => visited.push(audiences.roles(audience)),
  )
  subsets = List.filled_by(group, mask => mask).filter(mask => mask & group == mask)
  expect visited.sorted() == subsets.map(mask => members(mask, reader_count)).sorted()
}
