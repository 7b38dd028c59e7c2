test "a set of tasks has one number, whatever order they join in" {
  var audiences = Audiences.new(4)
  pair = audiences.adding(only(3), 1)
  expect audiences.adding(only(1), 3) == pair and audiences.tasks(pair) == [1, 3]
  expect audiences.find([1, 3]) == pair and audiences.find([1, 2]) is none
  expect audiences.removing(pair, 1) == only(3) and audiences.removing(only(3), 3) == nobody
}

test "a set is forgotten at its last release, and its number is used again" {
  var audiences = Audiences.new(4)
  pair = audiences.adding(only(0), 1)
  audiences.hold(pair)
  audiences.hold(pair)
  audiences.release(pair)
  expect audiences.find([0, 1]) == pair
  audiences.release(pair)
  expect audiences.find([0, 1]) is none
  expect audiences.adding(only(2), 3) == pair and audiences.tasks(pair) == [2, 3]
}

fn members(mask: Int) -> List<Task> {
  List.filled_by(6, task => task).filter(task => (mask >> task) % 2 == 1)
}

test "every smaller set of a group's tasks is visited once" {
  var audiences = Audiences.new(6)
  for mask in 0..64 { _ = audiences.find_or_add(members(mask)) }

  group = each(1..64)
  var visited = List<List<Task>>()
  audiences.each_smaller(members(group), audience => visited.push(audiences.tasks(audience)))
  subsets = List.filled_by(group, mask => mask).filter(mask => mask & group == mask)
  expect visited.sorted() == subsets.map(members).sorted()
}
