// Gives a small number to each set of tasks that is in use, so that sets compare in one step.

// A task's number. They count from 0.
pub type Task = Int

// Stands for the set of tasks that can reach some bytes.
pub type Audience = u32

pub const nobody: Audience = 0

// Returns the audience of one task, which needs no lookup.
pub fn only(task: Task) -> Audience { u32(task + 1) }

type Entry { tasks: List<Task>, uses: Int }

pub type Audiences {
  entries: List<Entry>,
  by_tasks: Map<List<Task>, Audience>,
  vacant: List<Audience>,
  pub readonly task_count: Size,
}
  // Nobody comes first, then each task alone, and then the groups.
  claim @entries.size > @task_count and @entries[nobody].tasks.is_empty()
  claim every number in 1..=@task_count { @entries[number].tasks == [number - 1] }
  claim every entry in @entries {
    every task in entry.tasks { 0 <= task < @task_count }
  }
  claim every tasks, group in @by_tasks {
    @task_count < group < @entries.size
      and @entries[group].tasks == tasks
      and not @vacant.has(group)
  }
  // A number is only given to another group once nothing uses it.
  claim every group in @vacant {
    @task_count < group < @entries.size and @entries[group].uses == 0
  }
  claim every j in 0..@vacant.size {
    every i in 0..j { @vacant[i] != @vacant[j] }
  }

// Whether a number stands for a set of tasks at present.
pub spec fn Audiences.is_current(self, audience: Audience) -> Bool {
  audience < @entries.size and not @vacant.has(audience)
}

pub spec fn Audiences.includes(self, audience: Audience, task: Task) -> Bool {
  audience < @entries.size and @entries[audience].tasks.has(task)
}

pub spec fn Audiences.uses(self, group: Audience) -> Int {
  if group < @entries.size { @entries[group].uses } else { 0 }
}

// Whether each of the earlier audiences has the same tasks and uses here, and any new one is
// unused.
pub spec fn Audiences.extends(self, earlier: Audiences) -> Bool {
  @task_count == earlier.task_count
    and (every audience: Audience { @uses(audience) == earlier.uses(audience) })
    and every audience: Audience {
      if earlier.is_current(audience) {
        @is_current(audience) and @entries[audience].tasks == earlier.entries[audience].tasks
      }
    }
}

pub fn Audiences.new(task_count: Size) -> Audiences {
  claim result.task_count == task_count and every group: Audience { result.uses(group) == 0 }

  entries = List.filled_by(task_count + 1, number => {
    Entry { tasks: if number == 0 { [] } else { [number - 1] }, uses: 0 }
  })

  Audiences { entries, by_tasks: Map(), vacant: [], task_count }
}

// Returns an audience's tasks, in ascending order. Every list of tasks here is in that order.
pub fn Audiences.tasks(self, audience: Audience) -> [Task] { @entries[audience].tasks }

pub fn Audiences.find(self, tasks: [Task]) -> Audience? {
  proved require every task in tasks { 0 <= task < @task_count }
  claim if result is some(audience) { @is_current(audience) and @tasks(audience) == tasks }

  match tasks {
    [] => nobody
    [task] => only(task)
    else => @by_tasks.get(tasks)
  }
}

// Whether each of an audience's tasks is one of these.
pub fn Audiences.is_within(self, audience: Audience, tasks: [Task]) -> Bool {
  @tasks(audience).all(task => tasks.has(task))
}

// Visits each audience in use that has some of these tasks, or none, but not all and no others.
pub fn Audiences.each_smaller(self, tasks: [Task], visit: fn(Audience)) {
  visit(nobody)
  if tasks.size == 1 { return }
  for task in tasks { visit(only(task)) }
  if tasks.size == 2 { return }
  for members, audience in @by_tasks {
    if members.size < tasks.size and @is_within(audience, tasks) { visit(audience) }
  }
}

// Returns the audience that has this task as well. If it's new, it lasts until its last release.
pub fn Audiences.adding(edit self, audience: Audience, task: Task) -> Audience {
  proved require @is_current(audience), 0 <= task < @task_count
  claim @extends(old self) and @is_current(result)
  claim every each: Task {
    @includes(result, each) == (each == task or (old self).includes(audience, each))
  }

  if audience == nobody { return only(task) }
  var tasks = copy @tasks(audience)
  tasks.insert(tasks.partition_point(each => each < task), task)
  @find_or_add(tasks)
}

pub fn Audiences.removing(edit self, audience: Audience, task: Task) -> Audience {
  proved require @is_current(audience), 0 <= task < @task_count
  claim @extends(old self) and @is_current(result)
  claim every each: Task {
    @includes(result, each) == (each != task and (old self).includes(audience, each))
  }

  if audience == only(task) { return nobody }
  @find_or_add(@tasks(audience).filter(each => each != task))
}

fn Audiences.find_or_add(edit self, take tasks: List<Task>) -> Audience {
  proved require every task in tasks { 0 <= task < @task_count }
  claim @extends(old self) and @is_current(result) and @tasks(result) == old tasks

  if @find(tasks) is some(known) { return known }

  audience = @vacant.pop() else {
    @entries.push(Entry { tasks: [], uses: 0 })
    u32(@entries.size - 1)
  }

  @by_tasks[tasks] = audience
  @entries[audience].tasks = tasks
  audience
}

// Counts a use of an audience. Only those of several tasks are ever forgotten, so the rest aren't
// counted.
pub fn Audiences.hold(edit self, audience: Audience) {
  proved require @is_current(audience)

  if audience > @task_count { @entries[audience].uses += 1 }
}

pub fn Audiences.release(edit self, audience: Audience) {
  proved require audience <= @task_count or @uses(audience) > 0

  if audience <= @task_count { return }
  edit entry = @entries[audience]
  entry.uses -= 1
  if entry.uses == 0 {
    _ = @by_tasks.swap_remove(entry.tasks)
    @vacant.push(audience)
  }
}
