// Gives a small number to each set of tasks that is in use, so that sets compare in one step.

// A task's number. They count from 0.
pub type Task = Int

// Stands for the set of tasks that can reach some bytes.
pub type Audience = u32

pub const nobody: Audience = 0

// Returns the audience of one task, which needs no lookup.
pub fn only(task: Task) -> Audience { u32(task + 1) }

type Entry { tasks: List<Task>, uses: Int }

pub type Audiences {
  entries: List<Entry>,
  by_tasks: Map<List<Task>, Audience>,
  vacant: List<Audience>,
  task_count: Size,
}

pub fn Audiences.new(task_count: Size) -> Audiences {
  var audiences = Audiences { entries: [], by_tasks: Map(), vacant: [], task_count }
  audiences.entries.push(Entry { tasks: [], uses: 0 })
  for task in 0..task_count { audiences.entries.push(Entry { tasks: [task], uses: 0 }) }
  audiences
}

// Returns an audience's tasks, in ascending order. Every list of tasks here is in that order.
pub fn Audiences.tasks(self, audience: Audience) -> [Task] { @entries[audience].tasks }

pub fn Audiences.find(self, tasks: [Task]) -> Audience? {
  match tasks {
    [] => nobody
    [task] => only(task)
    else => @by_tasks.get(tasks)
  }
}

// Whether each of an audience's tasks is one of these.
pub fn Audiences.is_within(self, audience: Audience, tasks: [Task]) -> Bool {
  @tasks(audience).all(task => tasks.has(task))
}

// Visits each audience in use that has some of these tasks, or none, but not all and no others.
pub fn Audiences.each_smaller(self, tasks: [Task], visit: fn(Audience)) {
  visit(nobody)
  if tasks.size == 1 { return }
  for task in tasks { visit(only(task)) }
  if tasks.size == 2 { return }
  for members, audience in @by_tasks {
    if members.size < tasks.size and @is_within(audience, tasks) { visit(audience) }
  }
}

// Returns the audience that has this task as well. If it's new, it lasts until its last release.
pub fn Audiences.adding(edit self, audience: Audience, task: Task) -> Audience {
  if audience == nobody { return only(task) }
  var tasks = copy @tasks(audience)
  tasks.insert(tasks.partition_point(each => each < task), task)
  @find_or_add(tasks)
}

pub fn Audiences.removing(edit self, audience: Audience, task: Task) -> Audience {
  if audience == only(task) { return nobody }
  @find_or_add(@tasks(audience).filter(each => each != task))
}

fn Audiences.find_or_add(edit self, take tasks: List<Task>) -> Audience {
  if @find(tasks) is some(known) { return known }

  audience = @vacant.pop() else {
    @entries.push(Entry { tasks: [], uses: 0 })
    u32(@entries.size - 1)
  }

  @by_tasks[tasks] = audience
  @entries[audience].tasks = tasks
  audience
}

// Counts a use of an audience. Only those of several tasks are ever forgotten, so the rest aren't
// counted.
pub fn Audiences.hold(edit self, audience: Audience) {
  if audience > @task_count { @entries[audience].uses += 1 }
}

pub fn Audiences.release(edit self, audience: Audience) {
  if audience <= @task_count { return }
  edit entry = @entries[audience]
  entry.uses -= 1
  if entry.uses == 0 {
    _ = @by_tasks.swap_remove(entry.tasks)
    @vacant.push(audience)
  }
}
