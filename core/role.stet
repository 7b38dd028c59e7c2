// A task reaches a byte either as a writer or as a reader, and each of the two is a role.
//
// A task's other role is as much an outsider to a block as another task is. So keeping roles apart
// also keeps a task's two kinds of window apart.
import ./window { Kind }

// A task's number. They count from 0.
pub type Task = Int

// A writer's role is its task's number, and readers count down from -1.
pub type Role = Int

pub fn role_of(task: Task, kind: Kind) -> Role {
  match kind {
    :writable => task
    :read_only => -1 - task
  }
}

// Returns these tasks' roles as writers, which are the same numbers, so nothing is copied.
pub fn as_writers(tasks: [Task]) -> [Role] { tasks }

pub fn task_of(role: Role) -> Task {
  if is_writer(role) { role } else { -1 - role }
}

// The kind of window that a role uses.
pub fn kind_of(role: Role) -> Kind {
  if is_writer(role) { :writable } else { :read_only }
}

pub fn is_writer(role: Role) -> Bool { role >= 0 }

// Whether no task is both a writer and a reader.
pub spec fn has_one_role_each(roles: [Role]) -> Bool {
  every role in roles { not roles.has(-1 - role) }
}

// Returns a block's roles in ascending order, with one for each task. One that's in both lists is a
// writer.
pub fn roles_for(writers: [Task], readers: [Task]) -> List<Role> {
  proved require every task in writers { task >= 0 }, every task in readers { task >= 0 }
  claim has_one_role_each(result) and every role: Role {
    task = task_of(role)
    result.has(role)
      == if is_writer(role) {
        writers.has(task)
      } else {
        readers.has(task) and not writers.has(task)
      }
  }

  writing = Set.of(writers)
  var roles = readers.filter(task => not writing.has(task)).map(task => role_of(task, :read_only))
  roles.extend(writers)
  roles.sort()
  roles.dedup()

  // A task that's in both lists has only its writer's role.
  prove every role: Role {
    roles.has(role)
      == (writers.has(role) or (readers.has(-1 - role) and not writers.has(-1 - role)))
  }

  roles
}

expect roles_for([2, 0, 2], [3, 2, 1, 3]) == [-4, -2, 0, 2]

test "a role tells its task and its kind" {
  (task, kind) = (each(0, 1, 1 << 31), each(Kind.all))
  expect task_of(role_of(task, kind)) == task and kind_of(role_of(task, kind)) == kind
}
