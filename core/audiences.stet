// Gives a small number to each set of roles that is in use, so that sets compare in one step.
import ./role { Role, is_writer }

// Stands for the set of roles that can reach some bytes.
pub type Audience = u32

pub const nobody: Audience = 0

// Returns the audience of one writer, which needs no lookup.
pub fn only(writer: Role) -> Audience { u32(writer + 1) }

type Entry { roles: List<Role>, uses: Int }

pub type Audiences {
  entries: List<Entry>,
  by_roles: Map<List<Role>, Audience>,
  vacant: List<Audience>,
  pub readonly task_count: Size,
}
  // Nobody comes first, then each writer alone, and then the groups. A reader alone is a group too,
  // so that it takes no number and no memory until it's used.
  claim @entries.size > @task_count and @entries[nobody].roles.is_empty()
  claim every number in 1..=@task_count { @entries[number].roles == [number - 1] }
  claim every entry in @entries {
    every role in entry.roles { -@task_count <= role < @task_count }
  }
  claim every roles, group in @by_roles {
    @task_count < group < @entries.size
      and @entries[group].roles == roles
      and not @vacant.has(group)
  }
  // A number is only given to another group once nothing uses it.
  claim every group in @vacant {
    @task_count < group < @entries.size and @entries[group].uses == 0
  }
  claim every j in 0..@vacant.size {
    every i in 0..j { @vacant[i] != @vacant[j] }
  }

pub spec fn Audiences.has_role(self, role: Role) -> Bool { -@task_count <= role < @task_count }

// Whether a number stands for a set of roles at present.
pub spec fn Audiences.is_current(self, audience: Audience) -> Bool {
  audience < @entries.size and not @vacant.has(audience)
}

pub spec fn Audiences.includes(self, audience: Audience, role: Role) -> Bool {
  audience < @entries.size and @entries[audience].roles.has(role)
}

pub spec fn Audiences.uses(self, group: Audience) -> Int {
  if group < @entries.size { @entries[group].uses } else { 0 }
}

// Whether each of the earlier audiences has the same roles and uses here, and any new one is
// unused.
pub spec fn Audiences.extends(self, earlier: Audiences) -> Bool {
  @task_count == earlier.task_count
    and (every audience: Audience { @uses(audience) == earlier.uses(audience) })
    and every audience: Audience {
      if earlier.is_current(audience) {
        @is_current(audience) and @entries[audience].roles == earlier.entries[audience].roles
      }
    }
}

pub fn Audiences.new(task_count: Size) -> Audiences {
  claim result.task_count == task_count and every group: Audience { result.uses(group) == 0 }

  entries = List.filled_by(task_count + 1, number => {
    Entry { roles: if number == 0 { [] } else { [number - 1] }, uses: 0 }
  })

  Audiences { entries, by_roles: Map(), vacant: [], task_count }
}

// Returns an audience's roles, in ascending order. Every list of roles here is in that order.
pub fn Audiences.roles(self, audience: Audience) -> [Role] { @entries[audience].roles }

pub fn Audiences.find(self, roles: [Role]) -> Audience? {
  claim if result is some(audience) and every role in roles { @has_role(role) } {
    @is_current(audience) and @roles(audience) == roles
  }

  match roles {
    [] => nobody
    [role] if is_writer(role) => only(role)
    else => @by_roles.get(roles)
  }
}

// Whether each of an audience's roles is one of these.
pub fn Audiences.is_within(self, audience: Audience, roles: [Role]) -> Bool {
  @roles(audience).all(role => roles.has(role))
}

// Visits each audience in use that has some of these roles, or none, but not all and no others.
pub fn Audiences.each_smaller(self, roles: [Role], visit: fn(Audience)) {
  visit(nobody)
  if roles.size == 1 { return }
  for role in roles {
    if @find([role]) is some(alone) { visit(alone) }
  }

  if roles.size == 2 { return }
  for members, audience in @by_roles {
    if 1 < members.size < roles.size and @is_within(audience, roles) { visit(audience) }
  }
}

// Returns the audience that has this role as well. If it's new, it lasts until its last release.
pub fn Audiences.adding(edit self, audience: Audience, role: Role) -> Audience {
  proved require @is_current(audience), @has_role(role)
  claim @extends(old self) and @is_current(result)
  claim every each: Role {
    @includes(result, each) == (each == role or (old self).includes(audience, each))
  }

  if audience == nobody and is_writer(role) { return only(role) }
  var roles = copy @roles(audience)
  roles.insert(roles.partition_point(each => each < role), role)
  @find_or_add(roles)
}

pub fn Audiences.removing(edit self, audience: Audience, role: Role) -> Audience {
  proved require @is_current(audience), @has_role(role)
  claim @extends(old self) and @is_current(result)
  claim every each: Role {
    @includes(result, each) == (each != role and (old self).includes(audience, each))
  }

  if is_writer(role) and audience == only(role) { return nobody }
  @find_or_add(@roles(audience).filter(each => each != role))
}

fn Audiences.find_or_add(edit self, take roles: List<Role>) -> Audience {
  proved require every role in roles { @has_role(role) }
  claim @extends(old self) and @is_current(result) and @roles(result) == old roles

  if @find(roles) is some(known) { return known }

  audience = @vacant.pop() else {
    @entries.push(Entry { roles: [], uses: 0 })
    u32(@entries.size - 1)
  }

  @by_roles[roles] = audience
  @entries[audience].roles = roles
  audience
}

// Counts a use of an audience. Only groups are ever forgotten, so the rest aren't counted.
pub fn Audiences.hold(edit self, audience: Audience) {
  proved require @is_current(audience)

  if audience > @task_count { @entries[audience].uses += 1 }
}

pub fn Audiences.release(edit self, audience: Audience) {
  proved require audience <= @task_count or @uses(audience) > 0

  if audience <= @task_count { return }
  edit entry = @entries[audience]
  entry.uses -= 1
  if entry.uses == 0 {
    _ = @by_roles.swap_remove(entry.roles)
    @vacant.push(audience)
  }
}
