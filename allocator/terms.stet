// The terms that the calls' claims use. A caller's own claims can use those that are `pub`.
part of window_heap

// Whether a block is live, which is what `is_live` returns.
pub spec fn Allocator.holds(self, block: Block) -> Bool {
  @space.is_block(block.segment)
    and @space.segments[block.segment].serial == block.serial
    and @space.segments[block.segment].span.start == block.offset
    and @space.segments[block.segment].span.end == block.offset + block.size
}

// Whether a block isn't live, though its serial has been used.
pub spec fn Allocator.has_freed(self, block: Block) -> Bool {
  block.serial <= @space.last_serial and not @holds(block)
}

pub spec fn Allocator.keeps_freed_blocks(self, earlier: Allocator) -> Bool {
  opaque
  every block: Block {
    if earlier.has_freed(block) { @has_freed(block) }
  }
}

// Whether the controller would let a task read this byte, with the settings that `windows` returns.
pub spec fn Allocator.reaches(self, task: Int, offset: Int) -> Bool {
  0 <= task < @protections.size and windows.allows(@protections[task].windows, offset)
}

pub spec fn Allocator.can_write(self, task: Int, offset: Int) -> Bool {
  0 <= task < @protections.size and windows.permits(@protections[task].windows, offset, :write)
}

// Whether a task's windows of one kind are just as they were.
pub spec fn Allocator.keeps_windows(self, earlier: Allocator, task: Int, kind: Kind) -> Bool {
  if 0 <= task < @protections.size and task < earlier.protections.size {
    identical(@protections[task].windows_of(kind), earlier.protections[task].windows_of(kind))
  } else {
    true
  }
}

// Whether no windows have changed but a block's writers' writable ones and its readers' read-only
// ones.
pub spec fn Allocator.changes_only_windows_for(self, earlier: Allocator, block: Block) -> Bool {
  @protections.size == earlier.protections.size and every task in 0..@protections.size {
    (earlier.was_given(task, block) or identical(@protections[task], earlier.protections[task]))
      and @keeps_windows(
        earlier,
        task,
        if earlier.is_writer(task, block) { :read_only } else { :writable },
      )
  }
}

// Whether no windows have changed but those that these roles use.
spec fn Allocator.changes_only(self, earlier: Allocator, roles: [Role]) -> Bool {
  @protections.size == earlier.protections.size and every task in 0..@protections.size {
    (writes, reads) = (roles.has(role_of(task, :writable)), roles.has(role_of(task, :read_only)))
    (writes or @keeps_windows(earlier, task, :writable))
      and (reads or @keeps_windows(earlier, task, :read_only))
      and (writes or reads or identical(@protections[task], earlier.protections[task]))
  }
}

pub spec fn Allocator.is_in_heap(self, offset: Int) -> Bool {
  @setup.heap_start <= offset < @setup.heap_start + @setup.heap_size
}

// Whether a request can only be refused for lack of a place.
pub spec fn Allocator.makes_sense(self, tasks: [Int], size: Int, alignment: Int) -> Bool {
  tasks.size > 0
    and size > 0
    and alignment.is_power_of_two()
    and every task in tasks { 0 <= task < @setup.task_count }
}

// Whether the request that returned this block named this task, as a writer or as a reader.
pub spec fn Allocator.was_given(self, task: Int, block: Block) -> Bool {
  @is_writer(task, block) or (task >= 0 and @has_role(role_of(task, :read_only), block))
}

pub spec fn Allocator.is_writer(self, task: Int, block: Block) -> Bool {
  task >= 0 and @has_role(role_of(task, :writable), block)
}

spec fn Allocator.has_role(self, role: Role, block: Block) -> Bool {
  @given.get(block.serial) is some(roles) and roles.has(role)
}

// Whether these are the roles of a block's writers and its readers.
spec fn Allocator.are_roles_for(self, block: Block, roles: [Role]) -> Bool {
  has_one_role_each(roles)
    and (every role in roles { @space.audiences.has_role(role) })
    and every task in 0..@protections.size {
      (writes, reads) = (roles.has(role_of(task, :writable)), roles.has(role_of(task, :read_only)))
      @is_writer(task, block) == writes and @was_given(task, block) == (writes or reads)
    }
}

// Whether a new block is live and given to just these tasks, as writers, and every other block is
// as it was.
pub spec fn Allocator.has_added(self, earlier: Allocator, block: Block, tasks: [Int]) -> Bool {
  @has_added_with_readers(earlier, block, tasks, [])
}

// The same, for a block that's given to these readers too.
pub spec fn Allocator.has_added_with_readers(
  self,
  earlier: Allocator,
  block: Block,
  writers: [Int],
  readers: [Int],
) -> Bool {
  @holds(block)
    and not earlier.holds(block)
    and (every task: Int {
      @was_given(task, block) == (writers.has(task) or readers.has(task))
    })
    and (every task: Int { @is_writer(task, block) == writers.has(task) })
    and @keeps_other_blocks(earlier, block)
}

// The same, by roles.
spec fn Allocator.has_added_for(self, earlier: Allocator, block: Block, roles: [Role]) -> Bool {
  @holds(block)
    and not earlier.holds(block)
    and (every role: Role { @has_role(role, block) == roles.has(role) })
    and @keeps_other_blocks(earlier, block)
}

// Whether every other block is live just if it was earlier, and has the same writers and readers.
pub spec fn Allocator.keeps_other_blocks(self, earlier: Allocator, block: Block) -> Bool {
  opaque
  every other: Block { other == block or @keeps_block(earlier, other) }
}

spec fn Allocator.keeps_block(self, earlier: Allocator, block: Block) -> Bool {
  @holds(block) == earlier.holds(block) and every role: Role {
    if @holds(block) { @has_role(role, block) == earlier.has_role(role, block) }
  }
}

// Whether a new block is live in place of an old one, with the same writers and readers, and every
// other block is as it was.
pub spec fn Allocator.has_replaced(self, earlier: Allocator, block: Block, new: Block) -> Bool {
  @holds(new)
    and not earlier.holds(new)
    and @has_freed(block)
    and (every task in 0..@protections.size {
      @was_given(task, new) == earlier.was_given(task, block)
        and @is_writer(task, new) == earlier.is_writer(task, block)
    })
    and every other: Block {
      other == block or other == new or @keeps_block(earlier, other)
    }
}

// Whether a block has the size that was asked for, rounded up to the grain, and is aligned both as
// asked and to the grain.
pub spec fn Block.answers(self, size: Int, alignment: Int, grain: Int) -> Bool {
  alignment > 0
    and grain > 0
    and size <= @size < size + grain
    and @size % grain == 0
    and @offset % alignment == 0
    and @offset % grain == 0
}

pub spec fn Block.has(self, offset: Int) -> Bool { @offset <= offset < @offset + @size }
