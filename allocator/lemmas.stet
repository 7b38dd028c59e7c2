// Facts that the calls' proofs need.
part of window_heap

// The larger of two powers of two is a multiple of the other.
proof fn meets_request(block: Block, size: Int, alignment: Int, grain: Int) {
  require alignment.is_power_of_two(), grain.is_power_of_two(), block.offset >= 0
  require is_aligned(block.offset, max(alignment, grain))
  require is_aligned(block.size, grain), 1 <= size <= block.size < size + grain
  claim block.answers(size, alignment, grain)

  align.aligned_is_multiple(block.offset, alignment, max(alignment, grain))
}

// The roles that reach a block are those that it was given to.
proof fn roles_are_its_tasks(heap: Allocator, block: Block, at: Int) {
  require heap.holds(block), block.has(at)
  claim heap.are_roles_for(block, heap.space.roles_of(block.segment))
  claim every role: Role {
    heap.space.roles_of(block.segment).has(role) == heap.space.is_reached(role, at)
  }

  prove every role: Role {
    heap.space.roles_of(block.segment).has(role) == heap.space.is_reached(role, at)
  }

  prove every task in 0..heap.protections.size {
    heap.can_write(task, at) == heap.space.is_reached(role_of(task, :writable), at)
      and heap.reaches(task, at)
        == (heap.space.is_reached(role_of(task, :writable), at)
          or heap.space.is_reached(role_of(task, :read_only), at))
  }
}

// Bytes that a block has given up are still reached by just its roles, until they're trimmed.
proof fn gap_has_its_roles(
  earlier: Allocator,
  block: Block,
  space: Space,
  gap: SegmentId,
  at: Int,
) {
  require earlier.holds(block), block.has(at), space.keeps_reach(earlier.space)
  require space.is_gap(gap), space.segments[gap].span.has(at)
  claim earlier.are_roles_for(block, space.roles_of(gap))

  roles_are_its_tasks(earlier, block, at)
  prove every role: Role { space.roles_of(gap).has(role) == space.is_reached(role, at) }
}
