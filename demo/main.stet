// A warehouse robot's tasks ask for memory. After each call this prints the windows that the kernel
// would load, with # for a slice that's on. Then it tries some accesses against them.
import window_heap { Allocator, Block, Setup }

type Job = drive | lidar | planner

fn print_windows(heap: Allocator, jobs: [Job]) {
  for job in jobs {
    for window in heap.windows(Int(job)) { Console.print("    {job.name.pad_end(8)} {window}") }
  }
}

fn allocate(edit heap: Allocator, jobs: [Job], size: Int, purpose: Str) -> Block {
  block = heap.allocate_shared(jobs.map(job => Int(job)), size)
  Console.print("{purpose}: {block.size} bytes at {block.offset}")
  print_windows(heap, jobs)
  block
}

fn try_access(heap: Allocator, job: Job, offset: Int, size: Size, target: Str) {
  verdict = if heap.first_fault(Int(job), offset, size, :read) is some(at) {
    "faults at {at}"
  } else {
    "is allowed"
  }

  Console.print("{job.name} reading {target} {verdict}")
}

fn main() {
  var heap =
    Allocator.new(Setup { task_count: Job.all.size, heap_size: 16_384, windows_per_task: 2 })

  motors = allocate(edit heap, [:drive], 40, "Motor state spends a window")
  _ = allocate(edit heap, [:drive], 24, "Odometry fits in a slice that's on")
  _ = allocate(edit heap, [:drive], 96, "Gains enable more slices")
  log = allocate(edit heap, [:drive], 600, "A log widens the window")
  _ = allocate(edit heap, [:planner], 2000, "A route")
  scan = allocate(edit heap, [:lidar, :planner], 1024, "A shared scan")

  heap.free(log)
  Console.print("Freeing the log narrows the window again")
  print_windows(heap, [:drive])

  _ = heap.allocate(Int(Job.lidar), 15_000) catch refusal {
    Console.print("A map is refused: {refusal}")
  }

  try_access(heap, :planner, scan.offset, 1024, "the scan")
  try_access(heap, :lidar, scan.offset, 1025, "past the scan's end")
  try_access(heap, :planner, motors.offset, 4, "the motor state")

  usage = heap.usage()
  Console.print(
    "{usage.in_blocks} bytes are in blocks, {usage.wasted} wasted and {usage.open} open"
  )
}
