// Random traffic that's like a controller's, for measuring how well and how fast blocks are placed.
import random { Rng }
import window_heap { Allocator, Block, Setup }

pub data Workload {
  name: Text,
  setup: Setup,
  max_size_order: Int,  // Sizes are spread evenly over the doublings from 8 up to 1 << this.
  shared_percent: Int = 0,
  // Whether each shared block has a writer and a reader, or two writers.
  has_readers: Bool = false,
}

const kib = 1 << 10
const mib = 1 << 20

pub const workloads: List<Workload> = [
  Workload {
    name: "64 KiB, 8 tasks, to 512 B",
    setup: Setup { task_count: 8, heap_size: 64 * kib },
    max_size_order: 9,
  },
  Workload {
    name: "1 MiB, 16 tasks, to 512 B",
    setup: Setup { task_count: 16, heap_size: mib },
    max_size_order: 9,
  },
  Workload {
    name: "1 MiB, 16 tasks, to 16 KiB",
    setup: Setup { task_count: 16, heap_size: mib },
    max_size_order: 14,
  },
  Workload {
    name: "1 MiB, 16 tasks, 10% shared",
    setup: Setup { task_count: 16, heap_size: mib },
    max_size_order: 11,
    shared_percent: 10,
  },
  Workload {
    name: "the same with 8 windows",
    setup: Setup { task_count: 16, heap_size: mib, windows_per_task: 8 },
    max_size_order: 11,
    shared_percent: 10,
  },
  Workload {
    name: "10% shared with a reader",
    setup: Setup { task_count: 16, heap_size: mib },
    max_size_order: 11,
    shared_percent: 10,
    has_readers: true,
  },
  Workload {
    name: "the same with 8 windows",
    setup: Setup { task_count: 16, heap_size: mib, windows_per_task: 8 },
    max_size_order: 11,
    shared_percent: 10,
    has_readers: true,
  },
]

pub type Run {
  workload: Workload,
  pub readonly heap: Allocator,
  rng: Rng,
  pub readonly live: List<Block> = [],
}

pub fn Run.new(workload: Workload, seed: Int) -> Run {
  Run { workload, heap: Allocator.new(workload.setup), rng: random.new(seed) }
}

// Returns false if the request was refused. Low-numbered tasks ask most often, and each task shares
// with its two neighbors in a ring.
pub fn Run.allocate(edit self) -> Bool {
  task_count = @workload.setup.task_count
  task = min(@rng.below(task_count), @rng.below(task_count))
  least = 1 << (3 + @rng.below(@workload.max_size_order - 3))
  size = least + @rng.below(least)
  block = (if @rng.below(100) < @workload.shared_percent {
    neighbor = (task + 1) % task_count
    if @workload.has_readers {
      @heap.allocate_with_readers([task], [neighbor], size)
    } else {
      @heap.allocate_shared([task, neighbor], size)
    }
  } else {
    @heap.allocate(task, size)
  }) catch _ {
    return false
  }

  @live.push(block)
  true
}

pub fn Run.free_any(edit self) { @heap.free(@live.swap_remove(@rng.below(@live.size))) }

pub fn Run.percent_full(self) -> F64 {
  100.0 * F64(@heap.usage().in_blocks) / F64(@workload.setup.heap_size)
}

// Allocates twice for each free, until the first refusal.
pub fn Run.fill(edit self) {
  while @allocate() and @allocate() { @free_any() }
}

// Frees while the heap is fuller than this, and otherwise allocates. A refusal is followed by a
// free. Returns how many requests were refused.
pub fn Run.churn(edit self, percent: Int, requests: Int) -> Int {
  limit = @workload.setup.heap_size / 100 * percent
  var refused = 0
  for _ in 0..requests {
    while @heap.usage().in_blocks > limit { @free_any() }
    if not @allocate() {
      refused += 1
      @free_any()
    }
  }

  refused
}
