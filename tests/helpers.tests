// What the tests of the public calls share.
import window_heap { Allocator, Setup }

// Each task has windows of eight slices, which are at least 32 bytes long.
pub fn heap_of(task_count: Int, heap_size: Int, windows_per_task: Int = 4) -> Allocator {
  Allocator.new(Setup { task_count, heap_size, windows_per_task })
}

// Returns each task's windows as they print.
pub fn settings(heap: Allocator) -> List<Text> {
  List.filled_by(heap.setup.task_count, task => {
    heap.windows(task).map(window => "{window}").join(", ")
  })
}
