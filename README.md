# window_heap
An allocator for a controller that guards memory with only a few windows for each task.
