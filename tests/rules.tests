// Runs random requests on small heaps, and checks each of NOTES.md's rules against the model.
import random { Rng }
import window_heap { Allocator, Block, NotLive, Setup, Usage }
import ./model { Ask, Model, reported }
import ./run_model { Held, Run, RunModel }

data Given { block: Block, tasks: List<Int> }

type Trial { heap: Allocator, model: Model, live: List<Given> = [] }

fn Trial.new(setup: Setup) -> Trial {
  Trial { heap: Allocator.new(setup), model: Model.new(setup) }
}

fn Trial.request(edit self, ask: Ask) -> Block {
  if ask.tasks is [task] { return @heap.allocate(task, ask.size, ask.alignment) }
  @heap.allocate_shared(ask.tasks, ask.size, ask.alignment)
}

fn Trial.allocate(edit self, ask: Ask) {
  places = @model.places(ask)
  @expect_models_agree(ask, places)
  block = @request(ask) catch reason {
    expect reported(@heap) == @model.windows
    expect reason == if places.is_empty() { :out_of_memory } else { :cannot_cover }
    expect not places.any(start => @model.could_cover(ask, start))
    @expect_agreement([])
    return
  }

  expect places.has(block.offset) and block.size == ask.size.round_up(@model.setup.grain)

  now = reported(@heap)
  if places.any(start => @model.is_in_reach(ask, start)) { expect now == @model.windows }
  if places.any(start => @model.is_in_windows(ask, start)) {
    for task, windows in now {
      expect windows.all(window => @model.windows[task].any(was => was.shape == window.shape))
    }
  }

  expect_least_waste(@model, Model { ..@model, windows: now }, ask, block.offset)
  @model.set_holders(block.offset, block.size, ask.tasks)
  @live.push(Given { block, tasks: ask.tasks })
  @expect_agreement(ask.tasks)
}

// The large heaps are judged by the model of runs, so this checks it against the model of bytes.
fn Trial.expect_models_agree(self, ask: Ask, places: [Int]) {
  blocks = @live.map(given => {
    run = Run { start: given.block.offset, end: given.block.offset + given.block.size }
    Held { run, tasks: given.tasks }
  })

  runs = RunModel { setup: @model.setup, blocks, windows: @model.windows }
  expect runs.fits_anywhere(ask) == not places.is_empty()
  expect runs.fits_in_reach(ask) == places.any(start => @model.is_in_reach(ask, start))
  expect runs.fits_in_windows(ask) == places.any(start => @model.is_in_windows(ask, start))
  expect runs.fits_by_one_change(ask) == places.any(start => @model.could_cover(ask, start))
}

// Compares the bytes that a block brought into reach with what the other choices would have.
fn expect_least_waste(before: Model, after: Model, ask: Ask, offset: Int) {
  var total = 0
  for task in Set.of(ask.tasks) {
    gained = after.reach_size(task) - before.reach_size(task)
    total += gained

    // Where the block is, a task takes the fewest bytes. It only spends a window to take fewer.
    if before.least_by_enabling(task, offset, ask.size) is some(least) {
      expect gained == least
    } else {
      widening = before.least_by_widening(task, offset, ask.size) else Int.max_value()
      expect gained == widening
        or (gained < widening and gained == before.least_by_spending(task, offset, ask.size))
    }
  }

  // If enabling slices would do, there's no cheaper place at all.
  places = before.places(ask)
  in_windows = places.filter(start => before.is_in_windows(ask, start))
  if not in_windows.is_empty() {
    expect total == in_windows.filter_map(start => before.least_without_spending(ask, start)).min()
    return
  }

  // Otherwise there's none where widening would be cheaper.
  for start in places {
    if before.least_without_spending(ask, start) is some(cost) { expect total <= cost }
  }
}

fn Trial.free(edit self, index: Int) {
  Given { block, tasks } = @live.swap_remove(index)
  @heap.free(block)
  expect @heap.free(block) fails NotLive {}
  @model.set_holders(block.offset, block.size, [])
  @expect_agreement(tasks)
}

// Takes in the new settings, which may differ only for these tasks.
fn Trial.expect_agreement(edit self, changed: [Int]) {
  now = reported(@heap)
  for task, windows in now { expect changed.has(task) or windows == @model.windows[task] }
  @model.windows = now
  @model.expect_sound()

  for given in @live {
    for task in 0..now.size {
      fault = @heap.first_fault(task, given.block.offset, given.block.size)
      expect fault == if given.tasks.has(task) { none } else { given.block.offset }
    }
  }

  open = @model.places(Ask { tasks: [], size: 1, alignment: 1 }).size * @model.setup.grain
  wasted = @model.heap_grains().count(at => {
    @model.holders_at(at).is_empty() and now.size.any_below(task => @model.reaches(task, at))
  })

  in_blocks = @live.sum(given => given.block.size)
  expect @heap.usage() == Usage { in_blocks, wasted: wasted * @model.setup.grain, open }
}

fn power_of_two(edit rng: Rng, max_exponent: Int) -> Int { 1 << rng.below(max_exponent + 1) }

fn random_setup(edit rng: Rng) -> Setup {
  grain = power_of_two(edit rng, 3)
  min_slice = grain * power_of_two(edit rng, 2)
  heap_size = (grain * (1 + rng.below(128))).round_up(min_slice)
  Setup {
    task_count: 1 + rng.below(5),
    heap_start: min_slice * rng.below(2) * rng.below(40),
    heap_size,
    windows_per_task: 1 + rng.below(4),
    slices_per_window: power_of_two(edit rng, if rng.chance(0.2) { 6 } else { 3 }),
    min_slice,
    grain,
    headroom: if rng.chance(0.5) { none } else { rng.below(heap_size + 1) },
  }
}

fn random_ask(edit rng: Rng, setup: Setup) -> Ask {
  task_count = if rng.chance(0.6) { 1 } else { 2 + rng.below(3) }
  Ask {
    tasks: List.filled_by(task_count, _ => rng.below(setup.task_count)),
    size: 1 + rng.below(setup.grain * power_of_two(edit rng, 5)),
    alignment: if rng.chance(0.2) { power_of_two(edit rng, 7) } else { 1 },
  }
}

fn run_small_trial(seed: u64) {
  var rng = random.new(seed)
  setup = random_setup(edit rng)
  var trial = Trial.new(setup)
  for _ in 0..60 {
    if trial.live.is_empty() or rng.chance(0.62) {
      trial.allocate(random_ask(edit rng, setup))
    } else {
      trial.free(rng.below(trial.live.size))
    }
  }

  while not trial.live.is_empty() { trial.free(rng.below(trial.live.size)) }
  expect trial.heap.usage().open == setup.heap_size
}

test "the rules hold through random requests on a random controller" (seed: u64) {
  set_time_limit(120s)
  run_small_trial(seed)
}

test "the rules hold where a block was once put at an edge that wasted more" {
  run_small_trial(each(136, 12_982, 55_621))
}
