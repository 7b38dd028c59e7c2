// Runs random requests on small heaps, and checks each of NOTES.md's rules against the model.
import random { Rng }
import window_heap { Allocator, Block, NotLive, Refusal, Setup, Usage }
import ./model { Ask, Member, Model, all_members, expect_access, reported, windows_for }
import ./run_model { Held, Run, RunModel }
import ./trials { count_reshaped, expect_none_reshaped, expect_only_changed, power_of_two }

data Given { block: Block, ask: Ask }

type Trial { heap: Allocator, model: Model, live: List<Given> = [] }

fn Trial.new(setup: Setup) -> Trial {
  Trial { heap: Allocator.new(setup), model: Model.new(setup) }
}

fn Trial.request(edit self, ask: Ask) -> Block {
  if not ask.readers.is_empty() {
    return @heap.allocate_with_readers(ask.writers, ask.readers, ask.size, ask.alignment)
  }

  if ask.writers is [task] { return @heap.allocate(task, ask.size, ask.alignment) }
  @heap.allocate_shared(ask.writers, ask.size, ask.alignment)
}

fn Trial.allocate(edit self, ask: Ask) {
  places = @model.places(ask)
  @expect_models_agree(ask, places)
  block = @request(ask) catch reason {
    expect reported(@heap) == @model.windows
    expect reason == if places.is_empty() { :out_of_memory } else { :cannot_cover }
    expect not places.any(start => @model.could_cover(ask, start))
    @expect_agreement([])
    return
  }

  expect places.has(block.offset) and block.size == ask.size.round_up(@model.setup.grain)

  now = reported(@heap)
  if places.any(start => @model.is_in_reach(ask, start)) { expect now == @model.windows }
  if places.any(start => @model.is_in_windows(ask, start)) {
    expect_none_reshaped(@model.windows, now)
  }

  expect_least_waste(@model, Model { ..@model, windows: now }, ask, block.offset)
  @model.set_holders(block.offset, block.size, ask.members())
  @live.push(Given { block, ask })
  @expect_agreement(ask.members())
}

// The large heaps are judged by the model of runs, so this checks it against the model of bytes.
fn Trial.expect_models_agree(self, ask: Ask, places: [Int]) {
  blocks = @live.map(given => {
    run = Run { start: given.block.offset, end: given.block.offset + given.block.size }
    Held { run, ask: given.ask }
  })

  runs = RunModel { setup: @model.setup, blocks, windows: @model.windows }
  expect runs.fits_anywhere(ask) == not places.is_empty()
  expect runs.fits_in_reach(ask) == places.any(start => @model.is_in_reach(ask, start))
  expect runs.fits_in_windows(ask) == places.any(start => @model.is_in_windows(ask, start))
  expect runs.fits_by_one_change(ask) == places.any(start => @model.could_cover(ask, start))
}

// Compares the bytes that a block brought into reach with what the other choices at its place would
// have, and returns how many there were.
fn expect_least_waste_at(before: Model, after: Model, ask: Ask, offset: Int) -> Int {
  var total = 0
  for member in ask.members() {
    gained = after.reach_size(member) - before.reach_size(member)
    total += gained

    // Where the block is, a task takes the fewest bytes. It only spends a window to take fewer.
    if before.least_by_enabling(member, offset, ask.size) is some(least) {
      expect gained == least
    } else {
      widening = before.least_by_widening(member, offset, ask.size) else Int.max_value()
      expect gained == widening
        or (gained < widening and gained == before.least_by_spending(member, offset, ask.size))
    }
  }

  total
}

// The same, for every other place too.
fn expect_least_waste(before: Model, after: Model, ask: Ask, offset: Int) {
  total = expect_least_waste_at(before, after, ask, offset)

  // If enabling slices would do, there's no cheaper place at all.
  places = before.places(ask)
  in_windows = places.filter(start => before.is_in_windows(ask, start))
  if not in_windows.is_empty() {
    expect total == in_windows.filter_map(start => before.least_without_spending(ask, start)).min()
    return
  }

  // Otherwise there's none where widening would be cheaper.
  for start in places {
    if before.least_without_spending(ask, start) is some(cost) { expect total <= cost }
  }
}

fn Trial.free(edit self, index: Int) {
  Given { block, ask } = @live.swap_remove(index)
  @heap.free(block)
  expect @heap.free(block) fails NotLive {}
  @model.set_holders(block.offset, block.size, [])
  @expect_agreement(ask.members())
}

fn Trial.resize(edit self, index: Int, size: Int) {
  Given { block, ask } = @live[index]
  rounded = size.round_up(@model.setup.grain)
  if rounded == block.size {
    expect @heap.resize(block, size) == block
    @expect_agreement([])
    return
  }

  // A block can have any size that a request could have at its offset, if its own bytes were free.
  wanted = Ask { ..ask, size }
  var vacated = copy @model
  vacated.set_holders(block.offset, block.size, [])
  has_room = vacated.places(wanted).has(block.offset)
  resized = @heap.resize(block, size) catch Refusal(reason) {
    expect rounded > block.size and reason == if has_room { :cannot_cover } else { :out_of_memory }
    expect not (has_room and @model.could_cover(wanted, block.offset))
    expect @heap.is_live(block)
    @expect_agreement([])
    return
  }

  expect has_room and resized.offset == block.offset and resized.size == rounded
  expect @heap.resize(block, size) fails NotLive {}

  after = Model { ..@model, windows: reported(@heap) }
  if rounded > block.size {
    expect_least_change(@model, after, wanted, block.offset)
    _ = expect_least_waste_at(@model, after, wanted, block.offset)
  } else {
    for member in ask.members() {
      expect after.heap_grains()
        .all(at => @model.reaches(member, at) or not after.reaches(member, at))
    }
  }

  @model.holders = vacated.holders
  @model.set_holders(resized.offset, resized.size, ask.members())
  @live[index].block = resized
  @expect_agreement(ask.members())
}

// A block that grows has one place, so each of its tasks changes no more than it has to itself.
fn expect_least_change(before: Model, after: Model, ask: Ask, offset: Int) {
  for member in ask.members() {
    (was, now) = (windows_for(before.windows, member), windows_for(after.windows, member))
    if before.grains(offset, ask.size).all(at => before.reaches(member, at)) { expect now == was }

    reshaped = count_reshaped(was, now)
    expect reshaped
      == if before.least_by_enabling(member, offset, ask.size) is none { 1 } else { 0 }
  }
}

// Takes in the new settings, which may differ only for these members.
fn Trial.expect_agreement(edit self, changed: [Member]) {
  now = reported(@heap)
  expect_only_changed(changed, @model.setup, @model.windows, now)
  @model.windows = now
  @model.expect_sound()

  for given in @live {
    expect_access(@heap, given.block.offset, given.block.size, given.ask)
  }

  open = @model.places(Ask { writers: [], size: 1, alignment: 1 }).size * @model.setup.grain
  wasted = @model.heap_grains().count(at => {
    @model.holders_at(at).is_empty()
      and all_members(@model.setup).any(member => @model.reaches(member, at))
  })

  in_blocks = @live.sum(given => given.block.size)
  expect @heap.usage() == Usage { in_blocks, wasted: wasted * @model.setup.grain, open }
}

fn random_setup(edit rng: Rng) -> Setup {
  grain = power_of_two(edit rng, 3)
  min_slice = grain * power_of_two(edit rng, 2)
  heap_size = (grain * (1 + rng.below(128))).round_up(min_slice)
  Setup {
    task_count: 1 + rng.below(5),
    heap_start: min_slice * rng.below(2) * rng.below(40),
    heap_size,
    windows_per_task: 1 + rng.below(4),
    slices_per_window: power_of_two(edit rng, if rng.chance(0.2) { 6 } else { 3 }),
    min_slice,
    grain,
    headroom: if rng.chance(0.5) { none } else { rng.below(heap_size + 1) },
  }
}

fn random_ask(edit rng: Rng, setup: Setup, has_readers: Bool) -> Ask {
  task_count = if rng.chance(0.6) { 1 } else { 2 + rng.below(3) }
  var ask = Ask {
    writers: List.filled_by(task_count, _ => rng.below(setup.task_count)),
    size: 1 + rng.below(setup.grain * power_of_two(edit rng, 5)),
    alignment: if rng.chance(0.2) { power_of_two(edit rng, 7) } else { 1 },
  }

  if has_readers {
    ask.readers = ask.writers.split_off(rng.below(task_count + 1))
  }

  ask
}

fn run_small_trial(seed: u64, has_readers: Bool = false, has_resizes: Bool = false) {
  var rng = random.new(seed)
  setup = random_setup(edit rng)
  var trial = Trial.new(setup)
  for _ in 0..60 {
    if has_resizes and not trial.live.is_empty() and rng.chance(0.5) {
      trial.resize(
        rng.below(trial.live.size),
        1 + rng.below(setup.grain * power_of_two(edit rng, 7)),
      )
    } else if trial.live.is_empty() or rng.chance(0.62) {
      trial.allocate(random_ask(edit rng, setup, has_readers))
    } else {
      trial.free(rng.below(trial.live.size))
    }
  }

  while not trial.live.is_empty() { trial.free(rng.below(trial.live.size)) }
  expect trial.heap.usage().open == setup.heap_size
}

test "the rules hold through random requests on a random controller" (seed: u64) {
  set_time_limit(120s)
  run_small_trial(seed)
}

test "the rules hold through random requests with readers" (seed: u64) {
  set_time_limit(120s)
  run_small_trial(seed, has_readers: true)
}

test "the rules hold through random requests and resizes" (seed: u64) {
  set_time_limit(120s)
  run_small_trial(seed, has_readers: each(false, true), has_resizes: true)
}

test "the rules hold where a block was once put at an edge that wasted more" {
  run_small_trial(each(136, 12_982, 55_621))
}
