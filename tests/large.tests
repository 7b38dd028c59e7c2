// Runs random requests on heaps of up to 2^56 bytes, and checks every answer and every state.
import random { Rng }
import window_heap { Allocator, Block, Refusal, Setup }
import ./model { Ask, Member, all_members, expect_access, reported, windows_for }
import ./run_model { Held, Run, RunModel }
import ./trials { count_reshaped, expect_none_reshaped, expect_only_changed, power_of_two }

// The kinds of answer that the model tells apart.
type Outcome = in_reach | in_windows | new_shape | out_of_memory | cannot_cover

// The model's blocks are in the same order as `live`.
type Trial {
  heap: Allocator,
  model: RunModel,
  live: List<Block> = [],
  seen: Set<Outcome> = Set(),
  seen_growing: Set<Outcome> = Set(),
}

fn Trial.new(setup: Setup) -> Trial {
  heap = Allocator.new(setup)
  Trial { model: RunModel { setup, blocks: [], windows: reported(heap) }, heap }
}

fn Trial.allocate(edit self, ask: Ask) {
  block = @heap.allocate_with_readers(
    ask.writers, ask.readers, ask.size, ask.alignment,
  ) catch reason {
    has_room = @model.fits_anywhere(ask)
    expect reason == if has_room { :cannot_cover } else { :out_of_memory }
    expect not (has_room and @model.fits_by_one_change(ask))
    @seen.add(if has_room { :cannot_cover } else { :out_of_memory })
    @expect_agreement([])
    return
  }

  expect @model.is_place(ask, block.offset) and block.size == ask.size.round_up(@model.setup.grain)

  now = reported(@heap)
  if @model.fits_in_reach(ask) {
    expect now == @model.windows
    @seen.add(:in_reach)
  } else if @model.fits_in_windows(ask) {
    expect_none_reshaped(@model.windows, now)
    @seen.add(:in_windows)
  } else {
    @seen.add(:new_shape)
  }

  @live.push(block)
  run = Run { start: block.offset, end: block.offset + block.size }
  @model.blocks.push(Held { run, ask })
  @expect_agreement(ask.members())
}

fn Trial.free(edit self, index: Int) {
  @heap.free(@live.swap_remove(index))
  held = @model.blocks.swap_remove(index)
  @expect_agreement(held.ask.members())
}

fn Trial.resize(edit self, index: Int, size: Int) {
  (block, ask) = (@live[index], Ask { ..@model.blocks[index].ask, size })
  run = Run { start: block.offset, end: block.offset + size.round_up(@model.setup.grain) }
  grows = size > block.size

  // A block can have any size that a request could have at its offset, if its own bytes were free.
  var vacated = copy @model
  _ = vacated.blocks.swap_remove(index)
  has_room = vacated.is_place(ask, block.offset)
  resized = @heap.resize(block, size) catch Refusal(reason) {
    expect grows and reason == if has_room { :cannot_cover } else { :out_of_memory }
    expect not (has_room and @model.could_cover(ask, block.offset))
    expect @heap.is_live(block)
    @seen_growing.add(if has_room { :cannot_cover } else { :out_of_memory })
    @expect_agreement([])
    return
  }

  expect has_room and resized.offset == run.start and resized.size == run.end - run.start
  expect @heap.is_live(resized) and @heap.is_live(block) == (resized.size == block.size)
  if grows { @expect_least_change(ask, run) }

  @live[index] = resized
  @model.blocks[index].run = run
  @expect_agreement(if resized == block { [] } else { ask.members() })
}

// A block that grows has one place, so each of its tasks changes no more than it has to itself.
fn Trial.expect_least_change(edit self, ask: Ask, grown: Run) {
  for member in ask.members() {
    (was, now) = (windows_for(@model.windows, member), windows_for(reported(@heap), member))
    reshaped = count_reshaped(was, now)
    if @model.reaches_all(member, grown) {
      expect now == was
      @seen_growing.add(:in_reach)
    } else if @model.windows_could_cover(member, grown) {
      expect reshaped == 0
      @seen_growing.add(:in_windows)
    } else {
      expect reshaped == 1
      @seen_growing.add(:new_shape)
    }
  }
}

// Takes in the new settings, which may differ only for these members.
fn Trial.expect_agreement(edit self, changed: [Member]) {
  now = reported(@heap)
  expect_only_changed(changed, @model.setup, @model.windows, now)
  @model.windows = now
  @model.expect_sound()
  expect @heap.usage().open == @model.open_size()
  expect @heap.usage().in_blocks == @live.sum(block => block.size)
}

fn Trial.expect_accesses(self) {
  for held in @model.blocks {
    expect_access(@heap, held.run.start, held.run.end - held.run.start, held.ask)
  }
}

fn any_scale(edit rng: Rng, max_exponent: Int) -> Int {
  1 + rng.below(power_of_two(edit rng, max_exponent))
}

// Blocks are of any scale up to 1 << size_order, times the unit.
fn run_trial(
  edit rng: Rng,
  setup: Setup,
  unit: Int,
  size_order: Int,
  has_readers: Bool,
  has_resizes: Bool = false,
) -> Trial {
  var trial = Trial.new(setup)
  for _ in 0..400 {
    if has_resizes and not trial.live.is_empty() and rng.chance(0.5) {
      index = rng.below(trial.live.size)
      size = if rng.chance(0.3) {
        unit * any_scale(edit rng, size_order)
      } else {
        1 + rng.below(3 * trial.live[index].size)
      }

      trial.resize(index, size)
      continue
    }

    if not trial.live.is_empty() and rng.chance(0.4) {
      trial.free(rng.below(trial.live.size))
      continue
    }

    var ask = Ask {
      writers: List.filled_by(any_scale(edit rng, 2), _ => rng.below(setup.task_count)),
      size: unit * any_scale(edit rng, size_order),
      alignment: if rng.chance(0.1) { power_of_two(edit rng, 62) } else { 1 },
    }

    if has_readers {
      ask.readers = ask.writers.split_off(rng.below(ask.writers.size + 1))
    }

    trial.allocate(ask)
  }

  trial.expect_accesses()
  while not trial.live.is_empty() { trial.free(rng.below(trial.live.size)) }
  expect trial.heap.usage().open == setup.heap_size
  trial
}

test "the rules hold in heaps of every size, up to the last offset" (seed: u64) {
  set_time_limit(120s)
  var rng = random.new(seed)
  order = 16 + 10 * rng.below(5)
  heap_start = if rng.chance(0.5) { 0 } else { (1 << 56) - (1 << order) }
  setup = Setup { task_count: 6, heap_start, heap_size: 1 << order }
  (has_readers, has_resizes) = each((false, false), (true, false), (true, true))
  _ = run_trial(edit rng, setup, 1, order, has_readers, has_resizes)
}

// Blocks of like sizes, which crowd the heap, compete for the same slices far more often.
test "the rules hold in a crowded large heap on a random controller" (seed: u64) {
  set_time_limit(120s)
  var rng = random.new(seed)
  min_slice = power_of_two(edit rng, 8)
  unit = min_slice * power_of_two(edit rng, 32)
  setup = Setup {
    task_count: 1 + rng.below(6),
    heap_start: min_slice * rng.below(2) * any_scale(edit rng, 40),
    heap_size: unit * (256 + rng.below(4096)),
    windows_per_task: 1 + rng.below(6),
    slices_per_window: power_of_two(edit rng, if rng.chance(0.2) { 6 } else { 3 }),
    min_slice,
    grain: max(min_slice >> rng.below(4), 1),
    headroom: if rng.chance(0.5) { none } else { unit * rng.below(256) },
  }

  (has_readers, has_resizes) = each((false, false), (true, false), (true, true))
  _ = run_trial(edit rng, setup, unit, 8, has_readers, has_resizes)
}

test "a large trial meets every kind of answer" {
  var rng = random.new(1)
  setup = Setup { task_count: 6, heap_size: 1 << 36, windows_per_task: 2 }
  expect run_trial(edit rng, setup, 1, 36, has_readers: each(false, true)).seen
    == Set.of(Outcome.all)
}

// It's rare that a block has room to grow and no way to cover it, so this takes several trials.
test "large trials meet every kind of answer to a block that grows" {
  var rng = random.new(1), seen = Set<Outcome>()
  setup = Setup { task_count: 6, heap_size: 1 << 36, windows_per_task: 2 }
  has_readers = each(false, true)
  for _ in 0..8 {
    seen.add_all(run_trial(edit rng, setup, 1, 36, has_readers, has_resizes: true).seen_growing)
  }

  expect seen == Set.of(Outcome.all)
}
