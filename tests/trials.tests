// What the random trials in rules.tests and large.tests share. Each has its own model.
import random { Rng }
import window_heap { Setup }
import ./model { Member, Settings, all_members, windows_for }

pub fn power_of_two(edit rng: Rng, max_exponent: Int) -> Int { 1 << rng.below(max_exponent + 1) }

// Counts the windows that a task has widened or spent.
pub fn count_reshaped(was: [Settings], now: [Settings]) -> Int {
  now.count(window => not was.any(each => (each.shape, each.kind) == (window.shape, window.kind)))
}

pub fn expect_none_reshaped(was: [List<Settings>], now: [List<Settings>]) {
  for task, windows in now { expect count_reshaped(was[task], windows) == 0 }
}

// Checks that every task's windows are as they were, apart from those that these members use.
pub fn expect_only_changed(
  changed: [Member],
  setup: Setup,
  was: [List<Settings>],
  now: [List<Settings>],
) {
  for member in all_members(setup) {
    expect changed.has(member) or windows_for(now, member) == windows_for(was, member)
  }
}
