// Rounding to a power of two, without the division that Int.round_up would need.

pub spec fn is_aligned(offset: Int, step: Int) -> Bool { offset & (step - 1) == 0 }

pub fn align_down(offset: Int, step: Int) -> Int {
  claim if step.is_power_of_two() {
    is_aligned(result, step) and offset - step < result <= offset
  }

  offset & -step
}

pub fn align_up(offset: Int, step: Int) -> Int {
  claim if step.is_power_of_two() {
    is_aligned(result, step) and offset <= result < offset + step
  }

  align_down(offset + step - 1, step)
}

// The next offset that's a multiple of a larger power of two than this one is.
pub fn next_boundary(offset: Int) -> Int {
  claim every step: Int {
    if step.is_power_of_two() and is_aligned(offset, step) { is_aligned(result, step) }
  }

  offset + (offset & -offset)
}

pub proof fn aligned_is_multiple(offset: Int, step: Int, larger: Int) {
  require step.is_power_of_two(), larger.is_power_of_two(), step <= larger
  require offset >= 0, is_aligned(offset, larger)
  claim offset % step == 0
}

// The exponent of the least power of two that is at least n.
pub fn ceil_log2(n: Int) -> Int { (n - 1).bit_width() }

expect align_down(100, 32) == 96 and align_up(100, 32) == 128 and align_up(96, 32) == 96
expect ceil_log2(1) == 0 and ceil_log2(64) == 6 and ceil_log2(65) == 7
