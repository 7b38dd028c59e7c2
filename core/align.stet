// Rounding to a power of two, without the division that Int.round_up would need.

pub fn align_down(offset: Int, step: Int) -> Int { offset & -step }

pub fn align_up(offset: Int, step: Int) -> Int { (offset + step - 1) & -step }

// The exponent of the least power of two that is at least n.
pub fn ceil_log2(n: Int) -> Int { (n - 1).bit_width() }

expect align_down(100, 32) == 96 and align_up(100, 32) == 128 and align_up(96, 32) == 96
expect ceil_log2(1) == 0 and ceil_log2(64) == 6 and ceil_log2(65) == 7
