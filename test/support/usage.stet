// The kinds of counts on which the tests compare the search with a plain one.

import random

pub type Usage =
  | even
  | zipf
  | mostly_unused
  | hardly_used
  | lopsided
  | rising
  | falling
  | rising_in_waves
  | falling_in_waves
  | band_edges
  | first_is_huge
  | largest

pub fn Usage.counts(self, size: Size, seed: Int) -> List<u32> {
  var rng = random.new(seed), counts = List<u32>()
  for at in 0..size {
    counts.push(u32(match self {
      :even => rng.below(100)
      :zipf => 100_000 / (1 + rng.below(size))
      :mostly_unused => if rng.below(10) == 0 { 1 } else { 0 }
      :hardly_used => if rng.below(30) == 0 { 1 } else { 0 }
      :lopsided => 1 << rng.below(32)
      :rising => 1 << (32 * at / size)
      :falling => 1 << (31 - 32 * at / size)
      :rising_in_waves => 1 << (at / 3 % 31)
      :falling_in_waves => 1 << (30 - at / 3 % 31)
      :band_edges => if at % 64 is 0 | 63 { rng.below(1 << 32) } else { rng.below(3) }
      :first_is_huge => if at == 0 { 4_000_000_000 } else { rng.below(100) }
      :largest => Int(u32.max_value())
    }))
  }

  counts
}
