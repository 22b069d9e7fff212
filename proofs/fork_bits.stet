// Why setting one bit for each fork spells the tree.

part of pack

spec fn is_fork_bit(forks: [Fork], at: Int) -> Bool {
  last = forks.last() else return false
  at == forks.size - 1 + last.first or is_fork_bit(forks[..forks.size - 1], at)
}

// A bit is for the top fork, or for one on either of its sides.
proof fn fork_bits_by_side(forks: [Fork], earlier_size: Int, at: Int) {
  require 1 <= earlier_size <= forks.size
  claim is_fork_bit(forks, at)
    == (at == forks[0].first
      or is_fork_bit(forks[1..earlier_size], at - 1)
      or is_fork_bit(forks[earlier_size..], at - earlier_size))
}

proof fn fork_bits_stay_inside(tree: Outline, forks: [Fork], first: Int, at: Int) {
  require tree.has_forks(forks, first)
  claim if is_fork_bit(forks, at) { first <= at < first + 2 * tree.size() - 1 }

  if tree is :choice(earlier, later) {
    size = earlier.size()
    fork_bits_stay_inside(earlier, forks[1..size], first, at - 1)
    fork_bits_stay_inside(later, forks[size..], first + size, at - size)
  }
}

// The subtree's bits are set for its forks, of which the first has `forks_before` others before it.
spec fn has_fork_bits(bits: [u8], forks_before: Int, forks: [Fork], first: Int) -> Bool {
  start = forks_before + first
  0 <= start
    and start + 2 * forks.size < 8 * bits.size
    and every at in start..start + 2 * forks.size + 1 {
      (bit_at(bits, at) == 1) == is_fork_bit(forks, at - forks_before)
    }
}

proof fn fork_bits_spell(bits: [u8], forks_before: Int, tree: Outline, forks: [Fork], first: Int) {
  require tree.has_forks(forks, first), has_fork_bits(bits, forks_before, forks, first)
  claim shape.spells(bits, forks_before + first, tree)

  if tree is :choice(earlier, later) {
    size = earlier.size()
    start = forks_before + first
    fork_bits_by_side(forks, size, first)
    prove every at in start + 1..start + 2 * size {
      (bit_at(bits, at) == 1) == is_fork_bit(forks[1..size], at - forks_before - 1)
    } by {
      fork_bits_by_side(forks, size, at - forks_before)
      fork_bits_stay_inside(later, forks[size..], first + size, at - forks_before - size)
    }

    prove every at in start + 2 * size..start + 2 * forks.size + 1 {
      (bit_at(bits, at) == 1) == is_fork_bit(forks[size..], at - forks_before - size)
    } by {
      fork_bits_by_side(forks, size, at - forks_before)

      // Neither side sets a bit among the other's.
      fork_bits_stay_inside(earlier, forks[1..size], first, at - forks_before - 1)
    }

    fork_bits_spell(bits, forks_before + 1, earlier, forks[1..size], first)
    fork_bits_spell(bits, forks_before + size, later, forks[size..], first + size)
  }
}
