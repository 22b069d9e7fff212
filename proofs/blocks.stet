// Why some tree meets the limits just when their blocks fit in the row.

part of limit_check

// That's the block for a limit of 32.
const smallest_block = 1 << 18

spec fn block_size_at(depth: Int) -> Int {
  opaque

  claim result >= 1

  pow2(slot_depth - depth)
}

spec fn is_aligned(slot: Int, depth: Int) -> Bool {
  opaque

  slot % block_size_at(depth) == 0
}

spec fn start_of_block(used: Int, depth: Int) -> Int {
  opaque

  claim if used >= 0 {
    is_aligned(result, depth) and used <= result < used + block_size_at(depth)
  }

  (used + block_size_at(depth) - 1) / block_size_at(depth) * block_size_at(depth)
}

spec fn end_of_block(used: Int, depth: Int) -> Int {
  start_of_block(used, depth) + block_size_at(depth)
}

spec fn depths_of(limits: [Limit?]) -> [Int] { limits.map(limit => Int(depth_of(limit))) }

spec fn are_depths(depths: [Int]) -> Bool {
  every depth in depths { 0 <= depth <= slot_depth }
}

// The slots up to the end of the blocks of the phrases before this position.
spec fn used_before(depths: [Int], position: Int) -> Int {
  claim result >= 0
  decreases max(position, 0)

  if not 0 < position <= depths.size { return 0 }
  end_of_block(used_before(depths, position - 1), depths[position - 1])
}

proof fn block_halves(start: Int, depth: Int) {
  require 0 <= start, 0 <= depth < slot_depth, is_aligned(start, depth)
  claim block_size_at(depth) == 2 * block_size_at(depth + 1)
  claim is_aligned(start, depth + 1) and is_aligned(start + block_size_at(depth + 1), depth + 1)
}

proof fn stays_aligned(slot: Int, depth: Int, deeper: Int) {
  require 0 <= slot, 0 <= depth <= deeper <= slot_depth, is_aligned(slot, depth)
  claim is_aligned(slot, deeper) and block_size_at(deeper) <= block_size_at(depth)
  decreases deeper - depth

  if depth < deeper { stays_aligned(slot, depth + 1, deeper) }
}

// A phrase's first block ends no later than any larger block that's free.
proof fn fits_in_larger(used: Int, own_depth: Int, start: Int, depth: Int) {
  require 0 <= used <= start, 0 <= depth <= own_depth <= slot_depth, is_aligned(start, depth)
  claim end_of_block(used, own_depth) <= start + block_size_at(depth)

  stays_aligned(start, depth, own_depth)
}

proof fn limited_block_is_aligned(used: Int, depth: Int) {
  require 0 <= used, 0 <= depth
  claim if depth <= 32 { end_of_block(used, depth) % smallest_block == 0 }

  if depth <= 32 { stays_aligned(end_of_block(used, depth), depth, 32) }
}

proof fn one_slot_each(depths: [Int], first: Int, end: Int) {
  require 0 <= first <= end <= depths.size, every at in first..end { depths[at] == slot_depth }
  claim used_before(depths, end) == used_before(depths, first) + end - first
  decreases end - first

  if first < end { one_slot_each(depths, first, end - 1) }
}

proof fn used_grows(depths: [Int], first: Int, end: Int) {
  require 0 <= first <= end <= depths.size
  claim used_before(depths, first) <= used_before(depths, end)
  decreases end - first

  if first < end { used_grows(depths, first, end - 1) }
}

// If a tree's top is at this depth, none of its phrases is too deep, apart from those with no
// limit.
spec fn keeps_to(tree: Outline, depths: [Int], first: Int, depth: Int) -> Bool {
  every at in first..first + tree.size() {
    0 <= at < depths.size
      and (depths[at] == slot_depth or depth + tree.choices_to(at - first) <= depths[at] <= 34)
  }
}

// Such a tree's blocks fit in any free block of that depth.
proof fn blocks_fit(tree: Outline, depths: [Int], first: Int, start: Int, depth: Int) {
  spec end = first + tree.size()

  require 0 <= first, end <= depths.size <= max_phrases, 0 <= depth <= 34
  require keeps_to(tree, depths, first, depth)
  require used_before(depths, first) <= start, is_aligned(start, depth)

  claim used_before(depths, end) <= start + block_size_at(depth)

  match tree {
    :phrase => fits_in_larger(used_before(depths, first), depths[first], start, depth)
    :choice(earlier, later) => if depth == 34 {
      one_slot_each(depths, first, end)
    } else {
      block_halves(start, depth)
      blocks_fit(earlier, depths, first, start, depth + 1)
      blocks_fit(later, depths, first + earlier.size(), start + block_size_at(depth + 1), depth + 1)
    }
  }
}

// The first phrase in first..end whose block ends after `middle`, or else `end`.
spec fn first_past(depths: [Int], first: Int, end: Int, middle: Int) -> Int {
  claim if first <= end { first <= result <= end }
  claim result == first or used_before(depths, result) <= middle
  claim result >= end or used_before(depths, result + 1) > middle
  decreases max(end - first, 0)

  if first >= end or used_before(depths, first + 1) > middle { return first }
  first_past(depths, first + 1, end, middle)
}

spec fn block_start(depths: [Int], position: Int) -> Int {
  if 0 <= position < depths.size {
    start_of_block(used_before(depths, position), depths[position])
  } else {
    0
  }
}

// The tree that divides these phrases as halving this block does, and skips any half that's empty.
spec fn halving_tree(depths: [Int], first: Int, end: Int, start: Int, depth: Int) -> Outline {
  decreases max(slot_depth - depth, 0)

  if end - first < 2 or depth >= slot_depth { return :phrase }
  middle = start + block_size_at(depth + 1)
  split = first_past(depths, first, end, middle)
  earlier = halving_tree(depths, first, split, start, depth + 1)
  later = halving_tree(depths, split, end, middle, depth + 1)
  if split == first { later } else if split == end { earlier } else { :choice(earlier, later) }
}

proof fn smaller_is_deeper(depth: Int, other: Int) {
  require 0 <= depth <= slot_depth, 0 <= other <= slot_depth
  claim (depth < other) == (block_size_at(other) < block_size_at(depth))

  if depth < other {
    pow2_grows(slot_depth - other, slot_depth - depth)
  } else {
    pow2_grows(slot_depth - depth, slot_depth - other)
  }
}

proof fn halving_keeps_depths(depths: [Int], first: Int, end: Int, start: Int, depth: Int) {
  spec tree = halving_tree(depths, first, end, start, depth)

  require are_depths(depths), 0 <= first < end <= depths.size, 0 <= depth <= slot_depth
  require 0 <= start <= block_start(depths, first), is_aligned(start, depth)
  require used_before(depths, end) <= start + block_size_at(depth)

  claim tree.size() == end - first
  claim every at in first..end { depth + tree.choices_to(at - first) <= depths[at] }

  decreases slot_depth - depth

  smaller_is_deeper(depths[first], depth)
  if end - first < 2 { return }
  used_grows(depths, first + 2, end)
  middle = start + block_size_at(depth + 1)
  split = first_past(depths, first, end, middle)
  block_halves(start, depth)
  if first < split { halving_keeps_depths(depths, first, split, start, depth + 1) }
  if split < end {
    // This block is smaller than the whole, so it can't lie across the middle.
    used_grows(depths, split + 1, end)
    if first < split { used_grows(depths, first + 1, split) }
    smaller_is_deeper(depth, depths[split])
    stays_aligned(middle, depth + 1, depths[split])
    halving_keeps_depths(depths, split, end, middle, depth + 1)
  }
}

// If the limits can be met, this tree meets them, and no phrase in it is deep.
pub spec fn shallow_tree(limits: [Limit?]) -> Outline {
  opaque

  halving_tree(depths_of(limits), 0, limits.size, 0, 0)
}

proof fn tree_is_found(limits: [Limit?]) {
  spec tree = shallow_tree(limits)

  require 1 <= limits.size, used_before(depths_of(limits), limits.size) <= all_slots

  claim tree.meets(limits) and can_be_met(limits)
  claim every at in 0..limits.size { tree.choices_to(at) <= 50 }

  halving_keeps_depths(depths_of(limits), 0, limits.size, 0, 0)
}

pub proof fn shallow_tree_meets(limits: [Limit?]) {
  require limits.size <= max_phrases, can_be_met(limits)
  claim shallow_tree(limits).meets(limits)
  claim every at in 0..limits.size { shallow_tree(limits).choices_to(at) <= 50 }

  prove every tree: Outline {
    if tree.meets(limits) { used_before(depths_of(limits), limits.size) <= all_slots }
  } by {
    blocks_fit(tree, depths_of(limits), 0, 0, 0)
  }

  tree_is_found(limits)
}

// One phrase has this depth, those before it have their limits, and those after it have none.
spec fn trial_depths(limits: [Limit?], position: Int, depth: Int) -> [Int] {
  opaque

  claim result.size == limits.size
  claim every at in 0..limits.size {
    result[at]
      == if at < position {
        Int(depth_of(limits[at]))
      } else if at == position {
        depth
      } else {
        slot_depth
      }
  }

  range_list(0, limits.size).map(at => {
    if at < position {
      depths_of(limits).get(at) else 0
    } else if at == position {
      depth
    } else {
      slot_depth
    }
  })
}

proof fn same_start(depths: [Int], others: [Int], position: Int) {
  require 0 <= position <= depths.size, depths.size == others.size
  require every at in 0..position { depths[at] == others[at] }
  claim used_before(depths, position) == used_before(others, position)
  decreases position

  if position > 0 { same_start(depths, others, position - 1) }
}

spec fn used_in_trial(limits: [Limit?], position: Int, depth: Int) -> Int {
  end_of_block(used_before(depths_of(limits), position), depth) + limits.size - position - 1
}

proof fn trial_uses(limits: [Limit?], position: Int, depth: Int) {
  spec depths = trial_depths(limits, position, depth)

  require 0 <= position < limits.size

  claim used_before(depths, limits.size) == used_in_trial(limits, position, depth)

  same_start(depths, depths_of(limits), position)
  one_slot_each(depths, position + 1, limits.size)
}

proof fn needs_is_least(limits: [Limit?], position: Int, needs: Int) {
  require 0 <= position < limits.size <= max_phrases, depth_of(limits[position]) < needs <= 34
  require used_in_trial(limits, position, needs) <= all_slots
  require used_in_trial(limits, position, needs - 1) > all_slots
  claim takes_at_least(limits, position, needs) and not can_be_met(limits)

  trial_uses(limits, position, needs - 1)
  prove every tree: Outline {
    if tree.meets_before(limits, position) { tree.choices_to(position) >= needs }
  } by {
    if tree.choices_to(position) < needs {
      blocks_fit(tree, trial_depths(limits, position, needs - 1), 0, 0, 0)
    }
  }

  // With one more choice the blocks fit, so halving gives a tree.
  depths = trial_depths(limits, position, needs)
  trial_uses(limits, position, needs)
  halving_keeps_depths(depths, 0, limits.size, 0, 0)
}
