// The plain search, which tries every split, and why its best splits never move earlier.
//
// This follows F. Yao's proof of Knuth's rule, with a separate cost for each side.

part of search

// No phrase has a negative weight.
spec fn is_rising(before: [Presses]) -> Bool {
  opaque

  every j in 0..before.size {
    every i in 0..j {
      before[i].earlier <= before[j].earlier and before[i].later <= before[j].later
    }
  }
}

// The effort of pressing one switch for each use of the phrases at first..end.
spec fn earlier_presses(before: [Presses], first: Int, end: Int) -> Int {
  if 0 <= first <= end < before.size { before[end].earlier - before[first].earlier } else { 0 }
}

spec fn later_presses(before: [Presses], first: Int, end: Int) -> Int {
  if 0 <= first <= end < before.size { before[end].later - before[first].later } else { 0 }
}

spec fn least_effort(before: [Presses], first: Int, end: Int) -> Int {
  opaque

  decreases (max(end - first, 0), 2, 0)

  if end - first < 2 { return 0 }
  effort_at(before, first, best_split_up_to(before, first, end - 1, end), end)
}

// The least effort of a tree that starts with this split.
spec fn effort_at(before: [Presses], first: Int, split: Int, end: Int) -> Int {
  opaque

  decreases (max(end - first, 0), 0, 0)

  if not first < split < end { return 0 }
  least_effort(before, first, split)
    + earlier_presses(before, first, split)
    + least_effort(before, split, end)
    + later_presses(before, split, end)
}

spec fn best_split_up_to(before: [Presses], first: Int, last: Int, end: Int) -> Int {
  opaque

  claim first < result <= max(last, first + 1)
  decreases (max(end - first, 0), 1, max(last - first, 0))

  if last <= first + 1 { return first + 1 }
  best = best_split_up_to(before, first, last - 1, end)
  if effort_at(before, first, last, end) < effort_at(before, first, best, end) {
    last
  } else {
    best
  }
}

// It's first + 1 for a range that's too short to split.
spec fn best_split(before: [Presses], first: Int, end: Int) -> Int {
  opaque

  claim first < result <= max(end - 1, first + 1)

  best_split_up_to(before, first, end - 1, end)
}

spec fn effort_as_earlier(before: [Presses], first: Int, end: Int) -> Int {
  least_effort(before, first, end) + earlier_presses(before, first, end)
}

spec fn effort_as_later(before: [Presses], first: Int, end: Int) -> Int {
  least_effort(before, first, end) + later_presses(before, first, end)
}

spec fn both_sides(before: [Presses], first: Int, split: Int, end: Int) -> Int {
  effort_as_earlier(before, first, split) + effort_as_later(before, split, end)
}

proof fn best_so_far(before: [Presses], first: Int, split: Int, last: Int, end: Int) {
  spec best = best_split_up_to(before, first, last, end)

  require first < split <= last

  claim effort_at(before, first, best, end) <= effort_at(before, first, split, end)
  claim if split < best {
    effort_at(before, first, best, end) < effort_at(before, first, split, end)
  }

  decreases last - first

  if split < last { best_so_far(before, first, split, last - 1, end) }
}

// The best split has the least effort, and is the earliest that does.
proof fn compare_with_best(before: [Presses], first: Int, split: Int, end: Int) {
  spec least = least_effort(before, first, end)

  require first < split < end

  claim least <= both_sides(before, first, split, end)
  claim if split < best_split(before, first, end) { least < both_sides(before, first, split, end) }
  claim if split == best_split(before, first, end) {
    least == both_sides(before, first, split, end)
  }

  best_so_far(before, first, split, end - 1, end)
}

// The quadrangle inequality: two ranges that overlap, a..c and b..d, take no more effort than their
// overlap and their union. Each of the two borrows the best split of one of those.
proof fn quadrangle(before: [Presses], a: Int, b: Int, c: Int, d: Int) {
  require is_rising(before), 0 <= a <= b < c <= d < before.size
  claim least_effort(before, a, c) + least_effort(before, b, d)
    <= least_effort(before, b, c) + least_effort(before, a, d)
  decreases d - a

  if a == b or c == d { return }
  outer = best_split(before, a, d)
  if c == b + 1 {
    if outer <= b {
      compare_with_best(before, a, outer, c)
      quadrangle(before, outer, b, c, d)
    } else {
      compare_with_best(before, b, outer, d)
      quadrangle(before, a, b, c, outer)
    }
  } else {
    inner = best_split(before, b, c)
    if outer <= inner {
      compare_with_best(before, a, outer, c)
      compare_with_best(before, b, inner, d)
      quadrangle(before, outer, inner, c, d)
    } else {
      compare_with_best(before, a, inner, c)
      compare_with_best(before, b, outer, d)
      quadrangle(before, a, b, inner, outer)
    }
  }
}

// A range's best split never moves earlier when either of its ends moves later.
pub proof fn knuths_rule(before: [Presses], first: Int, end: Int, next_first: Int, next_end: Int) {
  require is_rising(before), 0 <= first <= next_first, end <= next_end < before.size
  claim best_split(before, first, end) <= best_split(before, next_first, next_end)

  // If it did, the two ranges could swap their splits, and one of them would gain.
  split = best_split(before, first, end)
  next_split = best_split(before, next_first, next_end)
  if next_split < split {
    compare_with_best(before, first, next_split, end)
    compare_with_best(before, next_first, split, next_end)
    quadrangle(before, first, next_first, next_split, split)
    quadrangle(before, next_split, split, end, next_end)
  }
}
