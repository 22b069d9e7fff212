// Why following the best splits gives a tree that no other beats.

part of search

spec fn best_forks(level: Level, first: Size, end: Size) -> [Fork] {
  claim result.size == max(end - first - 1, 0)
  decreases max(end - first, 0)

  if end - first < 2 { return [] }
  split = Size(level.best_split(first, end))
  [Fork { first, split, end }]
    + best_forks(level.below(), first, split)
    + best_forks(level.below(), split, end)
}

// The forks of the ranges on a stack, from the top down.
spec fn pending_forks(level: Level, pending: [(Size, Size)]) -> [Fork] {
  (first, end) = pending.last() else return []
  best_forks(level, first, end) + pending_forks(level, pending[..pending.size - 1])
}

spec fn best_outline(level: Level, first: Int, end: Int) -> Outline {
  claim result.size() == max(end - first, 1)
  decreases max(end - first, 0)

  if end - first < 2 { return :phrase }
  split = level.best_split(first, end)
  :choice(best_outline(level.below(), first, split), best_outline(level.below(), split, end))
}

proof fn forks_match_outline(level: Level, first: Size, end: Size) {
  spec forks = best_forks(level, first, end)

  require first < end

  claim best_outline(level, first, end).has_forks(forks, first)
  claim Outline.from_forks(forks) == best_outline(level, first, end)

  decreases end - first

  if end - first >= 2 {
    split = Size(level.best_split(first, end))
    forks_match_outline(level.below(), first, split)
    forks_match_outline(level.below(), split, end)
  }
}

// A tree's effort by the search's weights, if its phrases start at `first`.
spec fn weighted_effort(tree: Outline, before: [Presses], first: Int) -> Int {
  :choice(earlier, later) = tree else return 0
  split = first + earlier.size()
  weighted_effort(earlier, before, first)
    + earlier_presses(before, first, split)
    + weighted_effort(later, before, split)
    + later_presses(before, split, first + tree.size())
}

// The fines that a tree pays, if its top is at this level.
spec fn tree_fines(tree: Outline, level: Level, first: Int) -> Int {
  :choice(earlier, later) = tree else return 0
  level.fines(first, first + tree.size())
    + tree_fines(earlier, level.below(), first)
    + tree_fines(later, level.below(), first + earlier.size())
}

proof fn pays_no_fines(tree: Outline, level: Level, first: Int) {
  require level.limits == [], level.depth == 0, level.deepest == 0
  claim tree_fines(tree, level, first) == 0

  if tree is :choice(earlier, later) {
    pays_no_fines(earlier, level, first)
    pays_no_fines(later, level, first + earlier.size())
  }
}

proof fn no_tree_is_lighter(tree: Outline, level: Level, first: Int) {
  claim level.least_effort(first, first + tree.size())
    <= weighted_effort(tree, level.before, first) + tree_fines(tree, level, first)

  if tree is :choice(earlier, later) {
    no_tree_is_lighter(earlier, level.below(), first)
    no_tree_is_lighter(later, level.below(), first + earlier.size())
    compare_with_best(level, first, first + earlier.size(), first + tree.size())
  }
}

proof fn best_is_lightest(level: Level, first: Int, end: Int) {
  spec best = best_outline(level, first, end)

  require first < end

  claim weighted_effort(best, level.before, first) + tree_fines(best, level, first)
    == level.least_effort(first, end)

  decreases end - first

  if end - first >= 2 {
    split = level.best_split(first, end)
    best_is_lightest(level.below(), first, split)
    best_is_lightest(level.below(), split, end)
  }
}

// Each use of a phrase takes a press to choose its side, and then its effort within that side.
proof fn effort_of_choice(earlier: Outline, later: Outline, counts: [u32], costs: Costs) {
  spec split = min(earlier.size(), counts.size)
  claim Outline.choice(earlier, later).total_effort(counts, costs)
    == counts[..split].sum() * costs.earlier
      + earlier.total_effort(counts[..split], costs)
      + counts[split..].sum() * costs.later
      + later.total_effort(counts[split..], costs)

  decreases counts.size

  if counts.size > 0 {
    effort_of_choice(earlier, later, counts[..counts.size - 1], costs)
  }
}

spec fn uses_before(counts: [u32], position: Int) -> Int {
  counts[..position.clamp(0, counts.size)].sum()
}

// The effort of the presses that are made at one fork.
spec fn fork_effort(counts: [u32], costs: Costs, first: Int, split: Int, end: Int) -> Int {
  (uses_before(counts, split) - uses_before(counts, first)) * costs.earlier
    + (uses_before(counts, end) - uses_before(counts, split)) * costs.later
}

proof fn effort_of_fork(earlier: Outline, later: Outline, counts: [u32], costs: Costs, first: Int) {
  spec split = first + earlier.size()
  spec end = split + later.size()

  require 0 <= first, end <= counts.size

  claim Outline.choice(earlier, later).total_effort(counts[first..end], costs)
    == fork_effort(counts, costs, first, split, end)
      + earlier.total_effort(counts[first..split], costs)
      + later.total_effort(counts[split..end], costs)

  effort_of_choice(earlier, later, counts[first..end], costs)
  prove counts[first..split].sum() == uses_before(counts, split) - uses_before(counts, first)
  prove counts[split..end].sum() == uses_before(counts, end) - uses_before(counts, split)
}

spec fn forks_effort(forks: [Fork], counts: [u32], costs: Costs) -> Int {
  forks.sum(fork => fork_effort(counts, costs, fork.first, fork.split, fork.end))
}

// Adding up the presses by fork gives the same as adding them up by phrase.
proof fn effort_by_forks(tree: Outline, forks: [Fork], counts: [u32], costs: Costs, first: Int) {
  require 0 <= first, first + tree.size() <= counts.size, tree.has_forks(forks, first)
  claim forks_effort(forks, counts, costs)
    == tree.total_effort(counts[first..first + tree.size()], costs)

  if tree is :choice(earlier, later) {
    effort_by_forks(earlier, forks[1..earlier.size()], counts, costs, first)
    effort_by_forks(later, forks[earlier.size()..], counts, costs, first + earlier.size())
    effort_of_fork(earlier, later, counts, costs, first)
  }
}

spec fn is_weighed_at(presses: Presses, counts: [u32], costs: Costs, position: Int) -> Bool {
  weight = uses_before(counts, position) * weight_of_a_use + position
  presses.earlier == weight * costs.earlier and presses.later == weight * costs.later
}

spec fn is_weighed(before: [Presses], counts: [u32], costs: Costs) -> Bool {
  every position in 0..before.size { is_weighed_at(before[position], counts, costs, position) }
}

proof fn weight_has_two_parts(
  tree: Outline,
  before: [Presses],
  counts: [u32],
  costs: Costs,
  first: Int,
) {
  spec end = first + tree.size()

  require 0 <= first, end <= counts.size < before.size, is_weighed(before, counts, costs)

  claim weighted_effort(tree, before, first)
    == tree.total_effort(counts[first..end], costs) * weight_of_a_use + tree.effort_once_each(costs)

  if tree is :choice(earlier, later) {
    split = first + earlier.size()
    weight_has_two_parts(earlier, before, counts, costs, first)
    weight_has_two_parts(later, before, counts, costs, split)
    effort_of_fork(earlier, later, counts, costs, first)
  }
}

// A tree has fewer forks than phrases, and each is passed by at most all of them.
proof fn tie_breaker_is_small(tree: Outline, costs: Costs) {
  require tree.size() <= max_phrases
  claim 0 <= tree.effort_once_each(costs) <= (tree.size() - 1) * (1 << 32)

  if tree is :choice(earlier, later) {
    tie_breaker_is_small(earlier, costs)
    tie_breaker_is_small(later, costs)
  }
}

proof fn best_beats(other: Outline, level: Level, counts: [u32], costs: Costs) {
  spec best = best_outline(level, 0, counts.size)

  require other.size() == counts.size,
    counts.size <= max_phrases,
    counts.size < level.before.size,
    is_weighed(level.before, counts, costs),
    tree_fines(best, level, 0) == 0,
    tree_fines(other, level, 0) == 0

  claim best.is_as_good_as(other, counts, costs)

  best_is_lightest(level, 0, counts.size)
  no_tree_is_lighter(other, level, 0)
  weight_has_two_parts(best, level.before, counts, costs, 0)
  weight_has_two_parts(other, level.before, counts, costs, 0)
  tie_breaker_is_small(best, costs)
}
