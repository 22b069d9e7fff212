// What the layers hold, in terms of the plain search in knuth.stet, and why its best tree pays no
// fine.

part of search

spec fn Level.at(self, depth: Int) -> Level { Level { ..self, depth } }

spec fn Level.is_sound(self) -> Bool {
  1 <= @limits.size <= max_phrases
    and @before.size == @limits.size + 1
    and is_rising(@before)
    and 0 <= @depth <= @deepest
}

spec fn LayerInput.level(self) -> Level {
  Level { before: @before, limits: @limits, depth: @depth, deepest: @deepest }
}

spec fn LayerInput.is_ready(self) -> Bool {
  @level().is_sound() and (@depth == @deepest or is_filled_from(@below, @level().below(), 0))
}

spec fn are_within(limits: [Limit?], deepest: Int) -> Bool {
  every limit in limits {
    if limit is some(most) { most <= deepest }
  }
}

spec fn Level.split_term(self, position: Int) -> Int {
  presses = @before.get(position) else return 0
  presses.earlier - presses.later
}

// What a layer's grid holds for a range.
spec fn Level.cell(self, first: Int, end: Int) -> Int {
  effort = @least_effort(first, end)
  if effort < too_much { effort + @split_term(first) } else { grid.blank }
}

// The grid has the ranges that start after `first`, and those from there up to `last_end`. It's
// blank for the rest.
spec fn is_filled_to(cells: Grid, level: Level, first: Int, last_end: Int) -> Bool {
  every row: Int, end: Int {
    if 0 <= row < end <= level.limits.size {
      is_done = row > first or (row == first and end <= last_end)
      cells.cell(row, end) == if is_done { level.cell(row, end) } else { grid.blank }
    }
  }
}

// It has just the ranges that start at `from` or after it.
spec fn is_filled_from(cells: Grid, level: Level, from: Int) -> Bool {
  is_filled_to(cells, level, from, level.limits.size)
}

// These are the best splits of the shortest ranges that start at `first`. There may be more to
// come.
spec fn are_best_so_far(splits: [u16], level: Level, first: Int) -> Bool {
  every at in 0..splits.size { splits[at] == level.best_split(first, first + at + 1) }
}

// The range of this size is the longest from `first` that doesn't take too much effort.
spec fn is_longest(size: Int, level: Level, first: Int) -> Bool {
  size >= 1
    and level.least_effort(first, first + size) < too_much
    and (first + size == level.limits.size
      or (first + size < level.limits.size
        and level.least_effort(first, first + size + 1) >= too_much))
}

// It has the best split of every range that starts at `first` and can meet its limits.
spec fn is_finished_row(splits: [u16], level: Level, first: Int) -> Bool {
  are_best_so_far(splits, level, first) and is_longest(splits.size, level, first)
}

spec fn are_finished_rows(rows: [List<u16>], level: Level, from: Int) -> Bool {
  rows.size == level.limits.size and every first in 0..rows.size {
    if first >= from { is_finished_row(rows[first], level, first) }
  }
}

spec fn are_finished_layers(splits: [List<List<u16>>], top: Level, from: Int) -> Bool {
  every depth in 0..splits.size {
    if depth >= from { are_finished_rows(splits[depth], top.at(depth), 0) }
  }
}

// The forks of the ranges on a stack, from the top down, where each has its depth first.
spec fn pending_layer_forks(top: Level, pending: [(Size, Size, Size)]) -> [Fork] {
  (depth, first, end) = pending.last() else return []
  best_forks(top.at(depth), first, end) + pending_layer_forks(top, pending[..pending.size - 1])
}

// A range takes no more effort than one that holds it.
proof fn longer_is_harder(level: Level, outer_first: Int, first: Int, end: Int, outer_end: Int) {
  require level.is_sound(), 0 <= outer_first <= first < end <= outer_end <= level.limits.size
  claim level.least_effort(first, end) <= level.least_effort(outer_first, outer_end)

  quadrangle(level, first, end - 1, end, outer_end)
  effort_is_not_negative(level, end - 1, outer_end)
  quadrangle(level, outer_first, first, first + 1, outer_end)
  effort_is_not_negative(level, outer_first, first + 1)
}

proof fn is_left_out(size: Int, level: Level, first: Int, end: Int) {
  require level.is_sound(), 0 <= first, end <= level.limits.size
  require is_longest(size, level, first), first + size < end
  claim level.least_effort(first, end) >= too_much

  longer_is_harder(level, first, first, first + size + 1, end)
}

// The cells that are still blank in a row are those of the ranges that take too much.
proof fn row_is_done(cells: Grid, level: Level, first: Int, size: Int) {
  require level.is_sound(), 0 <= first
  require is_longest(size, level, first), is_filled_to(cells, level, first, first + size)
  claim is_filled_from(cells, level, first)

  prove every end in first + size + 1..=level.limits.size {
    level.least_effort(first, end) >= too_much
  } by {
    is_left_out(size, level, first, end)
  }
}

proof fn split_is_kept(splits: [u16], level: Level, first: Int, end: Int) {
  require level.is_sound(), 0 <= first < end <= level.limits.size
  require are_best_so_far(splits, level, first), is_longest(splits.size, level, first)
  require level.least_effort(first, end) < too_much
  claim end - first <= splits.size and splits[end - first - 1] == level.best_split(first, end)

  if first + splits.size < end { is_left_out(splits.size, level, first, end) }
}

// A fork takes at least the effort of either side, and at least its fines.
proof fn sides_are_easier(level: Level, first: Int, split: Int, end: Int) {
  spec effort = level.both_sides(first, split, end)

  require level.is_sound(), 0 <= first < split < end <= level.limits.size

  claim max(level.below().least_effort(first, split), level.below().least_effort(split, end))
    <= effort
  claim level.fines(first, end) <= effort
  claim if split == level.best_split(first, end) { effort == level.least_effort(first, end) }

  effort_is_not_negative(level.below(), first, split)
  fines_rise(level, first, end)
}

// No fine is paid just when every phrase has a choice to spare.
proof fn fines_are_for_spent(level: Level, first: Int, end: Int) {
  require 0 <= first <= end <= level.limits.size
  claim level.fines(first, end) == 0 or level.fines(first, end) >= too_much
  claim (level.fines(first, end) == 0) == every at in first..end {
    if level.limits[at] is some(most) { level.depth < most }
  }

  decreases end - first

  if first < end { fines_are_for_spent(level, first, end - 1) }
}

proof fn fine_is_too_much(level: Level, first: Int, end: Int) {
  require level.is_sound(), 0 <= first, first + 2 <= end <= level.limits.size
  require is_spent(level.limits[first], level.depth) or is_spent(level.limits[end - 1], level.depth)
  claim level.least_effort(first, end) >= too_much

  fines_are_for_spent(level, first, end)
  sides_are_easier(level, first, level.best_split(first, end), end)
}

// If a range's first two phrases have a choice to spare, and the rest are in a range of the next
// row that meets its limits, they all do.
proof fn row_has_no_fines(level: Level, first: Int, end: Int, next_end: Int) {
  require level.is_sound(), 0 <= first, first + 2 <= end <= next_end <= level.limits.size
  require not is_spent(level.limits[first], level.depth)
  require not is_spent(level.limits[first + 1], level.depth)
  require level.least_effort(first + 1, next_end) < too_much
  claim level.fines(first, end) == 0

  if first + 3 <= next_end {
    sides_are_easier(level, first + 1, level.best_split(first + 1, next_end), next_end)
  }
}

// The cells of a split's sides give its effort, unless that's too much.
proof fn side_sum_is_right(sides: Grid, level: Level, first: Int, split: Int, end: Int) {
  spec effort = level.both_sides(first, split, end)
  spec least = level.least_effort(first, end)

  require level.is_sound(), 0 <= first < split < end <= level.limits.size
  require level.fines(first, end) == 0
  require sides.cell(first, split) == level.below().cell(first, split)
  require sides.cell(split, end) == level.below().cell(split, end)

  spec found = sides.cell(first, split)
    + sides.cell(split, end)
    - level.split_term(first)
    - level.before[first].earlier
    + level.before[end].later

  claim if effort < too_much { found == effort } else { found >= too_much }
  claim 0 <= least <= effort
  claim if split < level.best_split(first, end) { least < effort }
  claim if split == level.best_split(first, end) { least == effort }

  compare_with_best(level, first, split, end)
  effort_is_not_negative(level, first, end)
}

// If a tree's top is at this level, none of its choices takes a phrase past its limit.
spec fn is_within(tree: Outline, level: Level, first: Int) -> Bool {
  every at in first..first + tree.size() {
    if level.limits.get(at) is some(some(most)) {
      tree.choices_to(at - first) <= max(most - level.depth, 0)
    }
  }
}

proof fn fines_are_for_limits(tree: Outline, level: Level, first: Int) {
  spec fines = tree_fines(tree, level, first)

  require 0 <= first, first + tree.size() <= level.limits.size
  require are_within(level.limits, level.deepest)

  claim if is_within(tree, level, first) { fines == 0 } else { fines >= too_much }

  if tree is :choice(earlier, later) {
    fines_are_for_spent(level, first, first + tree.size())
    fines_are_for_limits(earlier, level.below(), first)
    fines_are_for_limits(later, level.below(), first + earlier.size())
  }
}

proof fn effort_by_choices(tree: Outline, position: Int, costs: Costs) {
  claim 0 <= tree.effort_to(position, costs) <= 65_535 * tree.choices_to(position)
}

proof fn shallow_is_light(tree: Outline, counts: [u32], costs: Costs) {
  require every at in 0..counts.size { tree.choices_to(at) <= 50 }
  claim tree.total_effort(counts, costs) <= counts.size * (1 << 54)
  decreases counts.size

  if counts.size > 0 {
    effort_by_choices(tree, counts.size - 1, costs)
    shallow_is_light(tree, counts[..counts.size - 1], costs)
  }
}

proof fn weight_is_not_negative(tree: Outline, before: [Presses], first: Int) {
  require is_rising(before)
  claim weighted_effort(tree, before, first) >= 0
}

// Some tree meets the limits for less than one fine, so the best tree meets them too.
proof fn best_meets_limits(top: Level, counts: [u32], costs: Costs) {
  spec best = best_outline(top, 0, counts.size)

  require top.is_sound(), top.depth == 0, top.limits.size == counts.size
  require is_weighed(top.before, counts, costs), are_within(top.limits, top.deepest)
  require outline.can_be_met(top.limits)

  claim top.least_effort(0, counts.size) < too_much
  claim best.is_best_within(top.limits, counts, costs)

  shallow = limit_check.shallow_tree(top.limits)
  limit_check.shallow_tree_meets(top.limits)
  shallow_is_light(shallow, counts, costs)
  tie_breaker_is_small(shallow, costs)
  weight_has_two_parts(shallow, top.before, counts, costs, 0)
  fines_are_for_limits(shallow, top, 0)
  no_tree_is_lighter(shallow, top, 0)

  best_is_lightest(top, 0, counts.size)
  weight_is_not_negative(best, top.before, 0)
  fines_are_for_limits(best, top, 0)
  prove best.meets(top.limits)
  prove every other: Outline {
    if other.meets(top.limits) { best.is_as_good_as(other, counts, costs) }
  } by {
    // A tree that meets the limits pays no fine, so it's compared by its effort alone.
    fines_are_for_limits(other, top, 0)
    best_beats(other, top, counts, costs)
  }
}
