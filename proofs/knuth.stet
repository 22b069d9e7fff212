// The plain search, which tries every split, and why its best splits never move earlier.
//
// This follows F. Yao's proof of Knuth's rule, with a separate cost for each side. It treats a
// limit as a fine for each choice that goes past it, which is so large that the best tree pays none
// if it can help it. So every range has a best tree at every depth.

part of search

// No phrase has a negative weight.
spec fn is_rising(before: [Presses]) -> Bool {
  opaque

  every j in 0..before.size {
    every i in 0..j {
      before[i].earlier <= before[j].earlier and before[i].later <= before[j].later
    }
  }
}

// The effort of pressing one switch for each use of the phrases at first..end.
spec fn earlier_presses(before: [Presses], first: Int, end: Int) -> Int {
  if 0 <= first <= end < before.size { before[end].earlier - before[first].earlier } else { 0 }
}

spec fn later_presses(before: [Presses], first: Int, end: Int) -> Int {
  if 0 <= first <= end < before.size { before[end].later - before[first].later } else { 0 }
}

// What the search knows of the ranges that `depth` choices lead to. Those past `deepest` are alike.
spec data Level { before: [Presses], limits: [Limit?], depth: Int, deepest: Int }

spec fn Level.below(self) -> Level {
  if @depth < @deepest { Level { ..self, depth: @depth + 1 } } else { self }
}

// How many of the phrases before this position have no choice to spare.
spec fn spent_before(limits: [Limit?], depth: Int, position: Int) -> Int {
  decreases max(position, 0)

  if position <= 0 { return 0 }
  is_fined = limits.get(position - 1) is some(some(most)) and most <= depth
  spent_before(limits, depth, position - 1) + if is_fined { 1 } else { 0 }
}

// The fines for one more choice among the phrases at first..end.
spec fn Level.fines(self, first: Int, end: Int) -> Int {
  too_much * (spent_before(@limits, @depth, end) - spent_before(@limits, @depth, first))
}

spec fn Level.least_effort(self, first: Int, end: Int) -> Int {
  opaque

  decreases (max(end - first, 0), 2, 0)

  if end - first < 2 { return 0 }
  @effort_at(first, @best_split_up_to(first, end - 1, end), end)
}

// The least effort of a tree that starts with this split.
spec fn Level.effort_at(self, first: Int, split: Int, end: Int) -> Int {
  opaque

  decreases (max(end - first, 0), 0, 0)

  if not first < split < end { return 0 }
  @below().least_effort(first, split)
    + earlier_presses(@before, first, split)
    + @below().least_effort(split, end)
    + later_presses(@before, split, end)
    + @fines(first, end)
}

spec fn Level.best_split_up_to(self, first: Int, last: Int, end: Int) -> Int {
  opaque

  claim first < result <= max(last, first + 1)
  decreases (max(end - first, 0), 1, max(last - first, 0))

  if last <= first + 1 { return first + 1 }
  best = @best_split_up_to(first, last - 1, end)
  if @effort_at(first, last, end) < @effort_at(first, best, end) { last } else { best }
}

// It's first + 1 for a range that's too short to split.
spec fn Level.best_split(self, first: Int, end: Int) -> Int {
  opaque

  claim first < result <= max(end - 1, first + 1)

  @best_split_up_to(first, end - 1, end)
}

spec fn Level.both_sides(self, first: Int, split: Int, end: Int) -> Int {
  @below().least_effort(first, split)
    + earlier_presses(@before, first, split)
    + @below().least_effort(split, end)
    + later_presses(@before, split, end)
    + @fines(first, end)
}

proof fn best_so_far(level: Level, first: Int, split: Int, last: Int, end: Int) {
  spec best = level.best_split_up_to(first, last, end)

  require first < split <= last

  claim level.effort_at(first, best, end) <= level.effort_at(first, split, end)
  claim if split < best {
    level.effort_at(first, best, end) < level.effort_at(first, split, end)
  }

  decreases last - first

  if split < last { best_so_far(level, first, split, last - 1, end) }
}

// The best split has the least effort, and is the earliest that does.
proof fn compare_with_best(level: Level, first: Int, split: Int, end: Int) {
  spec least = level.least_effort(first, end)

  require first < split < end

  claim least <= level.both_sides(first, split, end)
  claim if split < level.best_split(first, end) { least < level.both_sides(first, split, end) }
  claim if split == level.best_split(first, end) { least == level.both_sides(first, split, end) }

  best_so_far(level, first, split, end - 1, end)
}

proof fn fines_rise(level: Level, first: Int, end: Int) {
  require first <= end
  claim 0 <= level.fines(first, end) <= level.below().fines(first, end)
  decreases end - first

  if first < end { fines_rise(level, first, end - 1) }
}

proof fn deeper_is_harder(level: Level, first: Int, end: Int) {
  claim level.least_effort(first, end) <= level.below().least_effort(first, end)
  decreases max(end - first, 0)

  if end - first >= 2 {
    split = level.below().best_split(first, end)
    compare_with_best(level, first, split, end)
    deeper_is_harder(level.below(), first, split)
    deeper_is_harder(level.below(), split, end)
    fines_rise(level, first, end)
  }
}

// The quadrangle inequality: two ranges that overlap, a..c and b..d, take no more effort than their
// overlap and their union. Each of the two borrows the best split of one of those.
proof fn quadrangle(level: Level, a: Int, b: Int, c: Int, d: Int) {
  require is_rising(level.before), 0 <= a <= b < c <= d < level.before.size
  claim level.least_effort(a, c) + level.least_effort(b, d)
    <= level.least_effort(b, c) + level.least_effort(a, d)
  decreases d - a

  if a == b or c == d { return }
  below = level.below()
  outer = level.best_split(a, d)
  compare_with_best(level, a, outer, d)
  if c == b + 1 {
    if outer <= b {
      compare_with_best(level, a, outer, c)
      quadrangle(below, outer, b, c, d)

      // The other range stays at this depth, which is no harder than the one below.
      deeper_is_harder(level, b, d)
      fines_rise(level, c, d)
    } else {
      compare_with_best(level, b, outer, d)
      quadrangle(below, a, b, c, outer)

      // The same goes for this one.
      deeper_is_harder(level, a, c)
      fines_rise(level, a, b)
    }
  } else {
    inner = level.best_split(b, c)
    if outer <= inner {
      compare_with_best(level, a, outer, c)
      compare_with_best(level, b, inner, d)
      quadrangle(below, outer, inner, c, d)
    } else {
      compare_with_best(level, a, inner, c)
      compare_with_best(level, b, outer, d)
      quadrangle(below, a, b, inner, outer)
    }
  }
}

// A range's best split never moves earlier when either of its ends moves later.
proof fn knuths_rule(level: Level, first: Int, end: Int, next_first: Int, next_end: Int) {
  require is_rising(level.before), 0 <= first <= next_first, end <= next_end < level.before.size
  claim level.best_split(first, end) <= level.best_split(next_first, next_end)

  // If it did, the two ranges could swap their splits, and one of them would gain.
  split = level.best_split(first, end)
  next_split = level.best_split(next_first, next_end)
  if next_split < split {
    compare_with_best(level, first, next_split, end)
    compare_with_best(level, next_first, split, next_end)
    quadrangle(level.below(), first, next_first, next_split, split)
    quadrangle(level.below(), next_split, split, end, next_end)
  }
}

proof fn effort_is_not_negative(level: Level, first: Int, end: Int) {
  require is_rising(level.before)
  claim level.least_effort(first, end) >= 0
  decreases max(end - first, 0)

  if end - first >= 2 {
    split = level.best_split(first, end)
    effort_is_not_negative(level.below(), first, split)
    effort_is_not_negative(level.below(), split, end)
  }
}
