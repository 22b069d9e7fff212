// What the search's rows and columns hold, in terms of the plain search in knuth.stet.

part of search

// With no limits, every depth is alike.
spec fn unlimited(before: [Presses]) -> Level { Level { before, limits: [], depth: 0, deepest: 0 } }

spec fn least_effort(before: [Presses], first: Int, end: Int) -> Int {
  unlimited(before).least_effort(first, end)
}

spec fn best_split(before: [Presses], first: Int, end: Int) -> Int {
  unlimited(before).best_split(first, end)
}

spec fn effort_as_earlier(before: [Presses], first: Int, end: Int) -> Int {
  least_effort(before, first, end) + earlier_presses(before, first, end)
}

spec fn effort_as_later(before: [Presses], first: Int, end: Int) -> Int {
  least_effort(before, first, end) + later_presses(before, first, end)
}

spec fn both_sides(before: [Presses], first: Int, split: Int, end: Int) -> Int {
  effort_as_earlier(before, first, split) + effort_as_later(before, split, end)
}

proof fn compare_without_limits(before: [Presses], first: Int, split: Int, end: Int) {
  spec least = least_effort(before, first, end)

  require first < split < end

  claim least <= both_sides(before, first, split, end)
  claim if split < best_split(before, first, end) { least < both_sides(before, first, split, end) }
  claim if split == best_split(before, first, end) {
    least == both_sides(before, first, split, end)
  }

  compare_with_best(unlimited(before), first, split, end)
  no_limits_no_fines(end)
}

proof fn no_limits_no_fines(position: Int) { claim spent_before([], 0, position) == 0 }

// The row has the best split of each range from `first` to an end of at most `last_end`.
spec fn has_splits(splits: [u16], before: [Presses], first: Int, last_end: Int) -> Bool {
  splits.size == max(last_end - first - 1, 0)
    and every at in 0..splits.size { splits[at] == best_split(before, first, first + 2 + at) }
}

// It also has the effort of each earlier side that a longer range could still choose.
spec fn Row.reaches(self, before: [Presses], first: Int, last_end: Int) -> Bool {
  shortest_end = last_end + 1 - @as_earlier.size
  has_splits(@splits, before, first, last_end)
    and if last_end <= first {
      @as_earlier.size == 0
    } else {
      first < shortest_end <= best_split(before, first, last_end)
        and every at in 0..@as_earlier.size {
          @as_earlier[at] == effort_as_earlier(before, first, shortest_end + at)
        }
    }
}

// The column has the effort of each later side that starts at `first` or after it.
spec fn Column.has_sides(self, before: [Presses], first: Int, end: Int) -> Bool {
  @as_later.size == before.size - 1
    and 0 <= first
    and end < before.size
    and every at in first..end { @as_later[at] == effort_as_later(before, at, end) }
}

// Its split is that of first..end, or `first` if that's a lone phrase.
spec fn Column.has_split(self, before: [Presses], first: Int, end: Int) -> Bool {
  first >= end or @split == min(best_split(before, first, end), end - 1)
}

// The band's columns have the sides from `sides_from` on, and the splits of the row `last_row`.
spec fn band_has(
  band: [Column],
  before: [Presses],
  from_end: Int,
  sides_from: Int,
  last_row: Int,
) -> Bool {
  every at in 0..band.size {
    band[at].has_sides(before, sides_from, from_end + at)
      and band[at].has_split(before, last_row, from_end + at)
  }
}

// A range is skipped if it starts inside the earlier side of the best tree for 0..end.
spec fn is_needed(before: [Presses], first: Int, end: Int) -> Bool {
  first == 0 or best_split(before, 0, end) <= first
}

spec fn has_needed_splits(splits: [u16], before: [Presses], first: Int) -> Bool {
  every end in first + 2..before.size {
    if is_needed(before, first, end) {
      end - first - 2 < splits.size and splits[end - first - 2] == best_split(before, first, end)
    }
  }
}

// The rows in 1..finished have all that's needed of them, and the rest reach `last_end`.
spec fn rows_reach(rows: [Row], before: [Presses], finished: Int, last_end: Int) -> Bool {
  every first in 0..rows.size {
    if 0 < first < finished {
      has_needed_splits(rows[first].splits, before, first)
    } else {
      rows[first].reaches(before, first, last_end)
    }
  }
}

// Once the best split of the list so far has passed a row, none of its longer ranges is needed.
proof fn row_is_finished(splits: [u16], before: [Presses], first: Int, last_end: Int) {
  require is_rising(before), last_end < before.size, has_splits(splits, before, first, last_end)
  require 0 < first < best_split(before, 0, last_end)
  claim has_needed_splits(splits, before, first)

  prove every end in last_end..before.size { first < best_split(before, 0, end) } by {
    knuths_rule(unlimited(before), 0, last_end, 0, end)
  }
}

// The best tree is no worse than one that halves each range, so no sum of efforts overflows.
proof fn effort_fits(before: [Presses], first: Int, end: Int) {
  require is_rising(before), 0 <= first, end < before.size <= max_phrases + 1

  about least_effort(before, first, end)
  claim 0 <= least_effort(before, first, end) <= 1 << 117

  if first < end { halving_limits_effort(before, first, end, 16) }
}

proof fn halving_limits_effort(before: [Presses], first: Int, end: Int, depth: Int) {
  require is_rising(before), 0 <= first < end < before.size, 0 <= depth, end - first <= pow2(depth)
  claim 0
    <= least_effort(before, first, end)
    <= depth * (earlier_presses(before, first, end) + later_presses(before, first, end))
  decreases depth

  if end - first >= 2 {
    middle = (first + end) / 2
    halving_limits_effort(before, first, middle, depth - 1)
    halving_limits_effort(before, middle, end, depth - 1)
    compare_without_limits(before, first, middle, end)
    effort_is_not_negative(unlimited(before), first, end)
  }
}
