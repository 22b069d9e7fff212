// Finds the best tree of those that meet some limits, when the best of all trees doesn't.
//
// A range's best tree then depends on how many choices lead to it. So there's a layer of the table
// for each such depth, which is worked out from the one below it. Knuth's rule holds within each
// layer. At the depth of the largest limit, only phrases with no limit can have another choice, and
// it doesn't matter how deep they are. So that layer is the last, and is its own layer below.

part of search

// A range that can't meet its limits counts as taking this much effort, or more. The best tree
// within any limits takes less.
//
// Such a range's cell is left as `grid.blank`. That has to be larger than this, since the terms
// that are added to a cell can be negative, and a fork with a blank side must still take too much.
const too_much = grid.blank / 2

// What's known of the ranges at one depth. Those that start at one phrase make a row, which stops
// at the first that can't meet its limits, since no longer one can either.
type Layer {
  // Each range's least effort, as `cell_of` stores it.
  cells: Grid,
  // Item [first][end - first - 1] is the best split of first..end.
  splits: List<List<u16>>,
}

fn search_layers(limits: [Limit?], counts: [u32], costs: Costs) -> List<Fork> {
  proved require 1 <= counts.size <= max_phrases and limits.size == counts.size
  proved require outline.can_be_met(limits)
  claim Outline.from_forks(result).has_forks(result, 0)
  claim Outline.from_forks(result).is_best_within(limits, counts, costs)

  before = running_presses(counts, costs)
  deepest = largest_limit(limits)
  spec top = Level { before, limits, depth: 0, deepest }
  proof best_meets_limits(top, counts, costs)
  proof forks_match_outline(top, 0, counts.size)
  follow_layers(fill_layers(before, limits, deepest), proof_only(before), proof_only(limits))
}

fn largest_limit(limits: [Limit?]) -> Limit {
  claim are_within(limits, result)

  var largest: Limit = 0
  for limit in limits {
    if limit is some(most) { largest = max(largest, most) }
  }

  largest
}

// Item [depth][first][end - first - 1] is the best split of first..end, after that many choices.
type Splits = List<List<List<u16>>>

fn follow_layers(
  splits: Splits,
  before: ProofOnly<List<Presses>>,
  limits: ProofOnly<List<Limit?>>,
) -> List<Fork> {
  spec top = Level { before, limits, depth: 0, deepest: splits.size - 1 }
  proved require 1 <= splits.size and top.is_sound() and are_finished_layers(splits, top, 0)
  proved require top.least_effort(0, limits.size) < too_much
  claim result == best_forks(top, 0, limits.size)

  size = splits[0].size
  var forks = List<Fork>(), pending: List<(Size, Size, Size)> = [(0, 0, size)]
  while pending.pop() is some((depth, first, end)) {
    decreases 2 * (size - forks.size) + pending.size
    invariant forks + pending_layer_forks(top, pending) == best_forks(top, 0, size)
    invariant every range in pending {
      range.0 < splits.size
        and range.1 < range.2 <= size
        and top.at(range.0).least_effort(range.1, range.2) < too_much
    }

    if end - first == 1 { continue }
    proof split_is_kept(splits[depth][first], top.at(depth), first, end)
    split = Size(splits[depth][first][end - first - 1])
    below = min(depth + 1, splits.size - 1)
    prove top.at(below) == top.at(depth).below()
    proof sides_are_easier(top.at(depth), first, split, end)
    forks.push(Fork { first, split, end })
    pending.extend([(below, split, end), (below, first, split)])
  }

  forks
}

// Only two layers' cells are in memory at a time.
fn fill_layers(before: [Presses], limits: [Limit?], deepest: Limit) -> Splits {
  spec top = Level { before, limits, depth: 0, deepest }
  proved require top.is_sound()
  claim result.size == deepest + 1 and are_finished_layers(result, top, 0)

  var splits = Splits.filled(deepest + 1, []), below = Grid.new(0)
  for depth in reverse 0..splits.size {
    layer = fill_layer(LayerInput { before, limits, depth, deepest, below })
    below = layer.cells
    splits[depth] = layer.splits
  }

  splits
}

// What one layer is worked out from. The deepest has no use for `below`.
type LayerInput {
  before: [Presses],
  limits: [Limit?],
  depth: Size,
  deepest: Limit,
  below: read Grid,
}

fn fill_layer(input: LayerInput) -> Layer {
  spec level = input.level()
  proved require input.is_ready()
  claim is_filled_from(result.cells, level, 0) and are_finished_rows(result.splits, level, 0)

  size = input.limits.size
  var cells = Grid.new(size), splits = List<List<u16>>.filled(size, [])
  for first in reverse 0..size {
    next_splits = if input.can_fork(first) { splits[first + 1][..] } else { [] }
    splits[first] = fill_row(edit cells, u16(first), next_splits, input)
    proof row_is_done(cells, level, first, splits[first].size)
  }

  Layer { cells, splits }
}

// Whether this phrase and the next can both take one more choice.
fn LayerInput.can_fork(self, first: Size) -> Bool {
  first + 1 < @limits.size
    and not is_spent(@limits[first], @depth)
    and not is_spent(@limits[first + 1], @depth)
}

// Whether one more choice would break this limit.
fn is_spent(limit: Limit?, depth: Int) -> Bool { limit is some(most) and most <= depth }

// Puts in the cells of the ranges that start at `first`, and returns their best splits. A range can
// only meet its limits if it still can without its first phrase, so the row goes no further than
// the next one, whose splits are `next_splits`. There are none if `first` can't start a fork.
fn fill_row(edit cells: Grid, first: u16, next_splits: [u16], input: LayerInput) -> List<u16> {
  spec level = input.level()
  proved require input.is_ready() and first < level.limits.size
  proved require cells.has_room_for_rows(level.limits.size)
  proved require is_filled_from(cells, level, first + 1)
  proved require if input.can_fork(first) {
    is_finished_row(next_splits, level, first + 1)
  } else {
    next_splits.size == 0
  }

  claim cells.has_room_for_rows(level.limits.size)
  claim is_filled_to(cells, level, first, first + result.size)
  claim is_finished_row(result, level, first)

  before_first = input.before[first]

  // A lone phrase takes no effort, and its split only starts the search of the next longer range.
  var splits: List<u16> = [first + 1], earliest = first + 1
  splits.reserve(next_splits.size)
  cells.widen(first, Int(first) + 1 + next_splits.size)
  cells.put(first, Int(first) + 1, cell_of(0, before_first))

  for at, next_split in next_splits {
    invariant splits.size == at + 1 and are_best_so_far(splits, level, first)
    invariant earliest == splits[at] and level.least_effort(first, first + at + 1) < too_much
    invariant is_filled_to(cells, level, first, first + at + 1)

    // The best split is between those of the range without its last phrase, and without its first.
    end = Int(first) + at + 2
    latest = if at == 0 { earliest } else { next_split }  // Two phrases have only one split.
    proof knuths_rule(level, first, end - 1, first, end)
    proof knuths_rule(level, first, end, first + 1, end)
    proof row_has_no_fines(level, first, end, first + 1 + next_splits.size)

    sides = if input.depth == input.deepest { cells } else { input.below }
    (split, sum) = cheapest_split(sides, first, end, earliest, latest)
    proof side_sum_is_right(sides, level, first, split, end)
    proof side_sum_is_right(sides, level, first, level.best_split(first, end), end)

    cell = fork_cell(sum, before_first, input.before[end])
    if cell >= cell_of(too_much, before_first) { break }
    cells.put(first, end, cell)
    splits.push(split)
    earliest = split
  }

  proof if first + splits.size < level.limits.size {
    longer_is_harder(level, first, first + 1, first + splits.size + 1, first + splits.size + 1)
    if not input.can_fork(first) { fine_is_too_much(level, first, first + 2) }
  }

  splits
}

// A cell holds a range's effort plus the `split_term` at its first phrase. When that range is tried
// as a fork's later side, it then brings the only term that depends on the split. So trying a split
// takes just one addition, of its two sides' cells.
inline fn cell_of(effort: i128, before_first: Presses) -> i128 { effort + split_term(before_first) }

// A fork's cell, from the sum of its sides' cells. The earlier side has brought the `split_term`
// that this cell needs, so only the terms for the fork's `first` and `end` are missing.
inline fn fork_cell(sum: i128, before_first: Presses, before_end: Presses) -> i128 {
  sum - before_first.earlier + before_end.later
}

// A fork's own presses cost this at its `split`, less `earlier` at its `first`, plus `later` at its
// `end`.
fn split_term(before: Presses) -> i128 { before.earlier - before.later }

// Returns the first split in earliest..=latest whose sides have the least sum, and that sum.
inline fn cheapest_split(
  sides: Grid,
  first: u16,
  end: Size,
  earliest: u16,
  latest: u16,
) -> (u16, i128) {
  proved require earliest <= latest
  claim earliest <= result.0 <= latest
  claim result.1 == sides.cell(first, result.0) + sides.cell(result.0, end)
  claim every other in earliest..=latest {
    sum = sides.cell(first, other) + sides.cell(other, end)
    if other < result.0 { result.1 < sum } else { result.1 <= sum }
  }

  var best = earliest, least = side_sum(sides, first, earliest, end), split = earliest
  while split < latest {
    split += 1
    sum = side_sum(sides, first, split, end)
    if sum < least {
      // The return keeps this a branch, so the processor can run ahead to the next range's sides.
      if split == latest { return (split, sum) }
      (best, least) = (split, sum)
    }
  }

  (best, least)
}

inline fn side_sum(sides: Grid, first: u16, split: u16, end: Size) -> i128 {
  i128(sides.get(first, split)) + sides.get(split, end)
}
