// Finds the best tree of those that meet some limits.
//
// A range's best tree now depends on how many choices lead to it. So there's a layer of the table
// for each such depth, which is worked out from the one below it. Knuth's rule holds within each
// layer. At the depth of the largest limit, only phrases with no limit can have another choice, and
// it doesn't matter how deep they are. So that layer is the last, and is its own layer below.

part of search

// Returns the forks in the same order as `best_tree`.
pub fn best_tree_within(limits: [Limit?], counts: [u32], costs: Costs) -> List<Fork> {
  require 1 <= counts.size <= max_phrases, limits.size == counts.size
  proved require outline.can_be_met(limits)
  claim Outline.from_forks(result).has_forks(result, 0)
  claim Outline.from_forks(result).is_best_within(limits, counts, costs)
  claim never panics
  claim terminates

  // Layers take far more time and memory, so they're only for limits that make a difference.
  forks = best_tree(counts, costs)
  if meets_limits(forks, limits) { forks } else { search_layers(limits, counts, costs) }
}

fn meets_limits(forks: [Fork], limits: [Limit?]) -> Bool {
  spec tree = Outline.from_forks(forks)
  proved require tree.has_forks(forks, 0) and tree.size() == limits.size
  claim result == tree.meets(limits)

  for position, limit in limits {
    if limit is some(most) and choices_to(forks, position) > most { return false }
  }

  true
}

fn choices_to(forks: [Fork], position: Size) -> Int {
  spec tree = Outline.from_forks(forks)
  proved require tree.has_forks(forks, 0)
  claim result == tree.choices_to(position)

  var left = forks, choices = 0
  spec var first = 0
  while left.first() is some(fork) {
    invariant Outline.from_forks(left).has_forks(left, first)
      and 0 <= choices <= forks.size - left.size
    invariant choices + Outline.from_forks(left).choices_to(position - first)
      == tree.choices_to(position)
    decreases left.size

    earlier_size = fork.split - fork.first
    left = if position < fork.split { left[1..earlier_size] } else { left[earlier_size..] }
    spec first = if position < fork.split { first } else { fork.split }
    choices += 1
  }

  choices
}

// This is more than the effort of the best tree within any limits.
const too_much = i128(1) << 120

type RangeEffort = i128 where 0 <= it < too_much

// The least effort and the best split of the ranges that start at one phrase, at one depth, from
// the shortest. They stop at the first that can't meet its limits, since no longer one can either.
type Ranges { efforts: List<RangeEffort> = [], splits: List<u16> = [] }

fn search_layers(limits: [Limit?], counts: [u32], costs: Costs) -> List<Fork> {
  proved require 1 <= counts.size <= max_phrases and limits.size == counts.size
  proved require outline.can_be_met(limits)
  claim Outline.from_forks(result).has_forks(result, 0)
  claim Outline.from_forks(result).is_best_within(limits, counts, costs)

  before = running_presses(counts, costs)
  deepest = largest_limit(limits)
  spec top = Level { before, limits, depth: 0, deepest }
  proof best_meets_limits(top, counts, costs)
  proof forks_match_outline(top, 0, counts.size)
  follow_layers(fill_layers(before, limits, deepest), proof_only(before), proof_only(limits))
}

fn largest_limit(limits: [Limit?]) -> Limit {
  claim are_within(limits, result)

  var largest: Limit = 0
  for limit in limits {
    if limit is some(most) { largest = max(largest, most) }
  }

  largest
}

// Item [depth][first][end - first - 1] is the best split of first..end, after that many choices.
type Splits = List<List<List<u16>>>

fn follow_layers(
  splits: Splits,
  before: ProofOnly<List<Presses>>,
  limits: ProofOnly<List<Limit?>>,
) -> List<Fork> {
  spec top = Level { before, limits, depth: 0, deepest: splits.size - 1 }
  proved require 1 <= splits.size and top.is_sound() and has_layers(splits, top, 0)
  proved require top.least_effort(0, limits.size) < too_much
  claim result == best_forks(top, 0, limits.size)

  size = splits[0].size
  var forks = List<Fork>(), pending: List<(Size, Size, Size)> = [(0, 0, size)]
  while pending.pop() is some((depth, first, end)) {
    decreases 2 * (size - forks.size) + pending.size
    invariant forks + pending_layer_forks(top, pending) == best_forks(top, 0, size)
    invariant every range in pending {
      range.0 < splits.size
        and range.1 < range.2 <= size
        and top.at(range.0).least_effort(range.1, range.2) < too_much
    }

    if end - first == 1 { continue }
    proof split_is_kept(splits[depth][first], top.at(depth), first, end)
    split = Size(splits[depth][first][end - first - 1])
    below = min(depth + 1, splits.size - 1)
    prove top.at(below) == top.at(depth).below()
    proof sides_are_easier(top.at(depth), first, split, end)
    forks.push(Fork { first, split, end })
    pending.extend([(below, split, end), (below, first, split)])
  }

  forks
}

// Only two layers' efforts are in memory at a time.
fn fill_layers(before: [Presses], limits: [Limit?], deepest: Limit) -> Splits {
  spec top = Level { before, limits, depth: 0, deepest }
  proved require top.is_sound()
  claim result.size == deepest + 1 and has_layers(result, top, 0)

  var splits = Splits.filled(deepest + 1, []), layer = List<Ranges>()
  for depth in reverse 0..splits.size {
    layer = fill_layer(layer, before, limits, depth, deepest)
    splits[depth] = layer.map(ranges => ranges.splits)
  }

  splits
}

fn fill_layer(
  below: [Ranges],
  before: [Presses],
  limits: [Limit?],
  depth: Size,
  deepest: Limit,
) -> List<Ranges> {
  spec level = Level { before, limits, depth, deepest }
  proved require level.is_sound() and (depth == deepest or has_rows(below, level.below(), 0))
  claim has_rows(result, level, 0)

  var layer = List.filled(limits.size, Ranges {})
  for first in reverse 0..limits.size {
    layer[first] = ranges_from(first, layer, below, before, limits, depth, deepest)
  }

  layer
}

// The layer has the ranges that start after `first`.
fn ranges_from(
  first: Size,
  layer: [Ranges],
  below: [Ranges],
  before: [Presses],
  limits: [Limit?],
  depth: Size,
  deepest: Limit,
) -> Ranges {
  spec level = Level { before, limits, depth, deepest }
  proved require level.is_sound() and (depth == deepest or has_rows(below, level.below(), 0))
  proved require first < limits.size and has_rows(layer, level, first + 1)
  claim result.are_all(level, first)

  // A lone phrase takes no effort, and its split only starts the search of the next longer range.
  var ranges = Ranges { efforts: [0], splits: [u16(first + 1)] }
  if first + 1 == limits.size { return ranges }
  if is_spent(limits[first], depth) {
    proof fine_is_too_much(level, first, first + 2)
    return ranges
  }

  // A range can only meet its limits if it still can without its first phrase.
  next_splits = layer[first + 1].splits
  later_sides = if depth == deepest { layer } else { below }
  ranges.efforts.reserve(next_splits.size)
  ranges.splits.reserve(next_splits.size)
  for at, next_split in next_splits {
    invariant ranges.splits.size == at + 1 and ranges.are_right(level, first)
    invariant level.fines(first, first + at + 1) == 0

    end = first + at + 2
    if is_spent(limits[end - 1], depth) { return ranges }

    proof knuths_rule(level, first, end - 1, first, end)
    proof knuths_rule(level, first, end, first + 1, end)
    earlier_sides = if depth == deepest { ranges.efforts[..] } else { below[first].efforts[..] }
    (earliest, latest) = (Size(ranges.splits[at]), min(Size(next_split), end - 1))
    (split, effort) =
      cheapest_split(earlier_sides, later_sides, before, first, end, earliest, latest)
    proof side_sum_is_right(earlier_sides, later_sides, level, first, split, end)
    proof side_sum_is_right(
      earlier_sides,
      later_sides,
      level,
      first,
      level.best_split(first, end),
      end,
    )
    if effort == too_much { return ranges }
    ranges.efforts.push(effort)
    ranges.splits.push(u16(split))
  }

  proof if first + next_splits.size + 1 < limits.size {
    longer_is_harder(
      level,
      first,
      first + 1,
      first + next_splits.size + 2,
      first + next_splits.size + 2,
    )
  }

  ranges
}

// Whether one more choice would break this limit.
fn is_spent(limit: Limit?, depth: Int) -> Bool { limit is some(most) and most <= depth }

// Returns the first split in earliest..=latest that takes the least effort, and that effort. It's
// `too_much` if none of them meets the limits.
inline fn cheapest_split(
  earlier_sides: [RangeEffort],
  later_sides: [Ranges],
  before: [Presses],
  first: Size,
  end: Size,
  earliest: Size,
  latest: Size,
) -> (Size, i128) {
  proved require first < earliest <= latest < end <= later_sides.size and end < before.size
  claim earliest <= result.0 <= latest
  claim result.1 == side_sum(earlier_sides, later_sides, before, first, result.0, end)
  claim every split in earliest..=latest {
    sum = side_sum(earlier_sides, later_sides, before, first, split, end)
    if split < result.0 { result.1 < sum } else { result.1 <= sum }
  }

  var best = earliest, least = too_much
  for split in earliest..latest + 1 {
    earlier_side = earlier_sides.get(split - first - 1) else continue
    later_side = later_sides[split].efforts.get(end - split - 1) else continue
    presses =
      before[split].earlier - before[first].earlier + before[end].later - before[split].later
    effort = earlier_side + later_side + presses
    if effort < least { (best, least) = (split, effort) }
  }

  (best, least)
}
