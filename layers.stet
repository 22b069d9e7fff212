// Finds the best tree of those that meet some limits.
//
// A range's best tree now depends on how many choices lead to it. So there's a layer of the table
// for each such depth, which is worked out from the one below it. Knuth's rule holds within each
// layer. At the depth of the largest limit, only phrases with no limit can have another choice, and
// it doesn't matter how deep they are. So that layer is the last, and is its own layer below.

part of search

// Returns the forks in the same order as `best_tree`. Some tree has to meet the limits.
pub fn best_tree_within(limits: [Limit?], counts: [u32], costs: Costs) -> List<Fork> {
  require 1 <= counts.size <= max_phrases, limits.size == counts.size

  // Layers take far more time and memory, so they're only for limits that make a difference.
  forks = best_tree(counts, costs)
  if meets_limits(forks, limits) { forks } else { search_layers(limits, counts, costs) }
}

fn meets_limits(forks: [Fork], limits: [Limit?]) -> Bool {
  for position, limit in limits {
    if limit is some(most) and choices_to(forks, position) > most { return false }
  }

  true
}

fn choices_to(forks: [Fork], position: Size) -> Int {
  var left = forks, choices = 0
  while left.first() is some(fork) {
    earlier_size = fork.split - fork.first
    left = if position < fork.split { left[1..earlier_size] } else { left[earlier_size..] }
    choices += 1
  }

  choices
}

// In each of these, item [first][end - first - 1] is for the phrases at first..end. A row stops at
// the first range that can't meet its limits, since no longer one can either.
type Efforts = List<List<i128>>
type Splits = List<List<u16>>

// The least effort and the best split of each range, if it's reached by some number of choices.
type Layer { efforts: Efforts, splits: Splits }

// This is more than the effort of the best tree within any limits.
const too_much = i128(1) << 120

fn search_layers(limits: [Limit?], counts: [u32], costs: Costs) -> List<Fork> {
  before = running_presses(counts, costs)
  deepest = largest_limit(limits)
  var splits = List.filled(deepest + 1, Splits()), below = Efforts()
  for depth in reverse 0..deepest + 1 {
    layer = fill_layer(before, limits, depth, below, is_last: depth == deepest)
    below = take layer.efforts
    splits[depth] = take layer.splits
  }

  follow_layers(splits, counts.size)
}

fn largest_limit(limits: [Limit?]) -> Size {
  var largest: Size = 0
  for limit in limits {
    if limit is some(most) { largest = max(largest, Int(most)) }
  }

  largest
}

fn follow_layers(layers: [Splits], size: Size) -> List<Fork> {
  var forks = List<Fork>(), pending: List<(Size, Size, Size)> = [(0, 0, size)]
  while pending.pop() is some((depth, first, end)) {
    if end - first == 1 { continue }
    split = Size(layers[depth][first][end - first - 1])
    forks.push(Fork { first, split, end })
    below = min(depth + 1, layers.size - 1)
    pending.extend([(below, split, end), (below, first, split)])
  }

  forks
}

fn fill_layer(
  before: [Presses],
  limits: [Limit?],
  depth: Size,
  below: Efforts,
  is_last: Bool,
) -> Layer {
  // A lone phrase takes no effort, and its split only starts the search of the next longer range.
  var layer = Layer {
    efforts: List<List<i128>>.filled(limits.size, [0]),
    splits: List<List<u16>>.filled_by(limits.size, first => [u16(first + 1)]),
  }

  for first in reverse 0..limits.size - 1 {
    if is_spent(limits[first], depth) { continue }

    // A range can only meet its limits if it still can without its first phrase.
    most_added = layer.splits[first + 1].size
    layer.efforts[first].reserve(most_added)
    layer.splits[first].reserve(most_added)
    for end in first + 2..first + 2 + most_added {
      if is_spent(limits[end - 1], depth) { break }
      earliest = Size(layer.splits[first][end - first - 2])
      latest = min(Size(layer.splits[first + 1][end - first - 2]), end - 1)
      sides = if is_last { layer.efforts[..] } else { below[..] }
      (split, effort) = cheapest_split(sides, before, first, end, earliest, latest)
      if effort == too_much { break }
      layer.efforts[first].push(effort)
      layer.splits[first].push(u16(split))
    }
  }

  layer
}

// Whether one more choice would break this limit.
fn is_spent(limit: Limit?, depth: Int) -> Bool { limit is some(most) and most <= depth }

// Returns the first split in earliest..=latest that takes the least effort, and that effort. It's
// `too_much` if none of them meets the limits.
inline fn cheapest_split(
  sides: [List<i128>],
  before: [Presses],
  first: Size,
  end: Size,
  earliest: Size,
  latest: Size,
) -> (Size, i128) {
  var best = earliest, least = too_much
  for split in earliest..latest + 1 {
    earlier_side = sides[first].get(split - first - 1) else continue
    later_side = sides[split].get(end - split - 1) else continue
    presses =
      before[split].earlier - before[first].earlier + before[end].later - before[split].later
    effort = earlier_side + later_side + presses
    if effort < least { (best, least) = (split, effort) }
  }

  (best, least)
}
