// Finds the order-keeping tree that takes the least effort, by dynamic programming.

// What one use of a switch costs, in any unit, such as milliseconds. Only the ratio matters.
pub type Effort = Int where 1 <= it <= 65_535

// The costs of the switch that chooses the earlier phrases, and of the one that chooses the later.
pub data Costs { earlier: Effort, later: Effort }

// A choice between the phrases at first..split and those at split..end.
pub data Fork { first: Size, split: Size, end: Size }

// The packed format counts phrases in 16 bits.
pub const max_phrases = 65_535

// Returns the forks of the best tree. Each is followed by those on its earlier side, and then by
// those on its later side.
pub fn best_tree(counts: [u32], costs: Costs) -> List<Fork> {
  require 1 <= counts.size <= max_phrases

  splits = best_splits(running_weights(counts), costs)
  var forks = List<Fork>(), pending: List<(Size, Size)> = [(0, counts.size)]
  while pending.pop() is some((first, end)) {
    if end - first == 1 { continue }
    split = splits[first][end]
    forks.push(Fork { first, split, end })
    pending.extend([(split, end), (first, split)])
  }

  forks
}

// The effort of reaching each phrase as many times as its count says.
pub fn total_effort(forks: [Fork], counts: [u32], costs: Costs) -> i128 {
  var before: List<i128> = [0], total = i128(0)
  for at, count in counts { before.push(before[at] + count) }
  for fork in forks {
    total += (before[fork.split] - before[fork.first]) * costs.earlier
    total += (before[fork.end] - before[fork.split]) * costs.later
  }

  total
}

// By counts alone, a thousand unused phrases might as well hang in one chain. So a phrase weighs
// this much for each use, and 1 more. Reaching every phrase once takes under 2^16 * 2^16 * 2^16 in
// any tree, so the extra 1s only ever break ties.
const weight_of_a_use = 1 << 48

// Item i is the weight of the first i phrases.
fn running_weights(counts: [u32]) -> List<i128> {
  var before: List<i128> = [0]
  for at, count in counts { before.push(before[at] + i128(count) * weight_of_a_use + 1) }
  before
}

fn best_splits(before: [i128], costs: Costs) -> List<List<Size>> {
  var splits = List.filled(before.size, List.filled(before.size, Size(0)))
  var efforts = List.filled(before.size, List.filled(before.size, i128(0)))
  for end in 2..before.size {
    for first in reverse 0..end - 1 {
      efforts[first][end] = i128.max_value()
      for split in first + 1..end {
        effort = efforts[first][split]
          + (before[split] - before[first]) * costs.earlier
          + efforts[split][end]
          + (before[end] - before[split]) * costs.later
        if effort < efforts[first][end] {
          efforts[first][end] = effort
          splits[first][end] = split
        }
      }
    }
  }

  splits
}
