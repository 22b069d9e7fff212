// Slow and obvious answers, written from the spec. They call nothing in the package.

import ./types { Limit }

// Trees are compared by their weighted effort, and then by the effort of reaching each phrase once.
pub type Score = (i128, i128)

// Scores a tree that takes efforts[i] to reach phrase i.
pub fn score(efforts: [Int], counts: [u32]) -> Score {
  var weighted = i128(0)
  for at, effort in efforts { weighted += i128(effort) * counts[at] }
  (weighted, i128(efforts.sum()))
}

// Lists every order-keeping tree, each as the efforts of reaching its phrases.
fn all_trees(size: Int, earlier: Int, later: Int) -> List<List<Int>> {
  if size == 1 { return [[0]] }
  var trees = List<List<Int>>()
  for split in 1..size {
    later_sides = all_trees(size - split, earlier, later)
    for left in all_trees(split, earlier, later) {
      for right in later_sides {
        trees.push(left.map(effort => effort + earlier) + right.map(effort => effort + later))
      }
    }
  }

  trees
}

expect all_trees(7, 1, 2).size == 132  // The sixth Catalan number.

pub fn best_of_all_trees(counts: [u32], earlier: Int, later: Int) -> Score {
  scores = all_trees(counts.size, earlier, later).map(efforts => score(efforts, counts))
  scores.min() else panic("there's always a tree")
}

// The plain dynamic program, which tries every split of every range.
pub fn best_of_all_splits(counts: [u32], earlier: Int, later: Int) -> Score {
  var best = List.filled(counts.size, List.filled(counts.size + 1, (i128(0), i128(0))))
  for end in 2..=counts.size {
    for first in reverse 0..end - 1 {
      var uses_before = i128(0), uses_after = counts[first..end].sum(count => i128(count))
      for split in first + 1..end {
        uses_before += counts[split - 1]
        uses_after -= counts[split - 1]
        (left, right) = (best[first][split], best[split][end])
        weighted = left.0 + right.0 + uses_before * earlier + uses_after * later
        once_each = left.1 + right.1 + (split - first) * earlier + (end - split) * later
        if split == first + 1 or (weighted, once_each) < best[first][end] {
          best[first][end] = (weighted, once_each)
        }
      }
    }
  }

  best[0][counts.size]
}

// Of the limits that a phrase has, the one that holds.
pub fn tightest(limits: [Limit?]) -> Limit? { limits.filter_map(limit => limit).min() }

// Whether a tree that takes depths[i] choices to reach phrase i meets the first `count` limits.
fn meets(depths: [Int], limits: [Limit?], count: Int) -> Bool {
  for at in 0..count {
    if limits[at] is some(most) and depths[at] > most { return false }
  }

  true
}

// The earliest phrase whose limit no tree meets together with those before it, and the fewest
// choices that it takes in a tree that meets those.
pub fn refusal_of_all_trees(limits: [Limit?]) -> (Int, Int)? {
  trees = all_trees(limits.size, 1, 1)
  for position in 0..limits.size {
    if trees.any(depths => meets(depths, limits, position + 1)) { continue }
    fewest = trees.filter(depths => meets(depths, limits, position)).map(depths => depths[position])
    return (position, fewest.min() else panic("the limits before it can be met"))
  }

  none
}

// Of all the trees that meet the limits, the best one's choices to reach each phrase. Trees are
// listed with their earliest splits first, so that's how the last ties are broken.
pub fn best_of_all_trees_within(
  limits: [Limit?],
  counts: [u32],
  earlier: Int,
  later: Int,
) -> List<Int>? {
  efforts = all_trees(counts.size, earlier, later)
  var best: List<Int>? = none, best_score: Score? = none
  for at, depths in all_trees(counts.size, 1, 1) {
    if not meets(depths, limits, limits.size) { continue }
    tree_score = score(efforts[at], counts)
    if best_score is some(least) and least <= tree_score { continue }
    (best, best_score) = (depths, tree_score)
  }

  best
}
