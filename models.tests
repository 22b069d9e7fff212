// Slow and obvious answers, written from the spec. They call nothing in the package.

// Trees are compared by their weighted effort, and then by the effort of reaching each phrase once.
pub type Score = (i128, i128)

// Scores a tree that takes efforts[i] to reach phrase i.
pub fn score(efforts: [Int], counts: [u32]) -> Score {
  var weighted = i128(0)
  for at, effort in efforts { weighted += i128(effort) * counts[at] }
  (weighted, i128(efforts.sum()))
}

// Lists every order-keeping tree, each as the efforts of reaching its phrases.
fn all_trees(size: Int, earlier: Int, later: Int) -> List<List<Int>> {
  if size == 1 { return [[0]] }
  var trees = List<List<Int>>()
  for split in 1..size {
    later_sides = all_trees(size - split, earlier, later)
    for left in all_trees(split, earlier, later) {
      for right in later_sides {
        trees.push(left.map(effort => effort + earlier) + right.map(effort => effort + later))
      }
    }
  }

  trees
}

expect all_trees(7, 1, 2).size == 132  // The sixth Catalan number.

pub fn best_of_all_trees(counts: [u32], earlier: Int, later: Int) -> Score {
  scores = all_trees(counts.size, earlier, later).map(efforts => score(efforts, counts))
  scores.min() else panic("there's always a tree")
}
