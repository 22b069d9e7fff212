// Compares whole trees with those of a plain search that skips nothing, on lists that span many
// bands. It's a script because a cubic search needs an optimized build.

import phrasetree { Costs, Phrase, Picker, Tree }
import ./support/usage { Usage }

// A range's weighted effort, its effort to reach each phrase once, and its split. That's the order
// in which ties are broken.
type Best = (i128, Int, Int)

// Item [first][end] is for the phrases at first..end.
fn best_of_all_splits(counts: [u32], costs: Costs) -> List<List<Best>> {
  var best = List.filled(counts.size, List<Best>.filled(counts.size + 1, (0, 0, 0)))
  for end in 2..=counts.size {
    for first in reverse 0..end - 1 {
      var uses_before = 0, uses_after = counts[first..end].sum(count => Int(count))
      for split in first + 1..end {
        uses_before += counts[split - 1]
        uses_after -= counts[split - 1]
        (left, right) = (best[first][split], best[split][end])
        weighted = left.0 + right.0 + uses_before * costs.earlier + uses_after * costs.later
        once_each = left.1 + right.1 + (split - first) * costs.earlier + (end - split) * costs.later
        if split == first + 1 or (weighted, once_each, split) < best[first][end] {
          best[first][end] = (weighted, once_each, split)
        }
      }
    }
  }

  best
}

fn is_best_tree(counts: [u32], costs: Costs) -> Bool {
  best = best_of_all_splits(counts, costs)
  packed = phrasetree.build(counts.map(uses => Phrase { text: "", uses }), costs)
  var picker = Picker.new(Tree.open(packed.bytes))
  for position in 0..counts.size {
    while picker.prompt() is :choose(choice) {
      if choice.split != best[choice.first][choice.end].2 { return false }
      _ = picker.press(if position < choice.split { :earlier } else { :later })
    }

    _ = picker.press(:confirm)
  }

  packed.total_effort == best[0][counts.size].0
}

fn main() {
  // A band has 64 columns.
  for size in [63, 64, 65, 66, 127, 128, 129, 200, 600] {
    for usage in Usage.all {
      for (earlier, later) in [(1, 1), (2, 5), (3, 1), (1, 65_535), (65_535, 1)] {
        if not is_best_tree(usage.counts(size, seed: size), Costs { earlier, later }) {
          panic("{size} {usage} counts got another tree, at costs of {earlier} and {later}")
        }
      }
    }
  }

  if not is_best_tree(Usage.zipf.counts(2000, seed: 2000), Costs { earlier: 2, later: 5 }) {
    panic("2,000 typical counts got another tree")
  }
}
