// Checks the search on 5,000 phrases, where the models that try every split are too slow.

import phrasetree { Costs, Phrase }
import random

const size = 5000

fn least_effort(counts: [u32], costs: Costs) -> i128 {
  phrasetree.build(counts.map(uses => Phrase { text: "{uses}", uses }), costs).total_effort
}

// If every phrase is used once, a range's best effort depends only on its size.
fn least_effort_for_even_use(costs: Costs) -> Int {
  var best: List<Int> = [0, 0]
  for whole in 2..=size {
    var least = Int.max_value()
    for earlier in 1..whole {
      later = whole - earlier
      least =
        min(least, best[earlier] + earlier * costs.earlier + best[later] + later * costs.later)
    }

    best.push(least)
  }

  best[size]
}

fn main() {
  costs = Costs { earlier: 25_000, later: 65_535 }
  most = u32.max_value()
  if least_effort(List.filled(size, most), costs) != i128(least_effort_for_even_use(costs)) * most {
    panic("the largest counts didn't get the best tree")
  }

  // The search skips quite different ranges in a list's mirror image.
  var rng = random.new(1), counts = List<u32>()
  for _ in 0..size { counts.push(u32(2000 / (1 + rng.below(size)))) }
  mirrored = least_effort(counts.reversed(), Costs { earlier: costs.later, later: costs.earlier })
  if least_effort(counts, costs) != mirrored {
    panic("a list and its mirror image differ in effort")
  }
}
