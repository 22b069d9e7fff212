// Compares whole trees that have limits, and refusals, with those of a plain search that tries
// every split at every depth. It's a script because that needs an optimized build.

import phrasetree { Costs, Limit, Phrase, Picker, Tree }
import random
import ./support/usage { Usage }

// A range's weighted effort, its effort to reach each phrase once, and its split. That's the order
// in which ties are broken. It's none if the range can't meet its limits.
type Best = (i128, Int, Int)?

// Depths past every limit are all alike, so this one stands for them.
const past_limits = 33

// Item [depth][first][end] is for the phrases at first..end, after that many choices.
fn best_of_all_splits(phrases: [Phrase], costs: Costs) -> List<List<List<Best>>> {
  row = List<Best>.filled(phrases.size + 1, none)
  var best = List.filled(past_limits + 1, List.filled(phrases.size, row))
  for depth in reverse 0..=past_limits {
    below = min(depth + 1, past_limits)
    for end in 1..=phrases.size {
      is_too_deep = phrases[end - 1].limit is some(most) and depth > most
      if not is_too_deep { best[depth][end - 1][end] = (0, 0, 0) }
      for first in reverse 0..end - 1 {
        var uses_before = 0, uses_after = phrases[first..end].sum(phrase => Int(phrase.uses))
        for split in first + 1..end {
          uses_before += phrases[split - 1].uses
          uses_after -= phrases[split - 1].uses
          left = best[below][first][split] else continue
          right = best[below][split][end] else continue
          weighted = left.0 + right.0 + uses_before * costs.earlier + uses_after * costs.later
          once_each =
            left.1 + right.1 + (split - first) * costs.earlier + (end - split) * costs.later
          if best[depth][first][end] is some(least) and least < (weighted, once_each, split) {
            continue
          }

          best[depth][first][end] = (weighted, once_each, split)
        }
      }
    }
  }

  best
}

// Whether some tree meets the limits before `position`, and this one for the phrase there.
fn passes(phrases: [Phrase], position: Size, limit: Limit?) -> Bool {
  var tried = copy phrases
  tried[position].limit = limit
  for edit phrase in tried[position + 1..] { phrase.limit = none }
  best_of_all_splits(tried, Costs { earlier: 1, later: 1 })[0][0][tried.size] is not none
}

// Panics unless `build` agrees with the plain search. Returns whether it built a tree.
fn compare(phrases: [Phrase], costs: Costs) -> Bool {
  packed = phrasetree.build(phrases, costs) catch :unmet_limit(unmet) {
    (position, needs) = (unmet.position, unmet.needs)
    is_right = passes(phrases, position, none)
      and (phrases[position].limit is some(most) and most < needs)
      and passes(phrases, position, Limit(needs))
      and not passes(phrases, position, Limit(needs - 1))
    if not is_right {
      panic("{phrases.size} phrases were wrongly refused at {position}")
    }

    return false
  }

  best = best_of_all_splits(phrases, costs)
  var picker = Picker.new(Tree.open(packed.bytes))
  for position in 0..phrases.size {
    var depth = 0
    while picker.prompt() is :choose(choice) {
      if best[min(depth, past_limits)][choice.first][choice.end]?.2 != choice.split {
        panic("{phrases.size} phrases got another tree, at {choice.first}..{choice.end}")
      }

      _ = picker.press(if position < choice.split { :earlier } else { :later })
      depth += 1
    }

    _ = picker.press(:confirm)
  }

  if best[0][0][phrases.size]?.0 != packed.total_effort { panic("the total effort is wrong") }
  true
}

type Limits = few_tight | few_loose | all_tight | all_loose | all_mixed | too_tight

fn phrases_of(usage: Usage, limits: Limits, size: Size, seed: Int) -> List<Phrase> {
  var rng = random.new(seed), phrases = List<Phrase>()
  for uses in usage.counts(size, seed: rng.below(1 << 32)) {
    is_among_few = rng.below(size) < 4
    limit: Limit? = match limits {
      :few_tight => if is_among_few { Limit(2 + rng.below(4)) } else { none }
      :few_loose => if is_among_few { Limit(29 + rng.below(4)) } else { none }
      :all_tight => 7
      :all_loose => 32
      :all_mixed => Limit(6 + rng.below(12))
      :too_tight => if rng.below(3) == 0 { none } else { Limit(3 + rng.below(6)) }
    }

    phrases.push(Phrase { text: "", uses, limit })
  }

  phrases
}

fn main() {
  var built = 0, refused = 0
  for size in [17, 45, 100] {
    for usage in Usage.all {
      for limits in Limits.all {
        for (earlier, later) in [(1, 1), (2, 5), (3, 1), (1, 65_535), (65_535, 1)] {
          phrases = phrases_of(usage, limits, size, seed: built + refused)
          if compare(phrases, Costs { earlier, later }) { built += 1 } else { refused += 1 }
        }
      }
    }
  }

  if built < 720 or refused < 72 {
    panic("too few of one kind: {built} built, {refused} refused")
  }
}
