// Checks that 3,000 phrases build within 10 seconds and 1 GB, for each mix of counts, limits and
// costs that makes the search work hardest. It takes minutes, so run it by hand on an idle machine:
//
//   stet build slow/all_hard_mixes.stet -o tmp/all_hard_mixes && tmp/all_hard_mixes

import phrasetree { Costs, Limit, Phrase }
import random
import ../test/support/budget

const size = 3000

// Heavy phrases leave the most splits to try, and even counts move the best split about the most.
type Usage = heavy_ends | huge_ends | sloping_ends | heavy_posts | never_used | most_used_first

// Each has a limit of 32, which takes the most layers, and one of 2, which no usual tree meets.
type Limits = first_phrase | last_phrase | every_hundredth | every_phrase

fn phrases_of(usage: Usage, limits: Limits) -> List<Phrase> {
  var rng = random.new(1), phrases = List<Phrase>()
  for at in 0..size {
    from_end = min(at, size - 1 - at)
    uses = match usage {
      :heavy_ends => if from_end == 0 { 100 } else { 0 }
      :huge_ends => if from_end == 0 { 4_000_000_000 } else { rng.below(100) }
      :sloping_ends => if from_end < 16 { 1 << (31 - 2 * from_end) } else { 0 }
      :heavy_posts => if at % 100 == 0 { 1000 } else { 0 }
      :never_used => 0
      :most_used_first => 100_000 / (1 + at)
    }

    has_limit = match limits {
      :first_phrase => at == 0
      :last_phrase => at == size - 1
      :every_hundredth => at % 100 == 50
      :every_phrase => true
    }

    limit: Limit? = if has_limit { 32 } else { none }
    phrases.push(Phrase { text: "p{at}", uses: u32(uses), limit })
  }

  phrases[if limits is :first_phrase { size - 2 } else { 1 }].limit = 2
  phrases
}

fn main() {
  var too_slow = 0
  for usage in Usage.all {
    for limits in Limits.all {
      for (earlier, later) in [(1, 3), (1, 65_535), (300, 1)] {
        started = Clock.monotonic()
        _ = phrasetree.build(phrases_of(usage, limits), Costs { earlier, later })
        took = Clock.monotonic() - started
        Console.print("{took.ms()} ms for {usage}, {limits}, and costs of {earlier} and {later}")
        if took >= budget.max_time { too_slow += 1 }
      }
    }
  }

  Console.print("{budget.check_peak_memory() / 1_000_000} MB at most")
  if too_slow > 0 { panic("{too_slow} builds took {budget.max_time} or more") }
}
