import ./helpers { SmallLimit }
import ./models
import ./test/support/usage { Usage }
import ./types { Effort }

fn score_of(counts: [u32], costs: Costs, band_size: BandSize = 3) -> models.Score {
  forks = best_tree(counts, costs, band_size)
  var efforts = List.filled(counts.size, 0)
  for fork in forks {
    for at in fork.first..fork.split { efforts[at] += costs.earlier }
    for at in fork.split..fork.end { efforts[at] += costs.later }
  }

  score = models.score(efforts, counts)
  expect forks.size == counts.size - 1
  expect total_effort(forks, counts, costs) == score.0
  score
}

fn splits_of(counts: [u32], earlier: Effort, later: Effort) -> List<Size> {
  best_tree(counts, Costs { earlier, later }).map(fork => fork.split)
}

test "one phrase needs no choice" { expect splits_of([7], 1, 3) == [] }

test "a phrase that's used often is near the top" {
  expect splits_of([90, 2, 1, 1], 1, 1) == [1, 2, 3]
  expect splits_of([1, 1, 2, 90], 1, 1) == [3, 2, 1]
}

test "the tree leans toward the easier switch" {
  expect splits_of([5, 5, 5, 5], 1, 1) == [2, 1, 3]
  expect splits_of([5, 5, 5, 5], 1, 9) == [3, 2, 1]
  expect splits_of([5, 5, 5, 5], 9, 1) == [1, 2, 3]
}

test "phrases that were never used get a balanced tree, and not a chain" {
  expect score_of(List.filled(64, u32(0)), Costs { earlier: 1, later: 1 }) == (0, 64 * 6)
}

test "no other tree is better" (first: u32, rest: List<u32>, costs: Costs) {
  var counts: List<u32> = [first]
  counts.extend(rest.first_items(6))
  expect score_of(counts, costs) == models.best_of_all_trees(counts, costs.earlier, costs.later)
}

test "no other tree is better, for every five counts from 0 to 2" {
  costs = Costs { earlier: each(1, 2, 5), later: each(1, 3) }
  for digits in 0..243 {
    counts = List.filled_by(5, at => u32(digits / 3.pow(at) % 3))
    expect score_of(counts, costs) == models.best_of_all_trees(counts, costs.earlier, costs.later)
  }
}

type NarrowBand = Int where 1 <= it <= 9

test "skipping splits and ranges loses nothing" (
  first: u32,
  rest: List<u32>,
  costs: Costs,
  band_size: NarrowBand,
) {
  var counts: List<u32> = [first]
  counts.extend(rest.first_items(24))
  expect score_of(counts, costs, band_size)
    == models.best_of_all_splits(counts, costs.earlier, costs.later)
}

test "skipping loses nothing in a list that spans many bands" {
  usage = each(Usage.all)
  (earlier, later) = each((2, 5), (3, 1), (1, 65_535), (65_535, 65_534))
  counts = usage.counts(70, seed: earlier)
  costs = Costs { earlier, later }
  expect score_of(counts, costs) == models.best_of_all_splits(counts, earlier, later)
  expect best_tree(counts, costs) == best_tree(counts, costs, band_size: 3)
}

// An order-keeping tree is fixed by how many choices reach each of its phrases.
fn depths_of(forks: [Fork]) -> List<Int> {
  List.filled_by(forks.size + 1, at => forks.count(fork => fork.first <= at < fork.end))
}

fn expect_best_within(limits: [Limit?], counts: [u32], costs: Costs) {
  best = models.best_of_all_trees_within(limits, counts, costs.earlier, costs.later)
  expect (best is none) == (limit_check.first_unmet(limits) is not none)
  depths = best else return
  expect depths_of(best_tree_within(limits, counts, costs)) == depths
  expect depths_of(search_layers(limits, counts, costs)) == depths
}

test "no other tree that meets the limits is better" (
  first: (u32, Limit?),
  rest: List<(u32, SmallLimit?)>,
  costs: Costs,
) {
  var counts: List<u32> = [first.0], limits: List<Limit?> = [first.1]
  for (count, limit) in rest.first_items(6) {
    counts.push(count)
    limits.push(limit)
  }

  expect_best_within(limits, counts, costs)
}

test "no other tree is better or wins a tie, for every five limits from 1 to 3 or none" {
  counts: List<u32> = each([0, 0, 0, 0, 0], [9, 0, 1, 0, 9], [1, 2, 4, 8, 16])
  costs = Costs { earlier: 1, later: each(1, 3) }
  for digits in 0..1024 {
    limits = List<Limit?>.filled_by(5, at => {
      digit = digits / 4.pow(at) % 4
      if digit == 0 { none } else { Limit(digit) }
    })

    expect_best_within(limits, counts, costs)
  }
}

test "the layers give the usual tree if it meets the limits, even with no choice to spare" (
  first: (u32, Bool),
  rest: List<(u32, Bool)>,
  costs: Costs,
) {
  phrases = [first] + rest.first_items(40)
  counts = phrases.map(phrase => phrase.0)
  forks = best_tree(counts, costs)
  depths = depths_of(forks)
  limits = List<Limit?>.filled_by(counts.size, at => {
    if phrases[at].1 { Limit.of(depths[at]) } else { none }
  })

  expect meets_limits(forks, limits)
  expect search_layers(limits, counts, costs) == forks
}

test "a phrase with no limit may lie deeper than any limit" {
  var limits = List<Limit?>.filled(60, none)
  limits[0] = 1
  forks = best_tree_within(limits, List.filled(60, u32(1)), Costs { earlier: 1, later: 65_535 })
  expect depths_of(forks)[..3] == [1, 59, 59]
}
