import random
import ./models

fn score_of(counts: [u32], costs: Costs, band_size: BandSize = 3) -> models.Score {
  forks = best_tree(counts, costs, band_size)
  var efforts = List.filled(counts.size, 0)
  for fork in forks {
    for at in fork.first..fork.split { efforts[at] += costs.earlier }
    for at in fork.split..fork.end { efforts[at] += costs.later }
  }

  score = models.score(efforts, counts)
  expect forks.size == counts.size - 1
  expect total_effort(forks, counts, costs) == score.0
  score
}

fn splits_of(counts: [u32], earlier: Effort, later: Effort) -> List<Size> {
  best_tree(counts, Costs { earlier, later }).map(fork => fork.split)
}

test "one phrase needs no choice" { expect splits_of([7], 1, 3) == [] }

test "a phrase that's used often is near the top" {
  expect splits_of([90, 2, 1, 1], 1, 1) == [1, 2, 3]
  expect splits_of([1, 1, 2, 90], 1, 1) == [3, 2, 1]
}

test "the tree leans toward the easier switch" {
  expect splits_of([5, 5, 5, 5], 1, 1) == [2, 1, 3]
  expect splits_of([5, 5, 5, 5], 1, 9) == [3, 2, 1]
  expect splits_of([5, 5, 5, 5], 9, 1) == [1, 2, 3]
}

test "phrases that were never used get a balanced tree, and not a chain" {
  expect score_of(List.filled(64, u32(0)), Costs { earlier: 1, later: 1 }) == (0, 64 * 6)
}

test "no other tree is better" (first: u32, rest: List<u32>, costs: Costs) {
  var counts: List<u32> = [first]
  counts.extend(rest.first_items(6))
  expect score_of(counts, costs) == models.best_of_all_trees(counts, costs.earlier, costs.later)
}

test "no other tree is better, for every five counts from 0 to 2" {
  costs = Costs { earlier: each(1, 2, 5), later: each(1, 3) }
  for digits in 0..243 {
    counts = List.filled_by(5, at => u32(digits / 3.pow(at) % 3))
    expect score_of(counts, costs) == models.best_of_all_trees(counts, costs.earlier, costs.later)
  }
}

type NarrowBand = Int where 1 <= it <= 9

test "skipping splits and ranges loses nothing" (
  first: u32,
  rest: List<u32>,
  costs: Costs,
  band_size: NarrowBand,
) {
  var counts: List<u32> = [first]
  counts.extend(rest.first_items(24))
  expect score_of(counts, costs, band_size)
    == models.best_of_all_splits(counts, costs.earlier, costs.later)
}

type Usage = even | mostly_unused | lopsided | rising | falling | largest

test "skipping loses nothing in a list that spans many bands" {
  usage = each(Usage.all)
  (earlier, later) = each((2, 5), (3, 1), (1, 65_535), (65_535, 65_534))
  var rng = random.new(earlier), counts = List<u32>()
  for at in 0..70 {
    counts.push(match usage {
      :even => u32(rng.below(100))
      :mostly_unused => if rng.below(10) == 0 { 1 } else { 0 }
      :lopsided => u32(1 << rng.below(32))
      :rising => u32(1 << (at / 3))
      :falling => u32(1 << (30 - at / 3))
      :largest => u32.max_value()
    })
  }

  costs = Costs { earlier, later }
  expect score_of(counts, costs) == models.best_of_all_splits(counts, earlier, later)
  expect best_tree(counts, costs) == best_tree(counts, costs, band_size: 3)
}
