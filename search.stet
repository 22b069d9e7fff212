// Finds the order-keeping tree that meets the limits for the least effort, by dynamic programming.
//
// `build` enters at `best_tree_within`. That first finds the best tree with no limits, by the
// search in this file. Only if that tree breaks a limit does it run the slower search in
// layers.stet.
//
// The best tree for a range of phrases joins the best trees for the two sides of some split. Trying
// every split of every range takes cubic time, and two facts make it quadratic.
//
// - A range's best split never moves earlier when either end of the range moves later. That's
//   Knuth's rule. It survives unequal costs because each side always has the same switch, so what
//   a split adds is a sum of separate terms for `first`, `split` and `end`. Ties go to the
//   earliest.
// - So a range that starts inside the earlier side of the best tree for 0..end, and reaches `end`,
//   is in no best tree of a longer list either. It isn't worked out, and its memory is freed.
//
// proofs/knuth.stet proves the first of those, and proofs/table.stet the second.

must not panic

part layers, proofs/knuth, proofs/table, proofs/least_effort, proofs/layers

import ./grid { Grid }
import ./limit_check
import ./outline { Outline }
import ./types { Costs, Fork, Limit, max_phrases }

// Returns the forks of the best tree that meets the limits. Each is followed by those on its
// earlier side, and then by those on its later side.
pub fn best_tree_within(limits: [Limit?], counts: [u32], costs: Costs) -> List<Fork> {
  require 1 <= counts.size <= max_phrases, limits.size == counts.size
  proved require outline.can_be_met(limits)
  claim Outline.from_forks(result).has_forks(result, 0)
  claim Outline.from_forks(result).is_best_within(limits, counts, costs)
  claim never panics
  claim terminates

  // Layers take far more time and memory, so they're only for limits that make a difference.
  forks = best_tree(counts, costs)
  if meets_limits(forks, limits) { forks } else { search_layers(limits, counts, costs) }
}

fn meets_limits(forks: [Fork], limits: [Limit?]) -> Bool {
  spec tree = Outline.from_forks(forks)
  proved require tree.has_forks(forks, 0) and tree.size() == limits.size
  claim result == tree.meets(limits)

  for position, limit in limits {
    if limit is some(most) and choices_to(forks, position) > most { return false }
  }

  true
}

fn choices_to(forks: [Fork], position: Size) -> Int {
  spec tree = Outline.from_forks(forks)
  proved require tree.has_forks(forks, 0)
  claim result == tree.choices_to(position)

  var left = forks, choices = 0
  spec var first = 0
  while left.first() is some(fork) {
    invariant Outline.from_forks(left).has_forks(left, first)
      and 0 <= choices <= forks.size - left.size
    invariant choices + Outline.from_forks(left).choices_to(position - first)
      == tree.choices_to(position)
    decreases left.size

    earlier_size = fork.split - fork.first
    left = if position < fork.split { left[1..earlier_size] } else { left[earlier_size..] }
    spec first = if position < fork.split { first } else { fork.split }
    choices += 1
  }

  choices
}

// The table is filled several columns at a time, so that a row is fetched from memory once for them
// all. How many only affects the speed.
type BandSize = Int where 1 <= it <= 64

// Returns the forks of the best tree with no limits, in the same order as `best_tree_within`.
fn best_tree(counts: [u32], costs: Costs, band_size: BandSize = 64) -> List<Fork> {
  require 1 <= counts.size <= max_phrases
  claim Outline.from_forks(result).has_forks(result, 0)
  claim Outline.from_forks(result).is_best(counts, costs)
  claim never panics
  claim terminates

  before = running_presses(counts, costs)
  forks = follow_splits(fill_rows(before, band_size), proof_only(before))
  proof forks_match_outline(unlimited(before), 0, counts.size)
  prove every other: Outline {
    if other.size() == counts.size {
      best_outline(unlimited(before), 0, counts.size).is_as_good_as(other, counts, costs)
    }
  } by {
    pays_no_fines(other, unlimited(before), 0)
    best_beats(other, unlimited(before), counts, costs)
  }

  forks
}

fn follow_splits(rows: [Row], before: ProofOnly<List<Presses>>) -> List<Fork> {
  proved require 1 <= rows.size and rows.size == before.size - 1 and is_rising(before)
  proved require every first, row in rows { has_needed_splits(row.splits, before, first) }
  claim result == best_forks(unlimited(before), 0, rows.size)

  var forks = List<Fork>(), pending: List<(Size, Size)> = [(0, rows.size)]
  while pending.pop() is some((first, end)) {
    decreases 2 * (rows.size - forks.size) + pending.size
    invariant forks + pending_forks(unlimited(before), pending)
      == best_forks(unlimited(before), 0, rows.size)
    invariant every range in pending {
      range.0 < range.1 <= rows.size and is_needed(before, range.0, range.1)
    }

    if end - first == 1 { continue }
    split = Size(rows[first].splits[end - first - 2])
    prove split == best_split(before, first, end)

    // Both sides of a range that's needed are needed too.
    proof knuths_rule(unlimited(before), 0, split, 0, end)
    proof knuths_rule(unlimited(before), 0, end, first, end)
    forks.push(Fork { first, split, end })
    pending.extend([(split, end), (first, split)])
  }

  forks
}

// There are under 2^16 counts, of under 2^32 each.
type UseTotal = i128 where 0 <= it <= 1 << 48

// The effort of reaching each phrase as many times as its count says.
pub fn total_effort(forks: [Fork], counts: [u32], costs: Costs) -> i128 {
  spec tree = Outline.from_forks(forks)
  proved require tree.has_forks(forks, 0)
    and tree.size() == counts.size
    and counts.size <= max_phrases
  claim result == tree.total_effort(counts, costs)
  claim never panics

  var before: List<UseTotal> = [0], total = i128(0)
  for at, count in counts {
    invariant before.size == at + 1
      and every position in 0..=at { before[position] == uses_before(counts, position) }

    before.push(before[at] + count)
  }

  proof outline.forks_are_in_range(tree, forks, 0)
  for at, fork in forks {
    invariant -at * (1 << 65) <= total <= at * (1 << 65)
    invariant total == forks_effort(forks[..at], counts, costs)

    total += (before[fork.split] - before[fork.first]) * costs.earlier
    total += (before[fork.end] - before[fork.split]) * costs.later
  }

  proof effort_by_forks(tree, forks, counts, costs, 0)
  total
}

// By counts alone, a thousand unused phrases might as well hang in one chain. So a phrase weighs
// this much for each use, and 1 more. Reaching every phrase once takes under 2^16 * 2^16 * 2^16 in
// any tree, so the extra 1s only ever break ties.
const weight_of_a_use = 1 << 48

// The effort of pressing each switch once for every use of the phrases before some position.
data Presses { earlier: PressTotal, later: PressTotal }

// There are under 2^16 phrases, each weighs under 2^80, and a press costs under 2^16.
const max_press_total = i128(1) << 112

type PressTotal = i128 where 0 <= it <= max_press_total

// Item i is for the first i phrases.
fn running_presses(counts: [u32], costs: Costs) -> List<Presses> {
  proved require counts.size <= max_phrases
  claim result.size == counts.size + 1 and is_rising(result) and is_weighed(result, counts, costs)

  var before: List<Presses> = [Presses { earlier: 0, later: 0 }]
  for at, count in counts {
    invariant before.size == at + 1 and is_rising(before) and is_weighed(before, counts, costs)
    invariant max(before[at].earlier, before[at].later) <= at * (1 << 96)

    weight = i128(count) * weight_of_a_use + 1
    before.push(Presses {
      earlier: before[at].earlier + weight * costs.earlier,
      later: before[at].later + weight * costs.later,
    })
  }

  before
}

// What's known of the ranges that start at one phrase, from the shortest to the longest.
type Row {
  // The best split of each range of two or more phrases.
  splits: List<u16> = [],
  // Each range's effort as a fork's earlier side, counting the press that chooses it. Those that
  // are too short to be chosen again are dropped from time to time.
  as_earlier: List<i128> = [],
}

// What's known of the ranges that share an end.
type Column {
  // The best split of the longest range so far.
  split: Size,
  // Item i is the effort of i..end as a fork's later side, counting the press that chooses it.
  as_later: List<i128>,
}

fn fill_rows(before: [Presses], band_size: BandSize) -> List<Row> {
  proved require 2 <= before.size <= max_phrases + 1 and is_rising(before)
  claim result.size == before.size - 1
  claim every first, row in result { has_needed_splits(row.splits, before, first) }

  size = before.size - 1
  var rows = List.filled(size, Row {})
  var columns = List.filled(band_size, Column { split: 0, as_later: List.filled(size, i128(0)) })

  var finished: Size = 1, last_end: Size = 0
  while last_end < size {
    // The rows in 1..finished are in no longer list's best tree.
    invariant finished == best_split(before, 0, last_end)
      and rows_reach(rows, before, finished, last_end)

    edit band = columns[..min(band_size, size - last_end)]
    fill_band(edit rows, finished, last_end + 1, edit band, before)
    proof knuths_rule(unlimited(before), 0, last_end, 0, last_end + band.size)
    last_end += band.size

    while finished < band[band.size - 1].split {
      invariant rows.size == size and rows_reach(rows, before, finished, last_end)

      proof row_is_finished(rows[finished].splits, before, finished, last_end)
      rows[finished].as_earlier = []
      finished += 1
    }
  }

  rows
}

// Grows each row that isn't finished to the end of the band, whose first column is for `from_end`.
fn fill_band(
  edit rows: [Row],
  finished: Size,
  from_end: Size,
  edit band: [Column],
  before: [Presses],
) {
  spec last_end = from_end + old band.size - 1
  proved require before.size <= max_phrases + 1 and is_rising(before)
  proved require 1 <= from_end <= last_end <= rows.size and rows.size == before.size - 1
  proved require every at in 0..band.size { band[at].as_later.size == rows.size }
  proved require finished == best_split(before, 0, from_end - 1)
  proved require rows_reach(rows, before, finished, from_end - 1)
  claim rows_reach(rows, before, finished, last_end)
  claim band_has(band, before, from_end, finished, 0)

  for first in reverse finished..from_end + band.size - 1 {
    rows[first].grow(first, from_end, edit band, before, proof_only(first + 1))
  }

  rows[0].grow(0, from_end, edit band, before, proof_only(finished))
}

// Adds the ranges from `first` to each end in the band. The last row to do so was `below`.
fn Row.grow(
  edit self,
  first: Size,
  from_end: Size,
  edit band: [Column],
  before: [Presses],
  below: ProofOnly<Int>,
) {
  spec last_end = from_end + old band.size - 1
  spec sides_from = if below == first + 1 { first } else { below }
  proved require before.size <= max_phrases + 1 and is_rising(before)
  proved require 1 <= from_end <= last_end < before.size and first < last_end
  proved require first < below <= best_split(before, first, from_end - 1)
  proved require @reaches(before, first, from_end - 1)
    and band_has(band, before, from_end, below, below)
  claim @reaches(before, first, last_end) and band_has(band, before, from_end, sides_from, first)

  var earliest: Size = @splits.last() else first + 1
  for end in max(from_end, first + 1)..from_end + band.size {
    // Each range starts its search at the best split of the one before it.
    invariant @reaches(before, first, end - 1) and earliest == best_split(before, first, end - 1)

    @add_range(first, end, edit earliest, edit band[end - from_end], before, below)
  }

  // Waiting for a quarter to be useless keeps the copying to a constant for each range.
  useless = @as_earlier.size - (from_end + band.size - earliest)
  if 4 * useless > @as_earlier.size { @as_earlier.remove_range(0, useless) }
}

// Works out first..end. Its best split is between `earliest`, which is that of the row's last
// range, and that of the column's.
inline fn Row.add_range(
  edit self,
  first: Size,
  end: Size,
  edit earliest: Size,
  edit column: Column,
  before: [Presses],
  below: ProofOnly<Int>,
) {
  proved require first < end < before.size <= max_phrases + 1 and is_rising(before)
  proved require @reaches(before, first, end - 1) and earliest == best_split(before, first, end - 1)
  proved require first < below <= earliest
  proved require column.has_sides(before, below, end) and column.has_split(before, below, end)
  claim @reaches(before, first, end)
    and old earliest <= earliest
    and earliest == best_split(before, first, end)
  claim column.has_sides(before, if below == first + 1 { first } else { below }, end)
  claim column.has_split(before, first, end)

  var least = i128(0)
  if end == first + 1 {
    // A lone phrase needs no choice, and the next longer range can only split just before it.
    column.split = first
  } else {
    // The best split is among those that are tried.
    proof knuths_rule(unlimited(before), first, end - 1, first, end)
    proof knuths_rule(unlimited(before), first, end, below, end)

    earlier_sides = @as_earlier.last_items(end - earliest)
    later_sides = column.as_later[earliest..column.split + 1]
    (skipped, effort) = least_sum(earlier_sides, later_sides)
    least = effort
    earliest += skipped
    proof compare_without_limits(before, first, earliest, end)
    column.split = earliest
    @splits.push(u16(earliest))
  }

  @as_earlier.push(least + before[end].earlier - before[first].earlier)
  column.as_later[first] = least + before[end].later - before[first].later
}

// Returns the first position at which the two sides have their least sum, and that sum.
inline fn least_sum(earlier_sides: [i128], later_sides: [i128]) -> (Size, i128) {
  require 1 <= later_sides.size <= earlier_sides.size
  claim result.0 < later_sides.size and result.1 == earlier_sides[result.0] + later_sides[result.0]
  claim every at in 0..later_sides.size { result.1 <= earlier_sides[at] + later_sides[at] }
  claim every at in 0..result.0 { result.1 < earlier_sides[at] + later_sides[at] }

  var best: Size = 0, least = earlier_sides[0] + later_sides[0]
  for at in 1..later_sides.size {
    sum = earlier_sides[at] + later_sides[at]
    if sum < least { (best, least) = (at, sum) }
  }

  (best, least)
}
