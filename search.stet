// Finds the order-keeping tree that takes the least effort, by dynamic programming.
//
// The best tree for a range of phrases joins the best trees for the two sides of some split. Trying
// every split of every range takes cubic time, and two facts make it quadratic.
//
// - A range's best split never moves earlier when either end of the range moves later. That's
//   Knuth's rule. It survives unequal costs because each side always has the same switch, so what
//   a split adds is a sum of separate terms for `first`, `split` and `end`. Ties go to the
//   earliest.
// - So a range that starts inside the earlier side of the best tree for 0..end, and reaches `end`,
//   is in no best tree of a longer list either. It isn't worked out, and its memory is freed.

part proofs/knuth

// What one use of a switch costs, in any unit, such as milliseconds. Only the ratio matters.
pub type Effort = Int where 1 <= it <= 65_535

// The costs of the switch that chooses the earlier phrases, and of the one that chooses the later.
pub data Costs { earlier: Effort, later: Effort }

// A choice between the phrases at first..split and those at split..end.
pub data Fork { first: Size, split: Size, end: Size }

// The packed format counts phrases in 16 bits.
pub const max_phrases = 65_535

// The table is filled several columns at a time, so that a row is fetched from memory once for them
// all. How many only affects the speed.
type BandSize = Int where 1 <= it <= 64

// Returns the forks of the best tree. Each is followed by those on its earlier side, and then by
// those on its later side.
pub fn best_tree(counts: [u32], costs: Costs, band_size: BandSize = 64) -> List<Fork> {
  require 1 <= counts.size <= max_phrases
  tested claim result.size == counts.size - 1
  tested claim every fork in result { fork.first < fork.split < fork.end <= counts.size }

  rows = fill_rows(running_weights(counts), costs, band_size)
  var forks = List<Fork>(), pending: List<(Size, Size)> = [(0, counts.size)]
  while pending.pop() is some((first, end)) {
    if end - first == 1 { continue }
    split = Size(rows[first].splits[end - first - 2])
    forks.push(Fork { first, split, end })
    pending.extend([(split, end), (first, split)])
  }

  forks
}

// The effort of reaching each phrase as many times as its count says.
pub fn total_effort(forks: [Fork], counts: [u32], costs: Costs) -> i128 {
  var before: List<i128> = [0], total = i128(0)
  for at, count in counts { before.push(before[at] + count) }
  for fork in forks {
    total += (before[fork.split] - before[fork.first]) * costs.earlier
    total += (before[fork.end] - before[fork.split]) * costs.later
  }

  total
}

// By counts alone, a thousand unused phrases might as well hang in one chain. So a phrase weighs
// this much for each use, and 1 more. Reaching every phrase once takes under 2^16 * 2^16 * 2^16 in
// any tree, so the extra 1s only ever break ties.
const weight_of_a_use = 1 << 48

// Item i is the weight of the first i phrases.
fn running_weights(counts: [u32]) -> List<i128> {
  var before: List<i128> = [0]
  for at, count in counts { before.push(before[at] + i128(count) * weight_of_a_use + 1) }
  before
}

// What's known of the ranges that start at one phrase, from the shortest to the longest.
type Row {
  // The best split of each range of two or more phrases.
  splits: List<u16> = [],
  // Each range's effort as a fork's earlier side, counting the press that chooses it. Those that
  // are too short to be chosen again are dropped from time to time.
  as_earlier: List<i128> = [],
}

// What's known of the ranges that share an end.
type Column {
  // The best split of the longest range so far.
  split: Size,
  // Item i is the effort of i..end as a fork's later side, counting the press that chooses it.
  as_later: List<i128>,
}

// The effort of pressing each switch once for every use of the phrases before some position.
data Presses { earlier: i128, later: i128 }

fn fill_rows(weights: [i128], costs: Costs, band_size: BandSize) -> List<Row> {
  before =
    weights.map(weight => Presses { earlier: weight * costs.earlier, later: weight * costs.later })
  size = weights.size - 1
  var rows = List.filled(size, Row {})
  var columns = List.filled(band_size, Column { split: 0, as_later: List.filled(size, i128(0)) })

  // The rows in 1..finished are in no longer list's best tree.
  var finished: Size = 1
  for from_end in 1..=size by band_size {
    last_end = min(from_end + band_size - 1, size)
    edit band = columns[..last_end - from_end + 1]
    for first in reverse finished..last_end { rows[first].grow(first, from_end, edit band, before) }
    rows[0].grow(0, from_end, edit band, before)

    while finished < band[band.size - 1].split {
      rows[finished].as_earlier = []
      finished += 1
    }
  }

  rows
}

// Adds the ranges from `first` to each end in the band, whose first column is for `from_end`.
fn Row.grow(edit self, first: Size, from_end: Size, edit band: [Column], before: [Presses]) {
  start = before[first]
  var earliest: Size = @splits.last() else first + 1
  for end in max(from_end, first + 1)..from_end + band.size {
    edit column = band[end - from_end]
    var least = i128(0)
    if end == first + 1 {
      // A lone phrase needs no choice, and the next longer range can only split just before it.
      column.split = first
    } else {
      later_sides = column.as_later[earliest..column.split + 1]
      (best, effort) = least_sum(@as_earlier.last_items(end - earliest), later_sides)
      least = effort
      earliest += best
      column.split = earliest
      @splits.push(u16(earliest))
    }

    @as_earlier.push(least + before[end].earlier - start.earlier)
    column.as_later[first] = least + before[end].later - start.later
  }

  // Waiting for a quarter to be useless keeps the copying to a constant for each range.
  useless = @as_earlier.size - (from_end + band.size - earliest)
  if 4 * useless > @as_earlier.size { @as_earlier.remove_range(0, useless) }
}

// Returns the first position at which the two sides have their least sum, and that sum.
inline fn least_sum(earlier_sides: [i128], later_sides: [i128]) -> (Size, i128) {
  require 1 <= later_sides.size <= earlier_sides.size

  var best: Size = 0, least = earlier_sides[0] + later_sides[0]
  for at in 1..later_sides.size {
    sum = earlier_sides[at] + later_sides[at]
    if sum < least { (best, least) = (at, sum) }
  }

  (best, least)
}
