// What the spec means by an order-keeping tree, and by its effort. Only claims use this file.

import ./types { Costs, Fork, Input, Limit }

// Any tree of earlier-or-later choices. Its phrases are numbered from its earlier side to its later
// one, so it can't put them out of order.
pub spec type Outline = phrase | choice(Outline, Outline)

// The number of phrases.
pub spec fn Outline.size(self) -> Int {
  claim result >= 1

  match self {
    :phrase => 1
    :choice(earlier, later) => earlier.size() + later.size()
  }
}

// The cost of the presses that reach one phrase.
pub spec fn Outline.effort_to(self, position: Int, costs: Costs) -> Int {
  match self {
    :phrase => 0
    :choice(earlier, _) if position < earlier.size() =>
      costs.earlier + earlier.effort_to(position, costs)
    :choice(earlier, later) => costs.later + later.effort_to(position - earlier.size(), costs)
  }
}

// The number of those presses.
pub spec fn Outline.choices_to(self, position: Int) -> Int {
  claim result >= 0

  match self {
    :phrase => 0
    :choice(earlier, _) if position < earlier.size() => 1 + earlier.choices_to(position)
    :choice(earlier, later) => 1 + later.choices_to(position - earlier.size())
  }
}

// Those presses, in order.
pub spec fn Outline.route_to(self, position: Int) -> [Input] {
  claim result.size == @choices_to(position)

  match self {
    :phrase => []
    :choice(earlier, _) if position < earlier.size() => [Input.earlier] + earlier.route_to(position)
    :choice(earlier, later) => [Input.later] + later.route_to(position - earlier.size())
  }
}

// It has a phrase for each limit, and none before `end` takes more choices than its limit.
pub spec fn Outline.meets_before(self, limits: [Limit?], end: Int) -> Bool {
  @size() == limits.size and every position, limit in limits {
    if position < end and limit is some(most) { @choices_to(position) <= most }
  }
}

pub spec fn Outline.meets(self, limits: [Limit?]) -> Bool { @meets_before(limits, limits.size) }

pub spec fn can_be_met(limits: [Limit?]) -> Bool {
  any tree: Outline { tree.meets(limits) }
}

// Of the trees that meet the limits before this phrase, those that reach it soonest take `choices`.
pub spec fn takes_at_least(limits: [Limit?], position: Int, choices: Int) -> Bool {
  (any tree: Outline {
    tree.meets_before(limits, position) and tree.choices_to(position) == choices
  })
    and every tree: Outline {
      if tree.meets_before(limits, position) { tree.choices_to(position) >= choices }
    }
}

// The effort of reaching each phrase as many times as its count says.
pub spec fn Outline.total_effort(self, counts: [u32], costs: Costs) -> Int {
  last = counts.size - 1
  if last < 0 { return 0 }
  @total_effort(counts[..last], costs) + counts[last] * @effort_to(last, costs)
}

// The effort of reaching each phrase once.
pub spec fn Outline.effort_once_each(self, costs: Costs) -> Int {
  match self {
    :phrase => 0
    :choice(earlier, later) => {
      earlier.size() * costs.earlier
        + earlier.effort_once_each(costs)
        + later.size() * costs.later
        + later.effort_once_each(costs)
    }
  }
}

// No other tree takes less effort. If one takes the same, it's no easier for unused phrases.
pub spec fn Outline.is_best(self, counts: [u32], costs: Costs) -> Bool {
  @size() == counts.size and every other: Outline {
    if other.size() == counts.size { @is_as_good_as(other, counts, costs) }
  }
}

// The same, among just the trees that meet the limits, of which it's one.
pub spec fn Outline.is_best_within(self, limits: [Limit?], counts: [u32], costs: Costs) -> Bool {
  @meets(limits) and every other: Outline {
    if other.meets(limits) { @is_as_good_as(other, counts, costs) }
  }
}

pub spec fn Outline.is_as_good_as(self, other: Outline, counts: [u32], costs: Costs) -> Bool {
  if @total_effort(counts, costs) == other.total_effort(counts, costs) {
    @effort_once_each(costs) <= other.effort_once_each(costs)
  } else {
    @total_effort(counts, costs) < other.total_effort(counts, costs)
  }
}

// Whether this is one of the tree's choices, if its phrases start at `first`.
pub spec fn Outline.has_fork(self, fork: Fork, first: Int) -> Bool {
  :choice(earlier, later) = self else return false
  split = first + earlier.size()
  (fork.first == first and fork.split == split and fork.end == first + @size())
    or earlier.has_fork(fork, first)
    or later.has_fork(fork, split)
}

// Whether these are the forks of this tree, if its phrases start at `first`. Each is followed by
// those on its earlier side, and then by those on its later side.
pub spec fn Outline.has_forks(self, forks: [Fork], first: Int) -> Bool {
  claim if result { forks.size == @size() - 1 }

  :choice(earlier, later) = self else return forks.size == 0
  split = first + earlier.size()
  forks.size == @size() - 1
    and forks[0].first == first
    and forks[0].split == split
    and forks[0].end == first + @size()
    and earlier.has_forks(forks[1..earlier.size()], first)
    and later.has_forks(forks[earlier.size()..], split)
}

// The tree that has these forks, if any does.
pub spec fn Outline.from_forks(forks: [Fork]) -> Outline {
  decreases forks.size

  top = forks.first() else return :phrase
  earlier_size = top.split - top.first
  if not 1 <= earlier_size <= forks.size { return :phrase }
  :choice(Outline.from_forks(forks[1..earlier_size]), Outline.from_forks(forks[earlier_size..]))
}

pub proof fn forks_are_in_range(tree: Outline, forks: [Fork], first: Int) {
  require tree.has_forks(forks, first)
  claim every fork in forks {
    first <= fork.first < fork.split < fork.end <= first + tree.size()
  }

  if tree is :choice(earlier, later) {
    forks_are_in_range(earlier, forks[1..earlier.size()], first)
    forks_are_in_range(later, forks[earlier.size()..], first + earlier.size())
  }
}

pub proof fn splits_differ(tree: Outline, forks: [Fork], first: Int) {
  require tree.has_forks(forks, first)
  claim every j in 0..forks.size {
    every i in 0..j { forks[i].split != forks[j].split }
  }

  if tree is :choice(earlier, later) {
    splits_differ(earlier, forks[1..earlier.size()], first)
    splits_differ(later, forks[earlier.size()..], first + earlier.size())
    forks_are_in_range(earlier, forks[1..earlier.size()], first)
    forks_are_in_range(later, forks[earlier.size()..], first + earlier.size())
  }
}

pub proof fn fork_is_listed(tree: Outline, forks: [Fork], first: Int, fork: Fork) {
  require tree.has_forks(forks, first)
  claim if tree.has_fork(fork, first) { forks.has(fork) }

  if tree is :choice(earlier, later) {
    fork_is_listed(earlier, forks[1..earlier.size()], first, fork)
    fork_is_listed(later, forks[earlier.size()..], first + earlier.size(), fork)
  }
}
