// Lets a player reach any of thousands of phrases with two switches, for the least effort.

pub module

import ./fit
import ./limit_check
import ./outline
import ./pack
import ./picker
import ./route
import ./search
import ./tree
import ./types

pub type Effort = types.Effort
pub type Costs = types.Costs
pub type Limit = types.Limit
pub type UnmetLimit = limit_check.UnmetLimit
pub type Tree = tree.Tree
pub type OpenError = tree.OpenError
pub type Picker = picker.Picker
pub type Input = types.Input
pub type Prompt = picker.Prompt
pub type Choice = types.Choice
pub type Width = fit.Width
pub type FittedLabel = fit.FittedLabel
pub type Pick = picker.Pick
pub type Outcome = picker.Outcome
pub type Route = route.Route

pub const max_phrases = types.max_phrases

pub data Phrase { text: Text, uses: u32, limit: Limit? = none }

pub data Packed {
  // All that a controller needs.
  bytes: List<u8>,
  // The sum, over the phrases, of each one's uses times the cost of the choices that reach it.
  total_effort: i128,
}

pub type BuildError = no_phrases | too_many_phrases(Size) | unmet_limit(UnmetLimit)

BuildError is Shown {
  fn text(self) -> Text {
    match self {
      :no_phrases => "a tree needs at least one phrase"
      :too_many_phrases(count) => "there are {count} phrases, and a tree holds {max_phrases}"
      :unmet_limit(unmet) =>
        "the phrase at position {unmet.position} needs a limit of at least {unmet.needs}"
    }
  }
}

// Finds and packs the tree of least total effort that keeps the phrases in their order, and meets
// their limits and the list's. Its time and memory grow with the square of their number.
pub fn build(phrases: [Phrase], costs: Costs, list_limit: Limit? = none) -> Packed
    fails BuildError {
  spec uses = phrases.map(phrase => phrase.uses)
  spec allowed = phrases.map(phrase => smaller(phrase.limit, list_limit))
  spec has_no_limits = list_limit is none and every phrase in phrases { phrase.limit is none }

  claim succeeds == (1 <= phrases.size <= 65_535 and outline.can_be_met(allowed))
  claim if has_no_limits { succeeds == (1 <= phrases.size <= 65_535) }

  // The bytes open, and have just the given phrases, in their order. Their tree meets the limits,
  // no other that does takes less effort, and that's the effort that's reported.
  claim if succeeds {
    Tree.open(result.bytes) returns opened
      and opened.size() == phrases.size
      and (every position, phrase in phrases { opened.phrase(position) == phrase.text })
      and opened.outline().is_best_within(allowed, uses, costs)
      and (if has_no_limits { opened.outline().is_best(uses, costs) })
      and opened.outline().total_effort(uses, costs) == result.total_effort
  }

  // The limits before a refused phrase can be met, but then it takes more choices than its own.
  claim if 1 <= phrases.size <= 65_535 and fails {
    fails :unmet_limit(unmet)
      and allowed.get(unmet.position) is some(some(most))
      and most < unmet.needs
      and outline.takes_at_least(allowed, unmet.position, unmet.needs)
  }

  // No label points to the wrong side. proved.stet says what that means at each prompt.
  claim if succeeds {
    Tree.open(result.bytes) returns opened and pack.has_clear_labels(opened)
  }

  claim never panics except [pack.more_text_than_memory]
  claim terminates

  if phrases.is_empty() { fail :no_phrases }
  if phrases.size > max_phrases { fail :too_many_phrases(phrases.size) }

  limits = phrases.map(phrase => smaller(phrase.limit, list_limit))
  if limit_check.first_unmet(limits) is some(unmet) { fail :unmet_limit(unmet) }

  counts = phrases.map(phrase => phrase.uses)
  forks = search.best_tree_within(limits, counts, costs)
  Packed {
    bytes: pack.pack(phrases.map(phrase => phrase.text[..]), forks),
    total_effort: search.total_effort(forks, counts, costs),
  }
}

fn smaller(own: Limit?, list_limit: Limit?) -> Limit? {
  // It's one of the two, and is within both.
  claim result == own or result == list_limit
  claim if own is some(most) { result is some(limit) and limit <= most }
  claim if list_limit is some(most) { result is some(limit) and limit <= most }

  if own is some(a) and list_limit is some(b) { min(a, b) } else { own else list_limit }
}
