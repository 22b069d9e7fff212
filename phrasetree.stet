// Lets a player reach any of thousands of phrases with two switches, for the least effort.

pub module

import ./pack
import ./picker
import ./route
import ./search
import ./tree

pub type Effort = search.Effort
pub type Costs = search.Costs
pub type Tree = tree.Tree
pub type OpenError = tree.OpenError
pub type Picker = picker.Picker
pub type Input = picker.Input
pub type Prompt = picker.Prompt
pub type Choice = picker.Choice
pub type Pick = picker.Pick
pub type Outcome = picker.Outcome
pub type Route = route.Route

pub const max_phrases = search.max_phrases

pub data Phrase { text: Text, uses: u32 }

pub data Packed {
  // All that a controller needs.
  bytes: List<u8>,
  // The sum, over the phrases, of each one's uses times the cost of the choices that reach it.
  total_effort: i128,
}

pub type BuildError = no_phrases | too_many_phrases(Size)

BuildError is Shown {
  fn text(self) -> Text {
    match self {
      :no_phrases => "a tree needs at least one phrase"
      :too_many_phrases(count) => "there are {count} phrases, and a tree holds {max_phrases}"
    }
  }
}

// Finds and packs the tree of least total effort that keeps the phrases in their order. Its time
// and memory grow with the square of their number.
pub fn build(phrases: [Phrase], costs: Costs) -> Packed fails BuildError {
  claim succeeds == (1 <= phrases.size <= 65_535)

  // The bytes open, and have just the given phrases, in their order. No other tree takes less
  // effort than theirs, and that's the effort that's reported.
  spec uses = phrases.map(phrase => phrase.uses)
  claim if succeeds {
    Tree.open(result.bytes) returns opened
      and opened.size() == phrases.size
      and (every position, phrase in phrases { opened.phrase(position) == phrase.text })
      and opened.outline().is_best(uses, costs)
      and opened.outline().total_effort(uses, costs) == result.total_effort
  }

  // No label points to the wrong side. proved.stet says what that means at each prompt.
  claim if succeeds {
    Tree.open(result.bytes) returns opened and pack.has_clear_labels(opened)
  }

  claim never panics except [pack.more_text_than_memory]
  claim terminates

  if phrases.is_empty() { fail :no_phrases }
  if phrases.size > max_phrases { fail :too_many_phrases(phrases.size) }

  counts = phrases.map(phrase => phrase.uses)
  forks = search.best_tree(counts, costs)
  Packed {
    bytes: pack.pack(phrases.map(phrase => phrase.text[..]), forks),
    total_effort: search.total_effort(forks, counts, costs),
  }
}
