// The plain types that the search, the packer, the controller and the claims have in common.

// What one use of a switch costs, in any unit, such as milliseconds. Only the ratio matters.
pub type Effort = Int where 1 <= it <= 65_535

// The costs of the switch that chooses the earlier phrases, and of the one that chooses the later.
pub data Costs { earlier: Effort, later: Effort }

// A choice between the phrases at first..split and those at split..end.
pub data Fork { first: Size, split: Size, end: Size }

// The packed format counts phrases in 16 bits.
pub const max_phrases = 65_535

// The most choices from the first prompt to a phrase's confirmation. As a byte, it takes no extra
// memory in a `Phrase`.
pub type Limit = u8 where it <= 32

// Asks whether the player wants one of the phrases at first..split, or one of those at split..end.
pub data Choice {
  // The later side starts at the first of these phrases that begins with the label, or, if the
  // label isn't shortened, at the one that equals it.
  label: Str,
  is_shortened: Bool,
  first: Size,
  split: Size,
  end: Size,
}

// What a player can do at a prompt.
pub type Input = earlier | later | back | confirm
