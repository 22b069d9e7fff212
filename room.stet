// Works out whether any order-keeping tree meets some limits, in one pass over them.
//
// Think of the first prompt as having a row of 2^50 slots, and of each choice as halving its slots
// between its sides. A phrase that takes d choices then has a block of 2^(50 - d) slots, which
// starts at a multiple of its size. So the limits can be met just when such blocks fit in the row,
// in order, and it never hurts to give each phrase the first and smallest block that it may have.

import ./search { max_phrases }

// The most choices from the first prompt to a phrase's confirmation. As a byte, it takes no extra
// memory in a `Phrase`.
pub type Limit = u8 where it <= 32

// The phrase at `position` is the earliest whose limit can't be met together with those before it,
// even if the phrases after it had none. The least limit that could be is `needs`.
pub data UnmetLimit { position: Size, needs: Size }

// A phrase with no limit takes one slot, as if this were its limit. That rules nothing out, since
// `needs` is never over 34, and a block for that limit has more slots than any list has phrases.
const slot_depth = 50
const all_slots = 1 << slot_depth

type Depth = Int where 0 <= it <= slot_depth

// Returns none if some tree meets all the limits.
pub fn first_unmet(limits: [Limit?]) -> UnmetLimit? {
  require 1 <= limits.size <= max_phrases

  var used = 0
  for position, limit in limits {
    // Each later phrase has to have a slot.
    available = all_slots - (limits.size - position - 1)
    allowed = depth_of(limit)
    var needs = allowed
    while block_end(used, needs) > available { needs += 1 }
    if needs > allowed { return UnmetLimit { position, needs } }
    used = block_end(used, allowed)
  }

  none
}

fn depth_of(limit: Limit?) -> Depth {
  if limit is some(most) { Int(most) } else { slot_depth }
}

// Where the first block for this depth ends, of those that start after the used slots.
fn block_end(used: Int, depth: Depth) -> Int {
  block_size = 1 << (slot_depth - depth)
  used.round_up(block_size) + block_size
}
