// Works out whether any order-keeping tree meets some limits, in one pass over them.
//
// Think of the first prompt as having a row of 2^50 slots, and of each choice as halving its slots
// between its sides. A phrase that takes d choices then has a block of 2^(50 - d) slots, which
// starts at a multiple of its size. So the limits can be met just when such blocks fit in the row,
// in order, and it never hurts to give each phrase the first and smallest block that it may have.

must not panic

part proofs/blocks

import ./outline { Outline, can_be_met, takes_at_least }
import ./types { Limit, max_phrases }

// The phrase at `position` is the earliest whose limit can't be met together with those before it,
// even if the phrases after it had none. The least limit that could be is `needs`.
pub data UnmetLimit { position: Size, needs: Size }

// A phrase with no limit takes one slot, as if this were its limit. That rules nothing out, since
// `needs` is never over 34, and a block for that limit has more slots than any list has phrases.
const slot_depth = 50
const all_slots = 1 << slot_depth

type Depth = Int where 0 <= it <= slot_depth

// Returns none if some tree meets all the limits.
pub fn first_unmet(limits: [Limit?]) -> UnmetLimit? {
  require 1 <= limits.size <= max_phrases
  claim (result is none) == can_be_met(limits)
  claim if result is some(unmet) {
    limits.get(unmet.position) is some(some(most))
      and most < unmet.needs <= 34
      and takes_at_least(limits, unmet.position, unmet.needs)
  }

  claim never panics
  claim terminates

  var used = 0
  for position, limit in limits {
    invariant used == used_before(depths_of(limits), position)
    invariant 0 <= used <= all_slots - (limits.size - position)
    invariant used % smallest_block <= position

    // Each later phrase has to have a slot.
    available = all_slots - (limits.size - position - 1)
    allowed = depth_of(limit)
    var needs = allowed
    while block_end(used, needs) > available {
      // The smallest gap that limits can leave holds four blocks for a limit of 34.
      invariant allowed <= needs <= max(allowed, 34)
      decreases slot_depth - needs

      needs += 1
    }

    if needs > allowed {
      proof needs_is_least(limits, position, needs)
      return UnmetLimit { position, needs }
    }

    proof limited_block_is_aligned(used, allowed)
    used = block_end(used, allowed)
  }

  proof tree_is_found(limits)
  none
}

fn depth_of(limit: Limit?) -> Depth {
  if limit is some(most) { Int(most) } else { slot_depth }
}

// Where the first block for this depth ends, of those that start after the used slots.
fn block_end(used: Int, depth: Depth) -> Int {
  proved require 0 <= used <= all_slots
  claim result == end_of_block(used, depth)

  block_size = 1 << (slot_depth - depth)
  used.round_up(block_size) + block_size
}
