import ./models

fn refusal(limits: [Limit?]) -> (Int, Int)? {
  first_unmet(limits).map(unmet => (unmet.position, unmet.needs))
}

fn unlimited(count: Size) -> List<Limit?> { List<Limit?>.filled(count, none) }

// These phrases leave just the room of one phrase that takes 32 choices.
fn chain_of_32() -> List<Limit?> { List<Limit?>.filled_by(32, at => Limit(at + 1)) }

test "it refuses just what no tree meets, for every short list of small limits" {
  size = each(1..=5)
  for digits in 0..5.pow(size) {
    limits = List<Limit?>.filled_by(size, at => {
      digit = digits / 5.pow(at) % 5
      if digit == 4 { none } else { Limit(digit) }
    })

    expect refusal(limits) == models.refusal_of_all_trees(limits)
  }
}

// These include 1, which only the first or last phrase can meet, so that many lists are refused.
type RiskyLimit = Limit where 1 <= it <= 6

test "it refuses just what no tree meets" (first: Limit?, rest: List<RiskyLimit?>) {
  var limits: List<Limit?> = [first]
  for limit in rest.first_items(7) { limits.push(limit) }
  expect refusal(limits) == models.refusal_of_all_trees(limits)
}

test "a phrase can need more than any limit" {
  expect refusal(chain_of_32() + [32]) is none
  expect refusal(chain_of_32() + [32, none]) == (32, 33)
  expect refusal(chain_of_32() + [none, 32]) == (33, 33)
  expect refusal(chain_of_32() + [none, 32, none]) == (33, 34)
}

test "the smallest gap holds any number of phrases that have no limit" {
  others = max_phrases - 33
  expect refusal(chain_of_32() + unlimited(others + 1)) is none
  expect refusal(chain_of_32() + unlimited(others) + [0]) == (max_phrases - 1, 33)
  expect refusal(chain_of_32() + [32] + unlimited(others)) == (32, 33)
  expect refusal(chain_of_32() + unlimited(others - 1) + [32, none]) == (max_phrases - 2, 34)
  expect refusal(chain_of_32() + [none, 32] + unlimited(others - 1)) == (33, 34)
}
