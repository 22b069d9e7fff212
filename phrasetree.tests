import random
import ./models

const sip_and_puff = Costs { earlier: 1, later: 3 }

fn three_phrases() -> Packed {
  phrases = [
    Phrase { text: "go", uses: 10 },
    Phrase { text: "heal", uses: 2 },
    Phrase { text: "help", uses: 0 },
  ]
  build(phrases, sip_and_puff)
}

test "the total effort, worked by hand" {
  expect three_phrases().total_effort == 10 * 1 + 2 * (3 + 1)
}

test "a list that the format can't hold is refused" {
  expect build([], sip_and_puff) fails :no_phrases
  too_many = List.filled(65_536, Phrase { text: "", uses: 0 })
  expect build(too_many, sip_and_puff) fails :too_many_phrases(65_536)
}

// Sends each phrase as a player would, asking `is_later` for the side that its position is on.
// Returns the effort that each took.
fn send_all(
  bytes: [u8],
  phrases: [Phrase],
  costs: Costs,
  is_later: fn(Size, Choice) -> Bool,
) -> List<Int> {
  var player = Picker.new(Tree.open(bytes)), efforts = List.filled(phrases.size, 0)
  for position, phrase in phrases {
    while player.prompt() is :choose(choice) {
      goes_later = is_later(position, choice)
      efforts[position] += if goes_later { costs.later } else { costs.earlier }
      expect player.press(if goes_later { :later } else { :earlier }) == :moved
    }

    expect player.press(:confirm) == :send(Pick { position, text: phrase.text })
  }

  efforts
}

test "the presses that a player really makes cost the least possible" (
  first: Phrase,
  rest: List<Phrase>,
  costs: Costs,
) {
  var phrases: List<Phrase> = [first]
  phrases.extend(rest.first_items(24))
  counts = phrases.map(phrase => phrase.uses)
  packed = build(phrases, costs)
  efforts = send_all(packed.bytes, phrases, costs, (position, choice) => position >= choice.split)
  score = models.score(efforts, counts)
  expect score == models.best_of_all_splits(counts, costs.earlier, costs.later)
  expect packed.total_effort == score.0
}

// Different phrases in no order, made of so few characters that many start alike.
fn confusable_phrases(seed: u16) -> List<Phrase> {
  pieces = ["e", "E", "é", "\u{301}", " ", "👍", "🏽"]
  var rng = random.new(seed), texts = Set<Text>()
  for _ in 0..20 {
    var text = ""
    for _ in 0..rng.below(6) { text.add(pieces[rng.below(pieces.size)]) }
    texts.add(text)
  }

  texts.keys().map(text => Phrase { text, uses: u32(rng.below(4)) })
}

test "in a sorted list, comparing with the label finds every phrase" (seed: u16) {
  phrases = confusable_phrases(seed).sorted_by(phrase => phrase.text[..])
  bytes = build(phrases, sip_and_puff).bytes
  _ = send_all(
    bytes,
    phrases,
    sip_and_puff,
    (position, choice) => phrases[position].text >= choice.label,
  )
}

fn number_in(label: Str) -> Int? { label.bytes.filter(byte => byte.is_digit()).to_int() }

test "in a list that's in numeric order, comparing numbers finds every phrase" (
  first: u32,
  rest: List<u32>,
  has_commas: Bool,
) {
  amounts = Set.of([first] + rest).keys().map(amount => Int(amount)).sorted()
  phrases = amounts.map(amount => {
    number = if has_commas { amount.with_commas() } else { "{amount}" }
    Phrase { text: "buy {number} arrows", uses: 1 }
  })

  bytes = build(phrases, sip_and_puff).bytes
  _ = send_all(bytes, phrases, sip_and_puff, (position, choice) => {
    number_in(choice.label) is some(shown) and amounts[position] >= shown
  })
}

test "in any order, the first phrase that fits the label starts the later side" (seed: u16) {
  phrases = confusable_phrases(seed)
  bytes = build(phrases, sip_and_puff).bytes
  _ = send_all(bytes, phrases, sip_and_puff, (position, choice) => {
    phrases[choice.first..position + 1].any(phrase => {
      if choice.is_shortened {
        phrase.text.starts_with(choice.label)
      } else {
        phrase.text == choice.label
      }
    })
  })
}
