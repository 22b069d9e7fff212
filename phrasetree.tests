import random
import ./helpers { SmallLimit }
import ./models

const sip_and_puff = Costs { earlier: 1, later: 3 }

fn three_phrases() -> Packed {
  phrases = [
    Phrase { text: "go", uses: 10 },
    Phrase { text: "heal", uses: 2 },
    Phrase { text: "help", uses: 0 },
  ]
  build(phrases, sip_and_puff)
}

test "the total effort, worked by hand" {
  expect three_phrases().total_effort == 10 * 1 + 2 * (3 + 1)
}

test "a list that the format can't hold is refused" {
  expect build([], sip_and_puff) fails :no_phrases
  too_many = List.filled(65_536, Phrase { text: "", uses: 0 })
  expect build(too_many, sip_and_puff) fails :too_many_phrases(65_536)
}

fn message_for(phrases: [Phrase]) -> Text {
  _ = build(phrases, sip_and_puff) catch error { return "{error}" }
  "built"
}

test "the refusal of an empty or overlong list says what's wrong" {
  expect message_for([]) == "a tree needs at least one phrase"
  expect message_for(List.filled(65_536, Phrase { text: "", uses: 1 }))
    == "there are 65536 phrases, and a tree holds 65535"
}

// Sends each phrase as a player would, asking `is_later` for the side that its position is on.
// Returns the effort that each took.
fn send_all(
  bytes: [u8],
  phrases: [Phrase],
  costs: Costs,
  is_later: fn(Size, Choice) -> Bool,
) -> List<Int> {
  var player = Picker.new(Tree.open(bytes)), efforts = List.filled(phrases.size, 0)
  for position, phrase in phrases {
    while player.prompt() is :choose(choice) {
      goes_later = is_later(position, choice)
      efforts[position] += if goes_later { costs.later } else { costs.earlier }
      expect player.press(if goes_later { :later } else { :earlier }) == :moved
    }

    expect player.press(:confirm) == :send(Pick { position, text: phrase.text })
  }

  efforts
}

test "the presses that a player really makes cost the least possible" (
  first: (Text, u32),
  rest: List<(Text, u32)>,
  costs: Costs,
) {
  phrases = ([first] + rest.first_items(24)).map(((text, uses)) => Phrase { text, uses })
  counts = phrases.map(phrase => phrase.uses)
  packed = build(phrases, costs)
  efforts = send_all(packed.bytes, phrases, costs, (position, choice) => position >= choice.split)
  score = models.score(efforts, counts)
  expect score == models.best_of_all_splits(counts, costs.earlier, costs.later)
  expect packed.total_effort == score.0
}

// Different phrases in no order, made of so few characters that many start alike.
fn confusable_phrases(seed: u16) -> List<Phrase> {
  pieces = ["e", "E", "é", "\u{301}", " ", "👍", "🏽"]
  var rng = random.new(seed), texts = Set<Text>()
  for _ in 0..20 {
    var text = ""
    for _ in 0..rng.below(6) { text.add(pieces[rng.below(pieces.size)]) }
    texts.add(text)
  }

  texts.keys().map(text => Phrase { text, uses: u32(rng.below(4)) })
}

test "in a sorted list, comparing with the label finds every phrase" (seed: u16) {
  phrases = confusable_phrases(seed).sorted_by(phrase => phrase.text[..])
  bytes = build(phrases, sip_and_puff).bytes
  _ = send_all(
    bytes,
    phrases,
    sip_and_puff,
    (position, choice) => phrases[position].text >= choice.label,
  )
}

fn number_in(label: Str) -> Int? { label.bytes.filter(byte => byte.is_digit()).to_int() }

test "in a list that's in numeric order, comparing numbers finds every phrase" (
  first: u32,
  rest: List<u32>,
  has_commas: Bool,
) {
  amounts = Set.of([first] + rest).keys().map(amount => Int(amount)).sorted()
  phrases = amounts.map(amount => {
    number = if has_commas { amount.with_commas() } else { "{amount}" }
    Phrase { text: "buy {number} arrows", uses: 1 }
  })

  bytes = build(phrases, sip_and_puff).bytes
  _ = send_all(bytes, phrases, sip_and_puff, (position, choice) => {
    number_in(choice.label) is some(shown) and amounts[position] >= shown
  })
}

test "in any order, the first phrase that fits the label starts the later side" (seed: u16) {
  phrases = confusable_phrases(seed)
  bytes = build(phrases, sip_and_puff).bytes
  _ = send_all(bytes, phrases, sip_and_puff, (position, choice) => {
    phrases[choice.first..position + 1].any(phrase => {
      if choice.is_shortened {
        phrase.text.starts_with(choice.label)
      } else {
        phrase.text == choice.label
      }
    })
  })
}

// Six commands, with a limit on each of those that are named.
fn commands(limits: [(Str, Limit)]) -> List<Phrase> {
  counts = [("attack", 40), ("defend", 20), ("go", 10), ("help me", 0), ("reload", 5), ("yes", 30)]
  counts.map(((text, uses)) => {
    Phrase { text, uses: u32(uses), limit: limits.first_where(limit => limit.0 == text)?.1 }
  })
}

// Spells each route with E for earlier and L for later.
fn routes_of(packed: Packed) -> List<Text> {
  tree = Tree.open(packed.bytes)
  List.filled_by(tree.size(), position => {
    Route.new(tree, position).map(input => if input is :earlier { "E" } else { "L" }).join("")
  })
}

fn summary(packed: Packed) -> Text { "{packed.total_effort}: {routes_of(packed).join(" ")}" }

test "a limit that's already met changes no byte" {
  usual = build(commands([]), sip_and_puff)
  expect summary(usual) == "405: EEE EEL ELEE ELEL ELL L"
  expect build(commands([]), sip_and_puff, list_limit: 4).bytes == usual.bytes
}

test "a limit brings a phrase that was never used within reach" {
  packed = build(commands([("help me", 2)]), sip_and_puff)
  expect summary(packed) == "520: EEE EELE EELL EL LE LL"
  var picker = Picker.new(Tree.open(packed.bytes))
  expect picker.press(:earlier) == :moved
  expect picker.press(:later) == :moved
  expect picker.press(:confirm) == :send(Pick { position: 3, text: "help me" })
}

test "the smaller of a phrase's limit and the list's holds" {
  packed = build(commands([]), sip_and_puff, list_limit: 3)
  expect summary(packed) == "465: EE ELE ELL LEE LEL LL"
  expect build(commands([("help me", 9)]), sip_and_puff, list_limit: 3).bytes == packed.bytes
  expect summary(build(commands([("help me", 2)]), sip_and_puff, list_limit: 3))
    == "555: EE ELE ELL LE LLE LLL"
}

fn refusal(phrases: [Phrase], list_limit: Limit? = none) -> (Size, Size)? {
  _ = build(phrases, sip_and_puff, list_limit) catch :unmet_limit(unmet) {
    return (unmet.position, unmet.needs)
  }

  none
}

test "a limit that can't be met is refused, with the least that could be" {
  expect refusal(commands([("help me", 1)])) == (3, 2)
  expect refusal(commands([]), list_limit: 2) == (3, 3)
  expect refusal(commands([("attack", 0)])) == (0, 1)
  expect "{BuildError.unmet_limit(UnmetLimit { position: 3, needs: 2 })}"
    == "the phrase at position 3 needs a limit of at least 2"
}

test "two limits are refused only if they can't be met together" {
  expect refusal(commands([("defend", 2), ("help me", 2)])) == (3, 3)
  expect refusal(commands([("attack", 1), ("yes", 1)])) == (5, 2)
  expect summary(build(commands([("go", 2), ("help me", 2)]), sip_and_puff))
    == "565: EEE EEL EL LE LLE LLL"
}

test "a lone phrase meets a limit of 0, and still has to be confirmed" {
  packed = build([Phrase { text: "go", uses: 7, limit: 0 }], sip_and_puff)
  expect packed.total_effort == 0 and routes_of(packed) == [""]
  var picker = Picker.new(Tree.open(packed.bytes))
  expect picker.prompt() == :confirm(Pick { position: 0, text: "go" })
  expect picker.press(:confirm) == :send(Pick { position: 0, text: "go" })
}

test "one phrase too many for the list's limit is refused" {
  expect refusal(List.filled(2049, Phrase { text: "", uses: 1 }), list_limit: 11) == (2047, 12)
}

test "an empty or overlong list is refused for that, whatever its limits" {
  expect build([], sip_and_puff, list_limit: 0) fails :no_phrases
  too_many = List.filled(65_536, Phrase { text: "", uses: 0, limit: 0 })
  expect build(too_many, sip_and_puff, list_limit: 0) fails :too_many_phrases(65_536)
}

test "a limit from outside can be tested" {
  for number in -300..300 { expect (Limit.of(number) is not none) == (0 <= number <= 32) }
}

test "the routes are those of the best tree within both kinds of limit, or it's refused" (
  first: Phrase,
  rest: List<(u32, SmallLimit?)>,
  list_limit: SmallLimit?,
  costs: Costs,
) {
  var phrases: List<Phrase> = [first]
  for (uses, limit) in rest.first_items(6) { phrases.push(Phrase { text: "", uses, limit }) }

  limits = phrases.map(phrase => models.tightest([phrase.limit, list_limit]))
  counts = phrases.map(phrase => phrase.uses)
  expect refusal(phrases, list_limit) == models.refusal_of_all_trees(limits)
  depths = models.best_of_all_trees_within(limits, counts, costs.earlier, costs.later) else return
  packed = build(phrases, costs, list_limit)
  expect routes_of(packed).map(presses => presses.size) == depths
  efforts = send_all(packed.bytes, phrases, costs, (position, choice) => position >= choice.split)
  expect packed.total_effort == models.score(efforts, counts).0
}
