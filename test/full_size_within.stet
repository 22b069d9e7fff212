// Checks limits on thousands of phrases, where the models that try every split are too slow.

import phrasetree { Costs, Limit, Packed, Phrase, Picker, Route, Tree }

const sip_and_puff = Costs { earlier: 1, later: 3 }

fn scattered(size: Size) -> List<Phrase> {
  List.filled_by(size, at => Phrase { text: "{at}", uses: u32(100_000 / (1 + 7919 * at % size)) })
}

// Builds the list, and presses every phrase's route.
fn build_and_play(phrases: [Phrase], costs: Costs, list_limit: Limit? = none) -> Packed {
  packed = phrasetree.build(phrases, costs, list_limit)
  tree = Tree.open(packed.bytes)
  var picker = Picker.new(tree), effort = i128(0)
  for position, phrase in phrases {
    var choices = 0
    for input in Route.new(tree, position) {
      if picker.press(input) != :moved { panic("the route to {position} has a stray press") }
      effort += i128(phrase.uses) * if input is :earlier { costs.earlier } else { costs.later }
      choices += 1
    }

    if not (picker.press(:confirm) is :send(pick) and pick.position == position) {
      panic("the route to {position} leads somewhere else")
    }

    if [phrase.limit, list_limit].any(limit => limit is some(most) and choices > most) {
      panic("phrase {position} takes {choices} choices")
    }
  }

  if effort != packed.total_effort { panic("the routes don't add up to the total effort") }
  packed
}

fn check_known_totals() {
  var phrases = scattered(3000)
  if build_and_play(phrases, sip_and_puff).total_effort != 13_349_136 {
    panic("the total with no limits is wrong")
  }

  phrases[1500].limit = 4
  if build_and_play(phrases, sip_and_puff, list_limit: 16).total_effort != 13_519_533 {
    panic("the total with limits is wrong")
  }
}

fn check_full_tree() {
  bytes = build_and_play(scattered(2048), sip_and_puff, list_limit: 11).bytes
  tree = Tree.open(bytes)
  for position in 0..2048 {
    if Route.new(tree, position).count() != 11 { panic("route {position} hasn't 11 presses") }
  }
}

// These take every layer, nearly full, and have the largest efforts.
fn check_most_work() {
  phrases = List.filled_by(3000, at => {
    Phrase {
      text: "",
      uses: u32.max_value() - u32(at),
      limit: if at % 500 == 250 { 32 } else { none },
    }
  })

  effort = build_and_play(phrases, Costs { earlier: 200, later: 65_535 }).total_effort
  mirrored = build_and_play(phrases.reversed(), Costs { earlier: 65_535, later: 200 }).total_effort
  if effort != mirrored { panic("a list and its mirror image differ in effort") }
}

// Searching this list would take minutes, so it has to be refused before that.
fn check_longest_refusal() {
  var phrases = scattered(65_535)
  phrases[65_533].limit = 14
  started = Clock.monotonic()
  _ = phrasetree.build(phrases, sip_and_puff, list_limit: 16) catch :unmet_limit(unmet) {
    if (unmet.position, unmet.needs) != (65_533, 16) { panic("the refusal is wrong: {unmet}") }
    if Clock.monotonic() - started > 1s { panic("the refusal took over a second") }
    return
  }

  panic("the longest list wasn't refused")
}

fn main() {
  check_known_totals()
  check_full_tree()
  check_most_work()
  check_longest_refusal()
}
