// Builds lists of real sizes, up to the format's limit, and plays them by their labels alone.

import phrasetree { Choice, Costs, Input, Phrase, Pick, Picker, Tree }
import random

const verbs = ["attack", "Attack", "défends", "heal", "move to", "regroup at", "👍🏽", "あぶない"]
const places = ["the bridge", "the east gate", "the harbor", "the north tower", "the ridge"]

// Different commands in no order, of which a few are used often and many never.
fn commands(size: Size) -> List<Phrase> {
  var rng = random.new(size), phrases = List<Phrase>()
  for at in 0..size {
    text = "{verbs[rng.below(verbs.size)]} {places[rng.below(places.size)]} {at}"
    phrases.push(Phrase { text, uses: u32(2000 / (1 + rng.below(size))) })
  }

  phrases
}

fn fits(phrase: Phrase, choice: Choice) -> Bool {
  if choice.is_shortened {
    phrase.text.starts_with(choice.label)
  } else {
    phrase.text == choice.label
  }
}

// Fitted to 16 characters, it's the label, or last words of it that no earlier phrase has. Every
// phrase in play starts with the rest.
fn check_fitted(picker: Picker, choice: Choice, phrases: [Phrase]) {
  fitted = picker.fitted_label(16) else panic("{choice} has no label to fit")
  if fitted.is_too_wide != (fitted.text.char_count() > 16) { panic("{fitted} has the wrong width") }
  if fitted.text == choice.label and not fitted.has_words_left_out { return }

  words = " {fitted.text}"
  if not choice.label.ends_with(words) { panic("{fitted} isn't the last words of {choice}") }
  hidden = choice.label.trim_suffix(fitted.text)
  if not phrases[choice.first..choice.end].all(phrase => phrase.text.starts_with(hidden)) {
    panic("{fitted} hides words that matter at {choice}")
  }

  for phrase in phrases[choice.first..choice.split] {
    has_words = if choice.is_shortened {
      phrase.text.contains(words)
    } else {
      phrase.text.ends_with(words)
    }

    if has_words {
      panic("{fitted} points to {phrase.text}, on the earlier side")
    }
  }
}

// Visits every prompt below this one, which should offer the phrases at first..end, and backs up to
// it again. Returns the effort of reaching each of them from here, as often as it's used.
fn play(edit picker: Picker, phrases: [Phrase], first: Size, end: Size, costs: Costs) -> i128 {
  prompt = picker.prompt()
  if end - first == 1 {
    pick = Pick { position: first, text: phrases[first].text }
    var sender = copy picker
    if prompt != :confirm(pick) or sender.press(:confirm) != :send(pick) {
      panic("phrase {first} wasn't shown and sent")
    }

    return 0
  }

  :choose(choice) = prompt else panic("there's no choice among {first}..{end}")
  in_play = phrases[first..end]
  split = first + (in_play.find_where(phrase => fits(phrase, choice)) else panic("no phrase fits"))
  if (choice.first, choice.split, choice.end) != (first, split, end) {
    panic("the label of {choice} divides {first}..{end} at {split}")
  }

  check_fitted(picker, choice, phrases)

  var effort = i128(0)
  sides = [(Input.earlier, first, split, costs.earlier), (Input.later, split, end, costs.later)]
  for (input, from, to, cost) in sides {
    _ = picker.press(input)
    effort += phrases[from..to].sum(phrase => i128(phrase.uses)) * cost

    // allow(may-not-terminate): each side has fewer phrases than its fork.
    effort += play(edit picker, phrases, from, to, costs)
    _ = picker.press(:back)
    if picker.prompt() != prompt { panic("backing up didn't restore {choice}") }
  }

  effort
}

fn build_and_play(phrases: [Phrase], costs: Costs) {
  packed = phrasetree.build(phrases, costs)
  var picker = Picker.new(Tree.open(packed.bytes))
  if play(edit picker, phrases, 0, phrases.size, costs) != packed.total_effort {
    panic("the presses for {phrases.size} phrases don't add up to the effort that was reported")
  }
}

fn main() {
  sip_and_puff = Costs { earlier: 2, later: 5 }

  // The text's positions need more than 16 bits.
  build_and_play(commands(3000), sip_and_puff)
  build_and_play(commands(5000).sorted_by(phrase => phrase.text[..]), sip_and_puff)

  // The labels' sizes do too, and the text's positions need more than 24.
  opening = "la".repeat(33_000)
  long_phrases = commands(260).map(phrase => Phrase { ..phrase, text: opening + phrase.text })
  build_and_play(long_phrases, sip_and_puff)

  // These trees are hundreds of choices deep.
  build_and_play(commands(1000), Costs { earlier: 1, later: 65_535 })
  build_and_play(commands(1000), Costs { earlier: 65_535, later: 1 })

  // A hard later switch lets the search skip most ranges, so that the longest list takes seconds.
  build_and_play(commands(65_535), Costs { earlier: 1, later: 60 })
}
