// A slow and obvious way to fit a label, and phrases to try it on. It calls nothing in the package.

import random
import ./phrasetree { Choice, FittedLabel, Width }

// Phrases that often start alike, and are made of a few words that are easy to confuse.
pub fn random_texts(seed: u16) -> List<Text> {
  words = ["", "?", "e", "É", "go", "ego", "юг", "👍", "<"]
  var rng = random.new(seed), texts = List<Text>()
  for _ in 0..2 + rng.below(40) {
    var text = if texts.is_empty() { "" } else { "{texts[rng.below(texts.size)]} " }
    text = text.first_chars(rng.below(30)) + words[rng.below(words.size)]
    for _ in 0..rng.below(3) {
      if rng.below(4) > 0 { text.add(" ") }
      text.add(words[rng.below(words.size)])
    }

    texts.push(text)
  }

  texts
}

pub fn slowly_fitted(choice: Choice, texts: [Text], width: Width) -> FittedLabel {
  ends = ends_of(choice.label)
  var text = copy ends[ends.find_where(end => end.char_list().size <= width) else ends.size - 1]
  left = base_letters_of(text)
  hidden = choice.label.first_bytes(choice.label.size - text.size)
  if not texts[choice.first..choice.end].all(phrase => phrase.starts_with(hidden)) {
    text = choice.label
  }

  for phrase in texts[choice.first..choice.split] {
    for end in ends_of(as_words(phrase)).map(end => base_letters_of(end)) {
      if left == "" or end == left or (choice.is_shortened and end.starts_with(left)) {
        text = choice.label
      }
    }
  }

  FittedLabel {
    text: choice.label.last_bytes(text.size),
    has_words_left_out: text != choice.label,
    is_too_wide: text.char_list().size > width,
  }
}

// The ends of a label that may be shown, from the longest to the shortest.
fn ends_of(label: Str) -> List<Text> {
  parts = label.split(' ').list()
  var ends: List<Text> = [label]
  for at, part in parts {
    if part != "" and parts[..at].any(before => before != "") { ends.push(parts[at..].join(" ")) }
  }

  ends
}

// The base letters of the words of `random_texts`.
fn base_letters_of(text: Str) -> Text {
  text.replace(" ", "").replace("?", "").replace("É", "e").replace("👍", "+")
}

// Puts spaces wherever a player sees a word of `random_texts` start.
fn as_words(text: Str) -> Text {
  text.replace("?", " ").replace("👍", " 👍 ").replace("<", " < ")
}
