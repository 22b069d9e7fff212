// Times fitting the first label of some lists whose phrases all start with the words that it hides.

import phrasetree { Costs, Phrase, Picker, Tree }

const places = ["bridge", "east gate", "harbor", "north tower", "ridge"]

// The last phrase is the only one that's used, so all the others are on the earlier side.
fn time_fitting(name: Str, texts: [Text]) {
  var phrases = texts.map(text => Phrase { text, uses: 0 })
  phrases[texts.size - 1].uses = 1
  bytes = phrasetree.build(phrases, Costs { earlier: 1, later: 60 }).bytes
  picker = Picker.new(Tree.open(bytes))
  started = Clock.monotonic()
  fitted = picker.fitted_label(16) else panic("there's no choice")
  took = Clock.monotonic() - started
  if not fitted.has_words_left_out { panic("no words were left out") }
  Console.print("{name}: {took}")
}

fn main() {
  for size in [3005, 65_535] {
    texts = List.filled_by(size, at => "regroup at the {places[at % places.size]} {at}")
    time_fitting("{size} phrases", texts)
  }

  // A word starts at each of these, and has to be followed to the end of the phrase.
  for mark in ["a-", "🔥"] {
    run = mark.repeat(5000)
    time_fitting("a last word with 5,000 of [{mark}]", ["go {run}b", "go {run}c"])
  }
}
