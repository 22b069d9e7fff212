// The label that divides the last of the texts from all the others.
fn last_label(texts: [Str]) -> Text {
  split = texts.size - 1
  sizes = label_sizes(texts, [Fork { first: 0, split, end: texts.size }])
  texts[split][..sizes[split]]
}

test "a label is as short as the earlier side allows" {
  expect last_label(["attack", "reload"]) == "r"
  expect last_label(["regroup", "reload"]) == "rel"
}

test "in an unsorted list, it differs from every earlier phrase, and not just its neighbor" {
  expect last_label(["relax", "attack", "reload"]) == "relo"
}

test "a phrase that can't be set apart is shown whole" {
  expect last_label(["go left", "go"]) == "go"
  expect last_label(["yes", "yes"]) == "yes"
  expect last_label(["yes", ""]) == ""
}

test "a label doesn't stop at a space" { expect last_label(["go", "go left"]) == "go l" }

test "case and accents aren't enough to set a label apart" {
  expect last_label(["Good game", "good luck"]) == "good l"
  expect last_label(["eau", "école"]) == "éc"
  expect last_label(["e\u{301}cole", "écrire"]) == "écr"
}

test "a character is never cut in two" {
  expect last_label(["a", "e\u{301}cole"]) == "e\u{301}"
  expect last_label(["a", "👍🏽 nice"]) == "👍🏽"
  expect last_label(["ありがとう", "あぶない"]) == "あぶ"
}
