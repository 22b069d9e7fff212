import ./phrasetree { Costs, Phrase }
import ./picker { Choice, Pick, Picker }
import ./tree { Tree }

fn packed(texts: [Text]) -> List<u8> {
  phrases = texts.map(text => Phrase { text, uses: 1 })
  phrasetree.build(phrases, Costs { earlier: 1, later: 1 }).bytes
}

fn sightings() -> List<u8> {
  packed([
    "enemy spotted at the north bridge",
    "enemy spotted at the north gate",
    "enemy spotted at the west bridge",
    "enemy spotted at the west gate",
  ])
}

// Shows all three parts of a fitted label. Only the mark at its front is drawn.
fn shown(fitted: FittedLabel?) -> Text {
  label = fitted else return "no label"
  front = if label.has_words_left_out { "…" } else { "" }
  "{front}{label.text}" + if label.is_too_wide { " (too wide)" } else { "" }
}

fn at_first_prompt(texts: [Text], width: Width) -> Text {
  bytes = packed(texts)
  shown(Picker.new(Tree.open(bytes)).fitted_label(width))
}

test "a label that fits is given as it is" {
  bytes = sightings()
  expect Picker.new(Tree.open(bytes)).fitted_label(each(22, 255))
    == FittedLabel { text: "enemy spotted at the w", has_words_left_out: false, is_too_wide: false }
}

test "as few words are left out as will make it fit, and the prompt keeps its own label" {
  bytes = sightings()
  player = Picker.new(Tree.open(bytes))
  expect shown(player.fitted_label(each(21, 16))) == "…spotted at the w"
  expect shown(player.fitted_label(15)) == "…at the w"
  expect player.prompt() is :choose(Choice { label: "enemy spotted at the w", .. })
}

test "the fitted label follows the picker, forward and back" {
  bytes = sightings()
  var player = Picker.new(Tree.open(bytes))
  expect player.press(:earlier) == :moved
  expect shown(player.fitted_label(16)) == "…at the north g"
  expect shown(player.fitted_label(1)) == "…g"
  expect player.press(:back) == :moved
  expect shown(player.fitted_label(16)) == "…spotted at the w"
}

test "a confirmation has no label to fit, and sends the whole phrase" {
  bytes = sightings()
  var player = Picker.new(Tree.open(bytes))
  for _ in 0..2 { expect player.press(:later) == :moved }
  expect player.fitted_label(each(1, 16, 255)) is none
  expect player.press(:confirm)
    == :send(Pick { position: 3, text: "enemy spotted at the west gate" })
}

test "a whole phrase can lose words, and still isn't shortened at its end" {
  bytes = packed(["select weapon slot 9", "select weapon slot 10"])
  player = Picker.new(Tree.open(bytes))
  expect shown(player.fitted_label(8)) == "…slot 10"
  expect player.prompt() is :choose(Choice { is_shortened: false, .. })
}

test "the last word is kept, even if it's too wide" {
  expect at_first_prompt(["use the flamethrower", "use the flamewall"], 5) == "…flamew (too wide)"
  expect at_first_prompt(["flamethrower", "flamewall"], 5) == "flamew (too wide)"
}

test "a width counts code points" {
  expect at_first_prompt(["иду на север", "иду на юг"], 8) == "иду на ю"
  expect at_first_prompt(["иду на север", "иду на юг"], 7) == "…на ю"
  expect shown(to_width("e\u{301} 👍🏽", 5)) == "e\u{301} 👍🏽"
  expect shown(to_width("e\u{301} 👍🏽", 4)) == "…👍🏽"
  expect shown(to_width("👍🏽", 2)) == "👍🏽"
}

test "spaces go with the words that are left out" {
  texts: List<Text> = ["go  to  base", "go  to  camp"]
  expect at_first_prompt(texts, 9) == "go  to  c"
  expect at_first_prompt(texts, each(8, 5)) == "…to  c"
  expect at_first_prompt(texts, 4) == "…c"
}

test "spaces at either end of a label aren't words" {
  expect shown(to_width(" go l", 4)) == "…l"
  expect shown(to_width(" left", 4)) == " left (too wide)"
  expect shown(to_width("go left  ", 6)) == "…left  "
  expect shown(to_width("go left  ", 5)) == "…left   (too wide)"
  expect shown(to_width("   ", 2)) == "    (too wide)"
  expect shown(to_width("", 1)) == ""
}

test "only an ordinary space divides words" {
  gap = each("\t", "\n", "\u{a0}", "\u{3000}", "-")
  expect shown(to_width("go{gap}l", 2)) == "go{gap}l (too wide)"
}

test "a width from outside can be tested" {
  for number in -300..300 {
    expect (phrasetree.Width.of(number) is not none) == (1 <= number <= 255)
  }
}
