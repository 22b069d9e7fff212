import codec
import ./fit_model { random_texts, slowly_fitted }
import ./helpers { packed }
import ./phrasetree
import ./picker { Pick, Picker }

// Shows all three parts of a fitted label. Only the mark at its front is drawn.
fn shown(fitted: FittedLabel?) -> Text {
  label = fitted else return "no label"
  front = if label.has_words_left_out { "…" } else { "" }
  "{front}{label.text}" + if label.is_too_wide { " (too wide)" } else { "" }
}

fn at_first_prompt(texts: [Text], width: Width) -> Text {
  bytes = packed(texts)
  shown(Picker.new(Tree.open(bytes)).fitted_label(width))
}

// Fits the label that divides the last phrase from all the others.
fn before_last(texts: [Text], width: Width) -> Text {
  bytes = packed(texts, counts: List.filled(texts.size - 1, u32(0)) + [1])
  shown(Picker.new(Tree.open(bytes)).fitted_label(width))
}

// Gives the first prompt's label, and then that label at a width of 2.
fn labels_in(hex: Str) -> (Text, Text) {
  bytes = codec.from_hex(hex) else panic("that isn't hex")
  player = Picker.new(Tree.open(bytes))
  :choose(choice) = player.prompt() else panic("there's no choice")
  (choice.label, shown(player.fitted_label(2)))
}

fn sightings() -> List<u8> {
  packed([
    "enemy spotted at the north bridge",
    "enemy spotted at the north gate",
    "enemy spotted at the west bridge",
    "enemy spotted at the west gate",
  ])
}

// Leaving out words.

test "a label that fits is given as it is" {
  bytes = sightings()
  expect Picker.new(Tree.open(bytes)).fitted_label(each(22, 255))
    == FittedLabel { text: "enemy spotted at the w", has_words_left_out: false, is_too_wide: false }
}

test "as few words are left out as will make it fit, and the prompt keeps its own label" {
  bytes = sightings()
  player = Picker.new(Tree.open(bytes))
  expect shown(player.fitted_label(each(21, 16))) == "…spotted at the w"
  expect shown(player.fitted_label(15)) == "…at the w"
  expect player.prompt() is :choose(Choice { label: "enemy spotted at the w", .. })
}

test "a whole phrase can lose words, and still isn't shortened at its end" {
  bytes = packed(["select weapon slot 9", "select weapon slot 10"])
  player = Picker.new(Tree.open(bytes))
  expect shown(player.fitted_label(8)) == "…slot 10"
  expect player.prompt() is :choose(Choice { is_shortened: false, .. })
}

test "the last word is kept, even if it's too wide" {
  expect at_first_prompt(["use the flamethrower", "use the flamewall"], 5) == "…flamew (too wide)"
  expect at_first_prompt(["flamethrower", "flamewall"], 5) == "flamew (too wide)"
}

test "a width counts code points" {
  expect at_first_prompt(["иду на север", "иду на юг"], 8) == "иду на ю"
  expect at_first_prompt(["иду на север", "иду на юг"], 7) == "…на ю"
  expect shown(to_width("e\u{301} 👍🏽", 5)) == "e\u{301} 👍🏽"
  expect shown(to_width("e\u{301} 👍🏽", 4)) == "…👍🏽"
  expect shown(to_width("👍🏽", 2)) == "👍🏽"
}

test "a width from outside can be tested" {
  for number in -300..300 {
    expect (phrasetree.Width.of(number) is not none) == (1 <= number <= 255)
  }
}

test "only an ordinary space divides words" {
  gap = each("\t", "\n", "\u{a0}", "\u{3000}", "-")
  expect shown(to_width("go{gap}l", 2)) == "go{gap}l (too wide)"
}

test "spaces go with the words that are left out" {
  texts: List<Text> = ["go  to  base", "go  to  camp"]
  expect at_first_prompt(texts, 9) == "go  to  c"
  expect at_first_prompt(texts, each(8, 5)) == "…to  c"
  expect at_first_prompt(texts, 4) == "…c"
}

test "spaces at either end of a label aren't words" {
  expect shown(to_width(" go l", 4)) == "…l"
  expect shown(to_width(" left", 4)) == " left (too wide)"
  expect shown(to_width("go left  ", 6)) == "…left  "
  expect shown(to_width("go left  ", 5)) == "…left   (too wide)"
  expect shown(to_width("   ", 2)) == "    (too wide)"
  expect shown(to_width("", 1)) == ""
}

test "a number that's written with spaces is several words, so it can be cut" {
  texts: List<Text> = ["give 5 000 gold to Ann", "give 5 000 gold to Bob"]
  expect at_first_prompt(texts, 15) == "…5 000 gold to B"
  expect at_first_prompt(texts, 14) == "…000 gold to B"
}

// Fitting as the picker moves.

test "the fitted label follows the picker, forward and back" {
  bytes = sightings()
  var player = Picker.new(Tree.open(bytes))
  expect player.press(:earlier) == :moved
  expect shown(player.fitted_label(16)) == "…at the north g"
  expect shown(player.fitted_label(1)) == "…g"
  expect player.press(:back) == :moved
  expect shown(player.fitted_label(16)) == "…spotted at the w"
}

test "a confirmation has no label to fit, and sends the whole phrase" {
  bytes = sightings()
  var player = Picker.new(Tree.open(bytes))
  for _ in 0..2 { expect player.press(:later) == :moved }
  expect player.fitted_label(each(1, 16, 255)) is none
  expect player.press(:confirm)
    == :send(Pick { position: 3, text: "enemy spotted at the west gate" })
}

// Labels that stay whole because of `hides_a_difference`.

test "a label stays whole if a phrase on the earlier side doesn't start with its first words" {
  texts: List<Text> = [
    "ally spotted at the west gate",
    "enemy spotted at the north bridge",
    "enemy spotted at the north gate",
    "enemy spotted at the south gate",
  ]
  expect at_first_prompt(texts, 16) == "enemy spotted at the north g (too wide)"

  no_shared_start: List<Text> = [
    "🔥north gate is burning",
    "reinforcements north bridge",
    "reinforcements north gate",
    "retreat",
  ]
  expect at_first_prompt(no_shared_start, 16) == "reinforcements north g (too wide)"
}

test "a label stays whole if a phrase on the later side doesn't start with its first words" {
  bytes = packed([
    "defend the north bridge",
    "defend the north camp",
    "defend the north gate",
    "scout the east gate",
  ])
  var player = Picker.new(Tree.open(bytes))
  expect shown(player.fitted_label(16)) == "defend the north g (too wide)"
  expect player.press(:earlier) == :moved
  expect shown(player.fitted_label(16)) == "…the north c"
}

test "a label stays whole if it can't fit by losing just the words that all phrases start with" {
  texts: List<Text> = [
    "go to the north bridge",
    "go to the north camp",
    "go to the north wall",
    "go up the east hill",
  ]
  expect at_first_prompt(texts, 14) == "…to the north w"
  expect at_first_prompt(texts, 13) == "go to the north w (too wide)"
}

test "every phrase in play has to start with exactly the text that would go, spaces and all" {
  expect at_first_prompt(["go north a", "go north b", "go north c", "gold"], 7)
    == "go north c (too wide)"
  expect at_first_prompt(["go to base", "Go to camp"], 4) == "Go to c (too wide)"
  expect at_first_prompt(["go to base", "go  to camp"], 4) == "go  to c (too wide)"
  expect at_first_prompt(["go", "go left"], 1) == "go l (too wide)"
}

// Labels that stay whole because of `points_to_earlier_side`.

test "a label stays whole if what's left would point to the earlier side" {
  texts: List<Text> = [
    "enemy and ally at the north gate",
    "enemy at the north bridge",
    "enemy at the north gate",
  ]
  expect before_last(texts, 16) == "enemy at the north g (too wide)"
  expect before_last(texts, 20) == "enemy at the north g"
  expect before_last(texts[1..], 16) == "…at the north g"
  expect before_last(["north and east gate", "north bridge", "north gate"], 1)
    == "north g (too wide)"
}

test "a label stays whole if an earlier phrase only looks as if it has what's left" {
  other = each(
    "ally: North Gate",
    "ally n\u{f3}rth  gate",
    "ally\u{a0}north-gate",
    "ally \"north gate\"",
    "ally n\u{43e}rth \u{ff47}ate",
  )
  expect before_last(["enemy {other}", "enemy north bridge", "enemy north gate"], 7)
    == "enemy north g (too wide)"
}

test "what's left of a label is found whichever mark a phrase has between its words" {
  marks = ["", " ", "-", "\u{30fb}", "~", "\u{301c}", "\u{ff5e}"]
  (theirs, own) = (each(marks), each(marks))
  texts: List<Text> = ["go far north{theirs}gate", "go north{own}bridge", "go north{own}gate"]
  expect before_last(texts, 7) == "go north{own}g (too wide)"
}

test "an emoji or a symbol doesn't hide the start of a word" {
  others: List<Text> = ["attack north bridge", "attack north gate", "attack south"]
  first: Text = each("attack 🔥north gate", "attack <north gate>", "attack go->north gate")
  expect at_first_prompt([first] + others, 8) == "attack north g (too wide)"
  expect at_first_prompt(["attack 🔥east gate"] + others, 8) == "…north g"
}

test "an emoji at the start of a phrase doesn't hide the word after it, though letters do" {
  expect at_first_prompt(["🔥north gate north bridge", "🔥north gate north gate"], 7)
    == "🔥north gate north g (too wide)"
  expect at_first_prompt(["truenorth gate north bridge", "truenorth gate north gate"], 7)
    == "…north g"
}

test "a label stays whole if only punctuation would be left" {
  expect before_last(["ready now", "ready ?"], 1) == "ready ? (too wide)"
}

test "the end of a whole phrase is only mistaken for the end of another" {
  expect before_last(["go left now", "go left"], 4) == "…left"
  expect before_last(["go Left and Left!", "go left now", "go left"], 4) == "go left (too wide)"
  expect before_last(["go left", "go left"], 4) == "go left (too wide)"
}

test "a label loses words if earlier phrases have only a part of what's left" {
  other = each("attack", "ally north bridge", "ally north", "ally truenorth gate", "gate")
  expect before_last(["enemy {other}", "enemy north bridge", "enemy north gate"], 7) == "…north g"
}

test "a label loses words if what's left is only on the later side, or out of play" {
  expect at_first_prompt(["a north bridge", "a north gate", "a far north gate"], 7) == "…north g"

  bytes = packed(["a north bridge", "a north gate", "b north bridge", "b north gate"])
  var player = Picker.new(Tree.open(bytes))
  expect player.press(each(:earlier, :later)) == :moved
  expect shown(player.fitted_label(7)) == "…north g"
}

// Trees that were packed elsewhere.

test "a tree's stored labels are shown and fitted, even if `build` would give others" {
  // "say Yes" and "say Үйге", with a label that stops at a twin.
  expect labels_in("505401020005030107d37361792059657373617920d2aed0b9d0b3d0b541eafdfa")
    == ("say \u{4ae}", "say \u{4ae} (too wide)")

  // "say hi all" and "say hi~ team", with a label that stops at a tilde.
  expect labels_in("50540102000503010af673617920686920616c6c7361792068697e207465616d3a07cfa3")
    == ("say hi~", "say hi~ (too wide)")

  // "go to base" and "Go to camp", which differ in the case of the words that would go.
  expect labels_in("50540102000503010af4676f20746f2062617365476f20746f2063616d70a14e4488")
    == ("Go to c", "Go to c (too wide)")
}

test "a plain list packs to known bytes, whose label can be fitted" {
  hex = "50540102000503010af4676f20746f2062617365676f20746f2063616d70714d19c7"
  expect codec.hex(packed(["go to base", "go to camp"])) == hex
  expect labels_in(hex) == ("go to c", "…c")
}

// All the rules together.

test "every choice is fitted as a slow model does it, at every width" (seed: u16) {
  texts = random_texts(seed)
  bytes = packed(texts)
  var player = Picker.new(Tree.open(bytes)), seen = Set<Size>()
  for position in 0..texts.size {
    while player.prompt() is :choose(choice) {
      if seen.add(choice.split) {
        for width in 1..=choice.label.char_count() + 1 {
          expect player.fitted_label(width) == slowly_fitted(choice, texts, width)
        }
      }

      _ = player.press(if position < choice.split { :earlier } else { :later })
    }

    expect player.press(:confirm) == :send(Pick { position, text: texts[position] })
  }
}
