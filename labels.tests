import random
import ./helpers { chars_with }

// The label that divides the last of the texts from all the others.
fn last_label(texts: [Str]) -> Text {
  split = texts.size - 1
  sizes = label_sizes(texts, [Fork { first: 0, split, end: texts.size }])
  texts[split][..sizes[split]]
}

// Each group's letters are from different alphabets: Latin, Cyrillic or Greek.
const twins = "AАΑ BВΒ CС EЕΕ HНΗҺ IІΙӀ JЈ KКΚ MМΜ NΝ OОΟ PРΡ SЅ TТΤ XХΧ YУΥҮ ZΖ ÆӔ ƏӘ ГΓ ПΠ ФΦ"

// Both cases of each letter, with and without an accent.
fn forms_of(group: Str) -> List<Text> {
  var forms = List<Text>()
  for char in "{group}{unicode.lower_simple(group)}".chars {
    forms.extend(["{char}", unicode.nfc("{char}\u{308}")])
  }

  forms
}

// A piece of a generated phrase, as it's typed and as a player sees it.
table Piece   | typed: Str | seen: Str {
  plain       | "s"        | "s"
  capital     | "S"        | "s"
  sharp       | "ß"        | "ss"
  accented    | "é"        | "e"
  combined    | "E\u{301}" | "e"
  cyrillic    | "\u{415}"  | "e"
  greek       | "\u{395}"  | "e"
  schwa       | "ə"        | "e"
  schwa_twin  | "\u{4d8}"  | "e"
  ash         | "Æ"        | "ae"
  ash_twin    | "\u{4d5}"  | "ae"
  space       | " "        | " "
  no_break    | "\u{a0}"   | " "
  soft_hyphen | "\u{ad}"   | ""
  apostrophe  | "'"        | "'"
  curly       | "\u{2019}" | "'"
  letter_like | "\u{2bc}"  | "'"
  acute       | "\u{b4}"   | "'"
  backtick    | "`"        | "'"
  wave_dash   | "\u{301c}" | "~"
  wide_tilde  | "\u{ff5e}" | "~"
  tilde       | "~"        | "~"
  thumb       | "👍"       | "+"
  toned_thumb | "👍🏽"       | "+"
}

fn as_typed(pieces: [Piece]) -> Text { pieces.map(piece => piece.typed).join("") }

fn as_seen(pieces: [Piece]) -> Text { pieces.map(piece => piece.seen).join("") }

fn as_base_letters(pieces: [Piece]) -> Text {
  as_seen(pieces).replace(" ", "").replace("'", "").replace("~", "")
}

// Nobody can count spaces on a screen, or see one at either end of a text.
fn as_read(pieces: [Piece]) -> Text { as_seen(pieces).words().list().join(" ") }

fn random_phrases(seed: u16) -> List<List<Piece>> {
  var rng = random.new(seed), phrases = List<List<Piece>>()
  for _ in 0..2 + rng.below(100) {
    phrases.push(List.filled_by(rng.below(10), _ => Piece.all[rng.below(Piece.all.size)]))
  }

  phrases
}

// How long a label is.

test "a label is as short as the earlier side allows" {
  expect last_label(["attack", "reload"]) == "r"
  expect last_label(["regroup", "reload"]) == "rel"
}

test "in an unsorted list, a label differs from every earlier phrase, and not just the nearest" {
  expect last_label(["relax", "attack", "reload"]) == "relo"
}

test "a phrase that can't be set apart is shown whole" {
  expect last_label(["go left", "go"]) == "go"
  expect last_label(["yes", "yes"]) == "yes"
  expect last_label(["yes", ""]) == ""
}

test "a label doesn't stop at a space" { expect last_label(["go", "go left"]) == "go l" }

test "a character is never cut in two" {
  expect last_label(["a", "e\u{301}cole"]) == "e\u{301}"
  expect last_label(["a", "👍🏽 nice"]) == "👍🏽"
  expect last_label(["ありがとう", "あぶない"]) == "あぶ"
}

test "a label doesn't cut a number short, or off from its unit" {
  expect last_label(["slot 8", "slot 9", "slot 10"]) == "slot 10"
  expect last_label(["buy 900 arrows", "buy 1,000 arrows"]) == "buy 1,000 a"
  expect last_label(["wait 30 seconds", "wait 2 minutes"]) == "wait 2 m"
}

test "a Roman numeral isn't a number, so a label may stop inside it" {
  expect last_label(["go to act VIII", "go to act IX"]) == "go to act I"
}

// Case, accents and other forms of a letter.

test "case and accents aren't enough to set a label apart" {
  expect last_label(["Good game", "good luck"]) == "good l"
  expect last_label(["eau", "école"]) == "éc"
  expect last_label(["e\u{301}cole", "écrire"]) == "écr"
}

test "case doesn't set a label apart, even where it changes the letters or their number" {
  expect last_label(["Straße eins", "STRASSE ZWEI"]) == "STRASSE Z"
  expect last_label(["STRASSE EINS", "Straße zwei"]) == "Straße z"
  expect last_label(["kırk", "KIRMIZI"]) == "KIRM"
}

test "a ligature, a wide letter or a skin tone doesn't set a label apart" {
  expect last_label(["\u{fb01}re", "flank"]) == "fl"
  expect last_label(["ＧＯ", "good"]) == "goo"
  expect last_label(["👍 okay", "👍🏽 nice"]) == "👍🏽 n"
}

test "a Hindi vowel sign is an accent, and not a letter" {
  expect last_label(["कम", "किला"]) == "किला"
}

test "a Korean vowel is a letter, and not an accent" {
  expect last_label(["안녕", "오른쪽"]) == "오"
}

test "any two letters of one alphabet set a label apart" {
  alphabet = each(
    "abcdefghijklmnopqrstuvwxyz",
    "абвгдежзиклмнопрстуфхцчшщъыьэюя",
    "αβγδεζηθικλμνξοπρστυφχψω",
  ).char_list()
  for at, second in alphabet {
    for first in alphabet[..at] { expect last_label(["{first}rm", "{second}dd"]) == "{second}" }
  }
}

// Spaces, punctuation and invisible characters.

test "a stray space doesn't set a label apart" {
  expect last_label(["regroup", " reload"]) == " rel"
  expect last_label([" regroup", "reload"]) == "rel"
  expect last_label(["go left", "go  low"]) == "go  lo"
  expect last_label(["go  left", "go low"]) == "go lo"
}

test "a kind of space doesn't set a label apart" {
  space = each("\u{a0}", "\u{202f}", "\u{3000}", "\u{2800}", "\t")
  expect last_label(["go left", "go{space}low"]) == "go{space}lo"
  expect last_label(["go{space}left", "go low"]) == "go lo"
}

test "what a player can't see doesn't set a label apart" {
  // These are a soft hyphen, a zero-width space, a direction mark, a byte order mark and a bell.
  hidden = each("\u{ad}", "\u{200b}", "\u{200e}", "\u{feff}", "\u{7}")
  expect last_label(["regroup", "re{hidden}load"]) == "re{hidden}l"
  expect last_label(["re{hidden}lax", "reload"]) == "relo"
  expect last_label(["attack", "{hidden}reload"]) == "{hidden}r"
}

test "a kind of apostrophe, quotation mark or dash doesn't set a label apart" {
  expect last_label(["I'm hit", "I\u{2019}m out"]) == "I\u{2019}m o"
  expect last_label(["say \"no\"", "say \u{201c}nice\u{201d}"]) == "say \u{201c}ni"
  expect last_label(["re-arm", "re\u{2011}load"]) == "re\u{2011}l"
}

test "a kind of wave dash doesn't set a label apart" {
  expect last_label(["よろしく\u{301c}おつかれ", "よろしく\u{ff5e}おねがい"])
    == "よろしく\u{ff5e}おね"
  expect last_label(["よろしく\u{ff5e}おつかれ", "よろしく\u{301c}おねがい"])
    == "よろしく\u{301c}おね"
  expect last_label(["thanks all", "thanks~ team"]) == "thanks~ t"
}

test "no space or punctuation mark in Unicode is enough to set a label apart" {
  for mark in chars_with(each("Z", "P", "Sk")) {
    expect last_label(["regroup", "re{mark}load"]) == "re{mark}l"
    expect last_label(["re{mark}lax", "reload"]) == "relo"
  }
}

// Twins from other alphabets.

test "a stroke through a letter, or its twin in another alphabet, doesn't set a label apart" {
  expect last_label(["ost", "øl her"]) == "øl"
  expect last_label(["lato", "łuk"]) == "łu"
  expect last_label(["Cover me", "Стой"]) == "Ст"
}

test "a twin among the Cyrillic letters that Russian lacks doesn't set a label apart" {
  expect last_label(["Yes", "\u{4ae}йге қайт"]) == "\u{4ae}й"
  expect last_label(["хIан", "х\u{4c0}ун"]) == "х\u{4c0}у"
  expect last_label(["хæдзар", "х\u{4d5}рзбон"]) == "х\u{4d5}р"
  expect last_label(["heal", "\u{4bb}ава"]) == "\u{4bb}а"
  expect last_label(["Əla", "\u{4d8}рине"]) == "\u{4d8}р"
}

test "the raised form of a twin doesn't set a label apart" {
  expect last_label(["Əla", "\u{1e04b}рине"]) == "\u{1e04b}р"
}

test "letters of the same shape don't set a label apart, in either case or with an accent" {
  forms = forms_of(each(twins.words().list()))
  for first in forms {
    for second in forms {
      expect last_label(["{first}rm", "{second}dd"]) == "{second}d"
    }
  }
}

test "a twin gets the label that its letter would, after any phrase of the alphabet" {
  group = each(twins.words().list()).char_list()
  for other in "abcdefghijklmnopqrstuvwxyzæəгпф".chars {
    earlier = "{other}em"
    size = last_label([earlier, "{group[0]}mdd"]).char_count()
    for twin in group[1..] {
      expect (twin, earlier, last_label([earlier, "{twin}mdd"]).char_count())
        == (twin, earlier, size)
    }
  }
}

test "look-alikes that aren't twins set a label apart" {
  expect last_label(["\u{2764} you", "\u{2665} that"]) == "\u{2665}"
}

// Generated phrases.

test "a label is the shortest start that no earlier phrase is seen to have" (seed: u16) {
  phrases = random_phrases(seed)
  (earlier, later) = (phrases[..phrases.size - 1], phrases[phrases.size - 1])
  var size = later.size
  for shorter in reverse 0..later.size {
    start = as_base_letters(later[..shorter])
    if not earlier.any(phrase => as_base_letters(phrase).starts_with(start)) { size = shorter }
  }

  texts = phrases.map(phrase => as_typed(phrase))
  expect last_label(texts.map(text => text[..])) == as_typed(later[..size])
}

test "no earlier phrase reads as if it starts with a shortened label" (seed: u16) {
  phrases = random_phrases(seed)
  (earlier, later) = (phrases[..phrases.size - 1], phrases[phrases.size - 1])
  texts = phrases.map(phrase => as_typed(phrase))
  label = last_label(texts.map(text => text[..]))
  for size in 0..later.size {
    if as_typed(later[..size]) == label {
      for phrase in earlier {
        expect not as_read(phrase).starts_with(as_read(later[..size]))
      }
    }
  }
}
