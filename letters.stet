// Compares texts by their base letters, on a controller.
//
// labels.stet defines them, but needs the heap to do it. So the characters that take more than a
// change of case are worked out when the program is built, and kept in a table.

must not panic

import unicode
import ./labels

// Whether a player could take the phrase to have these words in it, or at its end if `is_end`.
// Words with no letters set nothing apart, so any phrase could.
pub fn seems_to_have(phrase: Str, words: Str, is_end: Bool) -> Bool {
  claim never allocates

  var wanted = Letters.new(words)
  if wanted.next() is none { return true }

  var rest = phrase, is_in_word = false
  loop {
    here = rest
    char = rest.next_char() else return false
    is_letter = letter_of(char, 0) is not none
    if is_letter and not is_in_word and seems_to_start_with(here, words, is_end) { return true }
    is_in_word = is_letter
  }
}

fn seems_to_start_with(text: Str, words: Str, is_end: Bool) -> Bool {
  var found = Letters.new(text), wanted = Letters.new(words)
  while wanted.next() is some(letter) {
    if found.next() != letter { return false }
  }

  not is_end or found.next() is none
}

// Yields the base letters of a text.
type Letters { rest: Str, index: Size }

fn Letters.new(take text: Str) -> Letters { Letters { rest: text, index: 0 } }

Letters is Iterator {
  fn next(edit self) -> Char? {
    claim never allocates

    loop {
      var after = @rest
      char = try after.next_char()
      if letter_of(char, @index) is some(letter) {
        @index += 1
        return letter
      }

      self = Letters.new(after)
    }
  }
}

// Returns one of a character's base letters, or none if it doesn't have that many.
fn letter_of(char: Char, index: Size) -> Char? {
  if char is '가'..='힣' { return korean_letter(Int(char) - Int('가'), index) }
  if char > '\u{7f}' {
    first = exceptions.partition_point(row => row.char < char)
    if exceptions.get(first)?.char == char {
      row = try exceptions.get(first + index)
      return if row.char == char { row.letter } else { none }
    }
  }

  if index == 0 { usual_letter(char) } else { none }
}

fn usual_letter(char: Char) -> Char? {
  if not labels.counts_as_letter(char) { return none }
  labels.look_alike(unicode.fold_char(unicode.upper_char(char)))
}

// Unicode numbers the syllables by their consonant, then by 21 vowels, and then by 28 endings, of
// which the first is none. They'd take four times the room of all the other exceptions.
fn korean_letter(syllable: Int, index: Size) -> Char? {
  require 0 <= syllable < 19 * 21 * 28

  match index {
    0 => Char(u32(0x1100 + syllable / (21 * 28)))
    1 => Char(u32(0x1161 + syllable / 28 % 21))
    2 if syllable % 28 > 0 => Char(u32(0x11a7 + syllable % 28))
    else => none
  }
}

// A character has a row for each of its letters, or one row if it has none.
data Row { char: Char, letter: Char? }

const exceptions: List<Row> = find_exceptions()

fn find_exceptions() -> List<Row> {
  // Looking through all of Unicode would slow every build. A test shows that these are enough.
  blocks = [(0x80, 0x3400), (0xa640, 0xac00), (0xf900, 0x2_0000), (0x2_f800, 0x2_fa20)]
  var rows = List<Row>()
  for (from, to) in blocks {
    for code in from..to {
      char = Char.of(u32(code)) else continue
      letters = labels.letters_of(char)
      if letters.size <= 1 and letters.first() == usual_letter(char) { continue }
      if letters.is_empty() { rows.push(Row { char, letter: none }) }
      for letter in letters { rows.push(Row { char, letter }) }
    }
  }

  rows
}
