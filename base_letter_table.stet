// Reads a text's base letters on a controller, with no heap.
//
// base_letters.stet defines them, but needs the heap to do it. Most characters only take a change
// of case. The exceptions are worked out when the program is built, and kept in a table.

must not panic

import unicode
import ./base_letters { char_of }

// Yields the base letters of a text. It has given `index` of those of the first character of
// `rest`.
pub type Reader { rest: Str, index: Size }

pub fn Reader.new(take text: Str) -> Reader {
  claim result.remaining() == base_letters_by_table(text)

  Reader { rest: text, index: 0 }
}

pub Reader is Iterator {
  fn next(edit self) -> Char? {
    claim if result is some(letter) {
      (old self).remaining() == [letter] + @remaining()
    } else {
      (old self).remaining() == []
    }

    claim terminates

    loop {
      invariant @remaining() == (old self).remaining()
      decreases @rest.size

      var after = @rest
      char = try after.next_char()
      if letter_of(char, @index) is some(letter) {
        @index += 1
        return letter
      }

      self = Reader.new(after)
    }
  }
}

// Returns one of a character's base letters, or none if it doesn't have that many.
pub fn letter_of(char: Char, index: Size) -> Char? {
  claim if result is not none { index < max_letters }
  claim never panics
  claim terminates

  if char is '가'..='힣' { return korean_letter(Int(char) - Int('가'), index) }
  if char > '\u{7f}' {
    first = exceptions.partition_point(row => row.char < char)
    if exceptions.get(first)?.char == char {
      row = try exceptions.get(first + index)
      return if row.char == char { row.letter } else { none }
    }
  }

  if index == 0 { usual_letter(char) } else { none }
}

fn usual_letter(char: Char) -> Char? {
  if not base_letters.is_base_letter(char) { return none }
  base_letters.twin_of(unicode.fold_char(unicode.upper_char(char)))
}

// Unicode numbers the syllables by their consonant, then by 21 vowels, and then by 28 endings, of
// which the first is none. They'd take four times the room of all the other exceptions.
fn korean_letter(syllable: Int, index: Size) -> Char? {
  require 0 <= syllable < 19 * 21 * 28

  match index {
    0 => Char(u32(0x1100 + syllable / (21 * 28)))
    1 => Char(u32(0x1161 + syllable / 28 % 21))
    2 if syllable % 28 > 0 => Char(u32(0x11a7 + syllable % 28))
    else => none
  }
}

// A character whose base letters aren't just its `usual_letter` has a row for each of them, or one
// row if it has none. The rows are sorted by character.
data Row { char: Char, letter: Char? }

const exceptions: List<Row> = find_exceptions()

// No character has more base letters than this, since a Korean syllable has up to three and an
// exception has a row for each. It's far too high, but only has to show that reading them ends.
const max_letters = max(3, exceptions.size)

// The parts of Unicode that have exceptions. Between them lie Chinese characters, Yi and Korean
// syllables, and private use. Searching those too would slow every build, and a test shows that
// these are enough.
table Block                 | first: u32 | end: u32 {
  alphabets_and_symbols     | 0x80       | 0x3400
  more_alphabets            | 0xa640     | 0xac00
  variant_forms_and_plane_1 | 0xf900     | 0x2_0000
  more_variants_of_chinese  | 0x2_f800   | 0x2_fa20
}

fn find_exceptions() -> List<Row> {
  var rows = List<Row>()
  for block in Block.all {
    for code in block.first..block.end {
      char = Char.of(u32(code)) else continue
      letters = base_letters.of_char(char)
      if letters.size <= 1 and letters.first() == usual_letter(char) { continue }
      if letters.is_empty() { rows.push(Row { char, letter: none }) }
      for letter in letters { rows.push(Row { char, letter }) }
    }
  }

  rows
}

// The base letters that are still to come.
pub spec fn Reader.remaining(self) -> [Char] {
  codes = utf8_chars(@rest)
  if codes.size == 0 { [] } else { of_code_from(codes[0], @index) + of_codes(codes[1..]) }
}

// All that a `Reader` yields for this text.
pub spec fn base_letters_by_table(text: [u8]) -> [Char] { of_codes(utf8_chars(text)) }

pub spec fn of_codes(codes: [Int]) -> [Char] { codes.flat_map(code => of_code_from(code, 0)) }

// One character's base letters, from the one at `index` on.
pub spec fn of_code_from(code: Int, index: Int) -> [Char] {
  decreases max_letters - index

  char = char_of(code) else return []
  if not 0 <= index < max_letters { return [] }
  letter = letter_of(char, index) else return []
  [letter] + of_code_from(code, index + 1)
}
