// Defines a text's base letters, which are those that a player can be sure to tell apart.
//
// A player would take "g" to cover "Good game", and can't see a soft hyphen, count spaces or tell
// one kind of apostrophe from another. So texts are compared without any of that.
//
// This file works base letters out by rule, which needs the heap. base_letter_table.stet gets the
// same ones without it, and a test checks the two against each other for every character.

import text_search
import unicode

pub fn of_text(text: Str) -> List<Char> {
  claim result == base_letters_by_rule(text)

  var letters = List<Char>()
  add(edit letters, text)
  letters
}

// Adds the text's base letters to the list.
pub fn add(edit letters: List<Char>, text: Str) {
  claim letters == old letters + base_letters_by_rule(text)

  for char in text.chars {
    invariant letters + base_letters_by_rule(_rest) == old letters + base_letters_by_rule(text)

    if char is 'a'..='z' | 'A'..='Z' | '0'..='9' {
      letters.push(char.lower_ascii())
    } else if char != ' ' {
      letters.append(of_char(char))
    }
  }
}

// There may be several, as in "ß". Going through upper case makes the Turkish "ı" match its "I".
pub fn of_char(char: Char) -> List<Char> {
  claim never panics
  claim terminates

  var letters = List<Char>()
  for part in unicode.fold_full(unicode.upper(unicode.nfkd("{char}"))).chars {
    // This drops the accents that Unicode doesn't split off, as in "ø" and "ł". It also makes "ae"
    // of "æ" and "e" of "ə", so a twin has to become its Latin letter first.
    for plain in text_search.fold("{twin_of(part)}").chars {
      if is_base_letter(plain) { letters.push(plain) }
    }
  }

  letters
}

// A Cyrillic or Greek letter counts as its twin, whose capital has the same shape as its own. Any
// other character stays as it is.
pub table twin_of(letter: Char) -> Char {
  'а' or 'α'        => 'a'
  'в' or 'β'        => 'b'
  'с'               => 'c'
  'е' or 'ε'        => 'e'
  'н' or 'һ' or 'η' => 'h'
  'і' or 'ӏ' or 'ι' => 'i'
  'ј'               => 'j'
  'к' or 'κ'        => 'k'
  'м' or 'μ'        => 'm'
  'ν'               => 'n'
  'о' or 'ο'        => 'o'
  'р' or 'ρ'        => 'p'
  'ѕ'               => 's'
  'т' or 'τ'        => 't'
  'х' or 'χ'        => 'x'
  'у' or 'ү' or 'υ' => 'y'
  'ζ'               => 'z'
  'ӕ'               => 'æ'
  'ә'               => 'ə'
  'γ'               => 'г'
  'π'               => 'п'
  'φ'               => 'ф'
  else              => letter
}

const blank_braille_cell: Char = '\u{2800}'

// Digits, emoji and most other symbols count. A skin tone is a modifier symbol, like a backtick.
pub fn is_base_letter(char: Char) -> Bool {
  match unicode.category(char) {
    :uppercase_letter | :lowercase_letter | :titlecase_letter | :modifier_letter => true
    :decimal_number | :letter_number | :other_number => true
    :currency_symbol | :private_use => true
    :math_symbol => char is not '~' | '\u{ff5e}'  // People type these for the wave dash, "〜".
    :other_symbol => char != blank_braille_cell
    :other_letter | :unassigned => not unicode.is_default_ignorable(char)
    else => false
  }
}

// What `of_text` returns. A character's base letters don't depend on its neighbors.
pub spec fn base_letters_by_rule(text: [u8]) -> [Char] {
  opaque

  utf8_chars(text).flat_map(code => of_code(code))
}

spec fn of_code(code: Int) -> List<Char> {
  char = char_of(code) else return []
  match char {
    'a'..='z' | 'A'..='Z' | '0'..='9' => [char.lower_ascii()]
    ' ' => []
    else => of_char(char)
  }
}

// Proofs see a text's characters as numbers. This is none for a surrogate, or one outside Unicode.
pub spec fn char_of(code: Int) -> Char? {
  if 0 <= code < 0xd800 or 0xe000 <= code <= 0x10_ffff { Char(u32(code)) } else { none }
}

pub proof fn texts_join(start: [u8], rest: [u8]) {
  require is_utf8(start)
  claim base_letters_by_rule(start + rest)
    == base_letters_by_rule(start) + base_letters_by_rule(rest)
}
