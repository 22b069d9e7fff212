// Compares texts by their base letters, on a controller.
//
// base_letters.stet defines them, but needs the heap to do it. So the characters that take more
// than a change of case are worked out when the program is built, and kept in a table.

must not panic

import unicode
import ./base_letters { char_of }

// Whether a player could take the phrase to have these words in it, or at its end if `is_end`.
// Words with no letters set nothing apart, so any phrase could.
pub fn seems_to_have(phrase: Str, words: Str, is_end: Bool) -> Bool {
  claim result == could_have(phrase, words, is_end)
  claim never allocates
  claim terminates

  var wanted = Letters.new(words)
  if wanted.next() is none { return true }

  var rest = phrase, is_in_word = false
  loop {
    invariant has_letters(utf8_chars(rest), spelling(words), is_end, is_in_word)
      == has_letters(utf8_chars(phrase), spelling(words), is_end, false)
    decreases rest.size

    here = rest
    char = rest.next_char() else return false
    is_letter = letter_of(char, 0) is not none
    is_own_word = is_letter and is_symbol(char, rest)
    starts_word = is_own_word or (is_letter and not is_in_word)
    if starts_word and seems_to_start_with(here, words, is_end) { return true }
    is_in_word = is_letter and not is_own_word
  }
}

// Whether a character is an emoji or a symbol, given the text that comes after it.
fn is_symbol(char: Char, after: Str) -> Bool {
  claim result == starts_with_symbol([Int(char)] + utf8_chars(after))

  if not char.is_digit() { return is_always_symbol(char) }
  var rest = after
  rest.next_char() is some('\u{fe0f}' | '\u{20e3}')  // These make a keycap of the digit.
}

// Marks such as "①" count too, and so do a font's own icons, and emoji that are newer than Stet.
fn is_always_symbol(char: Char) -> Bool {
  match unicode.category(char) {
    :math_symbol | :currency_symbol | :modifier_symbol | :other_symbol => true
    :other_number | :private_use | :unassigned => true
    else => char == 'ℹ'  // It's the one emoji that Unicode calls a letter.
  }
}

fn seems_to_start_with(text: Str, words: Str, is_end: Bool) -> Bool {
  claim result == starts_as(spelling(text), spelling(words), is_end)

  var found = Letters.new(text), wanted = Letters.new(words)
  while wanted.next() is some(letter) {
    invariant starts_as(found.remaining(), wanted.remaining(), is_end)
      == starts_as(spelling(text), spelling(words), is_end)
    decreases wanted.remaining().size

    if found.next() != letter { return false }
  }

  not is_end or found.next() is none
}

// Yields the base letters of a text.
type Letters { rest: Str, index: Size }

fn Letters.new(take text: Str) -> Letters {
  claim result.remaining() == spelling(text)

  Letters { rest: text, index: 0 }
}

Letters is Iterator {
  fn next(edit self) -> Char? {
    claim if result is some(letter) {
      (old self).remaining() == [letter] + @remaining()
    } else {
      (old self).remaining() == []
    }

    claim terminates

    loop {
      invariant @remaining() == (old self).remaining()
      decreases @rest.size

      var after = @rest
      char = try after.next_char()
      if letter_of(char, @index) is some(letter) {
        @index += 1
        return letter
      }

      self = Letters.new(after)
    }
  }
}

// Returns one of a character's base letters, or none if it doesn't have that many.
fn letter_of(char: Char, index: Size) -> Char? {
  claim if result is not none { index < max(3, exceptions.size) }
  claim never panics
  claim terminates

  if char is '가'..='힣' { return korean_letter(Int(char) - Int('가'), index) }
  if char > '\u{7f}' {
    first = exceptions.partition_point(row => row.char < char)
    if exceptions.get(first)?.char == char {
      row = try exceptions.get(first + index)
      return if row.char == char { row.letter } else { none }
    }
  }

  if index == 0 { usual_letter(char) } else { none }
}

fn usual_letter(char: Char) -> Char? {
  if not base_letters.is_base_letter(char) { return none }
  base_letters.twin_of(unicode.fold_char(unicode.upper_char(char)))
}

// Unicode numbers the syllables by their consonant, then by 21 vowels, and then by 28 endings, of
// which the first is none. They'd take four times the room of all the other exceptions.
fn korean_letter(syllable: Int, index: Size) -> Char? {
  require 0 <= syllable < 19 * 21 * 28

  match index {
    0 => Char(u32(0x1100 + syllable / (21 * 28)))
    1 => Char(u32(0x1161 + syllable / 28 % 21))
    2 if syllable % 28 > 0 => Char(u32(0x11a7 + syllable % 28))
    else => none
  }
}

// A character has a row for each of its letters, or one row if it has none.
data Row { char: Char, letter: Char? }

const exceptions: List<Row> = find_exceptions()

fn find_exceptions() -> List<Row> {
  // Looking through all of Unicode would slow every build. A test shows that these are enough.
  blocks = [(0x80, 0x3400), (0xa640, 0xac00), (0xf900, 0x2_0000), (0x2_f800, 0x2_fa20)]
  var rows = List<Row>()
  for (from, to) in blocks {
    for code in from..to {
      char = Char.of(u32(code)) else continue
      letters = base_letters.of_char(char)
      if letters.size <= 1 and letters.first() == usual_letter(char) { continue }
      if letters.is_empty() { rows.push(Row { char, letter: none }) }
      for letter in letters { rows.push(Row { char, letter }) }
    }
  }

  rows
}

// What `seems_to_have` returns.
pub spec fn could_have(phrase: [u8], words: [u8], is_end: Bool) -> Bool {
  spelling(words) == [] or has_letters(utf8_chars(phrase), spelling(words), is_end, false)
}

// The letters that are still to come.
spec fn Letters.remaining(self) -> [Char] {
  codes = utf8_chars(@rest)
  if codes.size == 0 { [] } else { letters_from(codes[0], @index) + spelled(codes[1..]) }
}

spec fn letters_from(code: Int, index: Int) -> [Char] {
  decreases max(3, exceptions.size) - index

  char = char_of(code) else return []
  if not (0 <= index < max(3, exceptions.size)) { return [] }
  letter = letter_of(char, index) else return []
  [letter] + letters_from(code, index + 1)
}

spec fn spelled(codes: [Int]) -> [Char] { codes.flat_map(code => letters_from(code, 0)) }

spec fn spelling(text: [u8]) -> [Char] { spelled(utf8_chars(text)) }

spec fn starts_as(found: [Char], wanted: [Char], is_end: Bool) -> Bool {
  if is_end { wanted == found } else { wanted.is_prefix_of(found) }
}

// Whether these code points have the wanted letters from the start of a word.
spec fn has_letters(codes: [Int], wanted: [Char], is_end: Bool, is_in_word: Bool) -> Bool {
  decreases codes.size

  codes.size > 0
    and (((not is_in_word or starts_with_symbol(codes))
        and starts_as(spelled(codes), wanted, is_end))
      or has_letters(codes[1..], wanted, is_end, starts_with_word_letter(codes)))
}

spec fn starts_with_symbol(codes: [Int]) -> Bool {
  code = codes.first() else return false
  char = char_of(code) else return false
  if '0' <= code <= '9' { return codes.get(1) is some(0xfe0f | 0x20e3) }
  is_always_symbol(char)
}

// Whether a letter that came next would be in the same word as the first of these code points.
spec fn starts_with_word_letter(codes: [Int]) -> Bool {
  codes.size > 0 and letters_from(codes[0], 0) != [] and not starts_with_symbol(codes)
}

// Whatever the other characters' letters are, a phrase that really has the words seems to.
pub proof fn true_words_are_seen(phrase: Str, at: Int, words: Str, is_end: Bool) {
  require 0 <= at <= phrase.size and (at == 0 or phrase[at - 1] == ' ')
  require if is_end { phrase.bytes[at..] == words } else { phrase.bytes[at..].starts_with(words) }
  claim could_have(phrase, words, is_end)

  utf8_chars_join(words, phrase.bytes[at + words.size..])
  if at > 0 and spelling(words) != [] {
    utf8_chars_cut(phrase, at - 1)
    found_after_space(
      utf8_chars(phrase.bytes[..at - 1]),
      utf8_chars(phrase.bytes[at..]),
      spelling(words),
      is_end,
      false,
    )
  }
}

// A word starts after a space, whatever comes before that.
proof fn found_after_space(
  front: [Int],
  back: [Int],
  wanted: [Char],
  is_end: Bool,
  is_in_word: Bool,
) {
  require has_letters(back, wanted, is_end, false)
  claim has_letters(front + [' '] + back, wanted, is_end, is_in_word)
  decreases front.size

  if front.size > 0 {
    found_after_space(
      front[1..],
      back,
      wanted,
      is_end,
      starts_with_word_letter(front + [' '] + back),
    )
  }
}
