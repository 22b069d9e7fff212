// Looks for some words in a phrase, by their base letters, with no heap.

must not panic

part proofs/words

import unicode
import ./base_letter_table { Reader, base_letters_by_table }
import ./base_letters { char_of }

// Whether a player could take the phrase to have these words in it, or at its end if `is_end`.
// Words with no base letters set nothing apart, so any phrase could.
pub fn seems_to_have(phrase: Str, words: Str, is_end: Bool) -> Bool {
  claim result == could_have(phrase, words, is_end)
  claim never allocates
  claim terminates

  var wanted = Reader.new(words)
  if wanted.next() is none { return true }

  var rest = phrase, previous = Kind.gap
  loop {
    invariant has_from_word_start(
      utf8_chars(rest),
      base_letters_by_table(words),
      is_end,
      previous is :letter,
    ) == could_have(phrase, words, is_end)
    decreases rest.size

    here = rest
    char = rest.next_char() else return false
    kind = kind_of(char, after: rest)
    if starts_word(previous, kind) and starts_with_letters_of(here, words, is_end) { return true }
    previous = kind
  }
}

// A word is a run of letters, or one symbol. A digit counts as a letter, and an emoji as a symbol.
// A gap is any character with no base letters, such as a space or a punctuation mark.
type Kind = letter | symbol | gap

fn kind_of(char: Char, after: Str) -> Kind {
  if base_letter_table.letter_of(char, 0) is none { return :gap }
  if is_symbol(char, after) { :symbol } else { :letter }
}

table starts_word(previous: Kind, kind: Kind) -> Bool {
  _               | :symbol => true
  :gap or :symbol | :letter => true
  :letter         | :letter => false
  _               | :gap    => false
}

// Whether a character is an emoji or a symbol, given the text that comes after it.
fn is_symbol(char: Char, after: Str) -> Bool {
  claim result == starts_with_symbol([Int(char)] + utf8_chars(after))

  if not char.is_digit() { return is_always_symbol(char) }
  var rest = after
  rest.next_char() is some('\u{fe0f}' | '\u{20e3}')  // These make a keycap of the digit.
}

// Marks such as "①" count too, and so do a font's own icons, and emoji that are newer than Stet.
fn is_always_symbol(char: Char) -> Bool {
  match unicode.category(char) {
    :math_symbol | :currency_symbol | :modifier_symbol | :other_symbol => true
    :other_number | :private_use | :unassigned => true
    else => char == 'ℹ'  // It's the one emoji that Unicode calls a letter.
  }
}

fn starts_with_letters_of(text: Str, words: Str, is_end: Bool) -> Bool {
  claim result == starts_as(base_letters_by_table(text), base_letters_by_table(words), is_end)

  var found = Reader.new(text), wanted = Reader.new(words)
  while wanted.next() is some(letter) {
    invariant starts_as(found.remaining(), wanted.remaining(), is_end)
      == starts_as(base_letters_by_table(text), base_letters_by_table(words), is_end)
    decreases wanted.remaining().size

    if found.next() != letter { return false }
  }

  not is_end or found.next() is none
}
