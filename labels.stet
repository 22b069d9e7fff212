// Shortens the label that shows where a fork divides the list.
//
// A label is the start of the first phrase on the later side: just enough that no phrase on the
// earlier side starts the same way. In a sorted list, that's a dictionary's guide word.

import text_search
import unicode
import ./search { Fork }

// Whether a player could take the phrase to begin with the label.
pub spec fn seems_to_start_with(phrase: [u8], label: [u8]) -> Bool {
  spelling(label).is_prefix_of(spelling(phrase))
}

// The first `size` bytes of the later side's first phrase are a label for this fork: either they're
// the whole phrase, or no phrase on the earlier side seems to start with them.
pub spec fn is_label(size: Int, fork: Fork, texts: [Str]) -> Bool {
  text = texts.get(fork.split) else return false
  text.is_boundary(size)
    and (size == text.size or every position in fork.first..fork.split {
      not seems_to_start_with(texts[position], text[..size])
    })
}

// Item i is how many bytes of phrase i make the label of the fork that splits just before it.
pub fn label_sizes(texts: [Str], forks: [Fork]) -> List<Size> {
  proved require every fork in forks { fork.first < fork.split < texts.size }
  proved require every j in 0..forks.size {
    every i in 0..j { forks[i].split != forks[j].split }
  }

  claim result.size == texts.size and every at, text in texts { text.is_boundary(result[at]) }
  claim every fork in forks { is_label(result[fork.split], fork, texts) }
  claim never panics
  claim terminates

  spellings = texts.map(text => base_letters(text))
  var sizes = List.filled(texts.size, Size(0))
  for done, fork in forks {
    invariant sizes.size == texts.size and every at, text in texts { text.is_boundary(sizes[at]) }
    invariant every at in 0..done { is_label(sizes[forks[at].split], forks[at], texts) }

    sizes[fork.split] = label_size(fork, texts, spellings)
  }

  sizes
}

fn label_size(fork: Fork, texts: [Str], spellings: [List<Char>]) -> Size {
  proved require fork.first < fork.split < texts.size and spellings.size == texts.size
  proved require every at, text in texts { spellings[at] == spelling(text) }
  claim is_label(result, fork, texts)

  var shared: Size = 0
  for position in fork.first..fork.split {
    invariant every at in fork.first..position {
      letters_in_common(spellings[at], spellings[fork.split]) <= shared
    }

    shared = max(shared, letters_in_common(spellings[position], spellings[fork.split]))
  }

  size = size_past(texts[fork.split], shared)
  spec label = texts[fork.split][..size]
  proof spelling_joins(label, texts[fork.split][size..])
  size
}

// Returns the letters that a player can be sure to tell apart. They'd take "g" to cover "Good
// game", and can't see a soft hyphen, count spaces or tell one kind of apostrophe from another.
fn base_letters(text: Str) -> List<Char> {
  claim result == spelling(text)

  var letters = List<Char>()
  add_letters(edit letters, text)
  letters
}

fn add_letters(edit letters: List<Char>, text: Str) {
  claim letters == old letters + spelling(text)

  for char in text.chars {
    invariant letters + spelling(_rest) == old letters + spelling(text)

    if char is 'a'..='z' | 'A'..='Z' | '0'..='9' {
      letters.push(char.lower_ascii())
    } else if char != ' ' {
      letters.append(letters_of(char))
    }
  }
}

// There may be several, as in "ß". Going through upper case makes the Turkish "ı" match its "I".
pub fn letters_of(char: Char) -> List<Char> {
  claim never panics
  claim terminates

  var letters = List<Char>()
  for part in unicode.fold_full(unicode.upper(unicode.nfkd("{char}"))).chars {
    // This drops the accents that Unicode doesn't split off, as in "ø" and "ł". It also makes "ae"
    // of "æ" and "e" of "ə", so a twin has to become its Latin letter first.
    for plain in text_search.fold("{look_alike(part)}").chars {
      if counts_as_letter(plain) { letters.push(plain) }
    }
  }

  letters
}

// Cyrillic and Greek letters whose capitals have the same shape as those of another alphabet.
pub table look_alike(letter: Char) -> Char {
  'а' or 'α'        => 'a'
  'в' or 'β'        => 'b'
  'с'               => 'c'
  'е' or 'ε'        => 'e'
  'н' or 'һ' or 'η' => 'h'
  'і' or 'ӏ' or 'ι' => 'i'
  'ј'               => 'j'
  'к' or 'κ'        => 'k'
  'м' or 'μ'        => 'm'
  'ν'               => 'n'
  'о' or 'ο'        => 'o'
  'р' or 'ρ'        => 'p'
  'ѕ'               => 's'
  'т' or 'τ'        => 't'
  'х' or 'χ'        => 'x'
  'у' or 'ү' or 'υ' => 'y'
  'ζ'               => 'z'
  'ӕ'               => 'æ'
  'ә'               => 'ə'
  'γ'               => 'г'
  'π'               => 'п'
  'φ'               => 'ф'
  else              => letter
}

const blank_braille_cell: Char = '\u{2800}'

// Digits, emoji and most other symbols count. A skin tone is a modifier symbol, like a backtick.
pub fn counts_as_letter(char: Char) -> Bool {
  match unicode.category(char) {
    :uppercase_letter | :lowercase_letter | :titlecase_letter | :modifier_letter => true
    :decimal_number | :letter_number | :other_number => true
    :currency_symbol | :private_use => true
    :math_symbol => char is not '~' | '\u{ff5e}'  // People type these for the wave dash, "〜".
    :other_symbol => char != blank_braille_cell
    :other_letter | :unassigned => not unicode.is_default_ignorable(char)
    else => false
  }
}

fn letters_in_common(a: [Char], b: [Char]) -> Size {
  claim result == min(a.size, b.size) or (result < min(a.size, b.size) and a[result] != b[result])
  claim never panics
  claim terminates

  var count: Size = 0
  while count < min(a.size, b.size) and a[count] == b[count] { count += 1 }
  count
}

// Returns the bytes in the fewest whole characters that have more than `shared` letters. It goes on
// past a number, since "slot 1" for "slot 10" would seem to come before "slot 9".
fn size_past(text: Str, shared: Size) -> Size {
  claim text.is_boundary(result)
  claim result == text.size or spelling(text[..result]).size > shared

  var size: Size = 0, letters = List<Char>()
  while size < text.size and (letters.size <= shared or ends_in_digit(letters)) {
    invariant text.is_boundary(size) and letters == spelling(text[..size])
    decreases text.size - size

    grapheme = unicode.first_graphemes(text[size..], 1)
    add_letters(edit letters, grapheme)
    proof spelling_joins(text[..size], grapheme)
    size += grapheme.size
  }

  size
}

fn ends_in_digit(letters: [Char]) -> Bool {
  letters.last() is some(last) and unicode.is_digit(last)
}

// What `base_letters` returns. A character's letters don't depend on its neighbors.
spec fn spelling(text: [u8]) -> [Char] {
  opaque

  utf8_chars(text).flat_map(code => spelling_of_code(code))
}

spec fn spelling_of_code(code: Int) -> List<Char> {
  if not (0 <= code < 0xd800 or 0xe000 <= code <= 0x10_ffff) { return [] }
  char = Char(u32(code))
  match char {
    'a'..='z' | 'A'..='Z' | '0'..='9' => [char.lower_ascii()]
    ' ' => []
    else => letters_of(char)
  }
}

proof fn spelling_joins(start: [u8], rest: [u8]) {
  require is_utf8(start)
  claim spelling(start + rest) == spelling(start) + spelling(rest)
}

// Whatever `letters_of` does, a phrase that really starts with a label seems to.
pub proof fn true_start_is_seen(phrase: Str, label: Str) {
  claim if phrase.starts_with(label) { seems_to_start_with(phrase, label) }

  if phrase.starts_with(label) { spelling_joins(label, phrase[label.size..]) }
}
