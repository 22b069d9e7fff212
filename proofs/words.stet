// What the search for words returns, and why it never misses words that a phrase really has.

part of words

// What `seems_to_have` returns.
pub spec fn could_have(phrase: [u8], words: [u8], is_end: Bool) -> Bool {
  base_letters_by_table(words) == []
    or has_from_word_start(utf8_chars(phrase), base_letters_by_table(words), is_end, false)
}

spec fn starts_as(found: [Char], wanted: [Char], is_end: Bool) -> Bool {
  if is_end { wanted == found } else { wanted.is_prefix_of(found) }
}

// Whether these code points have the wanted base letters from the start of a word.
spec fn has_from_word_start(codes: [Int], wanted: [Char], is_end: Bool, is_in_word: Bool) -> Bool {
  decreases codes.size

  codes.size > 0
    and (((not is_in_word or starts_with_symbol(codes))
        and starts_as(base_letter_table.of_codes(codes), wanted, is_end))
      or has_from_word_start(codes[1..], wanted, is_end, starts_with_word_letter(codes)))
}

spec fn starts_with_symbol(codes: [Int]) -> Bool {
  code = codes.first() else return false
  char = char_of(code) else return false
  if '0' <= code <= '9' { return codes.get(1) is some(0xfe0f | 0x20e3) }
  is_always_symbol(char)
}

// Whether a letter that came next would be in the same word as the first of these code points.
spec fn starts_with_word_letter(codes: [Int]) -> Bool {
  codes.size > 0
    and base_letter_table.of_code_from(codes[0], 0) != []
    and not starts_with_symbol(codes)
}

// Whatever the other characters' base letters are, a phrase that really has the words seems to.
pub proof fn true_words_are_seen(phrase: Str, at: Int, words: Str, is_end: Bool) {
  require 0 <= at <= phrase.size and (at == 0 or phrase[at - 1] == ' ')
  require if is_end { phrase.bytes[at..] == words } else { phrase.bytes[at..].starts_with(words) }
  claim could_have(phrase, words, is_end)

  utf8_chars_join(words, phrase.bytes[at + words.size..])
  if at > 0 and base_letters_by_table(words) != [] {
    utf8_chars_cut(phrase, at - 1)
    found_after_space(
      utf8_chars(phrase.bytes[..at - 1]),
      utf8_chars(phrase.bytes[at..]),
      base_letters_by_table(words),
      is_end,
      false,
    )
  }
}

// A word starts after a space, whatever comes before that.
proof fn found_after_space(
  front: [Int],
  back: [Int],
  wanted: [Char],
  is_end: Bool,
  is_in_word: Bool,
) {
  require has_from_word_start(back, wanted, is_end, false)
  claim has_from_word_start(front + [' '] + back, wanted, is_end, is_in_word)
  decreases front.size

  if front.size > 0 {
    found_after_space(
      front[1..],
      back,
      wanted,
      is_end,
      starts_with_word_letter(front + [' '] + back),
    )
  }
}
