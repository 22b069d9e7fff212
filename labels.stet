// Shortens the label that shows where a fork divides the list.
//
// A label is the start of the first phrase on the later side: just enough that no phrase on the
// earlier side starts the same way. In a sorted list, that's a dictionary's guide word.

must not panic

import unicode
import ./base_letters { base_letters_by_rule }
import ./types { Fork }

// Whether a player could take the phrase to begin with the label.
pub spec fn seems_to_start_with(phrase: [u8], label: [u8]) -> Bool {
  base_letters_by_rule(label).is_prefix_of(base_letters_by_rule(phrase))
}

// The first `size` bytes of the later side's first phrase are a label for this fork: either they're
// the whole phrase, or no phrase on the earlier side seems to start with them.
pub spec fn is_label(size: Int, fork: Fork, texts: [Str]) -> Bool {
  text = texts.get(fork.split) else return false
  text.is_boundary(size)
    and (size == text.size or every position in fork.first..fork.split {
      not seems_to_start_with(texts[position], text[..size])
    })
}

// Item i is how many bytes of phrase i make the label of the fork that splits just before it.
pub fn label_sizes(texts: [Str], forks: [Fork]) -> List<Size> {
  proved require every fork in forks { fork.first < fork.split < texts.size }
  proved require every j in 0..forks.size {
    every i in 0..j { forks[i].split != forks[j].split }
  }

  claim result.size == texts.size and every at, text in texts { text.is_boundary(result[at]) }
  claim every fork in forks { is_label(result[fork.split], fork, texts) }
  claim never panics
  claim terminates

  letters = texts.map(text => base_letters.of_text(text))
  var sizes = List.filled(texts.size, Size(0))
  for done, fork in forks {
    invariant sizes.size == texts.size and every at, text in texts { text.is_boundary(sizes[at]) }
    invariant every at in 0..done { is_label(sizes[forks[at].split], forks[at], texts) }

    sizes[fork.split] = label_size(fork, texts, letters)
  }

  sizes
}

// Item i of `letters` has the base letters of phrase i.
fn label_size(fork: Fork, texts: [Str], letters: [List<Char>]) -> Size {
  proved require fork.first < fork.split < texts.size and letters.size == texts.size
  proved require every at, text in texts { letters[at] == base_letters_by_rule(text) }
  claim is_label(result, fork, texts)

  var shared: Size = 0
  for position in fork.first..fork.split {
    invariant every at in fork.first..position {
      letters_in_common(letters[at], letters[fork.split]) <= shared
    }

    shared = max(shared, letters_in_common(letters[position], letters[fork.split]))
  }

  size = size_past(texts[fork.split], shared)
  spec label = texts[fork.split][..size]
  proof base_letters.texts_join(label, texts[fork.split][size..])
  size
}

fn letters_in_common(a: [Char], b: [Char]) -> Size {
  claim result == min(a.size, b.size) or (result < min(a.size, b.size) and a[result] != b[result])
  claim never panics
  claim terminates

  var count: Size = 0
  while count < min(a.size, b.size) and a[count] == b[count] { count += 1 }
  count
}

// Returns the bytes in the fewest whole characters that have more than `shared` base letters. It
// goes on past a number, since "slot 1" for "slot 10" would seem to come before "slot 9".
fn size_past(text: Str, shared: Size) -> Size {
  claim text.is_boundary(result)
  claim result == text.size or base_letters_by_rule(text[..result]).size > shared

  var size: Size = 0, letters = List<Char>()
  while size < text.size and (letters.size <= shared or ends_in_digit(letters)) {
    invariant text.is_boundary(size) and letters == base_letters_by_rule(text[..size])
    decreases text.size - size

    grapheme = unicode.first_graphemes(text[size..], 1)
    base_letters.add(edit letters, grapheme)
    proof base_letters.texts_join(text[..size], grapheme)
    size += grapheme.size
  }

  size
}

fn ends_in_digit(letters: [Char]) -> Bool {
  letters.last() is some(last) and unicode.is_digit(last)
}

// Whatever the characters' base letters are, a phrase that really starts with a label seems to.
pub proof fn true_start_is_seen(phrase: Str, label: Str) {
  claim if phrase.starts_with(label) { seems_to_start_with(phrase, label) }

  if phrase.starts_with(label) { base_letters.texts_join(label, phrase[label.size..]) }
}
