// Shortens the label that shows where a fork divides the list.
//
// A label is the start of the first phrase on the later side: just enough that no phrase on the
// earlier side starts the same way. In a sorted list, that's a dictionary's guide word.

import unicode
import ./search { Fork }

// Item i is how many bytes of phrase i make the label of the fork that splits just before it.
pub fn label_sizes(texts: [Str], forks: [Fork]) -> List<Size> {
  spellings = texts.map(text => base_letters(text))
  var sizes = List.filled(texts.size, Size(0))
  for fork in forks {
    var shared: Size = 0
    for spelling in spellings[fork.first..fork.split] {
      shared = max(shared, letters_in_common(spelling, spellings[fork.split]))
    }

    sizes[fork.split] = size_past(texts[fork.split], shared)
  }

  sizes
}

// Returns the letters that a player can be sure to tell apart. They'd take "g" to cover "Good
// game", and can't see a soft hyphen or which kind of space was typed.
fn base_letters(text: Str) -> List<Char> {
  var letters = List<Char>()
  add_letters(edit letters, text)
  letters
}

fn add_letters(edit letters: List<Char>, text: Str) {
  for char in text.chars {
    if char is ' '..='~' {
      letters.push(char.lower_ascii())
    } else {
      letters.append(letters_of(char))
    }
  }
}

// There may be several, as in "ß". Going through upper case makes the Turkish "ı" match its "I".
fn letters_of(char: Char) -> List<Char> {
  var letters = List<Char>()
  for part in unicode.fold_full(unicode.upper(unicode.nfkd("{char}"))).chars {
    if part.is_space() { letters.push(' ') } else if stands_alone(part) { letters.push(part) }
  }

  letters
}

// False for what's invisible, or only changes the look of the character before it.
fn stands_alone(char: Char) -> Bool {
  is_skin_tone = char is '\u{1f3fb}'..='\u{1f3ff}'
  unicode.char_width(char) > 0
    and not unicode.is_default_ignorable(char)
    and unicode.category(char) is not :spacing_mark
    and not is_skin_tone
}

fn letters_in_common(a: [Char], b: [Char]) -> Size {
  var count: Size = 0
  while count < min(a.size, b.size) and a[count] == b[count] { count += 1 }
  count
}

// Returns the bytes in the fewest whole characters that have more than `shared` letters. A space
// wouldn't show at the end of a label, so it goes on past those.
fn size_past(text: Str, shared: Size) -> Size {
  var size: Size = 0, letters = List<Char>()
  while size < text.size and (letters.size <= shared or letters.last() == ' ') {
    grapheme = unicode.first_graphemes(text[size..], 1)
    add_letters(edit letters, grapheme)
    size += grapheme.size
  }

  size
}
