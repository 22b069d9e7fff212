// Shortens the label that shows where a fork divides the list.
//
// A label is the start of the first phrase on the later side: just enough that no phrase on the
// earlier side starts the same way. In a sorted list, that's a dictionary's guide word.

import unicode
import ./search { Fork }

// Item i is how many bytes of phrase i make the label of the fork that splits just before it.
pub fn label_sizes(texts: [Str], forks: [Fork]) -> List<Size> {
  spellings = texts.map(text => base_letters(text))
  var sizes = List.filled(texts.size, Size(0))
  for fork in forks {
    var shared: Size = 0
    for spelling in spellings[fork.first..fork.split] {
      shared = max(shared, letters_in_common(spelling, spellings[fork.split]))
    }

    sizes[fork.split] = size_past(texts[fork.split], shared)
  }

  sizes
}

// Returns one letter for each character that a person sees, without its case or accents. A player
// would take "g" to cover "Good game", so those can't be all that sets a label apart.
fn base_letters(text: Str) -> List<Char> {
  var letters = List<Char>(), codes = List<Int>()
  for grapheme in unicode.graphemes(text) {
    codes.clear()
    for char in grapheme.chars { unicode.push_nfd_codes(edit codes, char) }
    base = Char.of(u32(codes[0])) else panic("a character decomposes into characters")
    letters.push(unicode.fold_char(base))
  }

  letters
}

fn letters_in_common(a: [Char], b: [Char]) -> Size {
  var count: Size = 0
  while count < min(a.size, b.size) and a[count] == b[count] { count += 1 }
  count
}

// Returns the bytes in the first `shared` characters and one more. A space wouldn't show at the end
// of a label, so it goes on past those.
fn size_past(text: Str, shared: Size) -> Size {
  var size = unicode.first_graphemes(text, shared).size
  for grapheme in unicode.graphemes(text[size..]) {
    size += grapheme.size
    if not unicode.trim(grapheme).is_empty() { break }
  }

  size
}
