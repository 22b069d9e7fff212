// What the tests of several modules share.

import unicode
import ./phrasetree { Costs, Limit, Phrase }

pub const hard_later = Costs { earlier: 1, later: 2 }

// In a list of up to seven phrases, such limits often change the best tree and can still be met.
pub type SmallLimit = Limit where 2 <= it <= 5

// Packs the texts as a tree. Unless there are counts, each is used once.
pub fn packed(
  texts: [Text],
  costs: Costs = Costs { earlier: 1, later: 1 },
  counts: List<u32>? = none,
) -> List<u8> {
  phrases = List.filled_by(texts.size, at => {
    Phrase { text: texts[at], uses: if counts is some(given) { given[at] } else { 1 } }
  })

  phrasetree.build(phrases, costs).bytes
}

// Every character that has this Unicode property, or is in this general category.
pub fn chars_with(property: Str) -> List<Char> {
  ranges = unicode.property_ranges(property) else panic("that isn't a property")
  var chars = List<Char>()
  for range in ranges.chunks(2) {
    for code in range[0]..=range[1] { chars.push(Char(u32(code))) }
  }

  chars
}
