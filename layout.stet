// Where each part of a packed tree goes. Numbers and bits are stored lowest first.
//
//   3 bytes   "PT", and the version, which is 1
//   2 bytes   the number of phrases, n
//   1 byte    the width in bits of an entry's `text_end`
//   1 byte    the width in bits of an entry's `label_size`
//   shape     2n - 1 bits, as shape.stet describes, padded to a whole byte
//   entries   a `text_end` and a `label_size` for each phrase, padded to a whole byte at the end
//   text      the phrases in UTF-8, with nothing between them
//   4 bytes   the CRC-32 of all the rest
//
// Exactly one fork splits just before each phrase but the first, and its label is the start of that
// phrase. So a label needs no text of its own.

must not panic

import cursor/low_bits

pub const signature: [u8; 3] = ['P', 'T', 1]
pub const header_size = 7
pub const checksum_size = 4

// Any size fits in this many bits, and one 64-bit load reads such a field wherever it starts.
pub type BitWidth = Int where 0 <= it <= 57

pub data Header { size: u16, end_width: BitWidth, label_width: BitWidth }

// Returns none if a width is impossible.
pub fn Header.read(bytes: [u8]) -> Header? {
  require bytes.size >= header_size

  Header {
    size: bytes.load_le16(3),
    end_width: try BitWidth.of(bytes[5]),
    label_width: try BitWidth.of(bytes[6]),
  }
}

pub fn Header.write(self, edit bytes: List<u8>) {
  bytes.extend(signature)
  bytes.put_le16(@size)
  bytes.extend([u8(@end_width), u8(@label_width)])
}

pub fn Header.shape_size(self) -> Size { (2 * Int(@size) + 6) / 8 }

pub fn Header.entries_size(self) -> Size { (@text_end_at(@size) + 7) / 8 }

// These two count bits from the start of the entries.
pub fn Header.text_end_at(self, position: u16) -> Size {
  Int(position) * (@end_width + @label_width)
}

pub fn Header.label_size_at(self, position: u16) -> Size { @text_end_at(position) + @end_width }

// Returns none if the field isn't all there.
pub fn read_field(bytes: [u8], at: Size, width: BitWidth) -> Int? {
  claim (result is not none) == (at + width <= 8 * bytes.size)
  claim if result is some(number) { number == low_bits.number_at(bytes, at, width) }

  if at + width > 8 * bytes.size { return none }
  word = bytes[at / 8..].load_le64_padded()
  proof low_bits.padded_load_matches(word, bytes, at / 8)
  proof low_bits.field_is_number(word, bytes, 8 * (at / 8), at % 8, width)
  Int((word >> (at % 8)) & ((u64(1) << width) - 1))
}

// How many bytes of text come before this phrase.
pub spec fn text_before(texts: [Str], position: Int) -> Int {
  texts[..position.clamp(0, texts.size)].sum(text => text.size)
}

pub spec fn Header.has_entry(
  self,
  entries: [u8],
  position: u16,
  text_end: Int,
  label_size: Int,
) -> Bool {
  low_bits.number_at(entries, @text_end_at(position), @end_width) == text_end
    and low_bits.number_at(entries, @label_size_at(position), @label_width) == label_size
}

pub proof fn entry_comes_before(header: Header, position: u16, later: u16) {
  require position < later
  claim header.label_size_at(position) + header.label_width <= header.text_end_at(later)
}

pub spec fn Header.has_entries(self, entries: [u8], texts: [Str], label_sizes: [Size]) -> Bool {
  entries.size == @entries_size()
    and texts.size == @size
    and label_sizes.size == @size
    and every position in 0..texts.size {
      @has_entry(entries, u16(position), text_before(texts, position + 1), label_sizes[position])
    }
}

pub spec fn joined(texts: [Str]) -> [u8] {
  claim result.size == texts.sum(text => text.size)

  last = texts.last() else return []
  joined(texts[..texts.size - 1]) + last.bytes
}
