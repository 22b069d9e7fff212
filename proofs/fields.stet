// Why the fields that `pack` writes read back.

part of pack

spec fn is_blank_from(bytes: [u8], from: Int) -> Bool {
  every at in from..8 * bytes.size { bit_at(bytes, at) == 0 }
}

spec fn agree_before(a: [u8], b: [u8], end: Int) -> Bool {
  every at in 0..end { bit_at(a, at) == bit_at(b, at) }
}

proof fn bits_make_number(bytes: [u8], at: Size, width: BitWidth, value: Size, skipped: BitWidth) {
  require value < 1 << width, skipped <= width
  require every done in at..at + width { bit_at(bytes, done) == bit_of(value, done - at) }
  claim number_at(bytes, at + skipped, width - skipped) == value >> skipped
  decreases width - skipped

  if skipped < width { bits_make_number(bytes, at, width, value, skipped + 1) }
}

proof fn entry_is_kept(header: Header, a: [u8], b: [u8], position: u16, later: u16) {
  spec end_at = header.text_end_at(position)
  spec label_at = header.label_size_at(position)

  require position < later, agree_before(a, b, header.text_end_at(later))

  claim number_at(a, end_at, header.end_width) == number_at(b, end_at, header.end_width)
  claim number_at(a, label_at, header.label_width) == number_at(b, label_at, header.label_width)
}

proof fn other_bit_is_kept(byte: u8, bit: Bit, at: Int, other: Int) {
  require 0 <= at < 8, 0 <= other < 8
  claim other == at or ((byte | (bit << at)) >> other) % 2 == (byte >> other) % 2
}
