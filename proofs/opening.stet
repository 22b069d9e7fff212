// Why bytes that follow layout.stet open, and give back what was put in them.

part of tree

// The bytes have this header and these parts, and end with their checksum.
pub spec fn has_parts(bytes: [u8], header: Header, bits: [u8], entries: [u8], text: [u8]) -> Bool {
  entries_at = layout.header_size + bits.size
  text_at = entries_at + entries.size
  if bytes.size != text_at + text.size + layout.checksum_size { return false }
  body = bytes[..bytes.size - layout.checksum_size]
  bytes.starts_with(layout.signature)
    and crc.crc32(0, body) == bytes.load_le32(body.size)
    and Header.read(body) == header
    and body[layout.header_size..entries_at] == bits
    and body[entries_at..text_at] == entries
    and body[text_at..] == text
}

pub proof fn opens(
  bytes: [u8],
  header: Header,
  bits: [u8],
  entries: [u8],
  plan: Outline,
  texts: [Str],
  label_sizes: [Size],
) {
  require has_parts(bytes, header, bits, entries, layout.joined(texts))
  require bits.size == header.shape_size(), shape.spells(bits, 0, plan), plan.size() == header.size
  require header.has_entries(entries, texts, label_sizes)
  require every position, text in texts { text.is_boundary(label_sizes[position]) }
  claim Tree.open(bytes) returns opened
    and opened.outline() == plan
    and opened.has_texts(texts, label_sizes)

  body = bytes[..bytes.size - layout.checksum_size]
  phrases = Phrases { header, entries, text: body[layout.header_size + bits.size + entries.size..] }
  shape.reads_back(bits, header.size, plan)
  prove every position in 0..texts.size {
    phrases.phrase(u16(position)) == texts[position]
      and phrases.label(u16(position)) is some(label)
      and label.size == label_sizes[position]
  } by {
    phrase_reads_back(phrases, texts, label_sizes, u16(position))
  }

  start_reads_back(phrases, texts, label_sizes, header.size)
}

proof fn start_reads_back(phrases: Phrases, texts: [Str], label_sizes: [Size], position: u16) {
  require phrases.header.has_entries(phrases.entries, texts, label_sizes), position <= texts.size
  claim phrases.text_before(position) is some(start)
    and start == layout.text_before(texts, position)
}

proof fn phrase_reads_back(phrases: Phrases, texts: [Str], label_sizes: [Size], position: u16) {
  require phrases.header.has_entries(phrases.entries, texts, label_sizes), position < texts.size
  require phrases.text == layout.joined(texts), texts[position].is_boundary(label_sizes[position])
  claim phrases.phrase(position) == texts[position]
  claim phrases.label(position) is some(label) and label.size == label_sizes[position]

  layout.entry_comes_before(phrases.header, position, phrases.header.size)
  start_reads_back(phrases, texts, label_sizes, position)
  text_is_in_place(texts, position)
}

proof fn text_is_in_place(texts: [Str], position: Int) {
  spec start = layout.text_before(texts, position)
  spec end = layout.text_before(texts, position + 1)

  require 0 <= position < texts.size

  claim 0 <= start <= end <= layout.joined(texts).size
    and layout.joined(texts)[start..end] == texts[position].bytes

  decreases texts.size

  if position < texts.size - 1 { text_is_in_place(texts[..texts.size - 1], position) }
}
