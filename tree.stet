// Reads a packed tree where it lies, such as in a controller's flash.

must not panic

part proofs/opening

import crc
import ./layout { Header }
import ./outline { Outline }
import ./shape { Shape }

// It borrows its bytes. They're all checked when it's opened, so nothing can fail in mid-game.
pub type Tree { internal readonly shape: Shape, phrases: Phrases }
  claim @shape.size == @phrases.header.size
  claim every position in 0..@shape.size { @phrases.label(u16(position)) is not none }

type Phrases { header: Header, entries: [u8], text: [u8] }

pub type OpenError = not_a_tree | wrong_checksum | malformed

OpenError is Shown {
  fn text(self) -> Text {
    match self {
      :not_a_tree => "these bytes aren't a phrase tree, or are from another version"
      :wrong_checksum => "the phrase tree was damaged or cut short"
      :malformed => "the phrase tree's parts don't fit together"
    }
  }
}

pub fn Tree.open(bytes: [u8]) -> Tree fails OpenError {
  claim never allocates
  claim terminates

  if bytes.size < layout.header_size + layout.checksum_size
      or not bytes.starts_with(layout.signature) {
    fail :not_a_tree
  }

  body = bytes[..bytes.size - layout.checksum_size]
  if crc.crc32(0, body) != bytes.load_le32(body.size) { fail :wrong_checksum }

  header = Header.read(body) else fail :malformed
  entries_at = layout.header_size + header.shape_size()
  text_at = entries_at + header.entries_size()
  if text_at > body.size { fail :malformed }

  shape = Shape.of(body[layout.header_size..entries_at], header.size) else fail :malformed
  phrases = Phrases { header, entries: body[entries_at..text_at], text: body[text_at..] }
  for position in 0..header.size {
    if phrases.label(u16(position)) is none { fail :malformed }
  }

  if phrases.text_before(header.size) != phrases.text.size { fail :malformed }
  Tree { shape, phrases }
}

// The number of phrases.
pub fn Tree.size(self) -> Size { @shape.size }

pub fn Tree.phrase(self, position: Size) -> Str {
  require position < @size()

  @phrases.phrase(u16(position)) else never
}

// Returns the label of the fork that splits just before this phrase.
internal fn Tree.label(self, position: Size) -> Str {
  require position < @size()
  claim @phrase(position).starts_with(result)

  @phrases.label(u16(position)) else never
}

// The tree that a player finds by making choices.
internal spec fn Tree.outline(self) -> Outline { @shape.outline(@shape.root()) }

// It has just these phrases, in this order, and this many bytes of each make a label.
internal spec fn Tree.has_texts(self, texts: [Str], label_sizes: [Size]) -> Bool {
  @size() == texts.size and @size() == label_sizes.size and every position in 0..@size() {
    @phrase(position) == texts[position] and @label(position).size == label_sizes[position]
  }
}

fn Phrases.text_before(self, position: u16) -> Int? {
  if position == 0 { return 0 }
  layout.read_field(@entries, @header.text_end_at(position - 1), @header.end_width)
}

fn Phrases.phrase(self, position: u16) -> Str? {
  end = try layout.read_field(@entries, @header.text_end_at(position), @header.end_width)
  (try @text.slice(try @text_before(position), end)).utf8()
}

fn Phrases.label(self, position: u16) -> Str? {
  size = try layout.read_field(@entries, @header.label_size_at(position), @header.label_width)
  (try @phrase(position)).slice(0, size)
}
