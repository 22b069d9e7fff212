import codec
import ./helpers { hard_later, packed }

fn sample() -> List<u8> { packed(["go", "héal", "help"], hard_later) }

fn with_checksum(body: [u8]) -> List<u8> {
  var bytes = copy body
  bytes.put_le32(crc.crc32(0, body))
  bytes
}

test "the phrases read back in their order" (first: Text, rest: List<Text>) {
  var texts: List<Text> = [first]
  texts.extend(rest)
  bytes = packed(texts, hard_later)
  tree = Tree.open(bytes)
  expect tree.size() == texts.size
  for position, text in texts { expect tree.phrase(position) == text }
}

test "any flipped bit is noticed" {
  for bit in 0..8 * sample().size {
    var bytes = sample()
    bytes[bit / 8] ^= u8(1) << (bit % 8)
    if bit < 24 {
      expect Tree.open(bytes) fails :not_a_tree
    } else {
      expect Tree.open(bytes) fails :wrong_checksum
    }
  }
}

test "a tree that's cut short anywhere is refused" {
  bytes = sample()
  for size in 0..11 { expect Tree.open(bytes[..size]) fails :not_a_tree }
  for size in 11..bytes.size { expect Tree.open(bytes[..size]) fails :wrong_checksum }
}

test "a right checksum doesn't excuse parts that don't fit" {
  // The phrases are "é" and "ü", and each entry's two fields take four bits.
  var body: List<u8> = ['P', 'T', 1, 2, 0, 4, 4, 0b001, 0x02, 0x24, 0xc3, 0xa9, 0xc3, 0xbc]
  sound = with_checksum(body)
  expect Tree.open(sound).label(1) == "ü"

  (at, byte) = each(
    (3, 0),      // There are no phrases.
    (4, 1),      // There are more phrases than bytes.
    (5, 58),     // A field is too wide.
    (7, 0b000),  // The shape ends early.
    (7, 0xff),   // The shape never ends.
    (8, 0x01),   // A phrase ends inside a character.
    (9, 0x00),   // A phrase ends before it starts.
    (9, 0x25),   // A phrase ends past the text.
    (9, 0x02),   // Some text is left over.
    (9, 0x14),   // A label ends inside a character.
    (9, 0x34),   // A label is longer than its phrase.
    (10, 0xff),  // The text isn't UTF-8.
  )
  body[at] = u8(byte)
  bytes = with_checksum(body)
  expect Tree.open(bytes) fails :malformed
}

fn message_for(bytes: [u8]) -> Text {
  _ = Tree.open(bytes) catch error { return "{error}" }
  "opened"
}

test "each kind of damage has its own message" {
  bytes = packed(["go"])
  expect codec.hex(bytes) == "505401010002000002676febaaeac1"
  expect message_for(bytes) == "opened"
  expect message_for(bytes + [0]) == "the phrase tree was damaged or cut short"

  var other_version = copy bytes
  other_version[2] = 2
  expect message_for(other_version)
    == "these bytes aren't a phrase tree, or are from another version"

  with_more_text = with_checksum(concat([bytes[..bytes.size - layout.checksum_size], "x"]))
  expect message_for(with_more_text) == "the phrase tree's parts don't fit together"
}
