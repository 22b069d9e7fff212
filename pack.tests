test "the format, worked by hand" {
  // The tree is (go (heal help)), and its labels are "h" and "hel".
  forks = [Fork { first: 0, split: 1, end: 3 }, Fork { first: 1, split: 2, end: 3 }]
  bytes = pack(["go", "heal", "help"], forks)
  expect bytes[..7] == ['P', 'T', 1, 3, 0, 4, 2]
  expect bytes[7] == 0b00101

  // The entries are (2, 0), (6, 1) and (10, 3), at six bits each.
  expect bytes[8..11] == [0b10_00_0010, 0b1010_01_01, 0b11]
  expect bytes[11..21] == "gohealhelp".bytes
  expect bytes.le32(21) == 0xc5ebcddb and bytes.size == 25
}

test "a field of any width reads back from any bit, and leaves its neighbors alone" (number: u64) {
  for width in 0..=56 {
    for at in 0..8 {
      value = Int(number % (u64(1) << width))
      var bytes = [u8(0); 9]
      write_field(edit bytes, at, width, value)
      expect layout.read_field(bytes, at, width) == value
      expect layout.read_field(bytes, 0, at) == 0 and layout.read_field(bytes, at + width, 8) == 0
    }
  }
}
