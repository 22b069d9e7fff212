test "a text's base letters are read in order" {
  expect Reader.new("").list() == []
  expect Reader.new(" Stra\u{df}e, \u{fb01}É 1½ ").list() == "strassefie11\u{2044}2".char_list()
  expect Reader.new("온 오").list() == "\u{110b}\u{1169}\u{11ab}\u{110b}\u{1169}".char_list()
}

test "the table gives every character the base letters that the rule does" {
  set_time_limit(120s)
  for code in 0..=0x10_ffff {
    char = Char.of(u32(code)) else continue
    expect (char, Reader.new("{char}").list()) == (char, base_letters.of_char(char))
  }
}
