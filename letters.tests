test "a text's letters are read in order" {
  expect Letters.new("").list() == []
  expect Letters.new(" Stra\u{df}e, \u{fb01}É 1½ ").list() == "strassefie11\u{2044}2".char_list()
  expect Letters.new("온 오").list() == "\u{110b}\u{1169}\u{11ab}\u{110b}\u{1169}".char_list()
}

test "every character has the letters that labels are built with" {
  set_time_limit(120s)
  for code in 0..=0x10_ffff {
    char = Char.of(u32(code)) else continue
    expect (char, Letters.new("{char}").list()) == (char, labels.letters_of(char))
  }
}
