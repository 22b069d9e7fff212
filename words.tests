import ./helpers { chars_with }

// Though no spaces are around it, a word starts both at it and after it.
fn expect_own_word(symbol: Str) {
  phrase = "go{symbol}north gate"
  for words in ["north g", "{symbol}north g"] {
    expect (symbol, words, seems_to_have(phrase, words, is_end: false)) == (symbol, words, true)
  }
}

// The pictographs include the places that Unicode keeps for later emoji.
test "every symbol and emoji in Unicode is a word of its own" {
  for char in chars_with(each("Symbol", "Other_Number", "Extended_Pictographic")) {
    expect_own_word("{char}")
  }
}

test "an emoji of several code points, or a font's own icon, is a word of its own" {
  for key in "0123456789#*".chars {
    expect_own_word("{key}\u{fe0f}\u{20e3}")
    expect_own_word("{key}\u{20e3}")
  }

  for emoji in ["❤\u{fe0f}", "👍🏽", "🇰🇿", "👩\u{200d}🚒", "\u{e000}", "\u{f8ff}"] {
    expect_own_word(emoji)
  }
}

test "no letter or digit in Unicode divides a word, unless it's an emoji" {
  set_time_limit(120s)
  pictographs = Set.of(chars_with("Extended_Pictographic"))
  for char in chars_with(each("Letter", "Decimal_Number", "Letter_Number")) {
    if pictographs.has(char) or base_letters.of_char(char).is_empty() { continue }
    expect (char, seems_to_have("go{char}north gate", "north g", is_end: false)) == (char, false)
    expect (char, seems_to_have("go{char}north", "{char}north", is_end: true)) == (char, false)
  }
}
