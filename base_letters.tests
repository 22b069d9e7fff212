// The proofs take base letters as given, so these tests and those of labels check them.

import ./helpers { chars_with }

test "every character has the same base letters in each of its cases and forms" {
  set_time_limit(120s)
  for code in 0..=0x10_ffff {
    char = Char.of(u32(code)) else continue
    text = "{char}"
    for form in [unicode.lower(text), unicode.upper(text), unicode.nfd(text), unicode.nfkc(text)] {
      if form != text { expect (char, of_text(form)) == (char, of_text(text)) }
    }
  }
}

test "every visible letter or digit in Unicode has a base letter" {
  set_time_limit(120s)
  for char in chars_with(each("LC", "Lo", "Nd")) {
    // A character that's a form of others is left to the test of forms.
    if unicode.nfkd("{char}") == "{char}" and not unicode.is_default_ignorable(char) {
      expect (char, of_text("{char}").is_empty()) == (char, false)
    }
  }
}
