// Fits a label to a narrow display, by leaving out words from its front.

must not panic

// How many Unicode code points a display has room for, besides any "…" marks.
pub type Width = Int where 1 <= it <= 255

pub data FittedLabel { text: Str, has_words_left_out: Bool, is_too_wide: Bool }

// Whether a word starts here, with another somewhere before it.
pub spec fn is_later_word(label: [u8], at: Int) -> Bool {
  0 < at < label.size
    and label[at - 1] == ' '
    and label[at] != ' '
    and any before in 0..at { label[before] != ' ' }
}

// It's the label, or the end of it from the start of a word, and its two flags are true to that.
pub spec fn is_end_of(fitted: FittedLabel, label: [u8], width: Int) -> Bool {
  start = label.size - fitted.text.size
  (start == 0 or is_later_word(label, start))
    and fitted.text == label[start..]
    and fitted.has_words_left_out == (start > 0)
    and fitted.is_too_wide == (fitted.text.char_count() > width)
}

// Leaves out as few words as will make the label fit, and never the last one.
pub fn to_width(label: Str, width: Width) -> FittedLabel {
  spec left_out = label.size - result.text.size

  claim is_end_of(result, label, width)

  // No longer end of the label fits, and one that's too wide is only the last word.
  claim every at in 0..left_out {
    if at == 0 or is_later_word(label, at) { label.bytes[at..].char_count() > width }
  }

  claim if result.is_too_wide {
    every at in left_out + 1..label.size { not is_later_word(label, at) }
  }

  claim never allocates
  claim terminates

  var start: Size = 0
  while is_wider(label[start..], width) {
    decreases label.size - start

    start = next_word(label, start) else break
  }

  text = label[start..]
  FittedLabel { text, has_words_left_out: start > 0, is_too_wide: is_wider(text, width) }
}

// It doesn't count all of a long text, since it's asked again after each word.
fn is_wider(text: Str, width: Width) -> Bool {
  claim result == (text.char_count() > width)

  text.size > 4 * width or text.char_count() > width
}

// Returns where the second word of `label[start..]` starts.
fn next_word(label: Str, start: Size) -> Size? {
  proved require start == 0 or is_later_word(label, start)
  claim if result is some(next) { start < next and is_later_word(label, next) }
  claim every at in start + 1..(result else label.size) { not is_later_word(label, at) }

  word = label.skip(start, " ")
  gap = word + label.bytes[word..].find_or_end(' ')
  next = label.skip(gap, " ")
  if next < label.size { next } else { none }
}
