// Fits a label to a narrow display, by leaving out words from its front.

must not panic

// How many Unicode code points a display has room for, besides any "…" marks.
pub type Width = Int where 1 <= it <= 255

pub data FittedLabel { text: Str, has_words_left_out: Bool, is_too_wide: Bool }

// Leaves out as few words as will make the label fit, and never the last one.
pub fn to_width(label: Str, width: Width) -> FittedLabel {
  claim never allocates

  var start: Size = 0
  while is_wider(label[start..], width) { start = next_word(label, start) else break }

  text = label[start..]
  FittedLabel { text, has_words_left_out: start > 0, is_too_wide: is_wider(text, width) }
}

// It doesn't count all of a long text, since it's asked again after each word.
fn is_wider(text: Str, width: Width) -> Bool { text.size > 4 * width or text.char_count() > width }

// Returns where the second word of `label[start..]` starts.
fn next_word(label: Str, start: Size) -> Size? {
  require start <= label.size

  word = label.skip(start, " ")
  gap = word + label.bytes[word..].find_or_end(' ')
  next = label.skip(gap, " ")
  if next < label.size { next } else { none }
}
