// Fits a label to a narrow display, by leaving out words from its front.
//
// Two things can keep a label whole, and each has a function here: `hides_a_difference` and
// `points_to_earlier_side`. `Picker.fitted_label` has the claims about the whole job.

must not panic

import ./tree { Tree }
import ./types { Choice }
import ./words

// How many Unicode code points a display has room for, besides any "…" marks.
pub type Width = Int where 1 <= it <= 255

pub data FittedLabel { text: Str, has_words_left_out: Bool, is_too_wide: Bool }

pub fn label_of(choice: Choice, tree: Tree, width: Width) -> FittedLabel {
  proved require choice.split <= choice.end <= tree.size()

  fitted = to_width(choice.label, width)
  if not fitted.has_words_left_out { return fitted }

  hidden = choice.label.bytes[..choice.label.size - fitted.text.size]
  if hides_a_difference(choice, tree, hidden) or points_to_earlier_side(choice, tree, fitted.text) {
    return FittedLabel { text: choice.label, has_words_left_out: false, is_too_wide: true }
  }

  fitted
}

// Whether some phrase in play, on either side, doesn't start with exactly the text that would go.
fn hides_a_difference(choice: Choice, tree: Tree, hidden: [u8]) -> Bool {
  proved require choice.end <= tree.size()
  claim result == could_hide_a_difference(choice, tree, hidden)

  for position in choice.first..choice.end {
    if not tree.phrase(position).starts_with(hidden) { return true }
  }

  false
}

// Whether some phrase on the earlier side seems to have what would be left. If the label is a whole
// phrase, only one that ends that way counts.
fn points_to_earlier_side(choice: Choice, tree: Tree, left: Str) -> Bool {
  proved require choice.split <= tree.size()
  claim result == could_point_to_earlier_side(choice, tree, left)

  for position in choice.first..choice.split {
    if words.seems_to_have(tree.phrase(position), left, not choice.is_shortened) { return true }
  }

  false
}

// Leaves out as few words as will make the label fit, and never the last one.
pub fn to_width(label: Str, width: Width) -> FittedLabel {
  spec left_out = label.size - result.text.size

  claim is_end_of(result, label, width)

  // No longer end of the label fits, and one that's too wide is only the last word.
  claim every at in 0..left_out {
    if at == 0 or is_later_word(label, at) { label.bytes[at..].char_count() > width }
  }

  claim if result.is_too_wide {
    every at in left_out + 1..label.size { not is_later_word(label, at) }
  }

  claim never allocates
  claim terminates

  var start: Size = 0
  while is_wider(label[start..], width) {
    decreases label.size - start

    start = next_word(label, start) else break
  }

  text = label[start..]
  FittedLabel { text, has_words_left_out: start > 0, is_too_wide: is_wider(text, width) }
}

// It doesn't count all of a long text, since it's asked again after each word.
fn is_wider(text: Str, width: Width) -> Bool {
  claim result == (text.char_count() > width)

  text.size > 4 * width or text.char_count() > width
}

// Returns where the second word of `label[start..]` starts.
fn next_word(label: Str, start: Size) -> Size? {
  proved require start == 0 or is_later_word(label, start)
  claim if result is some(next) { start < next and is_later_word(label, next) }
  claim every at in start + 1..(result else label.size) { not is_later_word(label, at) }

  word = label.skip(start, " ")
  gap = word + label.bytes[word..].find_or_end(' ')
  next = label.skip(gap, " ")
  if next < label.size { next } else { none }
}

// Whether a word starts here, with another somewhere before it.
pub spec fn is_later_word(label: [u8], at: Int) -> Bool {
  0 < at < label.size
    and label[at - 1] == ' '
    and label[at] != ' '
    and any before in 0..at { label[before] != ' ' }
}

// It's the label, or the end of it from the start of a word, and its two flags are true to that.
pub spec fn is_end_of(fitted: FittedLabel, label: [u8], width: Int) -> Bool {
  start = label.size - fitted.text.size
  (start == 0 or is_later_word(label, start))
    and fitted.text == label[start..]
    and fitted.has_words_left_out == (start > 0)
    and fitted.is_too_wide == (fitted.text.char_count() > width)
}

// Whether it could mislead a player to show just these last words of the label.
pub spec fn could_mislead(choice: Choice, tree: Tree, left: [u8]) -> Bool {
  hidden = choice.label.bytes[..max(choice.label.size - left.size, 0)]
  could_hide_a_difference(choice, tree, hidden) or could_point_to_earlier_side(choice, tree, left)
}

spec fn could_hide_a_difference(choice: Choice, tree: Tree, hidden: [u8]) -> Bool {
  any position in 0..tree.size() {
    choice.first <= position < choice.end and not tree.phrase(position).starts_with(hidden)
  }
}

spec fn could_point_to_earlier_side(choice: Choice, tree: Tree, left: [u8]) -> Bool {
  any position in 0..tree.size() {
    choice.first <= position < choice.split
      and words.could_have(tree.phrase(position), left, not choice.is_shortened)
  }
}
