fn bits_of(digits: Str) -> List<u8> {
  var bits = List.filled(digits.size.ceil_div(8), u8(0))
  for at, digit in digits.bytes { bits[at / 8] |= (digit - '0') << (at % 8) }
  bits
}

// Writes a tree whose splits are chosen by `picks`, and lists them in the same order.
fn draw(first: Size, end: Size, picks: [u8], edit digits: Text, edit splits: List<Size>) {
  if end - first == 1 {
    digits.add("0")
    return
  }

  split = first + 1 + Int(picks[splits.size]) % (end - first - 1)
  digits.add("1")
  splits.push(split)
  draw(first, split, picks, edit digits, edit splits)
  draw(split, end, picks, edit digits, edit splits)
}

fn Shape.all_splits(self) -> List<Size> {
  var splits = List<Size>(), pending: List<Node> = [@root()]
  while pending.pop() is some(node) {
    if not node.is_fork() { continue }
    splits.push(@split(node))
    pending.extend([@child(node, :later), @child(node, :earlier)])
  }

  splits
}

fn expect_read_back(picks: [u8]) {
  var digits = "", splits = List<Size>()
  draw(0, picks.size + 1, picks, edit digits, edit splits)
  bits = bits_of(digits)
  expect Shape.of(bits, u16(picks.size + 1))?.all_splits() == splits
}

test "any tree is read back from its bits" (picks: List<u8>) { expect_read_back(picks) }

test "chains that lean either way are read back" {
  expect_read_back(List.filled(200, u8(0)))
  expect_read_back(List.filled_by(200, at => u8(199 - at)))
}

test "bits that aren't a tree of the given size are refused" {
  (digits, size) =
    each(("", 0), ("", 1), ("0", 0), ("0", 2), ("100", 3), ("11000", 2), ("11111111", 5))
  bits = bits_of(digits)
  expect Shape.of(bits, u16(size)) is none
}
