test "it goes down and comes back the same way" {
  // The bits 1 1 0 1 0 0 0 are the tree ((a (b c)) d).
  bits = [u8(0b0001011)]
  var cursor = Cursor.new(try Shape.of(bits, 4))
  cursor.go(:earlier)
  cursor.go(:later)
  cursor.go(:later)
  expect cursor.node == Node { at: 5, first: 2, end: 3 }

  cursor.back_up()
  expect cursor.node == Node { at: 3, first: 1, end: 3 }
  cursor.back_up()
  expect cursor.node == Node { at: 1, first: 0, end: 3 }
  cursor.back_up()
  expect cursor.is_at_root()
}
