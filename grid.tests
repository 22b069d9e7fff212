type Position = u16 where it < 11

test "a grid holds what was put in it, and is blank elsewhere" (
  puts: List<(Position, Position, Cell)>,
) {
  var grid = Grid.new(11), model = Map<(Int, Int), Cell>()
  for (a, b, value) in puts {
    (first, end) = (min(a, b), Int(max(a, b)) + 1)
    grid.widen(first, end)
    grid.put(first, end, value)
    model[(Int(first), end)] = value
  }

  for first in 0..13 {
    for end in 0..13 {
      expect grid.get(u16(first), end) == (model.get((first, end)) else blank)
    }
  }
}

test "the longest list's last range has a cell" {
  var grid = Grid.new(65_535)
  grid.widen(65_534, 65_535)
  grid.put(65_534, 65_535, -1)
  expect grid.get(65_534, 65_535) == -1
  expect grid.get(65_533, 65_535) == blank
}
