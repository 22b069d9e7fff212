// Holds a number for each range of phrases, laid out for a search that would wait on memory.
//
// Trying a range's splits reads along the row of ranges that share its first phrase, and down the
// column of those that share its end. With a list for each row, every step down would fetch other
// memory. So the rows are in strips, where the cells of one column lie side by side.

// Four cells fill a cache line. Taller strips were no faster.
const strip_height = 4

// What a cell holds until something is put in it.
pub const blank = i128(1) << 121

pub type Cell = i128 where -blank <= it <= blank

// A strip's first column is for the end that equals its first row.
type Strip = List<[Cell; strip_height]>

pub type Grid { strips: List<Strip> }

pub fn Grid.new(rows: Size) -> Grid {
  claim result.has_room_for_rows(rows)
  claim every first: Int, end: Int { result.cell(first, end) == blank }

  Grid { strips: List<Strip>.filled(rows.ceil_div(strip_height), []) }
}

pub inline fn Grid.get(self, first: u16, end: Size) -> Cell {
  claim result == @cell(first, end)

  column = @strips.get(first / strip_height)?.get(column_of(first, end)) else return blank
  column[first % strip_height]
}

// Makes room in one row for the ranges that end at `last_end` or before it.
pub fn Grid.widen(edit self, first: u16, last_end: Size) {
  proved require @has_room_for_rows(Int(first) + 1) and first < last_end <= 65_535
  claim @has_room_in_row(first, last_end) and @strips.size == old @strips.size
  claim every row: Int, end: Int { @cell(row, end) == (old self).cell(row, end) }

  @strips[first / strip_height].grow_to(column_of(first, last_end) + 1, [blank; strip_height])
}

pub inline fn Grid.put(edit self, first: u16, end: Size, value: Cell) {
  proved require first < end and @has_room_in_row(first, end)
  claim @strips.size == old @strips.size
  claim every last_end: Int {
    @has_room_in_row(first, last_end) == (old self).has_room_in_row(first, last_end)
  }

  claim every row: Int, other_end: Int {
    @cell(row, other_end)
      == if row == first and other_end == end { value } else { (old self).cell(row, other_end) }
  }

  @strips[first / strip_height][column_of(first, end)][first % strip_height] = value
}

inline fn column_of(first: u16, end: Size) -> Int { end - first / strip_height * strip_height }

pub spec fn Grid.cell(self, first: Int, end: Int) -> Int {
  opaque

  if first < 0 { return blank }
  strip = @strips.get(first / strip_height) else return blank
  column = strip.get(end - first / strip_height * strip_height) else return blank
  column[first % strip_height]
}

pub spec fn Grid.has_room_for_rows(self, rows: Int) -> Bool { rows <= strip_height * @strips.size }

pub spec fn Grid.has_room_in_row(self, first: u16, last_end: Int) -> Bool {
  @strips.get(first / strip_height) is some(strip)
    and last_end < first / strip_height * strip_height + strip.size
}
