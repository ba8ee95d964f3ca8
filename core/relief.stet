// Turns a caller's picture into a relief that the pins can take.
import ./grid { HeightMap }

// A hollow has two levels below its walls, so those are kept free under every relief.
pub const lowest_height: u8 = 2

// Returns a relief in which neighbors differ by at most max_step. It lies halfway between the
// picture with its peaks cut down and the picture with its pits filled in, so a cliff becomes a
// ramp that's centered on it, and a picture with no cliffs stays as it is.
pub fn fit(take picture: HeightMap, max_step: u8) -> HeightMap {
  fit_in_place(edit picture, max_step)
  picture
}

pub simd fn fit_in_place(edit cut: HeightMap, max_step: u8) {
  for edit height in cut.bytes { height = max(height, lowest_height) }

  // Filling a pit is cutting a peak upside down.
  var filled = HeightMap { grid: cut.grid, bytes: cut.bytes.map(height => ~height) }
  cut_peaks(edit cut, max_step)
  cut_peaks(edit filled, max_step)
  for i in 0..cut.bytes.size {
    cut.bytes[i] = u8((u16(cut.bytes[i]) + u16(~filled.bytes[i])) / 2)
  }
}

// Lowers each pin as little as it takes to be at most max_step above its neighbors. Any two pins
// are joined by a shortest path that runs along a row and then a column, so it's enough to cut
// along the rows, and then down and up the columns.
simd fn cut_peaks(edit map: HeightMap, max_step: u8) {
  columns = map.grid.columns
  var spare = List.filled(columns, u8(0))
  for y in 0..map.grid.rows { cut_along(edit map.row(y), edit spare, max_step) }
  for y in 1..map.grid.rows {
    start = y * columns
    cut_beside(edit map.bytes[start..start + columns], map.bytes[start - columns..start], max_step)
  }

  for y in reverse 1..map.grid.rows {
    start = y * columns
    cut_beside(edit map.bytes[start - columns..start], map.bytes[start..start + columns], max_step)
  }
}

// Going from pin to pin can't use vectors. So this compares the whole row with itself shifted by
// 1, 2, 4 and so on, which add up to every distance at which one pin can hold another down.
inline fn cut_along(edit row: [u8], edit spare: [u8], max_step: u8) {
  var shift = 1
  while shift < row.size and u8.of(shift * max_step) is some(rise) {
    spare.copy_from(row)
    cut_beside(edit row[shift..], spare[..row.size - shift], rise)
    cut_beside(edit row[..row.size - shift], spare[shift..], rise)
    shift *= 2
  }
}

inline fn cut_beside(edit row: [u8], neighbor: [u8], rise: u8) {
  require neighbor.size == row.size

  for x in 0..row.size { row[x] = min(row[x], neighbor[x].saturating_add(rise)) }
}
