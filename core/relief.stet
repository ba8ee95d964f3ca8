// Turns a caller's picture into a relief that the pins can take.
import cpu/simd512
import ./grid { Grid, HeightMap, Place }

part proofs/relief

// A hollow has two levels below its walls, so those are kept free under every relief.
pub const lowest_height: u8 = 2

// Makes neighbors differ by at most max_step. The relief lies halfway between the picture with its
// peaks cut down and the picture with its pits filled in, so a cliff becomes a ramp that's centered
// on it, and a picture with no cliffs stays as it is.
pub simd fn fit(edit map: HeightMap, max_step: u8) {
  require map.bytes.size == map.grid.pin_count()

  claim map.grid == old map.grid, map.bytes.size == (old map.bytes).size
  claim map.grid.keeps_step(map.bytes, max_step)

  simd512.enable()
  grid = map.grid
  var has_cliff = false
  for y in 0..grid.rows {
    invariant has_cliff or is_smooth(grid, map.bytes, 0, y, max_step)

    raise_row(edit map.bytes, grid, y)
    if not has_cliff { has_cliff = has_cliff_at(map.bytes, grid, y, max_step) }
  }

  if has_cliff { smooth(edit map.bytes, grid, max_step) }
}

inline fn raise_row(edit bytes: [u8], grid: Grid, y: Size) {
  claim only_row_differs(grid, bytes, old bytes, y)

  for edit height in bytes[y * grid.columns..][..grid.columns] {
    height = max(height, lowest_height)
  }
}

// Whether there's a cliff along a row, or between it and the row above.
inline fn has_cliff_at(bytes: [u8], grid: Grid, y: Size, max_step: u8) -> Bool {
  claim result or every a: Place, b: Place {
    if grid.has(a) and grid.has(b) and a.is_beside(b) and max(a.y, b.y) == y {
      grid.height(bytes, a) <= grid.height(bytes, b) + max_step
    }
  }

  columns = grid.columns
  (row, above) = (bytes[y * columns..][..columns], bytes[max(y - 1, 0) * columns..][..columns])
  max(widest_gap(row[1..], row[..columns - 1]), widest_gap(row, above)) > max_step
}

inline fn widest_gap(a: [u8], b: [u8]) -> u8 {
  require a.size == b.size

  claim every x in 0..a.size { a[x] <= b[x] + result and b[x] <= a[x] + result }

  var widest: u8 = 0
  for x in 0..a.size { widest = max(widest, max(a[x], b[x]) - min(a[x], b[x])) }
  widest
}

// Cutting lowers each pin as little as it takes to be at most max_step above its neighbors. Any two
// pins are joined by a shortest path that runs along a row and then a column, so it's enough to cut
// along the rows, and down and up the columns. Filling a pit is cutting a peak upside down.
simd fn smooth(edit cut: [u8], grid: Grid, max_step: u8) {
  require cut.size == grid.pin_count()

  claim grid.keeps_step(cut, max_step)

  simd512.enable()
  var filled = cut.map(height => ~height), cutter = RowCutter.new(grid.columns, max_step)
  for y in 0..grid.rows {
    // The rows that are done only have cliffs that fall toward the next row.
    invariant is_cut_down(grid, cut, y, max_step), is_cut_down(grid, filled, y, max_step)

    cutter.cut_down(edit cut, grid, y)
    cutter.cut_down(edit filled, grid, y)
  }

  for y in reverse 0..grid.rows {
    invariant is_averaged_from(grid, cut, filled, y, max_step)

    if y > 0 {
      cut_up(edit cut, grid, y, max_step)
      cut_up(edit filled, grid, y, max_step)
    }

    average(edit cut, filled, grid, y)
  }
}

// Room for a row, between margins that are too high to hold any pin down.
type RowCutter { columns: Size, max_step: u8, margin: Size, row: List<u8>, spare: List<u8> }
  claim @margin == @columns or (@margin + 1) * @max_step > 255
  claim has_margins(@row, @columns, @margin), has_margins(@spare, @columns, @margin)

fn RowCutter.new(columns: Size, max_step: u8) -> RowCutter {
  claim result.columns == columns, result.max_step == max_step

  margin = if max_step == 0 { columns } else { min(columns, 255 / max_step) }
  row = List.filled(columns + 2 * margin, u8(255))
  RowCutter { columns, max_step, margin, row, spare: row }
}

// Cuts a row along itself, and by the row above it.
inline fn RowCutter.cut_down(edit self, edit bytes: [u8], grid: Grid, y: Size) {
  proved require @columns == grid.columns, is_cut_down(grid, bytes, y, @max_step), y < grid.rows

  claim @columns == old @columns, @max_step == old @max_step
  claim is_cut_down(grid, bytes, y + 1, @max_step)

  (start, size) = (y * grid.columns, grid.columns)
  @cut_along(edit bytes[start..start + size])
  if y > 0 {
    spec before = bytes
    cut_beside(edit bytes[start..start + size], bytes[start - size..start], @max_step)
    proof cut_keeps_smooth(grid, bytes, before, y, y - 1, @max_step)
  }
}

// Going from pin to pin can't use vectors. So this compares the whole row with itself shifted by 1,
// 2, 4 and so on, which add up to every distance at which one pin can hold another down.
inline fn RowCutter.cut_along(edit self, edit heights: [u8]) {
  claim @columns == old @columns, @max_step == old @max_step
  claim is_smooth_row(heights, @max_step)

  (size, margin) = (@columns, @margin)
  @row[margin..][..size].copy_from(heights)
  var shift = 1
  while shift <= margin {
    // Each pass doubles the distance from which a pin has been cut.
    invariant is_cut_within(@row[margin..][..size], heights, shift, @max_step)

    cut_shifted(edit @spare[margin..][..size], @row, margin, shift, u8(shift * @max_step))
    proof cut_doubles(@spare[margin..][..size], @row[margin..][..size], heights, shift, @max_step)
    swap(edit @row, edit @spare)
    shift *= 2
  }

  proof cut_ends(@row[margin..][..size], heights, shift, @max_step)
  heights.copy_from(@row[margin..][..size])
}

inline fn cut_shifted(edit out: [u8], row: [u8], margin: Size, shift: Size, rise: u8) {
  proved require has_margins(row, out.size, margin)

  claim is_shifted_cut(out, row[margin..][..out.size], shift, rise)

  size = out.size
  (left, right) = (row[margin - shift..][..size], row[margin + shift..][..size])
  middle = row[margin..][..size]
  for x in 0..size {
    out[x] = min(middle[x], min(left[x], right[x]).saturating_add(rise))
  }
}

// Cuts the row above row y by it.
inline fn cut_up(edit bytes: [u8], grid: Grid, y: Size, max_step: u8) {
  proved require is_cut_down(grid, bytes, y + 1, max_step), 0 < y < grid.rows

  claim only_row_differs(grid, bytes, old bytes, y - 1)
  claim is_cut_down(grid, bytes, y, max_step), is_smooth(grid, bytes, y - 1, y + 1, max_step)

  (start, size) = (y * grid.columns, grid.columns)
  cut_beside(edit bytes[start - size..start], bytes[start..start + size], max_step)
  proof cut_keeps_smooth(grid, bytes, old bytes, y - 1, y, max_step)
}

inline fn cut_beside(edit row: [u8], neighbor: [u8], rise: u8) {
  require neighbor.size == row.size

  claim every x in 0..row.size { row[x] == min((old row)[x], neighbor[x] + rise) }

  for x in 0..row.size { row[x] = min(row[x], neighbor[x].saturating_add(rise)) }
}

inline fn average(edit cut: [u8], filled: [u8], grid: Grid, y: Size) {
  claim only_row_differs(grid, cut, old cut, y)
  claim every place: Place {
    if grid.has(place) and place.y == y {
      grid.height(cut, place) == halfway(grid, old cut, filled, place)
    }
  }

  edit row = cut[y * grid.columns..][..grid.columns]
  upside_down = filled[y * grid.columns..][..grid.columns]
  for x in 0..row.size { row[x] = u8((u16(row[x]) + u16(~upside_down[x])) / 2) }
}
