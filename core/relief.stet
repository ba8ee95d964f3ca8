// Turns a caller's picture into a relief that the pins can take.
import cpu/simd512
import ./grid { Count, HeightMap }

// A hollow has two levels below its walls, so those are kept free under every relief.
pub const lowest_height: u8 = 2

// Makes neighbors differ by at most max_step. The relief lies halfway between the picture with its
// peaks cut down and the picture with its pits filled in, so a cliff becomes a ramp that's centered
// on it, and a picture with no cliffs stays as it is.
pub simd fn fit(edit map: HeightMap, max_step: u8) {
  simd512.enable()
  columns = map.grid.columns
  var has_cliff = false
  for y in 0..map.grid.rows {
    for edit height in map.row(y) { height = max(height, lowest_height) }
    if has_cliff { continue }
    row = map.row(y)
    steepest =
      max(widest_gap(row[1..], row[..columns - 1]), widest_gap(row, map.row(max(y - 1, 0))))
    has_cliff = steepest > max_step
  }

  if has_cliff { smooth(edit map.bytes, columns, max_step) }
}

inline fn widest_gap(a: [u8], b: [u8]) -> u8 {
  require a.size == b.size

  var widest: u8 = 0
  for x in 0..a.size { widest = max(widest, max(a[x], b[x]) - min(a[x], b[x])) }
  widest
}

// Cutting lowers each pin as little as it takes to be at most max_step above its neighbors. Any two
// pins are joined by a shortest path that runs along a row and then a column, so it's enough to cut
// along the rows, and down and up the columns. Filling a pit is cutting a peak upside down.
simd fn smooth(edit cut: [u8], columns: Count, max_step: u8) {
  simd512.enable()
  var filled = cut.map(height => ~height), cutter = RowCutter.new(columns, max_step)
  for start in 0..cut.size by columns {
    cutter.cut_down(edit cut, start)
    cutter.cut_down(edit filled, start)
  }

  for y in reverse 0..cut.size / columns {
    start = y * columns
    if y > 0 {
      cut_beside(edit cut[start - columns..start], cut[start..start + columns], max_step)
      cut_beside(edit filled[start - columns..start], filled[start..start + columns], max_step)
    }

    average(edit cut[start..start + columns], filled[start..start + columns])
  }
}

// Room for a row, between margins that are too high to hold any pin down.
type RowCutter { columns: Size, max_step: u8, margin: Size, row: List<u8>, spare: List<u8> }

fn RowCutter.new(columns: Size, max_step: u8) -> RowCutter {
  margin = if max_step == 0 { columns } else { min(columns, 255 / max_step) }
  row = List.filled(columns + 2 * margin, u8(255))
  RowCutter { columns, max_step, margin, row, spare: row }
}

// Cuts a row along itself, and by the row above it. Going from pin to pin can't use vectors. So
// this compares the whole row with itself shifted by 1, 2, 4 and so on, which add up to every
// distance at which one pin can hold another down.
inline fn RowCutter.cut_down(edit self, edit bytes: [u8], start: Int) {
  (size, margin) = (@columns, @margin)
  @row[margin..][..size].copy_from(bytes[start..start + size])
  var shift = 1
  while shift <= margin {
    rise = u8(shift * @max_step)
    (left, right) = (@row[margin - shift..][..size], @row[margin + shift..][..size])
    middle = @row[margin..][..size]
    edit out = @spare[margin..][..size]
    for x in 0..size {
      out[x] = min(middle[x], min(left[x], right[x]).saturating_add(rise))
    }

    swap(edit @row, edit @spare)
    shift *= 2
  }

  bytes[start..start + size].copy_from(@row[margin..][..size])
  if start > 0 {
    cut_beside(edit bytes[start..start + size], bytes[start - size..start], @max_step)
  }
}

inline fn cut_beside(edit row: [u8], neighbor: [u8], rise: u8) {
  require neighbor.size == row.size

  for x in 0..row.size { row[x] = min(row[x], neighbor[x].saturating_add(rise)) }
}

inline fn average(edit cut: [u8], upside_down: [u8]) {
  require upside_down.size == cut.size

  for x in 0..cut.size { cut[x] = u8((u16(cut[x]) + u16(~upside_down[x])) / 2) }
}
