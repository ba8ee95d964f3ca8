// Why a fitted relief keeps to the step.
part of relief

spec fn only_row_differs(grid: Grid, bytes: [u8], before: [u8], y: Int) -> Bool {
  every place: Place {
    if grid.has(place) and place.y != y { grid.height(bytes, place) == grid.height(before, place) }
  }
}

// Whether the rows from `first` up to `end` keep to the step among themselves.
spec fn is_smooth(grid: Grid, bytes: [u8], first: Int, end: Int, max_step: Int) -> Bool {
  every a: Place, b: Place {
    if grid.has(a)
        and grid.has(b)
        and a.is_beside(b)
        and first <= a.y < end
        and first <= b.y < end {
      grid.height(bytes, a) <= grid.height(bytes, b) + max_step
    }
  }
}

// Whether no pin in the rows before `end` is too far above one that's beside it or in the row
// above.
spec fn is_cut_down(grid: Grid, bytes: [u8], end: Int, max_step: Int) -> Bool {
  every a: Place, b: Place {
    if grid.has(a) and grid.has(b) and a.is_beside(b) and b.y <= a.y < end {
      grid.height(bytes, a) <= grid.height(bytes, b) + max_step
    }
  }
}

// Whether row y has been cut by another row.
spec fn is_cut_by(
  grid: Grid,
  bytes: [u8],
  before: [u8],
  y: Int,
  other: Int,
  max_step: Int,
) -> Bool {
  only_row_differs(grid, bytes, before, y) and every a: Place, b: Place {
    if grid.has(a) and a.y == y and b.x == a.x and b.y == other {
      grid.height(bytes, a) == min(Int(grid.height(before, a)), grid.height(before, b) + max_step)
    }
  }
}

proof fn cut_keeps_smooth(
  grid: Grid,
  bytes: [u8],
  before: [u8],
  y: Int,
  other: Int,
  max_step: Int,
) {
  require 0 <= other < grid.rows, is_cut_by(grid, bytes, before, y, other, max_step)
  require is_smooth(grid, before, y, y + 1, max_step),
    is_smooth(grid, before, other, other + 1, max_step)

  claim is_smooth(grid, bytes, y, y + 1, max_step)
  claim every a: Place {
    if grid.has(a) { grid.height(bytes, a) <= grid.height(before, a) }
  }

  prove every a: Place {
    if grid.has(a) and a.y == y {
      grid.height(bytes, a) == min(
        Int(grid.height(before, a)),
        grid.height(before, Place { x: a.x, y: other }) + max_step,
      )
    }
  }
}

spec fn halfway(grid: Grid, cut: [u8], filled: [u8], place: Place) -> Int {
  (grid.height(cut, place) + 255 - grid.height(filled, place)) / 2
}

// Whether the rows from `first` on keep to the step, and so will the one before, once it's
// averaged.
spec fn is_averaged_from(grid: Grid, cut: [u8], filled: [u8], first: Int, max_step: Int) -> Bool {
  every a: Place, b: Place {
    if grid.has(a) and grid.has(b) and a.is_beside(b) and a.y >= first - 1 and b.y >= first - 1 {
      (if a.y >= first { Int(grid.height(cut, a)) } else { halfway(grid, cut, filled, a) })
        <= (if b.y >= first { Int(grid.height(cut, b)) } else { halfway(grid, cut, filled, b) })
          + max_step
    }
  }
}

spec fn is_smooth_row(row: [u8], max_step: Int) -> Bool {
  every a in 0..row.size, b in 0..row.size {
    if a == b + 1 or b == a + 1 { row[a] <= row[b] + max_step }
  }
}

spec fn has_margins(row: [u8], columns: Int, margin: Int) -> Bool {
  row.size == columns + 2 * margin
    and every i in 0..row.size { margin <= i < margin + columns or row[i] == 255 }
}

// The highest that pin x may be, given the pin at `source`.
spec fn limit_from(picture: [u8], source: Int, x: Int, max_step: Int) -> Int {
  (picture.get(source) else 255) + max(x - source, source - x) * max_step
}

// Whether each pin has been cut by all those less than `reach` away, and no lower than one needs.
spec fn is_cut_within(row: [u8], picture: [u8], reach: Int, max_step: Int) -> Bool {
  opaque

  row.size == picture.size
    and (every x in 0..row.size, source in 0..row.size {
      if x - reach < source < x + reach { row[x] <= limit_from(picture, source, x, max_step) }
    })
    and every x in 0..row.size { is_held_down(row[x], picture, x, max_step) }
}

spec fn is_held_down(height: Int, picture: [u8], x: Int, max_step: Int) -> Bool {
  any source in 0..picture.size { height >= limit_from(picture, source, x, max_step) }
}

spec fn is_shifted_cut(next: [u8], row: [u8], shift: Int, rise: Int) -> Bool {
  next.size == row.size and every x in 0..row.size {
    next[x]
      == min(Int(row[x]), min(row.get(x - shift) else 255, row.get(x + shift) else 255) + rise)
  }
}

proof fn cut_doubles(next: [u8], row: [u8], picture: [u8], shift: Int, max_step: u8) {
  require shift >= 1, is_cut_within(row, picture, shift, max_step)
  require is_shifted_cut(next, row, shift, shift * max_step)

  claim is_cut_within(next, picture, 2 * shift, max_step)

  unfold is_cut_within(row, picture, shift, max_step)
  prove every x in 0..row.size, source in 0..row.size {
    if x - 2 * shift < source < x + 2 * shift {
      next[x] <= limit_from(picture, source, x, max_step)
    }
  } by {
    if source >= x + shift {
      prove row[x + shift] <= limit_from(picture, source, x + shift, max_step)
    } else if source <= x - shift {
      prove row[x - shift] <= limit_from(picture, source, x - shift, max_step)
    }
  }

  prove every x in 0..row.size { is_held_down(next[x], picture, x, max_step) } by {
    if x >= shift {
      held_further(row[x - shift], picture, x - shift, x, next[x], max_step)
    }

    if x + shift < row.size {
      held_further(row[x + shift], picture, x + shift, x, next[x], max_step)
    }
  }
}

proof fn held_further(height: Int, picture: [u8], from: Int, x: Int, next: Int, max_step: u8) {
  require is_held_down(height, picture, from, max_step)

  claim if next >= height + max(x - from, from - x) * max_step {
    is_held_down(next, picture, x, max_step)
  }
}

// A pin that's out of reach is off the row, or too far away to hold another down.
proof fn cut_ends(row: [u8], picture: [u8], reach: Int, max_step: u8) {
  require is_cut_within(row, picture, reach, max_step)
  require reach > row.size or reach * max_step > 255

  claim is_smooth_row(row, max_step)
}
