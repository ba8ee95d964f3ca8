// The shape that one hollow presses into a relief: a funnel around each of its pins, whose sides
// rise by max_step.
import ./cover { Span }
import ./grid { Grid, HeightMap, Place }
import ./hollow { Hollow, lowest_wall }

// Some rows and columns of the table.
pub data Patch { columns: Span, rows: Span }

pub inline fn Patch.joined(self, other: Patch) -> Patch {
  Patch { columns: @columns.joined(other.columns), rows: @rows.joined(other.rows) }
}

pub inline fn Patch.overlaps(self, other: Patch) -> Bool {
  @columns.overlaps(other.columns) & @rows.overlaps(other.rows)
}

pub data Funnel { center: Place, level: u8 }

inline fn Funnel.height_at(self, place: Place, max_step: u8) -> Int {
  @level + @center.distance_to(place) * max_step
}

// A hollow of one pin has the same center for both.
pub data Dent { bottom: Funnel, shelf: Funnel }

// The dent that a hollow makes if no other is near. Where the relief is low, it's only as deep as
// the pins can go, and on a slope it has to be deeper to be below its walls.
pub inline fn Dent.alone(hollow: Hollow, relief: HeightMap, depth: u8) -> Dent {
  bottom = hollow.bottom()
  shelf = hollow.shelf() else bottom
  surface = relief.at(shelf)
  var dent = Dent {
    bottom: Funnel { center: bottom, level: relief.at(bottom).saturating_sub(depth) },
    shelf: Funnel {
      center: shelf,
      level: min(surface, surface.saturating_sub(depth).saturating_add(1)),
    },
  }

  _ = dent.sink(relief.grid, place => relief.at(place))
  dent
}

// Goes deeper if another dent has lowered this one's walls, and returns true if it had to.
pub inline fn Dent.sink_beside(edit self, other: Dent, grid: Grid, max_step: u8) -> Bool {
  // The walls are within 2 of this bottom, and the other's shelf is within 1 of its own.
  distance = @bottom.center.distance_to(other.bottom.center)
  if other.bottom.level + (distance - 3) * max_step > @shelf.level { return false }
  @sink(grid, place => {
    min(other.bottom.height_at(place, max_step), other.shelf.height_at(place, max_step))
  })
}

// Puts both pins below their walls, and the bottom below the shelf. Returns true if either moved.
inline fn Dent.sink(edit self, grid: Grid, height_at: fn(Place) -> Int) -> Bool {
  (bottom, shelf) = (@bottom.center, @shelf.center)
  shelf_level = min(Int(@shelf.level), lowest_wall(grid, shelf, bottom, height_at) - 1)
  ceiling = min(lowest_wall(grid, bottom, shelf, height_at) - 1, shelf_level - Int(shelf != bottom))
  has_moved = (shelf_level < @shelf.level) | (ceiling < @bottom.level)
  @shelf.level = u8(shelf_level)
  @bottom.level = u8(min(Int(@bottom.level), ceiling))
  has_moved
}

// The rows in which the dent lowers any pin. The relief is no steeper than a funnel, so it's enough
// to look above and below the centers, as far as the first row that's already low enough.
pub inline fn Dent.lowered_rows(self, relief: HeightMap, max_step: u8) -> Span {
  first = min(@bottom.center.y, @shelf.center.y)
  last = max(@bottom.center.y, @shelf.center.y)
  Span {
    start: first + 1 - @count_lowered(relief, max_step, first, -1),
    end: last + @count_lowered(relief, max_step, last, 1),
  }
}

inline fn Dent.count_lowered(self, relief: HeightMap, max_step: u8, y: Int, direction: Int) -> Int {
  (a, b) = (Place { x: @bottom.center.x, y }, Place { x: @shelf.center.x, y })
  var a_at = relief.grid.index_of(a), a_level = @bottom.height_at(a, max_step)
  var b_at = relief.grid.index_of(b), b_level = @shelf.height_at(b, max_step)
  rows_left = if direction < 0 { y + 1 } else { relief.grid.rows - y }
  for count in 0..rows_left {
    if (relief.bytes[a_at] <= a_level) & (relief.bytes[b_at] <= b_level) { return count }
    a_at += direction * relief.grid.columns
    b_at += direction * relief.grid.columns
    a_level += max_step
    b_level += max_step
  }

  rows_left
}

// A patch that has the hollow, its walls, and each pin that it lowers.
pub inline fn Dent.patch(self, lowered_rows: Span, grid: Grid, max_step: u8) -> Patch {
  (a, b) = (@bottom.center, @shelf.center)
  reach = max(Int((255 - @bottom.level) / max_step), 1)
  Patch {
    columns: around(a.x, b.x, reach, grid.columns),
    rows: around(a.y, b.y, 1, grid.rows).joined(lowered_rows),
  }
}

inline fn around(a: Int, b: Int, reach: Int, size: Int) -> Span {
  Span { start: max(min(a, b) - reach, 0), end: min(max(a, b) + reach + 1, size) }
}
