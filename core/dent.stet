// The shape that one hollow presses into a relief: a funnel around each of its pins, whose sides
// rise by max_step.
import ./cover { Span }
import ./grid { Grid, HeightMap, Place, steps_add_up }
import ./hollow { Hollow }

// Some rows and columns of the table.
pub data Patch { columns: Span, rows: Span }

pub spec fn Patch.has(self, place: Place) -> Bool { @columns.has(place.x) and @rows.has(place.y) }

pub spec fn Patch.is_on(self, grid: Grid) -> Bool {
  0 <= @columns.start < @columns.end <= grid.columns and 0 <= @rows.start < @rows.end <= grid.rows
}

pub inline fn Patch.joined(self, other: Patch) -> Patch {
  Patch { columns: @columns.joined(other.columns), rows: @rows.joined(other.rows) }
}

pub inline fn Patch.overlaps(self, other: Patch) -> Bool {
  @columns.overlaps(other.columns) & @rows.overlaps(other.rows)
}

pub data Funnel { center: Place, level: u8 }

pub spec fn Funnel.height(self, place: Place, max_step: u8) -> Int {
  @level + @center.moves_to(place) * max_step
}

inline fn Funnel.height_at(self, place: Place, max_step: u8) -> Int {
  claim result == @height(place, max_step)

  @level + @center.distance_to(place) * max_step
}

// A hollow of one pin has the same center for both.
pub data Dent { bottom: Funnel, shelf: Funnel }

pub spec fn Dent.height(self, place: Place, max_step: u8) -> Int {
  opaque

  min(@bottom.height(place, max_step), @shelf.height(place, max_step))
}

pub spec fn Dent.is_for(self, hollow: Hollow) -> Bool {
  is_tipped = hollow.stage is :tipping
  @bottom.center == (if is_tipped { hollow.next } else { hollow.ball })
    and @shelf.center == if is_tipped { hollow.ball } else { hollow.next }
}

// Whether a place has to be higher than the dent's bottom or its shelf, and a height there isn't.
pub spec fn Dent.is_breached(self, place: Place, height: Int) -> Bool {
  (place.is_beside(@bottom.center) and height <= @bottom.level)
    or (place.is_beside(@shelf.center) and place != @bottom.center and height <= @shelf.level)
}

// Whether the bottom is below the shelf beside it, if it has one, and both are below the relief
// around them.
pub spec fn Dent.is_dug_into(self, relief: HeightMap) -> Bool {
  relief.grid.has(@bottom.center)
    and relief.grid.has(@shelf.center)
    and (if @bottom.center == @shelf.center {
      @bottom.level <= @shelf.level
    } else {
      @bottom.center.is_beside(@shelf.center) and @bottom.level < @shelf.level
    })
    and every place: Place {
      if relief.grid.has(place) { not @is_breached(place, relief.height(place)) }
    }
}

// Whether another dent leaves this one its walls.
pub spec fn Dent.is_clear_of(self, other: Dent, grid: Grid, max_step: u8) -> Bool {
  every place: Place {
    if grid.has(place) { not @is_breached(place, other.height(place, max_step)) }
  }
}

// A dent's own sides rise from its floors.
pub proof fn dent_has_walls(
  dent: Dent,
  relief: HeightMap,
  hollow: Hollow,
  floor: Place,
  wall: Place,
  max_step: u8,
) {
  require dent.is_dug_into(relief), dent.is_for(hollow), max_step > 0
  require hollow.has_floor(floor), wall.is_beside(floor), not hollow.has_floor(wall)

  spec height = dent.height(floor, max_step)

  claim height < dent.height(wall, max_step), dent.is_breached(wall, height)
}

pub proof fn dent_keeps_step(dent: Dent, a: Place, b: Place, max_step: u8) {
  require a.is_beside(b)

  claim dent.height(a, max_step) <= dent.height(b, max_step) + max_step
}

// The dent that a hollow makes if no other is near. Where the relief is low, it's only as deep as
// the pins can go, and on a slope it has to be deeper to be below its walls.
pub inline fn Dent.alone(hollow: Hollow, relief: HeightMap, depth: u8) -> Dent {
  proved require hollow.is_on(relief.grid)

  claim result.is_for(hollow), result.is_dug_into(relief)

  (bottom, shelf) = hollow.bottom_and_shelf()
  (over_bottom, around_bottom) = relief.grid.heights_around(relief.bytes, bottom)
  (over_shelf, around_shelf) = relief.grid.heights_around(relief.bytes, shelf)
  is_bottom = [bottom.x < shelf.x, bottom.x > shelf.x, bottom.y < shelf.y, bottom.y > shelf.y]
  var bottom_level = max(over_bottom - depth, 0)
  var shelf_level = min(max(over_shelf - depth, 0) + 1, over_shelf)
  for side in 0..4 {
    bottom_level = min(bottom_level, around_bottom[side] - 1)
    shelf_level = min(shelf_level, around_shelf[side] - 1 + 256 * Int(is_bottom[side]))
  }

  Dent.new(bottom, bottom_level, shelf, shelf_level)
}

// The bottom is put below the shelf, if it isn't already.
inline fn Dent.new(bottom: Place, bottom_level: Int, shelf: Place, shelf_level: Int) -> Dent {
  has_shelf = (shelf.x != bottom.x) | (shelf.y != bottom.y)
  Dent {
    bottom: Funnel { center: bottom, level: u8(min(bottom_level, shelf_level - Int(has_shelf))) },
    shelf: Funnel { center: shelf, level: u8(shelf_level) },
  }
}

// Goes deeper if another dent has lowered this one's walls, and returns true if it had to.
pub inline fn Dent.sink_beside(edit self, other: Dent, max_step: u8) -> Bool {
  claim @bottom.center == old @bottom.center, @shelf.center == old @shelf.center
  claim @bottom.level <= old @bottom.level, @shelf.level <= old @shelf.level
  claim not result or @bottom.level + Int(@bottom.center != @shelf.center) <= @shelf.level
  claim result or self == old self
  claim result or every place: Place { not @is_breached(place, other.height(place, max_step)) }

  bottom_level = min(other.lowest_beside(@bottom.center, max_step) - 1, Int(@bottom.level))

  // If the shelf's lowest neighbor is the bottom, and not a wall, this still leaves the shelf's
  // funnel no lower than the bottom's.
  shelf_level = min(other.lowest_beside(@shelf.center, max_step) - 1, Int(@shelf.level))
  if (bottom_level == @bottom.level) & (shelf_level == @shelf.level) { return false }
  self = Dent.new(@bottom.center, bottom_level, @shelf.center, shelf_level)
  true
}

// Whether another dent leaves this one no room to rise.
pub inline fn Dent.is_held_down_by(self, other: Dent, max_step: u8) -> Bool {
  other.lowest_beside(@bottom.center, max_step) - 1 <= @bottom.level
    or other.lowest_beside(@shelf.center, max_step) - 1 <= @shelf.level
}

// The dent's height at the lowest neighbor of a place outside its hollow.
inline fn Dent.lowest_beside(self, place: Place, max_step: u8) -> Int {
  claim every near: Place {
    if near.is_beside(place) { result <= @height(near, max_step) }
  }

  min(@bottom.height_at(place, max_step), @shelf.height_at(place, max_step)) - max_step
}

// The rows in which the dent lowers any pin. The relief is no steeper than a funnel, so it's enough
// to look above and below the centers, as far as the first row that's already low enough.
pub inline fn Dent.lowered_rows(self, relief: HeightMap, max_step: u8) -> Span {
  proved require relief.keeps_step(max_step)

  claim relief.grid.has(@bottom.center), relief.grid.has(@shelf.center)
  claim 0 <= result.start, result.end <= relief.grid.rows
  claim every place: Place {
    if relief.grid.has(place) and @height(place, max_step) < relief.height(place) {
      result.has(place.y)
    }
  }

  first = min(@bottom.center.y, @shelf.center.y)
  last = max(@bottom.center.y, @shelf.center.y)
  Span {
    start: first + 1 - @count_lowered(relief, max_step, first, -1),
    end: last + @count_lowered(relief, max_step, last, 1),
  }
}

inline fn Dent.count_lowered(self, relief: HeightMap, max_step: u8, y: Int, direction: Int) -> Int {
  proved require relief.keeps_step(max_step)
  proved require (direction == -1 and y == min(@bottom.center.y, @shelf.center.y))
    or (direction == 1 and y == max(@bottom.center.y, @shelf.center.y))

  claim 0 <= y < relief.grid.rows,
    0 <= result <= if direction < 0 { y + 1 } else { relief.grid.rows - y }
  claim 0 <= @bottom.center.x < relief.grid.columns, 0 <= @shelf.center.x < relief.grid.columns
  claim every place: Place {
    if relief.grid.has(place)
        and (if direction < 0 { y - place.y } else { place.y - y }) >= result {
      relief.height(place) <= @height(place, max_step)
    }
  }

  (a, b) = (Place { x: @bottom.center.x, y }, Place { x: @shelf.center.x, y })
  var a_at = relief.grid.index_of(a), a_level = @bottom.height_at(a, max_step)
  var b_at = relief.grid.index_of(b), b_level = @shelf.height_at(b, max_step)
  rows_left = if direction < 0 { y + 1 } else { relief.grid.rows - y }
  for count in 0..rows_left {
    spec row = if direction < 0 { y - count } else { y + count }

    invariant a_at == row * relief.grid.columns + a.x, b_at == row * relief.grid.columns + b.x
    invariant a_level == @bottom.height(a, max_step) + count * max_step
    invariant b_level == @shelf.height(b, max_step) + count * max_step

    if (relief.bytes[a_at] <= a_level) & (relief.bytes[b_at] <= b_level) {
      proof {
        clear_beyond(@bottom, relief, max_step, Place { x: a.x, y: row }, direction)
        clear_beyond(@shelf, relief, max_step, Place { x: b.x, y: row }, direction)
      }

      return count
    }

    a_at += direction * relief.grid.columns
    b_at += direction * relief.grid.columns
    a_level += max_step
    b_level += max_step
  }

  rows_left
}

// Once a funnel has come up through the relief, straight above or below its center, it stays there.
proof fn clear_beyond(
  funnel: Funnel,
  relief: HeightMap,
  max_step: u8,
  edge: Place,
  direction: Int,
) {
  require relief.keeps_step(max_step), relief.grid.has(edge), edge.x == funnel.center.x
  require if direction < 0 { edge.y <= funnel.center.y } else { edge.y >= funnel.center.y }
  require relief.height(edge) <= funnel.height(edge, max_step)

  claim every place: Place {
    if relief.grid.has(place)
        and (if direction < 0 { place.y <= edge.y } else { place.y >= edge.y }) {
      relief.height(place) <= funnel.height(place, max_step)
    }
  } by {
    steps_add_up(relief.grid, relief.bytes, max_step, place, edge)
  }
}

// A patch that has the hollow, its walls, and each pin that it lowers.
pub inline fn Dent.patch(self, lowered_rows: Span, grid: Grid, max_step: u8) -> Patch {
  proved require @bottom.level <= @shelf.level, grid.has(@bottom.center), grid.has(@shelf.center)
  proved require 0 <= lowered_rows.start, lowered_rows.end <= grid.rows

  claim result.is_on(grid)
  claim every place: Place {
    if grid.has(place) and @is_breached(place, 0) { result.has(place) }
  }

  claim every place: Place {
    if grid.has(place) and lowered_rows.has(place.y) and @height(place, max_step) < 255 {
      result.has(place)
    }
  }

  (a, b) = (@bottom.center, @shelf.center)
  reach = max(Int((255 - @bottom.level) / max_step), 1)
  Patch {
    columns: around(a.x, b.x, reach, grid.columns),
    rows: around(a.y, b.y, 1, grid.rows).joined(lowered_rows),
  }
}

inline fn around(a: Int, b: Int, reach: Int, size: Int) -> Span {
  Span { start: max(min(a, b) - reach, 0), end: min(max(a, b) + reach + 1, size) }
}
