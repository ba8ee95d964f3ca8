// The hollow that holds a ball, and how it passes the ball to the next pin.
//
// A ball rolls to the lowest pin beside it, if that's lower than its own. So it's held as long as
// the pins around it, its walls, stay higher. To move it, the hollow is dug out to two pins, and
// only tipped toward the second once that has walls of its own.
import ./grid { Grid, HeightMap, Place }

// A hollow that's forming doesn't have its ball yet.
pub type Stage = forming | resting | digging(Place) | tipping(Place)

pub data Hollow { ball: Place, stage: Stage = :forming }

// The pin that should become the hollow's lowest.
pub fn Hollow.bottom(self) -> Place {
  if @stage is :tipping(to) { to } else { @ball }
}

// The hollow's other pin, if it has two.
pub fn Hollow.shelf(self) -> Place? {
  match @stage {
    :forming | :resting => none
    :digging(to) => to
    :tipping(_) => @ball
  }
}

// The first and last rows that have the hollow's pins or its walls.
pub fn Hollow.row_span(self, grid: Grid) -> (Int, Int) {
  a = @bottom().y
  b = @shelf()?.y else a
  (max(min(a, b) - 1, 0), min(max(a, b) + 1, grid.rows - 1))
}

// Visits each pair of a pin and a wall that must stay above it.
fn Hollow.each_wall(self, grid: Grid, visit: fn(Place, Place)) {
  match @stage {
    :forming => {}
    :resting | :digging(_) => each_neighbor(grid, @ball, none, wall => visit(@ball, wall))
    :tipping(to) => {
      each_neighbor(grid, @ball, to, wall => visit(@ball, wall))
      each_neighbor(grid, to, @ball, wall => visit(to, wall))
    }
  }
}

// Shortens any move in row y's command that would open a wall. This works as the step limit does,
// by where the pins stand now, so it too holds whichever other rows move.
pub inline fn Hollow.keep_walls(self, pins: HeightMap, y: Int, edit next: [u8]) {
  if (y - @ball.y).abs() > 2 { return }  // No wall is further from the ball than this.
  @each_wall(pins.grid, (floor, wall) => {
    if floor.y == y { next[floor.x] = kept_below(next[floor.x], pins.at(wall)) }
    if wall.y == y { next[wall.x] = kept_above(next[wall.x], pins.at(floor)) }
  })
}

fn kept_below(next: u8, wall: u8) -> u8 { min(next, wall - 1) }

fn kept_above(next: u8, floor: u8) -> u8 { max(next, floor + 1) }

// Lets the ball roll, and goes on to the next stage if the pins are ready for it.
pub fn Hollow.settle(edit self, pins: HeightMap) {
  if @stage is :forming {
    if is_walled(pins, @ball, none) { @stage = :resting }
  } else if downhill_from(pins, @ball) is some(to) {
    if @stage != :tipping(to) { panic("a ball's walls stay above it") }
    @ball = to
    @stage = :resting
  } else if @stage is :digging(to) and is_walled(pins, to, @ball) {
    @stage = :tipping(to)
  }
}

// Where gravity takes a ball. It knows nothing of the plan.
fn downhill_from(pins: HeightMap, place: Place) -> Place? {
  (lowest, height) = try lowest_neighbor(pins, place, none)
  if height < pins.at(place) { lowest } else { none }
}

fn is_walled(pins: HeightMap, place: Place, except: Place?) -> Bool {
  (_, height) = lowest_neighbor(pins, place, except) else return true
  height > pins.at(place)
}

// Returns the neighbor and its height, or none on a table so small that there isn't one.
pub fn lowest_neighbor(map: HeightMap, place: Place, except: Place?) -> (Place, u8)? {
  var lowest = place, lowest_height = 256
  each_neighbor(map.grid, place, except, other => {
    if map.at(other) < lowest_height { (lowest, lowest_height) = (other, Int(map.at(other))) }
  })

  (lowest, try u8.of(lowest_height))
}

// The height of the lowest pin beside a place, leaving out one of them. It's 256 if there's none.
pub inline fn lowest_wall(
  grid: Grid,
  place: Place,
  except: Place,
  height_at: fn(Place) -> Int,
) -> Int {
  var lowest = 256
  for other in place.neighbors() {
    if not grid.has(other) { continue }
    is_left_out = (other.x == except.x) & (other.y == except.y)
    lowest = min(lowest, height_at(other) + 256 * Int(is_left_out))
  }

  lowest
}

inline fn each_neighbor(grid: Grid, place: Place, except: Place?, visit: fn(Place)) {
  for other in place.neighbors() {
    if grid.has(other) and other != except { visit(other) }
  }
}

// A pin that goes no further than `next`, on its way from `height` to `target`.
pub data Move { height: u8, next: u8, target: u8 }

// A wall stays above the pin beside it, wherever each of them is on its way.
pub proof fn wall_holds_while_moving(floor: Move, wall: Move, floor_now: u8, wall_now: u8) {
  require floor.height < wall.height, floor.target < wall.target
  require floor.next <= max(floor.height, floor.target), wall.next >= min(wall.height, wall.target)
  require floor_now <= max(floor.height, kept_below(floor.next, wall.height))
  require wall_now >= min(wall.height, kept_above(wall.next, floor.height))

  claim floor_now < wall_now
}
