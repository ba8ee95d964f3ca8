// The hollow that holds a ball, and how it passes the ball to the next pin.
//
// A ball rolls to the lowest pin beside it, if that's lower than its own. So it's held as long as
// the pins around it, its walls, stay higher. To move it, the hollow is dug out to two pins, and
// only tipped toward the second once that has walls of its own.
import ./cover { Span }
import ./grid { Grid, Place }

// A hollow that's forming doesn't have its ball yet.
pub type Stage = forming | resting | digging(Place) | tipping(Place)

pub data Hollow { ball: Place, stage: Stage = :forming }

// The pin that should become the hollow's lowest.
pub fn Hollow.bottom(self) -> Place {
  if @stage is :tipping(to) { to } else { @ball }
}

// The hollow's other pin, if it has two.
pub fn Hollow.shelf(self) -> Place? {
  match @stage {
    :forming | :resting => none
    :digging(to) => to
    :tipping(_) => @ball
  }
}

// The rows that have the hollow's pins or its walls.
pub inline fn Hollow.rows(self, grid: Grid) -> Span {
  a = @bottom().y
  b = @shelf()?.y else a
  Span { start: max(min(a, b) - 1, 0), end: min(max(a, b) + 2, grid.rows) }
}

// A floor is the pin under a ball, or the one that it's being tipped toward. These two shorten a
// move that would bring a floor up to its wall, or a wall down to its floor.
pub inline fn kept_below(next: u8, wall: u8) -> u8 { min(next, wall.saturating_sub(1)) }

pub inline fn kept_above(next: u8, floor: u8) -> u8 { max(next, floor.saturating_add(1)) }

// Lets the ball roll, and returns the hollow at its next stage if the pins are ready for that.
pub inline fn Hollow.settled(self, grid: Grid, height_at: fn(Place) -> Int) -> Hollow? {
  here = height_at(@ball)
  if @stage is :forming {
    if lowest_wall(grid, @ball, @ball, height_at) <= here { return none }
    return Hollow { ball: @ball, stage: :resting }
  }

  // Gravity knows nothing of the plan, and takes the ball to its lowest neighbor.
  to = if @stage is :tipping(place) { place } else { @ball }
  wall = lowest_wall(grid, @ball, to, height_at)
  if wall < here { panic("a ball's walls stay above it") }
  if height_at(to) < here { return Hollow { ball: to, stage: :resting } }

  :digging(next) = @stage else return none
  if lowest_wall(grid, next, @ball, height_at) <= height_at(next) { return none }
  Hollow { ball: @ball, stage: :tipping(next) }
}

// The height of the lowest pin beside a place, leaving out one of them. It's 256 if there's none.
pub inline fn lowest_wall(
  grid: Grid,
  place: Place,
  except: Place,
  height_at: fn(Place) -> Int,
) -> Int {
  var lowest = 256
  for other in place.neighbors() {
    if not grid.has(other) { continue }
    is_left_out = (other.x == except.x) & (other.y == except.y)
    lowest = min(lowest, height_at(other) + 256 * Int(is_left_out))
  }

  lowest
}

// A pin that goes no further than `next`, on its way from `height` to `target`.
pub data Move { height: u8, next: u8, target: u8 }

// A wall stays above the pin beside it, wherever each of them is on its way.
pub proof fn wall_holds_while_moving(floor: Move, wall: Move, floor_now: u8, wall_now: u8) {
  require floor.height < wall.height, floor.target < wall.target
  require floor.next <= max(floor.height, floor.target), wall.next >= min(wall.height, wall.target)
  require floor_now <= max(floor.height, kept_below(floor.next, wall.height))
  require wall_now >= min(wall.height, kept_above(wall.next, floor.height))

  claim floor_now < wall_now
}
