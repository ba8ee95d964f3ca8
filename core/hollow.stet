// The hollow that holds a ball, and how it passes the ball to the next pin.
//
// A ball rolls to the lowest pin beside it, if that's lower than its own. So it's held as long as
// the pins around it, its walls, stay higher. To move it, the hollow is dug out to two pins, and
// only tipped toward the second once that has walls of its own.
import ./grid { Grid, Place }

// A hollow that's forming doesn't have its ball yet.
pub type Stage = forming | resting | digging | tipping

// `next` is the pin that the ball is being passed to, or else its own.
pub data Hollow { ball: Place, next: Place, stage: Stage }

pub inline fn Hollow.at(place: Place, stage: Stage) -> Hollow {
  Hollow { ball: place, next: place, stage }
}

pub spec fn Hollow.is_hopping(self) -> Bool { @stage is :digging | :tipping }

pub spec fn Hollow.is_on(self, grid: Grid) -> Bool {
  grid.has(@ball)
    and grid.has(@next)
    and if @is_hopping() { @next.is_beside(@ball) } else { @next == @ball }
}

// Whether a ball at a place would touch this one, at either end of its hop.
pub spec fn Hollow.touches(self, place: Place) -> Bool {
  @ball.touches(place) or @next.touches(place)
}

pub spec fn Hollow.has_floor(self, place: Place) -> Bool {
  (@stage is not :forming and place == @ball) or (@stage is :tipping and place == @next)
}

// Whether the hollow's floors stay below all their walls on the way from one map to another,
// wherever each pin has got to.
pub spec fn Hollow.keeps_walls_between(self, grid: Grid, from: [u8], to: [u8]) -> Bool {
  every floor: Place, wall: Place {
    if @has_floor(floor) and grid.has(wall) and wall.is_beside(floor) and not @has_floor(wall) {
      max(grid.height(from, floor), grid.height(to, floor))
        < min(grid.height(from, wall), grid.height(to, wall))
    }
  }
}

pub spec fn Hollow.has_walls(self, grid: Grid, heights: [u8]) -> Bool {
  @keeps_walls_between(grid, heights, heights)
}

// How many of the hollow's pins are in a row.
pub spec fn Hollow.pins_in(self, y: Int) -> Int {
  Int(@ball.y == y) + Int(@is_hopping() and @next.y == y)
}

// Whether a row has one of the hollow's pins, or one of their walls.
pub spec fn Hollow.is_held_by(self, y: Int) -> Bool {
  y - 1 <= @ball.y <= y + 1 or y - 1 <= @next.y <= y + 1
}

// The pin that should become the hollow's lowest, and its other pin. Those are the same if it has
// only one. This has no branch, since the stages come in no order that a processor could predict.
pub inline fn Hollow.bottom_and_shelf(self) -> (Place, Place) {
  pins = [@ball, @next]
  tipped = Int(@stage is :tipping)
  (pins[tipped], pins[1 - tipped])
}

// A floor is the pin under a ball, or the one that it's being tipped toward. These two shorten a
// move that would bring a floor up to its wall, or a wall down to its floor. They never lengthen
// or reverse one, so the step limit doesn't depend on the walls.
pub inline fn kept_below(next: u8, height: u8, wall: u8) -> u8 {
  min(next, max(height, wall.saturating_sub(1)))
}

pub inline fn kept_above(next: u8, height: u8, floor: u8) -> u8 {
  max(next, min(height, floor.saturating_add(1)))
}

// The hollow at its next stage.
pub spec fn Hollow.advanced(self) -> Hollow {
  match @stage {
    :forming => Hollow { ball: @ball, next: @ball, stage: :resting }
    :resting => self
    :digging => Hollow { ..self, stage: :tipping }
    :tipping => Hollow { ball: @next, next: @next, stage: :resting }
  }
}

// Lets the ball roll, and returns the hollow at its next stage if the pins are ready for that.
pub inline fn Hollow.settled(self, grid: Grid, heights: [u8]) -> Hollow? {
  require grid.has(@ball), grid.has(@next)

  claim if result is some(after) { after == @advanced() and @stage is not :resting }

  // A stage only begins once its walls are there.
  claim if @is_on(grid) and @has_walls(grid, heights) and result is some(after) {
    after.has_walls(grid, heights)
  }

  (here, around) = grid.heights_around(heights, @ball)
  (there, around_next) = grid.heights_around(heights, @next)
  if @stage is :forming {
    return if count_below(around, here + 1) == 0 { Hollow.at(@ball, :resting) } else { none }
  }

  // Gravity knows nothing of the plan, and would take the ball to any lower neighbor.
  rolls = (@stage is :tipping) & (there < here)
  if count_below(around, here) != Int(rolls) { panic("a ball's walls stay above it") }

  // The next pin has its walls once the ball's own is the only neighbor that isn't above it.
  tips = (@stage is :digging) & (count_below(around_next, there + 1) == Int(here <= there))
  if not (rolls | tips) { return none }
  if rolls { Hollow.at(@next, :resting) } else { Hollow { ..self, stage: :tipping } }
}

inline fn count_below(heights: [Int; 4], level: Int) -> Int {
  Int(heights[0] < level)
    + Int(heights[1] < level)
    + Int(heights[2] < level)
    + Int(heights[3] < level)
}

// A pin that goes no further than `next`, on its way from `height` to `target`.
pub data Stroke { height: u8, next: u8, target: u8 }

// A wall stays above the pin beside it, wherever each of them is on its way.
pub proof fn wall_holds_while_moving(floor: Stroke, wall: Stroke, floor_now: u8, wall_now: u8) {
  require floor.height < wall.height, floor.target < wall.target
  require floor.next <= max(floor.height, floor.target), wall.next >= min(wall.height, wall.target)
  require floor_now <= max(floor.height, kept_below(floor.next, floor.height, wall.height))
  require wall_now >= min(wall.height, kept_above(wall.next, wall.height, floor.height))

  claim floor_now < wall_now
}
