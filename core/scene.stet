// The rule for a whole table, one pin at a time, and why it's safe. None of this is built:
// pins.stet is proved to move its blocks by it.
import ./grid { Grid, Place }
import ./hollow { Stroke, kept_above, kept_below, wall_holds_while_moving }
import ./motion { Limits, Pin, is_between, move_pin, step_holds_while_moving }
import ./pin_set { PinSet }

// The table at the start of a tick.
pub spec data Scene { grid: Grid, limits: Limits, heights: [u8], floors: PinSet }

pub spec fn Scene.height(self, place: Place) -> u8 { @grid.height(@heights, place) }

pub spec fn Scene.keeps_step(self) -> Bool { @grid.keeps_step(@heights, @limits.max_step) }

pub spec fn Scene.is_at(self, target: [u8]) -> Bool {
  every place: Place {
    if @grid.has(place) { @height(place) == @grid.height(target, place) }
  }
}

// A pin's neighbors, in the order of `Place.neighbors`. It stands in for any that's off the table.
pub spec fn Scene.around(self, place: Place) -> [Place; 4] {
  [
    Place { x: max(place.x - 1, 0), y: place.y },
    Place { x: min(place.x + 1, @grid.columns - 1), y: place.y },
    Place { x: place.x, y: max(place.y - 1, 0) },
    Place { x: place.x, y: min(place.y + 1, @grid.rows - 1) },
  ]
}

pub spec fn Scene.pin(self, place: Place, goal: u8) -> Pin {
  near = @around(place)
  Pin {
    height: @height(place),
    target: goal,
    around: [@height(near[0]), @height(near[1]), @height(near[2]), @height(near[3])],
  }
}

pub spec fn Scene.floors_around(self, place: Place) -> [Bool; 4] {
  near = @around(place)
  [
    @floors.contains(near[0]),
    @floors.contains(near[1]),
    @floors.contains(near[2]),
    @floors.contains(near[3]),
  ]
}

// Where a pin goes if its row is sent.
pub spec fn Scene.next(self, place: Place, goal: u8) -> u8 {
  opaque

  pin = @pin(place, goal)
  with_walls(
    move_pin(pin.height, goal, pin.around, @limits),
    pin.height,
    pin.around,
    @floors.contains(place),
    @floors_around(place),
  )
}

// Whether sending a row would move any of its pins.
pub spec fn Scene.can_move(self, y: Int, target: [u8]) -> Bool {
  any place: Place {
    @grid.has(place)
      and place.y == y
      and @next(place, @grid.height(target, place)) != @height(place)
  }
}

// Shortens a move that would bring a floor up to a wall, or a wall down to a floor.
pub spec fn with_walls(
  next: u8,
  height: u8,
  around: [u8; 4],
  is_floor: Bool,
  floors_around: [Bool; 4],
) -> u8 {
  first = kept_apart(next, height, is_floor, around[0], floors_around[0])
  second = kept_apart(first, height, is_floor, around[1], floors_around[1])
  third = kept_apart(second, height, is_floor, around[2], floors_around[2])
  kept_apart(third, height, is_floor, around[3], floors_around[3])
}

spec fn kept_apart(next: u8, height: u8, is_floor: Bool, beside: u8, is_beside_floor: Bool) -> u8 {
  if is_floor == is_beside_floor { return next }
  if is_floor { kept_below(next, height, beside) } else { kept_above(next, height, beside) }
}

// A pin only heads for its goal, no faster than its motor can go.
pub proof fn heads_for_goal(scene: Scene, place: Place, goal: u8) {
  require scene.keeps_step(), scene.grid.has(place)

  spec (pin, next) = (scene.pin(place, goal), scene.next(place, goal))

  claim is_between(next, pin.height, goal)
  claim pin.height - scene.limits.max_travel <= next <= pin.height + scene.limits.max_travel
  claim is_between(next, pin.height, move_pin(pin.height, goal, pin.around, scene.limits))
}

proof fn neighbors_are_close(scene: Scene, place: Place, goal: u8) {
  require scene.keeps_step(), scene.grid.has(place)

  claim every other in scene.pin(place, goal).around {
    other - scene.limits.max_step <= scene.height(place) <= other + scene.limits.max_step
  }
}

// Whether some heights could be seen during a tick, if any rows are sent and motors go at any
// speed.
pub spec fn Scene.may_pass(self, heights: [u8], target: [u8]) -> Bool {
  every place: Place {
    if @grid.has(place) {
      is_between(
        @grid.height(heights, place),
        @height(place),
        @next(place, @grid.height(target, place)),
      )
    }
  }
}

// No two neighbors get further apart than the step, on their way to a target that keeps to it.
pub proof fn step_holds(scene: Scene, after: [u8], target: [u8]) {
  require scene.keeps_step(), scene.grid.keeps_step(target, scene.limits.max_step)
  require scene.may_pass(after, target)

  claim scene.grid.keeps_step_between(scene.heights, after, scene.limits.max_step)
  claim every place: Place {
    (height, travel) = (scene.height(place), scene.limits.max_travel)
    if scene.grid.has(place) {
      height - travel <= scene.grid.height(after, place) <= height + travel
    }
  }

  spec grid = scene.grid
  prove every a: Place, b: Place {
    if grid.has(a) and grid.has(b) and a.is_beside(b) {
      max(scene.height(a), grid.height(after, a))
        <= min(scene.height(b), grid.height(after, b)) + scene.limits.max_step
    }
  } by {
    (a_goal, b_goal) = (grid.height(target, a), grid.height(target, b))
    heads_for_goal(scene, a, a_goal)
    heads_for_goal(scene, b, b_goal)
    neighbors_are_close(scene, a, a_goal)
    neighbors_are_close(scene, b, b_goal)
    step_holds_while_moving(
      scene.pin(a, a_goal),
      scene.pin(b, b_goal),
      max(scene.height(a), grid.height(after, a)),
      min(scene.height(b), grid.height(after, b)),
      scene.limits,
    )
  }
}

// A wall stays above its floor, on their way to a target in which it's above it too.
pub proof fn wall_holds(scene: Scene, after: [u8], target: [u8], floor: Place, wall: Place) {
  require scene.keeps_step(), scene.may_pass(after, target)
  require scene.grid.has(floor), scene.grid.has(wall), wall.is_beside(floor)
  require scene.floors.contains(floor), not scene.floors.contains(wall)
  require scene.height(floor) < scene.height(wall),
    scene.grid.height(target, floor) < scene.grid.height(target, wall)

  spec highest = max(scene.height(floor), scene.grid.height(after, floor))
  spec lowest = min(scene.height(wall), scene.grid.height(after, wall))

  claim highest < lowest

  (floor_goal, wall_goal) = (scene.grid.height(target, floor), scene.grid.height(target, wall))
  (floor_next, wall_next) = (scene.next(floor, floor_goal), scene.next(wall, wall_goal))
  heads_for_goal(scene, floor, floor_goal)
  heads_for_goal(scene, wall, wall_goal)
  prove floor_next < scene.height(wall)
  prove wall_next > scene.height(floor)

  // Each stops short of where the other stands, and their targets keep them from crossing.
  wall_holds_while_moving(
    Stroke { height: scene.height(floor), next: floor_next, target: floor_goal },
    Stroke { height: scene.height(wall), next: wall_next, target: wall_goal },
    highest,
    lowest,
  )
}

// Whether a pin and its neighbors are the same in two scenes.
pub spec fn Scene.is_same_near(self, other: Scene, place: Place) -> Bool {
  every near: Place {
    if @grid.has(near) and (near == place or near.is_beside(place)) {
      @height(near) == other.height(near) and @floors.contains(near) == other.floors.contains(near)
    }
  }
}

// Nothing further away has a say in where a pin goes.
pub proof fn only_neighbors_matter(scene: Scene, other: Scene, place: Place, goal: u8) {
  require scene.grid == other.grid, scene.limits == other.limits

  claim if scene.grid.has(place) and scene.is_same_near(other, place) {
    scene.next(place, goal) == other.next(place, goal)
  }
}

// A row can only begin to move if its target changes, or something in it or in a row beside it.
pub proof fn still_rows_stay(scene: Scene, before: Scene, target: [u8], old_target: [u8]) {
  require scene.grid == before.grid, scene.limits == before.limits

  claim every place: Place {
    if scene.grid.has(place)
        and scene.is_same_near(before, place)
        and scene.grid.height(target, place) == scene.grid.height(old_target, place)
        and not before.can_move(place.y, old_target) {
      scene.next(place, scene.grid.height(target, place)) == scene.height(place)
    }
  }
}
