// What always holds of the pins, and why their blocks follow the rule in scene.stet.
part of pins

spec fn margin(grid: Grid) -> Int { block_size * grid.columns.ceil_div(block_size) + block_size }

pub spec fn Pins.scene(self) -> Scene {
  Scene {
    grid: @grid,
    limits: @limits,
    heights: @bytes[margin(@grid)..@bytes.size - margin(@grid)],
    floors: @floors,
  }
}

pub spec fn Pins.next(self, place: Place, target: [u8]) -> u8 {
  @scene().next(place, @grid.height(target, place))
}

spec fn is_in_block(place: Place, block: Int) -> Bool {
  block * block_size <= place.x < (block + 1) * block_size
}

// One pin's part of what's known about its four neighbors.
spec fn lane(around: [Block; 4], k: Int) -> [u8; 4] {
  require 0 <= k < block_size

  [around[0][k], around[1][k], around[2][k], around[3][k]]
}

spec fn bit_lane(around: [u64; 4], k: Int) -> [Bool; 4] {
  [has_bit(around[0], k), has_bit(around[1], k), has_bit(around[2], k), has_bit(around[3], k)]
}

spec fn are_edges(edges: Edges, block: Int, columns: Int) -> Bool {
  every k in 0..block_size {
    x = block * block_size + k
    has_bit(edges.inside, k) == (x < columns)
      and has_bit(edges.has_left, k) == (x > 0)
      and has_bit(edges.has_right, k) == (x < columns - 1)
  }
}

// What holds whatever the target is.
pub spec fn Pins.is_in_order(self) -> Bool {
  @scene().keeps_step()
    and @repeats_row(0, -1)
    and @repeats_row(@grid.rows - 1, @grid.rows)
    and has_stand_ins(@floors)
    and every place: Place {
      if @grid.has(place) and place.x < 64 * block_size {
        @is_walled(place) or is_clear(@floors, place)
      }
    }
}

// Whether a row of the table is also in the margin, as the row beyond it.
spec fn Pins.repeats_row(self, y: Int, beyond: Int) -> Bool {
  every place: Place {
    if @grid.has(place) and place.y == y {
      @bytes.get(margin(@grid) + beyond * @grid.columns + place.x) == @scene().height(place)
    }
  }
}

spec fn has_stand_ins(floors: PinSet) -> Bool {
  every place: Place, outside: Place {
    if floors.grid.has(place) and not floors.grid.has(outside) and outside.is_beside(place) {
      floors.contains(outside) == floors.contains(place)
    }
  }
}

proof fn stand_ins_match(scene: Scene, place: Place) {
  require has_stand_ins(scene.floors), scene.floors.grid == scene.grid, scene.grid.has(place)

  claim scene.floors_around(place) == [
    scene.floors.contains(Place { x: place.x - 1, y: place.y }),
    scene.floors.contains(Place { x: place.x + 1, y: place.y }),
    scene.floors.contains(Place { x: place.x, y: place.y - 1 }),
    scene.floors.contains(Place { x: place.x, y: place.y + 1 }),
  ]
}

spec fn Pins.is_walled(self, place: Place) -> Bool { has_block(@walled.get(place.y) else 0, place) }

// Whether a pin is neither a floor nor a wall.
spec fn is_clear(floors: PinSet, place: Place) -> Bool {
  every near: Place {
    if floors.grid.has(near) and (near == place or near.is_beside(place)) {
      not floors.contains(near)
    }
  }
}

// Whether a row has moves planned in this tick.
pub spec fn Pins.is_sending(self, y: Int) -> Bool { (@moved.get(y) else 0) != 0 }

pub spec fn Pins.is_still(self) -> Bool {
  @flips.is_empty() and every y: Int { not @is_sending(y) }
}

// Whether a pin isn't wrongly asleep, or wrongly taken to be at its target.
pub spec fn Pins.is_watched(self, place: Place, target: [u8]) -> Bool {
  (@alarms.is_off_target(place) or @scene().height(place) == @grid.height(target, place))
    and (@alarms.is_awake(place) or @scene().height(place) == @next(place, target))
}

// What holds between ticks.
pub spec fn Pins.is_ready(self, target: [u8]) -> Bool {
  @is_in_order() and @is_still() and every place: Place {
    if @grid.has(place) { @is_watched(place, target) }
  }
}

spec fn Pins.flip(self, place: Place) -> u8 { @flips.flip(place.y * @grid.columns + place.x) }

// What holds while a tick's rows are planned.
pub spec fn Pins.is_planning(self, target: [u8]) -> Bool {
  @is_in_order()
    and (every at: Int { at < @grid.columns * @grid.rows or @flips.flip(at) == 0 })
    and every place: Place {
      if @grid.has(place) {
        if @is_sending(place.y) {
          next = @next(place, target)
          flipped(@scene().height(place), @flip(place)) == next
            and (has_block(@moved[place.y], place) or next == @scene().height(place))
            and (@alarms.is_off_target(place) or next == @grid.height(target, place))
        } else {
          @flip(place) == 0 and @is_watched(place, target)
        }
      }
    }
}

pub spec fn Pins.with_alarms(self, alarms: Alarms) -> Pins { Pins { ..self, alarms } }

// Whether only plans and alarms have changed.
pub spec fn Pins.stands_as(self, before: Pins) -> Bool {
  identical(self, Pins { ..before, alarms: @alarms, flips: @flips, moved: @moved })
    and @alarms.grid == before.alarms.grid
}

// Whether a pin's move has been added since `before`, and noted in the findings.
spec fn Pins.is_found(self, before: Pins, place: Place, target: [u8], found: Findings) -> Bool {
  (height, next) = (before.scene().height(place), before.next(place, target))
  (if next == height {
    @flip(place) == before.flip(place)
  } else {
    has_block(found.moved, place)
      and (before.flip(place) != 0 or flipped(height, @flip(place)) == next)
  }) and (has_block(found.off_target, place) or next == @grid.height(target, place))
}

// Whether only moves in row y have been added since `before`, and the findings have only grown.
spec fn Pins.has_added_to(
  self,
  before: Pins,
  y: Int,
  target: [u8],
  found: Findings,
  earlier: Findings,
) -> Bool {
  identical(self, Pins { ..before, flips: @flips })
    and (every at: Int {
      y * @grid.columns <= at < (y + 1) * @grid.columns or @flips.flip(at) == before.flips.flip(at)
    })
    and (every k in 0..64 {
      if has_bit(earlier.moved, k) { has_bit(found.moved, k) }
    })
    and (every k in 0..64 {
      if has_bit(earlier.off_target, k) { has_bit(found.off_target, k) }
    })
    and (found.moved == 0 or earlier.moved != 0 or before.scene().can_move(y, target))
}

// Whether those are the moves of the blocks in a mask, whose first bit is for block `first`.
spec fn Pins.is_planned_since(
  self,
  before: Pins,
  y: Int,
  first: Int,
  mask: u64,
  target: [u8],
  found: Findings,
  earlier: Findings,
) -> Bool {
  @has_added_to(before, y, target, found, earlier) and every place: Place {
    if @grid.has(place) and place.y == y {
      if has_bit(mask, place.x / block_size - first) {
        @is_found(before, place, target, found)
      } else {
        @flip(place) == before.flip(place)
      }
    }
  }
}

// Whether they're the moves of the awake blocks before block `end`.
spec fn Pins.is_planned_up_to(
  self,
  before: Pins,
  y: Int,
  end: Int,
  awake: u64,
  target: [u8],
  found: Findings,
  earlier: Findings,
) -> Bool {
  @has_added_to(before, y, target, found, earlier) and every place: Place {
    if @grid.has(place) and place.y == y {
      if place.x < end * block_size and has_block(awake, place) {
        @is_found(before, place, target, found)
      } else {
        @flip(place) == before.flip(place)
      }
    }
  }
}

// Whether the moves that were planned have been made.
spec fn Pins.has_moved(self, before: Pins, target: [u8]) -> Bool {
  every place: Place {
    if @grid.has(place) {
      @scene().height(place)
        == if before.is_sending(place.y) {
          before.next(place, target)
        } else {
          before.scene().height(place)
        }
    }
  }
}

// Whether the pins that are off their target are awake, in and beside the blocks that a row moved.
spec fn Pins.has_woken(self, before: Pins, y: Int) -> Bool {
  every place: Place, near: Place {
    if place.y == y
        and has_block(before.moved.get(y) else 0, place)
        and @grid.has(near)
        and (near == place or near.is_beside(place))
        and before.alarms.is_off_target(near) {
      @alarms.is_awake(near)
    }
  }
}

proof fn motors_leave_ready(pins: Pins, before: Pins, target: [u8]) {
  require before.is_planning(target), before.grid.keeps_step(target, before.limits.max_step)
  require identical(pins, Pins {
    ..before,
    bytes: pins.bytes,
    flips: pins.flips,
    alarms: pins.alarms,
    moved: pins.moved,
  })

  require pins.has_moved(before, target), pins.alarms.includes(before.alarms)
  require every y in 0..pins.grid.rows { pins.has_woken(before, y) }

  claim pins.scene().keeps_step()
  claim every place: Place {
    if pins.grid.has(place) { pins.is_watched(place, target) }
  }

  step_holds(before.scene(), pins.scene().heights, target)
  prove pins.scene().keeps_step()
  prove every place: Place {
    if pins.grid.has(place) { pins.is_watched(place, target) }
  } by {
    heads_for_goal(pins.scene(), place, pins.grid.height(target, place))
    only_neighbors_matter(pins.scene(), before.scene(), place, pins.grid.height(target, place))
  }
}
