// Why the target keeps to the step. Outside the patches that are waiting to be painted, each of its
// pins is the lowest of the relief and the dents. All of those keep to the step, so it does too.
part of press

// What holds between calls.
pub spec fn Press.is_sound(self) -> Bool {
  @is_painted_except(-1) and @are_clear_except(-1) and every number in 0..@pressed.size {
    if @pressed[number].is_queued { @queue.has(number) } else { @is_measured(number) }
  }
}

pub spec fn Press.is_dented(self, place: Place) -> Bool {
  @relief.grid.has(place) and @target.height(place) != @relief.height(place)
}

// What holds while the queue is emptied. `current` has been taken off it, or is -1.
spec fn Press.is_painting(self, current: Int) -> Bool {
  @is_painted_except(current) and @are_clear_except(current) and every number in 0..@pressed.size {
    @is_measured(number) and (not @pressed[number].is_queued or @queue.has(number))
  }
}

// Whether a hollow's patch and lowered rows have each pin that its dent lowers, and its patch has
// its walls.
spec fn Press.is_measured(self, number: Int) -> Bool {
  0 <= number < @pressed.size
    and covers(
      @patches.all[number],
      @pressed[number].lowered_rows,
      @pressed[number].dent,
      @relief,
      @max_step,
    )
}

spec fn covers(patch: Patch, rows: Span, dent: Dent, relief: HeightMap, max_step: u8) -> Bool {
  dent.is_dug_into(relief)
    and (every place: Place {
      if relief.grid.has(place) and dent.is_breached(place, 0) { patch.has(place) }
    })
    and 0 <= rows.start
    and rows.end <= relief.grid.rows
    and every place: Place {
      if relief.grid.has(place) and dent.height(place, max_step) < relief.height(place) {
        patch.has(place) and rows.has(place.y)
      }
    }
}

// Whether the hollows that are done leave each other their walls.
spec fn Press.are_clear_except(self, current: Int) -> Bool {
  every a in 0..@pressed.size, b in 0..@pressed.size {
    a == b
      or a == current
      or b == current
      or @pressed[a].is_queued
      or @pressed[b].is_queued
      or @is_clear(a, b)
  }
}

spec fn Press.is_clear(self, number: Int, other: Int) -> Bool {
  0 <= number < @pressed.size
    and 0 <= other < @pressed.size
    and @pressed[number].dent.is_clear_of(@pressed[other].dent, @relief.grid, @max_step)
}

// Whether a hollow and the first few that are near it are clear of each other, or are queued.
spec fn Press.has_sunk(self, number: Int, count: Int) -> Bool {
  every i in 0..min(count, @near.size) {
    @is_queued(number)
      or @is_queued(@near[i])
      or (@is_clear(number, @near[i]) and @is_clear(@near[i], number))
  }
}

pub spec fn Press.is_queued(self, number: Int) -> Bool {
  0 <= number < @pressed.size and @pressed[number].is_queued
}

// Whether each hollow that has changed since it was pressed is queued.
pub spec fn Press.knows(self, hollows: [Hollow]) -> Bool {
  @pressed.size == hollows.size and every number in 0..hollows.size {
    @pressed[number].is_queued or @pressed[number].dent.is_for(hollows[number])
  }
}

// Whether hollows have been queued, and that's all that has happened to them.
pub spec fn Press.has_queued_since(self, before: Press) -> Bool {
  @pressed.size == before.pressed.size and every number in 0..@pressed.size {
    @pressed[number].dent == before.pressed[number].dent
      and (@pressed[number].is_queued or not before.pressed[number].is_queued)
  }
}

// Whether the relief is the same, and each dent is where it was.
spec fn Press.has_ground_of(self, before: Press) -> Bool {
  @relief == before.relief
    and @pressed.size == before.pressed.size
    and every number in 0..@pressed.size {
      @pressed[number].dent.bottom.center == before.pressed[number].dent.bottom.center
        and @pressed[number].dent.shelf.center == before.pressed[number].dent.shelf.center
    }
}

spec fn Press.is_painted_except(self, current: Int) -> Bool {
  every place: Place {
    if @relief.grid.has(place) { @is_waiting(place, current) or @is_painted(place) }
  }
}

spec fn Press.is_waiting(self, place: Place, current: Int) -> Bool {
  any number in 0..@pressed.size {
    (@pressed[number].is_queued or number == current) and @patches.all[number].has(place)
  }
}

// Whether a pin's target is the lowest of the relief and the dents whose patches have it.
spec fn Press.is_painted(self, place: Place) -> Bool {
  height = @target.height(place)
  height <= @relief.height(place)
    and (every number in 0..@pressed.size {
      if @patches.all[number].has(place) { height <= @dent_height(number, place) }
    })
    and (height == @relief.height(place) or any number in 0..@pressed.size {
      @patches.all[number].has(place) and height == @dent_height(number, place)
    })
}

spec fn Press.dent_height(self, number: Int, place: Place) -> Int {
  if 0 <= number < @pressed.size { @pressed[number].dent.height(place, @max_step) } else { 255 }
}

proof fn painted_keeps_step(press: Press) {
  require press.is_painting(-1), press.queue.size == 0

  claim press.target.keeps_step(press.max_step)
  claim every place: Place {
    if press.is_dented(place) { press.dented.count(place.y) > 0 }
  }

  spec grid = press.relief.grid
  prove every number in 0..press.pressed.size, a: Place, b: Place {
    if grid.has(a) and a.is_beside(b) {
      press.target.height(a) <= press.dent_height(number, b) + press.max_step
    }
  } by {
    dent_keeps_step(press.pressed[number].dent, a, b, press.max_step)
  }
}

proof fn painted_has_walls(press: Press, hollows: [Hollow]) {
  require press.is_painting(-1), press.queue.size == 0, press.knows(hollows)

  spec grid = press.relief.grid

  claim every hollow in hollows { hollow.has_walls(grid, press.target.bytes) }

  prove every number in 0..hollows.size, floor: Place, wall: Place {
    hollow = hollows[number]
    if hollow.has_floor(floor)
        and grid.has(wall)
        and wall.is_beside(floor)
        and not hollow.has_floor(wall) {
      press.target.height(floor) < press.target.height(wall)
    }
  } by {
    dent = press.pressed[number].dent
    dent_has_walls(dent, press.relief, hollows[number], floor, wall, press.max_step)
    prove every other in 0..hollows.size {
      dent.height(floor, press.max_step) < press.dent_height(other, wall)
    }
  }
}

// A dent whose patch is apart from a hollow's is above the relief at that hollow's walls.
proof fn far_dents_are_clear(press: Press, number: Int) {
  require press.is_painting(number),
    press.has_sunk(number, press.near.size),
    not press.is_queued(number)
  require lists_near(press.near, press.patches.all, number, press.pressed.size)

  claim press.are_clear_except(-1)
}

// A hollow that has been queued again looks for those near it again.
spec fn Press.knows_near(self, number: Int) -> Bool {
  0 <= number < @pressed.size
    and (@pressed[number].is_queued or lists_near(@near, @patches.all, number, @pressed.size))
}

// Whether a height is the lowest of the relief, a hollow's dent and those of the first few near it.
spec fn Press.is_lowest(self, height: Int, place: Place, number: Int, count: Int) -> Bool {
  height == lowest(@relief.height(place), @pressed, @near, @max_step, place, number, count)
}

spec fn lowest(
  relief: Int,
  pressed: [Pressed],
  near: [Size],
  max_step: u8,
  place: Place,
  number: Int,
  count: Int,
) -> Int {
  decreases count

  if count <= 0 or count > near.size {
    return min(relief, height_of(pressed, number, place, max_step))
  }

  min(
    lowest(relief, pressed, near, max_step, place, number, count - 1),
    height_of(pressed, near[count - 1], place, max_step),
  )
}

spec fn height_of(pressed: [Pressed], number: Int, place: Place, max_step: u8) -> Int {
  if 0 <= number < pressed.size { pressed[number].dent.height(place, max_step) } else { 255 }
}

proof fn lowest_is(
  relief: Int,
  pressed: [Pressed],
  near: [Size],
  max_step: u8,
  place: Place,
  number: Int,
  count: Int,
) {
  require 0 <= count <= near.size
  decreases count

  spec height = lowest(relief, pressed, near, max_step, place, number, count)

  claim height <= relief, height <= height_of(pressed, number, place, max_step)
  claim every i in 0..count { height <= height_of(pressed, near[i], place, max_step) }
  claim height == relief
    or height == height_of(pressed, number, place, max_step)
    or any i in 0..count { height == height_of(pressed, near[i], place, max_step) }

  if count > 0 {
    lowest_is(relief, pressed, near, max_step, place, number, count - 1)
  }
}

spec fn Press.is_pressed_block(
  self,
  heights: Block,
  x: Int,
  y: Int,
  number: Int,
  count: Int,
) -> Bool {
  every place: Place {
    if place.y == y and x <= place.x < x + block_size {
      @is_lowest(heights[place.x - x], place, number, count)
    }
  }
}

// Whether a patch has been painted as far as row y of a column of blocks, and that's all.
spec fn Press.has_painted(self, before: Press, number: Int, column: Int, y: Int) -> Bool {
  0 <= number < before.pressed.size
    and identical(self, Press { ..before, target: @target })
    and every place: Place {
      if before.relief.grid.has(place) {
        is_reached =
          place.x < column * block_size or (place.x < (column + 1) * block_size and place.y < y)
        if is_reached and before.patches.all[number].has(place) {
          before.is_lowest(@target.height(place), place, number, before.near.size)
        } else {
          @target.height(place) == before.target.height(place)
        }
      }
    }
}

proof fn patch_is_painted(press: Press, before: Press, number: Int) {
  require before.is_painting(number),
    before.are_clear_except(-1),
    lists_near(before.near, before.patches.all, number, before.pressed.size)
  require press.has_painted(
    before,
    number,
    (before.patches.all[number].columns.end - 1) / block_size + 1,
    0,
  )

  claim press.is_painting(-1)

  prove every place: Place {
    if press.relief.grid.has(place) and press.patches.all[number].has(place) {
      press.is_painted(place)
    }
  } by {
    lowest_is(
      before.relief.height(place),
      before.pressed,
      before.near,
      before.max_step,
      place,
      number,
      before.near.size,
    )
  }
}

spec fn is_section(heights: Block, funnel: Funnel, x: Int, max_step: u8) -> Bool {
  every k in 0..block_size {
    heights[k]
      == min(funnel.level + max(x + k - funnel.center.x, funnel.center.x - x - k) * max_step, 255)
  }
}
