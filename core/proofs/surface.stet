// The words of the surface's claims, and the reasons that they hold.
part of surface

// Whether the pins have kept to the step all the way, and only those in the commands' rows have
// moved.
pub spec fn Surface.has_moved_from(self, before: Pins) -> Bool {
  (from, to) = (before.scene(), @pins.scene())
  @pins.grid.keeps_step_between(from.heights, to.heights, @pins.limits.max_step)
    and every place: Place {
      if @pins.grid.has(place) {
        travel = if @bus.sent.has(place.y) { @pins.limits.max_travel } else { 0 }
        from.height(place) - travel <= to.height(place) <= from.height(place) + travel
      }
    }
}

// Whether each pin in the commands' rows has gone where the rule says.
pub spec fn Surface.has_followed_rule(self, scene: Scene) -> Bool {
  every place: Place {
    if scene.grid.has(place) and @bus.sent.has(place.y) {
      @pins.scene().height(place) == scene.next(place, @shape.target.height(place))
    }
  }
}

// Whether a row holds any of the balls.
spec fn is_holding(hollows: [Hollow], y: Int) -> Bool {
  any number in 0..hollows.size { hollows[number].is_held_by(y) }
}

// The same of the last tick, given the hollows from before it. A hop may have begun or ended since.
spec fn Surface.was_holding(self, before: [Hollow], y: Int) -> Bool {
  any number in 0..min(before.size, @hollows.size) {
    y - 1 <= before[number].ball.y <= y + 1 or y - 1 <= @hollows[number].next.y <= y + 1
  }
}

spec fn Surface.can_move(self, y: Int) -> Bool { @pins.scene().can_move(y, @shape.target.bytes) }

// Whether the bus has been shared out by the rules, in a tick that began with these pins and
// hollows.
pub spec fn Surface.has_shared_bus(self, scene: Scene, hollows: [Hollow]) -> Bool {
  (sent, target) = (@bus.sent, @shape.target.bytes)

  // Only rows that can move are sent, each of them once and with the holding rows first.
  (every y in sent { scene.can_move(y, target) })
    and (every j in 0..sent.size, i in 0..j {
      sent[i] != sent[j] and (@was_holding(hollows, sent[i]) or not @was_holding(hollows, sent[j]))
    })
    // A row that can move only waits if the bus is full, and a holding row only for others.
    and every y: Int {
      if scene.can_move(y, target) and not sent.has(y) {
        sent.size == @bus.allowance
          and (not @was_holding(hollows, y) or every other in sent { @was_holding(hollows, other) })
      }
    }
}

spec fn pins_in_row(hollows: [Hollow], y: Int) -> Int { hollows.sum(hollow => hollow.pins_in(y)) }

proof fn pins_in_row_is(hollows: [Hollow], y: Int) {
  claim pins_in_row(hollows, y) >= 0
  claim (pins_in_row(hollows, y) > 0)
    == any number in 0..hollows.size { hollows[number].pins_in(y) > 0 }
}

proof fn counts_find_holding(hollows: [Hollow], pins: RowCounts, grid: Grid) {
  require pins.counts.size == grid.rows, every hollow in hollows { hollow.is_on(grid) }
  require every y in 0..grid.rows { pins.counts[y] == pins_in_row(hollows, y) }

  claim every y in 0..grid.rows {
    is_holding(hollows, y) == (pins.has(y - 1) or pins.has(y) or pins.has(y + 1))
  } by {
    pins_in_row_is(hollows, y - 1)
    pins_in_row_is(hollows, y)      // A row holds a ball if it has one of the hollow's pins,
    pins_in_row_is(hollows, y + 1)  // or if a row on either side does.
  }
}

// Whether each hollow is as it was, or at its next stage, and those that have rolled are listed.
pub spec fn Surface.has_advanced_from(self, before: [Hollow]) -> Bool {
  @hollows.size == before.size
    and every number in 0..before.size {
      @hollows[number] == before[number] or @hollows[number] == before[number].advanced()
    }
    and every number in 0..before.size {
      @hollows[number].ball == before[number].ball or @newly_resting.has(number)
    }
}

// Whether the heights, the target and the bus are as they were.
spec fn Surface.stands_as(self, before: Surface) -> Bool {
  @pins.scene().heights == before.pins.scene().heights
    and @pins.grid == before.pins.grid
    and @pins.limits == before.pins.limits
    and @shape.target == before.shape.target
    and @bus == before.bus
}

// Whether only hollows before `end` have been settled.
spec fn Surface.is_settling(self, before: Surface, end: Int) -> Bool {
  @stands_as(before)
    and @has_advanced_from(before.hollows)
    and every number in max(end, 0)..@hollows.size { @hollows[number] == before.hollows[number] }
}

// Whether hops may have started, and that's all.
pub spec fn Surface.has_same_balls(self, before: Surface) -> Bool {
  identical(@pins, before.pins)
    and @bus.allowance == before.bus.allowance
    and @hollows.size == before.hollows.size
    and every number in 0..@hollows.size {
      @hollows[number].ball == before.hollows[number].ball
        and (@hollows[number] == before.hollows[number]
          or (before.hollows[number].stage is :resting and @hollows[number].stage is :digging))
    }
}

spec fn are_apart(hollows: [Hollow]) -> Bool {
  every a in 0..hollows.size, b in 0..hollows.size {
    a == b or not (hollows[a].touches(hollows[b].ball) or hollows[a].touches(hollows[b].next))
  }
}

// Whether the floors that the pins go by are those of the hollows.
spec fn are_floors_of(scene: Scene, hollows: [Hollow]) -> Bool {
  every place: Place {
    if scene.grid.has(place) {
      scene.floors.contains(place)
        == any number in 0..hollows.size { hollows[number].has_floor(place) }
    }
  }
}

// Whether the hollows kept their walls throughout a tick that began with this scene.
pub spec fn Surface.has_kept_walls(self, scene: Scene, hollows: [Hollow]) -> Bool {
  every hollow in hollows {
    hollow.keeps_walls_between(@pins.grid, scene.heights, @pins.scene().heights)
  }
}

proof fn walls_hold(scene: Scene, after: [u8], target: [u8], hollows: [Hollow]) {
  require scene.keeps_step(),
    scene.may_pass(after, target),
    are_apart(hollows),
    are_floors_of(scene, hollows)
  require every hollow in hollows {
    hollow.is_on(scene.grid)
      and hollow.has_walls(scene.grid, scene.heights)
      and hollow.has_walls(scene.grid, target)
  }

  claim every hollow in hollows { hollow.keeps_walls_between(scene.grid, scene.heights, after) }

  spec grid = scene.grid
  prove every number in 0..hollows.size, floor: Place, wall: Place {
    hollow = hollows[number]
    if hollow.has_floor(floor)
        and grid.has(wall)
        and wall.is_beside(floor)
        and not hollow.has_floor(wall) {
      max(scene.height(floor), grid.height(after, floor))
        < min(scene.height(wall), grid.height(after, wall))
    }
  } by {
    wall_holds(scene, after, target, floor, wall)
  }
}
