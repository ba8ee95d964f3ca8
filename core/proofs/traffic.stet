// What it means for a ball to hold a pin, and why no two balls touch.
part of traffic

pub spec fn Traffic.grid(self) -> Grid { @held.grid }

pub spec fn Traffic.ball_count(self) -> Int { @journeys.size }

// Where a ball is, and the first pin that it has been cleared to hop to.
pub spec data Position { at: Place, next: Place? }

pub spec fn Traffic.position(self, ball: Int) -> Position {
  if not 0 <= ball < @journeys.size { return Position { at: Place { x: -1, y: -1 }, next: none } }
  journey = @journeys[ball]
  Position {
    at: journey.at,
    next: if journey.held_count > 0 and journey.ahead.size > 0 {
      journey.ahead[0].place
    } else {
      none
    },
  }
}

pub spec fn Position.has(self, place: Place) -> Bool { @at == place or @next == place }

// Whether a ball holds this pin, or one beside it.
pub spec fn Traffic.is_reserved(self, place: Place) -> Bool {
  any ball in 0..@journeys.size, near: Place { near.touches(place) and @journeys[ball].holds(near) }
}

// Whether a pin is the ball's own, or among its first few waypoints.
spec fn Journey.passes(self, place: Place, count: Int) -> Bool {
  place == @at or any i in 0..min(count, @ahead.size) { @ahead[i].place == place }
}

spec fn Journey.holds(self, place: Place) -> Bool {
  opaque

  @passes(place, @held_count)
}

spec fn are_apart(journeys: [Journey]) -> Bool {
  every a in 0..journeys.size, b in 0..journeys.size, place: Place, other: Place {
    if a != b and journeys[a].holds(place) and journeys[b].holds(other) { not place.touches(other) }
  }
}

spec fn is_set_of_holds(held: PinSet, journeys: [Journey]) -> Bool {
  (every ball in 0..journeys.size, place: Place {
    if journeys[ball].holds(place) { held.grid.has(place) and held.contains(place) }
  })
    and every place: Place {
      if held.spans(place) and held.contains(place) {
        any ball in 0..journeys.size { journeys[ball].holds(place) }
      }
    }
}

spec fn is_free(place: Place, held: PinSet) -> Bool {
  held.grid.has(place) and every near: Place {
    if near.touches(place) { not held.contains(near) }
  }
}

spec fn Journey.has_route_of(self, before: Journey) -> Bool {
  @ahead.size == before.ahead.size
    and every i in 0..@ahead.size { @ahead[i].place == before.ahead[i].place }
}

spec fn Journey.holds_as(self, before: Journey) -> Bool {
  @at == before.at
    and @held_count == before.held_count
    and @held_count <= min(@ahead.size, before.ahead.size)
    and (every i in 0..@held_count { @ahead[i].place == before.ahead[i].place })
    and every place: Place { @holds(place) == before.holds(place) }
}

spec fn have_same_holds(journeys: [Journey], before: [Journey]) -> Bool {
  journeys.size == before.size
    and every ball in 0..journeys.size { journeys[ball].holds_as(before[ball]) }
}

// Whether only plans have changed.
pub spec fn Traffic.holds_as(self, before: Traffic) -> Bool {
  identical(@held, before.held) and have_same_holds(@journeys, before.journeys)
}

pub spec fn Traffic.only_differs_in(self, before: Traffic, ball: Int) -> Bool {
  @ball_count() == before.ball_count() and every other in 0..@ball_count() {
    other == ball or @position(other) == before.position(other)
  }
}

// No two balls touch, even in the middle of their hops.
pub proof fn positions_are_apart(traffic: Traffic) {
  spec count = traffic.ball_count()

  claim every a in 0..count, b in 0..count, place: Place, other: Place {
    if a != b and traffic.position(a).has(place) and traffic.position(b).has(other) {
      not place.touches(other)
    }
  }
}
