// Runs the planner's legs at the same time, like trains on a line with signals.
//
// Legs are numbered in the order they were planned, and each has booked its pins. A ball may only
// move onto pins that it holds, and nobody holds a pin on or beside another ball's. So balls never
// touch, however long each hop takes.
//
// A ball takes hold of a whole stretch at once, up to the first pin that's clear of the bookings of
// earlier legs. So it can cross ahead of an earlier leg, but never stops in its way. The earliest
// leg then only ever waits for balls that are moving, so there's no deadlock.
import ./bookings { Booking, Bookings }
import ./grid { Grid, Place }
import ./pin_set { PinSet }
import ./planner { Trip }
import ./route { Terrain }

// `hint` is for `Bookings.has_earlier_near`. It's negative if the waypoint had no booking near it
// when it was planned, and so can never meet an earlier leg.
data Waypoint { place: Place, leg: Int, hint: Int }

type Journey {
  // During a hop, this is the pin that the ball is leaving.
  at: Place,
  destination: Place,
  ahead: Deque<Waypoint> = Deque(),

  // How many of the waypoints ahead the ball holds.
  held_count: Size = 0,
}

// Where the ball will be when it has done all that's planned.
fn Journey.end(self) -> Place { @ahead.last()?.place else @at }

pub type Traffic {
  journeys: List<Journey> = [],

  // The pins that balls are on, or have been cleared to pass.
  held: PinSet,
  bookings: Bookings,
  terrain: Terrain,
  next_leg: Int = 0,
  needs_plan: Bool = false,
}

pub fn Traffic.new(grid: Grid) -> Traffic {
  Traffic { held: PinSet.new(grid), bookings: Bookings.new(grid), terrain: Terrain.new(grid) }
}

// Adds the next ball, or returns false if another holds the place or one beside it.
pub fn Traffic.add(edit self, place: Place) -> Bool {
  ball = @journeys.size
  if @held.has_near(place) { return false }
  if @bookings.earliest_near(ball, place) is some(leg) { @cancel_legs_from(leg) }
  @journeys.push(Journey { at: place, destination: place })
  @held.add(place)
  true
}

// Replaces a ball's destination. It still goes to the end of the stretch that it holds.
pub fn Traffic.send(edit self, ball: Int, destination: Place) {
  edit journey = @journeys[ball]
  if journey.destination == destination { return }
  journey.destination = destination
  @needs_plan = true
  if journey.ahead.get(journey.held_count)?.leg is some(leg) { @cancel_legs_from(leg) }
}

// Later legs go too, since they relied on where that one would leave its ball.
fn Traffic.cancel_legs_from(edit self, leg: Int) {
  for edit journey in @journeys {
    while journey.ahead.size > journey.held_count
        and journey.ahead.last() is some(last)
        and last.leg >= leg {
      @bookings.remove(last.place, last.leg)
      _ = journey.ahead.pop_back()
    }
  }

  @needs_plan = true
}

// Adds legs for the balls that need them. It only has work to do after an `add` or a `send`.
pub fn Traffic.plan(edit self) {
  if not @needs_plan { return }
  @needs_plan = false

  trips = @journeys.map(journey => Trip { from: journey.end(), to: journey.destination })
  for leg in planner.plan(edit @terrain, @bookings.pins, trips) {
    edit ahead = @journeys[leg.ball].ahead
    if ahead.is_empty() { ahead = Deque() }  // Otherwise it would keep room for its longest route.
    ahead.reserve(leg.route.size)
    for place in leg.route {
      hint = if @bookings.pins.has_near(place) { 0 } else { -1 }
      ahead.push_back(Waypoint { place, leg: @next_leg, hint })
    }

    for place in leg.route {
      @bookings.add(Booking { place, ball: leg.ball, leg: @next_leg })
    }

    @next_leg += 1
  }
}

// Returns the pin that a ball may hop to, or none if it has to wait or has nowhere to go.
pub fn Traffic.next_hop(edit self, ball: Int) -> Place? {
  edit journey = @journeys[ball]
  next = try journey.ahead.first()?.place
  if journey.held_count == 0 {
    // This leaves only other balls' pins in the set.
    @held.remove(journey.at)
    journey.held_count = journey.free_stretch(ball, @held, @bookings)
    @held.add(journey.at)
    for i in 0..journey.held_count { @held.add(journey.ahead[i].place) }
  }

  if journey.held_count > 0 { next } else { none }
}

// Records that a ball has rolled onto the pin that `next_hop` gave it.
pub fn Traffic.finish_hop(edit self, ball: Int) {
  edit journey = @journeys[ball]
  reached = journey.ahead.pop_front() else panic("the ball was given a hop")
  left = journey.at
  journey.at = reached.place
  journey.held_count -= 1
  @bookings.remove(reached.place, reached.leg)

  // A ball that steps aside may come back over the same pins, within the one stretch.
  for i in 0..journey.held_count {
    if journey.ahead[i].place == left { return }
  }

  @held.remove(left)
}

// Whether any ball is going to move, or may yet be found a route.
pub fn Traffic.is_busy(self) -> Bool { @needs_plan or @bookings.count > 0 }

pub fn Traffic.place_of(self, ball: Int) -> Place { @journeys[ball].at }

pub fn Traffic.has_arrived(self, ball: Int) -> Bool {
  @journeys[ball].ahead.is_empty() and @journeys[ball].at == @journeys[ball].destination
}

// Whether the planner has looked for a way to the ball's destination, and found none.
pub fn Traffic.is_blocked(self, ball: Int) -> Bool {
  not @needs_plan and @journeys[ball].end() != @journeys[ball].destination
}

// How many waypoints it is to the next one where the ball may stop, or 0 if another is in the way.
inline fn Journey.free_stretch(edit self, ball: Int, held: PinSet, bookings: Bookings) -> Size {
  for i in 0..@ahead.size {
    edit waypoint = @ahead[i]
    if held.has_near(waypoint.place) { return 0 }
    own = Booking { place: waypoint.place, ball, leg: waypoint.leg }
    if waypoint.hint < 0 or not bookings.has_earlier_near(own, edit waypoint.hint) { return i + 1 }
  }

  0
}
