// Runs the planner's legs at the same time, like trains on a line with signals.
//
// Legs are numbered in the order they were planned, and each has booked its pins. A ball may only
// move onto pins that it holds, and nobody holds a pin on or beside another ball's. So balls never
// touch, however long each hop takes.
//
// A ball takes hold of a whole stretch at once, up to the first pin that's clear of the bookings of
// earlier legs. So it can cross ahead of an earlier leg, but never stops in its way. The earliest
// leg then only ever waits for balls that are moving, so there's no deadlock. Nor may a ball cross
// at an earlier leg's very next pin, or a stream of them could keep it waiting for good.
import /core/grid { Grid, Place }
import ./parking
import ./planner { Leg, Trip }
import ./route { Terrain }

data Waypoint { place: Place, leg: Int }
data Booking { ball: Int, leg: Int }

type Journey {
  // During a hop, this is the pin that the ball is leaving.
  at: Place,
  destination: Place,
  ahead: Deque<Waypoint> = Deque(),

  // How many of the waypoints ahead the ball holds.
  held_count: Size = 0,

  // The balls that the plan has been started over for, since this one was sent.
  overtaken_by: List<Int> = [],
}

// Where the ball will be when it has done all that's planned.
fn Journey.end(self) -> Place { @ahead.last()?.place else @at }

pub type Traffic {
  grid: Grid,
  journeys: List<Journey> = [],

  // The balls that have been sent, with the latest last.
  queue: List<Int> = [],

  // The balls that have lost a leg since the last plan.
  cut_short: Set<Int> = Set(),
  holders: Map<Place, Int> = Map(),
  bookings: Map<Place, List<Booking>> = Map(),
  next_leg: Int = 0,
  needs_plan: Bool = false,
}

pub fn Traffic.new(grid: Grid) -> Traffic { Traffic { grid } }

// Adds the next ball, or returns false if another holds the place or one beside it.
pub fn Traffic.add(edit self, place: Place) -> Bool {
  ball = @journeys.size
  if @is_near_other(ball, place) { return false }
  if @earliest_booking_near(ball, place) is some(leg) { @cancel_legs_from(leg) }
  @journeys.push(Journey { at: place, destination: place })
  @holders[place] = ball
  true
}

// Replaces a ball's destination. It still goes to the end of the stretch that it holds.
pub fn Traffic.send(edit self, ball: Int, destination: Place) {
  edit journey = @journeys[ball]
  if journey.destination == destination { return }
  journey.destination = destination
  @queue.retain(other => other != ball)
  @queue.push(ball)
  journey.overtaken_by.clear()
  @needs_plan = true
  if journey.ahead.get(journey.held_count)?.leg is some(leg) { @cancel_legs_from(leg) }
}

// Later legs go too, since they relied on where that one would leave its ball.
fn Traffic.cancel_legs_from(edit self, leg: Int) {
  for ball in 0..@journeys.size { @cancel_own_legs_from(ball, leg) }
  @needs_plan = true
}

fn Traffic.cancel_own_legs_from(edit self, ball: Int, leg: Int) {
  edit journey = @journeys[ball]
  while journey.ahead.size > journey.held_count
      and journey.ahead.last() is some(last)
      and last.leg >= leg {
    unbook(edit @bookings, ball, last)
    _ = journey.ahead.pop_back()
    @cut_short.add(ball)
  }
}

// Adds legs for the balls that need them. It only has work to do after an `add` or a `send`.
pub fn Traffic.plan(edit self) {
  if not @needs_plan { return }
  (had_legs, first_leg) = (not @bookings.is_empty(), @next_leg)
  @add_legs()
  if had_legs { @try_to_overtake() }
  @try_parking(first_leg, @balls().filter(ball => @is_blocked(ball)))
  if had_legs {
    hopefuls = @balls_that_may_overtake()
    @try_parking(0, hopefuls)
    @note_overtaking(hopefuls.filter(ball => not @is_blocked(ball)))
  }

  @cut_short = Set()
}

fn Traffic.balls(self) -> List<Int> { List.filled_by(@journeys.size, ball => ball) }

fn Traffic.balls_that_may_overtake(self) -> List<Int> {
  moving = @balls().filter(ball => not @is_blocked(ball) and not @journeys[ball].ahead.is_empty())
  if moving.is_empty() { return [] }
  @balls().filter(ball => {
    @is_blocked(ball) and moving.all(other => not @journeys[other].overtaken_by.has(ball))
  })
}

fn Traffic.note_overtaking(edit self, balls: [Int]) {
  for edit journey in @journeys { journey.overtaken_by.extend(balls) }
}

// Starting over has to help one ball, and harm none.
fn Traffic.try_to_overtake(edit self) {
  hopefuls = @balls_that_may_overtake()
  if hopefuls.is_empty() { return }
  var afresh = copy self
  afresh.cancel_legs_from(0)
  afresh.add_legs()
  helped = hopefuls.filter(ball => not afresh.is_blocked(ball))
  if helped.is_empty() or @balls().any(ball => afresh.is_blocked(ball) and not @is_blocked(ball)) {
    return
  }

  self = afresh
  @note_overtaking(helped)
}

// So does parking, in place of the legs from one on.
fn Traffic.try_parking(edit self, leg: Int, hopefuls: [Int]) {
  if hopefuls.is_empty() { return }
  var before = copy self
  before.cancel_legs_from(leg)
  movable = @queue.filter(ball => @is_blocked(ball) or before.cut_short.has(ball))
  arriving = movable.filter(ball => not @is_blocked(ball))
  (balls, moves) = parking.plan(@grid, before.trips(), movable, arriving, hopefuls)
  if balls.is_empty() { return }
  for ball in balls { @cancel_own_legs_from(ball, leg) }
  for (ball, to) in moves {
    var terrain = @terrain()
    for other, journey in @journeys {
      if other != ball { terrain.mark_around(journey.end(), :closed) }
    }

    route = terrain.route_to(@journeys[ball].end(), to) else panic("each move has a way")
    @add_leg(Leg { ball, route })
  }

  @add_legs()
}

fn Traffic.trips(self) -> List<Trip> {
  @journeys.map(journey => Trip { from: journey.end(), to: journey.destination })
}

fn Traffic.terrain(self) -> Terrain {
  var terrain = Terrain.new(@grid)
  for place, _ in @bookings { terrain.mark_around(place, :busy) }
  terrain
}

fn Traffic.add_legs(edit self) {
  @needs_plan = false
  for leg in planner.plan(@terrain(), @trips(), @queue) { @add_leg(leg) }
}

fn Traffic.add_leg(edit self, leg: Leg) {
  for place in leg.route {
    @journeys[leg.ball].ahead.push_back(Waypoint { place, leg: @next_leg })
    @bookings.get_or_insert(place, []).push(Booking { ball: leg.ball, leg: @next_leg })
  }

  @next_leg += 1
}

// Returns the pin that a ball may hop to, or none if it has to wait or has nowhere to go.
pub fn Traffic.next_hop(edit self, ball: Int) -> Place? {
  if @journeys[ball].held_count == 0 {
    length = try @free_stretch(ball)
    for i in 0..length { @holders[@journeys[ball].ahead[i].place] = ball }
    @journeys[ball].held_count = length
  }

  @journeys[ball].ahead[0].place
}

// Records that a ball has rolled onto the pin that `next_hop` gave it.
pub fn Traffic.finish_hop(edit self, ball: Int) {
  edit journey = @journeys[ball]
  reached = journey.ahead.pop_front() else panic("the ball was given a hop")
  left = journey.at
  journey.at = reached.place
  journey.held_count -= 1
  unbook(edit @bookings, ball, reached)

  // A ball that steps aside may come back over the same pins, within the one stretch.
  for i in 0..journey.held_count {
    if journey.ahead[i].place == left { return }
  }

  _ = @holders.swap_remove(left)
}

// Whether any ball is going to move, or may yet be found a route.
pub fn Traffic.is_busy(self) -> Bool { @needs_plan or not @bookings.is_empty() }

pub fn Traffic.place_of(self, ball: Int) -> Place { @journeys[ball].at }

pub fn Traffic.has_arrived(self, ball: Int) -> Bool {
  @journeys[ball].ahead.is_empty() and @journeys[ball].at == @journeys[ball].destination
}

// Whether the planner has looked for a way to the ball's destination, and found none.
pub fn Traffic.is_blocked(self, ball: Int) -> Bool {
  not @needs_plan and @journeys[ball].end() != @journeys[ball].destination
}

// How many waypoints it is to the next one where the ball may stop, if nobody is in the way.
fn Traffic.free_stretch(self, ball: Int) -> Size? {
  for i, waypoint in @journeys[ball].ahead {
    if @is_near_other(ball, waypoint.place) or @is_awaited(ball, waypoint) { return none }
    earliest = @earliest_booking_near(ball, waypoint.place) else return i + 1
    if earliest > waypoint.leg { return i + 1 }
  }

  none
}

// Whether a waypoint touches the pin that another ball is to hop to next, and has booked earlier.
fn Traffic.is_awaited(self, ball: Int, waypoint: Waypoint) -> Bool {
  for other, journey in @journeys {
    next = journey.ahead.first() else continue
    if other != ball and next.leg < waypoint.leg and next.place.distance_to(waypoint.place) < 2 {
      return true
    }
  }

  false
}

fn Traffic.is_near_other(self, ball: Int, place: Place) -> Bool {
  place.with_neighbors().any(near => @holders.get(near) is some(holder) and holder != ball)
}

// The earliest leg of another ball that has still to pass this pin or one beside it.
fn Traffic.earliest_booking_near(self, ball: Int, place: Place) -> Int? {
  var earliest: Int? = none
  for near in place.with_neighbors() {
    for booking in @bookings.get(near) else continue {
      if booking.ball != ball { earliest = min(booking.leg, earliest else booking.leg) }
    }
  }

  earliest
}

fn unbook(edit bookings: Map<Place, List<Booking>>, ball: Int, waypoint: Waypoint) {
  edit here = bookings.get(waypoint.place) else panic("every waypoint is booked")
  here.retain(booking => booking != Booking { ball, leg: waypoint.leg })
  if here.is_empty() { _ = bookings.swap_remove(waypoint.place) }
}
