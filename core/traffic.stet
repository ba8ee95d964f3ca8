// Runs the balls' legs at the same time, like trains on a line with signals. dispatcher.stet
// decides what those legs are.
//
// Legs are numbered in the order they were planned, and each has booked its pins. A ball may only
// move onto pins that it holds, and nobody holds a pin on or beside another ball's. So balls never
// touch, however long each hop takes.
//
// A ball takes hold of a whole stretch at once, up to the first pin that's clear of the bookings of
// earlier legs. So it can cross ahead of an earlier leg, but never stops in its way. The earliest
// leg then only ever waits for balls that are moving, so there's no deadlock. Nor may a ball cross
// at an earlier leg's very next pin, or a stream of them could keep it waiting for good.
import ./bookings { Booking, Bookings }
import ./grid { Grid, Place }
import ./pin_set { PinSet }

part proofs/traffic

data Waypoint {
  place: Place,
  leg: Int,

  // Where the bookings last had one near this pin, for another ball's earlier leg. It's none if
  // they had none when the leg was planned, since no earlier leg can be added after that.
  earlier_booking: Size?,
}

pub type Journey {
  // During a hop, this is the pin that the ball is leaving.
  at: Place,
  pub readonly destination: Place,

  // Balls are planned in the order they were sent. So one that keeps being redirected goes last,
  // where it can't keep canceling the others' legs and getting in ahead of them.
  pub readonly ticket: Int = 0,
  ahead: Deque<Waypoint> = Deque(),

  // How many of the waypoints ahead the ball holds.
  held_count: Size = 0,

  // Whether any of its legs has been canceled since the last plan. If that has left it on its
  // destination, it may only have been passing, and be in the way of the others there.
  was_cut_short: Bool = false,
}

// Where the ball will be when it has done all that's planned.
fn Journey.end(self) -> Place { @ahead.last()?.place else @at }

// Whether its legs leave it short of its destination.
pub fn Journey.is_stranded(self) -> Bool { @end() != @destination }

// Whether it has still to go to its destination, and has the legs to get there.
pub fn Journey.is_on_its_way(self) -> Bool { not @ahead.is_empty() and not @is_stranded() }

// How many waypoints it would have left if the legs from one on were canceled.
fn Journey.count_before(self, leg: Int) -> Int {
  if @ahead.get(@held_count) is some(first) and first.leg >= leg { return @held_count }
  var count = @ahead.size
  while count > @held_count and @ahead[count - 1].leg >= leg { count -= 1 }
  count
}

// Where it would stop then.
pub fn Journey.end_before(self, leg: Int) -> Place {
  @ahead.get(@count_before(leg) - 1)?.place else @at
}

// Whether the earlier legs are enough to take it to its destination, to stay.
pub fn Journey.is_settled_before(self, leg: Int) -> Bool {
  not @is_stranded() and @count_before(leg) == @ahead.size and not @was_cut_short
}

pub type Traffic {
  pub readonly journeys: List<Journey> = [],

  // The pins that balls are on, or have been cleared to pass.
  held: PinSet,
  pub readonly bookings: Bookings,
  pub readonly next_leg: Int = 0,
  pub readonly next_ticket: Int = 0,

  // Whether a ball has been sent, or has lost a leg, since planning was last finished.
  pub readonly needs_plan: Bool = false,
}
  claim every journey in @journeys { journey.held_count <= journey.ahead.size }

  // No two balls hold the same pin, or pins that are neighbors.
  claim are_apart(@journeys)
  claim is_set_of_holds(@held, @journeys)
  claim every method { @grid() == (old self).grid() }

pub fn Traffic.new(grid: Grid) -> Traffic {
  claim result.grid() == grid, result.ball_count() == 0

  Traffic { held: PinSet.new(grid), bookings: Bookings.new(grid) }
}

// Adds the next ball, or returns false if another holds the place or one beside it.
pub fn Traffic.add(edit self, place: Place) -> Bool {
  proved require @grid().has(place)

  claim result == not (old self).is_reserved(place)
  claim if result {
    @ball_count() == (old self).ball_count() + 1
      and @position((old self).ball_count()) == Position { at: place, next: none }
      and every ball in 0..(old self).ball_count() { @position(ball) == (old self).position(ball) }
  } else {
    identical(self, old self)
  }

  ball = @journeys.size
  if @held.has_near(place) { return false }
  if @bookings.earliest_near(ball, place) is some(leg) { @cancel_legs_from(leg) }
  @journeys.push(Journey { at: place, destination: place })
  prove @journeys[ball].holds(place)
  @held.add(place)
  true
}

// Replaces a ball's destination. It still goes to the end of the stretch that it holds.
pub fn Traffic.send(edit self, ball: Int, destination: Place) {
  claim @holds_as(old self)

  edit journey = @journeys[ball]
  if journey.destination == destination { return }
  journey.destination = destination
  journey.ticket = @next_ticket
  @next_ticket += 1
  @needs_plan = true
  if journey.ahead.get(journey.held_count)?.leg is some(leg) { @cancel_legs_from(leg) }
}

// Later legs go too, since they relied on where that one would leave its ball.
pub fn Traffic.cancel_legs_from(edit self, leg: Int) {
  claim @holds_as(old self)

  for edit journey in @journeys { journey.cancel_legs_from(leg, edit @bookings) }
  @needs_plan = true
}

inline fn Journey.cancel_legs_from(edit self, leg: Int, edit bookings: Bookings) {
  proved require @held_count <= @ahead.size

  claim @holds_as(old self)

  while @ahead.size > @held_count and @ahead.last() is some(last) and last.leg >= leg {
    bookings.remove(last.place, last.leg)
    _ = @ahead.pop_back()
    @was_cut_short = true
  }
}

// Cancels one ball's legs, and leaves the others'. None of those may rely on them.
pub fn Traffic.cancel_own_legs_from(edit self, ball: Int, leg: Int) {
  claim @holds_as(old self)

  @journeys[ball].cancel_legs_from(leg, edit @bookings)
}

// Books a route, from where the ball's last leg ends.
pub fn Traffic.add_leg(edit self, ball: Int, route: [Place]) {
  claim @holds_as(old self)

  @journeys[ball].add_leg(ball, @next_leg, route, @bookings)
  for place in route { @bookings.add(Booking { place, ball, leg: @next_leg }) }
  @next_leg += 1
}

inline fn Journey.add_leg(edit self, ball: Int, leg: Int, route: [Place], bookings: Bookings) {
  proved require @held_count <= @ahead.size

  claim @holds_as(old self)

  if @ahead.is_empty() { @ahead = Deque() }  // Otherwise it would keep room for its longest route.
  @ahead.reserve(route.size)
  for place in route {
    own = Booking { place, ball, leg }
    earlier_booking = if bookings.pins.has_near(place) {
      bookings.find_earlier_near(own, _ => true)
    } else {
      none
    }

    @ahead.push_back(Waypoint { place, leg, earlier_booking })
  }
}

// Records that planning is over. Any ball that it has left stranded is now blocked.
pub fn Traffic.finish_plan(edit self) {
  claim @holds_as(old self)

  for edit journey in @journeys { journey.was_cut_short = false }
  @needs_plan = false
}

// The pins that would still be booked if all the legs were canceled.
pub fn Traffic.held_waypoints(self) -> PinSet {
  var pins = PinSet.new(@held.grid)
  for journey in @journeys {
    for i in 0..journey.held_count { pins.add(journey.ahead[i].place) }
  }

  pins
}

// Returns the pin that a ball may hop to, or none if it has to wait or has nowhere to go.
pub fn Traffic.next_hop(edit self, ball: Int) -> Place? {
  claim @position(ball) == Position { at: (old self).position(ball).at, next: result }
  claim @only_differs_in(old self, ball)

  next = try @journeys[ball].ahead.first()?.place
  if @journeys[ball].held_count == 0 {
    // A waiting ball asks in every tick, and it's usually for a held pin, so that's tested first.
    count = @journeys[ball].look_ahead(ball, edit @held, @bookings)
    if count == 0 or @would_cut_in(ball, count) { return none }
    @journeys[ball].take_stretch(count, edit @held)
  }

  next
}

// Whether a free stretch is on or beside the next pin of an earlier leg. Its last pin is clear of
// them all.
fn Traffic.would_cut_in(self, ball: Int, count: Size) -> Bool {
  for i in 0..count - 1 {
    Waypoint { place, leg, .. } = @journeys[ball].ahead[i]

    // A leg's next pin is beside the one that its ball holds.
    if not place.neighbors().any(near => @held.grid.has(near) and @held.has_near(near)) { continue }
    own = Booking { place, ball, leg }
    if @bookings.find_earlier_near(own, other => @is_next(other)) is not none { return true }
  }

  false
}

inline fn Traffic.is_next(self, booking: Booking) -> Bool {
  @journeys[booking.ball].ahead[0].place == booking.place
}

// How many waypoints it is to the next one where the ball may stop, or 0 if another is in the way.
// The ball holds only its own pin.
inline fn Journey.look_ahead(edit self, ball: Int, edit held: PinSet, bookings: Bookings) -> Size {
  proved require @held_count == 0, held.grid.has(@at), held.contains(@at)

  claim @holds_as(old self), @has_route_of(old self), result <= @ahead.size
  claim held.grid == old held.grid
  claim every place: Place {
    if held.spans(place) { held.contains(place) == (old held).contains(place) }
  }

  claim every i in 0..result {
    held.grid.has(@ahead[i].place) and every other: Place {
      if other.touches(@ahead[i].place) and other != @at { not held.contains(other) }
    }
  }

  held.remove(@at)
  count = @free_stretch(ball, held, bookings)
  held.add(@at)
  count
}

// The same, given only the pins that the other balls hold.
inline fn Journey.free_stretch(edit self, ball: Int, held: PinSet, bookings: Bookings) -> Size {
  claim @at == old @at, @has_route_of(old self), result <= @ahead.size
  claim every i in 0..result { is_free(@ahead[i].place, held) }

  for i in 0..@ahead.size {
    invariant @has_route_of(old self),
      every earlier in 0..i { is_free(@ahead[earlier].place, held) }

    edit waypoint = @ahead[i]
    if not held.grid.has(waypoint.place) { panic("a route stays on the table") }
    if held.has_near(waypoint.place) { return 0 }
    own = Booking { place: waypoint.place, ball, leg: waypoint.leg }
    edit hint = waypoint.earlier_booking else return i + 1
    if not bookings.has_earlier_near(own, edit hint) { return i + 1 }
  }

  0
}

// Has a ball that holds only its own pin take hold of some waypoints.
inline fn Journey.take_stretch(edit self, count: Size, edit held: PinSet) {
  proved require @held_count == 0, count <= @ahead.size, held.contains(@at)
  proved require every i in 0..count { held.grid.has(@ahead[i].place) }

  claim @at == old @at, @held_count == count, @has_route_of(old self), held.grid == old held.grid
  claim every place: Place {
    if held.spans(place) {
      held.contains(place) == ((old held).contains(place) or @holds(place))
    }
  }

  @held_count = count
  for i in 0..count { held.add(@ahead[i].place) }
}

// Records that a ball has rolled onto the pin that `next_hop` gave it.
pub fn Traffic.finish_hop(edit self, ball: Int) {
  proved require @position(ball).next is some(next) and next != @position(ball).at

  claim (old self).position(ball).next == @position(ball).at, @only_differs_in(old self, ball)

  edit journey = @journeys[ball]
  left = journey.at
  leg = journey.advance()
  @bookings.remove(journey.at, leg)

  // A ball that steps aside may come back over the same pins, within the one stretch.
  if not journey.will_pass(left) { @held.remove(left) }
}

// Moves on to the next waypoint, and returns its leg.
inline fn Journey.advance(edit self) -> Int {
  proved require 0 < @held_count <= @ahead.size

  claim @at == (old @ahead)[0].place, @held_count <= @ahead.size
  claim every place: Place {
    (old self).holds(place) == (place == old @at or @holds(place))
  }

  reached = @ahead.pop_front() else panic("the ball was given a hop")
  @at = reached.place
  @held_count -= 1
  prove every i in 1..old @held_count { (old @ahead)[i].place == @ahead[i - 1].place }
  reached.leg
}

inline fn Journey.will_pass(self, place: Place) -> Bool {
  claim @holds(place) == (result or place == @at)

  for i in 0..@held_count {
    if @ahead[i].place == place { return true }
  }

  false
}

// Whether any ball is going to move, or may yet be found a route.
pub fn Traffic.is_busy(self) -> Bool { @needs_plan or @bookings.count > 0 }

pub fn Traffic.place_of(self, ball: Int) -> Place {
  claim result == @position(ball).at

  @journeys[ball].at
}

pub fn Traffic.has_arrived(self, ball: Int) -> Bool {
  @journeys[ball].ahead.is_empty() and @journeys[ball].at == @journeys[ball].destination
}

// Whether the planner has looked for a way to the ball's destination, and found none.
pub fn Traffic.is_blocked(self, ball: Int) -> Bool {
  not @needs_plan and @journeys[ball].is_stranded()
}
