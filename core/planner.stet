// Plans routes for all the balls, as if they moved one at a time. traffic.stet overlaps them.
import ./grid { Place }
import ./pin_set { PinSet }
import ./reach
import ./route { Terrain }

// A ball that's to stay where it is has the same place for both. The lowest ticket is tried first.
pub data Trip { from: Place, to: Place, ticket: Int = 0 }

// One ball's move, which keeps clear of where all the others stand by then.
pub data Leg { ball: Int, route: List<Place> }

// A delivered ball can shut another in or out, as in a corner. So if some are stranded, the plan
// is drafted again with those first, and if that fails, with the balls spread out beforehand. This
// is the distance that each new draft spreads them to. A complete search would take time that's
// exponential in the number of balls.
const redraft_spacings = [0, 0, 0, 3, 3, 3, 4, 4, 4]

// Returns a draft that delivers as many balls as it could find a way for. The booked pins are those
// that earlier legs have still to pass. A ball that's at its destination is never moved.
pub fn plan(edit terrain: Terrain, booked: PinSet, trips: [Trip]) -> Draft {
  var order = List.filled_by(trips.size, ball => ball), latest = Draft.new(booked, trips)
  order.sort_by(ball => trips[ball].ticket)
  latest.deliver_in_order(edit terrain, order)
  if latest.stranded_count() == 0 { return latest }

  start = Draft.new(booked, trips)
  var best = latest
  for spacing in redraft_spacings {
    unlucky =
      Set.of(order.filter(ball => is_vacant(trips[ball].to, latest.trips) and start.has_hope(ball)))
    if unlucky.is_empty() { break }
    order.sort_by(ball => not unlucky.has(ball))
    latest = start
    if spacing > 0 { latest.spread_out(edit terrain, spacing) }
    latest.deliver_in_order(edit terrain, order)
    if latest.stranded_count() < best.stranded_count() { best = latest }
  }

  best
}

// Whether another plan for the trips might deliver any of some balls, as well as those that are
// done in `left`.
pub fn could_help(booked: PinSet, trips: [Trip], left: [Trip], balls: [Int]) -> Bool {
  start = Draft.new(booked, trips)
  balls.any(ball => is_vacant(trips[ball].to, left) and start.has_hope(ball))
}

fn Trip.is_done(self) -> Bool { @from == @to }

// Whether no ball has been delivered on or beside a place.
fn is_vacant(place: Place, trips: [Trip]) -> Bool {
  not trips.any(trip => trip.is_done() and trip.to.distance_to(place) < 2)
}

// A ball that's counted as delivered from a place, and is known to have a way.
data Promise { ball: Int, from: Place }

// Some legs, then some promises, and the trips that are left after those.
//
// Routes take nearly all of the time, and most drafts are dropped. Whether a ball gets through only
// depends on where the others stand, so its route is put off until the draft is chosen, or until a
// ball has to step aside. Where that one goes depends on the pins that every earlier route booked.
pub type Draft {
  booked: PinSet,
  trips: List<Trip>,

  // Where the trips start from.
  balls: PinSet,
  legs: List<Leg> = [],
  promises: List<Promise> = [],
}

fn Draft.new(booked: PinSet, trips: [Trip]) -> Draft {
  var balls = PinSet.new(booked.grid)
  for trip in trips { balls.add(trip.from) }
  Draft { booked, trips: copy trips, balls }
}

pub fn Draft.delivers(self, ball: Int) -> Bool { @trips[ball].is_done() }

// Hands over all of the legs, with their routes.
pub fn Draft.finish(take self, edit terrain: Terrain) -> List<Leg> {
  @keep_promises(edit terrain)
  take @legs
}

// Takes the promised balls back, and finds each one's route as the table stands at its turn.
fn Draft.keep_promises(edit self, edit terrain: Terrain) {
  promises = replace(edit @promises, [])
  for promise in reverse promises { @move(promise.ball, promise.from) }
  for promise in promises {
    @add_leg(promise.ball, @route_past(edit terrain, promise.ball, _ => true))
  }
}

// Whether a ball has a way past all the others.
fn Draft.has_way(edit self, ball: Int) -> Bool {
  Trip { from, to, .. } = @trips[ball]
  @balls.remove(from)
  has_way = reach.has_way(@balls, from, to)
  @balls.add(from)
  has_way
}

// Whether a ball has a way past the balls that won't move.
fn Draft.has_hope(self, ball: Int) -> Bool {
  var staying = PinSet.new(@balls.grid)
  for trip in @trips {
    if trip.is_done() { staying.add(trip.from) }
  }

  reach.has_way(staying, @trips[ball].from, @trips[ball].to)
}

fn Draft.deliver_in_order(edit self, edit terrain: Terrain, order: [Int]) {
  loop {
    stranded = @stranded_count()
    for ball in order {
      if not @trips[ball].is_done() { @try_to_deliver(edit terrain, ball) }
    }

    if @stranded_count() == stranded { return }
  }
}

// Moves each waiting ball, where it can, this far from the other balls and their destinations. The
// second pass is for those that were shut in during the first.
fn Draft.spread_out(edit self, edit terrain: Terrain, spacing: Int) {
  for _ in 0..2 {
    for ball in 0..@trips.size {
      if @trips[ball].is_done() { continue }
      var others = copy @trips
      _ = others.remove(ball)
      _ = @step_aside(edit terrain, ball, place => others.all(other => {
        place.distance_to(other.from) >= spacing and place.distance_to(other.to) >= spacing
      }))
    }
  }
}

fn Draft.stranded_count(self) -> Int { @trips.count(trip => not trip.is_done()) }

fn Draft.try_to_deliver(edit self, edit terrain: Terrain, ball: Int) {
  if @has_way(ball) {
    @promises.push(Promise { ball, from: @trips[ball].from })
    @move(ball, @trips[ball].to)
  } else if @has_hope(ball) {
    // Balls that have still to leave can be asked to make way.
    @keep_promises(edit terrain)
    through = @route_past(edit terrain, ball, trip => trip.is_done())
    if @make_way(edit terrain, ball, through) { @add_leg(ball, through) }
  }
}

// Moves every other ball clear of a route. If it can't, it moves none, and returns false.
fn Draft.make_way(edit self, edit terrain: Terrain, ball: Int, route: [Place]) -> Bool {
  lane = Set.of(route.flat_map(place => copy place.with_neighbors()[..]))
  var trial = self
  loop {
    var has_moved = false, is_clear = true
    for other in 0..trial.trips.size {
      if other == ball or not lane.has(trial.trips[other].from) { continue }
      if trial.step_aside(edit terrain, other, place => not lane.has(place)) {
        has_moved = true
      } else {
        is_clear = false
      }
    }

    if is_clear { break }
    if not has_moved { return false }
  }

  self = trial
  true
}

// Moves a ball to the nearest clear place, and returns false if it can't reach one.
fn Draft.step_aside(
  edit self,
  edit terrain: Terrain,
  ball: Int,
  is_clear: fn(Place) -> Bool,
) -> Bool {
  if is_clear(@trips[ball].from) { return true }
  @lay_out(edit terrain, ball, _ => true)
  @add_leg(ball, terrain.route_to_any(@trips[ball].from, is_clear) else return false)
  true
}

// A route to a ball's destination, past the chosen ones among the other balls. There has to be one,
// since a search that fails may cover the whole table.
fn Draft.route_past(
  self,
  edit terrain: Terrain,
  ball: Int,
  is_obstacle: fn(Trip) -> Bool,
) -> List<Place> {
  @lay_out(edit terrain, ball, is_obstacle)
  terrain.route_to(@trips[ball].from, @trips[ball].to) else panic("the ball has a way")
}

fn Draft.lay_out(self, edit terrain: Terrain, ball: Int, is_obstacle: fn(Trip) -> Bool) {
  require @promises.is_empty()

  terrain.reset(@booked)
  for other, trip in @trips {
    if other != ball and is_obstacle(trip) { terrain.close_around(trip.from) }
  }
}

fn Draft.add_leg(edit self, ball: Int, take route: List<Place>) {
  for place in route { @booked.add(place) }
  @move(ball, route[route.size - 1])
  @legs.push(Leg { ball, route })
}

fn Draft.move(edit self, ball: Int, to: Place) {
  @balls.remove(@trips[ball].from)
  @balls.add(to)
  @trips[ball].from = to
}
