// Plans routes for all the balls, as if they moved one at a time. traffic.stet overlaps them.
import /core/grid { Place }
import ./route { Terrain }

// A ball that's to stay where it is has the same place for both.
pub data Trip { from: Place, to: Place }

// One ball's move, which keeps clear of where all the others stand by then.
pub data Leg { ball: Int, route: List<Place> }

// A delivered ball can shut another in or out, as in a corner. So if some are stranded, the plan
// is drafted again with those first, and if that fails, with the balls spread out beforehand. This
// is the distance that each new draft spreads them to. A complete search would take time that's
// exponential in the number of balls.
const redraft_spacings = [0, 0, 0, 3, 3, 3, 4, 4, 4]

// Returns legs that deliver as many balls as it could find a way for. The terrain says which pins
// are busy already, and `queue` which order to try first. A ball that's at its destination is never
// moved.
pub fn plan(terrain: Terrain, trips: [Trip], queue: [Int]) -> List<Leg> {
  start = Draft { terrain, trips: copy trips }
  var order = copy queue, latest = start
  latest.deliver_in_order(order)

  var best = latest
  for spacing in redraft_spacings {
    unlucky = Set.of(
      order.filter(ball => not latest.trips[ball].is_done() and start.has_hope(ball, latest))
    )
    if unlucky.is_empty() { break }
    order.sort_by(ball => not unlucky.has(ball))
    latest = start
    if spacing > 0 { latest.spread_out(spacing) }
    latest.deliver_in_order(order)
    if latest.stranded_count() < best.stranded_count() { best = latest }
  }

  best.legs
}

fn Trip.is_done(self) -> Bool { @from == @to }

// Some legs, and the trips that are left after them.
type Draft { terrain: Terrain, trips: List<Trip>, legs: List<Leg> = [] }

// Whether the latest draft left a ball's destination free, and it has a way past the balls that
// won't move.
fn Draft.has_hope(self, ball: Int, latest: Draft) -> Bool {
  Trip { from, to } = @trips[ball]
  latest.trips.all(trip => not trip.is_done() or trip.from.distance_to(to) >= 2)
    and @terrain_for(ball, trip => trip.is_done()).route_to(from, to) is not none
}

fn Draft.deliver_in_order(edit self, order: [Int]) {
  loop {
    stranded = @stranded_count()
    for ball in order {
      if not @trips[ball].is_done() { @try_to_deliver(ball) }
    }

    if @stranded_count() == stranded { return }
  }
}

// Moves each waiting ball, where it can, this far from the other balls and their destinations. The
// second pass is for those that were shut in during the first.
fn Draft.spread_out(edit self, spacing: Int) {
  for _ in 0..2 {
    for ball in 0..@trips.size {
      if @trips[ball].is_done() { continue }
      var others = copy @trips
      _ = others.remove(ball)
      _ = @step_aside(ball, place => others.all(other => {
        place.distance_to(other.from) >= spacing and place.distance_to(other.to) >= spacing
      }))
    }
  }
}

fn Draft.stranded_count(self) -> Int { @trips.count(trip => not trip.is_done()) }

fn Draft.try_to_deliver(edit self, ball: Int) {
  Trip { from, to } = @trips[ball]
  var route = @terrain_for(ball, _ => true).route_to(from, to)
  if route is none {
    // Balls that have still to leave can be asked to make way.
    through = @terrain_for(ball, trip => trip.is_done()).route_to(from, to) else return
    if @make_way(ball, through) { route = through }
  }

  @add_leg(ball, route else return)
}

// Moves every other ball clear of a route. If it can't, it moves none, and returns false.
fn Draft.make_way(edit self, ball: Int, route: [Place]) -> Bool {
  lane = Set.of(route.flat_map(place => copy place.with_neighbors()[..]))
  var trial = self
  loop {
    var has_moved = false, is_clear = true
    for other in 0..trial.trips.size {
      if other == ball or not lane.has(trial.trips[other].from) { continue }
      if trial.step_aside(other, place => not lane.has(place)) {
        has_moved = true
      } else {
        is_clear = false
      }
    }

    if is_clear { break }
    if not has_moved { return false }
  }

  self = trial
  true
}

// Moves a ball to the nearest clear place, and returns false if it can't reach one.
fn Draft.step_aside(edit self, ball: Int, is_clear: fn(Place) -> Bool) -> Bool {
  route = @terrain_for(ball, _ => true).route_to_any(@trips[ball].from, is_clear) else return false
  if not route.is_empty() { @add_leg(ball, route) }
  true
}

// The terrain with the chosen ones among the other balls as obstacles.
fn Draft.terrain_for(self, ball: Int, is_obstacle: fn(Trip) -> Bool) -> Terrain {
  var terrain = @terrain
  for other, trip in @trips {
    if other != ball and is_obstacle(trip) { terrain.mark_around(trip.from, :closed) }
  }

  terrain
}

fn Draft.add_leg(edit self, ball: Int, take route: List<Place>) {
  for place in route { @terrain.mark_around(place, :busy) }
  @trips[ball].from = route[route.size - 1]
  @legs.push(Leg { ball, route })
}
