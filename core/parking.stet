// Gets balls through where the planner's drafts can't, by setting them all aside first.
//
// A ball is parked if no other ball, and no other's goal, is within three pins across and down.
// There's then a way all around it, so it cuts nobody off, and parking a ball only ever opens ways.
// So a figure that can be taken apart a ball at a time comes apart in any order of tries. Routes
// run both ways, so the new figure is built by taking that apart too, and playing the moves
// backward.
import ./grid { Grid, Place }
import ./pin_set { PinSet }
import ./planner { Move, Trip }
import ./reach

// Balls are parked in every fourth row and column, which is as close together as they may be.
const spacing = 4

// What becomes of a ball in the plan as it stands.
pub type Prospect =
  // It's at its destination, and mustn't be moved.
  | staying

  // It gets there, so any other plan has to deliver it too.
  | arriving

  // It's stranded, and another plan is wanted if that delivers it.
  | wanted

  // It's stranded, and another plan may move it aside, but needn't deliver it.
  | stranded

// Moves, to be made one at a time, in place of all that some balls were going to do.
pub data Plan { balls: List<Int> = [], moves: List<Move> = [] }

// Plans afresh for each room in which that delivers a wanted ball. A room is the balls that could
// meet, past those that stay.
pub fn plan(grid: Grid, trips: [Trip], prospects: [Prospect]) -> Plan {
  var walls = PinSet.new(grid), found = Plan {}
  for ball, trip in trips {
    if prospects[ball] is :staying { walls.add(trip.from) }
  }

  movable = planner.by_ticket(trips).filter(ball => prospects[ball] is not :staying)
  wanted = movable.filter(ball => {
    prospects[ball] is :wanted and reach.has_way(walls, trips[ball].from, trips[ball].to)
  })

  for room in reach.rooms(walls, trips.map(trip => trip.from), movable, wanted) {
    arriving = room.filter(ball => prospects[ball] is :arriving)
    extras = with_own_places(grid, trips, arriving, wanted.filter(ball => room.has(ball)))
    found.moves.append(plan_room(walls, trips, room, Set.of(arriving), extras) else continue)
    found.balls.extend(room)
  }

  found
}

// Those of some balls whose destinations touch none of the arriving balls', nor an earlier one's.
fn with_own_places(grid: Grid, trips: [Trip], arriving: [Int], balls: [Int]) -> Set<Int> {
  var taken = PinSet.new(grid), chosen = Set<Int>()
  for ball in arriving { taken.add(trips[ball].to) }
  for ball in balls {
    if taken.has_near(trips[ball].to) { continue }
    taken.add(trips[ball].to)
    chosen.add(ball)
  }

  chosen
}

// Returns moves that deliver the arriving balls and at least one of the extras. An extra that's
// stranded is given up, so that it doesn't spoil the plan for the others.
fn plan_room(
  walls: PinSet,
  trips: [Trip],
  room: [Int],
  arriving: Set<Int>,
  take extras: Set<Int>,
) -> List<Move>? {
  while not extras.is_empty() {
    going = room.filter(ball => arriving.has(ball) or extras.has(ball))
    destinations = Map.of(going, ball => (ball, trips[ball].to))
    var forward = Layout.new(walls, Map.of(room, ball => (ball, trips[ball].from)), destinations)
    forward.park_all(room)

    // A ball that's going nowhere, and couldn't be parked, may be too near another's destination.
    var others = copy walls, ends = copy forward.places
    for ball in room.filter(ball => not destinations.has(ball)) { others.add(ends[ball]) }
    var stranded = going.filter(ball => others.has_near(destinations[ball]))
    if stranded.is_empty() {
      for ball in going { ends[ball] = destinations[ball] }
      var backward = Layout.new(walls, ends, Map.of(going, ball => (ball, forward.places[ball])))
      stranded = backward.reach_goals(going)
      if stranded.is_empty() {
        return forward.moves + backward.moves.reversed().map(move => move.reversed())
      }
    }

    if not stranded.any(ball => extras.has(ball)) { break }
    extras = extras.difference(Set.of(stranded))
  }

  none
}

// Where a room's balls are after some moves, and where some of them are heading.
type Layout {
  places: Map<Int, Place>,
  goals: Map<Int, Place>,

  // The same as sets. The first has the walls too.
  place_pins: PinSet,
  goal_pins: PinSet,
  moves: List<Move> = [],
}

fn Layout.new(walls: PinSet, places: Map<Int, Place>, goals: Map<Int, Place>) -> Layout {
  var place_pins = walls, goal_pins = PinSet.new(walls.grid)
  for _, place in places { place_pins.add(place) }
  for _, goal in goals { goal_pins.add(goal) }
  Layout { places, goals, place_pins, goal_pins }
}

fn Layout.park_all(edit self, balls: [Int]) {
  loop {
    count = @moves.size
    for ball in balls { _ = @park(ball) }
    if @moves.size == count { return }
  }
}

// Returns the balls that can't get there. The last one goes first if it can, which is last once the
// moves are played backward. So a ball that keeps being redirected doesn't cancel the others'
// moves.
fn Layout.reach_goals(edit self, balls: [Int]) -> List<Int> {
  var left = balls.filter(ball => @places[ball] != @goals[ball])
  loop {
    count = @moves.size
    for ball in reverse left { @try_for_goal(ball) }
    left.retain(ball => @places[ball] != @goals[ball])

    // Balls in a ring may be shut out by it, until one has been parked.
    if @moves.size == count and not @park_one(left) { return left }
  }
}

fn Layout.park_one(edit self, balls: [Int]) -> Bool {
  for ball in balls {
    if @park(ball) { return true }
  }

  false
}

fn Layout.try_for_goal(edit self, ball: Int) {
  (from, goal) = (@places[ball], @goals[ball])
  if @place_pins.ask_without(from, others => reach.has_way(others, from, goal)) {
    @move(ball, goal)
  }
}

// Moves a ball to the nearest place to park, unless it's parked already. Returns true if it moved.
fn Layout.park(edit self, ball: Int) -> Bool {
  (from, goal) = (@places[ball], @goals.get(ball))
  to = @place_pins.ask_without(from, others => {
    nearest_space(others, from, pin => @goal_pins.has(pin) and pin != goal)
  })

  @move(ball, to else from)
  @places[ball] != from
}

// A ball that has room where it is stays there, even between the rows and columns for parking.
fn nearest_space(others: PinSet, from: Place, is_others_goal: fn(Place) -> Bool) -> Place? {
  if is_clear_around(others, from, is_others_goal) { return from }
  reach.nearest(others, from, place => {
    place.x % spacing == 0
      and place.y % spacing == 0
      and is_clear_around(others, place, is_others_goal)
  })
}

fn is_clear_around(others: PinSet, place: Place, is_others_goal: fn(Place) -> Bool) -> Bool {
  grid = others.grid
  for y in max(place.y - spacing + 1, 0)..min(place.y + spacing, grid.rows) {
    for x in max(place.x - spacing + 1, 0)..min(place.x + spacing, grid.columns) {
      if others.has(Place { x, y }) or is_others_goal(Place { x, y }) { return false }
    }
  }

  true
}

fn Layout.move(edit self, ball: Int, to: Place) {
  from = replace(edit @places[ball], to)
  @place_pins.remove(from)
  @place_pins.add(to)
  if to != from { @moves.push(Move { ball, from, to }) }
}
