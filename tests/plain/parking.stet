// Sets balls aside, and then takes their new figure apart in the same way, to be played backward.
import /core/grid { Grid, Place }
import ./planner { Trip }

// Returns the balls of each room in which that delivers one of the hopefuls, and their moves.
pub fn plan(
  grid: Grid,
  trips: [Trip],
  movable: [Int],
  arriving: [Int],
  hopefuls: [Int],
) -> (List<Int>, List<(Int, Place)>) {
  walls = List
    .filled_by(trips.size, ball => ball)
    .filter_map(ball => if movable.has(ball) { none } else { trips[ball].from })

  var seen = List<Int>(), balls = List<Int>(), moves = List<(Int, Place)>()
  for first in movable {
    if not hopefuls.has(first) or seen.has(first) { continue }
    space = Set.of(spread(grid, walls, trips[first].from, _ => false))
    if not space.has(trips[first].to) { continue }
    room = movable.filter(ball => space.has(trips[ball].from))
    seen.extend(room)

    var going = room.filter(ball => arriving.has(ball))
    for ball in room.filter(ball => hopefuls.has(ball) and space.has(trips[ball].to)) {
      if going.all(other => trips[other].to.distance_to(trips[ball].to) >= 2) { going.push(ball) }
    }

    going = room.filter(ball => going.has(ball))
    while going.any(ball => hopefuls.has(ball)) {
      (attempt, stuck) = try_room(grid, walls, trips, room, going)
      if stuck.is_empty() {
        balls.extend(room)
        moves.append(attempt)
      }

      if not stuck.any(ball => hopefuls.has(ball)) { break }
      going.retain(ball => not (hopefuls.has(ball) and stuck.has(ball)))
    }
  }

  (balls, moves)
}

// Returns the moves, and the balls that got stuck. The moves only count if none did.
fn try_room(
  grid: Grid,
  walls: [Place],
  trips: [Trip],
  room: [Int],
  going: [Int],
) -> (List<(Int, Place)>, List<Int>) {
  var floor = Floor {
    grid,
    walls: copy walls,
    places: Map.of(room, ball => (ball, trips[ball].from)),
    goals: Map.of(going, ball => (ball, trips[ball].to)),
  }

  var moves = List<(Int, Place)>(), count = -1
  while count != moves.size {
    count = moves.size
    for ball in room {
      floor.places[ball] = floor.space_for(ball) else continue
      moves.push((ball, floor.places[ball]))
    }
  }

  left_over = room.filter(ball => not going.has(ball)).map(ball => floor.places[ball])
  crowded = going.filter(ball => left_over.any(place => place.distance_to(trips[ball].to) < 2))
  if not crowded.is_empty() { return ([], crowded) }

  for ball in going {
    (floor.places[ball], floor.goals[ball]) = (trips[ball].to, floor.places[ball])
  }

  halfway = moves.size
  loop {
    count = moves.size
    for ball in going.reversed() {
      (from, goal) = (floor.places[ball], floor.goals[ball])
      if from == goal or floor.nearest(ball, place => place == goal) is none { continue }
      moves.insert(halfway, (ball, from))
      floor.places[ball] = goal
    }

    if count != moves.size { continue }
    stuck = going.filter(ball => floor.places[ball] != floor.goals[ball])
    ball = stuck.first_where(each => floor.space_for(each) is not none) else return (moves, stuck)
    moves.insert(halfway, (ball, floor.places[ball]))
    floor.places[ball] = floor.space_for(ball) else panic("it has just been found one")
  }
}

type Floor { grid: Grid, walls: List<Place>, places: Map<Int, Place>, goals: Map<Int, Place> }

fn of_others(places: Map<Int, Place>, ball: Int) -> List<Place> {
  places.filter_map((other, place) => if other == ball { none } else { place })
}

fn Floor.nearest(self, ball: Int, is_goal: fn(Place) -> Bool) -> Place? {
  last = try spread(@grid, @walls + of_others(@places, ball), @places[ball], is_goal).last()
  if is_goal(last) { last } else { none }
}

// Where a ball can park, unless it's already more than three pins from everything.
fn Floor.space_for(self, ball: Int) -> Place? {
  things = @walls + of_others(@places, ball) + of_others(@goals, ball)
  if is_far_from(things, @places[ball]) { return none }
  @nearest(ball, place => place.x % 4 == 0 and place.y % 4 == 0 and is_far_from(things, place))
}

fn is_far_from(things: [Place], place: Place) -> Bool {
  things.all(thing => max((thing.x - place.x).abs(), (thing.y - place.y).abs()) > 3)
}

// The places that there's a way to past some balls, nearest first, as far as the first goal.
fn spread(grid: Grid, balls: [Place], from: Place, is_goal: fn(Place) -> Bool) -> List<Place> {
  var closed = Set.of(balls.flat_map(ball => copy ball.with_neighbors()[..]))
  var reached = List<Place>(), waiting = Deque<Place>()
  waiting.push_back(from)
  closed.add(from)
  while waiting.pop_front() is some(place) {
    reached.push(place)
    if is_goal(place) { break }
    for next in place.neighbors() {
      if not grid.has(next) or closed.has(next) { continue }
      closed.add(next)
      waiting.push_back(next)
    }
  }

  reached
}
