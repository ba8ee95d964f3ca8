// Finds out whether a ball has any way to a place, without looking for the best one.
//
// A search only knows that there's none when it has covered all that it can reach, which is usually
// the whole table. This walks straight toward the place instead, and follows any wall that it meets
// until that brings it closer. If there's a way, a walk straight on through the wall would come out
// beside the same wall, at a closer pin. So if no pin all around the wall is closer, there's none.
// The answer is exact, and its time depends on the lengths of the trip and of those walls.
import ./cover { Span }
import ./grid { Place }
import ./pin_set { PinSet }

// Whether there's a way that stays on the table, and never moves onto or beside one of the balls.
pub fn has_way(balls: PinSet, from: Place, to: Place) -> Bool {
  is_connected(from, to, place => balls.grid.has(place) and not balls.has_near(place))
}

// The nearest goal that there's such a way to. If there's none, this covers all that it can reach.
pub fn nearest(balls: PinSet, from: Place, is_goal: fn(Place) -> Bool) -> Place? {
  var found: List<Place> = [from], seen = PinSet.new(balls.grid), position = 0
  seen.add(from)
  while found.get(position) is some(place) {
    if is_goal(place) { return place }
    for next in place.neighbors() {
      if not balls.grid.has(next) or seen.has(next) or balls.has_near(next) { continue }
      seen.add(next)
      found.push(next)
    }

    position += 1
  }

  none
}

// Rows that have every pin that there's a way to. It only narrows them down for a space that's so
// small that looking costs much less than a pass over the table.
pub fn rows_in_reach(balls: PinSet, from: Place) -> Span {
  var rows = Span { start: from.y, end: from.y + 1 }, pins_left = balls.grid.pin_count() / 1024
  too_far = nearest(balls, from, place => {
    rows = rows.joined(Span { start: place.y, end: place.y + 1 })
    pins_left -= 1
    pins_left < 0
  })

  if too_far is none { rows } else { Span { start: 0, end: balls.grid.rows } }
}

// For each of the wanted balls, the list of those that have a way to it past the walls, but each
// list only once. `places` is by the ball's number.
pub fn rooms(walls: PinSet, places: [Place], balls: [Int], wanted: [Int]) -> List<List<Int>> {
  var found = List<List<Int>>(), listed = Set<Int>()
  for ball in wanted {
    if listed.has(ball) { continue }
    room =
      balls.filter(other => not listed.has(other) and has_way(walls, places[ball], places[other]))
    listed.extend(room)
    found.push(room)
  }

  found
}

// The start counts as open. Every place far enough from it has to be closed.
inline fn is_connected(from: Place, to: Place, is_open: fn(Place) -> Bool) -> Bool {
  // A pocket of one pin is common, and at an edge it would mean a walk all around the table.
  if from.distance_to(to) > 1 and not to.neighbors().any(place => is_open(place)) { return false }

  var at = from
  while at != to {
    direction = Direction.toward(at, to)
    if is_open(direction.from(at)) {
      at = direction.from(at)
    } else {
      start = Follower { place: at, wall: direction }
      at = start.find_closer(to, place => place == from or is_open(place)) else return false
    }
  }

  true
}

// From a pin to one of its neighbors.
data Direction { x: Int, y: Int }

inline fn Direction.toward(from: Place, to: Place) -> Direction {
  if from.x != to.x {
    Direction { x: (to.x - from.x).sign(), y: 0 }
  } else {
    Direction { x: 0, y: (to.y - from.y).sign() }
  }
}

inline fn Direction.from(self, place: Place) -> Place { Place { x: place.x + @x, y: place.y + @y } }

// A quarter turn, which is 1 for one way and -1 for the other.
inline fn Direction.turned(self, turn: Int) -> Direction {
  Direction { x: -turn * @y, y: turn * @x }
}

// An open place, and the direction from it that runs into the wall.
data Follower { place: Place, wall: Direction }

// Follows the wall both ways by turns, until the two meet. A wall that touches the table's edge
// takes in all of that edge, so going only one way could mean going all around the table.
fn Follower.find_closer(self, to: Place, is_open: fn(Place) -> Bool) -> Place? {
  distance = @place.distance_to(to)
  var one = self, other = self, turn = 1
  loop {
    one = one.next(turn, is_open)
    if one.place.distance_to(to) < distance { return one.place }
    if one == other { return none }
    swap(edit one, edit other)
    turn = -turn
  }
}

// The wall bends toward the follower, runs straight on, or bends away. The opposite turn undoes
// this step, which is why two followers have to meet.
inline fn Follower.next(self, turn: Int, is_open: fn(Place) -> Bool) -> Follower {
  along = @wall.turned(turn)
  ahead = along.from(@place)
  if not is_open(ahead) { return Follower { place: @place, wall: along } }
  if not is_open(@wall.from(ahead)) { return Follower { place: ahead, wall: @wall } }
  Follower { place: @wall.from(ahead), wall: @wall.turned(-turn) }
}
