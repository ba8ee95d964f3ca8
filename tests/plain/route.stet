// Finds a way across the table for one ball.
import /core/grid { Grid, Place }

// A busy pin is one that another ball has still to pass, so it may mean a wait.
pub type Ground = open | busy | closed

// A move onto a busy pin counts as this many, which is enough to prefer a free lane beside it.
const busy_cost = 2

pub type Terrain { grid: Grid, ground: List<Ground> }

pub fn Terrain.new(grid: Grid) -> Terrain {
  Terrain { grid, ground: List.filled(grid.pin_count(), Ground.open) }
}

// Marks a pin and its neighbors. A closed pin stays closed.
pub fn Terrain.mark_around(edit self, place: Place, mark: Ground) {
  for near in place.with_neighbors() {
    if not @grid.has(near) { continue }
    edit ground = @ground[@grid.index_of(near)]
    if ground is not :closed { ground = mark }
  }
}

// Returns the cheapest route, without its start, or none if there's no way through.
pub fn Terrain.route_to(self, from: Place, to: Place) -> List<Place>? {
  // A search would only find this out after it had covered the table.
  if from != to and @ground[@grid.index_of(to)] is :closed { return none }
  @search(from, to, place => place == to)
}

// The same, to whichever goal is cheapest to reach.
pub fn Terrain.route_to_any(self, from: Place, is_goal: fn(Place) -> Bool) -> List<Place>? {
  @search(from, none, is_goal)
}

// A pin that the search has reached, by a move in one of the directions of `Place.neighbors`.
data Lead { place: Place, direction: u8 }

const unvisited: u8 = 255

// A move adds at most its cost, and 1 for heading away, to the estimate of a route's whole cost.
const bucket_count = busy_cost + 2

// An A* search, which has no estimate of the cost that's left if `toward` is none. Its queue is a
// ring of stacks, one for each estimate, so among equals it follows the newest lead.
fn Terrain.search(self, from: Place, toward: Place?, is_goal: fn(Place) -> Bool) -> List<Place>? {
  var entered_by = List.filled(@grid.pin_count(), unvisited)
  var buckets = List.filled(bucket_count, List<Lead>()), current = 0
  buckets[current].push(Lead { place: from, direction: 0 })
  loop {
    Lead { place, direction } = buckets[current].pop() else {
      if buckets.all(bucket => bucket.is_empty()) { return none }
      current = (current + 1) % bucket_count
      continue
    }

    if entered_by[@grid.index_of(place)] != unvisited { continue }
    entered_by[@grid.index_of(place)] = direction
    if is_goal(place) { return @trace_back(entered_by, from, place) }

    for onward in directions_at(place, toward) {
      next = place.neighbors()[onward]
      if not @grid.has(next) or entered_by[@grid.index_of(next)] != unvisited { continue }
      cost = match @ground[@grid.index_of(next)] {
        :open => 1
        :busy => busy_cost
        :closed => continue
      }

      detour = if toward is some(goal) {
        next.distance_to(goal) - place.distance_to(goal)
      } else {
        0
      }

      buckets[(current + cost + detour) % bucket_count].push(Lead {
        place: next,
        direction: onward,
      })
    }
  }
}

// The axis with further to go comes last, and so is followed first. That makes a ball cut a corner
// where it could have gone around it.
fn directions_at(place: Place, toward: Place?) -> [u8; 4] {
  goal = toward else place
  if (goal.x - place.x).abs() >= (goal.y - place.y).abs() { [2, 3, 0, 1] } else { [0, 1, 2, 3] }
}

fn Terrain.trace_back(self, entered_by: [u8], from: Place, to: Place) -> List<Place> {
  var route = List<Place>(), place = to
  while place != from {
    route.push(place)
    opposite = entered_by[@grid.index_of(place)] ^ 1
    place = place.neighbors()[opposite]
  }

  route.reverse()
  route
}
