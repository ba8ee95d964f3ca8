// Finds a way across the table for one ball.
import ./grid { Grid, Place }

// A busy pin is one that another ball has still to pass, so it may mean a wait.
pub type Ground = open | busy | closed

// A move onto a busy pin counts as this many, which is enough to prefer a free lane beside it.
const busy_cost = 2

pub type Terrain { grid: Grid, ground: List<Ground> }

pub fn Terrain.new(grid: Grid) -> Terrain {
  Terrain { grid, ground: List.filled(grid.pin_count(), Ground.open) }
}

// Marks a pin and its neighbors. A closed pin stays closed.
pub fn Terrain.mark_around(edit self, place: Place, mark: Ground) {
  for near in place.with_neighbors() {
    if not @grid.has(near) { continue }
    edit ground = @ground[@grid.index_of(near)]
    if ground is not :closed { ground = mark }
  }
}

// Returns the cheapest route, without its start, or none if there's no way through.
pub fn Terrain.route_to(self, from: Place, to: Place) -> List<Place>? {
  // A search would only find this out after it had covered the table.
  if from != to and @ground[@grid.index_of(to)] is :closed { return none }
  @search(from, to, place => place == to)
}

// The same, to whichever goal is cheapest to reach.
pub fn Terrain.route_to_any(self, from: Place, is_goal: fn(Place) -> Bool) -> List<Place>? {
  @search(from, none, is_goal)
}

// A pin that the search has reached, by a move in one of the directions of `Place.neighbors`.
data Lead { place: Place, direction: u8, cost: Int, estimate: Int, tie_break: Int }

const unvisited: u8 = 255

// An A* search, which has no estimate of the cost that's left if `toward` is none.
fn Terrain.search(self, from: Place, toward: Place?, is_goal: fn(Place) -> Bool) -> List<Place>? {
  var entered_by = List.filled(@grid.pin_count(), unvisited), leads = Heap<Lead>()
  leads.push(new_lead(from, 0, 0, toward), is_better)
  while leads.pop(is_better) is some(lead) {
    index = @grid.index_of(lead.place)
    if entered_by[index] != unvisited { continue }
    entered_by[index] = lead.direction
    if is_goal(lead.place) { return @trace_back(entered_by, from, lead.place) }

    for direction, next in lead.place.neighbors() {
      if not @grid.has(next) or entered_by[@grid.index_of(next)] != unvisited { continue }
      cost = match @ground[@grid.index_of(next)] {
        :open => 1
        :busy => busy_cost
        :closed => continue
      }

      leads.push(new_lead(next, u8(direction), lead.cost + cost, toward), is_better)
    }
  }

  none
}

// Ties go to the pin that's nearest as the crow flies, roughly. That takes the search straight
// across an empty table, and makes a ball cut the corner where it could have gone around it.
fn new_lead(place: Place, direction: u8, cost: Int, toward: Place?) -> Lead {
  goal = toward else place
  (across, down) = ((goal.x - place.x).abs(), (goal.y - place.y).abs())
  left = across + down
  Lead { place, direction, cost, estimate: cost + left, tie_break: left + max(across, down) }
}

fn is_better(a: Lead, b: Lead) -> Bool { (a.estimate, a.tie_break) < (b.estimate, b.tie_break) }

fn Terrain.trace_back(self, entered_by: [u8], from: Place, to: Place) -> List<Place> {
  var route = List<Place>(), place = to
  while place != from {
    route.push(place)
    opposite = entered_by[@grid.index_of(place)] ^ 1
    place = place.neighbors()[opposite]
  }

  route.reverse()
  route
}
