// Finds a way across the table for one ball.
import ./block { bits_below, block_size, store }
import ./cover { Span }
import ./grid { Grid, Place }
import ./pin_set { PinSet }

// What a cell holds. A busy pin is one that another ball has still to pass, so it may mean a wait.
// A move onto one counts as two, which is enough to prefer a free lane beside it.
const open: u8 = 0
const busy: u8 = 1
const closed: u8 = 2

// A search adds the direction that it came in by, which is a position in `Place.neighbors`.
const visited: u8 = 4

// A cell that the search has reached, times 4, plus the direction of the move that reaches it.
type Lead = Int

const least_to_prune = 1024

// Stacks of leads, by how much their estimates of a route's whole cost exceed the lowest.
type Queue {
  now: List<Lead> = [],
  plus_1: List<Lead> = [],
  plus_2: List<Lead> = [],
  plus_3: List<Lead> = [],

  // The size at which `plus_2` is next pruned.
  prune_at: Size = least_to_prune,
}

// Room for a search, which leaves its marks there. So it has to be reset before each one.
pub type Terrain {
  grid: Grid,

  // A cell for each pin, with closed ones all around. Two rows share the one that's between them.
  cells: List<u8> = [],
  queue: Queue = Queue {},
}

pub fn Terrain.new(grid: Grid) -> Terrain { Terrain { grid } }

inline fn Terrain.stride(self) -> Int { @grid.columns + 1 }

inline fn Terrain.cell_of(self, place: Place) -> Int { (place.y + 1) * @stride() + place.x }

inline fn Terrain.place_of(self, cell: Int) -> Place {
  Place { x: cell % @stride(), y: cell / @stride() - 1 }
}

// Makes the booked pins and their neighbors busy, and all the others open.
pub fn Terrain.reset(edit self, booked: PinSet) {
  @reset_rows(booked, Span { start: 0, end: @grid.rows })
}

// The same, for a search that closed pins will keep within some rows.
pub simd fn Terrain.reset_rows(edit self, booked: PinSet, rows: Span) {
  if @cells.is_empty() {
    @cells = List.filled((@grid.rows + 2) * @stride() + block_size, closed)
  }

  for y in rows.start..rows.end {
    for block in 0..@grid.columns.ceil_div(block_size) {
      x = block * block_size
      (inside, near) = (bits_below(@grid.columns - x), booked.near_mask(y, block))
      var cells = [closed; block_size]
      for k in 0..block_size {
        ground = if (near >> k) & 1 != 0 { busy } else { open }
        cells[k] = if (inside >> k) & 1 != 0 { ground } else { closed }
      }

      store(edit @cells, @cell_of(Place { x, y }), cells)
    }
  }
}

// Closes a pin and its neighbors.
pub fn Terrain.close_around(edit self, place: Place) {
  for near in place.with_neighbors() { @cells[@cell_of(near)] = closed }
}

// Returns the cheapest route, without its start, or none if there's no way through. It covers all
// that it can reach before it returns none, so ask `reach.has_way` first.
pub fn Terrain.route_to(edit self, from: Place, to: Place) -> List<Place>? {
  if from == to { return [] }

  // An A* search, which follows the newest lead among those with the lowest estimate.
  @start_at(from)
  while not follow_leads(edit @cells, edit @queue, @stride(), to) {
    if not @queue.advance() { return none }
  }

  @trace_back(from, to)
}

// The same, to whichever goal is cheapest to reach.
pub fn Terrain.route_to_any(edit self, from: Place, is_goal: fn(Place) -> Bool) -> List<Place>? {
  @start_at(from)
  loop {
    while @queue.now.pop() is some(lead) {
      if not visit(edit @cells, lead) { continue }
      place = @place_of(lead >> 2)
      if is_goal(place) { return @trace_back(from, place) }
      for direction in [2, 3, 0, 1] {
        next = @cell_of(place.neighbors()[direction])
        push(@cells, 4 * next + direction, edit @queue.plus_1, edit @queue.plus_2)
      }
    }

    if not @queue.advance() { return none }
  }
}

fn Terrain.start_at(edit self, place: Place) {
  @queue.now.clear()
  @queue.plus_1.clear()
  @queue.plus_2.clear()
  @queue.plus_3.clear()
  @cells[@cell_of(place)] = open
  @queue.now.push(4 * @cell_of(place))
}

// Moves on to the next estimate once `now` is empty. Returns false if no lead is left.
fn Queue.advance(edit self) -> Bool {
  swap(edit @now, edit @plus_1)
  swap(edit @plus_1, edit @plus_2)
  swap(edit @plus_2, edit @plus_3)
  @prune_at = least_to_prune
  @now.size + @plus_1.size + @plus_2.size > 0
}

// Most moves away from the goal lead to a cell that's soon reached by a cheaper way. Left on the
// stack, they would take eight times as much room as the cells do.
fn Queue.prune(edit self, cells: [u8]) {
  @plus_2.retain(lead => cells[lead >> 2] < visited)
  @prune_at = least_to_prune + 4 * @plus_2.size
}

// Takes a lead, unless its cell has been visited since it was found.
inline fn visit(edit cells: [u8], lead: Lead) -> Bool {
  if cells[lead >> 2] >= visited { return false }
  cells[lead >> 2] = visited + u8(lead & 3)
  true
}

inline fn push(cells: [u8], lead: Lead, edit if_open: List<Lead>, edit if_busy: List<Lead>) {
  ground = cells[lead >> 2]
  if ground > busy { return }
  if ground == open { if_open.push(lead) } else { if_busy.push(lead) }
}

// Queues both moves along an axis. `first` is the cell, with the first of the axis's directions.
inline fn push_pair(cells: [u8], edit queue: Queue, first: Lead, stride: Int, goal_offset: Int) {
  push_move(cells, edit queue, first - 4 * stride, goal_offset < 0)
  push_move(cells, edit queue, first + 1 + 4 * stride, goal_offset > 0)
}

inline fn push_move(cells: [u8], edit queue: Queue, lead: Lead, is_toward_goal: Bool) {
  if is_toward_goal {
    push(cells, lead, edit queue.now, edit queue.plus_1)
  } else {
    push(cells, lead, edit queue.plus_2, edit queue.plus_3)
  }
}

// The moves along one axis, as what each adds to 4 times a cell's number. Where the goal is level
// on this axis, both lead away from it.
data Axis { distance: Int, toward: Int, away: Int }

inline fn Axis.new(offset: Int, stride: Int, first_direction: Int) -> Axis {
  (back, forward) = (first_direction - 4 * stride, first_direction + 1 + 4 * stride)
  if offset > 0 {
    Axis { distance: offset, toward: forward, away: back }
  } else {
    Axis { distance: -offset, toward: back, away: forward }
  }
}

// Follows every lead that has the lowest estimate, and returns true if one reaches the goal.
fn follow_leads(edit cells: [u8], edit queue: Queue, stride: Int, goal: Place) -> Bool {
  while queue.now.pop() is some(lead) {
    was_busy = cells[lead >> 2] == busy
    if not visit(edit cells, lead) { continue }
    if queue.plus_2.size >= queue.prune_at { queue.prune(cells) }
    var at = lead & ~3
    (x_offset, y_offset) = (goal.x - (lead >> 2) % stride, goal.y + 1 - (lead >> 2) / stride)

    // Busy pins mostly lie among others, where no move can be taken at once. It's quicker to just
    // queue the leads there, which comes to the same.
    if was_busy {
      if x_offset.abs() >= y_offset.abs() {
        if x_offset == 0 { return true }
        push_pair(cells, edit queue, at + 2, stride, y_offset)
        push_pair(cells, edit queue, at, 1, x_offset)
      } else {
        push_pair(cells, edit queue, at, 1, x_offset)
        push_pair(cells, edit queue, at + 2, stride, y_offset)
      }

      continue
    }

    var across = Axis.new(x_offset, 1, 0), down = Axis.new(y_offset, stride, 2)

    // The axis with further to go is followed first. That makes a ball cut a corner where it could
    // have gone around it.
    loop {
      if across.distance >= down.distance {
        if across.distance == 0 { return true }
        if not advance(edit cells, edit queue, edit at, edit across, edit down) { break }
      } else {
        if not advance(edit cells, edit queue, edit at, edit down, edit across) { break }
      }
    }
  }

  false
}

// Queues the leads from a cell. If one has the lowest estimate, this takes it at once, and returns
// true. A move away from the goal adds 2 to the estimate, and one onto a busy pin adds 1.
inline fn advance(
  edit cells: [u8],
  edit queue: Queue,
  edit at: Int,
  edit long: Axis,
  edit short: Axis,
) -> Bool {
  (ahead, aside) = (at + long.toward, at + short.toward)
  var aside_ground = cells[aside >> 2]
  if short.distance == 0 {
    push(cells, at + min(short.toward, short.away), edit queue.plus_2, edit queue.plus_3)
    push(cells, at + max(short.toward, short.away), edit queue.plus_2, edit queue.plus_3)
    aside_ground = closed
  } else {
    push(cells, at + short.away, edit queue.plus_2, edit queue.plus_3)
  }

  push(cells, at + long.away, edit queue.plus_2, edit queue.plus_3)
  if aside_ground == busy { queue.plus_1.push(aside) }
  ground = cells[ahead >> 2]
  var lead = ahead
  if ground == open {
    if aside_ground == open { queue.now.push(aside) }
    long.distance -= 1
  } else {
    if ground == busy { queue.plus_1.push(ahead) }
    if aside_ground != open { return false }
    short.distance -= 1
    lead = aside
  }

  cells[lead >> 2] = visited + u8(lead & 3)
  at = lead & ~3
  true
}

fn Terrain.trace_back(self, from: Place, to: Place) -> List<Place> {
  var route = List<Place>(), place = to
  route.reserve(from.distance_to(to))
  while place != from {
    route.push(place)

    // With branches, the next cell can be read before this one has been.
    match @cells[@cell_of(place)] - visited {
      0 => place.x += 1
      1 => place.x -= 1
      2 => place.y += 1
      else => place.y -= 1
    }
  }

  route.reverse()
  route
}
