// Checks a tick of a Surface against NOTES.md's rules, one pin at a time. It reads only heights,
// targets, hollows and commands, and none of the masks that the real code goes by.
import ./grid { Grid, Place }
import ./hollow { Hollow }
import ./surface { Surface }

// What a tick started from.
pub data Start { heights: List<u8>, hollows: List<Hollow> }

pub fn start_of(surface: Surface) -> Start {
  Start { heights: copy surface.pins.heights(), hollows: surface.hollows }
}

pub fn check_tick(start: Start, surface: Surface) {
  walls = walls_of(start.hollows, surface.pins.grid)
  check_walls(walls, start.heights, surface.pins.heights())

  goals = next_heights(start.heights, surface, walls)
  Grid { columns, rows } = surface.pins.grid
  movable = List.filled_by(rows, y => y).filter(y => {
    goals[y * columns..][..columns] != start.heights[y * columns..][..columns]
  })

  // The bus is as full as it could be, with the holding rows at the front and none left behind.
  sent = surface.bus.sent
  holding = movable.filter(y => is_holding(y, start.hollows, surface.hollows))
  expect sent.size == min(movable.size, surface.bus.allowance)
  expect Set.of(sent).size == sent.size and sent.all(y => movable.has(y))
  expect sent.first_items(holding.size).all(y => holding.has(y))
  for y in 0..rows {
    expected = if sent.has(y) { goals[..] } else { start.heights[..] }
    expect surface.pins.row(y) == expected[y * columns..][..columns]
  }
}

// A hop may have begun since `before`, and may have ended by `after`.
fn is_holding(y: Int, before: [Hollow], after: [Hollow]) -> Bool {
  before.any(each => (each.ball.y - y).abs() <= 1)
    or after.any(each => (each.next.y - y).abs() <= 1)
}

// The positions of two neighbors, of which the wall has to stay the higher.
data Wall { floor: Int, wall: Int }

fn walls_of(hollows: [Hollow], grid: Grid) -> List<Wall> {
  hollows.flat_map(hollow => {
    floors: List<Place> = match hollow.stage {
      :forming => []
      :resting | :digging => [hollow.ball]
      :tipping => [hollow.ball, hollow.next]
    }

    floors.flat_map(floor => {
      beside = floor.neighbors().filter(place => grid.has(place) and not floors.has(place))
      beside.map(place => Wall { floor: grid.index_of(floor), wall: grid.index_of(place) })
    })
  })
}

// Either pin may be at the start or the end of its move when the other is.
fn check_walls(walls: [Wall], before: [u8], after: [u8]) {
  for Wall { floor, wall } in walls {
    expect max(before[floor], after[floor]) < min(before[wall], after[wall])
  }
}

// Where each pin would go if its row were sent.
fn next_heights(heights: [u8], surface: Surface, walls: [Wall]) -> List<u8> {
  (grid, limits) = (surface.pins.grid, surface.pins.limits)
  var next = List.filled_by(heights.size, at => {
    var ceiling = Int(heights[at]) + limits.max_travel, floor = Int(heights[at]) - limits.max_travel
    for place in Place { x: at % grid.columns, y: at / grid.columns }.neighbors() {
      beside = Int(heights[if grid.has(place) { grid.index_of(place) } else { at }])
      ceiling = min(ceiling, beside + limits.max_step)
      floor = max(floor, beside - limits.max_step)
    }

    u8(Int(surface.shape.target.bytes[at]).clamp(floor, ceiling))
  })

  for Wall { floor, wall } in walls {
    next[floor] = min(next[floor], heights[wall] - 1)
    next[wall] = max(next[wall], heights[floor] + 1)
  }

  next
}
