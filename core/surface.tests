import random
import ./samples { fitted, rough_picture }
import ./watch

const layout = Grid { columns: 6, rows: 9 }

fn Surface.checked_tick(edit self) {
  start = watch.start_of(self)
  @tick()
  watch.check_tick(start, self)
}

fn Surface.start_random_hop(edit self, edit rng: random.Rng) {
  ball = rng.below(@hollows.size)
  to = @hollows[ball].ball.neighbors()[rng.below(4)]
  if @hollows[ball].stage is not :resting or not @pins.grid.has(to) { return }
  for other, each in @hollows {
    pins = [each.ball, each.next]
    if other != ball and pins.any(pin => pin.distance_to(to) < 2) { return }
  }

  @start_hop(ball, to)
}

test "a hop passes the ball to the next pin, and the relief heals behind it" {
  var surface = Surface.new(layout, Limits { max_step: 10, max_travel: 255 }, 9, 10)
  (from, to) = (Place { x: 2, y: 4 }, Place { x: 3, y: 4 })
  surface.add_hollow(from)
  surface.checked_tick()
  expect surface.pins.row(4) == [128, 128, 118, 128, 128, 128]
  surface.start_hop(0, to)
  surface.checked_tick()
  expect surface.pins.row(4) == [128, 128, 118, 119, 128, 128] and surface.hollows[0].ball == from
  surface.checked_tick()
  expect surface.pins.row(4) == [128, 128, 119, 118, 128, 128] and surface.hollows[0].ball == to
  surface.checked_tick()
  expect surface.pins.row(4) == [128, 128, 128, 118, 128, 128]
}

// The first and last holding rows, in the tick after a ball starts to hop.
fn holding_rows(rows: Int, y: Int, to_y: Int?) -> (Int, Int) {
  var surface = Surface.new(Grid { columns: 3, rows }, Limits { max_step: 9, max_travel: 9 }, 9, 9)
  surface.add_hollow(Place { x: 1, y })
  surface.tick()
  if to_y is some(next) { surface.start_hop(0, Place { x: 1, y: next }) }
  surface.tick()
  holding = List.filled_by(128, row => row).filter(row => {
    surface.bus.bands.get(row / 64) is some(band) and band.holding & bit_for(row) != 0
  })

  (holding[0], holding[holding.size - 1])
}

test "the rows that hold a ball are those of its hollow and its walls" {
  expect holding_rows(9, 4, none) == (3, 5)
  expect holding_rows(9, 4, 5) == (3, 6)
  expect holding_rows(9, 4, 3) == (2, 5)
  expect holding_rows(1, 0, none) == (0, 0)
  expect holding_rows(70, 62, 63) == (61, 64) and holding_rows(70, 64, none) == (63, 65)
}

test "each command has its own row's heights" {
  var surface =
    Surface.new(Grid { columns: 2, rows: 3 }, Limits { max_step: 9, max_travel: 9 }, 2, 1)
  surface.show(HeightMap { grid: surface.pins.grid, bytes: [129, 130, 128, 128, 131, 132] })
  surface.tick()
  expect surface.command(0) == Command { row: 0, heights: [129, 130] }
  expect surface.command(1) == Command { row: 2, heights: [131, 132] }
}

type Step = u8 where it >= 2
type Travel = u8 where it >= 1
type Allowance = Int where 1 <= it <= 9

// Three balls start at and around a place, and hop at random while the relief changes.
fn Surface.wander(edit self, around: Place, ticks: Int, seed: Int) {
  grid = @pins.grid
  var rng = random.new(seed)
  for (x, y) in [(-1, -1), (0, 0), (2, 1)] {
    @add_hollow(Place { x: around.x + x, y: around.y + y })
  }

  for _ in 0..ticks {
    if rng.below(8) == 0 {
      @show(fitted(rough_picture(grid, edit rng), @pins.limits.max_step))
    }

    @start_random_hop(edit rng)
    @checked_tick()
  }

  while @is_stale or not @bus.sent.is_empty() { @tick() }
  expect @pins.heights() == @shape.target.bytes[..grid.pin_count()]
  expect @hollows.all(each => each.stage is :resting)
}

test "holding rows go first while balls wander, and then the pins reach their target" (
  max_step: Step,
  max_travel: Travel,
  allowance: Allowance,
  depth: u8,
  seed: u16,
) {
  var surface = Surface.new(layout, Limits { max_step, max_travel }, allowance, depth)
  surface.wander(Place { x: 1, y: 1 }, 60, seed)
}

test "holding rows go first, and the pins reach their target, where two blocks or bands meet" (
  max_step: Step,
  max_travel: Travel,
  allowance: Allowance,
  depth: u8,
  is_wide: Bool,
  seed: u16,
) {
  set_time_limit(120s)
  grid = if is_wide { Grid { columns: 67, rows: 3 } } else { Grid { columns: 4, rows: 67 } }
  var surface = Surface.new(grid, Limits { max_step, max_travel }, allowance, depth)
  surface.wander(if is_wide { Place { x: 64, y: 1 } } else { Place { x: 1, y: 64 } }, 40, seed)
}

test "holding rows go first, and the pins reach their target, with many blocks and bands" {
  set_time_limit(120s)
  (grid, around) = each(
    (Grid { columns: 130, rows: 130 }, Place { x: 64, y: 128 }),
    (Grid { columns: 4200, rows: 3 }, Place { x: 4096, y: 1 }),
  )
  var surface = Surface.new(grid, Limits { max_step: 20, max_travel: 255 }, grid.rows / 3 + 1, 30)
  surface.wander(around, 40, 1)
}
