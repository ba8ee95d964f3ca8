import random
import ./bus { Offer }
import ./samples { fitted, rough_picture }

const layout = Grid { columns: 6, rows: 9 }

// The rows that have a move to make, found without the masks of dirty rows and awake blocks.
fn Surface.movable_rows(self) -> List<Int> {
  var shape = @shape
  shape.update(@hollows, (_, _, _) => {})
  List.filled_by(layout.rows, y => y).filter(y => {
    var pins = @pins
    pins.note_new_target(y)
    pins.wake(y, 0, true)
    offer = Offer { first_row: 0, rows: u64(1) << y, room: 1 }
    pins.plan_rows(offer, shape.target.bytes) != 0
  })
}

fn Surface.is_holding(self, y: Int) -> Bool {
  @hollows.any(each => { (each.ball.y - y).abs() <= 1 or (each.next.y - y).abs() <= 1 })
}

// The bus is as full as it could be, with the holding rows at the front and none left behind.
fn Surface.checked_tick(edit self) {
  movable = @movable_rows()
  holding = movable.filter(y => @is_holding(y))
  @tick()
  expect @bus.sent.size == min(movable.size, @bus.allowance)
  expect @bus.sent.first_items(holding.size).all(y => holding.has(y))
}

fn Surface.start_random_hop(edit self, edit rng: random.Rng) {
  ball = rng.below(@hollows.size)
  to = @hollows[ball].ball.neighbors()[rng.below(4)]
  if @hollows[ball].stage is not :resting or not layout.has(to) { return }
  for other, each in @hollows {
    pins = [each.ball, each.next]
    if other != ball and pins.any(pin => pin.distance_to(to) < 2) { return }
  }

  @start_hop(ball, to)
}

test "a hop passes the ball to the next pin, and the relief heals behind it" {
  var surface = Surface.new(layout, Limits { max_step: 10, max_travel: 255 }, 9, 10)
  (from, to) = (Place { x: 2, y: 4 }, Place { x: 3, y: 4 })
  surface.add_hollow(from)
  surface.checked_tick()
  expect surface.pins.row(4) == [128, 128, 118, 128, 128, 128]
  surface.start_hop(0, to)
  surface.checked_tick()
  expect surface.pins.row(4) == [128, 128, 118, 119, 128, 128] and surface.hollows[0].ball == from
  surface.checked_tick()
  expect surface.pins.row(4) == [128, 128, 119, 118, 128, 128] and surface.hollows[0].ball == to
  surface.checked_tick()
  expect surface.pins.row(4) == [128, 128, 128, 118, 128, 128]
}

// The first and last holding rows, in the tick after a ball starts to hop.
fn holding_rows(rows: Int, y: Int, to_y: Int?) -> (Int, Int) {
  var surface = Surface.new(Grid { columns: 3, rows }, Limits { max_step: 9, max_travel: 9 }, 9, 9)
  surface.add_hollow(Place { x: 1, y })
  surface.tick()
  if to_y is some(next) { surface.start_hop(0, Place { x: 1, y: next }) }
  surface.tick()
  holding = List.filled_by(128, row => row).filter(row => {
    surface.bus.bands.get(row / 64) is some(band) and band.holding & bit_for(row) != 0
  })

  (holding[0], holding[holding.size - 1])
}

test "the rows that hold a ball are those of its hollow and its walls" {
  expect holding_rows(9, 4, none) == (3, 5)
  expect holding_rows(9, 4, 5) == (3, 6)
  expect holding_rows(9, 4, 3) == (2, 5)
  expect holding_rows(1, 0, none) == (0, 0)
  expect holding_rows(70, 62, 63) == (61, 64) and holding_rows(70, 64, none) == (63, 65)
}

test "each command has its own row's heights" {
  var surface =
    Surface.new(Grid { columns: 2, rows: 3 }, Limits { max_step: 9, max_travel: 9 }, 2, 1)
  surface.show(HeightMap { grid: surface.pins.grid, bytes: [129, 130, 128, 128, 131, 132] })
  surface.tick()
  expect surface.command(0) == Command { row: 0, heights: [129, 130] }
  expect surface.command(1) == Command { row: 2, heights: [131, 132] }
}

type Step = u8 where it >= 2
type Travel = u8 where it >= 1
type Allowance = Int where 1 <= it <= 9

test "holding rows go first while balls wander, and then the pins reach their target" (
  max_step: Step,
  max_travel: Travel,
  allowance: Allowance,
  depth: u8,
  seed: u16,
) {
  var rng = random.new(seed)
  var surface = Surface.new(layout, Limits { max_step, max_travel }, allowance, depth)
  for (x, y) in [(0, 0), (1, 1), (3, 2)] { surface.add_hollow(Place { x, y }) }
  for _ in 0..60 {
    if rng.below(8) == 0 {
      surface.show(fitted(rough_picture(layout, edit rng), max_step))
    }

    surface.start_random_hop(edit rng)
    surface.checked_tick()
  }

  while surface.is_stale or not surface.bus.sent.is_empty() { surface.tick() }
  expect surface.pins.heights() == surface.shape.target.bytes[..layout.pin_count()]
  expect surface.hollows.all(each => each.stage is :resting)
}
