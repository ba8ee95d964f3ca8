import random
import ./grid { Grid }
import ./hollow { Stage }
import ./samples { fitted, places, rough_picture }

fn pressed_strip(take bytes: List<u8>, depth: u8, stage: Stage) -> List<u8> {
  strip = HeightMap { grid: Grid { columns: bytes.size, rows: 1 }, bytes }
  hollow = Hollow {
    ball: Place { x: 2, y: 0 },
    next: Place { x: if stage is :resting { 2 } else { 3 }, y: 0 },
    stage,
  }

  var press = Press.flat(strip.grid, 128, 10, depth)
  _ = press.set_relief(strip)
  press.add(hollow.ball)
  var alarms = Alarms.new(strip.grid)
  press.update([hollow], edit alarms)
  copy press.target.row(0)
}

expect pressed_strip([50, 50, 50, 50, 50, 50], 15, :resting) == [50, 45, 35, 45, 50, 50]
expect pressed_strip([50, 50, 50, 50, 50, 50], 15, :digging) == [50, 45, 35, 36, 46, 50]
expect pressed_strip([50, 50, 50, 50, 50, 50], 15, :tipping) == [50, 46, 36, 35, 45, 50]
expect pressed_strip([2, 2, 2, 2, 2, 2], 15, :tipping) == [2, 2, 1, 0, 2, 2]
expect pressed_strip([20, 30, 40, 50, 55, 55], 5, :resting) == [20, 30, 29, 39, 49, 55]

fn Hollow.bottom(self) -> Place {
  if @stage is :tipping { @next } else { @ball }
}

fn Hollow.shelf(self) -> Place {
  if @stage is :tipping { @ball } else { @next }
}

// Lowers any pin that breaks a rule, until none does.
fn plain_press(shape: HeightMap, hollows: [Hollow], max_step: Int, depth: Int) -> List<u8> {
  layout = shape.grid
  var heights = shape.bytes.map(height => Int(height))
  loop {
    before = heights
    for i, place in places(layout) {
      is_bottom = hollows.any(each => each.bottom() == place)
      shelf_of = hollows.first_where(each => each.shelf() == place and not is_bottom)
      full_depth = max(Int(shape.bytes[i]) - depth, 0)
      if is_bottom { heights[i] = min(heights[i], full_depth) }
      if shelf_of is not none { heights[i] = min(heights[i], full_depth + 1) }
      for other in place.neighbors().filter(near => layout.has(near)) {
        is_wall = is_bottom or (shelf_of is some(each) and each.bottom() != other)
        rise = if is_wall { -1 } else { max_step }
        heights[i] = min(heights[i], heights[layout.index_of(other)] + rise)
      }
    }

    if heights == before { return heights.map(height => u8(height)) }
  }
}

// Adds or replaces some hollows, as close together as they may be.
fn change_hollows(edit press: Press, edit hollows: List<Hollow>, most: Int, edit rng: random.Rng) {
  layout = press.target.grid
  for _ in 0..rng.below(most + 1) {
    number = min(rng.below(2 * hollows.size + 1), hollows.size)
    ball = Place { x: rng.below(layout.columns), y: rng.below(layout.rows) }
    to = ball.neighbors()[rng.below(4)]
    var taken = List<Place>()
    for other, each in hollows {
      if other != number { taken.extend([each.ball, each.next]) }
    }

    if not layout.has(to) { continue }
    if taken.any(other => other.distance_to(ball) < 2 or other.distance_to(to) < 2) { continue }
    stages: [Stage; 3] = [:resting, :digging, :tipping]
    if number == hollows.size {
      hollows.push(Hollow.at(ball, :forming))
      press.add(ball)
    }

    stage = stages[rng.below(3)]
    hollows[number] = Hollow { ball, next: if stage is :resting { ball } else { to }, stage }
    press.note_change(number)
  }
}

type Side = Int where 1 <= it <= 8
type Step = u8 where it >= 2

// A hollow that's forced deeper has to rise again when the cause has gone, however far off that
// was.
test "pressing agrees with the plain version as a tight figure on a slope changes bit by bit" (
  seed: u16,
) {
  layout = Grid { columns: 12, rows: 3 }
  var rng = random.new(seed)
  (max_step, depth) = (u8(2 + rng.below(4)), u8(rng.below(30)))
  rise = rng.between(-Int(max_step), max_step)
  shape = HeightMap { grid: layout, bytes: places(layout).map(place => u8(128 + rise * place.x)) }
  var press = Press.flat(layout, 128, max_step, depth), hollows = List<Hollow>()
  var alarms = Alarms.new(layout)
  _ = press.set_relief(shape)
  for most in [60, 60] + List.filled(12, 3) {
    change_hollows(edit press, edit hollows, most, edit rng)
    press.update(hollows, edit alarms)
    expect press.target.bytes[..shape.bytes.size] == plain_press(shape, hollows, max_step, depth)
  }
}

test "pressing agrees with the plain version, and reports each row that it changes" (
  columns: Side,
  rows: Side,
  max_step: Step,
  depth: u8,
  seed: u16,
) {
  layout = Grid { columns, rows }
  var rng = random.new(seed), shape = HeightMap.flat(layout, 128)
  var press = Press.flat(layout, 128, max_step, depth), hollows = List<Hollow>()
  for _ in 0..3 {
    before = press.target
    var alarms = Alarms.new(layout)
    if rng.below(3) > 0 {
      shape = fitted(rough_picture(layout, edit rng), max_step)
      for y in press.set_relief(shape) { alarms.note_new_row(y) }
    }

    change_hollows(edit press, edit hollows, 12, edit rng)
    press.update(hollows, edit alarms)
    expect press.target.bytes[..shape.bytes.size] == plain_press(shape, hollows, max_step, depth)
    for y in 0..rows {
      expect alarms.row(y).awake != 0 or press.target.row(y) == before.row(y)
      expect ((press.dented.mask(0) >> y) & 1 == 1) == (press.target.row(y) != shape.row(y))
    }
  }
}
