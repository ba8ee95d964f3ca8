import random
import ./grid { Grid }
import ./hollow { Stage }
import ./relief
import ./samples { places, rough_picture }

fn pressed_strip(take bytes: List<u8>, depth: u8, stage: Stage) -> List<u8> {
  var press = Press.new(HeightMap { grid: Grid { columns: bytes.size, rows: 1 }, bytes }, 10, depth)
  press.set_hollows([Hollow { ball: Place { x: 2, y: 0 }, stage }], _ => {})
  press.target.bytes
}

const next = Place { x: 3, y: 0 }

expect pressed_strip([50, 50, 50, 50, 50, 50], 15, :resting) == [50, 45, 35, 45, 50, 50]
expect pressed_strip([50, 50, 50, 50, 50, 50], 15, :digging(next)) == [50, 45, 35, 36, 46, 50]
expect pressed_strip([50, 50, 50, 50, 50, 50], 15, :tipping(next)) == [50, 46, 36, 35, 45, 50]
expect pressed_strip([2, 2, 2, 2, 2, 2], 15, :tipping(next)) == [2, 2, 1, 0, 2, 2]
expect pressed_strip([20, 30, 40, 50, 55, 55], 5, :resting) == [20, 30, 29, 39, 49, 55]

// Lowers any pin that breaks a rule, until none does.
fn plain_press(shape: HeightMap, hollows: [Hollow], max_step: Int, depth: Int) -> List<u8> {
  layout = shape.grid
  var heights = shape.bytes.map(height => Int(height))
  loop {
    before = heights
    for i, place in places(layout) {
      is_bottom = hollows.any(each => each.bottom() == place)
      shelf_of = hollows.first_where(each => each.shelf() == place)
      full_depth = max(Int(shape.bytes[i]) - depth, 0)
      if is_bottom { heights[i] = min(heights[i], full_depth) }
      if shelf_of is not none { heights[i] = min(heights[i], full_depth + 1) }
      for other in place.neighbors().filter(near => layout.has(near)) {
        is_wall = is_bottom or (shelf_of is some(each) and each.bottom() != other)
        rise = if is_wall { -1 } else { max_step }
        heights[i] = min(heights[i], heights[layout.index_of(other)] + rise)
      }
    }

    if heights == before { return heights.map(height => u8(height)) }
  }
}

// As many as 12 hollows, as close together as they may be.
fn random_hollows(layout: Grid, edit rng: random.Rng) -> List<Hollow> {
  var hollows = List<Hollow>(), taken = List<Place>()
  for _ in 0..rng.below(13) {
    ball = Place { x: rng.below(layout.columns), y: rng.below(layout.rows) }
    to = ball.neighbors()[rng.below(4)]
    if not layout.has(to) { continue }
    if taken.any(other => other.distance_to(ball) < 2 or other.distance_to(to) < 2) { continue }
    stages: [Stage; 3] = [:resting, :digging(to), :tipping(to)]
    hollows.push(Hollow { ball, stage: stages[rng.below(3)] })
    taken.extend([ball, to])
  }

  hollows
}

type Side = Int where 1 <= it <= 8
type Step = u8 where it >= 2

test "pressing agrees with the plain version, and reports each row that it changes" (
  columns: Side,
  rows: Side,
  max_step: Step,
  depth: u8,
  seed: u16,
) {
  layout = Grid { columns, rows }
  var rng = random.new(seed), shape = HeightMap.flat(layout, 128)
  var press = Press.new(shape, max_step, depth)
  for _ in 0..3 {
    before = press.target
    var reported = Set<Int>()
    if rng.below(3) > 0 {
      shape = relief.fit(rough_picture(layout, edit rng), max_step)
    }

    hollows = random_hollows(layout, edit rng)
    press.set_relief(shape, y => { reported.add(y) })
    press.set_hollows(hollows, y => { reported.add(y) })

    expect press.target.bytes == plain_press(shape, hollows, max_step, depth)
    for y in 0..rows {
      expect reported.has(y) or press.target.row(y) == before.row(y)
    }
  }
}
