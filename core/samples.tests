// What the tests of several modules share.
import random
import ./grid { Grid, HeightMap, Place }
import ./relief

// Wide enough for a row to fill a block and leave some pins over.
pub type Columns = Int where 1 <= it <= 70
pub type Rows = Int where 1 <= it <= 6

pub fn places(grid: Grid) -> List<Place> {
  List.filled_by(grid.pin_count(), i => Place { x: i % grid.columns, y: i / grid.columns })
}

// A picture of plateaus with cliffs between them, at any heights including the two extremes.
pub fn rough_picture(grid: Grid, edit rng: random.Rng) -> HeightMap {
  var picture = HeightMap.flat(grid, 0), height = u8(0)
  plateau_size = 1 + rng.below(2 * grid.columns)
  for edit pin in picture.bytes {
    if rng.below(plateau_size) == 0 { height = u8([0, 255, rng.below(256)][rng.below(3)]) }
    pin = height
  }

  picture
}

pub fn fitted(take picture: HeightMap, max_step: u8) -> HeightMap {
  relief.fit(edit picture, max_step)
  picture
}

// The largest difference between two neighbors.
pub fn steepest_step(map: HeightMap) -> Int {
  columns = map.grid.columns
  var steepest = 0
  for i, height in map.bytes {
    if i % columns > 0 {
      steepest = max(steepest, (Int(height) - map.bytes[i - 1]).abs())
    }

    if i >= columns {
      steepest = max(steepest, (Int(height) - map.bytes[i - columns]).abs())
    }
  }

  steepest
}

// As many places as fit, up to `count`, of which no two are neighbors.
pub fn spaced_places(grid: Grid, count: Int, edit rng: random.Rng) -> List<Place> {
  var candidates = places(grid), chosen = List<Place>()
  rng.shuffle(edit candidates)
  for place in candidates {
    if chosen.size < count and chosen.all(other => other.distance_to(place) >= 2) {
      chosen.push(place)
    }
  }

  chosen
}
