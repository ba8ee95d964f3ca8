// How far pins may move in one tick, worked out for one pin after another.
import /core/grid { HeightMap, Place }

pub data Limits { max_step: u8, max_travel: u8 }

// Writes the heights that row y can go to in this tick.
pub fn next_row(pins: HeightMap, target: HeightMap, y: Int, limits: Limits, edit next: [u8]) {
  for x in 0..next.size {
    place = Place { x, y }
    height = Int(pins.at(place))
    var ceiling = height + limits.max_travel, floor = height - limits.max_travel
    for other in place.neighbors() {
      neighbor = if pins.grid.has(other) { Int(pins.at(other)) } else { height }
      ceiling = min(ceiling, neighbor + limits.max_step)
      floor = max(floor, neighbor - limits.max_step)
    }

    next[x] = u8(max(min(Int(target.at(place)), ceiling), floor))
  }
}
