// Presses hollows into a relief.
import bitset { BitSet }
import /core/grid { HeightMap, Place }
import ./hollow { Hollow, lowest_neighbor }

// A relief, and the same with its hollows, which is the shape that the pins head for.
pub type Press {
  max_step: u8,
  depth: u8,
  relief: HeightMap,
  pub readonly target: HeightMap,

  // The rows in which the target differs from the relief. Only these have to be restored.
  dented: BitSet = BitSet.new(),
}

// The relief must have been fitted to max_step.
pub fn Press.new(relief: HeightMap, max_step: u8, depth: u8) -> Press {
  Press { max_step, depth, relief, target: relief }
}

// Changes the relief, and reports each row that differs. The hollows have to be pressed again.
pub fn Press.set_relief(edit self, relief: HeightMap, on_change: fn(Size)) {
  for y in 0..relief.grid.rows {
    if @relief.row(y) == relief.row(y) { continue }
    @relief.row(y).copy_from(relief.row(y))
    @target.row(y).copy_from(relief.row(y))
    on_change(y)
  }
}

// Replaces the target's hollows, and reports each row that may have changed. The target becomes
// the highest shape under the relief that has the hollows and keeps to the step.
//
// No pin of one hollow may be beside a pin of another. A wall is then at least a step above any
// other hollow's bottom, which leaves room for two levels below it.
pub fn Press.set_hollows(edit self, hollows: [Hollow], on_change: fn(Size)) {
  for y in @dented.iter() {
    @target.row(y).copy_from(@relief.row(y))
    on_change(y)
  }

  @dented.clear()
  for each in hollows {
    _ = @dent(each.bottom(), @full_depth_at(each.bottom()))
    if each.shelf() is some(shelf) { _ = @dent(shelf, @full_depth_at(shelf) + 1) }
  }

  // On a slope, or in another hollow's side, that may not be below the walls. Going deeper can
  // lower other hollows' walls in turn.
  loop {
    var has_deepened = false
    for each in hollows {
      if each.shelf() is some(shelf) and @sink(shelf, each.bottom()) { has_deepened = true }
      if @sink(each.bottom(), none) { has_deepened = true }
    }

    if not has_deepened { break }
  }

  for y in @dented.iter() { on_change(y) }
}

// Where the relief is low, a hollow is only as deep as the pins can go.
fn Press.full_depth_at(self, place: Place) -> Int { max(Int(@relief.at(place)) - @depth, 0) }

// Puts a pin below its neighbors, and returns true if it wasn't already.
fn Press.sink(edit self, place: Place, except: Place?) -> Bool {
  (_, wall) = lowest_neighbor(@target, place, except) else return false
  @dent(place, wall - 1)
}

// Lowers the target onto a funnel whose sides rise by max_step, and returns true if any pin moved.
// The target is no steeper than the funnel, so in each direction, the first pin that's already low
// enough ends the work.
fn Press.dent(edit self, center: Place, height: Int) -> Bool {
  if not @dent_row(center, height) { return false }
  for direction in [-1, 1] {
    var y = center.y + direction, level = height + @max_step
    while 0 <= y < @target.grid.rows and @dent_row(Place { x: center.x, y }, level) {
      y += direction
      level += @max_step
    }
  }

  true
}

fn Press.dent_row(edit self, center: Place, height: Int) -> Bool {
  edit row = @target.row(center.y)
  if row[center.x] <= height { return false }
  row[center.x] = u8(height)
  for direction in [-1, 1] {
    var x = center.x + direction, level = height + @max_step
    while 0 <= x < row.size and row[x] > level {
      row[x] = u8(level)
      x += direction
      level += @max_step
    }
  }

  @dented.add(center.y)
  true
}
