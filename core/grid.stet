// Places on the table, and maps of its pins' heights.

// The pin in column x of row y. Both count from 0.
pub data Place { x: Int, y: Int }

// The four places that share a side with this one. Some may be off the table. Opposite ones are
// in pairs, so flipping a position's lowest bit reverses its direction.
pub fn Place.neighbors(self) -> [Place; 4] {
  [
    Place { x: @x - 1, y: @y },
    Place { x: @x + 1, y: @y },
    Place { x: @x, y: @y - 1 },
    Place { x: @x, y: @y + 1 },
  ]
}

pub fn Place.with_neighbors(self) -> [Place; 5] {
  around = @neighbors()
  [self, around[0], around[1], around[2], around[3]]
}

// The fewest moves from pin to pin that lead to the other place.
pub fn Place.distance_to(self, other: Place) -> Int { (@x - other.x).abs() + (@y - other.y).abs() }

// Whether two places share a side.
pub spec fn Place.is_beside(self, other: Place) -> Bool {
  (@y == other.y and (@x == other.x + 1 or @x + 1 == other.x))
    or (@x == other.x and (@y == other.y + 1 or @y + 1 == other.y))
}

// Whether balls at two places would touch.
pub spec fn Place.touches(self, other: Place) -> Bool { self == other or @is_beside(other) }

// The same as `distance_to`, for any two places.
pub spec fn Place.moves_to(self, other: Place) -> Int {
  max(@x - other.x, other.x - @x) + max(@y - other.y, other.y - @y)
}

pub type Count = Int where it >= 1

pub data Grid { columns: Count, rows: Count }

pub fn Grid.pin_count(self) -> Int { @columns * @rows }

pub fn Grid.has(self, place: Place) -> Bool { 0 <= place.x < @columns and 0 <= place.y < @rows }

// Where a pin is in a list that has one row after another.
pub fn Grid.index_of(self, place: Place) -> Int {
  require @has(place)

  place.y * @columns + place.x
}

// A pin's height in a list that has one row after another.
pub spec fn Grid.height(self, heights: [u8], place: Place) -> u8 {
  heights.get(place.y * @columns + place.x) else 0
}

// Whether no two neighbors differ by more than the step.
pub spec fn Grid.keeps_step(self, heights: [u8], max_step: Int) -> Bool {
  every a: Place, b: Place {
    if @has(a) and @has(b) and a.is_beside(b) {
      @height(heights, a) <= @height(heights, b) + max_step
    }
  }
}

// The same on the way from one map to another, wherever each of two neighbors has got to.
pub spec fn Grid.keeps_step_between(self, from: [u8], to: [u8], max_step: Int) -> Bool {
  every a: Place, b: Place {
    if @has(a) and @has(b) and a.is_beside(b) {
      max(@height(from, a), @height(to, a)) <= min(@height(from, b), @height(to, b)) + max_step
    }
  }
}

// The steps along a path add up.
pub proof fn steps_add_up(grid: Grid, heights: [u8], max_step: Int, a: Place, b: Place) {
  require grid.keeps_step(heights, max_step), grid.has(a), grid.has(b)
  decreases a.moves_to(b)

  claim grid.height(heights, a) <= grid.height(heights, b) + a.moves_to(b) * max_step

  if a != b {
    next = if a.x != b.x {
      Place { x: if a.x < b.x { a.x + 1 } else { a.x - 1 }, y: a.y }
    } else {
      Place { x: a.x, y: if a.y < b.y { a.y + 1 } else { a.y - 1 } }
    }

    steps_add_up(grid, heights, max_step, next, b)
  }
}

// A pin's height, and its neighbors' in the order of `Place.neighbors`. One that's off the table is
// higher than any pin can go.
pub inline fn Grid.heights_around(self, heights: [u8], place: Place) -> (Int, [Int; 4]) {
  claim @has(place), result.0 == @height(heights, place)
  claim every near: Place {
    if near.is_beside(place) {
      side = if near.y == place.y { Int(near.x > place.x) } else { 2 + Int(near.y > place.y) }
      result.1[side] == if @has(near) { Int(@height(heights, near)) } else { 256 }
    }
  }

  at = @index_of(place)
  (
    Int(heights[at]),
    [
      if place.x > 0 { Int(heights[at - 1]) } else { 256 },
      if place.x < @columns - 1 { Int(heights[at + 1]) } else { 256 },
      if place.y > 0 { Int(heights[at - @columns]) } else { 256 },
      if place.y < @rows - 1 { Int(heights[at + @columns]) } else { 256 },
    ],
  )
}

// One byte for each pin, with one row after another.
pub data HeightMap { grid: Grid, bytes: List<u8> }

pub fn HeightMap.flat(grid: Grid, height: u8) -> HeightMap {
  HeightMap { grid, bytes: List.filled(grid.pin_count(), height) }
}

pub fn HeightMap.at(self, place: Place) -> u8 { @bytes[@grid.index_of(place)] }

pub spec fn HeightMap.height(self, place: Place) -> u8 { @grid.height(@bytes, place) }

pub spec fn HeightMap.keeps_step(self, max_step: Int) -> Bool { @grid.keeps_step(@bytes, max_step) }

pub fn HeightMap.row(self, y: Int) -> edit [u8] {
  @bytes[y * @grid.columns..(y + 1) * @grid.columns]
}
