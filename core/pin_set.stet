// A set of pins, with a mask for each block of each row.
import ./block { bit_for, block_size }
import ./grid { Grid, Place }

// Each row's masks come after an empty one, and there's an empty row above the table and another
// below. So a place or a block that's just off the table can be read like any other.
pub type PinSet { pub readonly grid: Grid, stride: Size, masks: List<u64> }
  claim @stride == @grid.columns.ceil_div(block_size) + 1
  claim every method { @grid == old @grid }

pub fn PinSet.new(grid: Grid) -> PinSet {
  claim result.grid == grid, every place: Place { not result.contains(place) }

  stride = grid.columns.ceil_div(block_size) + 1
  PinSet { grid, stride, masks: List.filled((grid.rows + 2) * stride + 1, u64(0)) }
}

pub spec fn PinSet.contains(self, place: Place) -> Bool {
  opaque

  has_bit(
    @masks.get((place.y + 1) * @stride + place.x.floor_div(64) + 1) else 0,
    place.x.floor_mod(64),
  )
}

// Whether a place is on the table, or just off it. No two such places share a bit.
pub spec fn PinSet.spans(self, place: Place) -> Bool {
  -1 <= place.x <= @grid.columns and -1 <= place.y <= @grid.rows
}

// Whether a place's membership is all that has changed.
pub spec fn PinSet.only_differs_at(self, before: PinSet, place: Place) -> Bool {
  every other: Place {
    if @spans(place) and @spans(other) and other != place {
      @contains(other) == before.contains(other)
    }
  }
}

inline fn PinSet.position_of(self, y: Int, block: Int) -> Int { (y + 1) * @stride + block + 1 }

pub inline fn PinSet.add(edit self, place: Place) {
  claim @contains(place), @only_differs_at(old self, place)

  @masks[@position_of(place.y, place.x >> 6)] |= bit_for(place.x)
}

pub inline fn PinSet.remove(edit self, place: Place) {
  claim not @contains(place), @only_differs_at(old self, place)

  @masks[@position_of(place.y, place.x >> 6)] &= ~bit_for(place.x)
}

pub inline fn PinSet.set(edit self, place: Place, is_in: Bool) {
  claim @contains(place) == is_in, @only_differs_at(old self, place)

  if is_in { @add(place) } else { @remove(place) }
}

// Lifts one of the set's pins out, asks about the others, and puts it back.
pub inline fn PinSet.ask_without<T: Plain>(edit self, place: Place, ask: fn(PinSet) -> T) -> T {
  @remove(place)
  answer = ask(self)
  @add(place)
  answer
}

pub inline fn PinSet.has(self, place: Place) -> Bool {
  @masks[@position_of(place.y, place.x >> 6)] & bit_for(place.x) != 0
}

// Whether the set has a pin or any of its neighbors.
pub inline fn PinSet.has_near(self, place: Place) -> Bool {
  claim if @grid.has(place) {
    result == any other: Place { other.touches(place) and @contains(other) }
  }

  @near_mask(place.y, place.x >> 6) & bit_for(place.x) != 0
}

// For the pins of a block, whether each is in the set, and whether each of its neighbors is, in the
// order of `Place.neighbors`.
pub inline fn PinSet.masks_at(self, y: Int, block: Int) -> (u64, [u64; 4]) {
  claim @is_mask_from(result.0, 64 * block, y)
  claim @is_mask_from(result.1[0], 64 * block - 1, y), @is_mask_from(result.1[1], 64 * block + 1, y)
  claim @is_mask_from(result.1[2], 64 * block, y - 1), @is_mask_from(result.1[3], 64 * block, y + 1)

  at = @position_of(y, block)
  (above, row, below) = (@masks[at - @stride], @masks[at - 1..][..3], @masks[at + @stride])
  (row[1], [(row[1] <<% 1) | (row[0] >> 63), (row[1] >> 1) | (row[2] <<% 63), above, below])
}

// Whether a mask has the set's pins in the 64 places from (x, y) on.
pub spec fn PinSet.is_mask_from(self, mask: u64, x: Int, y: Int) -> Bool {
  every place: Place {
    if place.y == y and x <= place.x < x + 64 { has_bit(mask, place.x - x) == @contains(place) }
  }
}

// The pins of a block that are in the set, or beside one that is.
pub inline fn PinSet.near_mask(self, y: Int, block: Int) -> u64 {
  claim every place: Place, other: Place {
    if place.y == y
        and 64 * block <= place.x < 64 * block + 64
        and (other == place or other.is_beside(place))
        and @contains(other) {
      has_bit(result, place.x - 64 * block)
    }
  }

  claim every place: Place {
    if @grid.has(place) and place.y == y and has_bit(result, place.x - 64 * block) {
      @contains(place)
        or @contains(Place { ..place, x: place.x - 1 })
        or @contains(Place { ..place, x: place.x + 1 })
        or @contains(Place { ..place, y: place.y - 1 })
        or @contains(Place { ..place, y: place.y + 1 })
    }
  }

  (own, around) = @masks_at(y, block)
  own | around[0] | around[1] | around[2] | around[3]
}
