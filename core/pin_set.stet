// A set of pins, with a mask for each block of each row.
import ./block { bit_for, block_size }
import ./grid { Grid, Place }

// Each row's masks come after an empty one, and there's an empty row above the table and another
// below. So a place or a block that's just off the table can be read like any other.
pub type PinSet { pub readonly grid: Grid, stride: Size, masks: List<u64> }

pub fn PinSet.new(grid: Grid) -> PinSet {
  stride = grid.columns.ceil_div(block_size) + 1
  PinSet { grid, stride, masks: List.filled((grid.rows + 2) * stride + 1, u64(0)) }
}

inline fn PinSet.position_of(self, y: Int, block: Int) -> Int { (y + 1) * @stride + block + 1 }

pub inline fn PinSet.add(edit self, place: Place) {
  @masks[@position_of(place.y, place.x >> 6)] |= bit_for(place.x)
}

pub inline fn PinSet.remove(edit self, place: Place) {
  @masks[@position_of(place.y, place.x >> 6)] &= ~bit_for(place.x)
}

pub inline fn PinSet.set(edit self, place: Place, is_in: Bool) {
  if is_in { @add(place) } else { @remove(place) }
}

pub inline fn PinSet.has(self, place: Place) -> Bool {
  @masks[@position_of(place.y, place.x >> 6)] & bit_for(place.x) != 0
}

// Whether the set has a pin or any of its neighbors.
pub inline fn PinSet.has_near(self, place: Place) -> Bool {
  @near_mask(place.y, place.x >> 6) & bit_for(place.x) != 0
}

// For the pins of a block, whether each is in the set, and whether each of its neighbors is, in the
// order of `Place.neighbors`.
pub inline fn PinSet.masks_at(self, y: Int, block: Int) -> (u64, [u64; 4]) {
  at = @position_of(y, block)
  (above, row, below) = (@masks[at - @stride], @masks[at - 1..][..3], @masks[at + @stride])
  (row[1], [(row[1] <<% 1) | (row[0] >> 63), (row[1] >> 1) | (row[2] <<% 63), above, below])
}

// The pins of a block that are in the set, or beside one that is.
pub inline fn PinSet.near_mask(self, y: Int, block: Int) -> u64 {
  (own, around) = @masks_at(y, block)
  own | around[0] | around[1] | around[2] | around[3]
}
