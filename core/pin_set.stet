// A set of pins, with a mask for each block of each row.
import ./block { bit_for, block_size }
import ./grid { Grid, Place }

// There's an empty row above the table and another below, so the masks around any block can be read
// without a test.
pub type PinSet { pub readonly blocks_per_row: Size, masks: List<u64> }

pub fn PinSet.new(grid: Grid) -> PinSet {
  blocks_per_row = grid.columns.ceil_div(block_size)
  PinSet { blocks_per_row, masks: List.filled((grid.rows + 2) * blocks_per_row, u64(0)) }
}

inline fn PinSet.position_of(self, y: Int, block: Int) -> Int { (y + 1) * @blocks_per_row + block }

pub inline fn PinSet.add(edit self, place: Place) {
  @masks[@position_of(place.y, place.x >> 6)] |= bit_for(place.x)
}

pub inline fn PinSet.remove(edit self, place: Place) {
  @masks[@position_of(place.y, place.x >> 6)] &= ~bit_for(place.x)
}

// The block may be one past either end of the row, and then has junk.
pub inline fn PinSet.mask(self, y: Int, block: Int) -> u64 { @masks[@position_of(y, block)] }
