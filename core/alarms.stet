// Which blocks of pins may have a move to make. Only a block that's off its target can move, and
// one that has been found unable to sleeps until something around it changes.
//
// A row's mask has a bit for each of its blocks. In a row of more than 64, blocks that are 64 apart
// share a bit.
import ./block { bits_below, block_size }
import ./grid { Grid, Place }

// Row y's masks are at y + 1, between empty ones.
pub type Alarms { pub readonly grid: Grid, off_target: List<u64>, awake: List<u64> }
  claim every method { @grid == old @grid }

pub fn Alarms.new(grid: Grid) -> Alarms {
  claim result.grid == grid

  masks = List.filled(grid.rows.round_up(64) + 2, u64(0))
  Alarms { grid, off_target: masks, awake: masks }
}

// Whether one of a row's masks has the block that a pin is in.
pub spec fn has_block(mask: u64, place: Place) -> Bool {
  place.x >= 0 and has_bit(mask, place.x / block_size % 64)
}

pub spec fn Alarms.is_off_target(self, place: Place) -> Bool {
  has_block(@off_target.get(place.y + 1) else 0, place)
}

pub spec fn Alarms.is_awake(self, place: Place) -> Bool {
  has_block(@awake.get(place.y + 1) else 0, place)
}

// Whether nothing has been cleared since `before`.
pub spec fn Alarms.includes(self, before: Alarms) -> Bool {
  @grid == before.grid and every place: Place {
    (@is_off_target(place) or not before.is_off_target(place))
      and (@is_awake(place) or not before.is_awake(place))
  }
}

// The same, and each pin whose target has changed since then is off it, and awake.
pub spec fn Alarms.follows(self, before: Alarms, target: [u8], old_target: [u8]) -> Bool {
  @includes(before) and every place: Place {
    if @grid.has(place) and @grid.height(target, place) != @grid.height(old_target, place) {
      @is_off_target(place) and @is_awake(place)
    }
  }
}

pub inline fn Alarms.note_new_row(edit self, y: Size) {
  claim @includes(old self)
  claim every place: Place {
    if @grid.has(place) and place.y == y { @is_off_target(place) and @is_awake(place) }
  }

  @note_new_target(y, bits_below(@grid.columns.ceil_div(block_size)))
}

pub inline fn Alarms.note_new_target(edit self, y: Size, blocks: u64) {
  claim @includes(old self)
  claim every place: Place {
    if place.y == y and has_block(blocks, place) { @is_off_target(place) and @is_awake(place) }
  }

  @off_target[y + 1] |= blocks
  @awake[y + 1] |= blocks
}

// Call this for blocks whose surroundings have changed. The row may be just off the table.
pub inline fn Alarms.wake(edit self, y: Int, blocks: u64) {
  claim @includes(old self)
  claim every place: Place {
    if place.y == y and has_block(blocks, place) and (old self).is_off_target(place) {
      @is_awake(place)
    }
  }

  @awake[y + 1] |= @off_target[y + 1] & blocks
}

pub data RowAlarms { off_target: u64, awake: u64 }

pub inline fn Alarms.row(self, y: Size) -> RowAlarms {
  claim every place: Place {
    if place.y == y {
      has_block(result.off_target, place) == @is_off_target(place)
        and has_block(result.awake, place) == @is_awake(place)
    }
  }

  RowAlarms { off_target: @off_target[y + 1], awake: @awake[y + 1] }
}

// Records that a row has been looked at, and which of its blocks will still be off their target.
pub inline fn Alarms.put_to_sleep(edit self, y: Size, off_target: u64) {
  claim every place: Place {
    if place.y == y {
      @is_off_target(place) == has_block(off_target, place)
    } else {
      @is_off_target(place) == (old self).is_off_target(place)
        and @is_awake(place) == (old self).is_awake(place)
    }
  }

  (@off_target[y + 1], @awake[y + 1]) = (off_target, 0)
}

// A bit for each of the rows from `64 * word` on, which is set if any of the row's blocks is awake.
pub inline fn Alarms.awake_rows(self, word: Size) -> u64 {
  claim every place: Place {
    if 64 * word <= place.y < 64 * word + 64 and @is_awake(place) {
      has_bit(result, place.y - 64 * word)
    }
  }

  awake = @awake[64 * word + 1..][..64]
  var mask: u64 = 0
  for k in 0..64 {
    mask |= if awake[k] != 0 { u64(1) << k } else { 0 }
  }

  mask
}
