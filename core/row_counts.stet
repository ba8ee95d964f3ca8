// A count for each row, with masks of the rows whose count isn't 0.
import ./block { bit_for, has_row, widened }

pub type RowCounts { pub readonly counts: List<Int>, masks: List<u64> }
  claim @masks.size == @counts.size.ceil_div(64)
  claim every y: Int { has_row(@masks, y) == @has(y) }

pub spec fn RowCounts.has(self, y: Int) -> Bool { 0 <= y < @counts.size and @counts[y] > 0 }

pub fn RowCounts.new(rows: Size) -> RowCounts {
  claim result.counts.size == rows, every count in result.counts { count == 0 }

  RowCounts { counts: List.filled(rows, 0), masks: List.filled(rows.ceil_div(64), u64(0)) }
}

pub inline fn RowCounts.add(edit self, y: Int, added: Int) {
  claim @counts == (old @counts).with_item_at(y, (old @counts)[y] + added)

  @counts[y] += added
  edit mask = @masks[y >> 6]
  mask = (mask & ~bit_for(y)) | (u64(@counts[y] > 0) << (y & 63))
}

// A bit for each of the rows from `64 * word` on, which is set if it or a row beside it has a
// count.
pub inline fn RowCounts.near_mask(self, word: Size) -> u64 {
  claim every y in 64 * word..min(64 * word + 64, @counts.size) {
    has_bit(result, y - 64 * word) == (@has(y - 1) or @has(y) or @has(y + 1))
  }

  widened(@masks.size, word, at => @masks[at])
}
