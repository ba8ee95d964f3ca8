// Counts how many spans cover each row, so that one can move without a look at the others.

// The numbers from `start` up to `end`, without `end`. It's empty unless `start` is the smaller.
pub data Span { start: Int, end: Int }

pub spec fn Span.has(self, number: Int) -> Bool { @start <= number < @end }

pub inline fn Span.overlaps(self, other: Span) -> Bool {
  max(@start, other.start) < min(@end, other.end)
}

// A span that has both. It's the smallest one, if neither is empty.
pub inline fn Span.joined(self, other: Span) -> Span {
  Span { start: min(@start, other.start), end: max(@end, other.end) }
}

const window = 16

pub type Cover { counts: List<u32> }

pub spec fn Cover.count(self, y: Int) -> Int { @counts.get(y) else 0 }

pub fn Cover.new(rows: Size) -> Cover {
  claim every y: Int { result.count(y) == 0 }

  Cover { counts: List.filled(rows.round_up(64) + window, u32(0)) }
}

// Takes one span away and adds another. The two should be close together.
pub inline fn Cover.move(edit self, from: Span, to: Span) {
  claim every y: Int {
    @count(y) == (old self).count(y) + Int(to.has(y)) - Int(from.has(y))
  }

  Span { start, end } = from.joined(to)
  for first in start..end by window {
    shift_counts(edit @counts[first..][..window], bits_of(from, first), bits_of(to, first))
  }
}

inline fn shift_counts(edit counts: [u32], left: u16, entered: u16) {
  require counts.size == window

  claim every k in 0..window {
    counts[k] == (old counts)[k] + Int(has_bit(entered, k)) - Int(has_bit(left, k))
  }

  for k in 0..window {
    counts[k] = counts[k] + u32((entered >> k) & 1) - u32((left >> k) & 1)
  }
}

inline fn bits_of(span: Span, first: Int) -> u16 {
  claim every k in 0..window { has_bit(result, k) == span.has(first + k) }

  (start, end) = ((span.start - first).clamp(0, window), (span.end - first).clamp(0, window))
  u16.wrap(((1 << end) - 1) >> start << start)
}

// A bit for each of the rows from `64 * word` on, which is set if any span covers the row.
pub inline fn Cover.mask(self, word: Int) -> u64 {
  claim every y in 64 * word..64 * word + 64 { has_bit(result, y - 64 * word) == (@count(y) != 0) }

  counts = @counts.chunk(word, 64)
  var mask: u64 = 0
  for k in 0..64 {
    mask |= if counts[k] != 0 { u64(1) << k } else { 0 }
  }

  mask
}
