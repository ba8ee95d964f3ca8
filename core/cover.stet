// Counts how many spans cover each row, so that one can move without a look at the others.

// The numbers from `start` up to `end`, without `end`. It's empty unless `start` is the smaller.
pub data Span { start: Int, end: Int }

pub spec fn Span.has(self, number: Int) -> Bool { @start <= number < @end }

pub inline fn Span.overlaps(self, other: Span) -> Bool {
  max(@start, other.start) < min(@end, other.end)
}

// A span that has both. It's the smallest one, if neither is empty.
pub inline fn Span.joined(self, other: Span) -> Span {
  Span { start: min(@start, other.start), end: max(@end, other.end) }
}

const window = 16

pub type Cover { counts: List<u32> }

pub fn Cover.new(rows: Size) -> Cover {
  Cover { counts: List.filled(rows.round_up(64) + window, u32(0)) }
}

// Takes one span away and adds another. The two should be close together.
pub inline fn Cover.move(edit self, from: Span, to: Span) {
  Span { start, end } = from.joined(to)
  for first in start..end by window {
    edit counts = @counts[first..][..window]
    (left, entered) = (bits_of(from, first), bits_of(to, first))
    for k in 0..window {
      counts[k] = counts[k] + u32((entered >> k) & 1) - u32((left >> k) & 1)
    }
  }
}

inline fn bits_of(span: Span, first: Int) -> u16 {
  (start, end) = ((span.start - first).clamp(0, window), (span.end - first).clamp(0, window))
  u16.wrap(((1 << end) - 1) >> start << start)
}

// A bit for each of the rows from `64 * word` on, which is set if any span covers the row.
pub inline fn Cover.mask(self, word: Int) -> u64 {
  counts = @counts.chunk(word, 64)
  var mask: u64 = 0
  for k in 0..64 {
    mask |= if counts[k] != 0 { u64(1) << k } else { 0 }
  }

  mask
}
