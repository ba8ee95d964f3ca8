// Each hollow's patch, kept so that 32 of them can be tested for an overlap at once.
import ./block { each_bit }
import ./cover { Span }
import ./dent { Patch }

const group_size = 32

// Spans whose ends wrap around at 2^16. Far ones may then seem to overlap, but no overlap is
// missed, since a funnel leaves the pins' range within 128 pins of its center.
type Spans {
  lasts: [u16; group_size] = [0; group_size],
  sizes: [u16; group_size] = [0; group_size],
}

inline fn Spans.set(edit self, lane: Int, span: Span) {
  @lasts[lane] = u16.wrap(span.end - 1)
  @sizes[lane] = u16(span.end - span.start)
}

inline fn Spans.may_overlap(self, span: Span) -> u32 {
  (start, slack) = (u16.wrap(span.start), u16(span.end - span.start - 1))
  var mask: u32 = 0
  for k in 0..group_size {
    mask |= if @lasts[k] -% start < @sizes[k] +% slack { u32(1) << k } else { 0 }
  }

  mask
}

type Group { columns: Spans = Spans {}, rows: Spans = Spans {} }

pub type Patches { pub readonly all: List<Patch> = [], groups: List<Group> = [] }

pub fn Patches.new() -> Patches { Patches {} }

pub fn Patches.push(edit self, patch: Patch) {
  if @all.size % group_size == 0 { @groups.push(Group {}) }
  @all.push(patch)
  @set(@all.size - 1, patch)
}

pub inline fn Patches.set(edit self, number: Size, patch: Patch) {
  @all[number] = patch
  edit group = @groups[number / group_size]
  group.columns.set(number % group_size, patch.columns)
  group.rows.set(number % group_size, patch.rows)
}

// Lists the other patches that overlap one.
pub inline fn Patches.find_near(self, number: Size, edit near: List<Size>) {
  patch = @all[number]
  near.clear()
  for position, group in @groups {
    first = position * group_size
    own = u64(number / group_size == position) << (number % group_size)
    hits = group.columns.may_overlap(patch.columns) & group.rows.may_overlap(patch.rows)
    each_bit(u64(hits) & ~own, lane => {
      if @all.get(first + lane) is some(other) and other.overlaps(patch) { near.push(first + lane) }
    })
  }
}
