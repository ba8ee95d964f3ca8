// Each hollow's patch, kept so that 32 of them can be tested for an overlap at once.
import ./block { lowest_bit }
import ./cover { Span }
import ./dent { Patch }

const group_size = 32

// Spans whose ends wrap around at 2^16. Far ones may then seem to overlap, but no overlap is
// missed.
type Spans {
  lasts: [u16; group_size] = [0; group_size],

  // How far each span's first number is from its last.
  widths: [u16; group_size] = [0; group_size],
}

spec fn Spans.holds(self, lane: Int, span: Span) -> Bool {
  0 <= lane < group_size
    and @lasts[lane] == (span.end - 1).floor_mod(65536)
    and @widths[lane] == span.end - 1 - span.start
}

inline fn Spans.set(edit self, lane: Int, span: Span) {
  @lasts[lane] = u16.wrap(span.end - 1)
  @widths[lane] = u16(span.end - 1 - span.start)
}

inline fn Spans.may_overlap(self, span: Span) -> u32 {
  claim every lane in 0..group_size, other: Span {
    if @holds(lane, other) and other.overlaps(span) { has_bit32(result, lane) }
  }

  (start, width) = (u16.wrap(span.start), u16(span.end - 1 - span.start))
  var mask: u32 = 0
  for k in 0..group_size {
    mask |= if @lasts[k] -% start <= capped_sum(@widths[k], width) { u32(1) << k } else { 0 }
  }

  mask
}

// This is `saturating_add`, whose own vector code goes through 64-bit lanes.
inline fn capped_sum(a: u16, b: u16) -> u16 { min(a, ~b) +% b }

type Group { columns: Spans = Spans {}, rows: Spans = Spans {} }

spec fn Group.holds(self, lane: Int, patch: Patch) -> Bool {
  @columns.holds(lane, patch.columns) and @rows.holds(lane, patch.rows)
}

inline fn Group.set(edit self, lane: Int, patch: Patch) {
  claim @holds(lane, patch)
  claim every other: Int, held: Patch {
    if other != lane and (old self).holds(other, held) { @holds(other, held) }
  }

  @columns.set(lane, patch.columns)
  @rows.set(lane, patch.rows)
}

pub type Patches { pub readonly all: List<Patch> = [], groups: List<Group> = [] }
  claim @groups.size == @all.size.ceil_div(group_size)
  claim every number, patch in @all {
    @groups[number / group_size].holds(number % group_size, patch)
  }

pub fn Patches.new() -> Patches { Patches {} }

pub fn Patches.push(edit self, patch: Patch) {
  claim @all == old @all + [patch]

  number = @all.size
  if number % group_size == 0 { @groups.push(Group {}) }
  @all.push(patch)
  @groups[number / group_size].set(number % group_size, patch)
}

pub inline fn Patches.set(edit self, number: Size, patch: Patch) {
  claim @all == (old @all).with_item_at(number, patch)

  @all[number] = patch
  @groups[number / group_size].set(number % group_size, patch)
}

// Whether a list has each of the patches before `end` that overlap one, but not that one.
pub spec fn lists_near(near: [Size], all: [Patch], number: Int, end: Int) -> Bool {
  0 <= number < all.size
    and (every other in near { other < all.size and other != number })
    and every other in 0..min(end, all.size) {
      if other != number and all[other].overlaps(all[number]) { near.has(other) }
    }
}

// Lists the other patches that overlap one.
pub inline fn Patches.find_near(self, number: Size, edit near: List<Size>) {
  claim lists_near(near, @all, number, @all.size)

  patch = @all[number]
  near.clear()
  for position, group in @groups {
    first = position * group_size
    own = u64(number / group_size == position) << (number % group_size)
    hits = group.columns.may_overlap(patch.columns) & group.rows.may_overlap(patch.rows)
    var rest = u64(hits) & ~own
    while rest != 0 {
      invariant lists_near(near, @all, number, first), not has_bit(rest, number - first)
      invariant every other in first..min(first + group_size, @all.size) {
        if other != number and @all[other].overlaps(patch) {
          near.has(other) or has_bit(rest, other - first)
        }
      }

      hit = first + rest.trailing_zeros()
      rest &= rest - 1
      if @all.get(hit) is some(other) and other.overlaps(patch) { near.push(hit) }
    }
  }
}
