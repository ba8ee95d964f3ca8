// The pins that legs have still to pass.
import ./grid { Grid, Place }
import ./pin_set { PinSet }

pub data Booking { place: Place, ball: Int, leg: Int }

// `next` links the entries of a bucket, or the unused ones.
type Entry { booking: Booking, next: Int }

const no_entry = -1

// A hash table with a chain for each bucket, so that no booking needs a list of its own.
pub type Bookings {
  pub readonly pins: PinSet,
  pub readonly count: Size = 0,
  buckets: List<Int> = [no_entry],
  entries: List<Entry> = [],
  first_unused: Int = no_entry,
}

pub fn Bookings.new(grid: Grid) -> Bookings { Bookings { pins: PinSet.new(grid) } }

inline fn Bookings.bucket_of(self, place: Place) -> Int {
  hash = u64.wrap(place.x) *% 0x9e37_79b9_7f4a_7c15 +% u64.wrap(place.y) *% 0xc2b2_ae3d_27d4_eb4f
  Int(hash.mul_high(u64(@buckets.size)))
}

pub fn Bookings.add(edit self, booking: Booking) {
  if @first_unused == no_entry {
    if @entries.size == @buckets.size { @grow() }
    @entries.push(Entry { booking, next: no_entry })
    @link(@entries.size - 1)
  } else {
    position = @first_unused
    @first_unused = @entries[position].next
    @entries[position].booking = booking
    @link(position)
  }

  @pins.add(booking.place)
  @count += 1
}

inline fn Bookings.link(edit self, position: Int) {
  bucket = @bucket_of(@entries[position].booking.place)
  @entries[position].next = replace(edit @buckets[bucket], position)
}

// Every entry must be in use.
fn Bookings.grow(edit self) {
  @buckets = List.filled(2 * @buckets.size, no_entry)
  for position in 0..@entries.size { @link(position) }
}

// A leg passes a pin only once.
pub fn Bookings.remove(edit self, place: Place, leg: Int) {
  bucket = @bucket_of(place)
  var previous = no_entry, position = @buckets[bucket], others = 0
  count = @count
  while position != no_entry {
    Entry { booking, next } = @entries[position]
    if (booking.place == place) & (booking.leg == leg) {
      if previous == no_entry { @buckets[bucket] = next } else { @entries[previous].next = next }
      @entries[position].next = replace(edit @first_unused, position)
      @count -= 1
    } else {
      others += Int(booking.place == place)
      previous = position
    }

    position = next
  }

  if @count == count { panic("every waypoint is booked") }
  if others == 0 { @pins.remove(place) }
}

// The earliest leg of another ball that has still to pass this pin or one beside it.
pub fn Bookings.earliest_near(self, ball: Int, place: Place) -> Int? {
  var earliest = Int.max_value()
  for near in place.with_neighbors() {
    if not @pins.has(near) { continue }
    var position = @buckets[@bucket_of(near)]
    while position != no_entry {
      Entry { booking, next } = @entries[position]
      is_other = (booking.place.x == near.x) & (booking.place.y == near.y) & (booking.ball != ball)
      earliest = min(earliest, if is_other { booking.leg } else { earliest })
      position = next
    }
  }

  if earliest == Int.max_value() { none } else { earliest }
}
