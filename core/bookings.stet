// The pins that legs have still to pass.
import ./grid { Grid, Place }
import ./pin_set { PinSet }

pub data Booking { place: Place, ball: Int, leg: Int }

// `next` links the entries of a bucket, or the unused ones. An unused one has the leg `no_leg`.
type Entry { booking: Booking, next: Int }

const no_entry = -1
const no_leg = Int.max_value()

// A hash table with a chain for each bucket, so that no booking needs a list of its own.
pub type Bookings {
  pub readonly pins: PinSet,
  pub readonly count: Size = 0,
  buckets: List<Int> = [no_entry],
  entries: List<Entry> = [],
  first_unused: Int = no_entry,
}

pub fn Bookings.new(grid: Grid) -> Bookings { Bookings { pins: PinSet.new(grid) } }

inline fn Bookings.bucket_of(self, place: Place) -> Int {
  hash = u64.wrap(place.x) *% 0x9e37_79b9_7f4a_7c15 +% u64.wrap(place.y) *% 0xc2b2_ae3d_27d4_eb4f
  Int(hash.mul_high(u64(@buckets.size)))
}

pub fn Bookings.add(edit self, booking: Booking) {
  if @first_unused == no_entry {
    if @entries.size == @buckets.size { @grow() }
    @entries.push(Entry { booking, next: no_entry })
    @link(@entries.size - 1)
  } else {
    position = @first_unused
    @first_unused = @entries[position].next
    @entries[position].booking = booking
    @link(position)
  }

  @pins.add(booking.place)
  @count += 1
}

inline fn Bookings.link(edit self, position: Int) {
  bucket = @bucket_of(@entries[position].booking.place)
  @entries[position].next = replace(edit @buckets[bucket], position)
}

// Every entry must be in use.
fn Bookings.grow(edit self) {
  @buckets = List.filled(2 * @buckets.size, no_entry)
  for position in 0..@entries.size { @link(position) }
}

// A leg passes a pin only once.
pub fn Bookings.remove(edit self, place: Place, leg: Int) {
  bucket = @bucket_of(place)
  var previous = no_entry, position = @buckets[bucket], others = 0
  count = @count
  while position != no_entry {
    Entry { booking, next } = @entries[position]
    if (booking.place == place) & (booking.leg == leg) {
      if previous == no_entry { @buckets[bucket] = next } else { @entries[previous].next = next }
      @entries[position].next = replace(edit @first_unused, position)
      @entries[position].booking.leg = no_leg
      @count -= 1
    } else {
      others += Int(booking.place == place)
      previous = position
    }

    position = next
  }

  if @count == count { panic("every waypoint is booked") }
  if others == 0 { @pins.remove(place) }
}

// Whether another ball has still to pass a pin or one beside it, on a leg that's earlier than the
// booking's. `hint` is where such a booking was last found, and may be any number.
pub inline fn Bookings.has_earlier_near(self, own: Booking, edit hint: Size) -> Bool {
  if @entries.get(hint) is some(entry) and is_earlier_near(entry.booking, own) { return true }
  hint = @find_earlier_near(own, _ => true) else return false
  true
}

inline fn is_earlier_near(other: Booking, own: Booking) -> Bool {
  (other.leg < own.leg) & (other.ball != own.ball) & (other.place.distance_to(own.place) < 2)
}

// Looks among the same bookings for one that's wanted, and returns where it's kept.
pub fn Bookings.find_earlier_near(self, own: Booking, is_wanted: fn(Booking) -> Bool) -> Size? {
  for near in own.place.with_neighbors() {
    if not @pins.has(near) { continue }
    var position = @buckets[@bucket_of(near)]
    while position != no_entry {
      other = @entries[position].booking
      if is_earlier_near(other, own) and is_wanted(other) { return position }
      position = @entries[position].next
    }
  }

  none
}

// The earliest leg of any other ball that has still to pass this pin or one beside it.
pub fn Bookings.earliest_near(self, ball: Int, place: Place) -> Int? {
  var earliest: Int? = none
  loop {
    own = Booking { place, ball, leg: earliest else no_leg }
    position = @find_earlier_near(own, _ => true) else return earliest
    earliest = @entries[position].booking.leg
  }
}
