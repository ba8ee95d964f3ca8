import random
import ./samples { places }

test "bookings agree with a list that's searched from the start" (seed: u16) {
  layout = Grid { columns: 4, rows: 3 }
  var rng = random.new(seed), bookings = Bookings.new(layout), plain = List<Booking>()
  var hint: Size = 0
  for leg in 0..40 {
    if plain.is_empty() or rng.below(5) < 3 {
      place = Place { x: rng.below(4), y: rng.below(3) }
      plain.push(Booking { place, ball: rng.below(3), leg })
      bookings.add(plain[plain.size - 1])
    } else {
      gone = plain.remove(rng.below(plain.size))
      bookings.remove(gone.place, gone.leg)
    }

    expect bookings.count == plain.size
    for place in places(layout) {
      near = plain.filter(each => each.ball != 0 and each.place.distance_to(place) < 2)
      expect bookings.earliest_near(0, place) == near.map(each => each.leg).min()
      own = Booking { place, ball: 0, leg: rng.below(leg + 1) }
      expect bookings.has_earlier_near(own, edit hint) == near.any(each => each.leg < own.leg)
      expect bookings.pins.has(place) == plain.any(each => each.place == place)
    }
  }
}
