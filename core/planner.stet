// Plans routes for all the balls, as if they moved one at a time. traffic.stet overlaps them.
//
// A ball is *stranded* by a plan that doesn't take it to its destination. Another plan still may.
// It's only *blocked*, as a caller sees it, if it's stranded when all the planning is over.
import ./grid { Place }
import ./pin_set { PinSet }
import ./reach
import ./route { Terrain }

// A ball that's to stay where it is has the same place for both. The lowest ticket is tried first.
pub data Trip { from: Place, to: Place, ticket: Int = 0 }

// One ball's move, which keeps clear of where all the others stand by then.
pub data Leg { ball: Int, route: List<Place> }

// The same, before it has been given a route.
pub data Move { ball: Int, from: Place, to: Place }

pub fn Move.reversed(self) -> Move { Move { ball: @ball, from: @to, to: @from } }

// A delivered ball can shut another in or out, as in a corner. So if some are stranded, the plan
// is drafted again with those first, and if that fails, with the balls spread out beforehand. This
// is the distance that each draft spreads them to. A complete search would take time that's
// exponential in the number of balls.
const spacings: List<Int> = [0, 0, 0, 0, 3, 3, 3, 4, 4, 4]

// How far that series of drafts has got, for all the balls or for one room's.
type Series { order: List<Int>, position: Size = 0 }

// Makes the current draft. It doesn't try to deliver the skipped balls.
fn Series.draft(
  self,
  edit terrain: Terrain,
  take draft: Draft,
  skipped: Set<Int> = Set(),
) -> Draft {
  draft.spread_out(edit terrain, @order, spacings[@position])
  draft.deliver_in_order(edit terrain, @order.filter(ball => not skipped.has(ball)))
  draft
}

// Puts some balls first, and goes on to the next draft that isn't the same as the last. Returns
// false if none is left.
fn Series.advance(edit self, first: Set<Int>) -> Bool {
  (last_order, last_spacing) = (copy @order, spacings[@position])
  @order.sort_by(ball => not first.has(ball))
  while @position + 1 < spacings.size {
    @position += 1
    if @order != last_order or spacings[@position] != last_spacing { return true }
  }

  false
}

// Returns a draft that delivers as many balls as it could find a way for. The booked pins are those
// that earlier legs have still to pass. A ball that's at its destination is never moved.
pub fn plan(edit terrain: Terrain, booked: PinSet, trips: [Trip]) -> Draft {
  var series = Series { order: by_ticket(trips) }
  var latest = series.draft(edit terrain, Draft.new(booked, trips))
  if latest.stranded_count() == 0 { return latest }

  start = Draft.new(booked, trips)
  if start.to_put_first(series.order, latest).is_empty() { return latest }
  outlook = start.outlook(edit terrain, latest)
  var best = latest
  while best.stranded_count() != outlook.fewest_stranded {
    first = start.to_put_first(series.order, latest)
    if first.is_empty() or not series.advance(first) { break }
    latest = series.draft(edit terrain, start, skipped: outlook.always_stranded)
    if latest.stranded_count() < best.stranded_count() { best = latest }
  }

  best
}

// Whether another plan for the trips might deliver any of some balls, as well as those that are
// done in `left`.
pub fn could_help(
  edit terrain: Terrain,
  booked: PinSet,
  trips: [Trip],
  left: [Trip],
  balls: [Int],
) -> Bool {
  start = Draft.new(booked, trips)
  with_vacancy = balls.filter(ball => is_vacant(trips[ball].to, left))

  // One that would start at its destination is in no room.
  if with_vacancy.any(ball => start.delivers(ball)) { return true }
  rooms = start.rooms_of(start.with_way_past_staying(with_vacancy))
  rooms.any(room => start.could_draft(edit terrain, room, draft => {
    room.any(ball => draft.delivers(ball) and with_vacancy.has(ball))
      and room.all(ball => draft.delivers(ball) or not left[ball].is_done())
  }))
}

// Returns a draft that makes some moves, each of which is known to have a way in its turn.
pub fn following(booked: PinSet, trips: [Trip], moves: [Move]) -> Draft {
  var draft = Draft.new(booked, trips)
  for move in moves { draft.promise(move.ball, move.to) }
  draft
}

pub fn by_ticket(trips: [Trip]) -> List<Int> {
  List.filled_by(trips.size, ball => ball).sorted_by(ball => trips[ball].ticket)
}

pub fn Trip.is_done(self) -> Bool { @from == @to }

// Whether no ball has been delivered on or beside a place.
fn is_vacant(place: Place, trips: [Trip]) -> Bool {
  not trips.any(trip => trip.is_done() and trip.to.distance_to(place) < 2)
}

// Some legs, then some promises of moves that are known to have a way, and the trips that are left
// after those.
//
// Routes take nearly all of the time, and most drafts are dropped. Whether a ball gets through only
// depends on where the others stand, so its route is put off until the draft is chosen, or until a
// ball has to step aside. Where that one goes depends on the pins that every earlier route booked.
pub type Draft {
  booked: PinSet,
  trips: List<Trip>,

  // Where the trips start from.
  balls: PinSet,
  legs: List<Leg> = [],
  promises: List<Move> = [],
}

fn Draft.new(booked: PinSet, trips: [Trip]) -> Draft {
  var balls = PinSet.new(booked.grid)
  for trip in trips { balls.add(trip.from) }
  Draft { booked, trips: copy trips, balls }
}

pub fn Draft.delivers(self, ball: Int) -> Bool { @trips[ball].is_done() }

pub fn Draft.stranded_balls(self) -> List<Int> {
  List.filled_by(@trips.size, ball => ball).filter(ball => not @delivers(ball))
}

// Leaves out the moves of some balls, which have to be all those of their rooms.
pub fn Draft.without(take self, balls: [Int]) -> Draft {
  gone = Set.of(balls)
  @legs.retain(leg => not gone.has(leg.ball))
  @promises.retain(promise => not gone.has(promise.ball))
  self
}

// Hands over all of the legs, with their routes.
pub fn Draft.finish(take self, edit terrain: Terrain) -> List<Leg> {
  @keep_promises(edit terrain)
  take @legs
}

// Takes the promised balls back, and finds each one's route as the table stands at its turn.
fn Draft.keep_promises(edit self, edit terrain: Terrain) {
  promises = replace(edit @promises, [])
  for promise in reverse promises { @move(promise.ball, promise.from) }
  for promise in promises { @add_leg(promise.ball, @route_for(edit terrain, promise)) }
}

fn Draft.promise(edit self, ball: Int, to: Place) {
  @promises.push(Move { ball, from: @trips[ball].from, to })
  @move(ball, to)
}

// Whether a ball has a way past all the others.
fn Draft.has_way(edit self, ball: Int) -> Bool {
  Trip { from, to, .. } = @trips[ball]
  @balls.ask_without(from, others => reach.has_way(others, from, to))
}

// Where the balls that won't move are.
fn Draft.staying(self) -> PinSet {
  var staying = PinSet.new(@balls.grid)
  for trip in @trips {
    if trip.is_done() { staying.add(trip.from) }
  }

  staying
}

// Those of some balls that have a way past the ones that won't move.
fn Draft.with_way_past_staying(self, balls: [Int]) -> List<Int> {
  staying = @staying()
  balls.filter(ball => reach.has_way(staying, @trips[ball].from, @trips[ball].to))
}

// Those of some balls that a later draft has stranded, though it leaves their destinations vacant
// and they had a way past the ones that won't move. They might get through if they went sooner.
fn Draft.to_put_first(self, balls: [Int], later: Draft) -> Set<Int> {
  Set.of(@with_way_past_staying(balls.filter(ball => is_vacant(@trips[ball].to, later.trips))))
}

// A room is the waiting balls that could meet, past those that stay. What a draft does in one has
// no effect on another, even when it spreads them out, since a place that's far enough from the
// walls is as far from all that's beyond them. So a few balls that are fenced in can be tried
// alone, without finding everyone else's routes.
fn Draft.rooms_of(self, balls: [Int]) -> List<List<Int>> {
  waiting = by_ticket(@trips).filter(ball => not @delivers(ball))
  reach.rooms(@staying(), @trips.map(trip => trip.from), waiting, balls)
}

// What the later drafts can't improve on. Each strands at least so many balls, and all of these.
data Outlook { fewest_stranded: Int, always_stranded: Set<Int> = Set() }

fn Draft.outlook(self, edit terrain: Terrain, first: Draft) -> Outlook {
  with_way = @with_way_past_staying(by_ticket(@trips).filter(ball => not first.delivers(ball)))
  var outlook = Outlook { fewest_stranded: first.stranded_count() }
  for room in @rooms_of(with_way) {
    delivered = first.delivered_count(room)
    if @could_draft(edit terrain, room, draft => draft.delivered_count(room) > delivered) {
      outlook.fewest_stranded -= room.count(ball => with_way.has(ball))
    } else if delivered == 0 {
      outlook.always_stranded.extend(room)
    }
  }

  outlook
}

// Whether any of `plan`'s drafts might be wanted, going by one room. That includes those after it
// has run out of balls to put first, since another room may still have some.
fn Draft.could_draft(
  self,
  edit terrain: Terrain,
  room: [Int],
  is_wanted: fn(Draft) -> Bool,
) -> Bool {
  if room.size == @stranded_count() { return true }  // Trying it alone would save nothing.
  var series = Series { order: copy room }
  loop {
    draft = series.draft(edit terrain, self)
    if is_wanted(draft) { return true }
    if not series.advance(@to_put_first(series.order, draft)) { return false }
  }
}

fn Draft.deliver_in_order(edit self, edit terrain: Terrain, order: [Int]) {
  loop {
    stranded = @stranded_count()
    for ball in order {
      if not @trips[ball].is_done() { @try_to_deliver(edit terrain, ball) }
    }

    if @stranded_count() == stranded { return }
  }
}

// Moves each waiting ball, where it can, this far from the other balls and their destinations. The
// second pass is for those that were shut in during the first.
fn Draft.spread_out(edit self, edit terrain: Terrain, balls: [Int], spacing: Int) {
  if spacing == 0 { return }
  for _ in 0..2 {
    for ball in balls.sorted() {
      if @trips[ball].is_done() { continue }
      var others = copy @trips
      _ = others.remove(ball)
      _ = @step_aside(edit terrain, ball, place => others.all(other => {
        place.distance_to(other.from) >= spacing and place.distance_to(other.to) >= spacing
      }))
    }
  }
}

fn Draft.stranded_count(self) -> Int { @trips.count(trip => not trip.is_done()) }

fn Draft.delivered_count(self, balls: [Int]) -> Int { balls.count(ball => @delivers(ball)) }

fn Draft.try_to_deliver(edit self, edit terrain: Terrain, ball: Int) {
  if @has_way(ball) {
    @promise(ball, @trips[ball].to)
  } else if not @with_way_past_staying([ball]).is_empty() {
    // Balls that have still to leave can be asked to make way.
    @keep_promises(edit terrain)
    through = @route_past_staying(edit terrain, ball)
    if @make_way(edit terrain, ball, through) { @add_leg(ball, through) }
  }
}

// Moves every other ball clear of a route. If it can't, it moves none, and returns false.
fn Draft.make_way(edit self, edit terrain: Terrain, ball: Int, route: [Place]) -> Bool {
  lane = Set.of(route.flat_map(place => copy place.with_neighbors()[..]))
  var trial = self
  loop {
    var has_moved = false, is_clear = true
    for other in 0..trial.trips.size {
      if other == ball or not lane.has(trial.trips[other].from) { continue }
      if trial.step_aside(edit terrain, other, place => not lane.has(place)) {
        has_moved = true
      } else {
        is_clear = false
      }
    }

    if is_clear { break }
    if not has_moved { return false }
  }

  self = trial
  true
}

// Moves a ball to the nearest clear place, and returns false if it can't reach one.
fn Draft.step_aside(
  edit self,
  edit terrain: Terrain,
  ball: Int,
  is_clear: fn(Place) -> Bool,
) -> Bool {
  if is_clear(@trips[ball].from) { return true }

  // Most that have to step aside are shut in, and laying out the table takes far longer than this.
  from = @trips[ball].from
  clear = @balls.ask_without(from, others => reach.nearest(others, from, is_clear))
  if clear is none { return false }
  terrain.reset(@booked)
  @close_around(edit terrain, ball, _ => true)
  @add_leg(ball, terrain.route_to_any(from, is_clear) else panic("the ball has a way"))
  true
}

// A route past all the other balls. There has to be one, since a search that fails may cover the
// whole table.
fn Draft.route_for(self, edit terrain: Terrain, move: Move) -> List<Place> {
  terrain.reset(@booked)
  @close_around(edit terrain, move.ball, _ => true)
  terrain.route_to(move.from, move.to) else panic("the ball has a way")
}

// The same to a ball's destination, past those that stay. A ball that's fenced in may need this
// again after every send.
fn Draft.route_past_staying(self, edit terrain: Terrain, ball: Int) -> List<Place> {
  terrain.reset_rows(@booked, reach.rows_in_reach(@staying(), @trips[ball].from))
  @close_around(edit terrain, ball, trip => trip.is_done())
  terrain.route_to(@trips[ball].from, @trips[ball].to) else panic("the ball has a way")
}

fn Draft.close_around(self, edit terrain: Terrain, ball: Int, is_obstacle: fn(Trip) -> Bool) {
  require @promises.is_empty()

  for other, trip in @trips {
    if other != ball and is_obstacle(trip) { terrain.close_around(trip.from) }
  }
}

fn Draft.add_leg(edit self, ball: Int, take route: List<Place>) {
  for place in route { @booked.add(place) }
  @move(ball, route[route.size - 1])
  @legs.push(Leg { ball, route })
}

fn Draft.move(edit self, ball: Int, to: Place) {
  @balls.remove(@trips[ball].from)
  @balls.add(to)
  @trips[ball].from = to
}
