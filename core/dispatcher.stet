// Decides which legs the traffic runs, when balls have been sent or have lost theirs.
//
// The planner's draft follows the legs that are already booked. If that strands a ball, it may
// *overtake* the others, by having everyone's legs planned again. Parking makes long routes, so
// it's the last resort.
import ./grid { Grid }
import ./parking { Prospect }
import ./planner { Draft, Move, Trip }
import ./route { Terrain }
import ./traffic { Traffic }

pub type Dispatcher {
  terrain: Terrain,

  // What the traffic's next ticket was when a ball last overtook the others.
  overtook_at: Map<Int, Int> = Map(),
}

pub fn Dispatcher.new(grid: Grid) -> Dispatcher { Dispatcher { terrain: Terrain.new(grid) } }

// Adds legs for the balls that need them. It only has work to do after an `add` or a `send`.
pub fn Dispatcher.plan(edit self, edit traffic: Traffic) {
  claim traffic.holds_as(old traffic)

  if not traffic.needs_plan { return }
  if traffic.bookings.count == 0 {
    @plan_from_rest(edit traffic)
  } else {
    @plan_behind_others(edit traffic)
  }

  traffic.finish_plan()
}

// With nobody to overtake, the routes that parking replaces needn't be found at all.
fn Dispatcher.plan_from_rest(edit self, edit traffic: Traffic) {
  claim traffic.holds_as(old traffic)

  draft = @draft(traffic)
  stranded = draft.stranded_balls()
  found = parking_plan(traffic, traffic.next_leg, stranded, wanted: stranded)
  @add_legs(edit traffic, draft.without(found.balls))
  @add_moves(edit traffic, found.moves)
}

fn Dispatcher.plan_behind_others(edit self, edit traffic: Traffic) {
  claim traffic.holds_as(old traffic)

  first_leg = traffic.next_leg
  @add_legs(edit traffic, @draft(traffic))
  var overtook = @try_drafting_afresh(edit traffic, @balls_that_may_overtake(traffic))

  // Parking is first tried on just the new legs, which overtakes nobody.
  _ = @try_parking(edit traffic, first_leg, stranded_balls(traffic))
  overtook.append(@try_parking(edit traffic, 0, @balls_that_may_overtake(traffic)))
  for ball in overtook { @overtook_at[ball] = traffic.next_ticket }
}

// The stranded balls, apart from those that have already overtaken one that's still on its way.
// Otherwise a ball that went in and out of a corner could hold back its neighbor for good.
fn Dispatcher.balls_that_may_overtake(self, traffic: Traffic) -> List<Int> {
  tickets = traffic.journeys.filter_map(journey => {
    if journey.is_on_its_way() { journey.ticket } else { none }
  })

  oldest = tickets.min() else return []
  stranded_balls(traffic).filter(ball => (@overtook_at.get(ball) else 0) <= oldest)
}

// New legs come after the old ones, whose balls may have shut a way by then. So this plans them all
// again, if that delivers a ball that's wanted and strands no other. Returns those that it helps.
fn Dispatcher.try_drafting_afresh(edit self, edit traffic: Traffic, wanted: [Int]) -> List<Int> {
  claim traffic.holds_as(old traffic)

  if wanted.is_empty() { return [] }
  (trips, left) = (trips_before(traffic, 0), trips_left(traffic))
  if not planner.could_help(edit @terrain, traffic.held_waypoints(), trips, left, wanted) {
    return []
  }

  var afresh = copy traffic
  afresh.cancel_legs_from(0)
  draft = @draft(afresh)
  helped = wanted.filter(ball => draft.delivers(ball))
  harms_any = draft.stranded_balls().any(ball => left[ball].is_done())
  if helped.is_empty() or harms_any { return [] }
  traffic = afresh
  @add_legs(edit traffic, draft)
  helped
}

// Replaces the legs from one on, wherever parking the balls delivers one that's wanted and strands
// no other. Returns those that it helps.
fn Dispatcher.try_parking(edit self, edit traffic: Traffic, leg: Int, wanted: [Int]) -> List<Int> {
  claim traffic.holds_as(old traffic)

  if wanted.is_empty() { return [] }
  found = parking_plan(traffic, leg, stranded_balls(traffic), wanted)

  // The other balls' legs can stay, since those are in other rooms.
  for ball in found.balls { traffic.cancel_own_legs_from(ball, leg) }
  @add_moves(edit traffic, found.moves)
  wanted.filter(ball => not traffic.journeys[ball].is_stranded())
}

// What parking would do in place of the legs from one on. The wanted balls are among the stranded.
fn parking_plan(traffic: Traffic, leg: Int, stranded: [Int], wanted: [Int]) -> parking.Plan {
  var prospects = traffic.journeys.map(journey => {
    if journey.is_settled_before(leg) { Prospect.staying } else { Prospect.arriving }
  })

  for ball in stranded { prospects[ball] = :stranded }
  for ball in wanted { prospects[ball] = :wanted }
  parking.plan(traffic.bookings.pins.grid, trips_before(traffic, leg), prospects)
}

// Plans what would follow the legs that are already booked.
fn Dispatcher.draft(edit self, traffic: Traffic) -> Draft {
  planner.plan(edit @terrain, traffic.bookings.pins, trips_left(traffic))
}

fn Dispatcher.add_legs(edit self, edit traffic: Traffic, take draft: Draft) {
  claim traffic.holds_as(old traffic)

  for leg in draft.finish(edit @terrain) { traffic.add_leg(leg.ball, leg.route) }
}

fn Dispatcher.add_moves(edit self, edit traffic: Traffic, moves: [Move]) {
  claim traffic.holds_as(old traffic)

  if moves.is_empty() { return }
  @add_legs(edit traffic, planner.following(traffic.bookings.pins, trips_left(traffic), moves))

  // A ball that's still stranded may have a way now.
  @add_legs(edit traffic, @draft(traffic))
}

fn stranded_balls(traffic: Traffic) -> List<Int> {
  List
    .filled_by(traffic.journeys.size, ball => ball)
    .filter(ball => traffic.journeys[ball].is_stranded())
}

// The trips that would be left if the legs from one on were canceled.
fn trips_before(traffic: Traffic, leg: Int) -> List<Trip> {
  traffic.journeys.map(journey => {
    Trip { from: journey.end_before(leg), to: journey.destination, ticket: journey.ticket }
  })
}

fn trips_left(traffic: Traffic) -> List<Trip> { trips_before(traffic, traffic.next_leg) }
