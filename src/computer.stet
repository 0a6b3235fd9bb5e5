// The computer drivers. One tries each of its moves, estimates the points that every driver could
// then expect, and picks the move that's best for itself and worst for the others. One that could
// park on this move thinks only of itself, and one that's sure of the last space tries only the
// moves that keep it so. It weighs a cone the same way, by the best move after it.
import ./dead_ends { DeadEnds }
import ./grid { Aisle }
import ./leads { Lead, Prospect, turns_to_pull_out }
import ./lookahead { Departure, Position }
import ./round { Action, View }
import ./routes { Routes }
import ./score
import ./traffic { Car, Driver, Lot, Move, Speed }

// How much a driver cares about costing the others a point, compared with winning one.
pub table spite(driver: Driver) -> F64 {
  :rex => 0.7
  :zoe => 0.2
  :you => 0.5
}

const cells_in_a_lap = 18

// A driver who is still looking, with their routes on empty roads and among the other drivers.
data Racer {
  car: Car,
  reach: Int,  // The most cells that they could cover before the round ends.
  open_roads: Routes,
  in_traffic: Routes,
}

fn turns_after(turn: score.Turn) -> Size { score.last_turn - turn }

fn cells_flat_out(speed: Speed, turns: Size) -> Int {
  var cells = 0
  for turn in 1..=turns { cells += min(speed + turn, traffic.top_speed) }
  cells
}

fn racers(lot: Lot, turn: score.Turn, before_move: DeadEnds) -> List<Racer> {
  cars = lot.cars.filter(car => car.driver is not none)
  closures = routes.closures_after(lot, turn)
  after_move = before_move.after_move(lot, turn)
  lot.drivers().map(driver => {
    car = lot.car_of(driver)
    dead_ends = after_move.of(driver)
    Racer {
      car,
      reach: cells_flat_out(car.speed, turns_after(turn)),
      open_roads: Routes.from(car, [], dead_ends, closures),
      in_traffic: Routes.from(car, cars.filter(other => other != car), dead_ends, closures),
    }
  })
}

// How soon this driver could be first in line for the space. Returns none if it's out of reach.
fn Racer.turns_to(self, prospect: Prospect) -> F64? {
  mouth = grid.mouth(prospect.space)
  direct = try @open_roads.to(mouth)
  if direct.length() > @reach { return none }

  route = @in_traffic.to(mouth) else panic("traffic closes no road")
  var cells = route.length() + routes.cells_lost_speeding_up(@car.speed)

  // One who gets there too early is honked past it, and has to come around again.
  stops_left = max(traffic.longest_stop - @car.turns_stopped, 0)
  longest_crawl = stops_left + (traffic.longest_stop + 1) * (direct.cells - 1)
  if F64(longest_crawl + turns_to_pull_out) < prospect.opens_in { cells += cells_in_a_lap }

  F64(cells) / F64(traffic.top_speed)
}

// The chance of winning a lead's space, and the points for it multiplied by that chance.
data Hope { chance: F64 = 0.0, points: F64 = 0.0 }

// Shares out a lead among the racers who could win it before the round ends. A head start counts
// for less when the space is far off in time.
fn hopes(racers: [Racer], lead: Lead, turn: score.Turn) -> List<Hope> {
  var shares = List.filled(racers.size, Hope {})
  for prospect in lead {
    if prospect.opens_in > F64(turns_after(turn)) { continue }

    times = racers.map(racer => racer.turns_to(prospect))
    odds = times.map(it => it.map(time => (-time / (0.4 + 0.1 * prospect.opens_in)).exp()) else 0.0)
    for i in 0..racers.size {
      time = times[i] else continue
      chance = prospect.chance * odds[i] / odds.sum()
      delay_cost = F64(score.cost_of_a_turn) * max(time, prospect.opens_in)
      shares[i].chance += chance
      shares[i].points += chance * max(F64(score.points(turn, prospect.space)) - delay_cost, 1.0)
    }
  }

  shares
}

// A driver parks only once, so each hope counts only if the better ones come to nothing.
fn expected_points(hopes: [Hope]) -> F64 {
  var points = 0.0, still_looking = 1.0
  for hope in hopes.filter(it => it.chance > 0.0).sorted_by(it => -it.points / it.chance) {
    points += still_looking * hope.points
    still_looking *= 1.0 - hope.chance
  }

  points
}

// What the driver can expect from here on, less a share of what the others can.
fn outlook(
  lot: Lot,
  leads: [Lead],
  turn: score.Turn,
  driver: Driver,
  dead_ends: DeadEnds,
  spite: F64,
) -> F64 {
  field = racers(lot, turn, dead_ends)
  hopes_by_lead = leads.map(lead => hopes(field, lead, turn))
  var total = 0.0
  for i, racer in field {
    points = expected_points(hopes_by_lead.map(shares => shares[i]))
    total += if racer.car.driver == driver { points } else { -spite * points / 2.0 }
  }

  total
}

// Whether the next driver could make this move, and still win more than these points at the
// prospect. It tries every move, because the estimates above count parts of a turn and leave out
// shoppers' cars, and so can see a gain where there's none.
fn could_beat(points: Int, prospect: Prospect, now: Position, move: Move) -> Bool {
  if prospect.chance == 0.0 { return false }

  departure =
    prospect.lights_in.map(turns => Departure { space: prospect.space, turn: now.turn + turns - 1 })
  Position { ..now, departure }.after(move).could_beat(points, prospect.space, now.waiting[0])
}

fn points_won(trip: traffic.Trip, turn: score.Turn) -> Int {
  if trip.ending is :parked(space) { score.points(turn, space) } else { 0 }
}

fn best_move(view: View, driver: Driver, spite: F64) -> Move {
  index = view.lot.index_of(driver)
  options = lookahead.sure_options(view, driver) else view.lot.options(view.lot.cars[index])
  at_hand = options.map(option => points_won(option.trip, view.turn)).max() else 0
  in_view = leads.in_view(view)
  now = Position.new(view, driver)
  dead_ends = DeadEnds.before_move(now, driver)
  best = options.find_max_by(option => {
    var lot = copy view.lot
    won = points_won(lot.drive(index, option.move), view.turn)
    if won > 0 { return F64(won) }

    if at_hand == 0 {
      return outlook(lot, in_view, view.turn, driver, dead_ends, spite)
    }

    // Spite never puts off parking. Only a better space for this driver does.
    expected = outlook(lot, in_view, view.turn, driver, dead_ends, spite: 0.0)
    is_worth_the_wait = expected > F64(at_hand)
      and in_view.any(lead => lead.any(it => could_beat(at_hand, it, now, option.move)))
    if is_worth_the_wait { expected } else { 0.0 }
  })

  options[best else panic("a car always has an option")].move
}

fn choose(view: View, driver: Driver) -> Move { best_move(view, driver, spite(driver)) }

// Whether a car is being loaded or backing out, or a space is free.
fn has_space_in_sight(view: View) -> Bool {
  view.shoppers.any(shopper => shopper.stage is :loading(_, _))
    or view.lot.stalls.any(stall => stall is :reversing | :free)
}

// The outlook after the best move, for a driver who can't park on it.
fn best_outlook(
  lot: Lot,
  index: Int,
  leads: [Lead],
  turn: score.Turn,
  driver: Driver,
  dead_ends: DeadEnds,
) -> F64 {
  outlooks = lot.options(lot.cars[index]).map(option => {
    var after = copy lot
    _ = after.drive(index, option.move)
    outlook(after, leads, turn, driver, dead_ends, spite(driver))
  })

  outlooks.max_by(it => it) else panic("a car always has an option")
}

// Returns none unless a cone is expected to gain more than it costs.
fn aisle_worth_closing(view: View, driver: Driver) -> Aisle? {
  if not view.has_cone_in_hand(driver) or not has_space_in_sight(view) { return none }

  index = view.lot.index_of(driver)
  options = view.lot.options(view.lot.cars[index])
  if options.any(option => option.trip.ending is :parked(_)) { return none }
  if lookahead.sure_options(view, driver) is not none { return none }

  in_view = leads.in_view(view)
  now = Position.new(view, driver)
  dead_ends = DeadEnds.before_move(now, driver)
  var best: Aisle? = none
  var to_beat =
    best_outlook(view.lot, index, in_view, view.turn, driver, dead_ends) + F64(score.cost_of_a_cone)
  for aisle in Aisle.all {
    if not view.may_close(driver, aisle) { continue }

    closed = now.with_cone(aisle)
    expected = best_outlook(
      closed.lot,
      index,
      in_view,
      view.turn,
      driver,
      dead_ends.with_cone(closed, driver),
    )
    if expected > to_beat {
      best = aisle
      to_beat = expected
    }
  }

  best
}

pub fn decide(view: View, driver: Driver) -> Action {
  // A cone is never one that would be refused, and waits until there's a space in sight.
  claim if result is :close(aisle) { view.may_close(driver, aisle) }
  claim if result is :close(_) {
    (any shopper in view.shoppers { shopper.stage is :loading(_, _) })
      or any stall in view.lot.stalls { stall is :reversing | :free }
  }

  if aisle_worth_closing(view, driver) is some(aisle) { return :close(aisle) }
  :drive(choose(view, driver))
}
