// Estimates what a move is worth, from the points that every driver could expect after it.
import ./dead_ends { DeadEnds }
import ./grid { Aisle }
import ./leads { Lead, Prospect, turns_to_pull_out }
import ./lookahead { Position }
import ./round { View }
import ./routes { Routes }
import ./score { Turn }
import ./traffic { Car, Driver, Lot, Move, Speed }

const cells_in_a_lap = 18

// Spite is shared between this many rivals, even once one of them has parked.
const rival_count = 2.0

// How many turns an estimate of a driver's time may be out by. Being that much later than a rival
// divides the odds of winning by e. The doubt grows with each turn until the space opens.
const least_doubt = 0.4
const doubt_per_turn = 0.1

// What a driver has to go on, as they're about to move.
pub type Outlook {
  driver: Driver,
  pub readonly now: Position,
  pub readonly leads: List<Lead>,
  dead_ends: DeadEnds,  // Those that they have whichever move they make.
}

pub fn Outlook.new(view: View, driver: Driver) -> Outlook {
  now = Position.new(view, driver)
  Outlook { driver, now, leads: leads.in_view(view), dead_ends: DeadEnds.before_move(now, driver) }
}

// The outlook once the driver has closed this aisle.
pub fn Outlook.with_cone(self, aisle: Aisle) -> Outlook {
  closed = @now.with_cone(aisle)
  Outlook { ..self, now: closed, dead_ends: @dead_ends.with_cone(closed, @driver) }
}

// The points that the driver can expect after a move that doesn't park, less a share of those that
// the others can.
pub fn Outlook.worth(self, move: Move, spite: F64) -> F64 {
  var lot = copy @now.lot
  _ = lot.drive(lot.index_of(@driver), move)
  field = racers(lot, @now.turn, @dead_ends)
  hopes_by_lead = @leads.map(lead => hopes(field, lead, @now.turn))
  var total = 0.0
  for i, racer in field {
    points = expected_points(hopes_by_lead.map(shares => shares[i]))
    total += if racer.car.driver == @driver { points } else { -spite * points / rival_count }
  }

  total
}

// A driver who is still looking, with their routes on empty roads and among the other drivers.
data Racer {
  car: Car,
  reach: Int,  // The most cells that they could cover before the round ends.
  open_roads: Routes,
  in_traffic: Routes,
}

fn turns_after(turn: Turn) -> Size { score.last_turn - turn }

fn cells_flat_out(speed: Speed, turns: Size) -> Int {
  var cells = 0
  for turn in 1..=turns { cells += min(speed + turn, traffic.top_speed) }
  cells
}

fn racers(lot: Lot, turn: Turn, before_move: DeadEnds) -> List<Racer> {
  cars = lot.cars.filter(car => car.driver is not none)
  closures = routes.closures_after(lot, turn)
  after_move = before_move.after_move(lot, turn)
  lot.drivers().map(driver => {
    car = lot.car_of(driver)
    dead_ends = after_move.of(driver)
    Racer {
      car,
      reach: cells_flat_out(car.speed, turns_after(turn)),
      open_roads: Routes.from(car, [], dead_ends, closures),
      in_traffic: Routes.from(car, cars.filter(other => other != car), dead_ends, closures),
    }
  })
}

// How soon this driver could be first in line for the space. Returns none if it lies beyond a dead
// end, or is too far to reach before the round ends.
fn Racer.turns_to(self, prospect: Prospect) -> F64? {
  mouth = grid.mouth(prospect.space)
  direct = try @open_roads.to(mouth)
  if direct.length() > @reach { return none }

  route = @in_traffic.to(mouth) else panic("traffic closes no road")
  var cells = route.length() + routes.cells_lost_speeding_up(@car.speed)

  // One who gets there too early is honked past it, and has to come around again.
  rest_left = max(traffic.longest_stop - @car.turns_stopped, 0)
  longest_crawl = rest_left + (traffic.longest_stop + 1) * (direct.cells - 1)
  if F64(longest_crawl + turns_to_pull_out) < prospect.opens_in { cells += cells_in_a_lap }

  F64(cells) / F64(traffic.top_speed)
}

// The chance of winning a lead's space, and the points for it multiplied by that chance.
data Hope { chance: F64 = 0.0, points: F64 = 0.0 }

// Shares out a lead among the racers who could win it before the round ends. A head start counts
// for less when the space is far off in time.
fn hopes(racers: [Racer], lead: Lead, turn: Turn) -> List<Hope> {
  var shares = List.filled(racers.size, Hope {})
  for prospect in lead {
    if prospect.chance == 0.0 or prospect.opens_in > F64(turns_after(turn)) { continue }

    times = racers.map(racer => racer.turns_to(prospect))
    doubt = least_doubt + doubt_per_turn * prospect.opens_in
    odds = times.map(it => it.map(time => (-time / doubt).exp()) else 0.0)
    for i in 0..racers.size {
      time = times[i] else continue
      chance = prospect.chance * odds[i] / odds.sum()
      delay_cost = F64(score.cost_of_a_turn) * max(time, prospect.opens_in)
      shares[i].chance += chance
      shares[i].points += chance * max(F64(score.points(turn, prospect.space)) - delay_cost, 1.0)
    }
  }

  shares
}

// A driver parks only once, so each hope counts only if the better ones come to nothing.
fn expected_points(hopes: [Hope]) -> F64 {
  var points = 0.0, still_looking = 1.0
  for hope in hopes.filter(it => it.chance > 0.0).sorted_by(it => -it.points / it.chance) {
    points += still_looking * hope.points
    still_looking *= 1.0 - hope.chance
  }

  points
}
