// How a computer driver, or the hint, chooses. It tries each of its moves, and picks the one whose
// outlook is best for itself and worst for the others. One that could park on this move thinks only
// of itself, and one that's sure of the last space tries only the moves that keep it so. It weighs
// a cone the same way, by the best move after it.
import ./grid { Aisle }
import ./lookahead
import ./outlook { Outlook }
import ./round { Action, View }
import ./score { Turn }
import ./traffic { Driver, Move, Option, Trip }

// How much a driver cares about costing the others a point, compared with winning one.
pub table spite(driver: Driver) -> F64 {
  :rex => 0.7
  :zoe => 0.2
  :you => 0.5
}

pub fn decide(view: View, driver: Driver) -> Action {
  // A cone is never one that would be refused, and waits until there's a space in sight.
  claim if result is :close(aisle) { view.may_close(driver, aisle) }
  claim if result is :close(_) {
    (any shopper in view.shoppers { shopper.stage is :loading(_, _) })
      or any stall in view.lot.stalls { stall is :reversing | :free }
  }

  if aisle_worth_closing(view, driver) is some(aisle) { return :close(aisle) }
  :drive(choose(view, driver))
}

// The move that a driver makes, once they've set a cone or decided not to.
pub fn choose(view: View, driver: Driver) -> Move { best_move(view, driver, spite(driver)) }

fn best_move(view: View, driver: Driver, spite: F64) -> Move {
  outlook = Outlook.new(view, driver)
  options = lookahead.sure_options(view, driver) else outlook.now.options()
  parking = best_parking(options, view.turn) else return best_plan(outlook, options, spite).move
  way_to_hold_out(outlook, options, points_won(parking.trip, view.turn)) else parking.move
}

fn points_won(trip: Trip, turn: Turn) -> Int {
  if trip.ending is :parked(space) { score.points(turn, space) } else { 0 }
}

// The option that takes the best space at hand. Returns none if no option parks.
fn best_parking(options: [Option], turn: Turn) -> Option? {
  try options.filter(it => it.trip.parks()).max_by(it => points_won(it.trip, turn))
}

// A move that doesn't park, and what its outlook is worth.
data Plan { move: Move, worth: F64 }

fn plans(outlook: Outlook, options: [Option], spite: F64) -> List<Plan> {
  options.filter_map(option => {
    if option.trip.parks() { return none }
    some(Plan { move: option.move, worth: outlook.worth(option.move, spite) })
  })
}

// This is for a driver who can't park on this move.
fn best_plan(outlook: Outlook, options: [Option], spite: F64) -> Plan {
  plans(outlook, options, spite).max_by(it => it.worth) else panic("a car always has an option")
}

// Rule 11 in NOTES.md. Returns the best move that passes up the points at hand for more elsewhere,
// if there is one. Spite never puts off parking, so only the driver's own points count.
fn way_to_hold_out(outlook: Outlook, options: [Option], at_hand: Int) -> Move? {
  tempting = plans(outlook, options, spite: 0.0).filter(plan => plan.worth > F64(at_hand))

  // An outlook counts parts of a turn and leaves out shoppers' cars, so it can see a gain where
  // there's none. Playing the round onward settles it.
  possible = tempting.filter(plan => {
    outlook.leads.any(lead => lead.any(it => outlook.now.could_beat(at_hand, it, plan.move)))
  })

  possible.max_by(it => it.worth)?.move
}

// Whether a car is being loaded or backing out, or a space is free.
fn has_space_in_sight(view: View) -> Bool {
  view.shoppers.any(shopper => shopper.stage is :loading(_, _))
    or view.lot.stalls.any(stall => stall is :reversing | :free)
}

// Whether the driver has a cone, a space to use it for, and no better way to get one.
fn considers_a_cone(view: View, driver: Driver) -> Bool {
  view.has_cone_in_hand(driver)
    and has_space_in_sight(view)
    and not view.lot.options(view.lot.car_of(driver)).any(it => it.trip.parks())
    and lookahead.sure_options(view, driver) is none
}

// Returns none unless a cone is expected to gain more than it costs.
fn aisle_worth_closing(view: View, driver: Driver) -> Aisle? {
  if not considers_a_cone(view, driver) { return none }

  outlook = Outlook.new(view, driver)
  without_cone = best_plan(outlook, outlook.now.options(), spite(driver))
  var best: Aisle? = none, to_beat = without_cone.worth + F64(score.cost_of_a_cone)
  for aisle in Aisle.all {
    if not view.may_close(driver, aisle) { continue }

    closed = outlook.with_cone(aisle)
    with_cone = best_plan(closed, closed.now.options(), spite(driver))
    if with_cone.worth > to_beat {
      best = aisle
      to_beat = with_cone.worth
    }
  }

  best
}
