// The computer drivers. One tries each of its moves, estimates the points that every driver could
// then expect, and picks the move that's best for itself and worst for the others. One that could
// park on this move thinks only of itself, and one that's sure of the last space tries only the
// moves that keep it so. It weighs a cone the same way, by the best move after it.
import ./grid { Aisle }
import ./lookahead
import ./outlook { Outlook }
import ./round { Action, View }
import ./score
import ./traffic { Driver, Move }

// How much a driver cares about costing the others a point, compared with winning one.
pub table spite(driver: Driver) -> F64 {
  :rex => 0.7
  :zoe => 0.2
  :you => 0.5
}

fn points_won(trip: traffic.Trip, turn: score.Turn) -> Int {
  if trip.ending is :parked(space) { score.points(turn, space) } else { 0 }
}

fn best_move(view: View, driver: Driver, spite: F64) -> Move {
  outlook = Outlook.new(view, driver)
  now = outlook.now
  options = lookahead.sure_options(view, driver) else now.options()
  at_hand = options.map(option => points_won(option.trip, view.turn)).max() else 0
  best = options.find_max_by(option => {
    won = points_won(option.trip, view.turn)
    if won > 0 { return F64(won) }
    if at_hand == 0 { return outlook.worth(option.move, spite) }

    // Spite never puts off parking. Only a better space for this driver does.
    expected = outlook.worth(option.move, spite: 0.0)
    is_worth_the_wait = expected > F64(at_hand)
      and outlook.leads.any(lead => lead.any(it => now.could_beat(at_hand, it, option.move)))
    if is_worth_the_wait { expected } else { 0.0 }
  })

  options[best else panic("a car always has an option")].move
}

fn choose(view: View, driver: Driver) -> Move { best_move(view, driver, spite(driver)) }

// Whether a car is being loaded or backing out, or a space is free.
fn has_space_in_sight(view: View) -> Bool {
  view.shoppers.any(shopper => shopper.stage is :loading(_, _))
    or view.lot.stalls.any(stall => stall is :reversing | :free)
}

// The outlook after the best move, for a driver who can't park on it.
fn best_outlook(outlook: Outlook, spite: F64) -> F64 {
  outlooks = outlook.now.options().map(option => outlook.worth(option.move, spite))
  outlooks.max_by(it => it) else panic("a car always has an option")
}

// Returns none unless a cone is expected to gain more than it costs.
fn aisle_worth_closing(view: View, driver: Driver) -> Aisle? {
  if not view.has_cone_in_hand(driver) or not has_space_in_sight(view) { return none }

  options = view.lot.options(view.lot.car_of(driver))
  if options.any(option => option.trip.ending is :parked(_)) { return none }
  if lookahead.sure_options(view, driver) is not none { return none }

  outlook = Outlook.new(view, driver)
  var best: Aisle? = none
  var to_beat = best_outlook(outlook, spite(driver)) + F64(score.cost_of_a_cone)
  for aisle in Aisle.all {
    if not view.may_close(driver, aisle) { continue }

    expected = best_outlook(outlook.with_cone(aisle), spite(driver))
    if expected > to_beat {
      best = aisle
      to_beat = expected
    }
  }

  best
}

pub fn decide(view: View, driver: Driver) -> Action {
  // A cone is never one that would be refused, and waits until there's a space in sight.
  claim if result is :close(aisle) { view.may_close(driver, aisle) }
  claim if result is :close(_) {
    (any shopper in view.shoppers { shopper.stage is :loading(_, _) })
      or any stall in view.lot.stalls { stall is :reversing | :free }
  }

  if aisle_worth_closing(view, driver) is some(aisle) { return :close(aisle) }
  :drive(choose(view, driver))
}
