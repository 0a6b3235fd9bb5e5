// All that the game says, apart from the map.
import ./grid { Cell, space_name }
import ./guess
import ./round { Action, Event, Refusal, View }
import ./score
import ./screen
import ./shoppers
import ./traffic { Car, Driver, Lot, Option }

pub fn instructions(has_cones: Bool) -> Text {
  if has_cones { "{basic_rules()}\n\n{cone_rules()}" } else { basic_rules() }
}

fn basic_rules() -> Text {
  """
    FOLLOWING THE SHOPPER

    The lot is full, and you, Rex and Zoe all want a space. Each round, {shoppers.per_round} shoppers
    walk out to their cars. Only {shoppers.leavers} drive off, and the rest just drop off a bag.
    Read their footsteps, and be first in line behind a car when it backs out.

    Every road is one way, with no overtaking. You can brake at once, but gain only
    1 speed a turn. After {traffic.longest_stop} turns at rest you're honked onward. You park in the
    first free space that you reach, for {score.full_marks} points, less {score.cost_of_a_turn} for each turn and {score.cost_of_a_step} for
    each step from the door.

    Type  0 to {traffic.top_speed}    your speed. The map marks where each move would take you
          3s, 2w    a speed, and the way to turn at a fork: n, e, s or w
          Enter     the same speed again, straight on
          wait      play 0 until something happens. A honk still rolls you onward
          hint      the likeliest cars, and what the computer would do
          help, quit

    Map   [#] parked   ??? being loaded   !!! backing out   [ ] free
          @Amy or @A, a shopper   a, her footprints   car, a shopper driving home
    """
}

fn cone_rules() -> Text {
  """
    Each driver has one cone a round, to send a rival the long way around. Type
    cone D8 to close the way into the aisle that holds D8, if it begins at a fork.
    That costs {score.cost_of_a_cone} points but no turn, and lasts {traffic.cone_turns} turns, counting this one. The
    map draws the closed arrow as x. Every car takes the fork's other road, even
    yours, but those already in the aisle drive on.
    """
}

// Picks the verb that agrees with the driver, as in "You park" and "Rex parks".
fn does(driver: Driver, for_you: Str, for_others: Str) -> Text {
  "{driver.title} {if driver == :you { for_you } else { for_others }}"
}

fn obstacle(driver: Driver?) -> Str {
  match driver {
    some(:you) => "you"
    some(other) => other.title
    none => "a shopper's car"
  }
}

pub fn news(event: Event) -> Text {
  match event {
    :honked(driver) => "HONK! {does(driver, "have", "has")} stood still too long."
    :held_up(driver, other) => "{does(driver, "are", "is")} stuck behind {obstacle(other)}."
    :parked(parking) => {
      place = "{space_name(parking.space)}, {grid.steps_from_door(parking.space).with_noun("step", "steps")} from the door"
      "{does(parking.driver, "park", "parks")} in {place}, on turn {parking.turn}: {parking.points()} points!"
    }
    :came_out(name) => "{name} comes out of the store."
    :opened_trunk(name, space) => "{name} opens the trunk at {space_name(space)}."
    :started_engine(name, space) => "{name} gets in. Reversing lights at {space_name(space)}!"
    :went_back(name, space) =>
      "{name} only left a bag at {space_name(space)}, and goes back inside."
    :backed_out(space) => "A car backs out, and {space_name(space)} is free!"
    :boxed_in(space) => "The car in {space_name(space)} can't back out, with another alongside."
    :closed(cone) => {
      payment = "{does(cone.driver, "pay", "pays")} {score.cost_of_a_cone} points"
      "{payment} to close {cone.aisle.title} until the end of turn {cone.last_turn}."
    }
    :reopened(aisle) => "{aisle.title} is open again."
  }
}

fn pace(lot: Lot, car: Car) -> Text {
  // At a bend or a cone this is the way that the car goes next, and not the way that it came.
  if car.speed > 0 {
    return "{lot.steer(car.at, car.heading, none).name} at {car.speed}"
  }

  if car.must_move() { "must move on" } else { "stopped" }
}

// A line with each driver's direction and speed, or just "parked".
pub fn drivers(view: View) -> Text {
  Driver.all
    .map(driver => {
      if view.lot.find(driver) is some(index) {
        return "{driver.title}: {pace(view.lot, view.lot.cars[index])}"
      }

      "{driver.title}: parked"
    })
    .join("    ")
}

// A line with who still has a cone, and another with the closed aisles if there are any.
pub fn cones(view: View) -> List<Text> {
  if not view.has_cones { return [] }

  holders =
    Driver.all.filter(driver => view.lot.find(driver) is not none and view.has_cone_in_hand(driver))
  names: Text = if holders.is_empty() { "none" } else { holders.map(it => it.title).join(", ") }
  var lines: List<Text> = ["Cones in hand: {names}"]
  closed = view.lot.cones.map(cone => "{cone.aisle.title} to turn {cone.last_turn}")
  if not closed.is_empty() { lines.push("Closed: {closed.join(", ")}") }
  lines
}

// A line with how many of the shoppers who are still to finish mean to drive off. It doesn't say
// that they will, since the round may end first.
pub fn cars_to_leave(view: View) -> Text {
  leavers = view.leavers_to_come()
  if leavers == 0 {
    is_backing_out = view.lot.stalls.has(:reversing)
    return if is_backing_out { "No other cars will leave." } else { "No more cars will leave." }
  }

  if view.undecided() == 1 { return "The one shopper still to finish means to drive off." }

  verb = if leavers == 1 { "means" } else { "mean" }
  "{leavers} of the {view.undecided()} shoppers still to finish {verb} to drive off."
}

fn percent(chance: F64) -> Text { "{(100.0 * chance).to_fixed(0)}%" }

fn likeliest_cars(view: View, trail: [Cell]) -> Text {
  if trail.size == 1 {
    has_opened_any = view.shoppers.any(shopper => shopper.stage.opened_car() is not none)
    return if has_opened_any {
      "it could be any that hasn't been opened"
    } else {
      "it could be any"
    }
  }

  chances = guess.chances(view, trail)
  ranked = grid.spaces.sorted_by(space => -chances[space])
  ranked[..5].map(space => "{space_name(space)} {percent(chances[space])}").join(", ")
}

// What the player types to do this.
fn action_name(action: Action) -> Text {
  match action {
    :drive(move) => screen.move_name(move)
    :close(aisle) => {
      space =
        grid.spaces.first_where(it => grid.aisle_of(it) == aisle) else panic("no aisle is empty")
      "cone {space_name(space)}"
    }
  }
}

// The guesses that the computer drivers have too, and what one of them would do.
pub fn hint(view: View, advice: Action) -> Text {
  var text = ""
  for shopper in view.shoppers {
    if shopper.stage is :walking(trail) {
      text.add("{shopper.name}'s car: {likeliest_cars(view, trail)}\n")
    }
  }

  "{text}The computer would play {action_name(advice)}."
}

// Says who went without, once a round is over.
pub fn still_circling(view: View) -> List<Text> {
  unlucky = Driver.all.filter(driver => view.lot.find(driver) is not none)
  unlucky.map(driver => "{does(driver, "are", "is")} left circling, with no points.")
}

fn offer(option: Option) -> Text {
  name = screen.move_name(option.move)
  if option.trip.ending is :parked(space) { "{name} (parks in {space_name(space)})" } else { name }
}

pub fn prompt(options: [Option]) -> Text { "Your move? {options.map(offer).join(", ")}" }

pub const not_understood =
  "Type a speed from 0 to 3, with n, e, s or w to turn, as in 2s. Or type help."

pub fn refusal(reason: Refusal) -> Text {
  match reason {
    :no_space => "Name a space in the aisle to close, as in cone D8."
    :cone_used => "You've used your cone this round."
    :no_fork => "Only an aisle that begins at a fork can be closed."
    :already_closed(aisle) => "{aisle.title} is already closed."
  }
}

// Each driver's points, in the order of `Driver.all`.
pub type Totals = [Int; 3]

pub fn standings(totals: Totals) -> Text {
  ranked = Driver.all.sorted_by(driver => -totals[Int(driver)])
  "Scores: {ranked.map(driver => "{driver.title} {totals[Int(driver)]}").join(", ")}"
}

pub fn verdict(totals: Totals) -> Text {
  leaders = Driver.all.filter(driver => totals.all(points => points <= totals[Int(driver)]))
  if leaders is [winner] { return "{does(winner, "win", "wins")}!" }

  names = leaders.map(driver => driver.title)
  "It's a tie: {names[..names.size - 1].join(", ")} and {names[names.size - 1]}."
}
