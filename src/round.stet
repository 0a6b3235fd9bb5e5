// One round: the drivers move one after another, and then the shoppers and their cars do.
part secrecy

import random
import ./grid { Aisle, Cell, Heading, Space }
import ./score { Turn }
import ./shoppers { Shopper, Sighting, Stage }
import ./traffic { Car, Cone, Driver, Lot, Move }

// Where the drivers start, in the order that they move.
const starts: List<(Cell, Heading)> = [
  (Cell { x: 12, y: 2 }, :south),
  (Cell { x: 6, y: 5 }, :south),
  (Cell { x: 0, y: 9 }, :north),
]

// Going south at every fork leads to the exit from anywhere.
const drive_home = Move { speed: 2, turn: :south }

pub data Parking { driver: Driver, space: Space, turn: Turn }

pub fn Parking.points(self) -> Int { score.points(@turn, @space) }

// What a driver can do on their turn. One who sets a cone still has their move to make.
pub type Action = drive(Move) | close(Aisle)

pub type Event =
  | honked(Driver)
  | held_up(Driver, by: Driver?)
  | parked(Parking)
  | came_out(shopper: Text)
  | opened_trunk(shopper: Text, Space)
  | started_engine(shopper: Text, Space)
  | went_back(shopper: Text, Space)
  | backed_out(Space)
  | boxed_in(Space)
  | closed(Cone)
  | reopened(Aisle)

pub fn Event.ends_a_wait(self) -> Bool {
  match self {
    :honked(_) | :held_up(_, _) => false
    :came_out(_) | :opened_trunk(_, _) | :started_engine(_, _) | :went_back(_, _) => true
    :backed_out(_) | :boxed_in(_) | :parked(_) | :closed(_) | :reopened(_) => true
  }
}

// All that a driver knows. The screen and the computer drivers are given this, and never a Round.
pub data View {
  turn: Turn,
  lot: Lot,
  shoppers: List<Sighting>,
  has_cones: Bool = false,  // Whether this game is played with them.
  cones_used_by: List<Driver> = [],
}

pub fn View.has_cone_in_hand(self, driver: Driver) -> Bool {
  @has_cones and not @cones_used_by.has(driver)
}

pub fn View.may_close(self, driver: Driver, aisle: Aisle) -> Bool {
  @has_cone_in_hand(driver) and @lot.cones.all(cone => cone.aisle != aisle)
}

pub type Refusal = no_space | cone_used | no_fork | already_closed(Aisle)

// The aisle that a driver closes by naming this space. Fails with the first reason why they can't.
pub fn View.aisle_to_close(self, driver: Driver, named: Space?) -> Aisle {
  claim if succeeds { @may_close(driver, result) }

  space = named else fail Refusal.no_space
  if not @has_cone_in_hand(driver) { fail Refusal.cone_used }
  aisle = grid.aisle_of(space) else fail Refusal.no_fork
  if not @may_close(driver, aisle) { fail Refusal.already_closed(aisle) }
  aisle
}

// Whether a shopper has opened this car at any time in the round so far.
pub fn View.was_opened(self, car: Space) -> Bool {
  @shoppers.any(shopper => shopper.stage.opened_car() == car)
}

// The shoppers who haven't yet shown whether they'll drive off.
pub fn View.undecided(self) -> Int {
  @shoppers.count(shopper => shopper.stage is :indoors | :walking(_) | :loading(_, _))
}

// How many of those will. Everyone knows the total, so this takes only counting.
pub fn View.leavers_to_come(self) -> Int {
  shoppers.leavers - @lot.stalls.count(stall => stall != :occupied)
}

pub fn View.chance_of_leaving(self) -> F64 {
  if @undecided() == 0 { 0.0 } else { F64(@leavers_to_come()) / F64(@undecided()) }
}

pub type Round {
  lot: Lot,
  shoppers: List<Shopper>,
  order: List<Driver>,
  turn: Turn = 1,
  // Those who have yet to move this turn. It's empty once the round is over.
  yet_to_move: List<Driver>,
  pub readonly parkings: List<Parking> = [],
  has_cones: Bool,
  pub readonly cones_set: List<Cone> = [],  // All that have been set, including those since lifted.
}
  // Points are given for just the spaces that were won, to their winners, and once for each.
  claim every parking in @parkings { @lot.stalls[parking.space] == :taken(parking.driver) }
  claim every space in 0..grid.space_count {
    if @lot.stalls[space] is :taken(_) {
      any parking in @parkings { parking.space == space }
    }
  }
  claim every i in 0..@parkings.size {
    every j in 0..i { @parkings[i].space != @parkings[j].space }
  }
  // No driver sets more than one cone.
  claim every i in 0..@cones_set.size {
    every j in 0..i { @cones_set[i].driver != @cones_set[j].driver }
  }
  // While the round lasts, a cone stands until its last turn ends, which is five turns at most.
  claim if not @yet_to_move.is_empty() { @lot.cones == standing(@cones_set, @turn) }
  claim every cone in @cones_set { cone.last_turn < @turn + 5 }

spec fn standing(cones: [Cone], turn: Int) -> [Cone] {
  cones.filter(cone => cone.last_turn >= turn)
}

// The drivers change places from one round to the next, so that each has every start in turn.
pub fn Round.deal(edit rng: random.Rng, number: Size, has_cones: Bool = true) -> Round {
  order = List.filled_by(starts.size, seat => Driver.all[(seat + number) % starts.size])
  var lot = Lot.full()

  // allow(slow-guard): the check runs three times a round.
  for seat, (at, heading) in starts { lot.admit(Car { driver: order[seat], at, heading }) }
  Round { lot, shoppers: shoppers.deal(edit rng), order, yet_to_move: order, has_cones }
}

// Returns none once the round is over.
pub fn Round.next_driver(self) -> Driver? { try @yet_to_move.first() }

pub fn Round.view(self) -> View {
  claim result.turn == @turn and result.lot == @lot

  // Drivers see what each shopper is doing now, and nothing that's still to come.
  claim result.shoppers.size == @shoppers.size
  claim every i, shopper in @shoppers { result.shoppers[i].stage == shopper.stage(@turn - 1) }

  View {
    turn: @turn,
    lot: @lot,
    shoppers: sightings(@shoppers, @turn - 1),
    has_cones: @has_cones,
    cones_used_by: @cones_set.map(cone => cone.driver),
  }
}

// What the shoppers are doing once this many turns have been played.
fn sightings(everyone: [Shopper], turn: Int) -> List<Sighting> {
  everyone.map(shopper => Sighting { name: shopper.name, stage: shopper.stage(turn) })
}

// Sets the next driver's cone, or makes their move and finishes the turn if that was its last.
pub fn Round.play(edit self, action: Action) -> List<Event> {
  require @next_driver() is not none
  proved require if action is :close(aisle) { @view().may_close(@yet_to_move[0], aisle) }

  // Whatever the drivers do, every shopper keeps their car, their errand and their walk.
  claim @shoppers == old @shoppers

  // No parking is ever lost. A new one is this driver's, on this turn, and is in the news.
  claim (old @parkings).is_prefix_of(@parkings) and @parkings.size <= old @parkings.size + 1
  claim every parking in @parkings[old @parkings.size..] {
    parking.driver == old @yet_to_move[0]
      and parking.turn == old @turn
      and result.has(:parked(parking))
  }

  // This driver's car makes the move that was asked for, by the rules of the road.
  claim if action is :drive(move) {
    any Lot.drive(_, _, made) returned trip {
      made == move
        and trip.car.driver == old @yet_to_move[0]
        and (trip.ending is :parked(_) or @lot.cars.has(trip.car))
    }
  }

  // That's the only time that a driver's car is driven. Any other is a shopper's, at speed 2.
  claim before Lot.drive(now, index, made) {
    is_driving_home(now.cars[index], made) or Lot.drive never called
  }

  // A driver has to reckon with every cone that was standing.
  claim before Lot.drive(now, index, _) {
    now.cars[index].driver is none or now.cones == old @lot.cones
  }

  // The other drivers' cars stay just as they were.
  claim every car in old @lot.cars {
    if car.driver is some(other) and other != old @yet_to_move[0] { @lot.cars.has(car) }
  }

  // A cone is this driver's, lasts five turns but not past turn 40, and is the only news. Nothing
  // else changes, so it costs no turn.
  claim if action is :close(aisle) {
    cone = Cone { driver: old @yet_to_move[0], aisle, last_turn: min(old @turn + 4, 40) }
    @cones_set == old @cones_set + [cone]
      and result == [:closed(cone)]
      and @lot.cars == old @lot.cars
      and @lot.stalls == old @lot.stalls
      and self == Round { ..old self, lot: @lot, cones_set: @cones_set }
  } else {
    @cones_set == old @cones_set
  }

  // No cone outlasts the round.
  claim if @yet_to_move.is_empty() { @lot.cones.is_empty() }

  match action {
    :drive(move) => @drive(move)
    :close(aisle) => {
      cone = Cone.new(@yet_to_move[0], aisle, @turn)
      @cones_set.push(cone)
      @lot.set_cone(cone)
      [:closed(cone)]
    }
  }
}

fn Round.drive(edit self, move: Move) -> List<Event> {
  proved require not @yet_to_move.is_empty()
  claim any Lot.drive(_, _, made) returned trip {
    made == move
      and trip.car.driver == old @yet_to_move[0]
      and (trip.ending is :parked(_) or @lot.cars.has(trip.car))
  }

  driver = @yet_to_move.remove(0)
  index = @lot.index_of(driver)
  var events = List<Event>()
  if move.speed == 0 and @lot.cars[index].must_move() { events.push(:honked(driver)) }

  match @lot.drive(index, move).ending {
    :in_the_clear | :left_the_lot => {}
    :held_up(other) => events.push(:held_up(driver, other))
    :parked(space) => {
      parking = Parking { driver, space, turn: @turn }
      @parkings.push(parking)
      events.push(:parked(parking))
    }
  }

  if @parkings.size == shoppers.leavers {
    @yet_to_move.clear()  // There's nothing left to win.
  } else if @yet_to_move.is_empty() {
    @finish_turn(edit events)
  }

  // Cones end with the round, with no news.
  if @yet_to_move.is_empty() { @lot.lift_cones(score.last_turn) }

  events
}

fn Round.finish_turn(edit self, edit events: List<Event>) {
  proved require @lot.cones == standing(@cones_set, @turn)
  claim (old events).is_prefix_of(events)
  claim keeps_drivers(old @lot, @lot)
  claim before Lot.drive(now, index, move) { is_driving_home(now.cars[index], move) }

  if @turn == score.last_turn { return }

  proof lifting_leaves_the_standing(@cones_set, @turn)
  reopen_aisles(@turn, edit @lot, edit events)
  move_departing_cars(edit @lot, edit events)
  before = sightings(@shoppers, @turn - 1)
  move_shoppers(before, sightings(@shoppers, @turn), edit @lot, edit events)
  @turn += 1
  @yet_to_move = @order.filter(driver => @lot.find(driver) is not none)
}

proof fn lifting_leaves_the_standing(cones: [Cone], turn: Int) {
  claim standing(cones, turn).filter(cone => cone.last_turn > turn) == standing(cones, turn + 1)

  if cones.size > 0 { lifting_leaves_the_standing(cones[..cones.size - 1], turn) }
}

fn reopen_aisles(turn: Turn, edit lot: Lot, edit events: List<Event>) {
  claim (old events).is_prefix_of(events)

  for cone in lot.cones {
    if cone.last_turn == turn { events.push(:reopened(cone.aisle)) }
  }

  lot.lift_cones(turn)
}

// Whether the same spaces have been won in both, by the same drivers.
spec fn has_same_winners(before: Lot, after: Lot) -> Bool {
  every space in 0..grid.space_count {
    if before.stalls[space] is :taken(_) or after.stalls[space] is :taken(_) {
      after.stalls[space] == before.stalls[space]
    }
  }
}

// Whether every driver's car is still on the road, just as it was.
spec fn keeps_drivers(before: Lot, after: Lot) -> Bool {
  every car in before.cars {
    if car.driver is not none { after.cars.has(car) }
  }
}

spec fn is_driving_home(car: Car, move: Move) -> Bool { car.driver is none and move.speed == 2 }

pub fn move_departing_cars(edit lot: Lot, edit events: List<Event>) {
  claim (old events).is_prefix_of(events)
  claim has_same_winners(old lot, lot) and keeps_drivers(old lot, lot)
  claim lot.cones == old lot.cones
  claim before Lot.drive(now, index, move) { is_driving_home(now.cars[index], move) }

  // This goes backward because a car that leaves is removed from the list.
  for index in reverse 0..lot.cars.size {
    if lot.cars[index].driver is none { _ = lot.drive(index, drive_home) }
  }

  for space in grid.spaces {
    if lot.stalls[space] != :reversing { continue }
    events.push(if lot.back_out(space) { :backed_out(space) } else { :boxed_in(space) })
  }
}

// This takes sightings, and not Shoppers, so that the news can't look ahead.
fn move_shoppers(before: [Sighting], now: [Sighting], edit lot: Lot, edit events: List<Event>) {
  claim (old events).is_prefix_of(events)
  claim has_same_winners(old lot, lot) and lot.cars == old lot.cars and lot.cones == old lot.cones

  for i, shopper in now {
    move_shopper(shopper, before[i].stage, edit lot, edit events)
  }
}

fn move_shopper(shopper: Sighting, before: Stage, edit lot: Lot, edit events: List<Event>) {
  match shopper.stage {
    :indoors | :gone(_) => {}
    :walking(_) => if before == :indoors { events.push(:came_out(shopper.name)) }
    :loading(space, _) => if before is :walking(_) {
      events.push(:opened_trunk(shopper.name, space))
    }
    :going_back(space) => events.push(:went_back(shopper.name, space))
    :starting_engine(space) => {
      lot.start_engine(space)
      events.push(:started_engine(shopper.name, space))
    }
  }
}
