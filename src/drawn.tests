// Makers of positions that are drawn at random, for tests.
import random
import ./grid { Aisle, Cell, Space }
import ./round { View }
import ./routes { Routes }
import ./scenes { cells_to, race_for, vacate }
import ./shoppers { Sighting }
import ./traffic { Car, Cone, Driver, Lot, Move }

// Puts a car wherever one could be on the roads, at any speed.
pub fn add_car(edit view: View, driver: Driver, edit dice: random.Rng) {
  loop {
    at = Cell { x: dice.below(grid.width), y: dice.below(grid.height) }
    is_at_a_space = grid.spaces.any(it => view.lot.stalls[it] == :free and grid.mouth(it) == at)
    if at.is_road() and not is_at_a_space and view.lot.car_at(at) is none {
      return view.lot.admit(Car { driver, at, heading: at.arrows()[0], speed: dice.below(4) })
    }
  }
}

fn add_car_where(edit view: View, driver: Driver, edit dice: random.Rng, fits: fn(Car) -> Bool) {
  loop {
    var placed = copy view
    add_car(edit placed, driver, edit dice)
    if fits(placed.lot.cars[view.lot.cars.size]) {
      view = placed
      return
    }
  }
}

// Puts a car at most this many cells before a space, at any speed.
fn add_car_near(edit view: View, driver: Driver, space: Space, cells: Int, edit dice: random.Rng) {
  add_car_where(edit view, driver, edit dice, it => cells_to(it, space) <= cells)
}

pub type ConeCount = Int where 0 <= it <= 3

// Closes this many aisles, each for one to five turns.
pub fn close_aisles(edit view: View, count: Size, edit dice: random.Rng) {
  for aisle in dice.sample(Aisle.all, count) {
    view.lot.set_cone(Cone { driver: :you, aisle, last_turn: min(view.turn + dice.below(5), 40) })
  }
}

// Makes the space free, or gives it reversing lights or a shopper who is loading it.
pub fn open_space(edit view: View, space: Space, edit dice: random.Rng) {
  match dice.below(3) {
    0 => vacate(edit view.lot, space, dice.below(20))
    1 => view.lot.start_engine(space)
    else => view.shoppers.push(Sighting { name: "Amy", stage: :loading(space, 1 + dice.below(2)) })
  }
}

// The driver is within three cells of a free space. Another is free, opening or perhaps to open,
// and up to two rivals are anywhere. Half the time, some aisles are closed.
pub fn near_a_space(driver: Driver, edit dice: random.Rng) -> View {
  [near, other] = dice.sample(grid.spaces, 2) else panic("there are two")
  var view = race_for([near], [], turn: 1 + dice.below(40))
  match dice.below(4) {
    0 => vacate(edit view.lot, other)
    1 => view.lot.start_engine(other)
    2 => view.shoppers.push(Sighting { name: "Amy", stage: :loading(other, 1 + dice.below(2)) })
    else => {
      trail = List.filled_by(1 + dice.below(8), x => Cell { x, y: grid.door.y })
      view.shoppers.push(Sighting { name: "Amy", stage: :walking(trail) })
    }
  }

  // With a second shopper still to finish, the first may not drive off.
  if view.shoppers.size == 1 and dice.below(2) == 0 {
    view.shoppers.push(Sighting { name: "Joy", stage: :indoors })
  }

  loop {
    var placed = copy view
    add_car(edit placed, driver, edit dice)
    if cells_to(placed.lot.cars[0], near) > 3 { continue }
    rivals = Driver.all.filter(it => it != driver)
    for rival in rivals[..dice.below(3)] { add_car(edit placed, rival, edit dice) }
    if dice.below(2) == 0 { close_aisles(edit placed, 1 + dice.below(3), edit dice) }
    return placed
  }
}

// The driver is within three cells of a space that a car has just left. Another is opening close
// by, a step or two nearer the door, and both rivals are within a few steps, in any order.
pub fn in_a_jam(driver: Driver, edit dice: random.Rng) -> View {
  loop {
    [near, other] = dice.sample(grid.spaces, 2) else panic("there are two")
    gain = grid.steps_from_door(near) - grid.steps_from_door(other)
    if gain is not 1..=2 or grid.mouth(near).steps_to(grid.mouth(other)) > 1 { continue }

    var view = View { turn: 10 + dice.below(31), lot: Lot.full(), shoppers: [] }
    vacate(edit view.lot, near, dice.below(2))
    view.lot.start_engine(other)
    for it in dice.sample(Driver.all, 3) {
      if it == driver {
        add_car_near(edit view, it, near, 3, edit dice)
      } else {
        add_car_where(edit view, it, edit dice, rival => rival.at.steps_to(grid.mouth(near)) <= 3)
      }
    }

    return view
  }
}

// One rival has parked, and the driver and the other are racing for the last space, in either
// order. The car that left it may still be about, and so may cones, standing or in hand.
pub fn race_for_the_last(driver: Driver, edit dice: random.Rng) -> View {
  [won, last] = dice.sample(grid.spaces, 2) else panic("there are two")
  [winner, rival] = dice.sample(Driver.all.filter(it => it != driver), 2) else panic("two rivals")
  var view = race_for([won], [], turn: 25 + dice.below(16))
  add_car_near(edit view, winner, won, 1, edit dice)
  expect view.lot.drive(0, Move { speed: 1, turn: grid.mouth(won).arrows()[0] }).ending
    == :parked(won)

  vacate(edit view.lot, last, dice.below(12))
  for it in dice.sample([driver, rival], 2) {
    add_car_near(edit view, it, last, if it == driver { 9 } else { 20 }, edit dice)
  }

  close_aisles(edit view, dice.below(2), edit dice)
  View { ..view, has_cones: dice.below(4) > 0, cones_used_by: dice.sample(Driver.all, 1) }
}

// A free space that no rival is closer to than the driver, and a better one that lies beyond it.
pub data Temptation { view: View, near: Space, beyond: Space }

pub fn first_in_line(driver: Driver, edit dice: random.Rng) -> Temptation {
  loop {
    [near, beyond] = dice.sample(grid.spaces, 2) else panic("there are two")
    if grid.steps_from_door(beyond) >= grid.steps_from_door(near) { continue }

    var view = race_for([near], [], turn: 5 + dice.below(25))
    add_car_near(edit view, driver, near, 12, edit dice)
    mine = view.lot.cars[0]
    if Routes.from(mine, [], [grid.mouth(near)]).to(grid.mouth(beyond)) is not none { continue }

    for rival in Driver.all.filter(it => it != driver) {
      add_car_near(edit view, rival, near, 20, edit dice)
    }

    distances = view.lot.cars.map(it => cells_to(it, near))
    if distances.min() == distances[0] and view.lot.car_at(grid.mouth(beyond)) is none {
      return Temptation { view, near, beyond }
    }
  }
}
