// Two slow searches of every move by a driver who is alone in the lot, for tests. They drive by the
// rules of the road, but mustn't call the computer's estimates or its lookahead.
import ./grid { Cell, Space }
import ./round { View }
import ./scenes { race_for }
import ./score
import ./traffic { Car, Driver, Lot, Move }

// The most that any moves could win, and all the cells that they could get to.
pub data Limits { most_points: Int = 0, cells: Set<Cell> = Set() }

// Tries every way to drive the only car on the roads, until the round ends.
pub fn limits(view: View) -> Limits {
  free = grid.spaces.filter(space => view.lot.stalls[space] == :free)
  var found = Limits {}, seen = Set<Car>(), cars = copy view.lot.cars
  var empty_lot = race_for(free, [], view.turn).lot
  for cone in view.lot.cones { empty_lot.set_cone(cone) }
  for turn in view.turn..=40 {
    // While there's a cone, it may pay to be somewhere later.
    if not empty_lot.cones.is_empty() { seen.clear() }
    var moved = List<Car>()
    for option in cars.flat_map(it => empty_lot.options(it)) {
      found.cells.extend(option.trip.path)
      if option.trip.ending is :parked(space) {
        found.most_points = max(found.most_points, score.points(turn, space))
      } else if not seen.has(option.trip.car) {
        _ = seen.add(option.trip.car)
        moved.push(option.trip.car)
      }
    }

    cars = moved
    empty_lot.lift_cones(turn)
  }

  found
}

pub fn without_rivals(lot: Lot, driver: Driver) -> Lot {
  [one, other] = Driver.all.filter(it => it != driver) else panic("there are two")
  lot.without(one).without(other)
}

// The first turn that could show this car's reversing lights, for all that a driver can see.
fn earliest_lights(view: View, space: Space) -> Int? {
  if view.lot.stalls[space] is :free | :reversing { return view.turn }
  if view.leavers_to_come() == 0 { return none }
  turns = view.shoppers.filter_map(shopper => match shopper.stage {
    :loading(parked, turns_left) if parked == space => some(turns_left)
    :walking(trail) if not view.was_opened(space) and not trail.has(grid.cell_of(space)) =>
      some(trail[trail.size - 1].steps_to(grid.cell_of(space)) + 2)
    else => none
  })

  view.turn + try turns.min()
}

// Whether any moves could win more than these points at this space, with all the luck there is: it
// opens as soon as it can, and the rivals keep out of the way.
pub fn could_outscore(view: View, driver: Driver, space: Space, points: Int) -> Bool {
  lights = earliest_lights(view, space) else return false
  var lots: List<Lot> = [without_rivals(view.lot, driver)]
  for turn in view.turn..=40 {
    if score.points(turn, space) <= points { break }
    var moved = Map<(List<Car>, traffic.Stall), Lot>()
    for edit before in lots {
      if turn == lights and before.stalls[space] == :occupied { before.start_engine(space) }
      for option in before.options(before.cars[0]) {
        if option.trip.ending == :parked(space) { return true }
        if option.trip.ending is :parked(_) { continue }

        var lot = copy before
        _ = lot.drive(0, option.move)
        lot.lift_cones(turn)
        for i in reverse 1..lot.cars.size { _ = lot.drive(i, Move { speed: 2, turn: :south }) }
        for it in grid.spaces {
          if lot.stalls[it] == :reversing { _ = lot.back_out(it) }
        }

        moved.put((lot.cars, lot.stalls[space]), lot)
      }
    }

    lots = moved.values()
  }

  false
}
