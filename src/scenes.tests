// Helpers that set up a position by hand, for the tests of several modules.
import ./grid { Cell, Heading, Space }
import ./round { View }
import ./routes { Routes }
import ./score { Turn }
import ./shoppers { Sighting, Stage }
import ./traffic { Car, Driver, Lot, Move }

pub fn road_cells() -> List<Cell> {
  List
    .filled_by(grid.width * grid.height, at => Cell { x: at % grid.width, y: at / grid.width })
    .filter(cell => cell.is_road())
}

pub fn car(driver: Driver, x: grid.X, y: grid.Y, heading: Heading) -> Car {
  Car { driver, at: Cell { x, y }, heading, speed: 2 }
}

// How many cells a car has to drive to get to a space, with nothing in its way.
pub fn cells_to(from: Car, space: Space) -> Int {
  route = Routes.from(from, []).to(grid.mouth(space)) else panic("every road leads to every other")
  route.cells
}

// Frees a space, and gives its car this many turns to drive toward the exit. The default is enough
// for it to leave the lot, if the roads are empty.
pub fn vacate(edit lot: Lot, space: Space, turns: Size = score.last_turn) {
  lot.start_engine(space)
  expect lot.back_out(space)
  for _ in 0..turns {
    trip = lot.drive(lot.cars.size - 1, Move { speed: 2, turn: :south })
    if trip.ending == :left_the_lot { return }
  }
}

// Early in a round, Amy is at this stage, and the other shoppers are still indoors.
pub fn first_shopper(cars: [Car], stage: Stage) -> View {
  var lot = Lot.full()
  for each_car in cars { lot.admit(each_car) }
  others = List.filled(3, Sighting { name: "Joy", stage: :indoors })
  View { turn: 5, lot, shoppers: [Sighting { name: "Amy", stage }] + others }
}

// Every shopper has finished, and these spaces are free.
pub fn race_for(spaces: [Space], cars: [Car], turn: Turn) -> View {
  var lot = Lot.full()
  for space in spaces { vacate(edit lot, space) }
  for each_car in cars { lot.admit(each_car) }
  View { turn, lot, shoppers: [] }
}
