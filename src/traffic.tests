import ./scenes { road_cells, vacate }

// In aisle A-B, which runs east, the cell with this x is beside spaces Ax and Bx, up to 5.
fn in_first_aisle(driver: Driver, x: grid.X, speed: Speed = 3) -> Car {
  Car { driver, at: Cell { x, y: 1 }, heading: :east, speed }
}

fn lot_with(cars: [Car]) -> Lot {
  var lot = Lot.full()
  for car in cars { lot.admit(car) }
  lot
}

fn Lot.move(edit self, driver: Driver, speed: Speed, turn: Heading? = none) -> Trip {
  @drive(@index_of(driver), Move { speed, turn })
}

const a3 = 2
const b3 = 12

test "a car speeds up by one each turn, and can stop at once" {
  var lot = lot_with([in_first_aisle(:you, 0, speed: 0)])
  for x in [1, 3, 6, 9] { expect lot.move(:you, 3).car.at.x == x }
  expect lot.move(:you, 0).car.at.x == 9
}

test "a car takes the turn that it asks for, but never against an arrow" {
  var lot = lot_with([in_first_aisle(:you, 5)])
  expect lot.move(:you, 3, :south).car.at == Cell { x: 6, y: 3 }
  expect lot.move(:you, 3, each(Heading.north, Heading.east)).car.at == Cell { x: 6, y: 6 }
}

test "a fast car has to stay behind a slow one" {
  var lot = lot_with([in_first_aisle(:you, 1), in_first_aisle(:rex, 3)])
  trip = lot.move(:you, 3)
  expect trip.ending == :held_up(:rex) and trip.car.at.x == 2 and trip.car.speed == 1
}

test "a car is honked onward after two turns at rest, unless it's blocked" {
  var lot = lot_with([in_first_aisle(:you, 1), in_first_aisle(:rex, 3)])
  for x in [1, 1, 2, 2, 2, 2, 2] { expect lot.move(:you, 0).car.at.x == x }
  _ = lot.move(:rex, 1)
  expect lot.move(:you, 0).car.at.x == 3
}

test "a freed space goes to the first car behind it, and only to that one" {
  var lot = lot_with([in_first_aisle(:you, 1), in_first_aisle(:rex, 2)])
  vacate(edit lot, a3, turns: 1)
  expect lot.move(:you, 3).ending == :held_up(:rex)
  expect lot.move(:rex, 3).ending == :parked(a3)
  expect lot.move(:you, 3).ending == :in_the_clear
  expect lot.move(:you, 2).car.at.x == 4
  expect lot.stalls[a3] == :taken(:rex) and lot.find(:rex) is none
}

test "a car that stops alongside keeps the space shut, and loses it to the car behind" {
  var lot = lot_with([in_first_aisle(:you, 3), in_first_aisle(:rex, 2)])
  lot.start_engine(a3)
  expect not lot.back_out(a3)

  _ = lot.move(:you, 3)
  expect lot.back_out(a3)
  expect lot.move(:rex, 1).ending == :held_up(none)

  _ = lot.drive(2, Move { speed: 2 })
  expect lot.move(:rex, 1).ending == :parked(a3)
}

test "of two free spaces that face each other, a driver gets the one nearer the door" {
  var lot = lot_with([in_first_aisle(:you, 2)])
  vacate(edit lot, a3, turns: 1)
  _ = lot.drive(1, Move { speed: 2 })
  vacate(edit lot, b3, turns: 1)
  expect lot.move(:you, 1).ending == :parked(b3)
}

test "a car's options are the different places that it can get to" {
  lot = lot_with([in_first_aisle(:you, 5), in_first_aisle(:rex, 8)])
  expect lot.options(lot.cars[0]).map(option => option.move) == [
    Move { speed: 0 },
    Move { speed: 1 },
    Move { speed: 2 },
    Move { speed: 2, turn: :south },
    Move { speed: 3, turn: :south },
  ]
}

fn every_move() -> List<Move> {
  turns: List<Heading?> = [none, :north, :east, :south, :west]
  turns.flat_map(turn => List.filled_by(4, speed => Move { speed, turn }))
}

test "anywhere on the roads, the options have each place that some move gets to, once" {
  at = each(road_cells())
  for other in road_cells().filter(cell => 1 <= cell.steps_to(at) <= 3) {
    for heading in at.arrows() {
      for (speed, turns_stopped) in [(0, 1), (0, 2), (1, 0), (2, 0), (3, 0)] {
        car = Car { driver: :you, at, heading, speed, turns_stopped }
        lot = lot_with([car, Car { driver: :rex, at: other, heading }])
        offered = lot.options(car).map(option => option.trip.car.at)
        expect Set.of(offered) == Set.of(every_move().map(move => lot.preview(car, move).car.at))
        expect Set.of(offered).size == offered.size
      }
    }
  }
}

fn Lot.close(edit self, aisle: Aisle, last_turn: Turn = 5) {
  @set_cone(Cone { driver: :you, aisle, last_turn })
}

test "a car takes the other road at a closed aisle, however it came and whatever it asks for" {
  aisle = each(Aisle.all)
  car = Car { driver: each(Driver.all), at: aisle.fork, heading: each(Heading.all) }
  var lot = lot_with([car])
  lot.close(aisle)
  for move in every_move().filter(it => it.speed > 0) {
    expect lot.preview(car, move).path[1] == aisle.fork.ahead(aisle.way_past)
  }

  expect lot.options(car).all(option => option.move.turn is none)
}

test "neither a cone nor a car behind it is an excuse for standing still" {
  var lot = lot_with([in_first_aisle(:you, 6), in_first_aisle(:rex, 7)])
  lot.close(:ab_east)
  for y in [1, 1, 2] { expect lot.move(:you, 0, :east).car.at == Cell { x: 6, y } }
}

test "in a closed aisle, a car backs out, and a driver who is inside drives on and parks" {
  a8 = 7
  var lot = lot_with([in_first_aisle(:you, 7)])
  lot.close(:ab_east)
  vacate(edit lot, a8, turns: 1)
  expect lot.move(:you, 3).ending == :parked(a8)
}

test "a cone is lifted after its last turn, and the others stay" {
  var lot = lot_with([in_first_aisle(:you, 5)])
  lot.close(:ab_east, last_turn: 5)
  lot.close(:ef_west, last_turn: 6)
  lot.lift_cones(4)
  expect lot.preview(lot.cars[0], Move { speed: 2 }).car.at == Cell { x: 6, y: 2 }

  lot.lift_cones(5)
  expect lot.preview(lot.cars[0], Move { speed: 2 }).car.at == Cell { x: 7, y: 1 }
  expect lot.cones.map(cone => cone.aisle) == [:ef_west]
}

test "with every aisle closed, a car still drives from anywhere to the door" {
  at = each(road_cells())
  var lot = lot_with([Car { driver: :you, at, heading: at.arrows()[0] }])
  for aisle in Aisle.all { lot.close(aisle) }
  visited = List.filled_by(42, _ => lot.move(:you, 1).car.at)
  expect visited.has(grid.door)
}
