// The rules of the road, and all that a driver can see of the cars and spaces.
import ./grid { Aisle, Cell, Heading, Space }
import ./score { Turn }

pub const top_speed = 3

// How many turns in a row a car may stand still before it's honked onward.
pub const longest_stop = 2

// How many turns a cone lasts, counting the one on which it's set.
pub const cone_turns = 5

pub type Speed = Int where 0 <= it <= top_speed  // In cells per turn.
pub type Road = Cell where it.is_road()

pub table Driver | title: Str | badge: Str {
  you            | "You"      | "YOU"
  rex            | "Rex"      | "REX"
  zoe            | "Zoe"      | "ZOE"
}

pub data Car {
  driver: Driver?,  // A shopper who is driving home isn't one of the drivers.
  at: Road,
  heading: Heading,
  speed: Speed = 1,
  turns_stopped: Int = 0,
}

// What a driver asks of the car for one turn. `turn` is the way to take at a fork.
pub data Move { speed: Speed, turn: Heading? = none }

pub fn Car.must_move(self) -> Bool { @turns_stopped >= longest_stop }

// The nearest to the wanted speed that's allowed. A car can brake at once, but speeds up slowly.
pub fn Car.allowed_speed(self, wanted: Speed) -> Speed {
  if wanted == 0 and @must_move() { 1 } else { min(wanted, @speed + 1) }
}

pub type Stall = occupied | reversing | free | taken(Driver)

pub type Ending = in_the_clear | held_up(by: Driver?) | parked(Space) | left_the_lot

// One turn's driving. The path begins where the car stood, and `car` is how it ends up.
pub data Trip { path: List<Cell>, car: Car, ending: Ending }

pub fn Trip.parks(self) -> Bool { @ending is :parked(_) }

// A driver's cone, which closes the way into an aisle until the end of its last turn.
pub data Cone { driver: Driver, aisle: Aisle, last_turn: Turn }

pub fn Cone.new(driver: Driver, aisle: Aisle, set_on: Turn) -> Cone {
  Cone { driver, aisle, last_turn: min(set_on + cone_turns - 1, score.last_turn) }
}

pub type Lot {
  pub readonly cars: List<Car>,
  pub readonly stalls: [Stall; grid.space_count],
  pub readonly cones: List<Cone> = [],  // Those that are standing, oldest first.
}
  // No two cars share a cell.
  claim every i in 0..@cars.size {
    every j in 0..i { @cars[i].at != @cars[j].at }
  }
  // No driver is ever left standing at a free space.
  claim every car in @cars {
    if car.driver is not none { not has_free_space(@stalls, car.at) }
  }
  // A space that a driver has won stays theirs.
  claim every method {
    every space in 0..grid.space_count {
      if (old @stalls)[space] is :taken(_) { @stalls[space] == (old @stalls)[space] }
    }
  }

spec fn has_free_space(stalls: [Stall; grid.space_count], cell: Cell) -> Bool {
  any space in 0..grid.space_count { stalls[space] == :free and grid.mouth(space) == cell }
}

// Whether the space is free and beside this cell, and no other such space is nearer the door.
spec fn is_nearest_free_space(stalls: [Stall; grid.space_count], cell: Cell, space: Space) -> Bool {
  stalls[space] == :free and grid.mouth(space) == cell and every other in 0..grid.space_count {
    if stalls[other] == :free and grid.mouth(other) == cell {
      grid.door.steps_to(grid.cell_of(space)) <= grid.door.steps_to(grid.cell_of(other))
    }
  }
}

// A lot with every space occupied, and nobody on its roads.
pub fn Lot.full() -> Lot { Lot { cars: [], stalls: [:occupied; grid.space_count] } }

// The lot as it would be without this driver on its roads.
pub fn Lot.without(self, driver: Driver) -> Lot {
  claim result.stalls == @stalls and result.cones == @cones
  claim every car: Car {
    result.cars.has(car) == (@cars.has(car) and car.driver != driver)
  }

  Lot { ..self, cars: @cars.filter(car => car.driver != driver) }
}

pub fn Lot.car_at(self, cell: Cell) -> Car? {
  claim (result is none) == every car in @cars { car.at != cell }

  try @cars.first_where(car => car.at == cell)
}

// The drivers who are still looking, in the order that they move.
pub fn Lot.drivers(self) -> List<Driver> { @cars.filter_map(car => car.driver) }

// Returns the position in `cars`, or none once the driver has parked.
pub fn Lot.find(self, driver: Driver) -> Int? { @cars.find_where(car => car.driver == driver) }

// The position in `cars` of a driver who is still looking.
pub fn Lot.index_of(self, driver: Driver) -> Int {
  @find(driver) else panic("a driver who has parked doesn't move")
}

pub fn Lot.car_of(self, driver: Driver) -> Car { @cars[@index_of(driver)] }

// If the spaces on both sides are free, this is the one that's nearer the door.
fn Lot.free_space_at(self, cell: Cell) -> Space? {
  claim (result is not none) == has_free_space(@stalls, cell)
  claim if result is some(space) { is_nearest_free_space(@stalls, cell, space) }

  var best: Space? = none
  for space in 0..grid.space_count {
    if @stalls[space] != :free or grid.mouth(space) != cell { continue }
    if best is some(other) and grid.steps_from_door(other) <= grid.steps_from_door(space) {
      continue
    }

    best = space
  }

  best
}

pub fn Lot.admit(edit self, car: Car) {
  require @car_at(car.at) is none, @free_space_at(car.at) is none

  @cars.push(car)
}

pub fn Lot.set_cone(edit self, cone: Cone) {
  claim self == Lot { ..old self, cones: @cones } and @cones == old @cones + [cone]

  @cones.push(cone)
}

// Takes away the cones that last no longer than this turn.
pub fn Lot.lift_cones(edit self, turn: Turn) {
  claim self == Lot { ..old self, cones: @cones }
  claim @cones == (old @cones).filter(cone => cone.last_turn > turn)

  @cones.retain(cone => cone.last_turn > turn)
}

// The cone that has taken away this arrow, if one has.
pub fn Lot.cone_on(self, cell: Cell, heading: Heading) -> Cone? {
  try @cones.first_where(cone => cone.aisle.begins(cell, heading))
}

// Whether a step between these cells would enter an aisle that's closed.
spec fn enters_closed_aisle(lot: Lot, from: Cell, to: Cell) -> Bool {
  any cone in lot.cones {
    grid.is_inside(cone.aisle, to) and not grid.is_inside(cone.aisle, from)
  }
}

// The direction in which a car leaves this cell. At a closed aisle, that's the fork's other road.
pub fn Lot.steer(self, at: Road, heading: Heading, turn: Heading?) -> Heading {
  claim at.has_arrow(result)

  way = at.steer(heading, turn)
  @cone_on(at, way)?.aisle.way_past else way
}

// The space that a driver wins, or the way out that a shopper takes, on reaching this cell.
fn Lot.arrival(self, driver: Driver?, cell: Cell) -> Ending {
  if driver is none {
    return if cell == grid.exit { :left_the_lot } else { :in_the_clear }
  }

  if @free_space_at(cell) is some(space) { :parked(space) } else { :in_the_clear }
}

// Whether the trip keeps to the rules, for this car in this lot.
spec fn is_lawful(lot: Lot, car: Car, trip: Trip) -> Bool {
  path = trip.path
  path.size >= 1
    and path[0] == car.at
    and path[path.size - 1] == trip.car.at
    and trip.car.driver == car.driver
    // Each step follows an arrow into an empty cell, so nobody is overtaken.
    and (every i in 1..path.size { grid.follows_arrow(path[i - 1], path[i]) })
    and (every i in 1..path.size {
      every other in lot.cars { other.at != path[i] }
    })
    // No step enters a closed aisle, whoever closed it.
    and (every i in 1..path.size { not enters_closed_aisle(lot, path[i - 1], path[i]) })
    // A driver passes no free space, and parks just if the trip ends at one.
    and (car.driver is none
      or every i in 1..path.size - 1 { not has_free_space(lot.stalls, path[i]) })
    and (trip.ending is :parked(_))
      == (car.driver is not none and path.size > 1 and has_free_space(lot.stalls, trip.car.at))
    and if trip.ending is :parked(space) {
      is_nearest_free_space(lot.stalls, trip.car.at, space)
    } else {
      true
    }
}

// How far a car goes if nothing cuts its trip short. This spells out the rules' numbers, and
// mustn't call `allowed_speed` or use its constants, or one slip would change both.
spec fn due_distance(car: Car, move: Move) -> Int {
  if move.speed == 0 {
    return if car.turns_stopped >= 2 { 1 } else { 0 }
  }

  if move.speed > car.speed + 1 { car.speed + 1 } else { move.speed }
}

// Whether the trip goes as far as it should, and leaves the car with the right speed and the right
// count of turns spent standing.
spec fn keeps_pace(lot: Lot, car: Car, move: Move, trip: Trip) -> Bool {
  distance = trip.path.size - 1
  is_blocked = any other in lot.cars { grid.follows_arrow(trip.car.at, other.at) }
  distance <= due_distance(car, move)
    and (trip.ending != :in_the_clear or distance == due_distance(car, move))
    and (trip.ending is not :held_up(_) or is_blocked and distance < due_distance(car, move))
    and (car.turns_stopped < 2 or distance > 0 or is_blocked)
    and trip.car.speed == distance
    and trip.car.turns_stopped == if distance == 0 { car.turns_stopped + 1 } else { 0 }
}

// Whether a shopper's car leaves the lot just as it reaches the exit, and no driver ever does.
spec fn leaves_by_the_exit(car: Car, trip: Trip) -> Bool {
  (trip.ending == :left_the_lot)
      == (car.driver is none and trip.path.size > 1 and trip.car.at == grid.exit)
    and (car.driver is not none or every i in 1..trip.path.size - 1 { trip.path[i] != grid.exit })
}

spec fn direction(from: Cell, to: Cell) -> Heading {
  if to.x > from.x { return :east }
  if to.x < from.x { return :west }
  if to.y > from.y { :south } else { :north }
}

// Which way the car faces after this many steps along the path.
spec fn facing(car: Car, path: [Cell], steps: Int) -> Heading {
  if 1 <= steps < path.size { direction(path[steps - 1], path[steps]) } else { car.heading }
}

// Whether there's an arrow that way, and it doesn't lead into a closed aisle.
spec fn is_open(lot: Lot, from: Cell, heading: Heading) -> Bool {
  from.has_arrow(heading) and not enters_closed_aisle(lot, from, from.ahead(heading))
}

// Whether this step takes the turn that was asked for if it's open here, and otherwise goes
// straight on if it can. The way into a closed aisle is never the chosen one.
spec fn is_chosen_step(lot: Lot, from: Cell, heading: Heading, move: Move, to: Cell) -> Bool {
  if enters_closed_aisle(lot, from, to) { return false }
  if move.turn is some(wanted) and is_open(lot, from, wanted) {
    return direction(from, to) == wanted
  }

  not is_open(lot, from, heading) or direction(from, to) == heading
}

// Whether the trip goes the way that was asked, and leaves the car facing the way that it last
// moved. Only a car that's on that way can hold it up.
spec fn steers_as_asked(lot: Lot, car: Car, move: Move, trip: Trip) -> Bool {
  path = trip.path
  (every i in 1..path.size {
    is_chosen_step(lot, path[i - 1], facing(car, path, i - 1), move, path[i])
  })
    and trip.car.heading == facing(car, path, path.size - 1)
    and if trip.ending is :held_up(blocker) {
      any other in lot.cars {
        other.driver == blocker
          and grid.follows_arrow(trip.car.at, other.at)
          and is_chosen_step(lot, trip.car.at, trip.car.heading, move, other.at)
      }
    } else {
      true
    }
}

// Works out where a move would take a car, without making it.
pub fn Lot.preview(self, car: Car, move: Move) -> Trip {
  claim is_lawful(self, car, result)
  claim keeps_pace(self, car, move, result)
  claim steers_as_asked(self, car, move, result)
  claim leaves_by_the_exit(car, result)

  var path: List<Cell> = [car.at], at = car.at, heading = car.heading, ending = Ending.in_the_clear
  while path.size <= car.allowed_speed(move.speed) and ending == :in_the_clear {
    // A car that's held up still faces its blocker. Without this, the proof needs a second search.
    invariant if ending is :held_up(_) {
      @car_at(at.ahead(@steer(at, heading, move.turn))) is not none
    }

    way = @steer(at, heading, move.turn)
    next = at.ahead(way)
    if @car_at(next) is some(other) {
      ending = :held_up(other.driver)
    } else {
      path.push(next)
      at = next
      heading = way
      ending = @arrival(car.driver, at)
    }
  }

  speed = path.size - 1
  turns_stopped = if speed == 0 { car.turns_stopped + 1 } else { 0 }
  Trip { path, car: Car { driver: car.driver, at, heading, speed, turns_stopped }, ending }
}

pub data Option { move: Move, trip: Trip }

// One move for each place that the car can get to this turn, naming a turn only if it needs one.
pub fn Lot.options(self, car: Car) -> List<Option> {
  claim every option in result { option.trip == @preview(car, option.move) }

  turns: List<Heading?> = [none, :north, :east, :south, :west]
  var options = List<Option>()
  for speed in 0..=top_speed {
    if car.allowed_speed(speed) != speed { continue }
    for turn in turns {
      move = Move { speed, turn }
      trip = @preview(car, move)
      if options.all(other => other.trip.car.at != trip.car.at) {
        options.push(Option { move, trip })
      }
    }
  }

  options
}

// Moves the car at this position in `cars`. One that parks or leaves is removed from the list.
pub fn Lot.drive(edit self, index: Int, move: Move) -> Trip {
  require 0 <= index < @cars.size
  claim is_lawful(old self, old @cars[index], result)
  claim keeps_pace(old self, old @cars[index], move, result)
  claim steers_as_asked(old self, old @cars[index], move, result)
  claim leaves_by_the_exit(old @cars[index], result)
  claim @cones == old @cones

  // The car ends up where the trip says, and no other car moves.
  claim @cars
    == (old @cars)[..index]
      + (if result.ending is :parked(_) | :left_the_lot { [] } else { [result.car] })
      + (old @cars)[index + 1..]

  // The space where the driver parked is now theirs, and no other space changes.
  claim every space in 0..grid.space_count {
    if result.ending == :parked(space) and result.car.driver is some(driver) {
      @stalls[space] == :taken(driver)
    } else {
      @stalls[space] == (old @stalls)[space]
    }
  }

  trip = @preview(@cars[index], move)
  match trip.ending {
    :in_the_clear | :held_up(_) => @cars[index] = trip.car
    :left_the_lot => _ = @cars.remove(index)
    :parked(space) => {
      @stalls[space] = :taken(trip.car.driver else panic("only drivers park"))
      _ = @cars.remove(index)
    }
  }

  trip
}

// Turns on a parked car's reversing lights.
pub fn Lot.start_engine(edit self, space: Space) {
  require @stalls[space] == :occupied
  claim @cars == old @cars and @cones == old @cones
  claim every other in 0..grid.space_count {
    @stalls[other] == if other == space { :reversing } else { (old @stalls)[other] }
  }

  @stalls[space] = :reversing
}

// Backs a reversing car into the aisle and frees its space. Returns false if a car is in the way.
pub fn Lot.back_out(edit self, space: Space) -> Bool {
  require @stalls[space] == :reversing
  claim result == every car in old @cars { car.at != grid.mouth(space) }
  claim @cones == old @cones
  claim @cars.size >= old @cars.size and @cars[..old @cars.size] == old @cars
  claim @cars.size == old @cars.size + if result { 1 } else { 0 }
  claim if result {
    @cars.last() is some(car) and car.driver is none and car.at == grid.mouth(space)
  }

  claim every other in 0..grid.space_count {
    @stalls[other] == if result and other == space { :free } else { (old @stalls)[other] }
  }

  at = grid.mouth(space)
  if @car_at(at) is not none { return false }
  @cars.push(Car { driver: none, at, heading: at.steer(:east, none) })
  @stalls[space] = :free
  true
}
