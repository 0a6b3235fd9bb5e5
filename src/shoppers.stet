// Shoppers and their secrets. A shopper's car, errand and whole walk are drawn when the round is
// dealt and can't be edited. Other modules learn of them only through `Shopper.stage`.
import random
import ./grid { Cell, Heading, Space }

const names: List<Text> = ["Amy", "Joy", "Kit", "Pam"]
const entrance_turns = [0, 2, 6, 10]
pub const per_round = 4

// How many of them drive off. The others only drop off a bag, so one driver goes without a space.
pub const leavers = 2

pub const loading_turns = 2

pub type Shopper {
  pub readonly name: Text,
  appears: Size,
  route: List<Cell>,  // From the door to the car, with a cell for each turn.
  car: Space,
  is_leaving: Bool,
}
  claim is_walk_to(@route, grid.cell_of(@car))

// Whether the route goes from the door a step at a time, and ends when it first reaches the goal.
spec fn is_walk_to(route: [Cell], goal: Cell) -> Bool {
  route.size >= 2
    and route[0] == grid.door
    and route[route.size - 1] == goal
    and every i in 1..route.size {
      route[i - 1] != goal and route[i - 1].steps_to(route[i]) == 1
    }
}

// What anyone in the lot can see a shopper doing.
pub type Stage =
  | indoors
  | walking(trail: List<Cell>)
  | loading(Space, turns_left: Int)
  | starting_engine(Space)
  | going_back(Space)
  | gone(from: Space)

// The car that the shopper has been seen to open this round.
pub fn Stage.opened_car(self) -> Space? {
  match self {
    :indoors | :walking(_) => none
    :loading(car, _) | :starting_engine(car) | :going_back(car) | :gone(car) => car
  }
}

pub data Sighting { name: Text, stage: Stage }

fn Shopper.reaches_car(self) -> Int { @appears + @route.size - 1 }

// What the shopper is doing once this many turns have been played.
pub fn Shopper.stage(self, turn: Int) -> Stage {
  // The only car that a shopper ever opens is the one that they were dealt.
  claim if result is :loading(car, _) | :starting_engine(car) | :going_back(car) | :gone(car) {
    car == @car and turn >= @reaches_car()
  }

  // From the turn that they open it, that stays known.
  claim if turn >= @reaches_car() and turn >= @appears { result.opened_car() == @car }

  // The rest counts from the shopper's entrance, and not by `reaches_car` or `loading_turns`. They
  // take a step a turn, and nobody sees a step before it's taken.
  spec steps = turn - @appears
  claim (result == :indoors) == (steps < 0)
  claim (result is :walking(_)) == (0 <= steps < @route.size - 1)
  claim if result is :walking(trail) { trail == @route[..=steps] }

  // They load for two turns, and then drive off or go back, as they were dealt.
  claim (result is :loading(_, _)) == (@route.size - 1 <= steps <= @route.size)
  claim (result is :starting_engine(_)) == (steps == @route.size + 1 and @is_leaving)
  claim (result is :going_back(_)) == (steps == @route.size + 1 and not @is_leaving)

  if turn < @appears { return :indoors }
  if turn < @reaches_car() { return :walking(copy @route[..=turn - @appears]) }

  turns_at_car = turn - @reaches_car()
  if turns_at_car < loading_turns { return :loading(@car, loading_turns - turns_at_car) }
  if turns_at_car > loading_turns { return :gone(@car) }
  if @is_leaving { :starting_engine(@car) } else { :going_back(@car) }
}

// Until they reach their cars, shoppers who have taken the same steps look exactly alike.
pub proof fn the_car_is_hidden(a: Shopper, b: Shopper, turn: Int) {
  require a.appears == b.appears, turn < a.reaches_car(), turn < b.reaches_car()
  require every step in 0..=turn - a.appears { a.route[step] == b.route[step] }

  claim a.stage(turn) == b.stage(turn)
}

// Nothing shows whether a shopper will drive off until they've finished loading.
pub proof fn the_errand_is_hidden(shopper: Shopper, turn: Int) {
  require turn < shopper.reaches_car() + loading_turns

  claim shopper.stage(turn) == Shopper { ..shopper, is_leaving: not shopper.is_leaving }.stage(turn)
}

// Whether two shoppers have done the same in plain sight, once this many turns have been played.
// Their cars may differ until they reach them, and their errands until they've loaded.
pub spec fn have_done_the_same(a: Shopper, b: Shopper, turn: Int) -> Bool {
  steps = turn - a.appears
  a.name == b.name
    and a.appears == b.appears
    and if steps < a.route.size - 1 {
      steps < b.route.size - 1 and every step in 0..=steps { a.route[step] == b.route[step] }
    } else {
      a.route == b.route
        and a.car == b.car
        and (steps <= a.route.size or a.is_leaving == b.is_leaving)
    }
}

// Such shoppers have looked alike all along.
pub proof fn the_future_is_hidden(a: Shopper, b: Shopper, turn: Int, earlier: Int) {
  require have_done_the_same(a, b, turn), earlier <= turn

  claim a.name == b.name and a.stage(earlier) == b.stage(earlier)
}

// Shoppers make roughly a straight line for their car, with the odd step astray.
fn step_weight(from: Cell, heading: Heading, car: Cell) -> Int {
  if from.neighbor(heading) is none { return 0 }
  distance_that_way = (car.x - from.x) * heading.dx + (car.y - from.y) * heading.dy
  if distance_that_way > 0 { 10 + 4 * distance_that_way } else { 2 }
}

// The chance that a shopper who is at `from`, on the way to `car`, steps in that direction.
pub fn step_chance(from: Cell, heading: Heading, car: Cell) -> F64 {
  total = Heading.all.sum(other => step_weight(from, other, car))
  F64(step_weight(from, heading, car)) / F64(total)
}

fn wander(edit rng: random.Rng, car: Cell) -> List<Cell> {
  claim if car != grid.door { is_walk_to(result, car) }

  var route: List<Cell> = [grid.door], at = grid.door
  while at != car {
    invariant route.size >= 1 and route[0] == grid.door and route[route.size - 1] == at
    invariant every i in 1..route.size {
      route[i - 1] != car and route[i - 1].steps_to(route[i]) == 1
    }

    chances = Heading.all.map(heading => step_chance(at, heading, car))
    choice = rng.weighted(chances) else panic("there's always somewhere to step")
    at = at.neighbor(Heading.all[choice]) else panic("a step off the lot has no chance")
    route.push(at)
  }

  route
}

// Deals one round's shoppers, each with a different car.
pub fn deal(edit rng: random.Rng) -> List<Shopper> {
  // Four come out: at the start, and after turns 2, 6 and 10. Two of them drive off.
  claim result.map(shopper => shopper.appears) == [0, 2, 6, 10]
  claim result.count(shopper => shopper.is_leaving) == 2
  claim every i in 0..result.size {
    every j in 0..i { result[i].car != result[j].car }
  }

  cars = rng.sample(grid.spaces, per_round)
  prove every i in 0..cars.size {
    every j in 0..i { cars[i] != cars[j] }
  }

  var is_leaving = List.filled_by(per_round, i => i < leavers)
  rng.shuffle(edit is_leaving)

  var shoppers = List<Shopper>()
  for i, car in cars {
    invariant shoppers.map(shopper => shopper.car) == cars[..i]

    route = wander(edit rng, grid.cell_of(car))
    shoppers.push(Shopper {
      name: names[i],
      appears: entrance_turns[i],
      route,
      car,
      is_leaving: is_leaving[i],
    })
  }

  shoppers
}
