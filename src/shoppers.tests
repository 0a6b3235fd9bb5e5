fn dealt(seed: Int) -> List<Shopper> {
  var rng = random.new(seed)
  deal(edit rng)
}

test "shoppers have different cars, and two of them drive off" (seed: Int) {
  shoppers = dealt(seed)
  expect Set.of(shoppers.map(shopper => shopper.car)).size == 4
  expect shoppers.count(shopper => shopper.is_leaving) == 2
}

test "a shopper walks from the door a step at a time, and stops on reaching their car" (seed: Int) {
  for shopper in dealt(seed) {
    route = shopper.route
    expect route[0] == grid.door
    expect route.find(grid.cell_of(shopper.car)) == route.size - 1
    for i in 1..route.size { expect route[i - 1].steps_to(route[i]) == 1 }
  }
}

test "a shopper walks, loads the car, and then drives off or goes back" {
  is_leaving = each(true, false)
  d2 = 31
  route: List<Cell> = [grid.door, Cell { x: 1, y: 5 }, grid.cell_of(d2)]
  shopper = Shopper { name: "Amy", appears: 1, route, car: d2, is_leaving }

  expected: List<Stage> = [
    :indoors,
    :walking(route[..1]),
    :walking(route[..2]),
    :loading(d2, 2),
    :loading(d2, 1),
    if is_leaving { :starting_engine(d2) } else { :going_back(d2) },
    :gone(d2),
  ]

  expect List.filled_by(7, turn => shopper.stage(turn)) == expected
}

test "most steps lead toward the car, but not all" {
  var steps = 0, strays = 0
  for seed in 0..50 {
    for shopper in dealt(seed) {
      steps += shopper.route.size - 1
      strays += (shopper.route.size - 1 - grid.steps_from_door(shopper.car)) / 2
    }
  }

  expect steps / 20 < strays < steps / 5
}

test "Amy comes out at the start, Joy after turn 2, Kit after turn 6 and Pam after turn 10" (
  seed: Int,
) {
  entrances = dealt(seed).map(shopper => {
    turn = List.filled_by(20, at => shopper.stage(at)).find(:walking([grid.door]))
    "{shopper.name} {turn else panic("a shopper never came out")}"
  })

  expect entrances == ["Amy 0", "Joy 2", "Kit 6", "Pam 10"]
}

// Whether a count is within four standard deviations of what fair draws would give.
fn is_plausible(count: Int, draws: Int, chance: F64) -> Bool {
  mean = F64(draws) * chance
  (F64(count) - mean).abs() <= 4.0 * (mean * (1.0 - chance)).sqrt()
}

fn many_deals() -> List<List<Shopper>> {
  var rng = random.new(1)
  List.filled_by(2400, _ => deal(edit rng))
}

// A deal that favored some cars or errands would give them away to anyone who had played before.
test "each shopper is as likely to own any car, and any two are as likely to drive off" {
  deals = many_deals()
  for i in 0..4 {
    for space in grid.spaces {
      expect is_plausible(deals.count(it => it[i].car == space), deals.size, 1.0 / 80.0)
    }

    for j in 0..i {
      both_leave = deals.count(it => it[i].is_leaving and it[j].is_leaving)
      expect is_plausible(both_leave, deals.size, 1.0 / 6.0)
    }
  }
}

test "neither where a car is parked nor how its owner walks says whether it will leave" {
  everyone = many_deals().flat_map(it => it)
  groups = [
    everyone.filter(it => it.car < 40),
    everyone.filter(it => grid.steps_from_door(it.car) < 9),
    everyone.filter(it => it.route.size - 1 == grid.steps_from_door(it.car)),  // No step astray.
  ]

  for group in groups {
    expect is_plausible(group.count(it => it.is_leaving), group.size, 0.5)
  }
}

// The guesses and the spectator who checks them both rely on `step_chance`.
test "shoppers step each way as often as the guesses suppose" {
  var seen = [0.0; 4], supposed = [0.0; 4]
  for shopper in many_deals().flat_map(it => it) {
    for step in 1..shopper.route.size {
      from = shopper.route[step - 1]
      for way in Heading.all {
        supposed[Int(way)] += step_chance(from, way, grid.cell_of(shopper.car))
        if from.neighbor(way) == shopper.route[step] { seen[Int(way)] += 1.0 }
      }
    }
  }

  for way in 0..4 {
    expect (seen[way] - supposed[way]).abs() <= 4.0 * supposed[way].sqrt()
  }
}

test "the chances of a step add up to 1, and only a step off the lot has none" (
  from: Cell,
  car: Cell,
) {
  expect (Heading.all.sum(way => step_chance(from, way, car)) - 1.0).abs() < 1e-12
  for way in Heading.all {
    expect (step_chance(from, way, car) > 0.0) == (from.neighbor(way) is not none)
  }
}
