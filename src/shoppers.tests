fn dealt(seed: Int) -> List<Shopper> {
  var rng = random.new(seed)
  deal(edit rng)
}

test "shoppers have different cars, and two of them drive off" (seed: Int) {
  shoppers = dealt(seed)
  expect Set.of(shoppers.map(shopper => shopper.car)).size == 4
  expect shoppers.count(shopper => shopper.is_leaving) == 2
}

test "a shopper walks from the door a step at a time, and stops on reaching their car" (seed: Int) {
  for shopper in dealt(seed) {
    route = shopper.route
    expect route[0] == grid.door
    expect route.find(grid.cell_of(shopper.car)) == route.size - 1
    for i in 1..route.size { expect route[i - 1].steps_to(route[i]) == 1 }
  }
}

test "a shopper walks, loads the car, and then drives off or goes back" {
  is_leaving = each(true, false)
  d2 = 31
  route: List<Cell> = [grid.door, Cell { x: 1, y: 5 }, grid.cell_of(d2)]
  shopper = Shopper { name: "Amy", appears: 1, route, car: d2, is_leaving }

  expected: List<Stage> = [
    :indoors,
    :walking(route[..1]),
    :walking(route[..2]),
    :loading(d2, 2),
    :loading(d2, 1),
    if is_leaving { :starting_engine(d2) } else { :going_back(d2) },
    :gone(d2),
  ]

  expect List.filled_by(7, turn => shopper.stage(turn)) == expected
}

test "most steps lead toward the car, but not all" {
  var steps = 0, strays = 0
  for seed in 0..50 {
    for shopper in dealt(seed) {
      steps += shopper.route.size - 1
      strays += (shopper.route.size - 1 - grid.steps_from_door(shopper.car)) / 2
    }
  }

  expect steps / 20 < strays < steps / 5
}
