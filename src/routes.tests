import ./grid { Cell }

const corner = Car { driver: :you, at: Cell { x: 0, y: 1 }, heading: :north }

fn stopped_at(at: Road) -> Car { Car { driver: :rex, at, heading: :south, speed: 0 } }

fn Routes.length_to(self, cell: Road) -> Int? { @to(cell)?.length() }

test "a cell just behind the car is nearly a lap away" {
  routes = Routes.from(stopped_at(Cell { x: 3, y: 1 }), [])
  expect [4, 3, 2].map(x => routes.length_to(Cell { x, y: 1 })) == [1, 18, 17]
}

test "a blocker adds a wait where there's no other way" {
  routes = Routes.from(corner, [stopped_at(Cell { x: 2, y: 1 })])
  expect routes.length_to(Cell { x: 3, y: 1 }) == 3 + 9
}

test "a blocker sends a driver the long way around if that's quicker than waiting" {
  goal = Cell { x: 11, y: 10 }
  expect Routes.from(corner, []).length_to(goal) == 22
  expect Routes.from(corner, [stopped_at(Cell { x: 6, y: 2 })]).length_to(goal) == 22

  // By the middle road this is 10 cells and two waits, and by the east road 22.
  blockers = [stopped_at(Cell { x: 6, y: 2 }), stopped_at(Cell { x: 6, y: 3 })]
  expect Routes.from(corner, []).length_to(Cell { x: 5, y: 4 }) == 10
  expect Routes.from(corner, blockers).length_to(Cell { x: 5, y: 4 }) == 22
}

test "a route may finish at a dead end, but has to go around one to get beyond it" {
  dead_end = Cell { x: 6, y: 2 }
  routes = Routes.from(corner, [], [dead_end])
  expect routes.length_to(dead_end) == 7
  expect routes.length_to(Cell { x: 5, y: 4 }) == 22
  expect routes.length_to(Cell { x: 6, y: 3 }) is none
}

fn ab_east_closed_for(turns: Size) -> Closure { Closure { aisle: :ab_east, turns, opens_on: 10 } }

// The route to the first cell of A/B 6-10, from this far along the first aisle.
fn into_closed_aisle(x: grid.X, turns: Size, blockers: [Car] = []) -> Route? {
  car = Car { driver: :you, at: Cell { x, y: 1 }, heading: :east, speed: 3 }
  Routes.from(car, blockers, [], [ab_east_closed_for(turns)]).to(Cell { x: 7, y: 1 })
}

test "a cone costs nothing if it's gone before the car gets there" {
  expect into_closed_aisle(0, turns: each(0..=2)) == Route { cells: 7 }
}

test "a car waits a cone out with a run-up if there's room, and loses more at the fork" {
  expect into_closed_aisle(0, turns: 4) == Route { cells: 7, at_cones: 6 }
  expect into_closed_aisle(6, turns: 2) == Route { cells: 1, at_cones: 6 + 3 }
}

test "a car that can't wait that long goes around" {
  expect into_closed_aisle(6, turns: 3) == Route { cells: 18 + 1 }

  honked = Car { ..stopped_at(Cell { x: 5, y: 1 }), turns_stopped: 2 }
  expect Routes.from(honked, [], [], [ab_east_closed_for(4)]).length_to(Cell { x: 7, y: 1 })
    == 18 + 2
}

test "a car that's ahead in the queue at a cone is still in the way afterward" {
  expect into_closed_aisle(0, 4, [stopped_at(Cell { x: 4, y: 1 })])
    == Route { cells: 7, at_cones: 6, in_traffic: 9 }
}

test "a standing start costs a cell less if the aisle opens on the round's last turn" {
  (opens_on, at_cones) = each((39, 6 + 3), (40, 6 + 2))
  car = Car { driver: :you, at: Cell { x: 6, y: 1 }, heading: :east, speed: 3 }
  routes = Routes.from(car, [], [], [Closure { aisle: :ab_east, turns: 2, opens_on }])
  expect routes.to(Cell { x: 7, y: 1 }) == Route { cells: 1, at_cones }
}
