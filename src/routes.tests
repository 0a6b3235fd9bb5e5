import ./grid { Cell }

const corner = Cell { x: 0, y: 1 }

fn stopped_at(at: Road) -> Car { Car { driver: :rex, at, heading: :south, speed: 0 } }

test "a cell just behind the car is nearly a lap away" {
  routes = Routes.from(Cell { x: 3, y: 1 }, [])
  expect [4, 3, 2].map(x => routes.to(Cell { x, y: 1 })) == [1, 18, 17]
}

test "a blocker adds a wait where there's no other way" {
  routes = Routes.from(corner, [stopped_at(Cell { x: 2, y: 1 })])
  expect routes.to(Cell { x: 3, y: 1 }) == 3 + 9
}

test "a blocker sends a driver the long way around if that's quicker than waiting" {
  goal = Cell { x: 11, y: 10 }
  expect Routes.from(corner, []).to(goal) == 22
  expect Routes.from(corner, [stopped_at(Cell { x: 6, y: 2 })]).to(goal) == 22

  // By the middle road this is 10 cells and two waits, and by the east road 22.
  blockers = [stopped_at(Cell { x: 6, y: 2 }), stopped_at(Cell { x: 6, y: 3 })]
  expect Routes.from(corner, []).to(Cell { x: 5, y: 4 }) == 10
  expect Routes.from(corner, blockers).to(Cell { x: 5, y: 4 }) == 22
}

test "a route may end at a stop, but has to go around one to get beyond it" {
  stop = Cell { x: 6, y: 2 }
  routes = Routes.from(corner, [], [stop])
  expect routes.to(stop) == 7
  expect routes.to(Cell { x: 5, y: 4 }) == 22
  expect routes.to(Cell { x: 6, y: 3 }) is none
}
