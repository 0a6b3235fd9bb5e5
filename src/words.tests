import ./round { Parking }

test "the news agrees with its subject" {
  expect news(:held_up(:you, :rex)) == "You are stuck behind Rex."
  expect news(:held_up(:zoe, :you)) == "Zoe is stuck behind you."
  expect news(:parked(Parking { driver: :rex, space: 30, turn: 10 }))
    == "Rex parks in D1, 1 step from the door, on turn 10: 166 points!"
}

test "the most points wins, and equal points tie" {
  expect standings([5, 0, 9]) == "Scores: Zoe 9, You 5, Rex 0"
  expect verdict([5, 0, 9]) == "Zoe wins!"
  expect verdict([9, 0, 5]) == "You win!"
  expect verdict([9, 9, 5]) == "It's a tie: You and Rex."
}

test "a car at a bend is said to be going the way that the road turns" {
  expect pace(Car { driver: :you, at: Cell { x: 12, y: 1 }, heading: :east }) == "south at 1"
}

test "a hint ranks the cars that the footsteps point to" {
  trail: List<Cell> = [grid.door, Cell { x: 0, y: 4 }, Cell { x: 0, y: 3 }, Cell { x: 0, y: 2 }]
  expect likeliest_cars(Lot.full(), trail).starts_with("A1 ")
}
