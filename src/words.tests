import ./round { Parking }
import ./spectator
import ./traffic { Lot }

test "the news agrees with its subject" {
  expect news(:held_up(:you, :rex)) == "You are stuck behind Rex."
  expect news(:held_up(:zoe, :you)) == "Zoe is stuck behind you."
  expect news(:parked(Parking { driver: :rex, space: 30, turn: 10 }))
    == "Rex parks in D1, 1 step from the door, on turn 10: 166 points!"
}

test "the most points wins, and equal points tie" {
  expect standings([5, 0, 9]) == "Scores: Zoe 9, You 5, Rex 0"
  expect verdict([5, 0, 9]) == "Zoe wins!"
  expect verdict([9, 0, 5]) == "You win!"
  expect verdict([9, 9, 5]) == "It's a tie: You and Rex."
}

test "a car at a bend is said to be going the way that the road turns" {
  expect pace(Car { driver: :you, at: Cell { x: 12, y: 1 }, heading: :east }) == "south at 1"
}

test "a hint ranks the cars that the footsteps point to" {
  trail: List<Cell> = [grid.door, Cell { x: 0, y: 4 }, Cell { x: 0, y: 3 }, Cell { x: 0, y: 2 }]
  view = View { turn: 4, lot: Lot.full(), shoppers: [] }
  expect likeliest_cars(view, trail).starts_with("A1 ")
}

test "on every turn, a hint names each walker's five likeliest cars, at the right odds" (
  seed: Int,
  moves: List<Move>,
) {
  spectator.watch(seed, moves, (view, walkers) => {
    lines = hint(view, Move { speed: 0 }).lines().map(line => "{line}")
    expect lines.size == walkers.size + 1
    for i, walker in walkers {
      listed = lines[i].strip_prefix("{walker.name}'s car: ") else panic("a line is out of order")
      if walker.trail.size == 1 {
        expect listed == "it could be any"
        continue
      }

      // Cars with the same odds may come in any order.
      best_odds = walker.odds.sorted_by(chance => -chance)
      entries = listed.split_text(", ").list()
      expect entries.size == 5
      for rank, entry in entries {
        name = entry.cut(' ').0
        car = grid.spaces.first_where(space => space_name(space) == name) else panic("no such car")
        expect spectator.is_close(walker.odds[car], best_odds[rank])
        expect entry == "{name} {percent(walker.odds[car])}"
      }
    }
  })
}
