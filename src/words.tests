import ./round { Parking }
import ./scenes { vacate }
import ./shoppers { Sighting }
import ./spectator
import ./traffic { Cone, Move }

test "the news agrees with its subject" {
  expect news(:held_up(:you, :rex)) == "You are stuck behind Rex."
  expect news(:held_up(:zoe, :you)) == "Zoe is stuck behind you."
  expect news(:parked(Parking { driver: :rex, space: 30, turn: 10 }))
    == "Rex parks in D1, 1 step from the door, on turn 10: 166 points!"
  expect news(:closed(Cone { driver: :you, aisle: :cd_east, last_turn: 5 }))
    == "You pay 10 points to close C/D 6-10 until the end of turn 5."
  expect news(:closed(Cone { driver: :rex, aisle: :ef_west, last_turn: 40 }))
    == "Rex pays 10 points to close E/F 1-5 until the end of turn 40."
}

test news {
  :honked(:rex)              => "HONK! Rex has stood still too long."
  :held_up(:rex, none)       => "Rex is stuck behind a shopper's car."
  :came_out("Pam")           => "Pam comes out of the store."
  :opened_trunk("Amy", 25)   => "Amy opens the trunk at C6."
  :started_engine("Joy", 79) => "Joy gets in. Reversing lights at H10!"
  :went_back("Kit", 12)      => "Kit only left a bag at B3, and goes back inside."
  :backed_out(41)            => "A car backs out, and E2 is free!"
  :boxed_in(58)              => "The car in F9 can't back out, with another alongside."
  :reopened(:ab_east)        => "A/B 6-10 is open again."
}

expect refusal(:already_closed(:cd_east)) == "C/D 6-10 is already closed."

// Rex has won A2, Zoe has stopped, and the player is two cells short of A5, which is free.
fn late_in_a_round() -> View {
  var lot = Lot.full()
  for space in [1, 4] { vacate(edit lot, space) }
  lot.admit(Car { driver: :rex, at: Cell { x: 1, y: 1 }, heading: :east })
  lot.admit(Car { driver: :zoe, at: Cell { x: 0, y: 9 }, heading: :north, speed: 0 })
  lot.admit(Car { driver: :you, at: Cell { x: 3, y: 1 }, heading: :east, speed: 2 })
  expect lot.drive(0, Move { speed: 1 }).ending == :parked(1)
  View { turn: 20, lot, shoppers: [] }
}

test "the lines below the map say what each driver is doing, and which move would park" {
  view = late_in_a_round()
  expect drivers(view) == "You: east at 2    Rex: parked    Zoe: stopped"
  expect prompt(view.lot.options(view.lot.cars[1])) == "Your move? 0, 1, 2 (parks in A5)"
  expect still_circling(view)
    == ["You are left circling, with no points.", "Zoe is left circling, with no points."]
}

test "the cone lines name the circling drivers who have theirs, and the closed aisles, oldest first" {
  var view = View { ..late_in_a_round(), has_cones: true }
  expect cones(view) == ["Cones in hand: You, Zoe"]

  view.cones_used_by = [:zoe, :you]
  view.lot.set_cone(Cone { driver: :zoe, aisle: :ef_west, last_turn: 21 })
  view.lot.set_cone(Cone { driver: :you, aisle: :cd_east, last_turn: 24 })
  expect cones(view) == ["Cones in hand: none", "Closed: E/F 1-5 to turn 21, C/D 6-10 to turn 24"]
}

fn line_on_leavers(have_left: Size, undecided: Size) -> Text {
  var lot = Lot.full()
  for space in grid.spaces[..have_left] { vacate(edit lot, space) }
  kit = Sighting { name: "Kit", stage: :indoors }
  cars_to_leave(View { turn: 9, lot, shoppers: List.filled(undecided, kit) })
}

test line_on_leavers {
  0, 4 => "2 of the 4 shoppers still to finish mean to drive off."
  0, 2 => "2 of the 2 shoppers still to finish mean to drive off."
  1, 3 => "1 of the 3 shoppers still to finish means to drive off."
  1, 1 => "The one shopper still to finish means to drive off."
  2, 1 => "No more cars will leave."
  2, 0 => "No more cars will leave."
}

test "what the screen says of the cars that will leave comes true" (seed: Int, moves: List<Move>) {
  var views = List<View>()
  spectator.watch(seed, moves, (view, _) => views.push(view))
  for i, view in views {
    lit = grid.spaces.filter(space => view.lot.stalls[space] == :reversing)
    still_parked = grid.spaces.filter(space => view.lot.stalls[space] is :occupied | :reversing)
    leaving = still_parked.filter(space => {
      lit.has(space) or views[i..].any(later => later.lot.stalls[space] != :occupied)
    })

    match cars_to_leave(view) {
      "No more cars will leave." => expect leaving.is_empty()
      "No other cars will leave." => expect leaving == lit and not lit.is_empty()
      else => expect view.lot.stalls.count(stall => stall != :occupied) < 2
    }
  }
}

test "a hint's advice can be typed as it stands" {
  expect hint(late_in_a_round(), :drive(Move { speed: 3, turn: :south }))
    == "The computer would play 3s."
  expect hint(late_in_a_round(), :close(:cd_east)) == "The computer would play cone C6."
  expect grid.Aisle.all.map(aisle => action_name(:close(aisle)))
    == ["cone A6", "cone C1", "cone C6", "cone E1", "cone E6"]
}

test "the instructions give the rules' numbers" {
  text = instructions(has_cones: true).words().list().join(" ")
  expect text.contains("Each round, 4 shoppers walk out to their cars. Only 2 drive off")
  expect text.contains("After 2 turns at rest") and text.contains("Type 0 to 3 your speed")
  expect text.contains("200 points, less 3 for each turn and 4 for each step from the door")
  expect text.contains("cone D8")
    and text.contains("costs 10 points but no turn, and lasts 5 turns")
}

test "the instructions tell of wait directly above hint, with or without cones" {
  expect instructions(has_cones: each(true, false)).contains(
    "\n      wait      play 0 until something happens. A honk still rolls you onward\n      hint      the"
  )
}

test "the most points wins, and equal points tie" {
  expect standings([5, 0, 9]) == "Scores: Zoe 9, You 5, Rex 0"
  expect verdict([5, 0, 9]) == "Zoe wins!"
  expect verdict([9, 0, 5]) == "You win!"
  expect verdict([9, 9, 5]) == "It's a tie: You and Rex."
  expect verdict([5, 9, 9]) == "It's a tie: Rex and Zoe."
  expect verdict([9, 9, 9]) == "It's a tie: You, Rex and Zoe."
}

test "a car at a bend is said to be going the way that the road turns" {
  car = Car { driver: :you, at: Cell { x: 12, y: 1 }, heading: :east }
  expect pace(Lot.full(), car) == "south at 1"
}

test "a car that faces a closed aisle is said to be going the other way" {
  var lot = Lot.full()
  car = Car { driver: :you, at: Cell { x: 6, y: 4 }, heading: :west }
  expect pace(lot, car) == "west at 1"

  lot.set_cone(Cone { driver: :zoe, aisle: :cd_west, last_turn: 5 })
  expect pace(lot, car) == "south at 1"
}

test "a hint ranks the cars that the footsteps point to" {
  trail: List<Cell> = [grid.door, Cell { x: 0, y: 4 }, Cell { x: 0, y: 3 }, Cell { x: 0, y: 2 }]
  view = View { turn: 4, lot: Lot.full(), shoppers: [] }
  expect likeliest_cars(view, trail).starts_with("A1 ")
}

test "on every turn, a hint names each walker's five likeliest cars, at the right odds" (
  seed: Int,
  moves: List<Move>,
) {
  spectator.watch(seed, moves, (view, walkers) => {
    lines = hint(view, :drive(Move { speed: 0 })).lines().map(line => "{line}")
    expect lines.size == walkers.size + 1
    for i, walker in walkers {
      listed = lines[i].strip_prefix("{walker.name}'s car: ") else panic("a line is out of order")
      if walker.trail.size == 1 {
        // Before a step, only an opened car has no chance.
        expect listed
          == if walker.odds.has(0.0) {
            "it could be any that hasn't been opened"
          } else {
            "it could be any"
          }

        continue
      }

      // Cars with the same odds may come in any order.
      best_odds = walker.odds.sorted_by(chance => -chance)
      entries = listed.split_text(", ").list()
      expect entries.size == 5
      for rank, entry in entries {
        name = entry.cut(' ').0
        car = grid.spaces.first_where(space => space_name(space) == name) else panic("no such car")
        expect spectator.is_close(walker.odds[car], best_odds[rank])
        expect entry == "{name} {percent(walker.odds[car])}"
      }
    }
  })
}
