// A slow model of the guesses, for tests. A spectator watches a round, and learns which cars have
// been opened from the news alone, so it doesn't depend on a View remembering them.
import random
import ./grid { Cell, Heading, Space }
import ./round { Round, View }
import ./shoppers { Shopper }
import ./traffic { Move }

// A shopper who is walking, the right odds on each space, and the car that's really theirs.
pub data Walker { name: Text, trail: List<Cell>, odds: List<F64>, car: Space }

// How likely a shopper would be to take these steps to this car, and still be walking.
fn likelihood(trail: [Cell], car: Cell) -> F64 {
  if trail.has(car) { return 0.0 }
  var product = 1.0
  for step in 1..trail.size {
    for heading in Heading.all {
      if trail[step - 1].neighbor(heading) == trail[step] {
        product *= shoppers.step_chance(trail[step - 1], heading, car)
      }
    }
  }

  product
}

fn right_odds(trail: [Cell], opened: [Space]) -> List<F64> {
  weights =
    grid.spaces.map(car => if opened.has(car) { 0.0 } else { likelihood(trail, grid.cell_of(car)) })
  total = weights.sum()
  weights.map(weight => weight / total)
}

// Looks ahead to the car that the shopper will open.
fn car_of(shopper: Shopper) -> Space {
  var turn = 0
  loop {
    if shopper.stage(turn) is :loading(car, _) { return car }
    turn += 1
  }
}

// Plays a round, going through the moves again and again, and calls `check` at the start of each
// turn.
pub fn watch(seed: Int, moves: [Move], check: fn(View, [Walker])) {
  var rng = random.new(seed), same_rng = random.new(seed)
  var game = Round.deal(edit rng, 0), opened = List<Space>(), played = 0, checked_turn = 0
  cars = shoppers.deal(edit same_rng).map(shopper => car_of(shopper))
  while game.next_driver() is not none {
    view = game.view()
    if view.turn > checked_turn {
      var walkers = List<Walker>()
      for i, shopper in view.shoppers {
        :walking(trail) = shopper.stage else continue
        odds = right_odds(trail, opened)
        walkers.push(Walker { name: shopper.name, trail, odds, car: cars[i] })
      }

      check(view, walkers)
      checked_turn = view.turn
    }

    move = if moves.is_empty() { Move { speed: 0 } } else { moves[played % moves.size] }
    for event in game.play(:drive(move)) {
      if event is :opened_trunk(_, car) { opened.push(car) }
    }

    played += 1
  }
}

// Allows for rounding alone, so only 0 is close to 0.
pub fn is_close(chance: F64, right: F64) -> Bool { (chance - right).abs() <= 1e-9 * right }
