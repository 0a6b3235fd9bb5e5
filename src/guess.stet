// Guesses which car a shopper is walking to, from their footsteps and the cars that others have
// opened.
import ./grid { Cell, Heading }
import ./round { View }
import ./shoppers

// The chance of each space, by its number. It starts even among the parked cars that nobody has
// opened, since each shopper has a different car, and Bayes' rule updates it with each footstep.
pub fn chances(view: View, trail: [Cell]) -> List<F64> {
  claim result.size == grid.space_count

  // A car that a shopper has opened has no chance, whatever the footsteps.
  claim every shopper in view.shoppers {
    if shopper.stage.opened_car() is some(car) { result[car] == 0.0 }
  }

  var guess = grid.spaces.map(space => {
    if view.lot.stalls[space] == :occupied and not view.was_opened(space) { 1.0 } else { 0.0 }
  })

  normalize(edit guess)
  for step in 1..trail.size { observe_step(edit guess, trail[step - 1], trail[step]) }
  guess
}

// Whether every car that was ruled out still is.
spec fn keeps_zeros(before: [F64], after: [F64]) -> Bool {
  after.size == before.size and every i in 0..before.size {
    if before[i] == 0.0 { after[i] == 0.0 }
  }
}

fn observe_step(edit guess: List<F64>, from: Cell, to: Cell) {
  claim keeps_zeros(old guess, guess)

  heading =
    Heading.all.first_where(way => from.neighbor(way) == to) else panic("a trail has no gaps")
  for space in grid.spaces {
    car = grid.cell_of(space)

    // A shopper who had reached their own car would be opening it, and not walking.
    guess[space] *= if car == to { 0.0 } else { shoppers.step_chance(from, heading, car) }
  }

  normalize(edit guess)
}

fn normalize(edit weights: List<F64>) {
  claim keeps_zeros(old weights, weights)

  // This refuses NaN too, since dividing by it would spoil the zeros.
  total = weights.sum()
  if not (total > 0.0) { panic("the shopper's own car is always still possible") }
  for edit weight in weights { weight /= total }
}
