import random
import ./grid { Space }
import ./traffic { Lot }

// The trail of a shopper who takes these steps from the door, such as "nne".
fn trail_of(steps: Str) -> List<Cell> {
  var trail: List<Cell> = [grid.door]
  for at in 0..steps.size {
    heading = Heading.all.first_where(way => way.letter == steps[at..=at]) else panic("bad letter")
    trail.push(trail[at].neighbor(heading) else panic("off the lot"))
  }

  trail
}

fn nothing_opened(lot: Lot) -> View { View { turn: 1, lot, shoppers: [] } }

fn chance_of_north_half(steps: Str) -> F64 {
  chances(nothing_opened(Lot.full()), trail_of(steps))[..30].sum()
}

test "before the first step, every parked car is as likely, and one that's leaving isn't" {
  var lot = Lot.full()
  lot.start_engine(7)
  guess = chances(nothing_opened(lot), trail_of(""))
  expect guess[7] == 0.0 and guess.count(chance => chance == 1.0 / 79.0) == 79
}

test "each step north makes the northern rows likelier, and a step back less so" {
  expect chance_of_north_half("") < chance_of_north_half("n") < chance_of_north_half("nn")
  expect chance_of_north_half("nns") < chance_of_north_half("nn")
}

test "a car that the shopper has walked past is ruled out" {
  guess = chances(nothing_opened(Lot.full()), trail_of("ee"))
  expect guess[30] == 0.0 and guess[31] == 0.0 and guess[32] > 0.0
}

test "guesses come true about as often as they say, and far more often than blind ones" {
  var rng = random.new(1), expected_hits = 0.0, hits = 0, tries = 0
  for _ in 0..60 {
    for shopper in shoppers.deal(edit rng) {
      stages = List.filled_by(100, turn => shopper.stage(turn))
      for stage in stages {
        :walking(trail) = stage else continue
        guess = chances(nothing_opened(Lot.full()), trail)
        favorite: Space = grid.spaces.max_by(space => guess[space]) else panic("no spaces")
        expected_hits += guess[favorite]
        if stages.has(:loading(favorite, 1)) { hits += 1 }
        tries += 1
      }
    }
  }

  expect 0.75 * expected_hits < F64(hits) < 1.25 * expected_hits
  expect hits > 5 * tries / grid.space_count
}
