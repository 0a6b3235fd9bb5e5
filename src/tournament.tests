// Plays the computer's way of driving against simpler ones, over many rounds without cones.
import random
import ./computer { choose }
import ./grid { Heading }
import ./round { Round, View }
import ./shoppers { Sighting }
import ./traffic { Move }

// Ways to drive the player's car.
type Style = like_the_computer | ignoring_footsteps | at_random | circling_by_the_door

fn Style.move(self, view: View, edit dice: random.Rng) -> Move {
  match self {
    :like_the_computer => choose(view, :you)
    :ignoring_footsteps => {
      hidden = view.shoppers.map(it => if it.stage is :walking(_) {
        Sighting { ..it, stage: :indoors }
      } else {
        it
      })

      choose(View { ..view, shoppers: hidden }, :you)
    }
    :at_random => Move { speed: dice.below(4), turn: dice.choice(Heading.all) }
    :circling_by_the_door => Move { speed: 3, turn: :west }
  }
}

// The player's points against Rex and Zoe, over the same deals for each style.
fn points_for(style: Style, rounds: Size) -> Int {
  var rng = random.new(1), dice = random.new(2), points = 0
  for number in 0..rounds {
    var game = Round.deal(edit rng, number)
    while game.next_driver() is some(driver) {
      view = game.view()
      move = if driver == :you { style.move(view, edit dice) } else { choose(view, driver) }
      _ = game.play(:drive(move))
    }

    points += game.parkings.sum(parking => if parking.driver == :you {
      parking.points()
    } else {
      0
    })
  }

  points
}

test "the computer's way of driving beats mindless ways by far, and reading footsteps pays" {
  set_time_limit(120s)
  computer_points = points_for(:like_the_computer, 210)
  expect 5 * computer_points > 6 * points_for(:ignoring_footsteps, 210)
  expect computer_points > 2 * points_for(:at_random, 210)
  expect computer_points > 2 * points_for(:circling_by_the_door, 210)
}
