// Plays the game on standard input and output, a line at a time.
import cli
import io
import random
import ./command
import ./computer
import ./round { Action, Event, Parking, Round, View }
import ./score
import ./screen
import ./traffic { Car, Cone, Driver, Move }
import ./words { Totals }

type Rounds = Int where it >= 1, "must be at least 1"

// Following the Shopper: beat two computer drivers to a parking space.
data Options {
  seed: Int?,          // deal the same shoppers as another game with this seed
  rounds: Rounds = 3,  // how many rounds to play
  no_cones: Bool,      // play without cones
}

Options is cli.Cli { seed as "--seed N", rounds as "--rounds N" }

// The player typed quit, or the input ended.
type Quit {}

// What the player answers when they're asked for a move.
type Choice = play(Action) | wait

// A wait is an ordinary stop on each turn, so the car is honked onward like any other.
fn Choice.action(self) -> Action {
  match self {
    :play(action) => action
    :wait => :drive(Move { speed: 0 })
  }
}

// The news that has been put into words so far, in order.
spec fn told() -> [Text?] { words.news.calls.map(call => call.result) }

spec fn in_words(events: [Event]) -> [Text?] { events.map(event => some(words.news(event))) }

fn show(heading: Str, view: View, options: [traffic.Option], news: [Event]) {
  claim before words.news(event) { news.has(event) }
  claim told() == in_words(news)

  Console.print("\n== {heading} ==")
  for line in screen.map(view, options) { Console.print(line) }
  for event in news { Console.print("* {words.news(event)}") }
}

fn ask_move(edit input: io.Reader, view: View, car: Car) -> Choice {
  claim if succeeds and result is :play(:close(aisle)) { view.may_close(:you, aisle) }

  loop {
    Console.print(words.prompt(view.lot.options(car)))
    line = input.read_line() else fail Quit {}
    match command.parse(line) {
      some(:drive(move)) => return :play(:drive(move))
      some(:keep_going) => return :play(:drive(Move { speed: car.speed }))
      some(:cone(space)) if view.has_cones => {
        aisle = view.aisle_to_close(:you, space) catch reason {
          Console.print(words.refusal(reason))
          continue
        }

        return :play(:close(aisle))
      }
      some(:wait) => return :wait
      some(:hint) => Console.print(words.hint(view, computer.decide(view, :you)))
      some(:help) => Console.print(words.instructions(view.has_cones))
      some(:quit) => fail Quit {}
      some(:cone(_)) | none => Console.print(words.not_understood)
    }
  }
}

fn pause(edit input: io.Reader, prompt: Str, has_cones: Bool) {
  loop {
    Console.print(prompt)
    line = input.read_line() else fail Quit {}
    match command.parse(line) {
      some(:help) => Console.print(words.instructions(has_cones))
      some(:quit) => fail Quit {}
      else => return
    }
  }
}

fn player_move(edit input: io.Reader, title: Str, view: View, news: [Event]) -> Choice {
  car = view.lot.car_of(:you)
  show("{title}, turn {view.turn} of {score.last_turn}", view, view.lot.options(car), news)
  Console.print(words.drivers(view))
  for line in words.cones(view) { Console.print(line) }
  Console.print(words.cars_to_leave(view))
  ask_move(edit input, view, car)
}

// All that has happened in the round so far, in order.
spec fn happened() -> [Event] { Round.play.calls.flat_map(call => call.result else []) }

// Whether each of those has been put into words, in order and as often as it happened.
spec fn has_told_everything() -> Bool { told() == in_words(happened()) }

// Whether none of this news is of a shopper, a space or a cone. This mustn't call `ends_a_wait`, or
// one slip would change both.
spec fn is_only_traffic(events: [Event]) -> Bool {
  every event in events { event is :honked(_) | :held_up(_, _) }
}

// Whether the player has been asked for a move since all the news of a shopper, a space or a cone.
spec fn has_asked_since_the_news() -> Bool {
  after Round.play(_, _) returned events { is_only_traffic(events) or ask_move returned _ }
}

// Who parked where in a round, and who set a cone.
data Outcome { parkings: List<Parking>, cones_set: List<Cone> }

fn play_round(edit input: io.Reader, title: Str, edit game: Round) -> Outcome {
  claim if succeeds {
    result.parkings == game.parkings
      and result.cones_set == game.cones_set
      and game.next_driver() is none
  }

  // The player hears all the news before choosing a move, and by the end of the round.
  claim before ask_move(_, _, _) { has_told_everything() }
  claim if succeeds { has_told_everything() }

  // Nothing is reported that hasn't happened.
  claim before words.news(event) {
    any Round.play(_, _) returned events { events.has(event) }
  }

  // A wait never passes news of a shopper, a space or a cone without asking for a move.
  claim before Round.play(now, _) { now.next_driver() != :you or has_asked_since_the_news() }

  // The player's car does only what they last chose in this round, and for a wait that's to stop.
  claim before Round.play(now, action) {
    now.next_driver() != :you
      or last ask_move returned choice and match choice {
        :play(chosen) => action == chosen
        :wait => action == :drive(Move { speed: 0 })
      }
  }

  // Only fresh news of a shopper, a space or a cone interrupts a wait.
  claim before player_move(_, _, _, untold) {
    not (last ask_move returned :wait and is_only_traffic(untold))
  }

  var news = List<Event>()  // What has happened since the player last saw the lot.
  var is_waiting = false
  while game.next_driver() is some(driver) {
    invariant told() + in_words(news) == in_words(happened())
    invariant every event in news {
      any Round.play(_, _) returned events { events.has(event) }
    }

    invariant is_waiting == (last ask_move returned :wait)
    invariant if is_only_traffic(news) { has_asked_since_the_news() }

    view = game.view()
    if driver != :you {
      news.append(game.play(computer.decide(view, driver)))
    } else if is_waiting and not news.any(event => event.ends_a_wait()) {
      news.append(game.play(Choice.wait.action()))
    } else {
      choice = player_move(edit input, title, view, news)
      is_waiting = choice == :wait
      news = game.play(choice.action())
    }
  }

  show("{title} is over", game.view(), [], news)
  for line in words.still_circling(game.view()) { Console.print(line) }
  Outcome { parkings: game.parkings, cones_set: game.cones_set }
}

// The points for the driver's parking, less 10 for each of their cones.
spec fn points_of(driver: Driver, outcome: Outcome) -> Int {
  won = outcome.parkings.sum(parking => if parking.driver == driver {
    score.points(parking.turn, parking.space)
  } else {
    0
  })

  won - 10 * outcome.cones_set.count(cone => cone.driver == driver)
}

// Whether each driver's total is the sum of their points in every round that's been played.
spec fn adds_up(totals: Totals) -> Bool {
  every driver: Driver {
    totals[Int(driver)] == play_round.calls.sum(call => if call.result is some(outcome) {
      points_of(driver, outcome)
    } else {
      0
    })
  }
}

fn add_points(edit totals: Totals, outcome: Outcome) {
  claim every driver: Driver {
    totals[Int(driver)] == (old totals)[Int(driver)] + points_of(driver, outcome)
  }

  for parking in outcome.parkings { totals[Int(parking.driver)] += parking.points() }
  for cone in outcome.cones_set { totals[Int(cone.driver)] -= score.cost_of_a_cone }
}

fn play_game(edit input: io.Reader, seed: Int, rounds: Rounds, has_cones: Bool) {
  claim before words.standings(totals) { adds_up(totals) }
  claim before words.verdict(totals) { adds_up(totals) and play_round.calls.size == rounds }

  Console.print(words.instructions(has_cones))
  var rng = random.new(seed), totals: Totals = [0, 0, 0]
  for number in 0..rounds {
    invariant adds_up(totals) and play_round.calls.size == number

    pause(edit input, "\nPress Enter to start round {number + 1}.", has_cones)
    var game = Round.deal(edit rng, number, has_cones)
    outcome = play_round(edit input, "Round {number + 1} of {rounds}", edit game)
    add_points(edit totals, outcome)
    Console.print(words.standings(totals))
  }

  Console.print(words.verdict(totals))
}

fn main() -> u8 {
  options = cli.read<Options>("shopper") catch e { return cli.report(e) }
  seed = options.seed else Random.below(1_000_000)
  var input = io.stdin()
  play_game(edit input, seed, options.rounds, has_cones: not options.no_cones) catch e {
    match e {
      Quit(_) => Console.print("You give up and drive home.")
      io.Error(reason) => return io.report(1, "shopper: {reason}")
    }
  }

  Console.print("To meet the same shoppers again, pass --seed {seed}.")
  0
}
