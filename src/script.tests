// A slow model of a whole game, for tests, which is played without main. Its printed lines are made
// from views and news alone, which are proved to hold no secret. So if main prints just these, it
// has given none away.
import random
import ./computer
import ./grid
import ./referee
import ./round { Action, Event, Round, View }
import ./screen
import ./traffic { Car, Move }
import ./words { Totals }

// What the player can type, short of quitting.
pub type Typed = move(Move) | enter | cone(grid.Space) | wait | hint | help | mistake

fn Typed.line(self) -> Text {
  match self {
    :move(move) => screen.move_name(move)
    :enter => ""
    :cone(space) => "cone {grid.space_name(space)}"
    :wait => "wait"
    :hint => "hint"
    :help => "help"
    :mistake => "left"
  }
}

// The lines to type, and those that must then be printed.
pub data Script { typed: List<Text> = [], printed: List<Text> = [] }

fn Script.show(edit self, heading: Str, map: [Text], edit untold: List<Event>) {
  @printed.extend(["", "== {heading} =="])
  @printed.extend(map)
  @printed.extend(untold.map(event => "* {words.news(event)}"))
  untold.clear()
}

// The player goes through their habits again and again, so one of those has to be a move.
// Returns none for a wait.
fn Script.ask(edit self, view: View, car: Car, habits: [Typed]) -> Action? {
  loop {
    typed = habits[@typed.size % habits.size]
    @printed.push(words.prompt(view.lot.options(car)))
    @typed.push(typed.line())
    match typed {
      :move(move) => return :drive(move)
      :enter => return :drive(Move { speed: car.speed })
      :cone(space) if view.has_cones => {
        aisle = view.aisle_to_close(:you, space) catch reason {
          @printed.push(words.refusal(reason))
          continue
        }

        return :close(aisle)
      }
      :wait => return none
      :hint => @printed.push(words.hint(view, computer.decide(view, :you)))
      :help => @printed.push(words.instructions(view.has_cones))
      :cone(_) | :mistake => @printed.push(words.not_understood)
    }
  }
}

// Whether this is news of a shopper, a space or a cone. It goes by the words that the player reads,
// and mustn't call `ends_a_wait`, or one slip would change both.
fn is_worth_waiting_for(news: Str) -> Bool {
  [
    "comes out",
    "opens the trunk",
    "gets in",
    "only left a bag",
    "backs out",
    "can't back out",
    "park in",
    "parks in",
    "to close",
    "is open again",
  ].any(phrase => news.contains(phrase))
}

fn Script.play(edit self, title: Str, edit game: Round, habits: [Typed]) {
  stop = Action.drive(Move { speed: 0 })
  var untold = List<Event>(), is_waiting = false
  while game.next_driver() is some(driver) {
    view = game.view()
    if driver != :you {
      untold.append(game.play(computer.decide(view, driver)))
      continue
    }

    if is_waiting and not untold.any(event => is_worth_waiting_for(words.news(event))) {
      untold.append(game.play(stop))
      continue
    }

    car = view.lot.cars.first_where(it => it.driver == :you) else panic("the player has parked")
    @show("{title}, turn {view.turn} of 40", screen.map(view, view.lot.options(car)), edit untold)
    @printed.extend([words.drivers(view)] + words.cones(view) + [words.cars_to_leave(view)])
    action = @ask(view, car, habits)
    is_waiting = action is none
    untold.append(game.play(action else stop))
  }

  @show("{title} is over", screen.map(game.view(), []), edit untold)
  @printed.extend(words.still_circling(game.view()))
}

pub fn Script.of_a_game(seed: Int, habits: [Typed], has_cones: Bool) -> Script {
  var script = Script { printed: [words.instructions(has_cones)] }
  var rng = random.new(seed), totals: Totals = [0, 0, 0]
  for number in 1..=3 {
    script.printed.extend(["", "Press Enter to start round {number}."])
    script.typed.push("")
    var game = Round.deal(edit rng, number - 1, has_cones)
    script.play("Round {number} of 3", edit game, habits)
    for parking in game.parkings { totals[Int(parking.driver)] += referee.points(parking) }
    for cone in game.cones_set { totals[Int(cone.driver)] -= 10 }
    script.printed.push(words.standings(totals))
  }

  script.printed.push(words.verdict(totals))
  script.printed.push("To meet the same shoppers again, pass --seed {seed}.")
  script
}
