// These tests run the real main on a simulated machine.
import server/scenarios { CommandResult, run_command }
import ./referee

fn with_game(scene: fn()) { scenarios.run(main, autostart: false, scene) }

// What the game prints when these lines are typed after the Enter that starts it.
fn transcript(arguments: Str, lines: Str) -> Text {
  result = run_command(arguments, input: "\n{lines}")
  expect result.exit_code == 0 and result.stderr == ""
  result.stdout
}

test "a game has three rounds, and a seed repeats it" with scenarios {
  with_game(() => {
    moves = "3w\n".repeat(130)
    printed = transcript("--seed 7", moves)
    expect printed.count("Scores: ") == 3 and printed.contains("== Round 3 of 3 is over ==")
    expect printed.count("left circling") + printed.count(" points!") == 3 * 3
    expect printed.contains(" wins!\n") or printed.contains("You win!\n")
    expect transcript("--seed 7", moves) == printed
  })
}

test "quit, or the end of the input, ends the game" with scenarios {
  with_game(() => {
    expect transcript("--seed 7", each("", "quit\n3\n")).ends_with(
      "Your move? 0, 1, 2\nYou give up and drive home.\nTo meet the same shoppers again, pass --seed 7.\n"
    )
  })
}

test "help and mistakes cost no turn" with scenarios {
  with_game(() => {
    printed = transcript("--seed 7", "help\n9\nleft\n")
    expect printed.count("FOLLOWING THE SHOPPER") == 2 and printed.count(words.not_understood) == 2
    expect not printed.contains("turn 2 of 40")
  })
}

test "a hint costs no turn, and knows nothing of a shopper who hasn't taken a step" with scenarios {
  with_game(() => {
    printed = transcript("--seed {each(1..=3)}", "hint\n")
    expect printed.contains("2 of the 4 shoppers still to finish mean to drive off.")
    expect printed.contains("Amy's car: it could be any\nThe computer would play ")
    expect not printed.contains("turn 2 of 40")
  })
}

test "Enter keeps the speed" with scenarios {
  with_game(() => {
    expect transcript("--seed 7", "2\n\n\n") == transcript("--seed 7", "2\n2\n2\n")
  })
}

test "a player who stays put is honked onward" with scenarios {
  with_game(() => {
    printed = transcript("--seed 7", "0\n0\n0\n")
    expect printed.contains("You: must move on") and printed.contains("Your move? 1\n")
    expect printed.count("* HONK! You have stood still too long.") == 1
  })
}

test "bad options are refused" with scenarios {
  with_game(() => {
    expect run_command(each("--rounds 0", "--seed x", "extra")).exit_code == 2
  })
}

// The hint on this turn of the first round, for a player who has typed 0 on every turn before it.
fn hint_on_turn(seed: Int, turn: Size) -> Text {
  printed = transcript("--seed {seed}", "{"0\n".repeat(turn - 1)}hint\n")
  printed.cut_text("== Round 1 of 3, turn {turn} of 40 ==").1 else panic("the round ended early")
}

test "a hint leaves out the cars that other shoppers have just opened" with scenarios {
  with_game(() => {
    expect hint_on_turn(40, 11).contains("\nKit's car: A2 29%, A3 20%, A4 15%, A6 6%, B1 5%\n")
    expect hint_on_turn(443, 9).contains("\nJoy's car: A5 8%, A6 8%, A4 8%, A7 8%, B4 7%\n")
  })
}

test "a hint gives nothing away when another shopper is a step from their car" with scenarios {
  with_game(() => {
    expect hint_on_turn(443, 8).contains("\nJoy's car: B3 6%, A9 5%, A8 5%, A10 5%, A7 4%\n")
  })
}

test "a hint leaves out a car where another shopper left a bag" with scenarios {
  with_game(() => {
    expect hint_on_turn(1, 11).contains("\nKit's car: E4 6%, E5 5%, F1 4%, E6 4%, E7 3%\n")
    expect hint_on_turn(118, 12).contains("\nKit's car: A1 7%, C2 7%, B2 6%, C3 6%, B3 5%\n")
  })
}

test "a car that was opened in one round can be anyone's in the next" with scenarios {
  with_game(() => {
    first_round = transcript("--seed 2 --rounds 1", "0\n".repeat(40))
    expect first_round.contains("Pam only left a bag at G1")

    moves = "0\n".repeat(first_round.count("Your move?"))
    printed = transcript("--seed 2", "{moves}\n0\n0\n0\nhint\n")
    (_, some(turn)) = printed.cut_text("== Round 2 of 3, turn 4 of 40 ==") else panic("no turn 4")
    expect turn.contains("\nAmy's car: G1 5%, F1 5%, H1 5%, H2 4%, H3 4%\n")
  })
}

// A game of one round, for a player who types these words, one to a line.
fn one_round(seed: Int, typed: Str) -> Text {
  transcript("--seed {seed} --rounds 1", typed.replace(" ", "\n"))
}

test "a computer driver takes the space at hand when there's no better one" with scenarios {
  (seed, news) = each(
    (2785, "Rex parks in E6, 8 steps from the door, on turn 20: 108 points!"),
    (970, "Rex parks in E8, 10 steps from the door, on turn 19: 103 points!"),
    (390, "Rex parks in E1, 2 steps from the door, on turn 8: 168 points!"),
  )
  with_game(() => { expect one_round(seed, "0 ".repeat(40)).contains(news) })
}

test "a hint takes the space at hand when there's no better one" with scenarios {
  with_game(() => {
    moves = "2 2w 2 2 2s 1 2 3 3 3"
    expect one_round(1489, "{moves} hint").contains("The computer would play 2e.")
    expect one_round(1489, "{moves} 2e")
      .contains("You park in E1, 2 steps from the door, on turn 11: 159 points!")
  })
}

test "a hint holds out for a better space that's sure to open" with scenarios {
  with_game(() => {
    printed = one_round(213, "2 2w 1 2 1 0 1 2 3 0 1 1 1 0 1 0 0 1 2 2 hint")
    (_, some(turn)) = printed.cut_text("turn 21 of 40") else panic("the round ended early")
    expect turn.contains(" 3 (parks in A8)") and turn.contains("The computer would play ")
    expect not turn.contains("The computer would play 3.")
  })
}

test "news that happens three times is told three times" with scenarios {
  with_game(() => {
    printed = one_round(1109, "0 ".repeat(40))
    (_, some(closing)) = printed.cut_text("== Round 1 of 1 is over ==") else panic("it isn't over")
    expect closing.contains("You park in G9, 14 steps from the door, on turn 30:")
    expect closing.count("* The car in F8 can't back out, with another alongside.\n") == 3
  })
}

// What's printed on one turn of a round, for a player who types `hint` and then 0 on every turn.
fn turn_with_hints(seed: Int, turn: Size) -> Text {
  screens = one_round(seed, "hint 0 ".repeat(turn)).split_text("\n== ").map(it => "{it}")
  screens[turn]
}

test "the screen says how many shoppers mean to drive off" with scenarios {
  (turn, line) = each(
    (1, "2 of the 4 shoppers still to finish mean to drive off."),
    (5, "1 of the 3 shoppers still to finish means to drive off."),
    (13, "The one shopper still to finish means to drive off."),
  )
  with_game(() => { expect turn_with_hints(390, turn).contains("\n{line}\n") })
}

test "a hint for a shopper who hasn't taken a step allows for an opened car" with scenarios {
  with_game(() => {
    expect turn_with_hints(390, 1).contains("\nAmy's car: it could be any\n")
    expect turn_with_hints(390, 3)
      .contains("\nJoy's car: it could be any that hasn't been opened\n")
  })
}

test "all three tie if nobody parks" with scenarios {
  with_game(() => {
    expect one_round(766, "1 ".repeat(40))
      .contains("Scores: You 0, Rex 0, Zoe 0\nIt's a tie: You, Rex and Zoe.\n")
  })
}

test "each total is the sum of the points that were announced, in all rounds so far"
    with scenarios {
  with_game(() => {
    printed = transcript("--seed {each(1..=4)} --rounds 4", "3w\n".repeat(170))
    var totals: Totals = [0, 0, 0], rounds = 0
    for line in printed.lines() {
      if line.words().list() is ["*", name, .., points, "points!"] {
        driver = Driver.all.first_where(it => it.title == name) else panic("no such driver")
        totals[Int(driver)] += points.to_int() else panic("not a number")
      }

      if line.starts_with("Scores: ") {
        expect line == words.standings(totals)
        rounds += 1
      }
    }

    expect rounds == 4 and totals.any(total => total > 200)  // That takes more than one parking.
    expect printed.contains("{words.standings(totals)}\n{words.verdict(totals)}\nTo meet")
  })
}

// What the player can type, short of quitting.
type Typed = move(Move) | enter | hint | help | mistake

fn Typed.line(self) -> Text {
  match self {
    :move(move) => screen.move_name(move)
    :enter => ""
    :hint => "hint"
    :help => "help"
    :mistake => "left"
  }
}

// A game that's played without main: the lines to type, and those that must then be printed. The
// printed ones are made from views and news alone, which are proved to hold no secret. So if main
// prints just these, it has given none away.
data Script { typed: List<Text> = [], printed: List<Text> = [] }

fn Script.show(edit self, heading: Str, map: [Text], edit untold: List<Event>) {
  @printed.extend(["", "== {heading} =="])
  @printed.extend(map)
  @printed.extend(untold.map(event => "* {words.news(event)}"))
  untold.clear()
}

// The player goes through their habits again and again, so one of those has to be a move.
fn Script.ask(edit self, view: View, car: Car, habits: [Typed]) -> Move {
  loop {
    typed = habits[@typed.size % habits.size]
    @printed.push(words.prompt(view.lot.options(car)))
    @typed.push(typed.line())
    match typed {
      :move(move) => return move
      :enter => return Move { speed: car.speed }
      :hint => @printed.push(words.hint(view, computer.choose(view, :you)))
      :help => @printed.push(words.instructions())
      :mistake => @printed.push(words.not_understood)
    }
  }
}

fn Script.play(edit self, title: Str, edit game: Round, habits: [Typed]) {
  var untold = List<Event>()
  while game.next_driver() is some(driver) {
    view = game.view()
    if driver != :you {
      untold.append(game.play(:drive(computer.choose(view, driver))))
      continue
    }

    car = view.lot.cars.first_where(it => it.driver == :you) else panic("the player has parked")
    @show("{title}, turn {view.turn} of 40", screen.map(view, view.lot.options(car)), edit untold)
    @printed.extend([words.drivers(view), words.odds(view)])
    untold.append(game.play(:drive(@ask(view, car, habits))))
  }

  @show("{title} is over", screen.map(game.view(), []), edit untold)
  @printed.extend(words.still_circling(game.view()))
}

fn script_of_a_game(seed: Int, habits: [Typed]) -> Script {
  var script = Script { printed: [words.instructions()] }
  var rng = random.new(seed), totals: Totals = [0, 0, 0]
  for number in 1..=3 {
    script.printed.extend(["", "Press Enter to start round {number}."])
    script.typed.push("")
    var game = Round.deal(edit rng, number - 1)
    script.play("Round {number} of 3", edit game, habits)
    for parking in game.parkings { totals[Int(parking.driver)] += referee.points(parking) }
    script.printed.push(words.standings(totals))
  }

  script.printed.push(words.verdict(totals))
  script.printed.push("To meet the same shoppers again, pass --seed {seed}.")
  script
}

fn expect_the_script(seed: Int, habits: [Typed]) {
  script = script_of_a_game(seed, habits)
  result = run_command("--seed={seed}", input: "{script.typed.join("\n")}\n")
  expect result == CommandResult { exit_code: 0, stdout: "{script.printed.join("\n")}\n" }
}

type Habits = List<Typed> where it.size <= 6

test "a game prints each view, and each piece of news once and in order, and nothing more" (
  seed: Int,
  habits: Habits,
  move: Move,
) with scenarios {
  set_time_limit(120s)
  with_game(() => expect_the_script(seed, habits + [:move(move)]))
}

test "a game follows the script for a player who types everything" with scenarios {
  habits: List<Typed> = [:hint, :move(Move { speed: 3, turn: :west }), :mistake, :enter, :help]
  with_game(() => expect_the_script(each(1..=3), habits))
}

test "a game follows the script when the same news comes again and again" with scenarios {
  with_game(() => expect_the_script(1109, [:move(Move { speed: 0 })]))
}

test "the seed, which would give every car away, is told only at the end" with scenarios {
  with_game(() => {
    printed = transcript("", "hint\n3\n3\n")
    (_, some(ending)) = printed.cut_text("pass --seed ") else panic("no seed was told")
    expect transcript("--seed {ending.trim_suffix(".\n")}", "hint\n3\n3\n") == printed
    expect transcript("", "hint\n3\n3\n") != printed
  })
}

test "the player can quit before a round starts" with scenarios {
  with_game(() => {
    result = run_command("--seed 7", input: each("", "quit\n\n"))
    expect result.exit_code == 0
    expect result.stdout.ends_with(
      "start round 1.\nYou give up and drive home.\nTo meet the same shoppers again, pass --seed 7.\n"
    )
  })
}

test "help before a round prints the rules and asks again" with scenarios {
  with_game(() => {
    asking = "{words.instructions()}\n\nPress Enter to start round 1.\n"
    ending = "You give up and drive home.\nTo meet the same shoppers again, pass --seed 5.\n"
    expect run_command("--seed 5 --rounds 1", input: "help\nhelp\nquit\n")
      == CommandResult { exit_code: 0, stdout: "{asking.repeat(3)}{ending}" }
  })
}

test "help before a later round changes nothing else" with scenarios {
  with_game(() => {
    first_round = "0\n".repeat(one_round(2, "0 ".repeat(40)).count("Your move?"))
    prompt = "Press Enter to start round 2.\n"
    plain = transcript("--seed 2", "{first_round}\n2\n")
    expect plain.contains("== Round 2 of 3, turn 2 of 40 ==")
    expect transcript("--seed 2", "{first_round}help\n\n2\n")
      == plain.replace(prompt, "{prompt}{words.instructions()}\n\n{prompt}")
  })
}

test "any other line starts a round" with scenarios {
  with_game(() => {
    result = run_command("--seed 5", input: "{each("hint", "3s", "help me")}\n")
    expect result.stdout == transcript("--seed 5", "")
  })
}
