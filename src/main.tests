// These tests run the real main on a simulated machine.
import server/scenarios { CommandResult, run_command }
import ./player { Screen, play }
import ./script { Script, Typed }

fn with_game(scene: fn()) { scenarios.run(main, autostart: false, scene) }

test "a game has three rounds, and a seed repeats it" with scenarios {
  with_game(() => {
    moves = "3w, ".repeat(130)
    printed = play("--seed 7", moves).printed
    expect printed.count("Scores: ") == 3 and printed.contains("== Round 3 of 3 is over ==")
    expect printed.count("left circling") + printed.count(" points!") == 3 * 3
    expect printed.contains(" wins!\n") or printed.contains("You win!\n")
    expect play("--seed 7", moves).printed == printed
  })
}

test "quit, or the end of the input, ends the game" with scenarios {
  with_game(() => {
    expect play("--seed 7", each("", "quit, 3")).printed.ends_with(
      "Your move? 0, 1, 2\nYou give up and drive home.\nTo meet the same shoppers again, pass --seed 7.\n"
    )
  })
}

test "help and mistakes cost no turn" with scenarios {
  with_game(() => {
    printed = play("--seed 7", "help, 9, left").printed
    expect printed.count("FOLLOWING THE SHOPPER") == 2 and printed.count(words.not_understood) == 2
    expect not printed.contains("turn 2 of 40")
  })
}

test "a hint costs no turn, and knows nothing of a shopper who hasn't taken a step" with scenarios {
  with_game(() => {
    printed = play("--seed {each(1..=3)}", "hint").printed
    expect printed.contains("2 of the 4 shoppers still to finish mean to drive off.")
    expect printed.contains("Amy's car: it could be any\nThe computer would play ")
    expect not printed.contains("turn 2 of 40")
  })
}

test "Enter keeps the speed" with scenarios {
  with_game(() => {
    expect play("--seed 7", "2, Enter, Enter") == play("--seed 7", "2, 2, 2")
  })
}

test "a line may end in LF or CRLF, and the last needs no ending" with scenarios {
  with_game(() => {
    printed = play("--seed 7", "2, 3w").printed
    expect printed.contains("turn 3 of 40")
    expect run_command("--seed 7", input: each("\r\n2\r\n3w\r\n", "\n2\n3w", "\r\n2\r\n3w"))
      == CommandResult { exit_code: 0, stdout: printed }
  })
}

test "a player who stays put is honked onward" with scenarios {
  with_game(() => {
    printed = play("--seed 7", "0, 0, 0").printed
    expect printed.contains("You: must move on") and printed.contains("Your move? 1\n")
    expect printed.count("* HONK! You have stood still too long.") == 1
  })
}

test "bad options are refused" with scenarios {
  with_game(() => {
    expect run_command(each("--rounds 0", "--seed x", "extra")).exit_code == 2
  })
}

test "a hint leaves out the cars that other shoppers have just opened" with scenarios {
  (seed, turn, line) = each(
    (40, 11, "Kit's car: A2 29%, A3 20%, A4 15%, A6 6%, B1 5%"),
    (443, 9, "Joy's car: A5 8%, A6 8%, A4 8%, A7 8%, B4 7%"),
  )
  with_game(() => {
    game = play("--seed {seed}", "{"0, ".repeat(turn - 1)}hint")
    expect game.turn(turn).says("\n{line}\n")
  })
}

test "a hint gives nothing away when another shopper is a step from their car" with scenarios {
  with_game(() => {
    game = play("--seed 443", "{"0, ".repeat(7)}hint")
    expect game.turn(8).says("\nJoy's car: B3 6%, A9 5%, A8 5%, A10 5%, A7 4%\n")
  })
}

test "a hint leaves out a car where another shopper left a bag" with scenarios {
  (seed, turn, line) = each(
    (1, 11, "Kit's car: E4 6%, E5 5%, F1 4%, E6 4%, E7 3%"),
    (118, 12, "Kit's car: A1 7%, C2 7%, B2 6%, C3 6%, B3 5%"),
  )
  with_game(() => {
    game = play("--seed {seed}", "{"0, ".repeat(turn - 1)}hint")
    expect game.turn(turn).says("\n{line}\n")
  })
}

test "a car that was opened in one round can be anyone's in the next" with scenarios {
  with_game(() => {
    first_round = play("--seed 2 --rounds 1", "0, ".repeat(40)).printed
    expect first_round.contains("Pam only left a bag at G1")

    moves = "0, ".repeat(first_round.count("Your move?"))
    game = play("--seed 2", "{moves}Enter, 0, 0, 0, hint")
    expect game.turn(4, round: 2).says("\nAmy's car: G1 5%, F1 5%, H1 5%, H2 4%, H3 4%\n")
  })
}

// These three are played without cones, which would keep a round from reaching their positions.
test "a computer driver takes the space at hand when there's no better one" with scenarios {
  (seed, news) = each(
    (2785, "Rex parks in E6, 8 steps from the door, on turn 20: 108 points!"),
    (970, "Rex parks in E8, 10 steps from the door, on turn 19: 103 points!"),
    (390, "Rex parks in E1, 2 steps from the door, on turn 8: 168 points!"),
  )
  with_game(() => {
    expect play("--no-cones --seed {seed} --rounds 1", "0, ".repeat(40)).news().has(news)
  })
}

test "a hint takes the space at hand when there's no better one" with scenarios {
  with_game(() => {
    game = play("--no-cones --seed 1489 --rounds 1", "2, 2w, 2, 2, 2s, 1, 2, 3, 3, 3, hint, 2e")
    expect game.turn(11).advice() == ["2e"]
    expect game.news().has("You park in E1, 2 steps from the door, on turn 11: 159 points!")
  })
}

test "a hint holds out for a better space that's sure to open" with scenarios {
  with_game(() => {
    moves = "2, 2w, 1, 2, 1, 0, 1, 2, 3, 0, 1, 1, 1, 0, 1, 0, 0, 1, 2, 2, hint"
    shown = play("--no-cones --seed 213 --rounds 1", moves).turn(21)
    expect shown.says(" 3 (parks in A8)")
    expect shown.advice() is [move] and move != "3"
  })
}

test "a hint doesn't stop where a cone could shut it out of a last space that it has won"
    with scenarios {
  with_game(() => {
    opening = "2, 3w, 3, 0, 0, 1s, 1, 1, 0, 0, 1e, 0, 0, 1, 2, 3, cone E1"
    game = play("--seed 8000 --rounds 1", "{opening}, 3, 3, 2, 2, 2, 3, hint, 3e, hint, 1")
    expect game.turn(23).advice() == ["3e"] and game.turn(24).advice() == ["1"]
    expect game.closing()
      .news()
      .has("You park in E2, 3 steps from the door, on turn 24: 116 points!")
  })
}

test "Rex doesn't stop where a cone could shut him out of a last space that he has won"
    with scenarios {
  with_game(() => {
    opening = "2, 2w, 2, 2, 0, 0, 1, 2, 3, 3, 3, 3, 3s, 3, 0, 0, 1, 2, 3, 3"
    game = play("--seed 961 --rounds 1", "{opening}, cone E1, 0")
    expect game.news().has("Rex parks in F3, 6 steps from the door, on turn 21: 113 points!")
  })
}

test "a hint doesn't go around for a space beyond a free one that the player is closest to"
    with scenarios {
  (seed, before, after, turn, parking) = each(
    (
      69162,
      "2, 2w, 3, 1, 0, 0, 1s, 1, 0, 1, 2, 0",
      "1, 2, 3, 2, 2, 2, 0, 1, 2, 3, 2, 2, hint, 2s, 3w, 1",
      25,
      "27: 99 points!",
    ),
    (
      29583,
      "2, 2w, 2, 0, 0, 1, 1, 0, 0, 1s, 2, 0, 0",
      "1, 2, 3, 3, 3, 3, 3, 3, 3, hint, 2s, 2w",
      23,
      "24: 108 points!",
    ),
  )
  with_game(() => {
    game = play("--seed {seed} --rounds 1", "{before}, cone C1, {after}")
    expect game.turn(turn).advice() == ["2s"]
    expect game.news().any(it => it.starts_with("You park") and it.ends_with(parking))
  })
}

test "Rex doesn't go around for a space beyond a free one that he's closest to" with scenarios {
  with_game(() => {
    opening = "2, 2w, 2, 2, 0, 0, 1s, 1, 1, 0, 0, 1e, 2, 1"
    game = play("--seed 49177 --rounds 1", "{opening}, cone C1, 0, 1, 2, 3, 3, 3, 3, 3")
    expect game.turn(23).says("Rex: south at ")
  })
}

test "a hint doesn't close the player's own aisle, just to leave a rival closer" with scenarios {
  with_game(() => {
    opening = "2, 2w, 2, 2, 0, 1, 2, 3, 1, 2, 2, 2, 2"
    game = play("--seed 7401 --rounds 1", "{opening}, hint, 2s, 2w")
    expect game.turn(14).advice() == ["2s"]
    expect game.news().has("You park in C5, 7 steps from the door, on turn 15: 127 points!")
  })
}

test "Rex goes around when he's first in line at a cone, but a rival would get there sooner"
    with scenarios {
  with_game(() => {
    opening = "2, 2w, 3, 1, 0, 0, 1s, 1, 0, 1, 2, 0, cone C1"
    game =
      play("--seed 69162 --rounds 1", "{opening}, 1, 2, 3, 2, 2, 2, 0, 1, 2, 3, 2, 2, 2s, 3w, 1")
    expect game.turn(22).says("Rex: east at 3")
    expect game.closing()
      .news()
      .has("Rex parks in C1, 3 steps from the door, on turn 28: 104 points!")
  })
}

test "Zoe parks when a driver is holding up the car that has to clear a better space"
    with scenarios {
  (seed, opening, ending, news) = each(
    (
      5652,
      "2, 3w, 3, 1s, 1, 0, 0, 1, 1e, 0, 1",
      "2, 1, 0, 1, 2, 3, 2, 1, 2, 0, 0",
      "Zoe parks in H6, 13 steps from the door, on turn 22: 82 points!",
    ),
    (
      368858,
      "2, 3w, 1, 2, 0, 0, 1s, 2, 0, 1e, 2, 3, 3, 3, 1, 0, 0",
      "cone E1, 1, 1, 2, 3, 3, 3e, 2, 1, 0, 1, 0, 1s, 2, 0",
      "Zoe parks in H7, 14 steps from the door, on turn 31: 51 points!",
    ),
    (
      1330033,
      "2, 3w, 2, 2, 3, 3, 3, 1, 2, 2, 3, 3, 2, 0",
      "cone E1, 0, 1",
      "Zoe parks in H3, 9 steps from the door, on turn 16: 116 points!",
    ),
  )
  with_game(() => {
    expect play("--seed {seed} --rounds 1", "{opening}, {ending}").news().has(news)
  })
}

test "a hint still holds out for a facing space that could score a little more" with scenarios {
  with_game(() => {
    game = play("--seed 1308252 --rounds 1", "2, 2w, 2, 2, 0, 1s, 2, 3, 1, 2, 2, 2, hint")
    expect game.turn(13).says(" 3e (parks in F1)\n") and game.turn(13).advice() == ["1"]
  })
}

test "news that happens three times is told three times" with scenarios {
  with_game(() => {
    game = play("--no-cones --seed 1109 --rounds 1", "0, ".repeat(40))
    expect game.printed.contains("== Round 1 of 1 is over ==")
    expect game.closing().says("You park in G9, 14 steps from the door, on turn 30:")

    boxed_in = "The car in F8 can't back out, with another alongside."
    expect game.closing().news().count(it => it == boxed_in) == 3
  })
}

test "the screen says how many shoppers mean to drive off" with scenarios {
  (turn, line) = each(
    (1, "2 of the 4 shoppers still to finish mean to drive off."),
    (5, "1 of the 3 shoppers still to finish means to drive off."),
    (13, "The one shopper still to finish means to drive off."),
  )
  with_game(() => {
    expect play("--seed 390 --rounds 1", "hint, 0, ".repeat(turn)).turn(turn).says("\n{line}\n")
  })
}

test "the screen doesn't say that no more cars will leave while one is backing out" with scenarios {
  with_game(() => {
    game = play("--seed 7", "1, ".repeat(14))
    expect game.turns_shown().ends_with([14, 15])

    (lights, free) = (game.turn(14), game.turn(15))
    expect lights.news().has("Amy gets in. Reversing lights at F7!")
    expect lights.says("\nNo other cars will leave.\n") and not lights.says("No more")
    expect free.news().has("A car backs out, and F7 is free!")
    expect free.says("\nNo more cars will leave.\n") and not free.says("No other")
  })
}

test "a hint for a shopper who hasn't taken a step allows for an opened car" with scenarios {
  with_game(() => {
    game = play("--seed 390 --rounds 1", "hint, 0, ".repeat(3))
    expect game.turn(1).says("\nAmy's car: it could be any\n")
    expect game.turn(3).says("\nJoy's car: it could be any that hasn't been opened\n")
  })
}

test "all three tie if nobody parks" with scenarios {
  with_game(() => {
    expect play("--no-cones --seed 766 --rounds 1", "1, ".repeat(40))
      .closing()
      .says("Scores: You 0, Rex 0, Zoe 0\nIt's a tie: You, Rex and Zoe.\n")
  })
}

test "each total is the sum of the points that were announced or paid, in all rounds so far"
    with scenarios {
  with_game(() => {
    printed = play("--seed {each(1..=4)} --rounds 4", "3w, ".repeat(170)).printed
    var totals: Totals = [0, 0, 0], rounds = 0
    for line in printed.lines() {
      if line.words().list() is ["*", name, .., points, "points!"] {
        driver = Driver.all.first_where(it => it.title == name) else panic("no such driver")
        totals[Int(driver)] += points.to_int() else panic("not a number")
      }

      if line.words().list() is ["*", name, "pay" | "pays", "10", "points", ..] {
        driver = Driver.all.first_where(it => it.title == name) else panic("no such driver")
        totals[Int(driver)] -= 10
      }

      if line.starts_with("Scores: ") {
        expect line == words.standings(totals)
        rounds += 1
      }
    }

    expect rounds == 4 and totals.any(total => total > 200)  // That takes more than one parking.
    expect printed.contains("{words.standings(totals)}\n{words.verdict(totals)}\nTo meet")
  })
}

fn expect_the_script(seed: Int, habits: [Typed], has_cones: Bool = true) {
  script = Script.of_a_game(seed, habits, has_cones)
  flag = if has_cones { "" } else { " --no-cones" }
  result = run_command("--seed={seed}{flag}", input: "{script.typed.join("\n")}\n")
  expect result == CommandResult { exit_code: 0, stdout: "{script.printed.join("\n")}\n" }
}

type Habits = List<Typed> where it.size <= 6

test "a game prints each view, and each piece of news once and in order, and nothing more" (
  seed: Int,
  habits: Habits,
  move: Move,
  has_cones: Bool,
) with scenarios {
  set_time_limit(120s)
  with_game(() => expect_the_script(seed, habits + [:move(move)], has_cones))
}

test "a game follows the script for a player who types everything" with scenarios {
  habits: List<Typed> = [
    :hint,
    :move(Move { speed: 3, turn: :west }),
    :mistake,
    :enter,
    :help,
    :cone(37),
  ]
  with_game(() => expect_the_script(each(1..=3), habits, each(true, false)))
}

test "a game follows the script when the same news comes again and again" with scenarios {
  with_game(() => expect_the_script(1109, [:move(Move { speed: 0 })], has_cones: false))
}

test "a game follows the script for a player who keeps waiting" with scenarios {
  habits: List<Typed> =
    each([:wait], [:wait, :cone(37), :wait, :move(Move { speed: 3, turn: :west })])
  with_game(() => expect_the_script(each(1, 2, 1109), habits, each(true, false)))
}

test "the seed, which would give every car away, is told only at the end" with scenarios {
  with_game(() => {
    printed = play("", "hint, 3, 3").printed
    (_, some(ending)) = printed.cut_text("pass --seed ") else panic("no seed was told")
    expect play("--seed {ending.trim_suffix(".\n")}", "hint, 3, 3").printed == printed
    expect play("", "hint, 3, 3").printed != printed
  })
}

test "the player can quit before a round starts" with scenarios {
  with_game(() => {
    result = run_command("--seed 7", input: each("", "quit\n\n"))
    expect result.exit_code == 0
    expect result.stdout.ends_with(
      "start round 1.\nYou give up and drive home.\nTo meet the same shoppers again, pass --seed 7.\n"
    )
  })
}

test "help before a round prints the rules and asks again" with scenarios {
  with_game(() => {
    asking = "{words.instructions(has_cones: true)}\n\nPress Enter to start round 1.\n"
    ending = "You give up and drive home.\nTo meet the same shoppers again, pass --seed 5.\n"
    expect run_command("--seed 5 --rounds 1", input: "help\nhelp\nquit\n")
      == CommandResult { exit_code: 0, stdout: "{asking.repeat(3)}{ending}" }
  })
}

test "? and Q before a round print the rules again and quit" with scenarios {
  with_game(() => {
    asking = "{words.instructions(has_cones: true)}\n\nPress Enter to start round 1.\n"
    ending = "You give up and drive home.\nTo meet the same shoppers again, pass --seed 5.\n"
    expect run_command("--seed 5", input: "?\nQ\n")
      == CommandResult { exit_code: 0, stdout: "{asking.repeat(2)}{ending}" }
  })
}

test "help before a later round changes nothing else" with scenarios {
  with_game(() => {
    turns = play("--seed 2 --rounds 1", "0, ".repeat(40)).printed.count("Your move?")
    first_round = "0, ".repeat(turns)
    prompt = "Press Enter to start round 2.\n"
    plain = play("--seed 2", "{first_round}Enter, 2").printed
    expect plain.contains("== Round 2 of 3, turn 2 of 40 ==")
    expect play("--seed 2", "{first_round}help, Enter, 2").printed
      == plain.replace(prompt, "{prompt}{words.instructions(has_cones: true)}\n\n{prompt}")
  })
}

test "any other line starts a round" with scenarios {
  with_game(() => {
    result = run_command("--seed 5", input: "{each("hint", "3s", "help me", "wait")}\n")
    expect result.stdout == play("--seed 5", "").printed
  })
}

test "a cone costs no turn, and closes the aisle to its owner too" with scenarios {
  with_game(() => {
    game = play("--seed 12", "cone D8, 2, 2w")
    expect game.turns_shown() == [1, 1, 2, 3]

    (again, second, third) = (game.turn(1), game.turn(2), game.turn(3))
    expect again.news() == ["You pay 10 points to close C/D 6-10 until the end of turn 5."]
    expect again.says("Zoe: north at 1\nCones in hand: Rex, Zoe\nClosed: C/D 6-10 to turn 5\n")
    expect second.at(12, 4) == "YOU" and second.says("Your move? 0, 1, 2, 3\n")
    expect third.at(12, 6) == "YOU" and third.at(12, 4) == "vx" and third.says("You: south at 2")
  })
}

test "a driver can wait a cone out" with scenarios {
  with_game(() => {
    game = play("--seed 12", "cone D8, 1, 0, 0, 1, 0")
    expect game.turns_shown().ends_with([5, 6])

    (fifth, sixth) = (game.turn(5), game.turn(6))
    expect fifth.says("\nClosed: C/D 6-10 to turn 5\n") and fifth.says("Your move? 0, 1, 2\n")
    expect sixth.news().has("C/D 6-10 is open again.") and not sixth.says("Closed:")
    expect sixth.says("Your move? 0, 1, 1w\n")
  })
}

test "a driver who waits at a cone is honked past it" with scenarios {
  with_game(() => {
    game = play("--seed 12", "cone D8, 2, 0, 0, 0w")
    expect game.turns_shown().ends_with([4, 5])
    expect game.turn(4).says("Your move? 1\n")
    expect game.turn(5).news().has("HONK! You have stood still too long.")
    expect game.turn(5).at(12, 5) == "YOU" and game.turn(5).says("You: south at 1")
  })
}

test "a driver who was going straight on into a closed aisle takes the other road" with scenarios {
  with_game(() => {
    game = play("--seed 12", "2, 3w, cone C2, 2, 2")
    expect game.turns_shown().ends_with([3, 4, 5])
    expect game.turn(3).news() == ["You pay 10 points to close C/D 1-5 until the end of turn 7."]
    expect game.turn(5).at(6, 5) == "YOU" and game.turn(5).says("You: south at 2")
  })
}

test "a driver who is already inside a closed aisle drives on" with scenarios {
  with_game(() => {
    game = play("--seed 12", "2, 3w, cone D8, 2")
    expect game.turns_shown().ends_with([4])
    expect game.turn(4).at(7, 4) == "YOU" and game.turn(4).says("You: west at 2")
  })
}

test "a cone that's refused costs nothing, and gets the first reason that fits" with scenarios {
  with_game(() => {
    refused = "cone, cone I3, cone D11, cone D8 E3, cone A2, cone H7"
    game = play("--seed 12", "{refused}, CONE e7, cone D8, cone E7, cone A2, cone")
    expect game.turns_shown() == [1, 1]  // Only the cone that's set draws a screen.

    (first, again) = (game.screens[0], game.turn(1))
    asks = "Your move? 0, 1, 2\n"
    name_one = "Name a space in the aisle to close, as in cone D8.\n{asks}"
    no_fork = "Only an aisle that begins at a fork can be closed.\n{asks}"
    used = "You've used your cone this round.\n{asks}"
    expect first.text.ends_with("drive off.\n{asks}{name_one.repeat(4)}{no_fork.repeat(2)}")
    expect again.says("\nClosed: E/F 6-10 to turn 5\n")
    expect again.says("drive off.\n{asks}{used.repeat(3)}{name_one}You give up")
  })
}

test "a rival's cone is in the news, and its aisle can't be closed again" with scenarios {
  with_game(() => {
    shown = play("--seed 6", "{"0, ".repeat(7)}cone D8").turn(8)
    expect shown.news().has("Rex pays 10 points to close C/D 6-10 until the end of turn 11.")
    expect shown.says("\nCones in hand: You, Zoe\nClosed: C/D 6-10 to turn 11\n")
    expect shown.says("\nC/D 6-10 is already closed.\nYour move? ")
  })
}

test "cones that end together are lifted oldest first, before a car backs out" with scenarios {
  with_game(() => {
    game = play("--seed 46 --rounds 1", "1, ".repeat(17))
    expect game.turn(17).says("\nClosed: E/F 6-10 to turn 17, E/F 1-5 to turn 17\n")
    expect game.turn(18).news()
      == ["E/F 6-10 is open again.", "E/F 1-5 is open again.", "A car backs out, and E10 is free!"]
  })
}

test "a cone comes off the total, and the next round starts with every cone in hand"
    with scenarios {
  with_game(() => {
    game = play("--seed 12", "cone D8, {"0, ".repeat(41)}")
    news = game.screens.filter(it => it.round == 1).flat_map(it => it.news())
    parking = news.first_where(it => it.starts_with("You park"))
    won = parking?.words().filter_map(word => word.to_int()).last() else 0
    expect game.closing().text.replace("\n", ",").contains(" You {won - 10},")

    next = game.screens.first_where(it => it.round == 2) else panic("round 2 didn't start")
    expect next.turn == 1 and not next.says("Closed:")
    expect next.says("\nCones in hand: You, Rex, Zoe\n")
  })
}

test "with --no-cones, cone isn't a command, and nothing mentions cones" with scenarios {
  with_game(() => {
    typed = "cone D8, cone, help, {"hint, 0, ".repeat(130)}"
    printed = play("--no-cones --seed 12", typed).printed
    expect printed.count(words.not_understood) == 2 and printed.count("Scores: ") == 3
    expect not printed.lower_ascii().contains("cone") and not printed.contains("Closed")
  })
}

test "a wait skips the turns that bring no news" with scenarios {
  with_game(() => {
    arguments = each("--seed 12", "--no-cones --seed 12")
    game = play(arguments, "0, 0")
    expect game.turns_shown() == [1, 2, 3]
    expect play(arguments, "wait").screens == [game.turn(1), game.turn(3)]
    expect game.turn(3).news() == ["Joy comes out of the store."]
  })
}

test "only wait itself is a wait, and it may last a single turn" with scenarios {
  with_game(() => {
    game = play("--seed 12", "wait 2, waiting, w, 1, WAIT")
    expect game.turns_shown() == [1, 2, 3]

    asks = "Your move? 0, 1, 2\n"
    refusals = "{words.not_understood}\n{asks}".repeat(3)
    expect game.turn(1).text.ends_with("drive off.\n{asks}{refusals}")
    expect game.turn(3).says("\nYou: stopped ") and game.turn(3).says("\nYour move? 0, 1\n")
  })
}

test "a wait ends when an aisle is open again" with scenarios {
  with_game(() => {
    game = play("--seed 12", "cone D8, 1, 1, 1, wait")
    expect game.turns_shown().ends_with([4, 6])
    expect game.turn(6).news().has("C/D 6-10 is open again.")
  })
}

test "news that was already on the screen doesn't end a wait" with scenarios {
  with_game(() => {
    game = play("--seed 1", "{"1, ".repeat(6)}wait")
    expect game.turns_shown().ends_with([7, 9])
    expect game.turn(7).news() == ["Joy opens the trunk at E3.", "Kit comes out of the store."]
    expect game.turn(9).news() == ["Joy only left a bag at E3, and goes back inside."]
  })
}

test "a wait outlasts a rival being stuck, and tells of it when the rival parks" with scenarios {
  with_game(() => {
    game = play("--seed 10", "{"1, ".repeat(18)}wait")
    expect game.turns_shown().ends_with([19, 21])
    expect game.turn(21).news() == [
      "Rex is stuck behind a shopper's car.",
      "Rex parks in B2, 5 steps from the door, on turn 20: 120 points!",
    ]
  })
}

test "a wait ends when a rival sets a cone" with scenarios {
  with_game(() => {
    game = play("--seed 23", "{"1, ".repeat(16)}wait")
    expect game.turns_shown().ends_with([17, 19])
    expect game.turn(19).news() == ["Rex pays 10 points to close C/D 1-5 until the end of turn 22."]
  })
}

test "a wait ends with the round" with scenarios {
  with_game(() => {
    game = play("--seed 8", "{"1, ".repeat(38)}wait, Enter")
    expect game.turns_shown().ends_with([39, none, 1])
    expect game.closing().says("\nScores: Rex 100, You 0, Zoe -10\n")
    expect game.turn(1, round: 2).says("\nYour move? ")
  })
}

test "a player who waits is honked onward like one who types 0, and goes on waiting"
    with scenarios {
  with_game(() => {
    game = play("--seed 12", "wait, wait")
    expect game.turns_shown() == [1, 3, 7]

    (third, next) = (game.turn(3), game.turn(7))
    expect third.says("\nYou: must move on ") and third.at(12, 2) == "YOU"
    expect next.at(12, 4) == "YOU"

    honk = "HONK! You have stood still too long."
    expect next.news() == [honk, honk, "Kit comes out of the store."]
    expect play("--seed 12", "0, ".repeat(6)).turn(7).text
      == next.text.replace("* {honk}\n* {honk}", "* {honk}")
  })
}

test "a waiting car that's honked to a free space parks there" with scenarios {
  with_game(() => {
    game = play("--seed 22 --rounds 1", "wait, ".repeat(13))
    expect game.screens.size == 14
    expect game.screens[12].text.ends_with("\nYour move? 0, 1 (parks in H10)\n")
    expect game.closing().news() == [
      "HONK! You have stood still too long.",
      "You park in H10, 17 steps from the door, on turn 27: 51 points!",
    ]
  })
}

test "the rules say that a honk moves a waiting car, at the start and in help" with scenarios {
  with_game(() => {
    game = play(each("--seed 12", "--no-cones --seed 12"), "1, 1, 1, wait, help")
    line = "\n      wait      play 0 until something happens. A honk still rolls you onward\n"
    expect game.printed.count(line) == 2 and not game.printed.contains("stay where you are")

    expect game.turns_shown().ends_with([4, 7])
    expect game.turn(4).at(12, 5) == "YOU" and game.turn(7).at(12, 6) == "YOU"
    expect game.turn(7).news().has("HONK! You have stood still too long.")
  })
}

// The column of the player's car, for each line of the map.
fn player_on(shown: Screen) -> List<Int?> { shown.map().map(line => line.find_bytes("YOU")) }

type Moves = List<Move> where it.size <= 6

test "whenever a wait moves the player's car, the rules' line on wait has warned of the cause" (
  seed: Int,
  moves: Moves,
) with scenarios {
  with_game(() => {
    typed = moves.map(move => screen.move_name(move)) + ["wait"]
    game = play("--seed={seed} --rounds 1", typed.join(", "))
    rule =
      game.printed.lines().first_where(it => it.starts_with("      wait ")) else panic("no line")
    [.., waited, next] = game.screens else panic("too few")
    if next.says("\nYour move? ") and player_on(next) != player_on(waited) {
      expect next.news().has("HONK! You have stood still too long.")
      expect rule.contains("honk")
    }
  })
}

test "news that reads the same as the last screen's is fresh, and ends a wait" with scenarios {
  with_game(() => {
    game = play("--seed 57", "wait, ".repeat(17))
    expect game.turns_shown().ends_with([32, 33])
    expect game.turn(32).news() == ["The car in F8 can't back out, with another alongside."]
    expect game.turn(33).news() == game.turn(32).news()
  })
}

const readme: [u8] = embed "../README.md"

test "the first round in README.md goes as shown" with scenarios {
  with_game(() => {
    text = readme.utf8() else panic("it isn't text")
    (arguments, opening, ending) = ("--seed 367 --rounds 1", "2, 3w, 2, 1, 0, 0, 1", "0, 0, 1, 1")
    expect text.contains("tmp/main {arguments}\n")
    for moves in [opening, ending] { expect text.contains("`{moves.replace(", ", "`, `")}`.") }

    [_, asked, _, hinted, _, closing, _] = text.split_text("```\n").list() else panic("not three")
    game = play(arguments, "{opening}, hint, {ending}")
    expect "== {game.turn(8).text}" == "{asked}{hinted}"
    expect "== {game.closing().text}" == closing
  })
}
