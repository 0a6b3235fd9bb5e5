// These tests run the real main on a simulated machine.
import server/scenarios { CommandResult, run_command }
import ./grid
import ./script { Script, Typed }

fn with_game(scene: fn()) { scenarios.run(main, autostart: false, scene) }

// What the game prints when these lines are typed after the Enter that starts it.
fn transcript(arguments: Str, lines: Str) -> Text {
  result = run_command(arguments, input: "\n{lines}")
  expect result.exit_code == 0 and result.stderr == ""
  result.stdout
}

test "a game has three rounds, and a seed repeats it" with scenarios {
  with_game(() => {
    moves = "3w\n".repeat(130)
    printed = transcript("--seed 7", moves)
    expect printed.count("Scores: ") == 3 and printed.contains("== Round 3 of 3 is over ==")
    expect printed.count("left circling") + printed.count(" points!") == 3 * 3
    expect printed.contains(" wins!\n") or printed.contains("You win!\n")
    expect transcript("--seed 7", moves) == printed
  })
}

test "quit, or the end of the input, ends the game" with scenarios {
  with_game(() => {
    expect transcript("--seed 7", each("", "quit\n3\n")).ends_with(
      "Your move? 0, 1, 2\nYou give up and drive home.\nTo meet the same shoppers again, pass --seed 7.\n"
    )
  })
}

test "help and mistakes cost no turn" with scenarios {
  with_game(() => {
    printed = transcript("--seed 7", "help\n9\nleft\n")
    expect printed.count("FOLLOWING THE SHOPPER") == 2 and printed.count(words.not_understood) == 2
    expect not printed.contains("turn 2 of 40")
  })
}

test "a hint costs no turn, and knows nothing of a shopper who hasn't taken a step" with scenarios {
  with_game(() => {
    printed = transcript("--seed {each(1..=3)}", "hint\n")
    expect printed.contains("2 of the 4 shoppers still to finish mean to drive off.")
    expect printed.contains("Amy's car: it could be any\nThe computer would play ")
    expect not printed.contains("turn 2 of 40")
  })
}

test "Enter keeps the speed" with scenarios {
  with_game(() => {
    expect transcript("--seed 7", "2\n\n\n") == transcript("--seed 7", "2\n2\n2\n")
  })
}

test "a player who stays put is honked onward" with scenarios {
  with_game(() => {
    printed = transcript("--seed 7", "0\n0\n0\n")
    expect printed.contains("You: must move on") and printed.contains("Your move? 1\n")
    expect printed.count("* HONK! You have stood still too long.") == 1
  })
}

test "bad options are refused" with scenarios {
  with_game(() => {
    expect run_command(each("--rounds 0", "--seed x", "extra")).exit_code == 2
  })
}

// The hint on this turn of the first round, for a player who has typed 0 on every turn before it.
fn hint_on_turn(seed: Int, turn: Size) -> Text {
  printed = transcript("--seed {seed}", "{"0\n".repeat(turn - 1)}hint\n")
  printed.cut_text("== Round 1 of 3, turn {turn} of 40 ==").1 else panic("the round ended early")
}

test "a hint leaves out the cars that other shoppers have just opened" with scenarios {
  with_game(() => {
    expect hint_on_turn(40, 11).contains("\nKit's car: A2 29%, A3 20%, A4 15%, A6 6%, B1 5%\n")
    expect hint_on_turn(443, 9).contains("\nJoy's car: A5 8%, A6 8%, A4 8%, A7 8%, B4 7%\n")
  })
}

test "a hint gives nothing away when another shopper is a step from their car" with scenarios {
  with_game(() => {
    expect hint_on_turn(443, 8).contains("\nJoy's car: B3 6%, A9 5%, A8 5%, A10 5%, A7 4%\n")
  })
}

test "a hint leaves out a car where another shopper left a bag" with scenarios {
  with_game(() => {
    expect hint_on_turn(1, 11).contains("\nKit's car: E4 6%, E5 5%, F1 4%, E6 4%, E7 3%\n")
    expect hint_on_turn(118, 12).contains("\nKit's car: A1 7%, C2 7%, B2 6%, C3 6%, B3 5%\n")
  })
}

test "a car that was opened in one round can be anyone's in the next" with scenarios {
  with_game(() => {
    first_round = transcript("--seed 2 --rounds 1", "0\n".repeat(40))
    expect first_round.contains("Pam only left a bag at G1")

    moves = "0\n".repeat(first_round.count("Your move?"))
    printed = transcript("--seed 2", "{moves}\n0\n0\n0\nhint\n")
    (_, some(turn)) = printed.cut_text("== Round 2 of 3, turn 4 of 40 ==") else panic("no turn 4")
    expect turn.contains("\nAmy's car: G1 5%, F1 5%, H1 5%, H2 4%, H3 4%\n")
  })
}

// A game of one round, for a player who types these words, one to a line.
fn one_round(seed: Int, typed: Str) -> Text {
  transcript("--seed {seed} --rounds 1", typed.replace(" ", "\n"))
}

// The same without cones, for positions that a rival's cone would keep the round from reaching.
fn plain_round(seed: Int, typed: Str) -> Text {
  transcript("--no-cones --seed {seed} --rounds 1", typed.replace(" ", "\n"))
}

test "a computer driver takes the space at hand when there's no better one" with scenarios {
  (seed, news) = each(
    (2785, "Rex parks in E6, 8 steps from the door, on turn 20: 108 points!"),
    (970, "Rex parks in E8, 10 steps from the door, on turn 19: 103 points!"),
    (390, "Rex parks in E1, 2 steps from the door, on turn 8: 168 points!"),
  )
  with_game(() => { expect plain_round(seed, "0 ".repeat(40)).contains(news) })
}

test "a hint takes the space at hand when there's no better one" with scenarios {
  with_game(() => {
    moves = "2 2w 2 2 2s 1 2 3 3 3"
    expect plain_round(1489, "{moves} hint").contains("The computer would play 2e.")
    expect plain_round(1489, "{moves} 2e")
      .contains("You park in E1, 2 steps from the door, on turn 11: 159 points!")
  })
}

test "a hint holds out for a better space that's sure to open" with scenarios {
  with_game(() => {
    printed = plain_round(213, "2 2w 1 2 1 0 1 2 3 0 1 1 1 0 1 0 0 1 2 2 hint")
    (_, some(turn)) = printed.cut_text("turn 21 of 40") else panic("the round ended early")
    expect turn.contains(" 3 (parks in A8)") and turn.contains("The computer would play ")
    expect not turn.contains("The computer would play 3.")
  })
}

// The same, for a player who types these moves, then closes an aisle, and then goes on.
fn round_with_a_cone(seed: Int, before: Str, space: Str, after: Str) -> Text {
  lines = [before.replace(" ", "\n"), "cone {space}", after.replace(" ", "\n")]
  transcript("--seed {seed} --rounds 1", lines.join("\n"))
}

test "a hint doesn't stop where a cone could shut it out of a last space that it has won"
    with scenarios {
  with_game(() => {
    printed = round_with_a_cone(
      8000,
      "2 3w 3 0 0 1s 1 1 0 0 1e 0 0 1 2 3",
      "E1",
      "3 3 2 2 2 3 hint 3e hint 1",
    )
    (_, some(ending)) = printed.cut_text("turn 23 of 40") else panic("the round ended early")
    expect ending.lines().filter_map(line => line.strip_prefix("The computer would play "))
      == ["3e.", "1."]
    expect ending.contains("You park in E2, 3 steps from the door, on turn 24: 116 points!")
  })
}

test "Rex doesn't stop where a cone could shut him out of a last space that he has won"
    with scenarios {
  with_game(() => {
    expect round_with_a_cone(961, "2 2w 2 2 0 0 1 2 3 3 3 3 3s 3 0 0 1 2 3 3", "E1", "0")
      .contains("Rex parks in F3, 6 steps from the door, on turn 21: 113 points!")
  })
}

test "a hint doesn't go around for a space beyond a free one that the player is closest to"
    with scenarios {
  (seed, before, after, parking) = each(
    (69162, "2 2w 3 1 0 0 1s 1 0 1 2 0", "1 2 3 2 2 2 0 1 2 3 2 2 hint 2s 3w 1", "27: 99 points!"),
    (29583, "2 2w 2 0 0 1 1 0 0 1s 2 0 0", "1 2 3 3 3 3 3 3 3 hint 2s 2w", "24: 108 points!"),
  )
  with_game(() => {
    printed = round_with_a_cone(seed, before, "C1", after)
    expect printed.contains("The computer would play 2s.")
    expect printed.lines().any(line => line.starts_with("* You park") and line.ends_with(parking))
  })
}

test "Rex doesn't go around for a space beyond a free one that he's closest to" with scenarios {
  with_game(() => {
    printed = round_with_a_cone(49177, "2 2w 2 2 0 0 1s 1 1 0 0 1e 2 1", "C1", "0 1 2 3 3 3 3 3")
    (_, some(turn)) = printed.cut_text("turn 23 of 40") else panic("the round ended early")
    expect turn.contains("Rex: south at ")
  })
}

test "Zoe parks when a driver is holding up the car that has to clear a better space"
    with scenarios {
  with_game(() => {
    expect one_round(5652, "2 3w 3 1s 1 0 0 1 1e 0 1 2 1 0 1 2 3 2 1 2 0 0")
      .contains("Zoe parks in H6, 13 steps from the door, on turn 22: 82 points!")

    (before, after) = ("2 3w 1 2 0 0 1s 2 0 1e 2 3 3 3 1 0 0", "1 1 2 3 3 3e 2 1 0 1 0 1s 2 0")
    expect round_with_a_cone(368858, before, "E1", after)
      .contains("Zoe parks in H7, 14 steps from the door, on turn 31: 51 points!")
    expect round_with_a_cone(1330033, "2 3w 2 2 3 3 3 1 2 2 3 3 2 0", "E1", "0 1")
      .contains("Zoe parks in H3, 9 steps from the door, on turn 16: 116 points!")
  })
}

test "a hint still holds out for a facing space that could score a little more" with scenarios {
  with_game(() => {
    printed = one_round(1308252, "2 2w 2 2 0 1s 2 3 1 2 2 2 hint")
    expect printed.contains(" 3e (parks in F1)\n") and printed.contains("would play 1.\n")
  })
}

test "news that happens three times is told three times" with scenarios {
  with_game(() => {
    printed = plain_round(1109, "0 ".repeat(40))
    (_, some(closing)) = printed.cut_text("== Round 1 of 1 is over ==") else panic("it isn't over")
    expect closing.contains("You park in G9, 14 steps from the door, on turn 30:")
    expect closing.count("* The car in F8 can't back out, with another alongside.\n") == 3
  })
}

// What's printed on one turn of a round, for a player who types `hint` and then 0 on every turn.
fn turn_with_hints(seed: Int, turn: Size) -> Text {
  screens = one_round(seed, "hint 0 ".repeat(turn)).split_text("\n== ").map(it => "{it}")
  screens[turn]
}

test "the screen says how many shoppers mean to drive off" with scenarios {
  (turn, line) = each(
    (1, "2 of the 4 shoppers still to finish mean to drive off."),
    (5, "1 of the 3 shoppers still to finish means to drive off."),
    (13, "The one shopper still to finish means to drive off."),
  )
  with_game(() => { expect turn_with_hints(390, turn).contains("\n{line}\n") })
}

test "the screen doesn't say that no more cars will leave while one is backing out" with scenarios {
  with_game(() => {
    [.., lights, free] = screens_for(List.filled(14, "1"), "--seed 7") else panic("too few")
    expect lights.contains("turn 14 of 40") and free.contains("turn 15 of 40")
    expect news_on(lights).has("Amy gets in. Reversing lights at F7!")
    expect lights.contains("\nNo other cars will leave.\n") and not lights.contains("No more")
    expect news_on(free).has("A car backs out, and F7 is free!")
    expect free.contains("\nNo more cars will leave.\n") and not free.contains("No other")
  })
}

test "a hint for a shopper who hasn't taken a step allows for an opened car" with scenarios {
  with_game(() => {
    expect turn_with_hints(390, 1).contains("\nAmy's car: it could be any\n")
    expect turn_with_hints(390, 3)
      .contains("\nJoy's car: it could be any that hasn't been opened\n")
  })
}

test "all three tie if nobody parks" with scenarios {
  with_game(() => {
    expect plain_round(766, "1 ".repeat(40))
      .contains("Scores: You 0, Rex 0, Zoe 0\nIt's a tie: You, Rex and Zoe.\n")
  })
}

test "each total is the sum of the points that were announced or paid, in all rounds so far"
    with scenarios {
  with_game(() => {
    printed = transcript("--seed {each(1..=4)} --rounds 4", "3w\n".repeat(170))
    var totals: Totals = [0, 0, 0], rounds = 0
    for line in printed.lines() {
      if line.words().list() is ["*", name, .., points, "points!"] {
        driver = Driver.all.first_where(it => it.title == name) else panic("no such driver")
        totals[Int(driver)] += points.to_int() else panic("not a number")
      }

      if line.words().list() is ["*", name, "pay" | "pays", "10", "points", ..] {
        driver = Driver.all.first_where(it => it.title == name) else panic("no such driver")
        totals[Int(driver)] -= 10
      }

      if line.starts_with("Scores: ") {
        expect line == words.standings(totals)
        rounds += 1
      }
    }

    expect rounds == 4 and totals.any(total => total > 200)  // That takes more than one parking.
    expect printed.contains("{words.standings(totals)}\n{words.verdict(totals)}\nTo meet")
  })
}

fn expect_the_script(seed: Int, habits: [Typed], has_cones: Bool = true) {
  script = Script.of_a_game(seed, habits, has_cones)
  flag = if has_cones { "" } else { " --no-cones" }
  result = run_command("--seed={seed}{flag}", input: "{script.typed.join("\n")}\n")
  expect result == CommandResult { exit_code: 0, stdout: "{script.printed.join("\n")}\n" }
}

type Habits = List<Typed> where it.size <= 6

test "a game prints each view, and each piece of news once and in order, and nothing more" (
  seed: Int,
  habits: Habits,
  move: Move,
  has_cones: Bool,
) with scenarios {
  set_time_limit(120s)
  with_game(() => expect_the_script(seed, habits + [:move(move)], has_cones))
}

test "a game follows the script for a player who types everything" with scenarios {
  habits: List<Typed> = [
    :hint,
    :move(Move { speed: 3, turn: :west }),
    :mistake,
    :enter,
    :help,
    :cone(37),
  ]
  with_game(() => expect_the_script(each(1..=3), habits, each(true, false)))
}

test "a game follows the script when the same news comes again and again" with scenarios {
  with_game(() => expect_the_script(1109, [:move(Move { speed: 0 })], has_cones: false))
}

test "a game follows the script for a player who keeps waiting" with scenarios {
  habits: List<Typed> =
    each([:wait], [:wait, :cone(37), :wait, :move(Move { speed: 3, turn: :west })])
  with_game(() => expect_the_script(each(1, 2, 1109), habits, each(true, false)))
}

test "the seed, which would give every car away, is told only at the end" with scenarios {
  with_game(() => {
    printed = transcript("", "hint\n3\n3\n")
    (_, some(ending)) = printed.cut_text("pass --seed ") else panic("no seed was told")
    expect transcript("--seed {ending.trim_suffix(".\n")}", "hint\n3\n3\n") == printed
    expect transcript("", "hint\n3\n3\n") != printed
  })
}

test "the player can quit before a round starts" with scenarios {
  with_game(() => {
    result = run_command("--seed 7", input: each("", "quit\n\n"))
    expect result.exit_code == 0
    expect result.stdout.ends_with(
      "start round 1.\nYou give up and drive home.\nTo meet the same shoppers again, pass --seed 7.\n"
    )
  })
}

test "help before a round prints the rules and asks again" with scenarios {
  with_game(() => {
    asking = "{words.instructions(has_cones: true)}\n\nPress Enter to start round 1.\n"
    ending = "You give up and drive home.\nTo meet the same shoppers again, pass --seed 5.\n"
    expect run_command("--seed 5 --rounds 1", input: "help\nhelp\nquit\n")
      == CommandResult { exit_code: 0, stdout: "{asking.repeat(3)}{ending}" }
  })
}

test "help before a later round changes nothing else" with scenarios {
  with_game(() => {
    first_round = "0\n".repeat(one_round(2, "0 ".repeat(40)).count("Your move?"))
    prompt = "Press Enter to start round 2.\n"
    plain = transcript("--seed 2", "{first_round}\n2\n")
    expect plain.contains("== Round 2 of 3, turn 2 of 40 ==")
    expect transcript("--seed 2", "{first_round}help\n\n2\n")
      == plain.replace(prompt, "{prompt}{words.instructions(has_cones: true)}\n\n{prompt}")
  })
}

test "any other line starts a round" with scenarios {
  with_game(() => {
    result = run_command("--seed 5", input: "{each("hint", "3s", "help me", "wait")}\n")
    expect result.stdout == transcript("--seed 5", "")
  })
}

// Each screen that's drawn, up to the next, for a player who types these lines.
fn screens_for(lines: [Str], arguments: Str = "--seed 12") -> List<Text> {
  transcript(arguments, "{lines.join("\n")}\n").split_text("\n== ").map(it => "{it}").split_off(1)
}

fn news_on(shown: Str) -> List<Text> {
  shown.lines().filter_map(line => line.strip_prefix("* ").map(it => "{it}"))
}

// What the map draws in this cell.
fn drawn_at(shown: Str, x: grid.X, y: grid.Y) -> Text {
  shown.lines()[y + 2].pad_end(80)[7 + 5 * x..12 + 5 * x].trim()
}

test "a cone costs no turn, and closes the aisle to its owner too" with scenarios {
  with_game(() => {
    [_, again, second, third] = screens_for(["cone D8", "2", "2w"]) else panic("there are four")
    expect again.starts_with("Round 1 of 3, turn 1 of 40 ==")
    expect news_on(again) == ["You pay 10 points to close C/D 6-10 until the end of turn 5."]
    expect again.contains("Zoe: north at 1\nCones in hand: Rex, Zoe\nClosed: C/D 6-10 to turn 5\n")
    expect drawn_at(second, 12, 4) == "YOU" and second.contains("Your move? 0, 1, 2, 3\n")
    expect drawn_at(third, 12, 6) == "YOU" and drawn_at(third, 12, 4) == "vx"
    expect third.contains("You: south at 2")
  })
}

test "a driver can wait a cone out" with scenarios {
  with_game(() => {
    [.., fifth, sixth] = screens_for(["cone D8", "1", "0", "0", "1", "0"]) else panic("too few")
    expect fifth.contains("turn 5 of 40") and fifth.contains("\nClosed: C/D 6-10 to turn 5\n")
    expect fifth.contains("Your move? 0, 1, 2\n")
    expect news_on(sixth).has("C/D 6-10 is open again.") and not sixth.contains("Closed:")
    expect sixth.contains("Your move? 0, 1, 1w\n")
  })
}

test "a driver who waits at a cone is honked past it" with scenarios {
  with_game(() => {
    [.., fourth, fifth] = screens_for(["cone D8", "2", "0", "0", "0w"]) else panic("too few")
    expect fourth.contains("turn 4 of 40") and fourth.contains("Your move? 1\n")
    expect news_on(fifth).has("HONK! You have stood still too long.")
    expect drawn_at(fifth, 12, 5) == "YOU" and fifth.contains("You: south at 1")
  })
}

test "a driver who was going straight on into a closed aisle takes the other road" with scenarios {
  with_game(() => {
    [.., again, _, fifth] = screens_for(["2", "3w", "cone C2", "2", "2"]) else panic("too few")
    expect news_on(again) == ["You pay 10 points to close C/D 1-5 until the end of turn 7."]
    expect fifth.contains("turn 5 of 40") and fifth.contains("You: south at 2")
    expect drawn_at(fifth, 6, 5) == "YOU"
  })
}

test "a driver who is already inside a closed aisle drives on" with scenarios {
  with_game(() => {
    [.., fourth] = screens_for(["2", "3w", "cone D8", "2"]) else panic("too few")
    expect fourth.contains("turn 4 of 40") and fourth.contains("You: west at 2")
    expect drawn_at(fourth, 7, 4) == "YOU"
  })
}

test "a cone that's refused costs nothing, and gets the first reason that fits" with scenarios {
  with_game(() => {
    no_space = ["cone", "cone I3", "cone D11", "cone D8 E3"]
    typed =
      no_space[..] + ["cone A2", "cone H7", "CONE e7", "cone D8", "cone E7", "cone A2", "cone"]
    [first, again] = screens_for(typed) else panic("only the cone that's set draws a screen")
    asks = "Your move? 0, 1, 2\n"
    name_one = "Name a space in the aisle to close, as in cone D8.\n{asks}"
    no_fork = "Only an aisle that begins at a fork can be closed.\n{asks}"
    used = "You've used your cone this round.\n{asks}"
    expect first.ends_with("drive off.\n{asks}{name_one.repeat(4)}{no_fork.repeat(2)}")
    expect again.contains("turn 1 of 40") and again.contains("\nClosed: E/F 6-10 to turn 5\n")
    expect again.contains("drive off.\n{asks}{used.repeat(3)}{name_one}You give up")
  })
}

test "a rival's cone is in the news, and its aisle can't be closed again" with scenarios {
  with_game(() => {
    printed = transcript("--seed 6", "{"0\n".repeat(7)}cone D8\n")
    (_, some(turn)) = printed.cut_text("turn 8 of 40") else panic("no turn 8")
    expect turn.contains("* Rex pays 10 points to close C/D 6-10 until the end of turn 11.\n")
    expect turn.contains("\nCones in hand: You, Zoe\nClosed: C/D 6-10 to turn 11\n")
    expect turn.contains("\nC/D 6-10 is already closed.\nYour move? ")
  })
}

test "a cone comes off the total, and the next round starts with every cone in hand"
    with scenarios {
  with_game(() => {
    screens = screens_for(["cone D8"] + List.filled(41, "0"))
    last = screens.find_where(it => it.starts_with("Round 1 of 3 is over")) else panic("it isn't")
    parking =
      screens[..=last].flat_map(it => news_on(it)).first_where(it => it.starts_with("You park"))
    won = parking?.words().filter_map(word => word.to_int()).last() else 0
    expect screens[last].replace("\n", ",").contains(" You {won - 10},")

    next = screens[last + 1]
    expect next.starts_with("Round 2 of 3, turn 1 of 40") and not next.contains("Closed:")
    expect next.contains("\nCones in hand: You, Rex, Zoe\n")
  })
}

test "with --no-cones, cone isn't a command, and nothing mentions cones" with scenarios {
  with_game(() => {
    printed = transcript("--no-cones --seed 12", "cone D8\ncone\nhelp\n{"hint\n0\n".repeat(130)}")
    expect printed.count(words.not_understood) == 2 and printed.count("Scores: ") == 3
    expect not printed.lower_ascii().contains("cone") and not printed.contains("Closed")
  })
}

test "a wait skips the turns that bring no news" with scenarios {
  with_game(() => {
    arguments = each("--seed 12", "--no-cones --seed 12")
    [first, _, third] = screens_for(["0", "0"], arguments) else panic("there are three")
    expect screens_for(["wait"], arguments) == [first, third]
    expect third.starts_with("Round 1 of 3, turn 3 of 40")
    expect news_on(third) == ["Joy comes out of the store."]
  })
}

test "only wait itself is a wait, and it may last a single turn" with scenarios {
  with_game(() => {
    [first, _, third] = screens_for(["wait 2", "waiting", "w", "1", "WAIT"]) else panic("not three")
    asks = "Your move? 0, 1, 2\n"
    expect first.ends_with("drive off.\n{asks}{"{words.not_understood}\n{asks}".repeat(3)}")
    expect third.starts_with("Round 1 of 3, turn 3 of 40")
    expect third.contains("\nYou: stopped ") and third.contains("\nYour move? 0, 1\n")
  })
}

test "a wait ends when an aisle is open again" with scenarios {
  with_game(() => {
    [.., fourth, next] = screens_for(["cone D8", "1", "1", "1", "wait"]) else panic("too few")
    expect fourth.starts_with("Round 1 of 3, turn 4 of 40")
    expect next.starts_with("Round 1 of 3, turn 6 of 40")
    expect news_on(next).has("C/D 6-10 is open again.")
  })
}

// The screen where the player types wait, after typing 1 on every turn before it, and the next.
fn wait_on_turn(seed: Int, turn: Size) -> (Text, Text) {
  typed = List.filled(turn - 1, "1") + ["wait"]
  [.., waited, next] = screens_for(typed, "--seed {seed}") else panic("too few")
  expect waited.starts_with("Round 1 of 3, turn {turn} of 40")
  (waited, next)
}

test "news that was already on the screen doesn't end a wait" with scenarios {
  with_game(() => {
    (waited, next) = wait_on_turn(1, 7)
    expect news_on(waited) == ["Joy opens the trunk at E3.", "Kit comes out of the store."]
    expect next.starts_with("Round 1 of 3, turn 9 of 40")
    expect news_on(next) == ["Joy only left a bag at E3, and goes back inside."]
  })
}

test "a wait outlasts a rival being stuck, and tells of it when the rival parks" with scenarios {
  with_game(() => {
    (_, next) = wait_on_turn(10, 19)
    expect next.starts_with("Round 1 of 3, turn 21 of 40")
    expect news_on(next) == [
      "Rex is stuck behind a shopper's car.",
      "Rex parks in B2, 5 steps from the door, on turn 20: 120 points!",
    ]
  })
}

test "a wait ends when a rival sets a cone" with scenarios {
  with_game(() => {
    (_, next) = wait_on_turn(23, 17)
    expect next.starts_with("Round 1 of 3, turn 19 of 40")
    expect news_on(next) == ["Rex pays 10 points to close C/D 1-5 until the end of turn 22."]
  })
}

test "a wait ends with the round" with scenarios {
  with_game(() => {
    typed = List.filled(38, "1") + ["wait", ""]
    [.., waited, closing, next] = screens_for(typed, "--seed 8") else panic("too few")
    expect waited.starts_with("Round 1 of 3, turn 39 of 40")
    expect closing.starts_with("Round 1 of 3 is over")
    expect closing.contains("\nScores: Rex 100, You 0, Zoe -10\n")
    expect next.starts_with("Round 2 of 3, turn 1 of 40") and next.contains("\nYour move? ")
  })
}

test "a player who waits is honked onward like one who types 0, and goes on waiting"
    with scenarios {
  with_game(() => {
    [_, third, next] = screens_for(["wait", "wait"]) else panic("there are three")
    expect third.contains("\nYou: must move on ") and drawn_at(third, 12, 2) == "YOU"
    expect next.starts_with("Round 1 of 3, turn 7 of 40") and drawn_at(next, 12, 4) == "YOU"

    honk = "HONK! You have stood still too long."
    expect news_on(next) == [honk, honk, "Kit comes out of the store."]
    expect screens_for(List.filled(6, "0")).last() == next.replace("* {honk}\n* {honk}", "* {honk}")
  })
}

test "the rules say that a honk moves a waiting car, at the start and in help" with scenarios {
  with_game(() => {
    printed = transcript(each("--seed 12", "--no-cones --seed 12"), "1\n1\n1\nwait\nhelp\n")
    line = "\n      wait      play 0 until something happens. A honk still rolls you onward\n"
    expect printed.count(line) == 2 and not printed.contains("stay where you are")

    [.., waited, next] = printed.split_text("\n== ").list() else panic("too few")
    expect waited.contains("turn 4 of 40") and drawn_at(waited, 12, 5) == "YOU"
    expect next.contains("turn 7 of 40") and drawn_at(next, 12, 6) == "YOU"
    expect news_on(next).has("HONK! You have stood still too long.")
  })
}

// The column of the player's car, for each line of the map.
fn player_on(shown: Str) -> List<Int?> { shown.lines()[..14].map(line => line.find_bytes("YOU")) }

type Moves = List<Move> where it.size <= 6

test "whenever a wait moves the player's car, the rules' line on wait has warned of the cause" (
  seed: Int,
  moves: Moves,
) with scenarios {
  with_game(() => {
    typed = moves.map(move => screen.move_name(move)) + ["wait"]
    printed = transcript("--seed={seed} --rounds 1", "{typed.join("\n")}\n")
    rule = printed.lines().first_where(it => it.starts_with("      wait ")) else panic("no line")
    [.., waited, next] = printed.split_text("\n== ").list() else panic("too few")
    if next.contains("\nYour move? ") and player_on(next) != player_on(waited) {
      expect news_on(next).has("HONK! You have stood still too long.")
      expect rule.contains("honk")
    }
  })
}

test "news that reads the same as the last screen's is fresh, and ends a wait" with scenarios {
  with_game(() => {
    [.., waited, next] = screens_for(List.filled(17, "wait"), "--seed 57") else panic("too few")
    expect waited.starts_with("Round 1 of 3, turn 32 of 40")
    expect next.starts_with("Round 1 of 3, turn 33 of 40")
    expect news_on(waited) == ["The car in F8 can't back out, with another alongside."]
    expect news_on(next) == news_on(waited)
  })
}

test "a hint doesn't close the player's own aisle, just to leave a rival closer" with scenarios {
  with_game(() => {
    printed = one_round(7401, "2 2w 2 2 0 1 2 3 1 2 2 2 2 hint 2s 2w")
    (_, some(ending)) = printed.cut_text("turn 14 of 40") else panic("the round ended early")
    expect ending.contains("\nThe computer would play 2s.\n")
    expect news_on(ending).has("You park in C5, 7 steps from the door, on turn 15: 127 points!")
  })
}

test "Rex goes around when he's first in line at a cone, but a rival would get there sooner"
    with scenarios {
  with_game(() => {
    (before, after) = ("2 2w 3 1 0 0 1s 1 0 1 2 0", "1 2 3 2 2 2 0 1 2 3 2 2 2s 3w 1")
    screens = round_with_a_cone(69162, before, "C1", after).split_text("\n== ").list()
    expect screens.any(it => it.contains("turn 22 of 40") and it.contains("Rex: east at 3"))
    expect news_on(screens[screens.size - 1])
      .has("Rex parks in C1, 3 steps from the door, on turn 28: 104 points!")
  })
}

test "a waiting car that's honked to a free space parks there" with scenarios {
  with_game(() => {
    [.., waited, closing] =
      screens_for(List.filled(13, "wait"), "--seed 22 --rounds 1") else panic("too few")
    expect waited.ends_with("\nYour move? 0, 1 (parks in H10)\n")
    expect closing.starts_with("Round 1 of 1 is over")
    expect news_on(closing) == [
      "HONK! You have stood still too long.",
      "You park in H10, 17 steps from the door, on turn 27: 51 points!",
    ]
  })
}

test "cones that end together are lifted oldest first, before a car backs out" with scenarios {
  with_game(() => {
    [.., before, next] =
      screens_for(List.filled(17, "1"), "--seed 46 --rounds 1") else panic("too few")
    expect before.contains("\nClosed: E/F 6-10 to turn 17, E/F 1-5 to turn 17\n")
    expect next.starts_with("Round 1 of 1, turn 18 of 40")
    expect news_on(next)
      == ["E/F 6-10 is open again.", "E/F 1-5 is open again.", "A car backs out, and E10 is free!"]
  })
}

test "? and Q before a round print the rules again and quit" with scenarios {
  with_game(() => {
    asking = "{words.instructions(has_cones: true)}\n\nPress Enter to start round 1.\n"
    ending = "You give up and drive home.\nTo meet the same shoppers again, pass --seed 5.\n"
    expect run_command("--seed 5", input: "?\nQ\n")
      == CommandResult { exit_code: 0, stdout: "{asking.repeat(2)}{ending}" }
  })
}

test "a line may end in LF or CRLF, and the last needs no ending" with scenarios {
  with_game(() => {
    printed = transcript("--seed 7", "2\n3w\n")
    expect printed.contains("turn 3 of 40")
    expect run_command("--seed 7", input: each("\r\n2\r\n3w\r\n", "\n2\n3w", "\r\n2\r\n3w"))
      == CommandResult { exit_code: 0, stdout: printed }
  })
}
