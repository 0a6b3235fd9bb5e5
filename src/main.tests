// These tests run the real main on a simulated machine.
import server/scenarios { CommandResult, run_command }

fn with_game(scene: fn()) { scenarios.run(main, autostart: false, scene) }

// What the game prints when these lines are typed after the Enter that starts it.
fn transcript(arguments: Str, lines: Str) -> Text {
  result = run_command(arguments, input: "\n{lines}")
  expect result.exit_code == 0 and result.stderr == ""
  result.stdout
}

test "a game has three rounds, and a seed repeats it" with scenarios {
  with_game(() => {
    moves = "3w\n".repeat(130)
    printed = transcript("--seed 7", moves)
    expect printed.count("Scores: ") == 3 and printed.contains("== Round 3 of 3 is over ==")
    expect printed.count("left circling") + printed.count(" points!") == 3 * 3
    expect printed.contains(" wins!\n") or printed.contains("You win!\n")
    expect transcript("--seed 7", moves) == printed
  })
}

test "quit, or the end of the input, ends the game" with scenarios {
  with_game(() => {
    expect transcript("--seed 7", each("", "quit\n3\n")).ends_with(
      "Your move? 0, 1, 2\nYou give up and drive home.\nTo meet the same shoppers again, pass --seed 7.\n"
    )
  })
}

test "help and mistakes cost no turn" with scenarios {
  with_game(() => {
    printed = transcript("--seed 7", "help\n9\nleft\n")
    expect printed.count("FOLLOWING THE SHOPPER") == 2 and printed.count(words.not_understood) == 2
    expect not printed.contains("turn 2 of 40")
  })
}

test "a hint costs no turn, and knows nothing of a shopper who hasn't taken a step" with scenarios {
  with_game(() => {
    printed = transcript("--seed {each(1..=3)}", "hint\n")
    expect printed.contains("2 of the 4 shoppers still to finish will drive off.")
    expect printed.contains("Amy's car: it could be any\nThe computer would play ")
    expect not printed.contains("turn 2 of 40")
  })
}

test "Enter keeps the speed" with scenarios {
  with_game(() => {
    expect transcript("--seed 7", "2\n\n\n") == transcript("--seed 7", "2\n2\n2\n")
  })
}

test "a player who stays put is honked onward" with scenarios {
  with_game(() => {
    printed = transcript("--seed 7", "0\n0\n0\n")
    expect printed.contains("You: must move on") and printed.contains("Your move? 1\n")
    expect printed.count("* HONK! You have stood still too long.") == 1
  })
}

test "bad options are refused" with scenarios {
  with_game(() => {
    expect run_command(each("--rounds 0", "--seed x", "extra")).exit_code == 2
  })
}
