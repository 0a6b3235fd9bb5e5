import ./screen

test "every move can be typed as the map shows it" (move: Move) {
  expect parse(screen.move_name(move)) == :drive(move)
}

test "case and blanks don't matter, and a direction may be spelled out" {
  expect parse(each("2w", " 2 W ", "2 west", "2West")) == :drive(Move { speed: 2, turn: :west })
  expect parse(each("", "  ")) == :keep_going
  expect parse(each("q", "QUIT")) == :quit
  expect parse(each("?", "Help")) == :help
  expect parse(" HINT") == :hint
}

test "wait has no short form, and takes nothing after it" {
  expect parse(each("wait", "WAIT", " Wait ")) == :wait
  expect parse(each("w", "wai", "waiting", "wait 2", "wait s", "0 wait")) is none
}

test "a cone can name any space, in either case" {
  space = each(grid.spaces)
  expect parse("cone {grid.space_name(space)}") == :cone(space)
  expect parse(" CONE\t {grid.space_name(space).lower_ascii()} ") == :cone(space)
}

test "a cone that doesn't name exactly one space names none" {
  expect parse(
    each(
      "cone",
      "cone I3",
      "cone D11",
      "cone D0",
      "cone D08",
      "cone D 8",
      "cone D8 E3",
      "cone é",
      "cone cone D8",
    )
  ) == :cone(none)
  expect parse(concat(["cone ", [255]])) == :cone(none)
}

test "anything else is refused" {
  expect parse(each("4", "-1", "11", "s", "2x", "2 s s", "é", "2é", "cones", "coneD8")) is none
  expect parse([255]) is none
}

test "no line makes the parser panic" (line: List<u8>) { _ = parse(line) }
