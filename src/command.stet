// Reads the lines that the player types.
import ./grid { Heading, Space }
import ./traffic { Move, Speed }

pub type Command =
  | drive(Move)
  | keep_going
  | cone(Space?)  // This holds none unless the line names exactly one space.
  | wait
  | hint
  | help
  | quit

// Returns none for a line that isn't a command.
pub fn parse(line: [u8]) -> Command? {
  text = line.utf8_lossy().trim().lower_ascii()
  if text.words().first() == "cone" { return :cone(parse_space(text.trim_prefix("cone").trim())) }

  match text {
    "" => :keep_going
    "wait" => :wait
    "hint" => :hint
    "help" | "?" => :help
    "quit" | "q" => :quit
    else => :drive(try parse_move(text))
  }
}

// Reads a speed, and perhaps a direction, as in "3", "3s" or "3 south".
fn parse_move(text: Str) -> Move? {
  speed = try Speed.of(try (try text.get(0)).to_digit(10))
  word = text[1..].trim()
  if word.is_empty() { return Move { speed } }
  Move { speed, turn: try Heading.all.first_where(way => word == way.letter or word == way.name) }
}

fn parse_space(name: Str) -> Space? {
  try grid.spaces.first_where(space => name.equals_no_case_ascii(grid.space_name(space)))
}
