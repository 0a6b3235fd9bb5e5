// Reads the lines that the player types.
import ./grid { Heading }
import ./traffic { Move, Speed }

pub type Command = drive(Move) | keep_going | hint | help | quit

// Returns none for a line that isn't a command.
pub fn parse(line: [u8]) -> Command? {
  text = (try line.utf8()).trim().lower_ascii()
  match text {
    "" => :keep_going
    "hint" => :hint
    "help" | "?" => :help
    "quit" | "q" => :quit
    else => :drive(try parse_move(text))
  }
}

// Reads a speed, and perhaps a direction, as in "3", "3s" or "3 south".
fn parse_move(text: Str) -> Move? {
  speed = try Speed.of(try (try text.get(0)).to_digit(10))
  word = text[1..].trim()
  if word.is_empty() { return Move { speed } }
  Move { speed, turn: try Heading.all.first_where(way => word == way.letter or word == way.name) }
}
