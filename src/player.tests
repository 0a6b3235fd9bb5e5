// Types lines into the real game, and picks out the screens that it prints, for tests.
import server/scenarios { run_command }
import ./grid { Cell }

// What's printed from one heading up to the next.
pub data Screen {
  round: Int,
  turn: Int?,  // This is none on a round's closing screen.
  text: Text,
}

pub data Game { printed: Text, screens: List<Screen> }

// Types the Enter that starts a game, and then these lines. They're separated by commas, and an
// empty one is written as Enter, as in "2w, Enter, cone C1".
pub fn play(arguments: Str, typed: Str) -> Game {
  entries = "Enter, {typed}".split(',').map(it => "{it.trim()}").filter(it => not it.is_empty())
  input = entries.map(it => "{if it == "Enter" { "" } else { it }}\n").join("")
  result = run_command(arguments, input)
  expect result.exit_code == 0 and result.stderr == ""
  screens = result.stdout.split_text("\n== ").list()[1..].map(it => Screen.read(it))
  Game { printed: result.stdout, screens }
}

fn Screen.read(text: Str) -> Screen {
  match text.cut('\n').0.words().list() {
    ["Round", round, "of", _, "turn", turn, "of", "40", "=="] => Screen {
      round: to_number(round),
      turn: to_number(turn),
      text,
    }
    ["Round", round, "of", _, "is", "over", "=="] => Screen {
      round: to_number(round),
      turn: none,
      text,
    }
    else => panic("a screen has no heading")
  }
}

fn to_number(word: Str) -> Int { word.to_int() else panic("a heading has no number") }

// The last screen of that turn. There are two if the player set a cone on it.
pub fn Game.turn(self, turn: Int, round: Int = 1) -> Screen {
  @screens.last_where(it => it.round == round and it.turn == turn) else panic("it wasn't shown")
}

// The closing screen of the first round.
pub fn Game.closing(self) -> Screen {
  @screens.first_where(it => it.turn is none) else panic("the round isn't over")
}

// The turn of each screen, in order, with none for a closing screen.
pub fn Game.turns_shown(self) -> List<Int?> { @screens.map(it => it.turn) }

pub fn Game.news(self) -> List<Text> { @screens.flat_map(it => it.news()) }

pub fn Screen.says(self, phrase: Str) -> Bool { @text.contains(phrase) }

fn Screen.lines_after(self, prefix: Str) -> List<Text> {
  @text.lines().filter_map(line => line.strip_prefix(prefix).map(it => "{it}"))
}

pub fn Screen.news(self) -> List<Text> { @lines_after("* ") }

// What each hint on this screen would play.
pub fn Screen.advice(self) -> List<Text> {
  @lines_after("The computer would play ")
    .map(it => "{it.strip_suffix(".") else panic("it has no period")}")
}

pub fn Screen.map(self) -> List<Text> { @text.lines()[1..=1 + grid.height].map(it => "{it}") }

pub fn Screen.at(self, x: grid.X, y: grid.Y) -> Text { text_in(@map(), Cell { x, y }) }

// What the lines of a map draw in this cell.
pub fn text_in(lines: [Text], cell: Cell) -> Text {
  start = 7 + 5 * cell.x
  lines[cell.y + 1].pad_end(start + 5)[start..start + 5].trim()
}
