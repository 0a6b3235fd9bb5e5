// Draws the lot as lines of plain text.
import ./grid { Cell }

// Each cell is drawn as three characters for the ground, and two for whoever is walking there.
const cell_width = 5
const margin = 7

fn ground(cell: Cell) -> Text {
  if grid.space_at(cell) is not none { return "[#]" }
  " {cell.arrows().map(heading => heading.arrow).join("")}"
}

fn column_numbers() -> Text {
  var line = " ".repeat(margin)
  for x in 0..grid.width {
    number = grid.space_at(Cell { x, y: 0 }).map(space => " {grid.column_number(space)}")
    line.add((number else "").pad_end(cell_width))
  }

  line.trim_end()
}

fn row_label(y: grid.Y) -> Text {
  landmark = if y == grid.door.y { "DOOR" } else if y == grid.exit.y { "exit" } else { "" }
  letter = grid.space_at(Cell { x: 1, y }).map(space => grid.row_letter(space)) else ""
  "{letter.pad_end(2)}{landmark}".pad_end(margin)
}

pub fn map() -> List<Text> {
  var lines: List<Text> = [column_numbers()]
  for y in 0..grid.height {
    var line = row_label(y)
    for x in 0..grid.width { line.add(ground(Cell { x, y }).pad_end(cell_width)) }
    lines.push(line.trim_end())
  }

  lines
}
