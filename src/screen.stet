// Draws the lot as lines of plain text.
import ./grid { Cell, Space }
import ./round { View }
import ./shoppers { Sighting }
import ./traffic { Move, Option }

// Each cell has three characters for the ground or a car, and two for shoppers and their
// footprints.
const ground_width = 3
const cell_width = 5
const margin = 7

// What the player types to make this move.
pub fn move_name(move: Move) -> Text { "{move.speed}{move.turn?.letter else ""}" }

fn stall(view: View, space: Space) -> Text {
  match view.lot.stalls[space] {
    :occupied => if view.shoppers.any(it => it.stage is :loading(car, _) and car == space) {
      "???"
    } else {
      "[#]"
    }
    :reversing => "!!!"
    :free => "[ ]"
    :taken(driver) => "[{driver.title[..1]}]"
  }
}

fn ground(view: View, options: [Option], cell: Cell) -> Text {
  if view.lot.car_at(cell) is some(car) { return car.driver?.badge else "car" }
  if options.first_where(option => option.trip.car.at == cell) is some(option) {
    return " {move_name(option.move)}"
  }

  if grid.space_at(cell) is some(space) { return stall(view, space) }
  " {cell.arrows().map(heading => heading.arrow).join("")}"
}

fn position(shopper: Sighting) -> Cell? {
  match shopper.stage {
    :walking(trail) => try trail.last()
    :loading(space, _) | :going_back(space) => grid.cell_of(space)
    :indoors | :starting_engine(_) | :gone => none
  }
}

// Shoppers' initials are in capitals where they stand, and in lower case where they've walked.
fn on_foot(view: View, cell: Cell) -> Text {
  here = view.shoppers.filter(shopper => position(shopper) == cell)
  match here {
    [] => {
      passed = view.shoppers.filter(shopper => shopper.stage is :walking(trail) and trail.has(cell))
      passed.last_items(2).map(shopper => shopper.name[..1].lower_ascii()).join("")
    }
    [only] => "@{only.name[..1]}"
    [first, second, ..] => "{first.name[..1]}{second.name[..1]}"
  }
}

fn column_numbers() -> Text {
  var line = " ".repeat(margin)
  for x in 0..grid.width {
    number = grid.space_at(Cell { x, y: 0 }).map(space => " {grid.column_number(space)}")
    line.add((number else "").pad_end(cell_width))
  }

  line.trim_end()
}

fn row_label(y: grid.Y) -> Text {
  landmark = if y == grid.door.y { "DOOR" } else if y == grid.exit.y { "exit" } else { "" }
  letter = grid.space_at(Cell { x: 1, y }).map(space => grid.row_letter(space)) else ""
  "{letter.pad_end(2)}{landmark}".pad_end(margin)
}

// Each option is written in the cell where it would take the player.
pub fn map(view: View, options: [Option]) -> List<Text> {
  var lines: List<Text> = [column_numbers()]
  for y in 0..grid.height {
    var line = row_label(y)
    for x in 0..grid.width {
      cell = Cell { x, y }
      line.add(
        (ground(view, options, cell).pad_end(ground_width) + on_foot(view, cell)).pad_end(
          cell_width
        )
      )
    }

    lines.push(line.trim_end())
  }

  lines
}
