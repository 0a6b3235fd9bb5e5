// Draws the lot as lines of plain text.
import ./grid { Cell, Space }
import ./round { View }
import ./shoppers { Sighting }
import ./traffic { Move, Option }

const cell_width = 5
const margin = 7

// What the player types to make this move.
pub fn move_name(move: Move) -> Text { "{move.speed}{move.turn?.letter else ""}" }

// A space where something is happening. Returns none for an ordinary parked car.
fn notable_stall(view: View, space: Space) -> Text? {
  match view.lot.stalls[space] {
    :occupied => {
      is_loading = view.shoppers.any(it => it.stage is :loading(car, _) and car == space)
      if is_loading { "???" } else { none }
    }
    :reversing => "!!!"
    :free => "[ ]"
    :taken(driver) => "[{driver.title[..1]}]"
  }
}

// What has to stay visible in this cell, even if a shopper is standing there.
fn foreground(view: View, options: [Option], cell: Cell) -> Text? {
  if view.lot.car_at(cell) is some(car) { return car.driver?.badge else "car" }
  if options.first_where(option => option.trip.car.at == cell) is some(option) {
    return " {move_name(option.move)}"
  }

  notable_stall(view, try grid.space_at(cell))
}

// A parked car or the arrows, with the initials of the shoppers who have walked by.
fn background(view: View, cell: Cell) -> Text {
  passed = view.shoppers.filter(shopper => shopper.stage is :walking(trail) and trail.has(cell))
  footprints = passed.last_items(2).map(shopper => shopper.name[..1].lower_ascii()).join("")
  if cell.is_road() {
    arrows =
      cell.arrows().map(way => if view.lot.cone_on(cell, way) is none { way.arrow } else { "x" })
    return " {arrows.join("")}{footprints}"
  }

  if grid.space_at(cell) is none { return " {footprints}" }
  if footprints.is_empty() { "[#]" } else { "[{footprints}]" }
}

fn position(shopper: Sighting) -> Cell? {
  match shopper.stage {
    :walking(trail) => try trail.last()
    :loading(space, _) | :going_back(space) => grid.cell_of(space)
    :indoors | :starting_engine(_) | :gone(_) => none
  }
}

fn draw_cell(view: View, options: [Option], cell: Cell) -> Text {
  names = view.shoppers.filter(shopper => position(shopper) == cell).map(shopper => shopper.name)
  initials = names.map(name => name[..1]).join("")
  if foreground(view, options, cell) is some(front) {
    return match names.size {
      0 => front
      1 => "{front}@{initials}"
      else => "{front}{initials[..2]}"
    }
  }

  match names {
    [] => background(view, cell)
    [name] => "@{name}"
    else => "@{initials}"
  }
}

fn column_numbers() -> Text {
  var line = " ".repeat(margin)
  for x in 0..grid.width {
    number = grid.space_at(Cell { x, y: 0 }).map(space => " {grid.column_number(space)}")
    line.add((number else "").pad_end(cell_width))
  }

  line.trim_end()
}

fn row_label(y: grid.Y) -> Text {
  landmark = if y == grid.door.y { "DOOR" } else if y == grid.exit.y { "exit" } else { "" }
  letter = grid.space_at(Cell { x: 1, y }).map(space => grid.row_letter(space)) else ""
  "{letter.pad_end(2)}{landmark}".pad_end(margin)
}

// Each option is written in the cell where it would take the player.
pub fn map(view: View, options: [Option]) -> List<Text> {
  var lines: List<Text> = [column_numbers()]
  for y in 0..grid.height {
    var line = row_label(y)
    for x in 0..grid.width {
      line.add(draw_cell(view, options, Cell { x, y }).pad_end(cell_width))
    }

    lines.push(line.trim_end())
  }

  lines
}
