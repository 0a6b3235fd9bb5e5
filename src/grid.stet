// The ground plan, which never changes: one-way roads, and the spaces along them.
//
// Four aisles run east and west by turns, each between two rows of spaces. Three roads cross them:
// the west one runs north past the store's door, and the middle and east ones run south.

pub const width = 13
pub const height = 12
const spaces_per_row = 10
pub const space_count = 80

pub type X = Int where 0 <= it < width   // This grows to the east.
pub type Y = Int where 0 <= it < height  // This grows to the south.

// A patch of ground that's the size of one car.
pub data Cell { x: X, y: Y }

pub const door = Cell { x: 0, y: 5 }
pub const exit = Cell { x: 0, y: 10 }

pub table Heading | dx: Int | dy: Int | arrow: Str | letter: Str {
  north           | 0       | -1      | "^"        | "n"
  east            | 1       | 0       | ">"        | "e"
  south           | 0       | 1       | "v"        | "s"
  west            | -1      | 0       | "<"        | "w"
}

// Returns none at the edge of the lot.
pub fn Cell.neighbor(self, heading: Heading) -> Cell? {
  Cell { x: try X.of(@x + heading.dx), y: try Y.of(@y + heading.dy) }
}

// Whether a car may leave this cell in that direction.
pub fn Cell.has_arrow(self, heading: Heading) -> Bool {
  match heading {
    :north => @x == 0 and 1 < @y <= 10
    :south => @x is 6 | 12 and 1 <= @y < 10
    :east => @y is 1 | 7 and @x < 12
    :west => @y is 4 | 10 and @x > 0
  }
}

pub fn Cell.is_road(self) -> Bool {
  @has_arrow(:north) or @has_arrow(:east) or @has_arrow(:south) or @has_arrow(:west)
}

pub fn Cell.arrows(self) -> List<Heading> { Heading.all.filter(heading => @has_arrow(heading)) }

// Whether `to` is the next cell along one of the arrows at `from`.
pub spec fn follows_arrow(from: Cell, to: Cell) -> Bool {
  any heading: Heading {
    from.has_arrow(heading) and to.x == from.x + heading.dx and to.y == from.y + heading.dy
  }
}

pub proof fn roads_are_one_way(a: Cell, b: Cell) {
  claim not (follows_arrow(a, b) and follows_arrow(b, a))
}

// The direction in which a car leaves this cell: the turn that it asks for if the arrows allow
// that, or else straight on, or else around the bend.
pub fn Cell.steer(self, heading: Heading, turn: Heading?) -> Heading {
  require @is_road()
  claim @has_arrow(result)

  if turn is some(wanted) and @has_arrow(wanted) { return wanted }
  if @has_arrow(heading) { return heading }
  if @has_arrow(:north) { return :north }
  if @has_arrow(:east) { return :east }
  if @has_arrow(:south) { :south } else { :west }
}

pub fn Cell.ahead(self, heading: Heading) -> Cell {
  require @has_arrow(heading)
  claim result.is_road() and follows_arrow(self, result)

  Cell { x: @x + heading.dx, y: @y + heading.dy }
}

// The distance on foot. People can squeeze between parked cars, and ignore the arrows.
pub fn Cell.steps_to(self, other: Cell) -> Int { (@x - other.x).abs() + (@y - other.y).abs() }

// Spaces are numbered row by row, from the northwest corner.
pub type Space = Int where 0 <= it < space_count

pub const spaces: List<Space> = List.filled_by(space_count, number => Space(number))

// The road cell from which a car enters the space, and into which it backs out.
pub fn mouth(space: Space) -> Cell {
  claim result.is_road()

  column = space % spaces_per_row
  aisle = space / (2 * spaces_per_row)
  Cell { x: if column < 5 { column + 1 } else { column + 2 }, y: 3 * aisle + 1 }
}

pub fn cell_of(space: Space) -> Cell {
  claim result.steps_to(mouth(space)) == 1 and not result.is_road()

  road = mouth(space)
  is_north_side = space / spaces_per_row % 2 == 0
  Cell { x: road.x, y: if is_north_side { road.y - 1 } else { road.y + 1 } }
}

pub fn space_at(cell: Cell) -> Space? {
  spaces.find_where(space => cell_of(space) == cell).map(at => spaces[at])
}

pub fn steps_from_door(space: Space) -> Int { door.steps_to(cell_of(space)) }

pub fn row_letter(space: Space) -> Str {
  row = space / spaces_per_row
  "ABCDEFGH"[row..row + 1]
}

pub fn column_number(space: Space) -> Int { space % spaces_per_row + 1 }

pub fn space_name(space: Space) -> Text { "{row_letter(space)}{column_number(space)}" }

// The aisles that begin at a fork, which are those that a cone can close. The fork's other road is
// never an aisle, so there's always a way past.
pub table Aisle | title: Str | fork: Cell           | way_in: Heading | way_past: Heading {
  ab_east       | "A/B 6-10" | Cell { x: 6, y: 1 }  | :east           | :south
  cd_west       | "C/D 1-5"  | Cell { x: 6, y: 4 }  | :west           | :south
  cd_east       | "C/D 6-10" | Cell { x: 12, y: 4 } | :west           | :south
  ef_west       | "E/F 1-5"  | Cell { x: 0, y: 7 }  | :east           | :north
  ef_east       | "E/F 6-10" | Cell { x: 6, y: 7 }  | :east           | :south
}

// Whether the aisle begins with the arrow that leaves this cell in that direction.
pub fn Aisle.begins(self, cell: Cell, heading: Heading) -> Bool {
  @fork == cell and @way_in == heading
}

// Whether this is one of the aisle's five road cells. It mustn't use the table's columns, or one
// slip would change both.
pub spec fn is_inside(aisle: Aisle, cell: Cell) -> Bool {
  match aisle {
    :ab_east => cell.y == 1 and 7 <= cell.x <= 11
    :cd_west => cell.y == 4 and 1 <= cell.x <= 5
    :cd_east => cell.y == 4 and 7 <= cell.x <= 11
    :ef_west => cell.y == 7 and 1 <= cell.x <= 5
    :ef_east => cell.y == 7 and 7 <= cell.x <= 11
  }
}

// Returns none if the space's aisle doesn't begin at a fork.
pub fn aisle_of(space: Space) -> Aisle? {
  claim every aisle: Aisle { (result == aisle) == is_inside(aisle, mouth(space)) }

  road = mouth(space)
  try Aisle.all.first_where(aisle => {
    road.y == aisle.fork.y and 1 <= (road.x - aisle.fork.x) * aisle.way_in.dx <= 5
  })
}
