import ./scenes { road_cells }

test "every road can be reached from every other" {
  start = each(road_cells())
  var reached: List<Cell> = [start], next = 0
  while next < reached.size {
    cell = reached[next]
    for heading in cell.arrows() { _ = reached.push_unique(cell.ahead(heading)) }
    next += 1
  }

  expect reached.size == road_cells().size
}

test "each space has a cell of its own" {
  space = each(spaces)
  expect space_at(cell_of(space)) == space
}

test "a car turns where it may, and otherwise goes straight on or around the bend" {
  fork = Cell { x: 6, y: 1 }
  expect fork.steer(:east, :south) == :south
  expect fork.steer(:east, none) == :east
  expect fork.steer(:east, :west) == :east
  expect Cell { x: 12, y: 1 }.steer(:east, none) == :south
}

expect [space_name(0), space_name(25), space_name(79)] == ["A1", "C6", "H10"]
expect [steps_from_door(30), steps_from_door(79)] == [1, 17]

test "the aisles that can be closed are one of the two roads at each fork" {
  expect Aisle.all.map(aisle => aisle.fork) == road_cells().filter(cell => cell.arrows().size > 1)
  for aisle in Aisle.all {
    expect Set.of(aisle.fork.arrows()) == Set.of([aisle.way_in, aisle.way_past])
  }
}

test "an aisle holds the ten spaces that its title names" {
  aisle = each(Aisle.all)
  held = spaces.filter(space => aisle_of(space) == aisle)
  [first, .., last] = held else panic("the aisle is empty")
  rows = "{row_letter(first)}/{row_letter(last)}"
  expect held.size == 10 and aisle.title == "{rows} {column_number(first)}-{column_number(last)}"
}
