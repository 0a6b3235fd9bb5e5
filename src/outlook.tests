import ./scenes { car, race_for }

test "a driver expects to get past a free space only if a rival is nearer to it" {
  (a6, a8) = (5, 7)
  view = race_for([a6, a8], [car(:zoe, 4, 1, :east), car(:rex, 6, 1, :east)], turn: 20)
  dead_ends = DeadEnds.before_move(Position.new(view, :zoe), :zoe)
  [zoe, rex] = racers(view.lot, view.turn, dead_ends) else panic("there are two")
  expect zoe.open_roads.to(grid.mouth(a8))?.length() == 5
    and rex.open_roads.to(grid.mouth(a8)) is none
}
