import ./scenes { car, race_for }
import ./traffic { Cone, Move }

test "at a cone, a rival is closer if they're ahead, or would get there sooner" {
  (a7, ahead, behind) = (6, car(:rex, 6, 1, :east), car(:zoe, 0, 1, :east))
  (last_turn, is_rex_closer, is_zoe_closer) = each(
    (10, true, false),  // Zoe is too far back to gain by it.
    (11, true, true),   // Rex has to stand at it, while Zoe has a run-up.
    (12, false, true),  // Rex will be honked past it.
  )
  var view = race_for([a7], [behind, ahead], turn: 10)
  view.lot.set_cone(Cone { driver: :you, aisle: :ab_east, last_turn })
  now = Position.new(view, :zoe)
  expect DeadEnds.before_move(now, :zoe).of(:zoe).is_empty() == is_rex_closer
  expect DeadEnds.before_move(now, :rex).of(:rex).is_empty() == is_zoe_closer
}

test "after a move, only a rival who would get there sooner is closer" {
  (a7, ahead, behind) = (6, car(:rex, 6, 1, :east), car(:zoe, 0, 1, :east))
  var view = race_for([a7], [behind, ahead], turn: 10)
  view.lot.set_cone(Cone { driver: :you, aisle: :ab_east, last_turn: 12 })

  // Rex is ahead of Zoe, but she has a run-up.
  after = DeadEnds { found: [] }.after_move(view.lot, view.turn)
  expect after.of(:zoe) == [grid.mouth(a7)] and after.of(:rex).is_empty()

  // In just the same position, he counts as closer before her next move.
  view.turn += 1
  expect DeadEnds.before_move(Position.new(view, :zoe), :zoe).of(:zoe).is_empty()
}

test "a driver's own cone or move doesn't rid them of a dead end" {
  a7 = 6
  view = race_for([a7], [car(:rex, 6, 1, :east), car(:zoe, 0, 1, :east)], turn: 10)
  now = Position.new(view, :rex)
  before = DeadEnds.before_move(now, :rex)
  expect before.of(:rex) == [grid.mouth(a7)]

  closed = now.with_cone(:ab_east)
  expect DeadEnds.before_move(closed, :rex).of(:rex).is_empty()
  expect before.with_cone(closed, :rex).of(:rex) == [grid.mouth(a7)]

  turned_away = now.after(Move { speed: 3, turn: :south }).lot
  expect before.after_move(turned_away, view.turn).of(:rex) == [grid.mouth(a7)]
}
