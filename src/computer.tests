// The computer's choices, by subject. Under each, set positions come first, and then drawn ones.
import random
import ./drawn { ConeCount, Temptation }
import ./grid { Cell, Space }
import ./referee { Referee }
import ./round { Round }
import ./routes { Closure, Routes }
import ./scenes { car, cells_to, first_shopper, race_for, vacate }
import ./shoppers { Sighting, Stage }
import ./solo
import ./traffic { Car, Cone }

fn View.drive(edit self, driver: Driver, move: Move) -> traffic.Ending {
  @lot.drive(@lot.index_of(driver), move).ending
}

// What the computer wins with the only car on the roads, by the end of the round.
fn points_alone(take view: View, driver: Driver) -> Int {
  for turn in view.turn..=40 {
    view.turn = turn
    if view.drive(driver, choose(view, driver)) is :parked(space) {
      return score.points(turn, space)
    }

    view.lot.lift_cones(turn)
  }

  0
}

// Following shoppers, and holding up rivals.

fn walking(cells: [(grid.X, grid.Y)]) -> Stage { :walking(cells.map(((x, y)) => Cell { x, y })) }

test "a driver at a fork goes the way that the footsteps point" {
  // She can't wait there for more of them.
  cars = [Car { ..car(:zoe, 0, 7, :north), speed: 0, turns_stopped: 2 }]
  to_the_north = walking([(0, 5), (0, 4), (0, 3), (1, 3), (1, 2), (1, 1), (2, 1)])
  to_the_south = walking([(0, 5), (1, 5), (1, 6), (2, 6), (2, 7), (3, 7)])
  expect choose(first_shopper(cars, to_the_north), :zoe) == Move { speed: 1 }
  expect choose(first_shopper(cars, to_the_south), :zoe) == Move { speed: 1, turn: :east }
}

test "a driver blocks the aisle behind a car that's being loaded, and then takes its space" {
  a4 = 3
  var view = first_shopper([car(:rex, 2, 1, :east), car(:you, 1, 1, :east)], :indoors)
  for stage in [Stage.loading(a4, 2), :loading(a4, 1), :starting_engine(a4), :gone(a4)] {
    view.shoppers[0].stage = stage
    if stage is :starting_engine(_) { view.lot.start_engine(a4) }
    if stage is :gone(_) { expect view.lot.back_out(a4) }
    _ = view.drive(:rex, choose(view, :rex))
    expect view.lot.cars[0].at.x < grid.mouth(a4).x
    expect view.drive(:you, Move { speed: 3 }) == :held_up(:rex)
  }

  _ = view.lot.drive(2, Move { speed: 2 })
  expect view.drive(:rex, choose(view, :rex)) == :parked(a4)
}

// The driver has overshot A3, with the player right behind. C5 is being loaded too.
fn ahead_of_the_player(driver: Driver) -> View {
  var view = first_shopper([car(driver, 3, 1, :east), car(:you, 2, 1, :east)], :loading(2, 2))
  view.shoppers[1].stage = :loading(24, 2)
  view
}

test "Rex dawdles just to hold the player up, where Zoe drives on" {
  expect choose(ahead_of_the_player(:rex), :rex) == Move { speed: 1 }
  expect choose(ahead_of_the_player(:zoe), :zoe) == Move { speed: 2 }
  expect best_move(ahead_of_the_player(:rex), :rex, spite: 0.0) == Move { speed: 2 }
}

// Finding the way when alone, with or without cones.

test "a driver who is alone takes the quickest way to a free space, wherever it is" {
  space = each(grid.spaces)
  var view = first_shopper([], :gone(space))
  vacate(edit view.lot, space)
  view.lot.admit(car(:rex, 6, 5, :south))

  turns = cells_to(view.lot.cars[0], space).ceil_div(traffic.top_speed)
  for _ in 1..turns { expect view.drive(:rex, choose(view, :rex)) == :in_the_clear }
  expect view.drive(:rex, choose(view, :rex)) == :parked(space)
}

test "a driver waits a cone out if they can, and goes around if they can't" {
  a7 = 6
  (x, parks_on) = each((3, 15), (6, 16))  // The way around is 20 cells, or 7 turns.
  var view = race_for([a7], [car(:rex, x, 1, :east)], turn: 10)
  view.lot.set_cone(Cone { driver: :you, aisle: :ab_east, last_turn: 14 })
  expect points_alone(view, :rex) == score.points(parks_on, a7)
}

test "a driver stands at a cone for a better space that's just in reach on the last turn" {
  (c5, e7) = (24, 46)
  var view = race_for([c5, e7], [Car { ..car(:rex, 6, 4, :south), speed: 1 }], turn: 38)
  view.lot.set_cone(Cone { driver: :you, aisle: :cd_west, last_turn: 39 })
  expect points_alone(view, :rex) == score.points(40, c5)
}

test "a driver who is alone parks before the round ends, if any moves could" (
  seed: Int,
  driver: Driver,
  cones: ConeCount,
) {
  var dice = random.new(seed)
  for turn in 34..=40 {
    var view = race_for(dice.sample(grid.spaces, 2), [], turn)
    drawn.add_car(edit view, driver, edit dice)
    drawn.close_aisles(edit view, cones, edit dice)
    expect (points_alone(view, driver) > 0) == (solo.limits(view).most_points > 0)
  }
}

// The computer reckons in thirds of a turn, so it can misjudge two spaces by less than a turn's
// cost.
test "a driver who is alone wins nearly the most that any moves could" (
  seed: Int,
  driver: Driver,
  cones: ConeCount,
) {
  var dice = random.new(seed)
  aisle_start = 20 * dice.below(4)
  for choices in [grid.spaces, copy grid.spaces[aisle_start..aisle_start + 20]] {
    var view = race_for(dice.sample(choices, 2), [], turn: 1 + dice.below(40))
    drawn.add_car(edit view, driver, edit dice)
    drawn.close_aisles(edit view, cones, edit dice)
    expect points_alone(view, driver) > solo.limits(view).most_points - 3
  }
}

// Rule 10: nobody holds out for a space that can't be entered before the round ends.

test "on the last turn, a driver takes the space at hand, and doesn't hold out for a better one" {
  (b10, d8) = (19, 37)
  cars = [car(:you, 9, 1, :east), car(:rex, 0, 1, :north), car(:zoe, 10, 1, :east)]
  var view = race_for([b10, d8], cars, turn: 40)
  expect view.drive(:zoe, choose(view, :zoe)) == :parked(b10)
}

fn last_points(trip: traffic.Trip) -> Int {
  if trip.ending is :parked(space) { score.points(40, space) } else { 0 }
}

test "on the last turn, each driver takes the best space that a move can reach" (seed: Int) {
  var dice = random.new(seed), view = race_for(dice.sample(grid.spaces, 2), [], turn: 40)
  for driver in Driver.all { drawn.add_car(edit view, driver, edit dice) }
  for each_car in view.lot.cars {
    driver = each_car.driver else panic("only drivers are left")
    most = view.lot.options(each_car).map(option => last_points(option.trip)).max()
    expect last_points(view.lot.preview(each_car, choose(view, driver))) == most
  }
}

test "a driver doesn't go for a better space that won't be clear until the round is over" {
  (a10, c5) = (9, 24)
  var view = race_for([a10], [car(:rex, 6, 1, :east)], turn: 38)
  view.lot.start_engine(c5)
  expect choose(view, :rex).turn == :south

  view.turn = 39
  expect points_alone(view, :rex) == score.points(40, a10)
}

test "a driver doesn't hold out for a better space in an aisle that's closed to the end" {
  (a10, c5) = (9, 24)
  var view = race_for([a10, c5], [car(:rex, 6, 1, :east)], turn: 37)
  expect points_alone(view, :rex) == score.points(38, c5)

  view.lot.set_cone(Cone { driver: :you, aisle: :cd_west, last_turn: 40 })
  expect points_alone(view, :rex) == score.points(38, a10)
}

test "a driver who is alone loses no time over a car that they can't get to" (
  seed: Int,
  driver: Driver,
  cones: ConeCount,
) {
  var dice = random.new(seed)
  var view = race_for(dice.sample(grid.spaces, 1), [], turn: 1 + dice.below(40))
  drawn.add_car(edit view, driver, edit dice)
  drawn.close_aisles(edit view, cones, edit dice)
  limits = solo.limits(view)
  out_of_reach = grid.spaces.filter(
    space => not limits.cells.has(grid.mouth(space)) and view.lot.stalls[space] == :occupied
  )
  space = dice.choice(out_of_reach) else return
  view.shoppers = [Sighting { name: "Amy", stage: :loading(space, 1) }]
  expect points_alone(view, driver) == limits.most_points
}

// Rule 10: nobody holds out for a space that lies beyond a free one.

test "a driver doesn't turn away from a space for a better one that lies just beyond it" {
  (f6, e7) = (55, 46)
  rex = Car { ..car(:rex, 6, 7, :east), speed: 0, turns_stopped: 2 }
  var view = race_for([f6, e7], [car(:you, 12, 8, :south), rex, car(:zoe, 12, 7, :east)], 19)
  expect view.drive(:rex, choose(view, :rex)) == :parked(f6)
}

test "a driver doesn't creep up to a space that they can't avoid, with nobody behind them" {
  (d7, d1) = (36, 30)
  var view = race_for([d7], [car(:you, 10, 4, :west), car(:rex, 0, 8, :north)], turn: 22)
  view.shoppers = [Sighting { name: "Pam", stage: :loading(d1, 2) }]
  expect view.drive(:you, choose(view, :you)) == :parked(d7)
}

test "nobody turns away from a free space that they're closest to, if the other lies beyond it" (
  seed: Int,
  driver: Driver,
) {
  var dice = random.new(seed)
  for _ in 0..50 {
    Temptation { view: start, near, beyond } = drawn.first_in_line(driver, edit dice)
    var view = start
    drawn.open_space(edit view, beyond, edit dice)
    mine = view.lot.cars[0]
    trip = view.lot.preview(mine, choose(view, driver))
    expect trip.ending is :parked(_) or cells_to(trip.car, near) <= cells_to(mine, near)
  }
}

test "but for spite, a space beyond a free one doesn't sway the driver who is closest to that" (
  seed: Int,
  driver: Driver,
) {
  var dice = random.new(seed)
  for _ in 0..50 {
    Temptation { view: start, near, beyond } = drawn.first_in_line(driver, edit dice)
    var view = start

    // The space's aisle may be closed, if that leaves no rival closer.
    if grid.aisle_of(near) is some(aisle) and dice.below(2) == 0 {
      turns = 1 + dice.below(5)
      closure = Closure { aisle, turns, opens_on: view.turn + turns }
      closed = view.lot.cars.map(it => Routes.from(it, [], [], [closure]))
      drives = closed.filter_map(it => it.to(grid.mouth(near)))
      is_first = drives.all(it => it.cells >= drives[0].cells and it.length() >= drives[0].length())
      if is_first {
        view.lot.set_cone(Cone { driver, aisle, last_turn: view.turn + turns - 1 })
      }
    }

    untempted = best_move(view, driver, spite: 0.0)
    view.lot.start_engine(beyond)
    expect best_move(view, driver, spite: 0.0) == untempted
  }
}

// Rule 11: nobody passes up a space, unless another could score them more.

test "a driver parks when a space nearer the door would score no more, in whole turns" {
  (d10, e4, c9, g5) = (39, 43, 28, 64)
  (at_hand, other, y) = each((d10, e4, 2), (c9, g5, 4))
  var view = race_for([at_hand, other], [car(:rex, 12, y, :south)], turn: 21)
  expect view.drive(:rex, choose(view, :rex)) == :parked(at_hand)
}

test "a driver parks when the car that's leaving a better space would make them too late for it" {
  (b7, e4) = (16, 43)
  var view = race_for([b7], [car(:rex, 5, 1, :east)], turn: 13)
  view.lot.start_engine(e4)
  expect not solo.could_outscore(view, :rex, e4, score.points(13, b7))
  expect view.drive(:rex, choose(view, :rex)) == :parked(b7)
}

test "a driver holds out for a much better space that's free or sure to open" {
  (a8, d4) = (7, 33)
  stage = each(Stage.gone(d4), :starting_engine(d4), :loading(d4, 2))
  free: List<Space> = if stage is :gone(_) { [a8, d4] } else { [a8] }
  var view = race_for(free, [car(:rex, 6, 1, :east), car(:you, 5, 1, :east)], turn: 21)
  if stage is :starting_engine(_) { view.lot.start_engine(d4) }
  view.shoppers = [Sighting { name: "Pam", stage }]
  expect view.lot.preview(view.lot.cars[0], Move { speed: 3 }).ending == :parked(a8)
  expect view.drive(:rex, choose(view, :rex)) == :in_the_clear
}

test "a driver who can park chooses the same, however spiteful" (seed: Int, driver: Driver) {
  var dice = random.new(seed)
  for _ in 0..10 {
    view = drawn.near_a_space(driver, edit dice)
    if view.lot.options(view.lot.cars[0]).any(option => option.trip.ending is :parked(_)) {
      expect choose(view, driver) == best_move(view, driver, spite: 0.0)
    }
  }
}

// Checks a driver's choice against each space that they could take on this move.
fn expect_nothing_thrown_away(view: View, driver: Driver, move: Move) {
  mine = view.lot.cars.first_where(it => it.driver == driver) else panic("the driver has parked")
  for option in view.lot.options(mine) {
    :parked(at_hand) = option.trip.ending else continue
    points = score.points(view.turn, at_hand)
    if view.lot.preview(mine, move).ending is :parked(taken) {
      expect score.points(view.turn, taken) >= points
    } else {
      expect grid.spaces.any(it => it != at_hand and solo.could_outscore(view, driver, it, points))
    }
  }
}

test "in a round, nobody passes up a space unless another could score them more" (seed: Int) {
  var rng = random.new(seed), game = Round.deal(edit rng, 0)
  while game.next_driver() is some(driver) {
    action = decide(game.view(), driver)
    if action is :drive(move) { expect_nothing_thrown_away(game.view(), driver, move) }
    _ = game.play(action)
  }
}

test "from anywhere, nobody passes up a space unless another could score them more" (
  seed: Int,
  driver: Driver,
) {
  var dice = random.new(seed)
  for _ in 0..50 {
    view = drawn.near_a_space(driver, edit dice)
    expect_nothing_thrown_away(view, driver, choose(view, driver))
  }
}

test "in a jam, nobody passes up a space unless some moves of all the cars could score them more" (
  seed: Int,
  driver: Driver,
) {
  var dice = random.new(seed)
  for _ in 0..20 {
    view = drawn.in_a_jam(driver, edit dice)
    mine = view.lot.car_of(driver)
    at_hand = view.lot.options(mine).map(it => points_won(it.trip, view.turn)).max() else 0
    move = choose(view, driver)
    if points_won(view.lot.preview(mine, move), view.turn) < at_hand {
      expect Referee.taking_over(view, driver).after(:drive(move)).could_win_more(driver, at_hand)
    }
  }
}

// Rule 12: nobody loses or puts off a last space that they're sure of.

// Checks a driver's choice against every answer by its rival, if it's sure of the last space.
fn expect_sure_space_kept(view: View, driver: Driver, action: Action) {
  referee = Referee.taking_over(view, driver)
  soonest = referee.soonest_sure_turn(driver) else return
  expect action is :drive(_)
  expect referee.after(action).is_sure(driver, soonest)
}

test "from anywhere, nobody loses or puts off a last space that they're sure of" (
  seed: Int,
  driver: Driver,
) {
  var dice = random.new(seed)
  for _ in 0..10 {
    view = drawn.race_for_the_last(driver, edit dice)
    expect_sure_space_kept(view, driver, decide(view, driver))
  }
}

test "in a round, nobody loses or puts off a last space that they're sure of" (seed: Int) {
  var rng = random.new(seed), game = Round.deal(edit rng, rng.below(3))
  while game.next_driver() is some(driver) {
    view = game.view()
    action = decide(view, driver)
    if game.parkings.size == 1 and view.lot.stalls.has(:free) {
      expect_sure_space_kept(view, driver, action)
    }

    _ = game.play(action)
  }
}

// Setting a cone.

// C2 is free. The rival is at the fork before it, and the driver is a little further away.
fn second_in_the_race(driver: Driver, rival: Driver) -> View {
  view = race_for([21], [car(driver, 12, 4, :west), car(rival, 6, 4, :south)], turn: 12)
  View { ..view, has_cones: true }
}

test "a driver sends the leader the long way around, and wins the space" {
  (driver, rival) = each((Driver.rex, Driver.you), (:zoe, :rex), (:you, :zoe))
  var view = second_in_the_race(driver, rival)
  expect decide(view, driver) == :close(:cd_west)

  view.lot.set_cone(Cone.new(driver, :cd_west, view.turn))
  while view.drive(driver, choose(view, driver)) != :parked(21) {
    expect view.drive(rival, choose(view, rival)) != :parked(21)
    view.lot.lift_cones(view.turn)
    view.turn += 1
  }
}

test "a driver sets no cone that they don't have" {
  view = second_in_the_race(:rex, :you)
  expect decide(View { ..view, cones_used_by: [:rex] }, :rex) is :drive(_)
  expect decide(View { ..view, has_cones: false }, :rex) is :drive(_)
}

test "Rex sets a cone just to spoil the player's chance, where Zoe keeps her 10 points" {
  // Only the player can get to C5 in time. Spoiling those 55 points is worth 19 to Rex, and under
  // 6 to Zoe.
  (driver, sets_it) = each((Driver.rex, true), (Driver.zoe, false))
  view = race_for([24], [car(:you, 6, 4, :west), car(driver, 12, 9, :south)], turn: 38)
  expect (decide(View { ..view, has_cones: true }, driver) == :close(:cd_west)) == sets_it
}

test "a driver who is alone, or could park on this move, sets no cone" (seed: Int, driver: Driver) {
  var dice = random.new(seed)
  for _ in 0..10 {
    view = View { ..drawn.near_a_space(driver, edit dice), has_cones: true }
    can_park = view.lot.options(view.lot.cars[0]).any(option => option.trip.ending is :parked(_))
    if can_park { expect decide(view, driver) == :drive(choose(view, driver)) }

    alone = View { ..view, lot: solo.without_rivals(view.lot, driver) }
    expect decide(alone, driver) is :drive(_)
  }
}
