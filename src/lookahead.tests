import random
import ./drawn
import ./referee { Referee }
import ./solo

test "a driver who is alone sees a way to more points just when there is one" (seed: Int) {
  var dice = random.new(seed), view = drawn.near_a_space(:rex, edit dice)
  view.lot = solo.without_rivals(view.lot, :rex)
  mine = view.lot.cars[0]
  prospects = leads.in_view(view).flat_map(lead => lead)
  prospect = dice.choice(prospects.filter(it => it.chance > 0.0)) else panic("a space is free")
  points = score.points(view.turn, prospect.space) - dice.below(45)
  sees_a_way = view.lot.options(mine).any(option => {
    if option.trip.ending is :parked(space) {
      return space == prospect.space and score.points(view.turn, space) > points
    }

    Position.new(view, :rex).could_beat(points, prospect, option.move)
  })

  expect sees_a_way == solo.could_outscore(view, :rex, prospect.space, points)
}

test "in a jam, a driver sees a way to more points just when the cars' moves allow one" (
  seed: Int,
  driver: Driver,
) {
  var dice = random.new(seed), view = drawn.in_a_jam(driver, edit dice)
  better =
    grid.spaces.first_where(it => view.lot.stalls[it] == :reversing) else panic("none is lit")
  mine = view.lot.car_of(driver)
  points = score.points(view.turn, better) - 7  // That leaves two more turns.
  for option in view.lot.options(mine).filter(it => it.trip.ending is not :parked(_)) {
    referee = Referee.taking_over(view, driver)
    alone = Referee.taking_over(View { ..view, lot: solo.without_rivals(view.lot, driver) }, driver)
    has_a_way =
      [alone, referee].all(it => it.after(:drive(option.move)).could_win_more(driver, points))
    sees_a_way = leads.in_view(view)
      .any(lead => Position.new(view, driver).could_beat(points, lead[0], option.move))
    expect sees_a_way == has_a_way
  }
}

test "a driver's choice is narrowed just when they're sure of the last space, and only to keep it" (
  seed: Int,
  driver: Driver,
) {
  var dice = random.new(seed), view = drawn.race_for_the_last(driver, edit dice)
  referee = Referee.taking_over(view, driver)
  options = view.lot.options(view.lot.car_of(driver))
  expect sure_options(view, driver) == referee.soonest_sure_turn(driver).map(turn => {
    options.filter(option => referee.after(:drive(option.move)).is_sure(driver, turn))
  })
}
