import ./referee { Referee }
import ./scenes { first_shopper }

fn dealt(seed: Int, number: Size = 0) -> Round {
  var rng = random.new(seed)
  Round.deal(edit rng, number)
}

// Plays to the end, going through the moves again and again. Returns each view, and every event.
fn play_out(edit round: Round, moves: [Move]) -> (List<View>, List<Event>) {
  var views = List<View>(), events = List<Event>()
  while round.next_driver() is not none {
    move = if moves.is_empty() { Move { speed: 0 } } else { moves[views.size % moves.size] }
    views.push(round.view())
    events.append(round.play(:drive(move)))
  }

  (views, events)
}

test "over three rounds, each driver has each start and moves first once" {
  orders = List.filled_by(3, number => dealt(1, number).order)
  expect orders == [[:you, :rex, :zoe], [:rex, :zoe, :you], [:zoe, :you, :rex]]
}

test "a round ends on turn 40, or as soon as two drivers have parked in freed spaces" (
  seed: Int,
  moves: List<Move>,
) {
  var round = dealt(seed)
  (views, events) = play_out(edit round, moves)
  if round.parkings.size < 2 {
    expect round.turn == 40
  } else {
    expect events.last() is some(:parked(_))
  }

  expect round.parkings.size <= 2

  for driver in Driver.all {
    parkings = round.parkings.count(parking => parking.driver == driver)
    expect parkings == if round.lot.find(driver) is none { 1 } else { 0 }
  }

  // On every turn before the last, each driver who is still looking moves once.
  for turn in 1..round.turn {
    parked = round.parkings.count(parking => parking.turn < turn)
    expect views.count(view => view.turn == turn) == 3 - parked
  }

  for parking in round.parkings {
    expect round.lot.stalls[parking.space] == :taken(parking.driver)
    expect events.count(event => event == :backed_out(parking.space)) == 1
    expect events.any(event => event is :started_engine(_, space) and space == parking.space)
  }
}

test "shoppers do the same whatever the drivers do" (
  seed: Int,
  one: List<Move>,
  other: List<Move>,
) {
  var first = dealt(seed), second = dealt(seed)
  (first_views, _) = play_out(edit first, one)
  (second_views, _) = play_out(edit second, other)
  for view in first_views {
    if second_views.first_where(it => it.turn == view.turn) is some(same_turn) {
      expect view.shoppers == same_turn.shoppers
    }
  }
}

test "drivers who never touch the pedal are honked along, a cell in every three turns" {
  var round = dealt(1), events = List<Event>()
  for _ in 0..3 * 6 { events.append(round.play(:drive(Move { speed: 0 }))) }
  expect events.count(event => event == :honked(:you)) == 2
  expect round.lot.cars[0].at == Cell { x: 12, y: 4 }
}

test "a shopper's car backs out and finds the exit from any space" {
  space = each(grid.spaces)
  var lot = Lot.full(), events = List<Event>()
  lot.start_engine(space)
  for _ in 0..30 { move_departing_cars(edit lot, edit events) }
  expect events == [:backed_out(space)]
  expect lot.cars.is_empty() and lot.stalls[space] == :free
}

test "shoppers' cars drive home at speed 2, and the last to back out moves first" {
  var lot = Lot.full(), events = List<Event>()
  for space in [0, 1] { lot.start_engine(space) }
  for expected in [[1, 2], [3, 4], [5, 6]] {
    move_departing_cars(edit lot, edit events)
    expect lot.cars.map(car => Int(car.at.x)) == expected
  }
}

// Plays a round beside the referee's, comparing them after each action, and returns the news. A
// cone that isn't allowed is skipped.
fn play_refereed(seed: Int, number: Size, next_action: fn(Int) -> Action) -> List<Event> {
  var round = dealt(seed, number), all_news = List<Event>(), played = 0
  var model = Referee.new(round.shoppers, number)
  while model.next_driver() is some(driver) {
    expect round.next_driver() == driver
    action = next_action(played)
    played += 1
    if action is :close(aisle) {
      expect round.view().may_close(driver, aisle) == model.allows_cone(driver, aisle)
      if not model.allows_cone(driver, aisle) { continue }
    }

    news = round.play(action)
    expect news == model.play(action)

    view = round.view()
    expect view.turn == model.turn
    expect view.lot.cars == model.cars and view.lot.stalls == model.stalls
    expect round.parkings == model.parkings
    expect view.lot.cones == model.cones
      and round.cones_set.map(cone => cone.driver) == model.payers
    expect view.undecided() == model.errands_to_come().size
    expect view.leavers_to_come() == model.errands_to_come().count(is_leaving => is_leaving)
    all_news.append(news)
  }

  expect round.next_driver() is none
  for parking in round.parkings { expect parking.points() == referee.points(parking) }
  all_news
}

test "after every move, the news, the cars and the spaces are as the referee has them" (
  seed: Int,
  number: u8,
  first: Move,
  others: List<Action>,
) {
  actions = [Action.drive(first)] + others
  _ = play_refereed(seed, number, played => actions[played % actions.size])
}

test "the referee agrees in rounds that between them have every kind of news" {
  var dice = random.new(1), news = List<Event>()
  for seed in 0..300 {
    news.append(play_refereed(seed, seed, _ => {
      if dice.below(40) == 0 { return :close(Aisle.all[dice.below(5)]) }
      :drive(Move { speed: dice.below(4), turn: dice.choice(Heading.all) })
    }))
  }

  expect news.any(it => it is :honked(_)) and news.any(it => it is :boxed_in(_))
  expect news.any(it => it is :held_up(_, none)) and news.any(it => it is :held_up(_, some(_)))
  expect news.any(it => it is :came_out(_)) and news.any(it => it is :opened_trunk(_, _))
  expect news.any(it => it is :went_back(_, _)) and news.any(it => it is :started_engine(_, _))
  expect news.any(it => it is :backed_out(_))
  expect news.any(it => it is :parked(parking) and parking.turn == 40)
  expect news.any(it => it is :closed(cone) and cone.last_turn == 40)
  expect news.any(it => it is :reopened(_))
}

// Has every driver stand as still as they may, until this turn begins or the round ends.
fn Round.idle_until(edit self, turn: Int) -> List<Event> {
  var news = List<Event>()
  while @turn < turn and @next_driver() is not none {
    news.append(@play(:drive(Move { speed: 0 })))
  }

  news
}

test "once a cone is lifted, another driver may close that aisle, and its owner may close none" {
  var round = dealt(12)
  _ = round.play(:close(:cd_east))
  _ = round.idle_until(5)
  expect not round.view().may_close(:rex, :cd_east) and round.view().may_close(:rex, :cd_west)
  expect round.idle_until(6).has(:reopened(:cd_east))
  expect round.view().may_close(:rex, :cd_east)
  expect Aisle.all.all(aisle => not round.view().may_close(:you, aisle))
}

test "an aisle that a rival has closed is refused, by any of its spaces" {
  var round = dealt(12, 1)
  _ = round.play(:close(:cd_east))
  expect round.view().aisle_to_close(:you, each(25, 39)) fails :already_closed(:cd_east)
  expect round.view().aisle_to_close(:you, 24) == :cd_west
}

test "a late cone ends with the round, with no news" {
  var round = dealt(766)
  _ = round.idle_until(each(36..=40))
  expect round.play(:close(:ef_west))
    == [:closed(Cone { driver: :you, aisle: :ef_west, last_turn: 40 })]
  expect not round.idle_until(41).has(:reopened(:ef_west))
  expect round.turn == 40 and round.lot.cones.is_empty()
}

test "in a round without cones, the shoppers are the same and nobody may close an aisle" (
  seed: Int,
  driver: Driver,
  aisle: Aisle,
) {
  var rng = random.new(seed)
  round = Round.deal(edit rng, 0, has_cones: false)
  expect round.shoppers == dealt(seed).shoppers and not round.view().may_close(driver, aisle)
}

test "a bag that's dropped off makes the other shoppers likelier to leave" {
  expect first_shopper([], :loading(0, 1)).chance_of_leaving() == 0.5
  expect first_shopper([], :going_back(0)).chance_of_leaving() == 2.0 / 3.0

  var view = first_shopper([], :starting_engine(0))
  view.lot.start_engine(0)
  expect view.chance_of_leaving() == 1.0 / 3.0
}
