// Plays a round onward by the real rules, for the questions that an estimate can't settle.
import ./grid { Aisle, Space }
import ./leads { Prospect }
import ./round { View }
import ./score { Turn }
import ./traffic { Cone, Driver, Lot, Move, Option }

// How many turns ahead a driver can be sure of the last space, counting this one.
const sure_turns = 3

// A parked car whose reversing lights come on as this turn ends.
pub data Departure { space: Space, turn: Int }

// A round as a driver imagines it.
pub data Position {
  lot: Lot,
  turn: Turn,
  // Those who have yet to move this turn. It's empty once the last turn is over.
  yet_to_move: List<Driver>,
  departure: Departure? = none,
}

// The position at this driver's move.
pub fn Position.new(view: View, driver: Driver) -> Position {
  yet_to_move = view.lot.cars[view.lot.index_of(driver)..].filter_map(car => car.driver)
  Position { lot: view.lot, turn: view.turn, yet_to_move }
}

pub fn Position.options(self) -> List<Option> { @lot.options(@lot.car_of(@yet_to_move[0])) }

pub fn Position.after(self, move: Move) -> Position {
  var next = copy self
  _ = next.lot.drive(@lot.index_of(@yet_to_move[0]), move)
  _ = next.yet_to_move.remove(0)
  if next.yet_to_move.is_empty() { next.finish_turn() }
  next
}

// The position once the next driver has closed this aisle, and still has their move to make.
pub fn Position.with_cone(self, aisle: Aisle) -> Position {
  var next = copy self
  next.lot.set_cone(Cone.new(@yet_to_move[0], aisle, @turn))
  next
}

fn Position.without(self, rival: Driver) -> Position {
  yet_to_move = @yet_to_move.filter(driver => driver != rival)
  var next = Position { ..self, lot: @lot.without(rival), yet_to_move }
  if next.yet_to_move.is_empty() { next.finish_turn() }
  next
}

fn Position.finish_turn(edit self) {
  if @turn == score.last_turn { return }

  var news = List<round.Event>()
  @lot.lift_cones(@turn)
  round.move_departing_cars(edit @lot, edit news)
  if @departure is some(it) and it.turn == @turn { @lot.start_engine(it.space) }
  @turn += 1
  @yet_to_move = @lot.drivers()
}

// A driver's bid to take the last space by the deadline, against the one rival who is left.
data Bid { driver: Driver, deadline: Int, rival_has_cone: Bool }

fn Bid.is_sure_with(self, option: Option, now: Position) -> Bool {
  if option.trip.parks() { return now.yet_to_move[0] == @driver }
  @is_sure(now.after(option.move))
}

fn Bid.is_sure(self, now: Position) -> Bool {
  if now.yet_to_move.is_empty() or now.turn > @deadline { return false }
  if now.yet_to_move[0] == @driver { return now.options().any(it => @is_sure_with(it, now)) }

  if not now.options().all(it => @is_sure_with(it, now)) { return false }
  if not @rival_has_cone { return true }

  open = Aisle.all.filter(aisle => now.lot.cones.all(cone => cone.aisle != aisle))
  open.all(aisle => Bid { ..self, rival_has_cone: false }.is_sure(now.with_cone(aisle)))
}

// The options that win the last space by the soonest turn that the driver can be sure of, whatever
// the rival does. Returns none unless one driver has parked, and this one is sure of the other
// space.
pub fn sure_options(view: View, driver: Driver) -> List<Option>? {
  if not view.lot.stalls.any(stall => stall is :taken(_)) or not view.lot.stalls.has(:free) {
    return none
  }

  now = Position.new(view, driver)
  rival_has_cone = view.lot.drivers().any(it => it != driver and view.has_cone_in_hand(it))
  for deadline in view.turn..view.turn + sure_turns {
    bid = Bid { driver, deadline, rival_has_cone }
    options = now.options().filter(option => bid.is_sure_with(option, now))
    if not options.is_empty() { return options }
  }

  none
}

// A search for a way that a driver could win more than these points at a space.
type Search { driver: Driver, space: Space, points: Int, answers: Map<Position, Bool> = Map() }

fn Search.finds_a_way(edit self, now: Position) -> Bool {
  if now.yet_to_move.is_empty() or now.lot.stalls[@space] is :taken(_) { return false }
  if score.points(now.turn, @space) <= @points { return false }
  if @answers.get(now) is some(answer) { return answer }

  // A driver counts on no rival's help, such as taking a free space that's in the way. That also
  // keeps the search short, since a dead end with one rival isn't tried for each move of the other.
  rivals = now.lot.drivers().filter(it => it != @driver)
  needs_no_help = rivals.all(rival => @finds_a_way(now.without(rival)))

  // The fastest moves come first, as they're the likeliest to work. A cone only takes moves away.
  answer = needs_no_help and now.options().reversed().any(option => {
    if now.yet_to_move[0] == @driver and option.trip.ending is :parked(space) {
      return space == @space
    }

    @finds_a_way(now.after(option.move))
  })

  @answers.put(now, answer)
  answer
}

// Whether the next driver could make this move, and still win more than these points at the
// prospect, by some lawful moves of all the cars and with no help from a rival.
pub fn Position.could_beat(self, points: Int, prospect: Prospect, move: Move) -> Bool {
  if prospect.chance == 0.0 { return false }

  space = prospect.space
  departure = prospect.lights_in.map(turns => Departure { space, turn: @turn + turns - 1 })
  var search = Search { driver: @yet_to_move[0], space, points }
  search.finds_a_way(Position { ..self, departure }.after(move))
}
