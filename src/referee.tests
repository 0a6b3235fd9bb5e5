// A slow model of a round, for tests. It's written from README.md and NOTES.md, and has its own
// plan of the lot and its own numbers. It shares the game's types, but mustn't call its rules.
import ./grid { Aisle, Cell, Heading, Space }
import ./round { Action, Event, Parking, View }
import ./shoppers { Shopper, Stage }
import ./traffic { Car, Cone, Driver, Move, Stall }

// Each road cell has the initials of the ways that a car may leave it, and each space its number.
const plan = """
  .   0   1   2   3   4   .   5   6   7   8   9   .
  e   e   e   e   e   e   es  e   e   e   e   e   s
  n   10  11  12  13  14  s   15  16  17  18  19  s
  n   20  21  22  23  24  s   25  26  27  28  29  s
  n   w   w   w   w   w   sw  w   w   w   w   w   sw
  n   30  31  32  33  34  s   35  36  37  38  39  s
  n   40  41  42  43  44  s   45  46  47  48  49  s
  ne  e   e   e   e   e   es  e   e   e   e   e   s
  n   50  51  52  53  54  s   55  56  57  58  59  s
  n   60  61  62  63  64  s   65  66  67  68  69  s
  n   w   w   w   w   w   w   w   w   w   w   w   w
  .   70  71  72  73  74  .   75  76  77  78  79  .
  """

const marks: List<List<Text>> = plan.lines().map(line => line.words().map(word => "{word}"))
const places: List<Cell> = List.filled_by(80, space => place_of(space))

fn place_of(space: Int) -> Cell {
  y = marks.find_where(row => row.has("{space}")) else panic("a space isn't on the plan")
  Cell { x: marks[y].find("{space}") else panic("it's in this row"), y }
}

fn ways_out(cell: Cell) -> List<Heading> {
  Heading.all.filter(way => marks[cell.y][cell.x].contains(way.name[..1]))
}

fn aisle_beside(space: Space) -> Cell {
  Cell { x: places[space].x, y: [1, 1, 4, 4, 7, 7, 10, 10][space / 10] }
}

// The first space that a car passes as it enters the aisle.
table first_space(aisle: Aisle) -> Space {
  :ab_east => 5
  :cd_west => 24
  :cd_east => 29
  :ef_west => 40
  :ef_east => 45
}

fn steps_from_door(space: Space) -> Int { places[space].x + (places[space].y - 5).abs() }

pub fn points(parking: Parking) -> Int {
  200 - 3 * parking.turn - 4 * steps_from_door(parking.space)
}

fn step(from: Cell, way: Heading) -> Cell {
  match way {
    :north => Cell { x: from.x, y: from.y - 1 }
    :east => Cell { x: from.x + 1, y: from.y }
    :south => Cell { x: from.x, y: from.y + 1 }
    :west => Cell { x: from.x - 1, y: from.y }
  }
}

fn starting_car(driver: Driver?, at: Cell, heading: Heading) -> Car {
  Car { driver, at, heading, speed: 1, turns_stopped: 0 }
}

// What a shopper was dealt. They come out, and open the trunk, at the end of these turns.
data Errand { name: Text, comes_out: Int, opens: Int, car: Space, is_leaving: Bool }

fn errand_of(shopper: Shopper, comes_out: Int) -> Errand {
  var steps = 0
  while shopper.stage(comes_out + steps) is :walking(_) { steps += 1 }
  opens = comes_out + steps
  car = shopper.stage(opens).opened_car() else panic("a walk ends at a car")
  is_leaving = shopper.stage(opens + 2) is :starting_engine(_)
  Errand { name: shopper.name, comes_out, opens, car, is_leaving }
}

pub type Referee {
  errands: List<Errand>,
  pub readonly cars: List<Car>,  // The drivers in their order, and then shoppers as they back out.
  pub readonly stalls: [Stall; 80] = [:occupied; 80],
  pub readonly parkings: List<Parking> = [],
  pub readonly turn: Int = 1,
  moved: List<Driver> = [],                // Those who have had their move this turn.
  pub readonly cones: List<Cone> = [],     // Those that are standing.
  pub readonly payers: List<Driver> = [],  // A driver is listed for each cone that they've set.
}

// Rounds are numbered from 0.
pub fn Referee.new(shoppers: [Shopper], number: Size) -> Referee {
  order = [[Driver.you, :rex, :zoe], [:rex, :zoe, :you], [:zoe, :you, :rex]][number % 3]
  Referee {
    errands: List.filled_by(4, i => errand_of(shoppers[i], [0, 2, 6, 10][i])),
    cars: [
      starting_car(order[0], Cell { x: 12, y: 2 }, :south),
      starting_car(order[1], Cell { x: 6, y: 5 }, :south),
      starting_car(order[2], Cell { x: 0, y: 9 }, :north),
    ],
  }
}

// Takes over a round at this driver's move. It leaves out the shoppers who are on foot, and lists
// only the parkings from here on.
pub fn Referee.taking_over(view: View, driver: Driver) -> Referee {
  order = view.lot.cars.filter_map(car => car.driver)
  Referee {
    errands: [],
    cars: view.lot.cars,
    stalls: view.lot.stalls,
    turn: view.turn,
    moved: copy order[..order.find(driver) else panic("the driver has parked")],
    cones: view.lot.cones,
    payers: Driver.all.filter(it => not view.has_cones or view.cones_used_by.has(it)),
  }
}

pub fn Referee.next_driver(self) -> Driver? {
  if @parkings.size == 2 { return none }
  try @cars.filter_map(car => car.driver).first_where(driver => not @moved.has(driver))
}

// For each shopper who hasn't yet finished loading, whether they'll drive off.
pub fn Referee.errands_to_come(self) -> List<Bool> {
  @errands.filter(errand => errand.opens + 2 >= @turn).map(errand => errand.is_leaving)
}

pub fn Referee.allows_cone(self, driver: Driver, aisle: Aisle) -> Bool {
  not @payers.has(driver) and not @cones.any(cone => cone.aisle == aisle)
}

// Returns the news.
pub fn Referee.play(edit self, action: Action) -> List<Event> {
  driver = @next_driver() else panic("the round is over")
  match action {
    :drive(move) => @make_move(driver, move)
    :close(aisle) => {
      cone = Cone { driver, aisle, last_turn: if @turn > 36 { 40 } else { @turn + 4 } }
      @cones.push(cone)
      @payers.push(driver)
      [:closed(cone)]
    }
  }
}

fn Referee.make_move(edit self, driver: Driver, move: Move) -> List<Event> {
  @moved.push(driver)
  var news = @drive(@cars.find_where(car => car.driver == driver) else panic("no car"), move)
  if @next_driver() is none and @parkings.size < 2 and @turn < 40 {
    while @cones.first() is some(oldest) and oldest.last_turn == @turn {
      news.push(:reopened(@cones.remove(0).aisle))
    }

    @drive_shoppers_home()
    news.append(@back_out())
    news.append(@run_errands())
    @turn += 1
    @moved.clear()
  }

  if @next_driver() is none { @cones.clear() }
  news
}

fn Referee.drive(edit self, index: Int, move: Move) -> List<Event> {
  var car = @cars[index], news = List<Event>(), cells = min(move.speed, car.speed + 1)
  if car.driver is some(driver) and cells == 0 and car.turns_stopped >= 2 {
    news.push(:honked(driver))
    cells = 1
  }

  car.speed = 0
  for _ in 0..cells {
    closed = @cones.map(cone => aisle_beside(first_space(cone.aisle)))
    ways = ways_out(car.at).filter(it => not closed.has(step(car.at, it)))
    way = ways.first_where(it => move.turn == it)
      else ways.first_where(it => it == car.heading)
      else ways[0]
    next = step(car.at, way)
    if @cars.first_where(other => other.at == next) is some(other) {
      if car.driver is some(driver) { news.push(:held_up(driver, other.driver)) }
      break
    }

    car = Car { ..car, at: next, heading: way, speed: car.speed + 1 }
    free =
      List.filled_by(80, it => it).filter(it => @stalls[it] == :free and aisle_beside(it) == next)
    if car.driver is some(driver) and free.min_by(it => steps_from_door(it)) is some(space) {
      parking = Parking { driver, space, turn: @turn }
      @stalls[space] = :taken(driver)
      @parkings.push(parking)
      _ = @cars.remove(index)
      return news + [:parked(parking)]
    }

    if car.driver is none and next == Cell { x: 0, y: 10 } {
      _ = @cars.remove(index)
      return news
    }
  }

  car.turns_stopped = if car.speed == 0 { car.turns_stopped + 1 } else { 0 }
  @cars[index] = car
  news
}

fn Referee.drive_shoppers_home(edit self) {
  for index in reverse 0..@cars.size {
    if @cars[index].driver is none { _ = @drive(index, Move { speed: 2, turn: :south }) }
  }
}

fn Referee.back_out(edit self) -> List<Event> {
  var news = List<Event>()
  for space in 0..80 {
    if @stalls[space] != :reversing { continue }
    at = aisle_beside(space)
    if @cars.any(car => car.at == at) {
      news.push(:boxed_in(space))
    } else {
      @cars.push(starting_car(none, at, ways_out(at)[0]))
      @stalls[space] = :free
      news.push(:backed_out(space))
    }
  }

  news
}

fn Referee.run_errands(edit self) -> List<Event> {
  var news = List<Event>()
  for errand in copy @errands {
    if @turn == errand.comes_out { news.push(:came_out(errand.name)) }
    if @turn == errand.opens { news.push(:opened_trunk(errand.name, errand.car)) }
    if @turn != errand.opens + 2 { continue }
    if errand.is_leaving {
      @stalls[errand.car] = :reversing
      news.push(:started_engine(errand.name, errand.car))
    } else {
      news.push(:went_back(errand.name, errand.car))
    }
  }

  news
}

pub fn Referee.after(self, action: Action) -> Referee {
  var next = copy self
  _ = next.play(action)
  next
}

// Every position that the next driver's move could lead to. South and east or west take each road
// of every fork.
fn Referee.after_each_move(self) -> List<Referee> {
  var positions = List<Referee>()
  for speed in 0..=3 {
    for turn in [Heading.south, :east, :west] {
      positions.push_unique(@after(:drive(Move { speed, turn })))
    }
  }

  positions
}

// Whether the driver can be the next to park, by this turn and with no cone, whatever the others
// do.
pub fn Referee.is_sure(self, driver: Driver, deadline: Int) -> Bool {
  if @parkings.first() is some(parking) { return parking.driver == driver }
  mover = @next_driver() else return false
  if @turn > deadline { return false }
  if mover == driver {
    return @after_each_move().any(it => it.is_sure(driver, deadline))
  }

  closable = Aisle.all.filter(aisle => @allows_cone(mover, aisle))
  @after_each_move().all(it => it.is_sure(driver, deadline))
    and closable.all(aisle => @after(:close(aisle)).is_sure(driver, deadline))
}

// Looks three turns ahead, counting this one.
pub fn Referee.soonest_sure_turn(self, driver: Driver) -> Int? {
  for turn in @turn..@turn + 3 {
    if @is_sure(driver, turn) { return turn }
  }

  none
}

// Whether some moves by all the drivers would win this one more than these points, at a space that
// is free or has its lights on. A cone only takes moves away, so none is tried.
pub fn Referee.could_win_more(self, driver: Driver, than: Int) -> Bool {
  var positions: List<Referee> = [self], seen = Set<Referee>()
  while positions.pop() is some(now) {
    if now.parkings.first_where(it => it.driver == driver) is some(parking) {
      if points(parking) > than { return true }
      continue
    }

    has_hope = grid.spaces.any(space => {
      now.stalls[space] is :free | :reversing
        and points(Parking { driver, space, turn: now.turn }) > than
    })

    if not has_hope or now.next_driver() is none { continue }
    for next in now.after_each_move() {
      if not seen.has(next) { positions.push(next) }
      _ = seen.add(next)
    }
  }

  false
}
