// How far it is to drive from one place to another, following the arrows.
import ./grid { Aisle, Heading }
import ./score
import ./traffic { Car, Lot, Road, Speed }

// A closed aisle, as one car sees it.
pub data Closure {
  aisle: Aisle,
  turns: Size,    // How many of the car's coming moves it's closed for.
  opens_on: Int,  // The first turn on which it's open again.
}

// The closed aisles, for a car that has had its move on this turn.
pub fn closures_after(lot: Lot, turn: Int) -> List<Closure> {
  lot.cones.filter(cone => cone.last_turn > turn).map(cone => Closure {
    aisle: cone.aisle,
    turns: cone.last_turn - turn,
    opens_on: cone.last_turn + 1,
  })
}

// A drive and its waits. A wait is counted as the cells that it would cover at top speed.
pub data Route { cells: Int = 0, at_cones: Int = 0, in_traffic: Int = 0 }

pub fn Route.length(self) -> Int { @cells + @at_cones + @in_traffic }

// The shortest drive to each road cell. For the cell where it starts, that's a whole lap.
pub type Routes { best: [[Route?; grid.width]; grid.height] }

// Counts the waits behind the blockers and at the closures, so the best route may go around. A
// route may end at one of the dead ends, but never passes one.
pub fn Routes.from(
  car: Car,
  blockers: [Car],
  dead_ends: [Road] = [],
  closures: [Closure] = [],
) -> Routes {
  var best: [[Route?; grid.width]; grid.height] = [[none; grid.width]; grid.height]
  var queue = Deque<(Road, Route)>()
  queue.push_back((car.at, Route {}))
  while queue.pop_front() is some((cell, so_far)) {
    for heading in Heading.all {
      if not cell.has_arrow(heading) { continue }
      next = cell.ahead(heading)
      var route = Route { ..so_far, cells: so_far.cells + 1 }
      route.in_traffic += blockers.sum(it => if it.at == next { cells_lost_behind(it) } else { 0 })
      if closures.first_where(it => it.aisle.begins(cell, heading)) is some(closure) {
        // The wait behind other cars is left out, since a queue at a cone keeps its order.
        wait = cells_lost_at_cone(car, so_far.cells + so_far.at_cones, closure) else continue
        route.at_cones += wait
      }

      is_beaten = best[next.y][next.x] is some(other) and other.length() <= route.length()
      if not is_beaten { best[next.y][next.x] = route }

      // A car that's honked past a closed aisle may come around to its fork again.
      goes_on = not is_beaten or closures.any(it => it.aisle.fork == next)
      if goes_on and not dead_ends.has(next) { queue.push_back((next, route)) }
    }
  }

  Routes { best }
}

// Returns none if every way there passes a dead end.
pub fn Routes.to(self, cell: Road) -> Route? { @best[cell.y][cell.x] }

// How far a car at this speed falls behind one at top speed, before it reaches that speed too.
pub fn cells_lost_speeding_up(speed: Speed) -> Int { [3, 1, 0, 0][speed] }

fn cells_lost_in_a_move(speed: Speed) -> Int { traffic.top_speed - speed }

// What a car at this speed loses in speeding up once the aisle opens. If it opens on the round's
// last turn, only one move is left. Counting more would rule out a space that's just in reach.
fn Closure.cells_lost_pulling_away(self, speed: Speed) -> Int {
  if @opens_on == score.last_turn {
    return cells_lost_in_a_move(min(speed + 1, traffic.top_speed))
  }

  cells_lost_speeding_up(speed)
}

// The fewest cells that a car can lose in staying behind a fork that's this far ahead until it
// opens, and then pulling away. Returns none if it would be honked past.
fn Closure.cells_lost_outlasting(self, car: Car, distance: Int) -> Int? {
  if @turns == 0 { return @cells_lost_pulling_away(car.speed) }

  rest = Closure { ..self, turns: @turns - 1 }
  var least: Int? = none
  for speed in 0..=traffic.top_speed {
    if speed > distance or car.allowed_speed(speed) != speed { continue }
    turns_stopped = if speed == 0 { car.turns_stopped + 1 } else { 0 }
    moved = Car { ..car, speed, turns_stopped }
    later = rest.cells_lost_outlasting(moved, distance - speed) else continue
    lost = cells_lost_in_a_move(speed) + later
    least = min(least else lost, lost)
  }

  least
}

// What the closure itself costs, since a slow car would have had to speed up anyway.
fn cells_lost_at_cone(car: Car, distance: Int, closure: Closure) -> Int? {
  lost = try closure.cells_lost_outlasting(car, distance)
  lost - cells_lost_speeding_up(car.speed)
}

// The slower a car is going, the longer it's likely to be in the way.
fn cells_lost_behind(car: Car) -> Int { 3 + 2 * (traffic.top_speed - car.speed) }
