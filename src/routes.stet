// How far it is to drive from one place to another, following the arrows.
import ./grid { Aisle, Heading }
import ./score
import ./traffic { Car, Lot, Road, Speed }

// An aisle that's closed for this many of a car's coming moves.
pub data Closure { aisle: Aisle, turns: Size, opens_for_last_turn: Bool = false }

// The closed aisles, for a car that has had its move on this turn.
pub fn closures_after(lot: Lot, turn: Int) -> List<Closure> {
  lot.cones.filter(cone => cone.last_turn > turn).map(cone => Closure {
    aisle: cone.aisle,
    turns: cone.last_turn - turn,
    opens_for_last_turn: cone.last_turn + 1 == score.last_turn,
  })
}

// A drive and its waits. A wait is counted as the cells that it would cover at top speed.
pub data Route { cells: Int = 0, at_cones: Int = 0, in_traffic: Int = 0 }

pub fn Route.length(self) -> Int { @cells + @at_cones + @in_traffic }

// The shortest drive to each road cell. For the cell where it starts, that's a whole lap.
pub type Routes { best: [[Route?; grid.width]; grid.height] }

// Counts the waits behind the blockers and at the closures, so the best route may go around. A
// route may end at one of the dead ends, but never passes one.
pub fn Routes.from(
  car: Car,
  blockers: [Car],
  dead_ends: [Road] = [],
  closures: [Closure] = [],
) -> Routes {
  var best: [[Route?; grid.width]; grid.height] = [[none; grid.width]; grid.height]
  var queue = Deque<(Road, Route)>()
  queue.push_back((car.at, Route {}))
  while queue.pop_front() is some((cell, so_far)) {
    for heading in Heading.all {
      if not cell.has_arrow(heading) { continue }
      next = cell.ahead(heading)
      var route = Route { ..so_far, cells: so_far.cells + 1 }
      route.in_traffic += blockers.sum(it => if it.at == next { cells_lost_behind(it) } else { 0 })
      if closures.first_where(it => it.aisle.begins(cell, heading)) is some(closure) {
        // The wait behind other cars is left out, since a queue at a cone keeps its order.
        wait = cells_lost_at_cone(car, so_far.cells + so_far.at_cones, closure) else continue
        route.at_cones += wait
      }

      is_beaten = best[next.y][next.x] is some(other) and other.length() <= route.length()
      if not is_beaten { best[next.y][next.x] = route }

      // A car that's honked past a closed aisle may come around to its fork again.
      goes_on = not is_beaten or closures.any(it => it.aisle.fork == next)
      if goes_on and not dead_ends.has(next) { queue.push_back((next, route)) }
    }
  }

  Routes { best }
}

// Returns none if every way there passes a dead end.
pub fn Routes.to(self, cell: Road) -> Route? { @best[cell.y][cell.x] }

// The shortest drive with no other car in the way.
pub fn quickest(car: Car, to: Road, closures: [Closure] = []) -> Route {
  Routes.from(car, [], [], closures).to(to) else panic("every road can be reached from every other")
}

pub fn distance(car: Car, to: Road, closures: [Closure] = []) -> Int {
  quickest(car, to, closures).length()
}

pub fn cells_lost_speeding_up(speed: Speed) -> Int { [3, 1, 0, 0][speed] }

// What it costs a car to wait out the closure of a fork that's this far ahead. Returns none if it
// would be honked past.
fn cells_lost_at_cone(car: Car, distance: Int, closure: Closure) -> Int? {
  // One of the cells that a standing start loses is on its second move, which may never come.
  if closure.turns == 0 {
    return if car.speed == 0 and closure.opens_for_last_turn { -1 } else { 0 }
  }

  rest = Closure { ..closure, turns: closure.turns - 1 }
  var least: Int? = none
  for speed in 0..=traffic.top_speed {
    if speed > distance or car.allowed_speed(speed) != speed { continue }
    turns_stopped = if speed == 0 { car.turns_stopped + 1 } else { 0 }
    later =
      cells_lost_at_cone(Car { ..car, speed, turns_stopped }, distance - speed, rest) else continue
    slowing = cells_lost_speeding_up(speed) - cells_lost_speeding_up(car.speed)
    lost = traffic.top_speed - speed + slowing + later
    least = min(least else lost, lost)
  }

  least
}

// The slower a car is going, the longer it's likely to be in the way.
fn cells_lost_behind(car: Car) -> Int { 3 + 2 * (traffic.top_speed - car.speed) }
