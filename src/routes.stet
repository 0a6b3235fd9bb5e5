// How far it is to drive from one place to another, following the arrows.
import ./grid { Heading }
import ./traffic { Car, Road }

// The shortest drive to each road cell. For the cell where it starts, that's a whole lap.
pub type Routes { cells_to: [[Int?; grid.width]; grid.height] }

// Counts the wait behind each of the blockers as extra cells, so the best route may go around. A
// route may end at one of the stops, but never passes one.
pub fn Routes.from(start: Road, blockers: [Car], stops: [Road] = []) -> Routes {
  var cells_to: [[Int?; grid.width]; grid.height] = [[none; grid.width]; grid.height]
  var queue = Deque<(Road, Int)>()
  queue.push_back((start, 0))
  while queue.pop_front() is some((cell, so_far)) {
    for heading in Heading.all {
      if not cell.has_arrow(heading) { continue }
      next = cell.ahead(heading)
      length =
        so_far + 1 + blockers.sum(car => if car.at == next { cells_lost_behind(car) } else { 0 })
      if cells_to[next.y][next.x] is some(best) and best <= length { continue }
      cells_to[next.y][next.x] = length
      if not stops.has(next) { queue.push_back((next, length)) }
    }
  }

  Routes { cells_to }
}

// Returns none if every way there passes a stop.
pub fn Routes.to(self, cell: Road) -> Int? { @cells_to[cell.y][cell.x] }

// The shortest drive with nothing in the way.
pub fn distance(from: Road, to: Road) -> Int {
  Routes.from(from, []).to(to) else panic("every road can be reached from every other")
}

// The slower a car is going, the longer it's likely to be in the way.
fn cells_lost_behind(car: Car) -> Int { 3 + 2 * (traffic.top_speed - car.speed) }
