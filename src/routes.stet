// How far it is to drive from one place to another, following the arrows.
import ./grid { Heading }
import ./traffic { Car, Road }

// The shortest drive to each road cell. For the cell where it starts, that's a whole lap.
pub type Routes { cells_to: [[Int?; grid.width]; grid.height] }

// Counts the wait behind each of the blockers as extra cells, so the best route may go around.
pub fn Routes.from(start: Road, blockers: [Car]) -> Routes {
  var cells_to: [[Int?; grid.width]; grid.height] = [[none; grid.width]; grid.height]
  var queue = Deque<(Road, Int)>()
  queue.push_back((start, 0))
  while queue.pop_front() is some((cell, so_far)) {
    for heading in Heading.all {
      if not cell.has_arrow(heading) { continue }
      next = cell.ahead(heading)
      length =
        so_far + 1 + blockers.sum(car => if car.at == next { cells_lost_behind(car) } else { 0 })
      if cells_to[next.y][next.x] is some(best) and best <= length { continue }
      cells_to[next.y][next.x] = length
      queue.push_back((next, length))
    }
  }

  Routes { cells_to }
}

pub fn Routes.to(self, cell: Road) -> Int {
  @cells_to[cell.y][cell.x] else panic("every road can be reached from every other")
}

// The slower a car is going, the longer it's likely to be in the way.
fn cells_lost_behind(car: Car) -> Int { 3 + 2 * (traffic.top_speed - car.speed) }
