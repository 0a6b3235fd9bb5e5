// Which free spaces a driver can't get past, for rule 10 in NOTES.md. Nobody may turn a space down,
// so a driver's road ends at each free one, unless a rival is closer to it and can be expected to
// take it first.
//
// That's judged before a driver acts, again with any cone that they set, and again after their
// move. Each time can only add dead ends. Otherwise a driver could turn away, or close their own
// aisle, just to leave a rival closer.
//
// `outlook` gives a driver no hope of a space beyond a dead end. It does the same for one that they
// can't enter before the round ends, which is the rest of rule 10.
import ./grid
import ./lookahead { Position }
import ./routes { Route, Routes }
import ./score { Turn }
import ./traffic { Driver, Lot, Road }

// The two tests of "closer" differ on purpose. Before a move, a rival who is ahead in the queue at
// a cone counts, even if one with a run-up would be quicker on an empty road. After it, the
// question is who is expected to get there first, and that goes by time alone.
fn is_ahead_or_sooner(rival: Route, mine: Route) -> Bool {
  rival.cells < mine.cells or is_sooner(rival, mine)
}

fn is_sooner(rival: Route, mine: Route) -> Bool { rival.length() < mine.length() }

// The mouth of a free space, where this driver would have to park.
data DeadEnd { driver: Driver, at: Road }

pub type DeadEnds { found: List<DeadEnd> }

// The dead ends of a driver who is about to choose.
pub fn DeadEnds.before_move(now: Position, driver: Driver) -> DeadEnds {
  found = find(now.lot, now.turn, now.yet_to_move, is_ahead_or_sooner)
  DeadEnds { found: found.filter(it => it.driver == driver) }
}

// Adds those that the driver has in `closed`, where they've just set a cone.
pub fn DeadEnds.with_cone(self, closed: Position, driver: Driver) -> DeadEnds {
  DeadEnds { found: @found + DeadEnds.before_move(closed, driver).found }
}

// Adds every driver's, once the move has been made. It takes them all to have moved on this turn.
pub fn DeadEnds.after_move(self, lot: Lot, turn: Turn) -> DeadEnds {
  DeadEnds { found: @found + find(lot, turn, [], is_sooner) }
}

pub fn DeadEnds.of(self, driver: Driver) -> List<Road> {
  @found.filter(it => it.driver == driver).map(it => it.at)
}

// Each free space is a dead end for the drivers who have no rival closer to it.
fn find(
  lot: Lot,
  turn: Turn,
  yet_to_move: [Driver],
  is_closer: fn(Route, Route) -> Bool,
) -> List<DeadEnd> {
  free = grid.spaces.filter(space => lot.stalls[space] == :free)
  if free.is_empty() { return [] }

  drivers = lot.drivers()
  open_roads = drivers.map(driver => {
    last_moved = if yet_to_move.has(driver) { turn - 1 } else { turn }
    Routes.from(lot.car_of(driver), [], [], routes.closures_after(lot, last_moved))
  })

  var found = List<DeadEnd>()
  for space in free {
    at = Road(grid.mouth(space))
    quickest = open_roads.map(it => it.to(at) else panic("every road leads to every other"))
    for i, mine in quickest {
      if not quickest.any(it => is_closer(it, mine)) {
        found.push(DeadEnd { driver: drivers[i], at })
      }
    }
  }

  found
}
