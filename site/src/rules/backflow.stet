// Sums up a contract's backward moves by the route that they took.
import ./contract { Contract }
import ./figures { Tally }
import ./order { Work }
import ./stage { Stage }

pub data Route { from: Stage, to: Stage }

// How many columns the route crosses.
pub fn Route.length(self) -> Int { Int(@from) - Int(@to) }

fn Route.overlaps(self, other: Route) -> Bool {
  @to.is_before(other.from) and other.to.is_before(@from)
}

// `level` is how high its arrow goes, counting from 1, to clear those that it shares a gap with.
pub data Backflow { key route: Route, moves: Size, tally: Tally, level: Int }

// Returns the requests that have gone back along each route.
fn routes_taken(contract: Contract) -> Map<Route, Set<Work>> {
  var taken = Map<Route, Set<Work>>()
  for card in contract.deliverables {
    for at, step in card.steps {
      :requested(index) = step.event else continue
      route = Route { from: card.stage_before(at), to: step.stage }
      if route.from == route.to { continue }
      taken.get_or_insert(route, Set()).add(Work { deliverable: card.id, request: index })
    }
  }

  taken
}

// Returns each route that work has gone back along, with the shortest first.
pub fn backflows(contract: Contract) -> List<Backflow> {
  taken = routes_taken(contract)
  var flows = List<Backflow>()
  for route in taken.keys().sorted_by(it => (it.length(), Int(it.to))) {
    work = taken.get(route) else continue
    below = flows.filter(it => it.route.overlaps(route)).map(it => it.level).max() else 0
    tally = figures.tally(contract, it => work.has(it))
    flows.push(Backflow { route, moves: work.size, tally, level: below + 1 })
  }

  flows
}
