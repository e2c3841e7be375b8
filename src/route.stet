// Finds the quickest way to a place, given where the parade will be as the walker reaches each
// curb. Times here count beats from now.
import ./forecast { Forecast, is_gap }
import ./parade { Parade }
import ./pavement
import ./town { Cell, Crossing, Load, Place }
import ./walker { Leg, Walker }

pub data Hop { crossing: Crossing, reaches_curb: Int, steps_out: Int }

pub data Route { hops: List<Hop>, destination: Place, arrives: Int }

pub spec fn are_legs_of(legs: [Leg], route: Route) -> Bool {
  legs.size == route.hops.size + 1
    and legs[route.hops.size] == :walk(route.destination)
    and every index, hop in route.hops { legs[index] == :cross(hop.crossing) }
}

pub fn Route.legs(self) -> List<Leg> {
  claim are_legs_of(result, self)

  var legs = @hops.map(hop => Leg.cross(hop.crossing))
  legs.push(:walk(@destination))
  legs
}

// A cell of pavement, and when the walker can set out from it.
pub spec data Footing { cell: Cell, time: Int }

pub spec fn footing_of(walker: Walker) -> Footing {
  Footing { cell: walker.footing().0, time: walker.footing().1 }
}

// Where the hop leaves someone who walks straight to its curb, and takes the first gap that lasts.
// It's none if the crossing isn't on their block, or if those aren't the hop's times.
pub spec fn after_hop(hop: Hop, start: Footing, parade: Parade, load: Load) -> Footing? {
  approach = pavement.approach(hop.crossing, start.cell) else return none
  is_timed_right = hop.reaches_curb == start.time + approach.steps
    and hop.reaches_curb < hop.steps_out
    and is_gap(parade, hop.crossing, hop.steps_out, load.beats)
    and every missed in hop.reaches_curb + 1..hop.steps_out {
      not is_gap(parade, hop.crossing, missed, load.beats)
    }

  if is_timed_right {
    Footing { cell: approach.far, time: hop.steps_out + load.beats }
  } else {
    none
  }
}

pub spec fn after_hops(hops: [Hop], start: Footing, parade: Parade, load: Load) -> Footing? {
  claim if result is some(end) { end.time >= start.time }

  hop = hops.first() else return start
  next = after_hop(hop, start, parade, load) else return none
  after_hops(hops[1..], next, parade, load)
}

// Whether the hops join up, and end on the destination's block with just enough time to walk there.
pub spec fn leads_there(route: Route, start: Footing, parade: Parade, load: Load) -> Bool {
  after_hops(route.hops, start, parade, load) is some(end)
    and pavement.distance(route.destination.door(), end.cell) is some(steps)
    and route.arrives == end.time + max(steps, 1)
}

// The first part of a route, which ends on the pavement.
data Trail { hops: List<Hop>, cell: Cell, time: Int } where time >= 0

spec fn Trail.end(self) -> Footing { Footing { cell: @cell, time: @time } }

fn Trail.over(self, crossing: Crossing, forecast: Forecast, load: Load) -> Trail? {
  claim if result is some(longer) {
    longer.hops.last() is some(hop)
      and longer.hops == @hops + [hop]
      and after_hop(hop, @end(), forecast.now, load) == longer.end()
  }

  approach = try pavement.approach(crossing, @cell)
  reaches_curb = @time + approach.steps
  steps_out = try forecast.first_gap(crossing, reaches_curb + 1, load.beats)
  var hops = copy @hops
  hops.push(Hop { crossing, reaches_curb, steps_out })
  Trail { hops, cell: approach.far, time: steps_out + load.beats }
}

fn Trail.to(self, destination: Place) -> Route? {
  steps = try pavement.steps_to(destination.door(), @cell)

  // Even someone who is standing at the door takes a beat to call in.
  Route { hops: @hops, destination, arrives: @time + max(steps, 1) }
}

// Returns none if no gaps that would do are in sight.
pub fn quickest(parade: Parade, walker: Walker, destination: Place) -> Route? {
  // The hops join up from where the walker is to where they asked to go. They leave time to walk to
  // each curb, and each gap lasts for the walker's load.
  spec start = footing_of(walker)
  claim if result is some(route) {
    route.destination == destination and leads_there(route, start, parade, walker.load)
  }

  quickest_in(Forecast(parade), walker, destination)
}

// This is Dijkstra's search over the curbs. It needs only the earliest time at each, since a walker
// who is early can always wait. Returns none if the forecast has no gaps that would do.
pub fn quickest_in(forecast: Forecast, walker: Walker, destination: Place) -> Route? {
  spec parade = forecast.now
  spec start = footing_of(walker)
  claim if result is some(route) {
    route.destination == destination and leads_there(route, start, parade, walker.load)
  }

  (cell, time) = walker.footing()
  var trails: List<Trail> = [Trail { hops: [], cell, time }]
  var settled = Set<Cell>(), best: Route? = none
  while trails.find_min_by(trail => (trail.time, trail.hops.size)) is some(index) {
    invariant every trail in trails {
      after_hops(trail.hops, start, parade, walker.load) == trail.end()
    }

    // So the best route so far, which is a trail and then a walk, leads there.
    invariant if best is some(route) {
      route.destination == destination and leads_there(route, start, parade, walker.load)
    }

    trail = trails.remove(index)
    if best is some(route) and route.arrives <= trail.time { break }
    if not settled.add(trail.cell) { continue }

    if trail.to(destination) is some(route)
        and route.arrives < (best?.arrives else Int.max_value()) {
      best = route
    }

    for crossing in Crossing.all {
      if trail.over(crossing, forecast, walker.load) is some(longer) {
        proof one_more_hop(trail.hops, longer.hops[trail.hops.size], start, parade, walker.load)
        trails.push(longer)
      }
    }
  }

  best
}

proof fn one_more_hop(hops: [Hop], hop: Hop, start: Footing, parade: Parade, load: Load) {
  claim if after_hops(hops, start, parade, load) is some(end) {
    after_hops(hops + [hop], start, parade, load) == after_hop(hop, end, parade, load)
  }

  if hops.first() is some(first) and after_hop(first, start, parade, load) is some(next) {
    one_more_hop(hops[1..], hop, next, parade, load)
  }
}
