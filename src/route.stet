// Finds the quickest way to a place, given where the parade will be as the walker reaches each
// curb. Times here count beats from now.
import ./forecast { Forecast, is_gap }
import ./parade { Parade }
import ./pavement
import ./town { Cell, Crossing, Load, Place }
import ./walker { Leg, Walker }

pub data Hop { crossing: Crossing, reaches_curb: Int, steps_out: Int }

pub data Route { hops: List<Hop>, destination: Place, arrives: Int }

pub fn Route.legs(self) -> List<Leg> {
  var legs = @hops.map(hop => Leg.cross(hop.crossing))
  legs.push(:walk(@destination))
  legs
}

// Whether the walker is at each curb before its gap begins, and the gap lasts for their load.
spec fn fits_the_parade(hops: [Hop], parade: Parade, load: Load) -> Bool {
  every hop in hops {
    hop.reaches_curb < hop.steps_out and is_gap(parade, hop.crossing, hop.steps_out, load.beats)
  }
}

// The first part of a route, which ends on the pavement.
data Trail { hops: List<Hop>, cell: Cell, time: Int } where time >= 0

fn Trail.over(self, crossing: Crossing, forecast: Forecast, load: Load) -> Trail? {
  claim if result is some(longer) and fits_the_parade(@hops, forecast.now, load) {
    fits_the_parade(longer.hops, forecast.now, load)
  }

  approach = try pavement.approach(crossing, @cell)
  reaches_curb = @time + approach.steps
  steps_out = try forecast.first_gap(crossing, reaches_curb + 1, load.beats)
  var hops = copy @hops
  hops.push(Hop { crossing, reaches_curb, steps_out })
  Trail { hops, cell: approach.far, time: steps_out + load.beats }
}

fn Trail.to(self, destination: Place) -> Route? {
  steps = try pavement.steps_to(destination.door(), @cell)

  // Even someone who is standing at the door takes a beat to call in.
  Route { hops: @hops, destination, arrives: @time + max(steps, 1) }
}

// This is Dijkstra's search over the curbs. It needs only the earliest time at each, since a walker
// who is early can always wait. Returns none if the forecast has no gaps that would do.
pub fn quickest(parade: Parade, walker: Walker, destination: Place) -> Route? {
  claim if result is some(route) { fits_the_parade(route.hops, parade, walker.load) }

  forecast = Forecast(parade)
  (cell, time) = walker.footing()
  var trails: List<Trail> = [Trail { hops: [], cell, time }]
  var settled = Set<Cell>(), best: Route? = none
  while trails.find_min_by(trail => (trail.time, trail.hops.size)) is some(index) {
    invariant every trail in trails { fits_the_parade(trail.hops, parade, walker.load) }

    trail = trails.remove(index)
    if best is some(route) and route.arrives <= trail.time { break }
    if not settled.add(trail.cell) { continue }

    if trail.to(destination) is some(route)
        and route.arrives < (best?.arrives else Int.max_value()) {
      best = route
    }

    for crossing in Crossing.all {
      if trail.over(crossing, forecast, walker.load) is some(longer) { trails.push(longer) }
    }
  }

  best
}
