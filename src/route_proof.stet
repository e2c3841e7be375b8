// The proof that a route goes just as it was suggested. The server runs none of this.
import ./forecast { after, is_gap }
import ./neighborhood { Neighborhood }
import ./parade { Parade }
import ./pavement
import ./route { Footing, Hop, Route, after_hop, after_hops, leads_there }
import ./town { Cell, Load, Place }
import ./walker { Leg, Progress, Walker, is_step, legs_join }

// Follows the suggested route, in any town and with no new orders. Returns whether the walker was
// at each curb, stepped out and arrived, all on the beats that it gave.
pub fn goes_as_suggested(take start: Neighborhood, name: Str, destination: Place) -> Bool {
  require start.walkers.has(name)

  claim succeeds and result

  spec origin = start.parade
  spec load = start.walkers[name].load
  var neighborhood = start
  var left =
    route.quickest(neighborhood.parade, neighborhood.walkers[name], destination) else return true
  arrives = left.arrives
  legs = left.legs()
  proof can_be_taken(legs, left, route.footing_of(neighborhood.walkers[name]), origin, load)
  neighborhood.direct(name, legs)

  var now = 0
  loop {
    invariant now >= 0 and neighborhood.parade == after(origin, now)
    invariant left.destination == destination and left.arrives == arrives
    invariant neighborhood.walkers.get(name) is some(walker)
      and is_on_time(walker, left, now, origin)

    before = copy neighborhood.walkers[name]
    news = neighborhood.tick()
    progress = news.get(name)
    proof stays_on_time(
      Beat { before, after: neighborhood.walkers[name], progress, left, now },
      origin,
    )
    proof waits_at_the_curb(before, left, now, origin)
    now += 1

    if left.hops.first() is some(hop) {
      (one, other) = hop.crossing.curbs()
      is_at_curb = before.spot == :pavement(one) or before.spot == :pavement(other)
      if now > hop.reaches_curb and not is_at_curb { return false }
      if now == hop.steps_out {
        if progress != :stepped_out(hop.crossing) { return false }
        left.hops.remove(0)
        continue
      }
    }

    if now >= arrives {
      return now == arrives
        and left.hops.is_empty()
        and progress == :arrived(destination)
        and neighborhood.walkers[name].spot == :pavement(destination.door())
    }

    if progress is some(:stepped_out(_)) or progress is some(:arrived(_)) { return false }
  }
}

// Whether what's `left` of a route still fits a walker, `now` beats after it was suggested.
spec fn is_on_time(walker: Walker, left: Route, now: Int, origin: Parade) -> Bool {
  opaque

  // Someone who waits at a curb is where they were when they reached it.
  time = match (walker.spot, left.hops.first()) {
    (:street(passage), _) => now + passage.beats_left
    (:pavement(_), some(hop)) => min(now, hop.reaches_curb)
    (:pavement(_), none) => now
  }

  route.are_legs_of(walker.legs, left)
    and leads_there(left, Footing { cell: walker.footing().0, time }, origin, walker.load)
    and if left.hops.first() is some(hop) { now < hop.steps_out }
}

// One beat of a walk, from `now` to the next.
spec data Beat { before: Walker, after: Walker, progress: Progress?, left: Route, now: Int }

spec fn starts_on_time(beat: Beat, origin: Parade) -> Bool {
  beat.now >= 0
    and is_on_time(beat.before, beat.left, beat.now, origin)
    and is_step(beat.before, beat.after, beat.progress, after(origin, beat.now + 1))
}

spec fn ends_on_time(beat: Beat, origin: Parade) -> Bool {
  left = beat.left
  time = beat.now + 1
  if left.hops.first() is some(hop) and time == hop.steps_out {
    beat.progress == :stepped_out(hop.crossing)
      and is_on_time(beat.after, Route { ..left, hops: left.hops[1..] }, time, origin)
  } else if time >= left.arrives {
    time == left.arrives
      and left.hops.is_empty()
      and beat.progress == :arrived(left.destination)
      and beat.after.spot == :pavement(left.destination.door())
  } else {
    is_on_time(beat.after, left, time, origin)
      and not (beat.progress is some(:stepped_out(_)) or beat.progress is some(:arrived(_)))
  }
}

proof fn stays_on_time(beat: Beat, origin: Parade) {
  require starts_on_time(beat, origin)

  claim ends_on_time(beat, origin)

  match (beat.before.spot, beat.left.hops.first()) {
    (:street(_), _) => in_the_street(beat, origin)
    (:pavement(_), none) => on_the_last_walk(beat, origin)
    (:pavement(cell), some(hop)) => before_a_crossing(beat, cell, hop, origin)
  }
}

proof fn in_the_street(beat: Beat, origin: Parade) {
  require starts_on_time(beat, origin), beat.before.spot is :street(_)

  claim ends_on_time(beat, origin)
}

proof fn on_the_last_walk(beat: Beat, origin: Parade) {
  require starts_on_time(beat, origin), beat.before.spot is :pavement(_), beat.left.hops.is_empty()

  claim ends_on_time(beat, origin)
}

proof fn before_a_crossing(beat: Beat, cell: Cell, hop: Hop, origin: Parade) {
  require starts_on_time(beat, origin),
    beat.before.spot == :pavement(cell),
    beat.left.hops.first() == hop

  claim ends_on_time(beat, origin)

  load = beat.before.load
  prove beat.before.legs.first() == :cross(hop.crossing)
  forecast.gap_holds_later(origin, hop.crossing, beat.now + 1, load.beats)
  prove after_hop(hop, Footing { cell, time: min(beat.now, hop.reaches_curb) }, origin, load)
    is not none
  if beat.now < hop.reaches_curb {
    if beat.after.spot is :pavement(next) {
      // A beat has passed and the curb is a step nearer, so the hop's times still hold.
      pavement.approach_goes_on(hop.crossing, cell, next)
      prove after_hop(hop, Footing { cell: next, time: beat.now + 1 }, origin, load)
        == after_hop(hop, Footing { cell, time: beat.now }, origin, load)
    }
  } else if beat.now + 1 >= hop.steps_out {
    prove beat.progress == :stepped_out(hop.crossing)
    prove route.are_legs_of(beat.after.legs, Route { ..beat.left, hops: beat.left.hops[1..] })
  }
}

proof fn waits_at_the_curb(walker: Walker, left: Route, now: Int, origin: Parade) {
  require is_on_time(walker, left, now, origin)

  claim if left.hops.first() is some(hop) and now >= hop.reaches_curb {
    walker.spot == :pavement(hop.crossing.curbs().0)
      or walker.spot == :pavement(hop.crossing.curbs().1)
  }
}

proof fn can_be_taken(legs: [Leg], left: Route, start: Footing, origin: Parade, load: Load) {
  require leads_there(left, start, origin, load), route.are_legs_of(legs, left)
  decreases left.hops.size

  claim legs_join(legs, start.cell)

  if left.hops.first() is some(hop) and after_hop(hop, start, origin, load) is some(next) {
    can_be_taken(legs[1..], Route { ..left, hops: left.hops[1..] }, next, origin, load)
  }
}

test "the check that's proved above runs to its end" {
  var neighborhood = Neighborhood()
  neighborhood.add_walker("ann", :school)
  neighborhood.set_load("ann", each(Load.all))
  expect goes_as_suggested(neighborhood, "ann", :bakery)
}
