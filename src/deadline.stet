// Works out whether a walker who keeps to their crossings will arrive in time, and proves that they
// then do. Times here count beats from now.
import ./forecast { Forecast, is_gap }
import ./parade { Parade }
import ./pavement
import ./route { Footing, Route, after_hop, are_legs_of, footing_of, leads_there }
import ./town { Cell, Load }
import ./walker { Leg, Progress, Walker, is_step }

// Whether there are gaps, one for each crossing, that lead to the end of a walk within `beats`.
pub spec fn fits(legs: [Leg], start: Footing, parade: Parade, load: Load, beats: Int) -> Bool {
  claim if result { start.time < beats }

  match legs.first() {
    none => false
    some(:walk(place)) => pavement.distance(place.door(), start.cell) is some(steps)
      and start.time + max(steps, 1) <= beats
    some(:cross(crossing)) => pavement.approach(crossing, start.cell) is some(approach)
      and any steps_out in start.time + approach.steps + 1..beats {
        is_gap(parade, crossing, steps_out, load.beats)
          and fits(
            legs[1..],
            Footing { cell: approach.far, time: steps_out + load.beats },
            parade,
            load,
            beats,
          )
      }
  }
}

pub spec fn is_in_time(walker: Walker, parade: Parade, beats: Int) -> Bool {
  opaque

  claim if result { beats >= 1 }

  fits(walker.legs, footing_of(walker), parade, walker.load, beats)
}

// Whether the walker comes to the end of a walk within `beats`.
pub fn is_met(walker: Walker, forecast: Forecast, beats: Int) -> Bool {
  require beats <= forecast.length

  claim result == is_in_time(walker, forecast.now, beats)

  arrival_time(walker, forecast) is some(time) and time <= beats
}

// When the walker comes to the end of a walk, by taking the first gap that lasts at each crossing
// before it. Returns none if they have no walk planned, or it ends after the forecast does.
pub fn arrival_time(walker: Walker, forecast: Forecast) -> Int? {
  claim if result is some(time) { 1 <= time <= forecast.length }
  claim every beats in 1..=forecast.length {
    is_in_time(walker, forecast.now, beats) == (result is some(time) and time <= beats)
  }

  var cell = walker.footing().0, time = walker.footing().1
  for index, leg in walker.legs {
    invariant every beats in 1..=forecast.length {
      is_in_time(walker, forecast.now, beats)
        == fits(walker.legs[index..], Footing { cell, time }, forecast.now, walker.load, beats)
    }

    match leg {
      :walk(place) => {
        time += max(try pavement.steps_to(place.door(), cell), 1)
        return if time <= forecast.length { time } else { none }
      }
      :cross(crossing) => {
        approach = try pavement.approach(crossing, cell)
        steps_out = try forecast.first_gap(crossing, time + approach.steps + 1, walker.load.beats)
        cell = approach.far
        time = steps_out + walker.load.beats

        // No later gap at this crossing could get them there when the first doesn't.
        prove every beats in 1..=forecast.length {
          is_in_time(walker, forecast.now, beats) == fits(
            walker.legs[index + 1..],
            Footing { cell, time },
            forecast.now,
            walker.load,
            beats,
          )
        }
      }
    }
  }

  none
}

// So the first gap that lasts is as good as any.
proof fn sooner_is_no_worse(legs: [Leg], start: Footing, parade: Parade, load: Load, beats: Int) {
  claim every time in start.time..beats {
    if fits(legs, Footing { cell: start.cell, time }, parade, load, beats) {
      fits(legs, start, parade, load, beats)
    }
  }
}

// Someone who takes a route is in time for any beat from its arrival on.
pub proof fn route_is_in_time(walker: Walker, route: Route, parade: Parade, beats: Int) {
  require are_legs_of(walker.legs, route), route.arrives <= beats
  require leads_there(route, footing_of(walker), parade, walker.load)

  claim is_in_time(walker, parade, beats)

  route_fits(walker.legs, route, footing_of(walker), parade, walker.load, beats)
}

proof fn route_fits(
  legs: [Leg],
  left: Route,
  start: Footing,
  parade: Parade,
  load: Load,
  beats: Int,
) {
  require leads_there(left, start, parade, load), are_legs_of(legs, left)
  require left.arrives <= beats
  decreases left.hops.size

  claim fits(legs, start, parade, load, beats)

  if left.hops.first() is some(hop) and after_hop(hop, start, parade, load) is some(next) {
    route_fits(legs[1..], Route { ..left, hops: left.hops[1..] }, next, parade, load, beats)
  }
}

// Someone who is in time either arrives on the next beat, or is still in time after it.
pub proof fn stays_in_time(
  before: Walker,
  after: Walker,
  progress: Progress?,
  parade: Parade,
  beats: Int,
) {
  require is_in_time(before, parade, beats), is_step(before, after, progress, parade.next())

  claim progress is some(:arrived(_)) or is_in_time(after, parade.next(), beats - 1)

  start = footing_of(before)
  fits_a_beat_later(before.legs, start, parade, before.load, beats)
  if before.spot is :pavement(cell) and before.legs.first() is some(:cross(crossing)) {
    if after.spot is :pavement(next) { pavement.approach_goes_on(crossing, cell, next) }
    sooner_is_no_worse(after.legs, footing_of(after), parade.next(), after.load, beats - 1)
  }
}

// The same gaps are there a beat later, with each time one less.
proof fn fits_a_beat_later(legs: [Leg], start: Footing, parade: Parade, load: Load, beats: Int) {
  require start.time >= 0
  decreases legs.size

  claim if fits(legs, start, parade, load, beats) {
    fits(legs, Footing { cell: start.cell, time: start.time - 1 }, parade.next(), load, beats - 1)
  }

  if legs.first() is some(:cross(crossing))
      and pavement.approach(crossing, start.cell) is some(approach) {
    prove every steps_out in 1..beats {
      if is_gap(parade, crossing, steps_out, load.beats)
          and fits(
            legs[1..],
            Footing { cell: approach.far, time: steps_out + load.beats },
            parade,
            load,
            beats,
          ) {
        is_gap(parade.next(), crossing, steps_out - 1, load.beats)
          and fits(
            legs[1..],
            Footing { cell: approach.far, time: steps_out - 1 + load.beats },
            parade.next(),
            load,
            beats - 1,
          )
      }
    } by {
      forecast.holds_a_beat_later(parade)
      fits_a_beat_later(
        legs[1..],
        Footing { cell: approach.far, time: steps_out + load.beats },
        parade,
        load,
        beats,
      )
    }
  }
}
