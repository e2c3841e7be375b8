// Works out whether a walker who keeps to their crossings will arrive in time. Times here count
// beats from now.
import ./forecast { Forecast }
import ./pavement
import ./walker { Walker }

// Whether the walker comes to the end of a walk within `beats`, by taking the first gap that lasts
// at each crossing before it.
pub fn is_met(walker: Walker, forecast: Forecast, beats: Int) -> Bool {
  var cell = walker.footing().0, time = walker.footing().1
  for leg in walker.legs {
    match leg {
      :walk(place) => return pavement.steps_to(place.door(), cell) is some(steps)
        and time + max(steps, 1) <= beats
      :cross(crossing) => {
        approach = pavement.approach(crossing, cell) else return false
        steps_out = forecast.first_gap(crossing, time + approach.steps + 1, walker.load.beats)
          else return false
        cell = approach.far
        time = steps_out + walker.load.beats
      }
    }
  }

  false
}
