// Predicts the gaps at each crossing, by marching a copy of the parade under its standing orders.
// Times here count beats from now.
import ./parade { Parade }
import ./town { Crossing }

// A route has to wait for the mayor's gap at most twice, which fits in this with time to spare.
pub const horizon = 5 * town.lap

// The parade as it will be, if no new order is given.
pub spec fn after(parade: Parade, beats: Int) -> Parade {
  if beats <= 0 { parade } else { after(parade, beats - 1).next() }
}

// Whether the crossing will be clear on each of `beats` beats, the first of which is `start`.
pub spec fn is_gap(parade: Parade, crossing: Crossing, start: Int, beats: Int) -> Bool {
  every time in start..start + beats { after(parade, time).is_clear(crossing) }
}

proof fn after_next(parade: Parade, time: Int) {
  require time >= 0

  claim after(parade.next(), time) == after(parade, time + 1)

  if time > 0 { after_next(parade, time - 1) }
}

// A gap that was predicted is still there once the parade has moved on.
pub proof fn holds_a_beat_later(parade: Parade) {
  claim every time: Size { after(parade.next(), time) == after(parade, time + 1) } by {
    after_next(parade, time)
  }
}

// A gap was predicted exactly if it's there when its time comes.
pub proof fn gap_holds_later(parade: Parade, crossing: Crossing, start: Int, beats: Int) {
  require start >= 0

  claim is_gap(after(parade, start), crossing, 0, beats) == is_gap(parade, crossing, start, beats)

  prove every time in 0..beats {
    after(after(parade, start), time) == after(parade, start + time)
  }
}

pub fn stays_clear(parade: Parade, crossing: Crossing, beats: Int) -> Bool {
  claim result == is_gap(parade, crossing, 0, beats)

  var future = parade
  for time in 0..beats {
    invariant future == after(parade, time) and is_gap(parade, crossing, 0, time)

    if not future.is_clear(crossing) { return false }
    future = future.next()
  }

  true
}

// It covers the first `length` beats, counting the present one.
pub type Forecast { pub readonly now: Parade, pub readonly length: Int, future: List<Parade> }
  claim @future.size == @length
  claim every time, parade in @future { parade == after(@now, time) }

pub fn Forecast.new(now: Parade, length: Size = horizon) -> Forecast {
  claim result.now == now and result.length == length

  var future = List<Parade>(), parade = now
  for time in 0..length {
    invariant future.size == time and parade == after(now, time)

    future.push(parade)
    parade = parade.next()
  }

  Forecast { now, length, future }
}

// Returns the start of the first gap that lasts for `beats` and begins no sooner than `earliest`.
pub fn Forecast.first_gap(self, crossing: Crossing, earliest: Int, beats: Int) -> Int? {
  require earliest >= 0, beats >= 1

  claim if result is some(start) { start >= earliest and is_gap(@now, crossing, start, beats) }

  // No chance to cross is overlooked.
  claim every start in earliest..(result else @length - beats + 1) {
    not is_gap(@now, crossing, start, beats)
  }

  var start = earliest
  for time in earliest..@length {
    invariant earliest <= start <= time < start + beats
    invariant is_gap(@now, crossing, start, time - start)

    // Every earlier start has run into a blocked beat.
    invariant every missed in earliest..start { not is_gap(@now, crossing, missed, beats) }

    if not @future[time].is_clear(crossing) { start = time + 1 }
    if time + 1 - start == beats { return start }
  }

  none
}
