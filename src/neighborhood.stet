// The parade and the pedestrians together. Everything that moves either of them goes through this
// module, which keeps the two apart.
import ./forecast { Forecast, horizon, is_gap, stays_clear }
import ./parade { Act, Order, Parade }
import ./town { Crossing, Load, Pace, Place }
import ./walker { Leg, Progress, Walker, is_safe, is_step, legs_join }

pub type Neighborhood {
  pub readonly parade: Parade = Parade(),
  pub readonly walkers: Map<Text, Walker> = Map(),
}
  // Everyone in the street has a gap that lasts until they're across.
  claim every _, walker in @walkers { is_safe(walker, @parade) }

  // Everyone else is on the pavement, and that's where each crossing ends.
  claim every _, walker in @walkers { town.is_pavement(walker.footing().0) }

  // Nobody has plans that they can't carry out.
  claim every _, walker in @walkers { legs_join(walker.legs, walker.footing().0) }

pub type Refusal = unit(parade.Refusal) | closes_gap(walker: Text, crossing: Crossing) | other_block

// `due` is the beat on which the walker's gap begins, if one is in sight.
pub data Wait { crossing: Crossing, due: Int? }

pub fn Neighborhood.new() -> Neighborhood { Neighborhood {} }

pub fn Neighborhood.add_walker(edit self, name: Str, place: Place) {
  @walkers[name] = Walker { spot: :pavement(place.door()) }
}

pub fn Neighborhood.remove_walker(edit self, name: Str) { @walkers.swap_remove(name) }

// Replaces the walker's plans. If they're in the street, they finish crossing first.
pub fn Neighborhood.direct(edit self, name: Str, legs: [Leg]) fails Refusal {
  claim succeeds == legs_join(legs, (old @walkers)[name].footing().0)
  claim if succeeds {
    @walkers[name] == Walker { ..(old @walkers)[name], legs: copy legs, is_waiting: false }
  }

  claim @parade == old @parade

  edit walker = @walkers[name]
  if not walker.can_take(legs) { fail Refusal.other_block }
  walker.legs = copy legs
  walker.is_waiting = false
}

pub fn Neighborhood.set_load(edit self, name: Str, load: Load) { @walkers[name].load = load }

pub fn Neighborhood.give_order(edit self, act: Act, order: Order) fails Refusal {
  // An order that the unit can obey is refused exactly when it would close a gap on someone.
  claim if (old @parade).with_order(act, order) returns ordered {
    if every _, walker in old @walkers { is_safe(walker, ordered) } {
      succeeds and @parade == ordered
    } else {
      fails and @parade == old @parade
    }
  }

  // Any other is refused too, and no order that's refused changes anything.
  claim if succeeds { (old @parade).with_order(act, order) returns _ }
  claim if fails { @parade == old @parade }
  claim identical(@walkers, old @walkers)

  @parade = @parade_after(act, order)
}

// The parade as the order would leave it.
pub fn Neighborhood.parade_after(self, act: Act, order: Order) -> Parade fails Refusal {
  claim if @parade.with_order(act, order) returns ordered {
    succeeds == (every _, walker in @walkers { is_safe(walker, ordered) })
  }

  claim if succeeds {
    @parade.with_order(act, order) returns ordered and result == ordered
  }

  ordered = @parade.with_order(act, order) catch refusal { fail Refusal.unit(refusal) }
  for name, walker in @walkers {
    :street(passage) = walker.spot else continue
    if not stays_clear(ordered, passage.crossing, passage.beats_left) {
      fail Refusal.closes_gap(name, passage.crossing)
    }
  }

  ordered
}

// Who waits at a curb, and until when under the standing orders. `beat` is the present one.
pub fn Neighborhood.waits(self, beat: Int) -> Map<Text, Wait> {
  claim every name: Text { result.get(name)?.crossing == @walkers.get(name)?.waits_at() }
  claim every name, wait in result { is_first_gap(wait, @walkers[name].load, @parade, beat) }

  var waits = Map<Text, Wait>()
  if @walkers.all((_, walker) => walker.waits_at() is none) { return waits }
  outlook = Forecast(@parade)
  for name, walker in @walkers {
    crossing = walker.waits_at() else continue
    start = outlook.first_gap(crossing, 1, walker.load.beats)
    waits[name] = Wait { crossing, due: start.map(beats => beat + beats) }
  }

  waits
}

// Whether a wait ends at a gap that lasts for this load, and no sooner one is overlooked.
spec fn is_first_gap(wait: Wait, load: Load, parade: Parade, beat: Int) -> Bool {
  end = if wait.due is some(due) { due - beat } else { horizon - load.beats + 1 }
  (wait.due is none or (end >= 1 and is_gap(parade, wait.crossing, end, load.beats)))
    and every start in 1..end { not is_gap(parade, wait.crossing, start, load.beats) }
}

// Moves everything on by a beat, and returns what each walker achieved.
pub fn Neighborhood.tick(edit self) -> Map<Text, Progress> {
  claim never panics

  // The parade does just what the forecast said.
  claim @parade == (old @parade).next()

  // Each walker takes exactly one step, and what came of it is reported.
  claim every name: Text { @walkers.has(name) == (old @walkers).has(name) }
  claim every name, _ in result { @walkers.has(name) }
  claim every name, before in old @walkers {
    is_step(before, @walkers[name], result.get(name), @parade)
  }

  next = @parade.next()
  proof forecast.holds_a_beat_later(@parade)
  var news = Map<Text, Progress>()
  for name, edit walker in @walkers {
    invariant every done, _ in news { not _rest.has(done) }
    invariant every done, before in old @walkers {
      if not _rest.has(done) { is_step(before, @walkers[done], news.get(done), next) }
    }

    if walker.step(next) is some(progress) { news[name] = progress }
  }

  @parade = next
  news
}

pub proof fn nobody_is_run_over(neighborhood: Neighborhood, name: Text, act: Act) {
  claim if neighborhood.walkers.get(name)?.spot is some(:street(passage)) {
    not neighborhood.parade.unit(act).blocks(passage.crossing)
  }

  prove forecast.after(neighborhood.parade, 0) == neighborhood.parade
}

// The same on the map, and for those on the pavement too.
pub proof fn nobody_shares_a_cell_with_a_unit(
  neighborhood: Neighborhood,
  name: Text,
  act: Act,
  pace: Pace,
) {
  require neighborhood.walkers.has(name), neighborhood.parade.unit(act).spans(pace)

  claim neighborhood.walkers[name].cell() != neighborhood.parade.unit(act).cell_at(pace)

  nobody_is_run_over(neighborhood, name, act)
  if neighborhood.walkers[name].spot is :street(passage) {
    town.cells_match_paces(pace, passage.crossing.pace)
  }
}
