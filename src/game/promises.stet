// Requests for a gap, and the promises that marshals make by granting them.
part of game

// The resident will have handed over their load by beat `due`, and then the marshal earns `bonus`.
// `marshal` is none once they have left, since anyone with their name is then another player.
pub data Promise { due: Int, marshal: Text?, bonus: Int }

pub fn Game.ask(edit self, name: Str) {
  if @walker_of(name).load == :nothing { fail Refusal.no_load }
  if @requests.has(name) or @promises.has(name) { fail Refusal.already_asked }
  @requests.push(name)
}

// Orders the marshal's best halt for a resident who has asked, and sends the resident on their way.
pub fn Game.grant(edit self, marshal: Str, name: Str) -> Offer {
  // It makes one promise, in this marshal's name, to someone who had asked and had none.
  claim every other: Text {
    if fails or other != name { @promises.get(other) == (old @promises).get(other) }
  }

  claim if succeeds {
    (old @requests).has(name)
      and not (old @promises).has(name)
      and @promises.get(name) is some(promise)
      and @players[name].role is :resident(errand)
      and promise.marshal == marshal
      and promise.due == @beat + result.route.arrives
      and promise.bonus == min(result.saving, errand.kind.points)
  }

  claim if succeeds {
    @players[marshal].role is :marshal(unit) and not has_abandoned_halt(self, unit)
  }

  claim if succeeds { is_set_on(self, name, result.route) }
  claim every other: Text {
    if other != name {
      @on_route_since.get(other) == (old @on_route_since).get(other)
        and identical(@neighborhood.walkers.get(other), (old @neighborhood.walkers).get(other))
    }
  }

  act = @act_of(marshal)
  if not @requests.has(name) { fail Refusal.has_not_asked(name) }
  granted = offer.best(self, act, name) else fail Refusal.no_halt_helps(name)
  @give_order(act, @halt_order(act, granted.beats, granted.before))
  @set_on_route(name, granted.route)
  @requests.retain(asker => asker != name)
  bonus = min(granted.saving, @errand_of(name).kind.points)
  proof deadline.route_is_in_time(
    @neighborhood.walkers[name],
    granted.route,
    @parade(),
    granted.route.arrives,
  )
  @promises[name] = Promise { due: @beat + granted.route.arrives, marshal, bonus }
  granted
}

// The first resident, alphabetically, whom this parade would keep past their promised beat.
fn Game.first_late(self, parade: Parade) -> Text? {
  claim (result is none) == keeps_promises(self, parade)
  claim if result is some(first) {
    is_late(self, first, parade) and every name, _ in @promises {
      if is_late(self, name, parade) { first <= name }
    }
  }

  last_due = try @promises.map((_, promise) => promise.due).max()
  outlook = Forecast(parade, last_due - @beat)
  var first: Text? = none
  for name, promise in @promises {
    if deadline.is_met(@neighborhood.walkers[name], outlook, promise.due - @beat) { continue }
    if name <= (first else name) { first = name }
  }

  first
}

// Whether the resident has a promise, and with this parade their crossings would take too long.
spec fn is_late(game: Game, name: Text, parade: Parade) -> Bool {
  game.promises.get(name) is some(promise)
    and game.neighborhood.walkers.get(name) is some(walker)
    and not deadline.is_in_time(walker, parade, promise.due - game.beat)
}

spec fn keeps_promises(game: Game, parade: Parade) -> Bool {
  every name, _ in game.promises { not is_late(game, name, parade) }
}

// Whether the walker has the errand's load, calls nowhere but at its end, and is there within
// `beats`.
spec fn is_on_course(walker: Walker, errand: Errand, parade: Parade, beats: Int) -> Bool {
  walker.load == errand.kind.load
    and calls_only_at(walker.legs, errand.to)
    and deadline.is_in_time(walker, parade, beats)
}

spec fn calls_only_at(legs: [Leg], place: Place) -> Bool {
  opaque

  every leg in legs { leg is :cross(_) or leg == :walk(place) }
}

proof fn stays_on_course(
  before: Walker,
  after: Walker,
  progress: Progress?,
  errand: Errand,
  parade: Parade,
  beats: Int,
) {
  require is_on_course(before, errand, parade, beats),
    is_step(before, after, progress, parade.next())

  claim if progress is some(:arrived(place)) {
    place == errand.to
  } else {
    is_on_course(after, errand, parade.next(), beats - 1)
  }

  deadline.stays_in_time(before, after, progress, parade, beats)
}
