// When a marshal leaves, their unit's halt and turn are abandoned. An abandoned order is called off
// once nobody needs it. It may be needed by someone in the street, for a promise, or for a route
// that was taken since it was abandoned.
part of game

// A new era begins whenever a marshal leaves. That may happen on the same beat as a route is taken,
// so it takes eras to tell which came first.
pub data Era { marshals_gone: Int }

pub Era is Ordered

// `marshal` is the last one to leave the unit. Its halt and its turn have each been abandoned since
// the start of an era, which is none once someone has given an order about it.
pub data Abandoned { marshal: Text, halt_since: Era?, turn_since: Era? }

spec fn has_abandoned_halt(game: Game, act: Act) -> Bool {
  game.abandoned.get(act) is some(orders)
    and orders.halt_since is not none
    and game.parade().unit(act).halt is not none
}

spec fn has_abandoned_turn(game: Game, act: Act) -> Bool {
  game.abandoned.get(act) is some(orders)
    and orders.turn_since is not none
    and game.parade().unit(act).turn is not none
}

// An order that was already abandoned keeps its era, and so the routes that count on it.
fn Game.abandon_orders(edit self, act: Act, marshal: Str) {
  @era.marshals_gone += 1
  @abandoned[act] = Abandoned {
    marshal,
    halt_since: @abandoned.get(act)?.halt_since else @era,
    turn_since: @abandoned.get(act)?.turn_since else @era,
  }
}

// Whatever a new order replaces or calls off is no longer abandoned.
fn Abandoned.supersede(edit self, order: Order) {
  match order {
    :halt(_) | :go => @halt_since = none
    :turn(_) | :call_off_turn => @turn_since = none
    :call_off_both => {
      @halt_since = none
      @turn_since = none
    }
  }
}

// Calls off as much of a unit's abandoned orders as nobody needs. If there was any, it returns the
// marshal who left.
pub fn Game.call_off(edit self, act: Act) -> Text? {
  spec was = (old self).parade().unit(act)

  // It takes away only this unit's abandoned orders. The unit keeps its street, and what it owes.
  claim every other: Act {
    if other != act { @parade().unit(other) == (old self).parade().unit(other) }
  }

  claim @parade().unit(act).is_same_but_for_plans(was)
  claim @parade().unit(act).halt == was.halt
    or (@parade().unit(act).halt is none and has_abandoned_halt(old self, act))
  claim @parade().unit(act).turn == was.turn
    or (@parade().unit(act).turn is none and has_abandoned_turn(old self, act))
  claim (result is none) == (@parade().unit(act) == was)
  claim if result is none { identical(self, old self) }

  // Whatever it keeps can't go without closing a gap on someone, breaking a promise, or delaying
  // someone who was set on a route since it was abandoned.
  claim keeps_only_what_is_needed(self, act)

  // It delays nobody who was set on their route after the last marshal left.
  claim every name, walker in @neighborhood.walkers {
    if @on_route_since.get(name) == @era { not is_delayed(walker, (old self).parade(), @parade()) }
  }

  // A halt may have been needed only because of the turn, or the turn because of the halt.
  var is_called_off = false
  while @next_call_off(act) is some(order) {
    invariant every name, walker in @neighborhood.walkers {
      if @on_route_since.get(name) == @era {
        not is_delayed(walker, (old self).parade(), @parade())
      }
    }

    @give_order(act, order) catch _ { panic("the order has just been checked") }
    is_called_off = true
  }

  if is_called_off { @abandoned[act].marshal } else { none }
}

spec fn keeps_only_what_is_needed(game: Game, act: Act) -> Bool {
  unit = game.parade().unit(act)
  orders = game.abandoned.get(act) else return true
  (if unit.halt is not none and orders.halt_since is some(since) {
    is_needed(game, act, :go, since)
  })
    and (if unit.turn is not none and orders.turn_since is some(since) {
      is_needed(game, act, :call_off_turn, since)
    })
    and if unit.halt is not none
        and unit.turn is not none
        and orders.halt_since is some(halt_since)
        and orders.turn_since is some(turn_since) {
          is_needed(game, act, :call_off_both, min(halt_since, turn_since))
        }
}

// Whether the call-off isn't allowed, or would delay someone who was set on a route since that
// era began.
spec fn is_needed(game: Game, act: Act, call_off: Order, since: Era) -> Bool {
  not is_allowed(game, act, call_off)
    or (game.parade().with_order(act, call_off) returns ordered
      and delays_a_follower(game, ordered, since))
}

fn Game.next_call_off(self, act: Act) -> Order? {
  claim if result is none { keeps_only_what_is_needed(self, act) }

  if @can_call_off(act, :call_off_both) { return :call_off_both }
  if @can_call_off(act, :go) { return :go }
  if @can_call_off(act, :call_off_turn) { :call_off_turn } else { none }
}

fn Game.can_call_off(self, act: Act, order: Order) -> Bool {
  claim result
    == (@abandoned_since(act, order) is some(since) and not is_needed(self, act, order, since))

  since = @abandoned_since(act, order) else return false
  ordered = @parade_after(act, order) catch _ { return false }
  not @delays_a_route(ordered, since)
}

// The earliest era in which anything that the order calls off was abandoned. It's none unless all
// that the order calls off is there, and abandoned.
fn Game.abandoned_since(self, act: Act, order: Order) -> Era? {
  orders = try @abandoned.get(act)
  unit = @parade().unit(act)
  halt_since = if unit.halt is none { none } else { orders.halt_since }
  turn_since = if unit.turn is none { none } else { orders.turn_since }
  match order {
    :go => halt_since
    :call_off_turn => turn_since
    :call_off_both => min(try halt_since, try turn_since)
    :halt(_) | :turn(_) => none
  }
}

// Whether anyone who has been set on a route since that era began would arrive later with this
// parade, keeping to their crossings.
fn Game.delays_a_route(self, parade: Parade, since: Era) -> Bool {
  claim result == delays_a_follower(self, parade, since)

  if @on_route_since.all((_, taken) => taken < since) { return false }
  (standing, changed) = (Forecast(@parade()), Forecast(parade))
  for name, taken in @on_route_since {
    if taken < since { continue }
    walker = @neighborhood.walkers[name]
    due = deadline.arrival_time(walker, standing) else continue
    if not deadline.is_met(walker, changed, due) { return true }
  }

  false
}

spec fn delays_a_follower(game: Game, parade: Parade, since: Era) -> Bool {
  any name, taken in game.on_route_since {
    taken >= since
      and game.neighborhood.walkers.get(name) is some(walker)
      and is_delayed(walker, game.parade(), parade)
  }
}

// Whether the walker, keeping to their crossings, would miss a beat with one parade that they make
// with the other. It looks as far ahead as a route does.
spec fn is_delayed(walker: Walker, standing: Parade, changed: Parade) -> Bool {
  any beats in 1..=forecast.horizon {
    deadline.is_in_time(walker, standing, beats) and not deadline.is_in_time(walker, changed, beats)
  }
}
