// The orders that a marshal leaves behind, and when they can be called off.
part of game

// The last marshal to leave a unit, and the numbers of the departures that left its halt and its
// turn behind. Each is none once someone has given an order about it.
pub data Abandoned { marshal: Text, halt: Int?, turn: Int? }

spec fn has_abandoned_halt(game: Game, act: Act) -> Bool {
  game.abandoned.get(act) is some(left)
    and left.halt is not none
    and game.parade().unit(act).halt is not none
}

spec fn has_abandoned_turn(game: Game, act: Act) -> Bool {
  game.abandoned.get(act) is some(left)
    and left.turn is not none
    and game.parade().unit(act).turn is not none
}

// Calls off as much of a unit's abandoned orders as nobody needs. If there was any, it returns the
// marshal who left.
pub fn Game.call_off(edit self, act: Act) -> Text? {
  spec was = (old self).parade().unit(act)

  // It takes away only this unit's abandoned orders. The unit keeps its street, and what it owes.
  claim every other: Act {
    if other != act { @parade().unit(other) == (old self).parade().unit(other) }
  }

  claim @parade().unit(act).is_same_but_for_plans(was)
  claim @parade().unit(act).halt == was.halt
    or (@parade().unit(act).halt is none and has_abandoned_halt(old self, act))
  claim @parade().unit(act).turn == was.turn
    or (@parade().unit(act).turn is none and has_abandoned_turn(old self, act))
  claim (result is none) == (@parade().unit(act) == was)
  claim if result is none { identical(self, old self) }

  // Whatever it keeps can't go without closing a gap on someone, breaking a promise, or delaying
  // someone who was set on a route after it was left.
  claim keeps_only_what_is_needed(self, act)

  // It delays nobody who was set on their route after the last marshal left.
  claim every name, walker in @neighborhood.walkers {
    if @routes.get(name) == @departures { not is_delayed(walker, (old self).parade(), @parade()) }
  }

  // A halt may have been needed only because of the turn, or the turn because of the halt.
  var is_called_off = false
  while @next_call_off(act) is some(order) {
    invariant every name, walker in @neighborhood.walkers {
      if @routes.get(name) == @departures { not is_delayed(walker, (old self).parade(), @parade()) }
    }

    @give_order(act, order) catch _ { panic("the order has just been checked") }
    is_called_off = true
  }

  if is_called_off { @abandoned[act].marshal } else { none }
}

spec fn keeps_only_what_is_needed(game: Game, act: Act) -> Bool {
  unit = game.parade().unit(act)
  left = game.abandoned.get(act) else return true
  (if unit.halt is not none and left.halt is some(halt) { is_needed(game, act, :go, halt) })
    and (if unit.turn is not none and left.turn is some(turn) {
      is_needed(game, act, :call_off_turn, turn)
    })
    and if unit.halt is not none
        and unit.turn is not none
        and left.halt is some(halt)
        and left.turn is some(turn) {
          is_needed(game, act, :call_off_both, min(halt, turn))
        }
}

// Whether the call-off isn't allowed, or would delay someone who was set on a route since that
// departure.
spec fn is_needed(game: Game, act: Act, call_off: Order, departure: Int) -> Bool {
  not is_allowed(game, act, call_off)
    or (game.parade().with_order(act, call_off) returns ordered
      and delays_a_follower(game, ordered, departure))
}

fn Game.next_call_off(self, act: Act) -> Order? {
  claim if result is none { keeps_only_what_is_needed(self, act) }

  if @can_call_off(act, :call_off_both) { return :call_off_both }
  if @can_call_off(act, :go) { return :go }
  if @can_call_off(act, :call_off_turn) { :call_off_turn } else { none }
}

fn Game.can_call_off(self, act: Act, order: Order) -> Bool {
  claim result
    == (@abandoned_since(act, order) is some(departure)
      and not is_needed(self, act, order, departure))

  departure = @abandoned_since(act, order) else return false
  ordered = @parade_after(act, order) catch _ { return false }
  not @delays_a_route(ordered, departure)
}

// The first departure to have left behind something that the order calls off. It's none unless all
// that the order calls off is there, and abandoned.
fn Game.abandoned_since(self, act: Act, order: Order) -> Int? {
  left = try @abandoned.get(act)
  unit = @parade().unit(act)
  halt = if unit.halt is none { none } else { left.halt }
  turn = if unit.turn is none { none } else { left.turn }
  match order {
    :go => halt
    :call_off_turn => turn
    :call_off_both => min(try halt, try turn)
    :halt(_) | :turn(_) => none
  }
}

// Whether anyone who has been set on a route since that departure would arrive later with this
// parade, keeping to their crossings.
fn Game.delays_a_route(self, parade: Parade, departure: Int) -> Bool {
  claim result == delays_a_follower(self, parade, departure)

  if @routes.all((_, departures) => departures < departure) { return false }
  (standing, changed) = (Forecast(@parade()), Forecast(parade))
  for name, departures in @routes {
    if departures < departure { continue }
    walker = @neighborhood.walkers[name]
    due = deadline.arrival_time(walker, standing) else continue
    if not deadline.is_met(walker, changed, due) { return true }
  }

  false
}

spec fn delays_a_follower(game: Game, parade: Parade, departure: Int) -> Bool {
  any name, departures in game.routes {
    departures >= departure
      and game.neighborhood.walkers.get(name) is some(walker)
      and is_delayed(walker, game.parade(), parade)
  }
}

// Whether the walker, keeping to their crossings, would miss a beat with one parade that they make
// with the other. It looks as far ahead as a route does.
spec fn is_delayed(walker: Walker, standing: Parade, changed: Parade) -> Bool {
  any beats in 1..=forecast.horizon {
    deadline.is_in_time(walker, standing, beats) and not deadline.is_in_time(walker, changed, beats)
  }
}
