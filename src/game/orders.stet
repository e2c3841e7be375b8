// A marshal's orders, and when they're refused.
part of game

// The order for a unit to halt just short of a crossing, or else where it is.
pub fn Game.halt_order(self, act: Act, beats: HaltBeats, before: Crossing?) -> Order {
  spec front = @parade().unit(act).front
  claim result is :halt(halt) and halt.beats == beats and match before {
    some(crossing) => (front + halt.after_paces + 1) % town.lap == crossing.pace
    none => halt.after_paces == 0
  }

  crossing = before else return :halt(Halt { after_paces: 0, beats })
  after_paces = town.paces_between(@parade().unit(act).front, crossing.pace - 1)
  :halt(Halt { after_paces, beats })
}

// Fails just as giving the order would.
pub fn Game.check_order(self, act: Act, order: Order) { _ = @parade_after(act, order) }

fn Game.parade_after(self, act: Act, order: Order) -> Parade {
  ordered = @neighborhood.parade_after(act, order) catch refusal { fail Refusal.street(refusal) }
  if @first_late(ordered) is some(name) { fail Refusal.breaks_promise(name) }
  ordered
}

// Whether the unit can obey the order, and it would close no gap and break no promise.
spec fn is_allowed(game: Game, act: Act, order: Order) -> Bool {
  game.parade().with_order(act, order) returns ordered
    and (every _, walker in game.neighborhood.walkers { is_safe(walker, ordered) })
    and keeps_promises(game, ordered)
}

pub fn Game.give_order(edit self, act: Act, order: Order) {
  // An order is carried out exactly when the unit can obey it, it closes no gap on anyone, and it
  // leaves everyone who has a promise in time.
  claim if (old self).parade().with_order(act, order) returns ordered
      and (every _, walker in old @neighborhood.walkers { is_safe(walker, ordered) })
      and keeps_promises(old self, ordered) {
    succeeds and @parade() == ordered
  } else {
    fails and @parade() == (old self).parade()
  }

  claim identical(@neighborhood.walkers, old @neighborhood.walkers)

  // A new halt or turn is never an abandoned one. Any other that was abandoned still is.
  claim every other: Act {
    has_abandoned_halt(self, other)
      == (has_abandoned_halt(old self, other)
        and not (succeeds and other == act and order is :halt(_) | :go | :call_off_both))
  }

  claim every other: Act {
    has_abandoned_turn(self, other)
      == (has_abandoned_turn(old self, other)
        and not (succeeds and other == act and order is :turn(_) | :call_off_turn | :call_off_both))
  }

  @check_order(act, order)
  @neighborhood.give_order(act, order) catch refusal { fail Refusal.street(refusal) }
  if edit @abandoned.get(act) is some(orders) { orders.supersede(order) }
}
