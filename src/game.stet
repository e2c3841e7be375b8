// The whole game as one value, which changes by a player's command or by a beat.
part game/beat
part game/call_offs
part game/errands
part game/joining
part game/orders
part game/pay
part game/promises
part game/routes

import random { Rng }
import ./deadline
import ./errand { Errand }
import ./forecast { Forecast }
import ./neighborhood { Neighborhood }
import ./offer { Offer }
import ./parade { Act, Halt, HaltBeats, Order, Parade }
import ./route { Route }
import ./show { Show }
import ./town { Crossing, Load, Place }
import ./walker { Leg, Progress, Walker, is_safe, is_step, legs_join }

pub type Role = marshal(Act) | resident(Errand)

pub data Player { role: Role, errand_points: Int = 0, show_points: Int = 0 }

pub fn Player.score(self) -> Int { @errand_points + @show_points }

pub type Refusal =
  | name_taken
  | town_full
  | unit_taken
  | no_free_unit
  | not_a_marshal
  | not_a_resident
  | no_route
  | already_crossing(Crossing)
  | no_load
  | already_asked
  | has_not_asked(Text)
  | no_halt_helps(Text)
  | breaks_promise(Text)
  | street(neighborhood.Refusal)

pub type Game {
  pub readonly beat: Int = 0,
  pub readonly neighborhood: Neighborhood = Neighborhood(),
  pub readonly players: Map<Text, Player> = Map(),
  pub readonly show: Show = Show(),
  pub readonly requests: List<Text> = [],  // who has asked for a gap, oldest first
  pub readonly promises: Map<Text, Promise> = Map(),
  pub readonly era: Era = Era { marshals_gone: 0 },
  pub readonly abandoned: Map<Act, Abandoned> = Map(),
  pub readonly on_route_since: Map<Text, Era> = Map(),  // for those who follow a suggested route
  rng: Rng,
}
  // The walkers are the residents, and each has either no load or the one that their errand names.
  claim every name, _ in @neighborhood.walkers { @players.get(name)?.role is some(:resident(_)) }
  claim every name, player in @players {
    if player.role is :resident(errand) {
      @neighborhood.walkers.get(name) is some(walker)
        and (walker.load == :nothing or walker.load == errand.kind.load)
        and errand.from != errand.to
    }
  }

  // Whoever has asked has a load, and no promise yet.
  claim every name in @requests { has_load(@neighborhood, name) and not @promises.has(name) }

  // Whoever has a promise is taking their load to their errand's end, and will be there in time.
  claim every name, promise in @promises {
    @neighborhood.walkers.get(name) is some(walker)
      and @players.get(name)?.role is some(:resident(errand))
      and is_on_course(walker, errand, @neighborhood.parade, promise.due - @beat)
  }

  // They're also on a suggested route, so new plans can't end a promise without ending a route.
  claim every name, _ in @promises { @on_route_since.has(name) }

  // Only a beat changes anyone's points, errand, load or spot, and a newcomer starts with nothing.
  claim every method except [
    tick,
    move_on,
    run_errands,
    call_in,
    pay_errand,
    pay_bonuses,
    pay_cheer,
  ] {
    @show == old @show
      and (every name, player in @players {
        if (old @players).get(name) is some(was) {
          player == was
        } else {
          player.errand_points == 0 and player.show_points == 0
        }
      })
      and every name, walker in @neighborhood.walkers {
        if (old @neighborhood.walkers).get(name) is some(was) {
          walker.load == was.load and walker.spot == was.spot
        } else {
          walker.load == :nothing
        }
      }
  }

  // Each of these says what it does to promises and routes, and nothing else touches either.
  claim every method except [tick, move_on, grant, direct, set_on_route, follow, remove_player] {
    identical(@promises, old @promises) and identical(@on_route_since, old @on_route_since)
  }

  // Only a marshal's leaving makes an order abandoned.
  claim every method except [remove_player, abandon_orders] {
    @era == old @era and every unit: Act {
      (has_abandoned_halt(old self, unit) or not has_abandoned_halt(self, unit))
        and (has_abandoned_turn(old self, unit) or not has_abandoned_turn(self, unit))
    }
  }

  // A route that's taken now counts on every abandoned order, and on none that's abandoned later.
  claim every _, orders in @abandoned {
    (orders.halt_since else @era) <= @era and (orders.turn_since else @era) <= @era
  }

  claim every name, since in @on_route_since { since <= @era and @neighborhood.walkers.has(name) }

pub fn Game.new(seed: Int) -> Game { Game { rng: random.new(seed) } }

pub fn Game.parade(self) -> Parade { @neighborhood.parade }

pub fn Game.player(self, name: Str) -> read Player {
  @players.get(name) else panic("only a player who has joined gives commands")
}

pub fn Game.marshal_of(self, act: Act) -> Text? {
  for name, player in @players {
    if player.role == :marshal(act) { return name }
  }

  none
}

pub fn Game.act_of(self, name: Str) -> Act {
  :marshal(act) = @player(name).role else fail Refusal.not_a_marshal
  act
}

pub fn Game.errand_of(self, name: Str) -> Errand {
  :resident(errand) = @player(name).role else fail Refusal.not_a_resident
  errand
}

pub fn Game.walker_of(self, name: Str) -> read Walker {
  @neighborhood.walkers.get(name) else fail Refusal.not_a_resident
}

spec fn has_load(neighborhood: Neighborhood, name: Text) -> Bool {
  neighborhood.walkers.get(name) is some(walker) and walker.load != :nothing
}

// Whether the parade and everyone but this player are as they were.
spec fn leaves_the_rest_alone(before: Game, after: Game, name: Str) -> Bool {
  after.parade() == before.parade() and every other: Text {
    other == name
      or (after.players.get(other) == before.players.get(other)
        and after.on_route_since.get(other) == before.on_route_since.get(other)
        and after.neighborhood.walkers.get(other) == before.neighborhood.walkers.get(other))
  }
}
