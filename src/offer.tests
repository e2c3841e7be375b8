import ./drawn { Instruction }
import ./town { Load, Place }

type Pause = Int where 0 <= it <= 12
type Orders = List<(Act, Instruction, Pause)> where it.size <= 8

// Each grant comes straight after one of the orders. They're few, so that most requests stay open.
type OrderIndex = Int where 0 <= it < 8
type Grants = List<(OrderIndex, Act, Load)> where it.size <= 4

// Each load has a resident, who is named after it and has asked for a gap. They both set out for
// `detour` while the orders are given, so they may be anywhere, even in the street.
fn muddle(seed: u32, detour: Place, orders: Orders, grants: Grants) -> Game {
  var game = Game(seed)
  for load in [Load.grandparent, Load.cake] {
    game.add_resident(load.name)
    while game.walker_of(load.name).load != load {
      game.direct(load.name, game.route_for(load.name, none).legs())
      while not game.walker_of(load.name).legs.is_empty() { _ = game.tick() }
    }

    game.ask(load.name)
  }

  for name in copy game.requests { game.direct(name, game.route_for(name, detour).legs()) }
  for act in Act.all { _ = game.add_marshal(act.name, act) }
  for index, (act, instruction, pause) in orders {
    game.give_order(act, instruction.order(game, act)) catch _ {}
    for (after, granter, load) in grants {
      if after == index {
        _ = game.grant(granter.name, load.name) catch _ { continue }
      }
    }

    for _ in 0..pause { _ = game.tick() }
  }

  game
}

// Whether the show is whole on each of the next 100 beats.
fn verdicts(take game: Game) -> List<Bool> {
  List.filled_by(100, _ => {
    _ = game.tick()
    game.show.flaw is none
  })
}

// A slow model, which gives each halt in a copy of the game and asks for her route there. The offer
// is the accepted halt that gets her there first, if it saves a beat. Ties go to the shorter halt,
// and then to the earlier letter. It warns if the halt breaks the show on any of the next 100
// beats.
fn model_offer(game: Game, act: Act, name: Str) -> Offer? {
  var tries = List<(HaltBeats, Crossing, Game)>()
  for before in Crossing.all {
    for beats in 1..=8 {
      var trial = game
      trial.give_order(act, game.halt_order(act, beats, before)) catch _ { continue }
      tries.push((beats, before, trial))
    }
  }

  (beats, before, trial) = try tries.min_by(((beats, before, trial)) => {
    ((trial.route_for(name, none) catch _ { panic("no route") }).arrives, beats, before.letter())
  })

  route = trial.route_for(name, none)
  saving = game.route_for(name, none).arrives - route.arrives
  if saving < 1 { return none }
  (without, with_halt) = (verdicts(game), verdicts(trial))
  breaks_show = any beat in 0..100 { without[beat] and not with_halt[beat] }
  Offer { beats, before, route, saving, breaks_show }
}

test "whatever has been ordered, each offer is the best halt that would be accepted" (
  seed: u32,
  detour: Place,
  orders: Orders,
  grants: Grants,
  act: Act,
) {
  game = muddle(seed, detour, orders, grants)
  expect list(game, act)
    == game.requests.reversed().map(name => (name, model_offer(game, act, name)))
}

test "a grant gives just what was offered, and a refusal changes nothing" (
  seed: u32,
  detour: Place,
  orders: Orders,
  grants: Grants,
) {
  before = muddle(seed, detour, orders, grants)
  for act in Act.all {
    for (name, listed) in list(before, act) {
      var game = copy before
      offered = listed else {
        expect game.grant(act.name, name) fails :no_halt_helps(_)
        expect game.neighborhood == before.neighborhood
        expect game.requests == before.requests and game.promises == before.promises
        continue
      }

      expect game.grant(act.name, name) == offered
      order = before.halt_order(act, offered.beats, offered.before)
      expect game.parade() == before.parade().with_order(act, order)
      expect game.promises[name].due
        == before.beat + before.route_for(name, none).arrives - offered.saving
    }
  }
}

test "a halt isn't offered if it would replace one that someone in the street needs" {
  var game = muddle(1, :bakery, [], [])
  game.direct("grandparent", [])
  game.direct("cake", [:cross(:f)])
  game.give_order(:fiddles, game.halt_order(:fiddles, 8, :f))
  for _ in 0..8 { _ = game.tick() }

  offered = best(game, :fiddles, "grandparent")
  expect offered == model_offer(game, :fiddles, "grandparent")
  game.remove_player("cake")
  expect best(game, :fiddles, "grandparent") != offered
}

test "a marshal is warned of a break that's a whole lap away" {
  (beats, is_broken) = each((4, false), (5, true))
  ordered = Parade().with_order(:dragon, :halt(parade.Halt { after_paces: 69, beats }))
  expect would_break_show(Parade(), ordered) == is_broken
}
