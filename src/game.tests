fn Game.errand_points(self, name: Str) -> Int { @player(name).errand_points }

// Follows suggested routes until the resident's errand is done, and returns how long that took.
fn Game.run_errand(edit self, name: Str) -> Int {
  start = @beat
  loop {
    route = @route_for(name, none)
    @direct(name, route.legs())
    var events = List<(Text, Event)>()
    for _ in 0..route.arrives { events.append(@tick()) }
    if events.any(((_, event)) => event is :finished(_, _, _)) { return @beat - start }
    expect @beat - start < 5 * town.lap
  }
}

test "a resident with no help can finish errand after errand, and each is paid once" (seed: u32) {
  var game = Game(seed)
  game.add_resident("ann")
  for expected in [20, 50, 70, 100] {
    _ = game.run_errand("ann")
    expect game.errand_points("ann") == expected
  }
}

type Pause = Int where 0 <= it <= 30
type Orders = List<(Act, Order, Pause)> where it.size <= 12

test "whatever orders the marshals abandoned, a resident can finish both kinds of errand" (
  seed: u32,
  orders: Orders,
) {
  var game = Game(seed)
  game.add_resident("ann")
  for expected in [20, 50] {
    game.direct("ann", game.route_for("ann", none).legs())
    for (act, order, pause) in orders {
      game.give_order(act, order) catch _ {}
      for _ in 0..pause { _ = game.tick() }
    }

    _ = game.run_errand("ann")
    expect game.errand_points("ann") == expected
  }
}

test "residents who finish on the same beat are each paid, and a marshal shares in both" {
  var game = Game(1)
  _ = game.add_marshal("max", none)
  for i in 0..8 { game.add_resident("r{i}") }

  // With eight cakes and fewer places, some have the same errand.
  var most_at_once = 0
  for _ in 0..2 {
    routes = List.filled_by(8, i => game.route_for("r{i}", none))
    for i, route in routes { game.direct("r{i}", route.legs()) }
    for _ in 0..3 * town.lap {
      most_at_once =
        max(most_at_once, game.tick().count(((_, event)) => event is :finished(_, _, _)))
    }
  }

  expect most_at_once >= 2 and game.errand_points("max") == 8 * 10
  for i in 0..8 { expect game.errand_points("r{i}") == 20 }
}

test "marshals get half of an errand's points, and other residents get none" {
  var game = Game(1)
  game.add_resident("ann")
  game.add_resident("bob")
  _ = game.add_marshal("max", none)
  _ = game.run_errand("ann")
  _ = game.add_marshal("late", none)
  expect ["ann", "bob", "max", "late"].map(name => game.errand_points(name)) == [20, 0, 10, 0]
}

fn Game.visit(edit self, name: Str, place: Place) {
  route = @route_for(name, place)
  @direct(name, route.legs())
  for _ in 0..route.arrives { _ = @tick() }
}

test "an errand is paid only for bringing its load from one end to the other" {
  var game = Game(1)
  game.add_resident("ann")
  errand = game.errand_of("ann")

  game.visit("ann", errand.to)
  expect game.errand_points("ann") == 0
  for place in [errand.from, errand.from, Place.park] {
    game.visit("ann", place)
    expect game.errand_points("ann") == 0 and game.walker_of("ann").load == :cake
  }

  for _ in 0..2 {
    game.visit("ann", errand.to)
    expect game.errand_points("ann") == 20 and game.walker_of("ann").load == :nothing
  }
}

test "an escort is paid only for bringing the grandparent from one end to the other" (seed: u32) {
  var game = Game(seed)
  game.add_resident("ann")
  _ = game.run_errand("ann")
  errand = game.errand_of("ann")

  game.visit("ann", errand.to)
  expect game.errand_points("ann") == 20 and game.walker_of("ann").load == :nothing
  for place in [errand.from, errand.from, Place.bakery, errand.from] {
    game.visit("ann", place)
    expect game.errand_points("ann") == 20 and game.walker_of("ann").load == :grandparent
  }

  for _ in 0..2 {
    game.visit("ann", errand.to)
    expect game.errand_points("ann") == 50 and game.walker_of("ann").load == :nothing
  }
}

test "a cake takes 5 beats to cross, and a grandparent 8" (seed: u32) {
  var game = Game(seed)
  game.add_resident("ann")
  for beats in [5, 8] {
    errand = game.errand_of("ann")
    game.visit("ann", errand.from)
    route = game.route_for("ann", none)
    game.direct("ann", route.legs())

    var in_the_street = 0
    for _ in 0..route.arrives {
      _ = game.tick()
      if game.walker_of("ann").spot is :street(_) { in_the_street += 1 }
    }

    expect route.hops.size > 0 and in_the_street == beats * route.hops.size
  }
}

test "everyone gets the show's points for as long as they're in town" {
  var game = Game(1)
  game.add_resident("ann")
  _ = game.add_marshal("max", :dragon)
  for _ in 0..20 { _ = game.tick() }

  game.add_resident("late")
  for _ in 0..10 { _ = game.tick() }

  game.give_order(:dragon, game.halt_order(:dragon, 8, none))
  for _ in 0..15 { _ = game.tick() }

  expect ["ann", "max", "late"].map(name => game.player(name).show_points) == [6, 6, 3]
}

test "a beat on which four units stand still breaks the show, however short their halts" {
  standing = each(3, 4, 10)
  var game = Game(1)
  game.add_resident("ann")
  for _ in 0..9 { _ = game.tick() }

  for act in Act.all[..standing] { game.give_order(act, game.halt_order(act, 1, none)) }
  _ = game.tick()
  expect game.player("ann").show_points == if standing < 4 { 1 } else { 0 }
}

// The jam behind the mayor would reach a fourth unit on the seventh beat.
test "a halt that's called off just before a standstill doesn't break the show" {
  var game = Game(1)
  game.give_order(:mayor, game.halt_order(:mayor, 8, none))
  for _ in 0..6 { _ = game.tick() }

  game.give_order(:mayor, :go)
  for _ in 0..14 { _ = game.tick() }
  expect game.show.streak == 20
}

test "the town has room for 190 residents and 10 marshals, whoever comes first" {
  early = each(0, 1, 10)
  var game = Game(1)
  for i in 0..early { _ = game.add_marshal("m{i}", none) }
  for i in 0..190 { game.add_resident("r{i}") }
  expect game.add_resident("late") fails :town_full
  expect game.add_resident("r0") fails :name_taken

  for i in early..10 { _ = game.add_marshal("m{i}", none) }
  expect game.add_marshal("late", none) fails :no_free_unit
  game.remove_player("r7")
  game.add_resident("late")
}

test "a request stays open whatever her plans, until she hands over the load or leaves" {
  var game = Game(1)
  for name in ["ann", "bob", "cy"] {
    game.add_resident(name)
    game.visit(name, :bakery)
    game.ask(name)
  }

  game.direct("ann", [])
  game.visit("ann", :park)
  expect game.requests == ["ann", "bob", "cy"]

  _ = game.run_errand("ann")
  expect game.requests == ["bob", "cy"]
  expect game.ask("ann") fails :no_load
  game.remove_player("bob")
  expect game.requests == ["cy"]
}
