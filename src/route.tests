import ./neighborhood { Neighborhood }
import ./parade { Act, Halt, Order }
import ./walker { Progress }

fn at(place: Place, load: Load) -> Walker { Walker { spot: :pavement(place.door()), load } }

fn letters(route: Route?) -> Text {
  (route else panic("no route")).hops.map(hop => hop.crossing.letter()).join("")
}

test "a route heads for the crossing that the wide gap will have reached" {
  route = quickest(Parade(), at(:square, :grandparent), :school)
  expect route == Route {
    hops: [Hop { crossing: :a, reaches_curb: 4, steps_out: 5 }],
    destination: :school,
    arrives: 16,
  }

  // Three beats later it's too late for A, but the gap can be caught at B.
  expect letters(quickest(Parade().next().next().next(), at(:square, :grandparent), :school)) == "B"
}

test "a place on the same block needs no crossing" {
  expect quickest(Parade(), at(:square, :cake), :chapel)?.arrives == 16
  expect quickest(Parade(), at(:square, :cake), :square)?.arrives == 1
}

type Pause = Int where 0 <= it <= 30

// Ann sets out for `detour` while the orders are given, so she may be anywhere, even in the street.
fn muddle(orders: [(Act, Order, Pause)], start: Place, detour: Place, load: Load) -> Neighborhood {
  var neighborhood = Neighborhood()
  neighborhood.add_walker("ann", start)
  neighborhood.set_load("ann", load)
  neighborhood.direct(
    "ann",
    (quickest(Parade(), at(start, load), detour) else panic("none")).legs(),
  ) catch _ {
    panic("a route was refused")
  }

  for (act, order, pause) in orders {
    neighborhood.give_order(act, order) catch _ {}
    for _ in 0..pause { _ = neighborhood.tick() }
  }

  neighborhood
}

test "there's always a route, and following it goes exactly as suggested" (
  orders: List<(Act, Order, Pause)>,
  places: (Place, Place, Place),
  load: Load,
) {
  (start, detour, destination) = places
  var neighborhood = muddle(orders, start, detour, load)
  route =
    quickest(neighborhood.parade, neighborhood.walkers["ann"], destination) else panic("no route")
  neighborhood.direct("ann", route.legs())

  var suggested = route.hops.map(hop => (hop.steps_out, Progress.stepped_out(hop.crossing)))
  suggested.push((route.arrives, :arrived(destination)))

  var seen = List<(Int, Progress)>()
  for time in 1..=route.arrives {
    for hop in route.hops {
      if hop.reaches_curb <= time - 1 < hop.steps_out {
        (one, other) = hop.crossing.curbs()
        expect [one, other].has(neighborhood.walkers["ann"].cell())
      }
    }

    for _, progress in neighborhood.tick() {
      if progress is :stepped_out(_) | :arrived(_) { seen.push((time, progress)) }
    }
  }

  expect seen == suggested
}

// A slow model, which tracks every cell that the walker could be in on each beat.
fn earliest_arrival(parade: Parade, walker: Walker, door: Cell) -> Int {
  var future: List<Parade> = [parade], street = Set<Cell>()
  for time in 0..1000 { future.push(future[time].next()) }
  for pace in 0..town.lap {
    street.extend([town.street_cell(pace, :inner), town.street_cell(pace, :outer)])
  }

  var first_reached = Map<Cell, Int>()
  match walker.spot {
    :pavement(cell) => first_reached[cell] = 0
    :street(passage) => first_reached[passage.far_curb] = passage.beats_left
  }

  beats = walker.load.beats
  for time in 0..990 {
    if first_reached.get(door) is some(reached) and reached <= time { return reached }
    var moves = List<(Cell, Int)>()
    for cell, reached in first_reached {
      if reached != time { continue }
      for (dx, dy) in [(1, 0), (-1, 0), (0, 1), (0, -1)] {
        next = Cell { x: cell.x + dx, y: cell.y + dy }
        is_in_town = 0 <= next.x < town.width and 0 <= next.y < town.height
        if is_in_town and not street.has(next) { moves.push((next, time + 1)) }
      }
    }

    for crossing in Crossing.all {
      if not future[time + 1..time + 1 + beats].all(later => later.is_clear(crossing)) { continue }
      (one, other) = crossing.curbs()
      for (near, far) in [(one, other), (other, one)] {
        if (first_reached.get(near) else 1000) <= time { moves.push((far, time + 1 + beats)) }
      }
    }

    for (cell, reached) in moves {
      first_reached[cell] = min(reached, first_reached.get(cell) else 1000)
    }
  }

  panic("the model found no way")
}

test "no way of walking gets there sooner than the route" (
  orders: List<(Act, Order, Pause)>,
  places: (Place, Place, Place),
  load: Load,
) {
  (start, detour, destination) = places
  neighborhood = muddle(orders, start, detour, load)
  walker = neighborhood.walkers["ann"]
  expect quickest(neighborhood.parade, walker, destination)?.arrives
    == max(earliest_arrival(neighborhood.parade, walker, destination.door()), 1)
}

test "even when every unit has a long halt to come, a grandparent can get anywhere" {
  after_paces = each(0, 23, 69)
  var parade = Parade()
  for act in Act.all {
    parade = parade.with_order(act, :halt(Halt { after_paces, beats: 8 }))
  }

  start = each(Place.all)
  for destination in Place.all {
    route = quickest(parade, at(start, :grandparent), destination) else panic("no route")
    expect route.arrives < 3 * town.lap
  }
}

test "whichever streets the parade takes, a grandparent can get anywhere with no help" {
  var parade = Parade()
  for way in [each(town.Way.all), each(town.Way.all)] {
    parade = parade.with_order(:mayor, :turn(way))
    while parade.unit(:mayor).turn is not none { parade = parade.next() }
  }

  for _ in 0..each(town.lap, town.lap + 35) { parade = parade.next() }
  for start in Place.all {
    for destination in Place.all {
      route = quickest(parade, at(start, :grandparent), destination) else panic("no route")
      expect route.arrives < 3 * town.lap
    }
  }
}
