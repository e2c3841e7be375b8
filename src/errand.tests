import ./town { Cell, Way }

test "an errand starts somewhere new, and ends on the other side of the parade" (
  seed: u32,
  way: Way,
) {
  var rng = random.new(seed), parade = Parade(), finished: Errand? = none
  for count in 0..10 {
    errand = deal(edit rng, parade, finished)
    expect errand.kind == if count % 2 == 0 { :delivery } else { :escort }
    expect (errand.from == :bakery) == (errand.kind == :delivery)
    expect errand.from != finished?.to
    expect is_inside(errand.from, parade) != is_inside(errand.to, parade)

    outside = outside_of(parade)
    expect outside.has(errand.from.door()) != outside.has(errand.to.door())

    finished = errand
    parade = parade.with_order(:mayor, :turn(way))
    for _ in 0..20 { parade = parade.next() }
  }
}

// The cells that can be reached from the map's corner without stepping on the mayor's last lap.
fn outside_of(parade: Parade) -> Set<Cell> {
  lap = Set.of(List.filled_by(town.lap, pace => parade.unit(:mayor).cell_at(pace)))
  var outside = Set<Cell>(), queue: List<Cell> = [Cell { x: 0, y: 0 }]
  while queue.pop() is some(cell) {
    Cell { x, y } = cell
    is_in_town = 0 <= x < town.width and 0 <= y < town.height
    if not is_in_town or lap.has(cell) or not outside.add(cell) { continue }
    for (dx, dy) in [(1, 0), (-1, 0), (0, 1), (0, -1)] { queue.push(Cell { x: x + dx, y: y + dy }) }
  }

  outside
}

// The mayor starts between the library's fork and the bakery's.
fn after_turns(at_bakery: Way, at_library: Way) -> Parade {
  var parade = Parade()
  for way in [at_bakery, at_library] {
    parade = parade.with_order(:mayor, :turn(way)) catch _ { panic("a turn is never refused") }
    while parade.unit(:mayor).turn is not none { parade = parade.next() }
  }

  parade
}

test "whichever streets the mayor took, each place is on the side that the map shows" {
  (at_bakery, at_library) = (each(Way.all), each(Way.all))
  parade = after_turns(at_bakery, at_library)
  expect parade.unit(:mayor).way_at(:bakery) == at_bakery
  expect parade.unit(:mayor).way_at(:library) == at_library

  outside = outside_of(parade)
  for place in Place.all { expect is_inside(place, parade) != outside.has(place.door()) }
}
