import ./parade { Halt }
import ./town { Cell }

fn with_ann(load: Load, legs: [Leg]) -> Neighborhood {
  var neighborhood = Neighborhood()
  neighborhood.add_walker("ann", :square)
  neighborhood.set_load("ann", load)
  neighborhood.direct("ann", legs)
  neighborhood
}

// Returns what happened, each with the number of beats that had passed.
fn Neighborhood.run(edit self, beats: Int) -> List<(Int, Progress)> {
  var history = List<(Int, Progress)>()
  for beat in 1..=beats {
    for _, progress in @tick() { history.push((beat, progress)) }
  }

  history
}

// B is 7 steps from the square, and it's clear on beats 9 to 20.
test "a walker waits at the curb for a gap that lasts, crosses and walks on" {
  var neighborhood = with_ann(:grandparent, [:cross(:b), :walk(:school)])
  expect neighborhood.run(40)
    == [(8, :waiting(:b)), (9, :stepped_out(:b)), (17, :crossed(:b)), (23, :arrived(:school))]
}

test "the slowest walker can step out on the last beat that leaves enough time, and no later" {
  delay = each(5, 6)
  var neighborhood = with_ann(:grandparent, [])
  _ = neighborhood.run(delay)
  neighborhood.direct("ann", [:cross(:b)])
  expect neighborhood.run(1 + 7)[0].1 == if delay == 5 { :stepped_out(:b) } else { :waiting(:b) }
}

test "a leg has to begin on the walker's block, which in the street is the one ahead" {
  var neighborhood = with_ann(:cake, [:cross(:b)])
  expect neighborhood.direct("ann", [:walk(:school)]) fails :other_block
  expect neighborhood.direct("ann", [:cross(:c)]) fails :other_block

  _ = neighborhood.run(9)
  expect neighborhood.direct("ann", [:walk(:square)]) fails :other_block
  neighborhood.direct("ann", [])
  expect neighborhood.run(20) == [(5, :crossed(:b))]
}

test "a walker is told of each wait, and not just the first" {
  var neighborhood = with_ann(:grandparent, [:cross(:b), :cross(:b)])
  expect neighborhood.run(40)
    == [(8, :waiting(:b)), (9, :stepped_out(:b)), (17, :crossed(:b)), (18, :waiting(:b))]
}

// The fiddles are to halt just short of E, and ann steps out before they get there.
fn crossing_in_front_of_the_fiddles() -> Neighborhood {
  var neighborhood = with_ann(:grandparent, [:cross(:e)])
  neighborhood.give_order(:fiddles, :halt(Halt { after_paces: 10, beats: 8 }))
  expect neighborhood.run(9) == [(9, :stepped_out(:e))]
  neighborhood
}

test "a halt can't be called off or replaced while someone needs it" {
  var neighborhood = crossing_in_front_of_the_fiddles()
  order = each(Order.go, :halt(Halt { after_paces: 1, beats: 1 }))
  expect neighborhood.give_order(:fiddles, order) fails :closes_gap("ann", :e)
  expect neighborhood.run(8) == [(8, :crossed(:e))]
}

test "an order that leaves the gap open is accepted" {
  var neighborhood = crossing_in_front_of_the_fiddles()
  neighborhood.give_order(:fiddles, :turn(:outer))
  neighborhood.give_order(:fiddles, :go)  // It no longer comes this way.
  expect neighborhood.give_order(:fiddles, :turn(:inner)) fails :closes_gap("ann", :e)
}

test "a halt and a turn can't both be called off while someone needs one of them" {
  var neighborhood = crossing_in_front_of_the_fiddles()
  neighborhood.give_order(:fiddles, :turn(:outer))
  expect neighborhood.give_order(:fiddles, :call_off_both) fails :closes_gap("ann", :e)
  neighborhood.give_order(:fiddles, :go)
  expect neighborhood.give_order(:fiddles, :call_off_turn) fails :closes_gap("ann", :e)
}

type Who = ann | bob | cat
type Move = order(Act, Order) | cross(Who, Crossing, Load) | pass_time

// This looks only at cells on the map, and not at the forecast.
test "whatever anyone does, no walker skips a cell or shares one with the parade" (
  moves: List<Move>,
) {
  var neighborhood = Neighborhood()
  for who in Who.all { neighborhood.add_walker(who.name, :square) }

  for move in moves {
    match move {
      :order(act, order) => neighborhood.give_order(act, order) catch _ {}
      :cross(who, crossing, load) => {
        neighborhood.set_load(who.name, load)
        neighborhood.direct(who.name, List.filled(9, Leg.cross(crossing))) catch _ {}
      }
      :pass_time => {}
    }

    for _ in 0..4 {
      before = copy neighborhood.walkers
      _ = neighborhood.tick()
      for name, walker in neighborhood.walkers {
        (from, to) = (before[name].cell(), walker.cell())
        expect (to.x - from.x).abs() + (to.y - from.y).abs() <= 1
      }

      var taken = Set<Cell>()
      for unit in neighborhood.parade.units {
        for back in 0..unit.act.length {
          taken.add(unit.cell_at((unit.front - back).floor_mod(town.lap)))
        }
      }

      expect neighborhood.walkers.all((_, walker) => not taken.has(walker.cell()))
    }
  }
}
