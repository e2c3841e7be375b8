import ./parade { Halt, HaltBeats, Order }

fn halt(beats: HaltBeats) -> Order { :halt(Halt { after_paces: 0, beats }) }

// The flaws that the crowd sees in the two laps after an order.
fn flaws_after(act: Act, order: Order) -> List<Flaw> {
  var parade = Parade().with_order(act, order), flaws = List<Flaw>()
  for _ in 0..2 * town.lap {
    if flaw(parade, parade.next()) is some(found) { flaws.push_unique(found) }
    parade = parade.next()
  }

  flaws
}

test "a short halt goes unnoticed, and a long one leaves a hole" {
  expect flaws_after(:dragon, halt(4)) == []
  expect flaws_after(:dragon, halt(5)) == [:hole(:dragon)]
}

test "the mayor's halt leaves no hole, but a long one brings the parade to a standstill" {
  expect flaws_after(:mayor, halt(6)) == []
  expect flaws_after(:mayor, halt(7)) == [:standstill]
}

test "a halt for a cake is free, even where the mayor's halt has narrowed the gaps" {
  (act, is_narrow) = (each(Act.all), each(false, true))
  var parade = if is_narrow { Parade().with_order(:mayor, halt(8)) } else { Parade() }
  for _ in 0..town.lap { parade = parade.next() }

  parade = parade.with_order(act, halt(if is_narrow { 3 } else { 2 }))
  for _ in 0..town.lap {
    expect flaw(parade, parade.next()) is none
    parade = parade.next()
  }
}

test "a turn splits the parade, unless the mayor leads it" {
  expect flaws_after(:mayor, :turn(:outer)) == []
  expect flaws_after(:whale, :turn(:outer)) == [:split(:whale)]
  expect flaws_after(:whale, :turn(:inner)) == []
}

test "the cheers grow louder every ten beats, and a break starts them over" {
  var breaking = Parade().with_order(:dragon, halt(5))
  for _ in 0..4 { breaking = breaking.next() }

  var show = Show(), cheers = List<(Int, Int)>()
  for beat in 1..=90 {
    parade = if beat == 70 { breaking } else { Parade() }
    points = show.judge(parade, parade.next())
    if points > 0 { cheers.push((beat, points)) }
  }

  expect cheers == [(10, 1), (20, 2), (30, 3), (40, 4), (50, 5), (60, 5), (80, 1), (90, 2)]
}
