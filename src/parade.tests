fn Parade.gaps(self) -> List<Int> { @units.map(unit => unit.gap_to(@ahead_of(unit.act))) }

fn Parade.later(self, beats: Int) -> Parade {
  var parade = self
  for _ in 0..beats { parade = parade.next() }
  parade
}

fn halt(beats: HaltBeats, after_paces: Pace = 0) -> Order { :halt(Halt { after_paces, beats }) }

const usual_gaps: List<Int> = [12, 3, 3, 3, 3, 3, 3, 3, 3, 3]

test "left alone, the parade keeps its spacing and laps the town" {
  expect Parade().gaps() == usual_gaps
  expect Parade().next().unit(:mayor).front == 61
  expect Parade().later(lap) == Parade()
}

test "a halt opens a gap ahead and sends a jam backward, and then the parade closes up" {
  parade = Parade().with_order(:dragon, halt(6))
  expect parade.later(2).gaps() == [12, 3, 5, 1, 3, 3, 3, 3, 3, 3]
  expect parade.later(4).gaps() == [12, 3, 7, 1, 1, 3, 3, 3, 3, 3]
  expect parade.later(6).gaps() == [12, 3, 9, 1, 1, 1, 3, 3, 3, 3]
  expect parade.later(7).unit(:dragon).front == 50
  expect parade.later(40).gaps() == usual_gaps
}

test "each beat of the mayor's halt leaves one more unit marching 2 paces behind the one ahead" {
  beats = each(1..=8)
  parade = Parade().with_order(:mayor, halt(beats)).later(3 * lap)
  expect parade.gaps() == [12 + beats] + List.filled(beats, 2) + List.filled(9 - beats, 3)
  expect parade.with_order(:brass, halt(1)).later(lap).gaps()[1] == 3
}

test "a planned halt is made on the spot, even by a unit that's hurrying" {
  after_paces = each(10..14)
  hurrying = Parade().with_order(:dragon, halt(8)).later(8)
  var parade = hurrying.with_order(:dragon, halt(3, after_paces)), stops = List<Int>()
  for _ in 0..30 {
    if parade.unit(:dragon).is_halted() { stops.push(parade.unit(:dragon).front) }
    parade = parade.next()
  }

  expect stops == List.filled(3, 48 + after_paces)
}

test "a unit has to march ten paces between halts, even if the first was cut short" {
  halted = Parade().with_order(:mayor, halt(8)).next()
  expect halted.with_order(:mayor, halt(8)) fails :already_halted

  released = halted.with_order(:mayor, :go)
  expect released.with_order(:mayor, :go) fails :no_halt
  expect released.later(9).with_order(:mayor, halt(1)) fails :too_soon(1)
  expect released.later(10).with_order(:mayor, halt(1)).unit(:mayor).is_halted()
}

test "a unit that's stuck in a jam earns no halt by standing" {
  var parade = Parade().with_order(:brass, halt(1)).with_order(:mayor, halt(8)).later(8)
  expect parade.unit(:brass).front == 55 + 2
  expect parade.with_order(:brass, halt(1)) fails :too_soon(8)
}

// This counts the paces itself, and never looks at `paces_owed`.
test "marshals who halt whenever they may stand 8 beats at most, and march 10 paces in between" (
  plans: [(Halt, Bool); unit_count],
) {
  var parade = Parade(), marched = [10; unit_count], stood = [0; unit_count]
  for beat in 0..3 * lap {
    for index, act in Act.all {
      (plan, is_fickle) = plans[index]
      if is_fickle and beat % 5 == 0 {
        parade = parade.with_order(act, :go) catch _ { parade }
      }

      if parade.unit(act).halt is none {
        stood[index] = 0
        parade = parade.with_order(act, :halt(plan)) catch _ { parade }
      }
    }

    next = parade.next()
    for index, unit in parade.units {
      marched[index] += paces_between(unit.front, next.units[index].front)
      if not unit.is_halted() { continue }
      expect marched[index] >= 10 or (stood[index] > 0 and marched[index] == 0)
      marched[index] = 0
      stood[index] += 1
      expect stood[index] <= 8
    }

    parade = next
  }
}

test "after any orders, the wide gap comes back in front of the mayor" (
  orders: List<(Act, Order, Stride)>,
) {
  var parade = Parade()
  for (act, order, beats) in orders {
    parade = (parade.with_order(act, order) catch _ { parade }).later(beats)
  }

  expect parade.later(3 * lap).gaps()[0] >= 12
}

fn Parade.ways_at(self, fork: Fork) -> List<Way> { @units.map(unit => unit.way_at(fork)) }

test "a turn leads everyone behind down the other street, and in time the whole parade" {
  parade = Parade().with_order(:pipes, :turn(:inner))
  expect parade.unit(:pipes).next_fork() == :library
  expect parade.later(50).ways_at(:library) == List.filled(5, Way.outer) + List.filled(5, Way.inner)
  expect parade.later(2 * lap).ways_at(:library) == List.filled(10, Way.inner)
  expect parade.later(2 * lap).ways_at(:bakery) == Parade().ways_at(:bakery)
  expect parade.later(24).unit(:pipes).turn is none
}

test "a unit that's in a fork stays on its street, and turns at the next one" {
  parade = Parade().with_order(:samba, :turn(:outer))
  expect parade.unit(:samba).next_fork() == :library
  expect parade.later(lap).ways_at(:bakery) == Parade().ways_at(:bakery)
}

test "a unit whose turn is called off follows the one ahead, unless it has already turned" {
  (beats, way) = each((4, Way.outer), (5, Way.inner))
  parade =
    Parade().with_order(:dragon, :turn(:inner)).later(beats).with_order(:dragon, :call_off_turn)
  expect parade.later(10).unit(:dragon).way_at(:library) == way
}

fn Unit.cells(self) -> List<Cell> {
  List.filled_by(@act.length, back => @cell_at((@front - back).floor_mod(lap)))
}

test "on the map, units stay in one piece and apart, and block just the crossings under them" (
  orders: List<(Act, Order)>,
) {
  var parade = Parade()
  for (act, order) in orders {
    parade = parade.with_order(act, order) catch _ { parade }
    for _ in 0..7 {
      parade = parade.next()
      cells = parade.units.flat_map(unit => unit.cells())
      expect Set.of(cells).size == 31
      expect Crossing.all.all(crossing => parade.is_clear(crossing) != cells.has(crossing.cell()))
      for unit in parade.units {
        body = unit.cells()
        for at in 1..body.size {
          expect (body[at].x - body[at - 1].x).abs() + (body[at].y - body[at - 1].y).abs() == 1
        }
      }
    }
  }
}
