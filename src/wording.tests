import ./drawn { Instruction }
import ./neighborhood { Neighborhood }

// Ann walks from the square to the crossing's curb, and stands there until `beat`.
fn at_the_curb(crossing: Crossing, load: Load, beat: Int) -> Neighborhood {
  var neighborhood = Neighborhood()
  neighborhood.add_walker("ann", :square)
  neighborhood.set_load("ann", load)
  neighborhood.direct("ann", [:cross(crossing)])
  (one, other) = crossing.curbs()
  for _ in 0..beat {
    _ = neighborhood.tick()
    if [one, other].has(neighborhood.walkers["ann"].cell()) { neighborhood.direct("ann", []) }
  }

  neighborhood
}

test "`gaps` and the news of a wait both give the beat on which someone at the curb steps out" {
  (load, beat) = (each(Load.all), each(10..10 + town.lap))
  var neighborhood = at_the_curb(:b, load, beat), wait = 1, news = ""
  neighborhood.direct("ann", [:cross(:b)])
  while neighborhood.tick().get("ann") != :stepped_out(:b) {
    if wait == 1 {
      news = wait_news(beat + 1, neighborhood.waits(beat + 1)["ann"])
    }

    wait += 1
  }

  var game = Game(1)
  for _ in 0..beat { _ = game.tick() }
  row = answer(game, none, :gaps).lines()[2]
  cells = row.split_text("  ").filter(cell => not cell.is_blank())
  expect cells[1 + Int(load)].trim() == if wait == 1 { "now" } else { "in {wait}" }

  // The news comes a beat after `gaps`, to someone who couldn't step out then.
  if wait > 1 { expect news.contains("due in {wait - 1} beat") }
}

// Plays on until the unit halts, and looks on the map at the cell in front of it.
fn where_it_halts(take game: Game, act: Act, crossing: Crossing) -> Text {
  while not game.parade().unit(act).is_halted() { _ = game.tick() }
  unit = game.parade().unit(act)
  ahead = unit.cell_at((unit.front + 1) % town.lap)
  if ahead == crossing.cell() { return "at {crossing.letter()}" }
  way = Way.all.first_where(way => town.street_cell(crossing.pace, way) == ahead)
    else panic("the unit isn't level with the crossing")
  "level with {crossing.letter()} on the {way.name} street"
}

type Pause = Int where 0 <= it <= 12
type Orders = List<(Act, Instruction, Pause)> where it.size <= 60

test "whatever is ordered, `units` says where each planned halt will really be" (orders: Orders) {
  var game = Game(1), asked = Map<Act, Crossing>()
  for (act, instruction, pause) in orders {
    game.give_order(act, instruction.order(game, act)) catch _ { continue }
    if instruction is :halt(_, some(crossing)) { asked[act] = crossing }
    for _ in 0..pause { _ = game.tick() }

    rows = answer(game, none, :units).lines()
    for index, unit in game.parade().units {
      if unit.halt is none or unit.is_halted() { continue }
      expect rows[index].contains(" {where_it_halts(game, unit.act, asked[unit.act])}, ")
    }
  }
}
