// Plays whole games of requests, grants and orders, and checks the promises by what then happens.
import ./drawn { Instruction, first_to_help }
import ./game { Game, Refusal }
import ./parade { Act, Order }
import ./town { Crossing, Load }

// They join in this order, so the alphabet's is another.
type Who = cy | ann | bob
type Pause = Int where 0 <= it <= 9

// Each round has an order, and then a step.
type Step = nothing | grant(Who, first: Act) | follow(Who) | stop(Who) | replace_marshals
type Rounds = List<(Act, Instruction, Step, Pause)> where it.size <= 30

// `due` has the beat that each resident was promised, and `savings` has who promised it and what
// that saved, while they're in town. `earned` has each marshal's errand points.
type Trial {
  game: Game,
  due: Map<Text, Int> = Map(),
  savings: Map<Text, (Act, Int)> = Map(),
  earned: [Int; 10] = [0; 10],
}

// Each unit has a marshal, who is named after it. The residents have loads, and are spread out.
fn Trial.new(seed: u32) -> Trial {
  var trial = Trial { game: Game(seed) }
  for act in Act.all { _ = trial.game.add_marshal(act.name, act) }
  for who in Who.all {
    trial.game.add_resident(who.name)
    _ = trial.game.follow(who.name, none)
    trial.pass(14 + seed % 50)
  }

  trial
}

fn Trial.pass(edit self, beats: Int) {
  for _ in 0..beats {
    for (name, event) in @game.tick() {
      :finished(done, _, _) = event else continue
      points = if done.kind == :delivery { 20 } else { 30 }
      for edit earned in @earned { earned += points / 2 }
      if @due.swap_remove(name) is not none and @savings.get(name) is some((act, saving)) {
        @earned[Int(act)] += min(saving, points)
      }

      _ = @game.follow(name, none)
    }

    expect Act.all.all(act => @game.player(act.name).errand_points == @earned[Int(act)])
    expect @due.all((_, due) => @game.beat < due)
  }
}

// An order is refused if the unit can't obey it or it closes a gap, and otherwise for the first
// resident, alphabetically, who would miss their promised beat. This plays on to see who would.
fn Trial.refusal_for(self, act: Act, order: Order) -> Refusal? {
  var future = copy @game.neighborhood, late = @due
  future.give_order(act, order) catch refusal { return :street(refusal) }
  for beat in @game.beat + 1..=(@due.values().max() else 0) {
    for name, progress in future.tick() {
      if progress is :arrived(_) and late.get(name) is some(due) and beat <= due {
        late.swap_remove(name)
      }
    }
  }

  late.keys().min().map(name => :breaks_promise(name))
}

fn Trial.order(edit self, act: Act, order: Order) {
  expected = @refusal_for(act, order)
  before = @game.parade()
  @game.give_order(act, order) catch refusal {
    expect refusal == expected and @game.parade() == before
    return
  }

  expect expected is none
}

fn Trial.grant(edit self, name: Str, first: Act) {
  @game.ask(name) catch _ {}
  act = first_to_help(@game, name, first) else return
  granted = @game.grant(act.name, name)
  @savings[name] = (act, granted.saving)
  @due[name] = @game.beat + granted.route.arrives
}

// The newcomers have the same names and units.
fn Trial.replace_marshals(edit self) {
  for act in Act.all {
    @game.remove_player(act.name)
    _ = @game.add_marshal(act.name, act)
  }

  @savings.clear()
  @earned = [0; 10]
}

test "every promise is kept and paid for, and an order is refused exactly when it would break one" (
  seed: u32,
  rounds: Rounds,
) {
  var trial = Trial(seed)
  for who in Who.all { trial.grant(who.name, :mayor) }
  for (act, instruction, step, pause) in rounds {
    trial.order(act, instruction.order(trial.game, act))
    match step {
      :nothing => {}
      :grant(who, first) => trial.grant(who.name, first)
      :follow(who) => _ = trial.game.follow(who.name, none)
      :replace_marshals => trial.replace_marshals()
      :stop(who) => {
        trial.game.direct(who.name, [])
        trial.due.swap_remove(who.name)
      }
    }

    trial.pass(pause)
    expect trial.due == Map.of(trial.game.promises.entry_list(), it => (it.key, it.value.due))
  }

  while not trial.due.is_empty() { trial.pass(1) }
}

fn with_three_promises() -> Trial {
  var trial = Trial(4)
  for who in Who.all { trial.grant(who.name, :mayor) }
  expect trial.due.size == 3
  trial
}

test "with three promises, each halt is refused exactly when it would break one" {
  start = with_three_promises()
  for act in Act.all {
    for before in Crossing.all {
      for beats in 1..=8 {
        var trial = copy start
        trial.order(act, trial.game.halt_order(act, beats, before))
      }
    }
  }
}

test "an order that would break several promises names the first resident alphabetically" {
  var game = with_three_promises().game
  expect game.give_order(:pipes, :go) fails :breaks_promise("ann")
  game.remove_player("ann")
  expect game.give_order(:pipes, :go) fails :breaks_promise("cy")
}

test "a saving earns no more than the errand's own points" {
  (load, points) = each((Load.cake, 20), (Load.grandparent, 30))
  var game = Game(1)
  game.add_resident("ann")
  while game.walker_of("ann").load != load {
    for _ in 0..game.follow("ann", none).arrives { _ = game.tick() }
  }

  // She stands still until some marshal can save her more than that.
  game.ask("ann")
  for beat in 0..town.lap {
    act = Act.all[beat % Act.all.size]
    var trial = copy game
    _ = trial.add_marshal("max", act)
    if (trial.grant("max", "ann").saving catch _ { 0 }) > points {
      while trial.promises.has("ann") { _ = trial.tick() }
      expect trial.player("max").errand_points == points / 2 + points
      return
    }

    _ = game.tick()
  }

  panic("no saving was large enough")
}
