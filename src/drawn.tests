// What the tests that play drawn games share.
import ./command { Action }
import ./game { Game }
import ./parade { Act, HaltBeats, Order }
import ./town { Crossing, Way }

// An order as a marshal types it.
pub type Instruction = halt(HaltBeats, Crossing?) | go | turn(Way)

pub fn Instruction.action(self) -> Action {
  match self {
    :halt(beats, before) => :halt(beats, before)
    :go => :go
    :turn(way) => :turn(way)
  }
}

pub fn Instruction.order(self, game: Game, act: Act) -> Order {
  match self {
    :halt(beats, before) => game.halt_order(act, beats, before)
    :go => :go
    :turn(way) => :turn(way)
  }
}

// The first unit whose marshal could grant the resident's request, counting from this one. Each
// marshal has to be named after their unit.
pub fn first_to_help(game: Game, resident: Str, first: Act) -> Act? {
  for offset in 0..Act.all.size {
    act = Act.all[(Int(first) + offset) % Act.all.size]
    var trial = copy game
    _ = trial.grant(act.name, resident) catch _ { continue }
    return act
  }

  none
}
