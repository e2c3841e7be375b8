// The state that all connections share. A change runs on a draft, so a command that's refused or
// panics leaves the game as it was.
import shared_state { SharedState }
import tasks
import ./game { Game }

pub shared port Hub = SharedState<State>

pub type State { pub readonly game: Game }

pub fn new() -> SharedState<State> { shared_state.new(State { game: Game() }) }

// A late beat is never made up for, since players would have no time to act between the two.
pub fn keep_time(beat_length: Duration) {
  while tasks.sleep(beat_length) is :woke {
    shared_state.change(Hub, (state, _) => state.game.tick())
  }
}
