// The whole game as one value, which changes by a player's command or by a beat.
import ./parade { Parade }

pub type Game { pub readonly beat: Int = 0, pub readonly parade: Parade = Parade() }

pub fn Game.new() -> Game { Game {} }

pub fn Game.tick(edit self) {
  @beat += 1
  @parade = @parade.next()
}
