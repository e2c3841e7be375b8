// parade --listen HOST:PORT [--beat 1s] [--seed N]
//
// Serves Across the Parade to clients that send and read plain lines.

import cli
import net
import tasks
import server/listener
import ./hub { Hub }
import ./talk

type BeatLength = Duration where it >= 1ms

data Options is cli.Cli {
  listen: net.Address,    // where players connect
  beat: BeatLength = 1s,  // how long one step of the game takes
  seed: Int?,             // to deal the same errands on each run
}

// The exit code is 2 for a bad option, and 1 for any other failure.
fn main() {
  Options { listen: address, beat, seed } = cli.read<Options>("parade")
  with Hub = hub.new(seed else Random.below(1 << 32)) {
    has_listened = listener.serve(
      address.host,
      address.port,
      talk.options,
      port => Console.line("listening on {address.line_with_port(port)}"),
      connection => talk.handle_connection(edit connection),
      talk.send_goodbye,
      background: () => hub.keep_time(beat),
    )
    if not has_listened { tasks.quit(1) }
  }
}
