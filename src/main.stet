// parade --listen HOST:PORT [--beat 1s]
//
// Serves Across the Parade to clients that send and read plain lines.

import cli
import net
import tasks
import server/listener
import ./hub { Hub }
import ./talk

type BeatLength = Duration where it >= 1ms

data Options is cli.Cli {
  listen: net.Address,    // where players connect
  beat: BeatLength = 1s,  // how long one step of the game takes
}

// The exit code is 2 for a bad option, and 1 for any other failure.
fn main() {
  Options { listen: address, beat } = cli.read<Options>("parade")
  with Hub = hub.new() {
    has_listened = listener.serve(
      address.host,
      address.port,
      talk.options,
      port => Console.line("listening on {address.line_with_port(port)}"),
      connection => talk.handle_connection(edit connection),
      talk.send_goodbye,
      background: () => hub.keep_time(beat),
    )
    if not has_listened { tasks.quit(1) }
  }
}
