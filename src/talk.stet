// Handles one connection: it reads each line, parses it, and sends the reply.
import net
import shared_state
import tasks
import server/listener
import ./command
import ./hub { Hub }
import ./wording

const max_line_size = 256

pub const options: listener.Options = listener.Options {
  idle_timeout: 5m,
  shutdown_timeout: 4s,
  limits: tasks.Limits { cpu: :per_slice(10s), memory: 4 << 20 },
}

pub fn handle_connection(edit connection: listener.Connection) {
  connection.send(wording.welcome)
  loop {
    connection.mark_idle()
    line = connection.read_line(max_line_size)
    parsed = command.parse(line) catch mistake {
      connection.send(wording.mistake(mistake))
      if mistake is :unknown_verb { return }  // The client may be speaking some other protocol.
      continue
    }

    match parsed else continue {
      :help => connection.send(wording.help())
      :look => connection.send(shared_state.read(Hub, state => wording.look(state.game)))
      :quit => return connection.send("ok, goodbye\n")
    }
  }
}

pub fn send_goodbye(socket: net.Conn, reason: listener.EndReason) {
  farewell = match reason {
    :full => "the server is full"
    :draining => "the parade is over for today"
    :idle => "you were silent for too long"
    :too_long => "that line was too long"
    :stopped(_) | :closed | :aborted => return
  }

  _ = Net.write(socket, "* Goodbye: {farewell}.\n")
}
