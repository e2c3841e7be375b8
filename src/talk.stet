// Handles one connection: it reads each line, parses it, and sends the reply.
import cores
import net
import rate_limit { Bucket, BucketLimit }
import shared_state
import tasks
import server/listener
import ./command { Command }
import ./game
import ./hub { Hub }
import ./wording

const max_line_size = 256
const player_idle_timeout = 1h

// Faster than anyone types, and slow enough that no one connection can hold up the beat.
const line_rate = BucketLimit { n: 10, per: 1s, burst: 30 }

// A blank line has no reply whose failure would show that the client has gone. So they're read much
// faster, to reach a close that's behind them.
const blank_lines_per_turn = 100

pub const options: listener.Options = listener.Options {
  idle_timeout: 5m,
  shutdown_timeout: 4s,
  files_per_connection: 0,
  memory_per_connection: 128 << 10,
  limits: tasks.Limits { cpu: :per_slice(10s), memory: 4 << 20 },
}

// However the connection ends, its Member is dropped, and the player leaves the game.
unique type Member { name: Text } cleanup leave(name)

fn leave(name: Str) { shared_state.change(Hub, (state, _) => state.leave(name)) }

pub fn handle_connection(edit connection: listener.Connection) {
  var member: Member? = none, allowance = Bucket.full(line_rate, Clock.monotonic())
  connection.send(wording.welcome)
  loop {
    wait_for_turn(edit connection, edit allowance)
    line = skip_blank_lines(edit connection, member?.name) else continue
    request = command.parse(line) catch mistake {
      // A player has made a typo, but a stranger may be speaking some other protocol.
      if mistake is :unknown_verb and member is none { return connection.send(wording.sent_away) }
      connection.send(wording.mistake(mistake))
      continue
    }

    reply = run(request, edit member) catch game.Refusal(refusal) { wording.refusal(refusal) }
    connection.send(reply)
    if request is :quit { return }
    if member is not none { connection.idle_timeout = player_idle_timeout }
  }
}

fn wait_for_turn(edit connection: listener.Connection, edit allowance: Bucket) {
  while allowance.try_take(line_rate, Clock.monotonic()) is :wait(delay) {
    connection.flush()
    if tasks.sleep(delay) is not :woke { fail listener.EndReason.draining }
  }
}

// Returns the next line that isn't blank, or none if a turn's worth of blank ones comes first.
fn skip_blank_lines(edit connection: listener.Connection, player: Str?) -> List<u8>? {
  for _ in 0..blank_lines_per_turn {
    line = next_line(edit connection, player)
    if not command.is_blank(line) { return line }
  }

  none
}

// Waits for a line, and meanwhile passes on a player's news. All the news from before the line is
// sent ahead of its reply.
fn next_line(edit connection: listener.Connection, player: Str?) -> List<u8> {
  connection.mark_idle()
  name = player else return connection.read_line(max_line_size)
  loop {
    line = connection.read_line_or(max_line_size, hub.news_signal(name), () => has_news(name))
    if has_news(name) {
      connection.send(shared_state.change(Hub, (state, _) => state.take_news(name)))
      connection.mark_idle()
    }

    return line else continue
  }
}

fn has_news(name: Str) -> Bool { shared_state.read(Hub, state => state.has_news(name)) }

// Returns the reply.
fn run(request: Command, edit member: Member?) -> Text {
  match request {
    :question(:offers) => {
      // This takes milliseconds, so it's done on another thread while the beat goes on.
      snapshot = shared_state.read(Hub, state => state.game)
      cores.compute(() => wording.answer(snapshot, member?.name, :offers))
        else fail listener.EndReason.draining
    }
    :question(question) =>
      shared_state.read(Hub, state => wording.answer(state.game, member?.name, question))
    :join(name, part) => {
      if member is not none { return wording.already_joined }
      reply = shared_state.change(Hub, (state, _) => state.join(name, part))
      member = Member { name }
      reply
    }
    :action(action) => {
      name = member?.name else return wording.join_first
      shared_state.change(Hub, (state, tx) => state.act(edit tx, name, action))
    }
    :quit => wording.quitting
  }
}

pub fn send_goodbye(socket: net.Conn, reason: listener.EndReason) {
  if wording.goodbye(reason) is some(news) { _ = Net.write(socket, news) }
}
