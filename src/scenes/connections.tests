// Lines and their limits, and the ways in which a connection ends.
import server/scenarios { checkpoint, close, send_sigterm, wait, write_bytes, write_bytes_until }
import ../command { Verb }
import ../wording
import ./client { beat, join, receive, send, with_server }

with scenarios

test "a visitor is welcomed, and can look round and leave" {
  with_server(() => {
    expect receive("ann") == wording.welcome
    expect send("ann", "look\r\n").contains("+bakery")
    expect send("ann", "\nhelp me\n") == "no, write it as: help\n"

    reply = write_bytes("ann", "quit\n", 1s)
    expect reply.bytes() == "ok, goodbye\n" and reply.is_closed()
  })
}

test "`help` has an indented line for each of the 21 commands" {
  with_server(() => {
    _ = receive("ann")
    lines = send("ann", "help\n").lines()
    expect lines.size == 22 and lines[..21].all(line => line.starts_with("  "))
    expect lines[0].starts_with("  resident NAME ") and lines[20].starts_with("  quit ")
    expect lines[21] == "ok"
  })
}

test "a client that speaks another protocol, or sends a huge line, is sent away" {
  with_server(() => {
    stranger = write_bytes("stranger", "EHLO there\nlook\n", 1s)
    expect stranger.bytes()
      == wording.welcome + "no such command\n* Goodbye: connect again, and try `help`.\n"
    expect stranger.is_closed()

    rambler = write_bytes("rambler", "a".repeat(1000), 1s)
    expect rambler.bytes().ends_with("* Goodbye: that line was too long.\n") and rambler.is_closed()
  })
}

test "a line may have 256 bytes, not counting its ending, and no more" {
  ending = each("\n", "\r\n")
  with_server(() => {
    expect send("ann", "go".pad_end(256) + ending) == wording.welcome + wording.join_first
    expect send("ann", "go".pad_end(257) + ending) == "* Goodbye: that line was too long.\n"
  })
}

test "a visitor who is sent away for a typo is told to connect again" {
  with_server(() => {
    reply = write_bytes("ann", "residnet ann\n", 1s)
    expect reply.is_closed()
    expect reply.bytes().ends_with("* Goodbye: connect again, and try `help`.\n")
  })
}

test "a line ends the connection exactly when its reply says goodbye" {
  opening = each("look", "resident ann", "marshal ann")
  with_server(() => {
    for word in Verb.all.map(verb => "{verb.name}") + ["", "hello", "?"] {
      for rest in ["", "b", "-", "x".repeat(300)] {
        expect send("ann", "{opening}\n").contains("\nok")
        reply = write_bytes("ann", "{word} {rest}\n", 1s)
        expect reply.is_closed() == reply.bytes().lower_ascii().contains("goodbye")
        close("ann")
        wait(1s)
      }
    }
  })
}

test "a flood of commands is slowed down, and none is lost" {
  with_server(() => {
    _ = join("resident", "ann")
    since = checkpoint()
    expected = "ok, you stop\n".repeat(80)
    replies = write_bytes_until("ann", "stop\n".repeat(80), 1m, reply => reply.bytes() == expected)
    expect replies.bytes() == expected
    expect 5000 <= checkpoint().at - since.at < 6000
  })
}

test "a flood of blank lines is slowed down too, and gets no reply" {
  with_server(() => {
    _ = join("resident", "ann")
    since = checkpoint()
    reply = write_bytes("ann", "\n \t\r\n".repeat(4000) + "stop\n", 1m)
    expect reply.bytes() == "ok, you stop\n"
    expect 5000 <= checkpoint().at - since.at < 6000
  })
}

// The network's 64 KB hold the maps of some 80 beats.
test "a player who stops reading is disconnected, and the game goes on without them" {
  with_server(() => {
    _ = join("marshal", "max")
    _ = send("max", "watch\n")
    wait(beat * 50)
    expect join("marshal", "meg").starts_with("ok, you lead unit 1")
    wait(beat * 50)
    expect join("marshal", "moe").starts_with("ok, you lead unit 0")
    expect send("meg", "look\n").contains("ok, beat 100:")
  })
}

test "a silent visitor is sent away after five minutes, and a silent player after an hour" {
  with_server(() => {
    _ = receive("visitor")
    _ = join("marshal", "max")
    wait(6m)
    expect receive("visitor") == "* Goodbye: you were silent for too long.\n"
    expect receive("max") == ""
    wait(55m)
    expect receive("max") == "* Goodbye: you were silent for too long.\n"
    expect join("marshal", "meg").starts_with("ok, you lead unit 0")
  })
}

test "a shutdown says goodbye, and doesn't wait for an idle client" {
  with_server(() => {
    _ = send("ann", "look\n")
    since = checkpoint()
    send_sigterm()
    expect since.exit_codes() == [0]
    expect checkpoint().at - since.at < 1000
    expect receive("ann") == "* Goodbye: the parade is over for today.\n"
  })
}

type LineCount = Int where 1 <= it <= 100

// More wouldn't fit in the network. See test/blank_lines.py.
type Spaces = Int where 0 <= it <= 100
type Unread = blank(Spaces) | question | refused | typo
type Backlog = List<(Unread, LineCount)> where it.size <= 5

test "whatever lines are still unread, a player has left within a second of a close" (
  is_marshal: Bool,
  backlog: Backlog,
) {
  role = if is_marshal { "marshal" } else { "resident" }
  lines = backlog.map(((unread, count)) => match unread {
    :blank(spaces) => "{" ".repeat(spaces)}\n".repeat(count)
    :question => "units\n".repeat(count)
    :refused => "go\n".repeat(count)
    :typo => "hlat\n".repeat(count)
  })

  with_server(() => {
    expect join(role, "max").starts_with("ok")
    _ = send("max", "go\n".repeat(29))  // This uses up the burst.
    _ = write_bytes("max", lines.join(""), 1ms)
    close("max")
    wait(1s)
    expect send("other", "{role} max\n").contains("\nok")
  })
}
