// These tests run the real main on a simulated network and clock.
import server/scenarios { checkpoint, send_sigterm, wait, write_bytes }
import ./wording

with scenarios

// A beat is long here, so that many commands fit between two.
const beat = 10s

fn with_server(scenario: fn()) {
  scenarios.run(main, settings: ["--listen", "127.0.0.1:8090", "--beat", "{beat}"], scenario)
}

// Sends text on the named connection, which stays open, and returns what arrives within a second.
fn send(connection: Str, text: Str) -> Text {
  write_bytes(connection, text, 1s).bytes().utf8_lossy()
}

fn receive(connection: Str) -> Text { send(connection, "") }

test "a visitor is welcomed, and can look round and leave" {
  with_server(() => {
    expect receive("ann") == wording.welcome
    expect send("ann", "look\r\n").contains("+bakery")
    expect send("ann", "\nhelp me\n") == "no, write it as: help\n"

    reply = write_bytes("ann", "quit\n", 1s)
    expect reply.bytes() == "ok, goodbye\n" and reply.is_closed()
  })
}

test "a client that speaks another protocol, or sends a huge line, is sent away" {
  with_server(() => {
    stranger = write_bytes("stranger", "EHLO there\nlook\n", 1s)
    expect stranger.bytes() == wording.welcome + "no such command: try `help`\n"
    expect stranger.is_closed()

    rambler = write_bytes("rambler", "a".repeat(1000), 1s)
    expect rambler.bytes().ends_with("* Goodbye: that line was too long.\n") and rambler.is_closed()
  })
}

test "a shutdown says goodbye, and doesn't wait for an idle client" {
  with_server(() => {
    _ = send("ann", "look\n")
    since = checkpoint()
    send_sigterm()
    expect since.exit_codes() == [0]
    expect checkpoint().at - since.at < 1000
    expect receive("ann") == "* Goodbye: the parade is over for today.\n"
  })
}

test "the parade moves on with each beat" {
  with_server(() => {
    before = send("ann", "look\n")
    expect before.contains("99999>") and before.ends_with("ok, beat 0\n")
    wait(beat * 3)
    expect send("ann", "look\n").ends_with("ok, beat 3\n")
  })
}
