// Names, roles and the places in town.
import tasks
import server/scenarios { close, wait }
import ../wording
import ./client { beat, join, receive, send, with_server }

with scenarios

test "only a player gives orders, a player joins once, and a typo doesn't end their game" {
  with_server(() => {
    expect send("max", "halt 3\n") == wording.welcome + wording.join_first
    _ = join("marshal", "max")
    expect send("max", "marshal moe\n") == "no, you have already joined\n"
    expect send("max", "hlat 3\ngo\n")
      == "no such command: try `help`\nno, your unit has no halt to call off\n"
  })
}

test "only a resident has an errand or a route, and asking doesn't end a marshal's game" {
  with_server(() => {
    expect send("max", "errand\n") == wording.welcome + wording.join_first
    _ = join("marshal", "max")
    for line in ["errand", "route", "route park", "follow", "walk park", "stop", "ask"] {
      expect send("max", "{line}\n") == "no, only a resident runs errands\n"
    }
  })
}

test "a name is 1 to 16 letters or digits, and is listed in lower case" {
  with_server(() => {
    _ = receive("ann")
    for name in ["abcdefghijklmnopq", "an-n"] {
      expect send("ann", "resident {name}\n") == "no, a name is 1 to 16 letters or digits\n"
    }

    expect send("ann", "resident ABCDEFGHIJKLMNOP\n").starts_with("ok")
    expect send("ann", "scores\n").lines()[1].starts_with("  abcdefghijklmnop resident")
  })
}

test "a name that's used again starts from nothing" {
  with_server(() => {
    _ = join("resident", "ann")
    _ = send("ann", "follow\n")
    wait(beat * 14)
    expect send("ann", "errand\nquit\n").contains("ok, bring the cake to the library\n")

    expect send("other", "resident ann\nerrand\n").contains("ok, bring a cake from the bakery")
    expect send("other", "look\n").contains("@square")
    expect send("other", "scores\n").lines()[1].words().list() == ["ann", "resident", "0", "0", "0"]
  })
}

test "a name and a unit are held until their player's connection ends" {
  with_server(() => {
    _ = join("marshal", "max", "whale")
    expect send("other", "marshal MAX\n").ends_with("no, that name is taken\n")
    expect send("other", "marshal meg whale\n") == "no, that unit has a marshal: see `units`\n"
    close("max")
    wait(1s)
    expect send("other", "marshal max whale\n").starts_with("ok")
  })
}

test "of marshals who ask for one unit at once, just one gets it" {
  with_server(() => {
    replies = simulate(only: [], () => tasks.map_index(3, i => join("marshal", "m{i}", "whale")))
    expect replies.count(reply => reply.starts_with("ok")) == 1
    expect replies.count(reply => reply.starts_with("no, that unit has a marshal")) == 2
  })
}

test "there are no more marshals than units" {
  with_server(() => {
    for i in 0..10 {
      expect join("marshal", "m{i}").starts_with("ok, you lead unit {i}")
    }

    expect join("marshal", "late") == "no, every unit has a marshal\n"
  })
}

test "residents can't take the ten places that are kept for marshals" {
  with_server(() => {
    expect join("resident", "ann").starts_with("ok")
    for i in 1..190 { expect join("resident", "r{i}").starts_with("ok") }
    expect join("resident", "bob") == "no, the town is full\n"

    for i in 0..10 {
      expect join("marshal", "m{i}").starts_with("ok, you lead unit {i}")
    }

    expect join("marshal", "late") == "no, every unit has a marshal\n"

    expect send("m3", "quit\n") == "ok, goodbye\n"
    expect join("resident", "bob") == "no, the town is full\n"
    expect send("r7", "quit\n") == "ok, goodbye\n"
    expect join("resident", "bob").starts_with("ok")
  })
}
