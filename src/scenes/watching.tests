// The map, the show and the scores.
import server/scenarios { wait }
import ./client { beat, join, receive, send, wait_for_beat, with_server }

with scenarios

test "the parade moves on with each beat" {
  with_server(() => {
    before = send("ann", "look\n")
    expect before.contains("99999>")
      and before.ends_with("ok, beat 0: the show is unbroken for 0 beats\n")
    wait(beat * 3)
    expect send("ann", "look\n").ends_with("ok, beat 3: the show is unbroken for 3 beats\n")
  })
}

test "a player who watches gets the map on every beat, until they stop or leave" {
  with_server(() => {
    _ = join("resident", "ann")
    _ = join("resident", "bob")
    _ = send("bob", "watch\nquit\n")
    expect send("ann", "watch\n") == "ok\n"
    wait(beat * 3)
    frames = receive("ann")
    expect frames.count("@square") == 3
    expect frames.ends_with("* beat 3: the show is unbroken for 3 beats\n")

    expect send("ann", "watch off\n") == "ok\n"
    wait(beat * 3)
    expect receive("ann") == ""
  })
}

test "a watcher hears of an order, then gets the map, and then the beat's other news" {
  with_server(() => {
    _ = send("ann", "resident ann\nfollow\nwatch\n")
    _ = join("marshal", "max", "dragon")
    wait_for_beat(8)
    _ = receive("ann")
    _ = send("max", "halt 2 at E\n")

    wait_for_beat(9)
    news = receive("ann")
    map = send("ann", "look\n").cut_text("  @ you").0
    expect news
      == "* max: unit 2 (dragon) halts for 2 beats at E, 29 paces from here\n"
        + "{map}* beat 9: the show is unbroken for 9 beats\n"
        + "* beat 9: you step out at E\n"
  })
}

test "everyone hears when the show breaks, and when it's whole again" {
  with_server(() => {
    _ = join("marshal", "max", "dragon")
    _ = send("max", "halt 5\n")
    _ = join("resident", "ann")
    wait(beat * 10)
    news = "* beat 5: the show is broken by a hole in front of unit 2 (dragon)\n"
      + "* beat 6: the show is whole again\n"
    expect receive("max") == news
    expect receive("ann") == "* max: unit 2 (dragon) halts for 5 beats\n{news}"
  })
}

test "a turn that splits the parade, or a standstill, breaks the show and loses its points" {
  (unit, order, cause) =
    each(("whale", "turn outer", "unit 8 (whale) turning off"), ("mayor", "halt 7", "a standstill"))

  with_server(() => {
    _ = join("marshal", "max", unit)
    _ = send("max", "{order}\n")
    wait(beat * 10)
    expect receive("max").contains("the show is broken by {cause}\n")
    expect send("max", "scores\n").lines()[1].words().list() == ["max", "marshal", "0", "0", "0"]
  })
}

test "scores ranks by the total, and not by either kind of points, and then by name" {
  with_server(() => {
    _ = join("resident", "zoe")
    wait(beat * 60)
    for name in ["cy", "bob"] { _ = join("resident", name) }
    _ = join("marshal", "max")
    wait(beat * 10)
    _ = join("resident", "ann")
    for beats in [30, 70] {
      _ = send("ann", "follow\n")
      wait(beat * beats)
    }

    expect send("other", "scores\n").lines()[2..] == [
      "  zoe              resident        0       75       75",
      "  ann              resident       20       50       70",
      "  max              marshal        10       55       65",
      "  bob              resident        0       55       55",
      "  cy               resident        0       55       55",
      "ok, beat 170: the show is unbroken for 170 beats",
    ]
  })
}
