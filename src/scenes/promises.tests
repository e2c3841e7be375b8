// Requests, offers and grants, and the promises that come of them.
import tasks
import server/scenarios
import ../wording
import ./client { errand_points, expect_delivery, join, receive, send, wait_for_beat, with_server }
import ./openings {
  ask_for_a_gap, ask_on_beat_28, dragons_halt, grant_and_wait_a_beat, grant_ann_with_bob_beside_her,
  grant_on_beat_28, send_ann_for_a_cake,
}

with scenarios

const promise_refusal = "no, that would break the promise to ann\n"

test "a resident with a load asks for a gap once, and every marshal hears at once" {
  with_server(() => {
    expect send("visitor", "ask\n") == wording.welcome + wording.join_first
    send_ann_for_a_cake()
    _ = join("resident", "bob")
    expect send("ann", "ask\n") == "no, you have no load\n"

    wait_for_beat(14)
    ask_for_a_gap()
    expect send("ann", "ask\n") == "no, you have already asked\n"
    expect receive("max") == "" and receive("bob") == ""
  })
}

test "a request that no halt helps is listed until the load is handed over" {
  with_server(() => {
    send_ann_for_a_cake()
    expect send("max", "offers\n") == "ok, 0 requests\n"
    for name in ["ann", "zed", "nobody"] {
      expect send("max", "grant {name}\n") == "no, {name} hasn't asked\n"
    }

    wait_for_beat(14)
    ask_for_a_gap()
    expect send("max", "offers\n") == "  ann: no halt helps\nok, 1 request\n"
    expect send("max", "grant ann\n") == "no, no halt of yours helps ann\n"
    expect receive("ann") == "" and not send("max", "units\n").contains("halts")

    _ = send("ann", "follow\n")
    wait_for_beat(44)
    expect send("max", "offers\n")
      .ends_with("* beat 44: ann has brought a cake to the library\nok, 0 requests\n")
    expect errand_points(["max", "zed", "kim"]) == [10, 10, 10]
  })
}

test "each marshal is offered their own unit's best halt, and nothing changes" {
  with_server(() => {
    ask_on_beat_28()
    expect send("ann", "route\n").contains("walk library: arrive on beat 72\n")
    expect send("max", "offers\n") == "  ann: halt 2 at E saves 11 beats\nok, 1 request\n"
    expect send("zed", "offers\n")
      == "  ann: halt 6 at E saves 14 beats, and breaks the show\nok, 1 request\n"
    expect send("kim", "offers\n") == "  ann: no halt helps\nok, 1 request\n"

    units = send("max", "units\n")
    expect units.contains("ok, beat 28:") and not units.contains("halts")
  })
}

test "offers lists the five newest requests, newest first, and counts them all" {
  with_server(() => {
    names = ["r3", "r6", "r0", "r5", "r1", "r4", "r2"]
    for name in names.sorted() { _ = send(name, "resident {name}\nfollow\n") }
    wait_for_beat(14)
    for name in names { _ = send(name, "ask\n") }
    _ = send("r4", "quit\n")

    _ = join("marshal", "max")
    expect send("max", "offers\n").lines().map(line => line.cut(':').0)
      == ["  r2", "  r1", "  r5", "  r0", "  r6", "ok, 6 requests"]
  })
}

test "only a marshal has offers, or grants them" {
  line = each("offers\n", "grant ann\n")
  with_server(() => {
    expect send("ann", line) == wording.welcome + wording.join_first
    _ = join("resident", "ann")
    expect send("ann", line) == "no, only a marshal gives orders\n"
  })
}

test "a grant orders the halt, she arrives on the promised beat, and the marshal earns the saving" {
  with_server(() => {
    grant_on_beat_28()
    expect send("zed", "grant ann\n") == "no, ann hasn't asked\n"
    expect send("ann", "errand\nask\n").lines()
      == ["ok, bring the cake to the library, promised by beat 61", "no, you have already asked"]

    wait_for_beat(29)
    for name in ["ann", "zed", "kim"] { expect receive(name) == "* max: {dragons_halt}\n" }
    expect receive("max") == ""

    expect_delivery("ann", "library", 61)
    expect not send("ann", "errand\n").contains("promised")

    brought = "* beat 61: ann has brought a cake to the library"
    expect receive("max").ends_with("{brought}, and you earn 11 more\n")
    for name in ["zed", "kim"] { expect receive(name).ends_with("{brought}\n") }
    expect errand_points(["ann", "max", "zed", "kim"]) == [20, 21, 10, 10]
  })
}

test "of marshals who grant one request at once, just one gives a promise and halts" {
  with_server(() => {
    ask_on_beat_28()
    replies = simulate(only: [], () => tasks.map(["max", "zed"], name => send(name, "grant ann\n")))
    expect replies.count(reply => reply.starts_with("ok")) == 1
    expect replies.has("no, ann hasn't asked\n")
    expect receive("ann").count("promises you") == 1
    expect send("kim", "units\n").count("halts") == 1
  })
}

test "a promise binds every marshal, and a fresh `follow` keeps it" {
  with_server(() => {
    grant_and_wait_a_beat()
    expect send("max", "go\nhalt 1 at E\n") == promise_refusal.repeat(2)
    expect send("zed", "halt 3 at E\n") == promise_refusal
    expect send("kim", "turn inner\n") == promise_refusal
    expect send("max", "halt 3 at E\n").starts_with("ok, unit 2 (dragon) halts for 3 beats at E")
    expect send("ann", "follow\nerrand\n").ends_with(", promised by beat 61\n")

    wait_for_beat(30)
    expect receive("ann") == "* max: unit 2 (dragon) halts for 3 beats at E, 8 paces from here\n"
    expect_delivery("ann", "library", 61)
    expect errand_points(["max"]) == [21]
  })
}

test "an order that moves her gaps is accepted if she still arrives in time" {
  with_server(() => {
    grant_and_wait_a_beat()
    expect send("zed", "halt 8\n") == "ok, unit 1 (brass) halts for 8 beats\n"
    expect_delivery("ann", "library", 58)
    expect errand_points(["max", "zed"]) == [21, 10]
  })
}

test "an order that would close a gap and break a promise is refused for the gap" {
  with_server(() => {
    grant_on_beat_28()
    wait_for_beat(35)
    expect send("max", "go\n").ends_with("no, that would close the gap on ann at E\n")
  })
}

test "a resident who stops gives up her promise, and the halt stands, and she may ask again" {
  with_server(() => {
    grant_and_wait_a_beat()
    expect send("ann", "stop\n") == "  you give up your promise\nok, you stop\n"
    expect send("max", "units\n").contains("max              halts for 2 beats at E")
    expect send("max", "go\n") == "ok, unit 2 (dragon) marches on\n"
    ask_for_a_gap()

    _ = send("ann", "follow\n")
    wait_for_beat(100)
    expect receive("max").ends_with("ann has brought a cake to the library\n")
    expect errand_points(["ann", "max"]) == [20, 10]
  })
}

test "only new plans that are accepted give up a promise, unless they follow a route to its end" {
  (line, reply, is_given_up) = each(
    ("walk bakery", "ok, you set out for the bakery", true),
    ("cross e", "ok, you set out for E", true),
    ("follow park", "  cross", true),
    ("follow", "  cross E", false),
    ("follow library", "  cross E", false),
    ("walk library", "no, that isn't on your block", false),
    ("route park", "  cross", false),
    ("watch", "ok", false),
  )

  with_server(() => {
    grant_on_beat_28()
    opening = if is_given_up { "  you give up your promise\n" } else { "" }
    expect send("ann", "{line}\n").starts_with(opening + reply)
    expect send("ann", "errand\n").ends_with(", promised by beat 61\n") != is_given_up
  })
}

test "a `cross` that's repeated in the street leaves her plans and her promise alone" {
  with_server(() => {
    grant_on_beat_28()
    wait_for_beat(35)
    _ = receive("ann")
    expect send("ann", "cross E\n") == "no, you are already crossing E\n"
    expect_delivery("ann", "library", 61)
    expect errand_points(["max"]) == [21]
  })
}

test "a `cross` in the street for another crossing gives up her promise, and she crosses both" {
  with_server(() => {
    grant_ann_with_bob_beside_her()
    wait_for_beat(35)
    expect receive("ann").ends_with("* beat 35: you step out at E\n")
    expect send("ann", "cross K\n") == "  you give up your promise\nok, you set out for K\n"

    wait_for_beat(55)
    expect receive("ann").lines() == [
      "* beat 40: you are across E",
      "* beat 50: you step out at K",
      "* beat 55: you are across K",
    ]
  })
}

test "a promise outlasts its marshal, and binds the next, who earns nothing for it" {
  with_server(() => {
    grant_and_wait_a_beat()
    _ = send("max", "quit\n")
    expect join("marshal", "max", "dragon").starts_with("ok")
    expect send("max", "go\n") == promise_refusal
    expect_delivery("ann", "library", 61)
    expect receive("max").ends_with("ann has brought a cake to the library\n")
    expect errand_points(["max"]) == [10]
  })
}

test "a promise ends when its resident leaves, and doesn't pass to someone with her name" {
  with_server(() => {
    grant_and_wait_a_beat()
    _ = send("ann", "quit\n")
    _ = join("resident", "ann")
    expect not send("ann", "errand\n").contains("promised")
    expect send("max", "go\n") == "ok, unit 2 (dragon) marches on\n"
  })
}
