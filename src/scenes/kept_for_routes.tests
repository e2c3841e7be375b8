// Which routes keep an abandoned order from being called off.
import tasks
import server/scenarios
import ./client {
  beat, expect_delivery, join, receive, row_of, send, wait_for_beat, with_server, with_settings,
}
import ./openings { dragon_marches_on, grant_ann_with_bob_beside_her }

with scenarios

// Max leaves on beat 28. On beat 29 bob sets out, and then ann gives up her promise.
fn keep_the_halt_for_bob_alone() {
  grant_ann_with_bob_beside_her()
  _ = send("max", "quit\n")
  wait_for_beat(29)
  expect send("bob", "follow\n").contains("arrive on beat 50\n")
  _ = send("ann", "stop\n")
  expect row_of("dragon") == "- halts for 2 beats at E, 8 paces from here"
}

test "an abandoned halt stays for a route that counts on it, until he no longer needs it" {
  with_server(() => {
    grant_ann_with_bob_beside_her()
    _ = send("max", "halt 8 at E\nquit\n")
    wait_for_beat(36)
    directions = send("bob", "follow\n")
    expect directions.contains("  cross F: ") and directions.contains("arrive on beat 50\n")

    wait_for_beat(42)
    expect row_of("dragon").starts_with("- halts")
    wait_for_beat(43)
    expect row_of("dragon") == "- marches"
    wait_for_beat(45)
    expect receive("bob").lines().last_items(4) == [
      "* beat 42: you step out at F",
      "* beat 42: the show is broken by a hole in front of unit 2 (dragon)",
      "* max has left: unit 2 (dragon) marches on",
      "* beat 45: the show is whole again",
    ]

    expect_delivery("bob", "chapel", 50)
    expect_delivery("ann", "library", 61)
  })
}

test "an abandoned halt stays for a route when the promise that kept it is given up" {
  with_server(() => {
    keep_the_halt_for_bob_alone()
    expect not send("bob", "errand\n").contains("promised")
    wait_for_beat(35)
    expect receive("bob").ends_with("* beat 35: you step out at E\n")
    expect_delivery("bob", "chapel", 50)
  })
}

test "a halt that was kept for a route is called off as soon as he has other plans, or leaves" {
  line = each("stop", "cross e", "walk bakery", "follow bakery", "quit")
  with_server(() => {
    keep_the_halt_for_bob_alone()
    expect not send("bob", "{line}\n").contains("promise")
    expect row_of("dragon") == "- marches"
    wait_for_beat(30)
    expect receive("ann") == dragon_marches_on
    if line != "quit" { expect receive("bob").starts_with(dragon_marches_on) }
  })
}

test "whoever comes first as he sets out and she gives up her promise, he arrives when he was told" {
  with_server(() => {
    grant_ann_with_bob_beside_her()
    _ = send("max", "quit\n")
    commands = [("ann", "stop\n"), ("bob", "follow\n")]
    replies = simulate(only: [], () => tasks.map(commands, ((name, text)) => send(name, text)))
    told = replies[1].split_text("arrive on beat ").list()[1].lines()[0]
    expect_delivery("bob", "chapel", told.to_int() else panic("not a number"))
  })
}

test "a `follow` that gives up a promise keeps the halt that its own route needs" {
  with_server(() => {
    grant_ann_with_bob_beside_her()
    _ = send("max", "quit\n")
    wait_for_beat(29)
    _ = receive("ann")
    suggestion = send("ann", "route square\n").lines()
    expect suggestion[0].starts_with("  cross E: ") and suggestion[2].contains("in 19 beats")
    expect send("ann", "follow square\n").lines() == [
      "  you give up your promise",
      suggestion[0],
      suggestion[1],
      "ok, you set out, to be at the square in 19 beats",
    ]

    expect send("ann", "route square\n").lines() == suggestion
    wait_for_beat(48)
    expect receive("ann").ends_with("* beat 48: you are at the square\n")
  })
}

test "a grant that frees a halt sends him the way that's then quickest, on the terms offered" {
  with_settings(beat, seed: 5, () => {
    for name in ["ann", "bob"] { _ = send(name, "resident {name}\nfollow\n") }
    _ = join("marshal", "max", "mayor")
    _ = join("marshal", "kim", "brass")
    wait_for_beat(26)
    _ = send("ann", "follow\n")
    wait_for_beat(27)
    for name in ["ann", "bob"] { _ = send(name, "ask\n") }
    _ = send("max", "grant ann\nquit\n")

    expect send("kim", "offers\n")
      .contains("  bob: halt 6 at E saves 4 beats, and breaks the show\n")
    expect send("kim", "grant bob\n").ends_with(", and bob is promised the chapel by beat 46\n")
    expect row_of("brass").starts_with("kim halts for 6 beats at E")
    expect receive("bob").lines() == [
      "  cross F: be at the curb on beat 29, and step out on beat 35",
      "  walk chapel: arrive on beat 43",
      "* kim promises you the chapel by beat 46",
    ]

    expect send("bob", "errand\n").ends_with(", promised by beat 46\n")
    expect_delivery("bob", "chapel", 43)
    expect receive("kim").contains("bob has brought a cake to the chapel, and you earn 4 more\n")
  })
}

test "a route binds no marshal" {
  with_server(() => {
    keep_the_halt_for_bob_alone()
    _ = join("marshal", "kim", "dragon")
    expect send("kim", "go\n") == "ok, unit 2 (dragon) marches on\n"
    expect_delivery("bob", "chapel", 99)
  })
}

test "a route that was taken before the marshal left keeps nothing" {
  with_server(() => {
    grant_ann_with_bob_beside_her()
    expect send("bob", "follow\n").contains("arrive on beat 50\n")
    _ = send("max", "quit\n")
    wait_for_beat(29)
    _ = send("ann", "stop\n")
    expect_delivery("bob", "chapel", 99)
  })
}

test "when a second marshal leaves, a route keeps the first one's halt, unless she made it hers" {
  (unit, orders, arrives) = each(
    ("whale", "", 50),
    ("dragon", "", 50),
    ("dragon", "turn inner\n", 50),
    ("dragon", "halt 2 at E\n", 99),
  )

  with_server(() => {
    keep_the_halt_for_bob_alone()
    expect not send("kim", "marshal kim {unit}\n{orders}quit\n").contains("\nno")
    expect_delivery("bob", "chapel", arrives)
  })
}
