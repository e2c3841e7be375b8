// These tests run the real main on a simulated network and clock.
import tasks
import server/scenarios { close, wait }
import ./scenes/client {
  beat, expect_delivery, join, receive, row_of, send, wait_for_beat, with_server, with_settings,
}
import ./scenes/openings {
  dragon_marches_on, grant_and_wait_a_beat, grant_ann_with_bob_beside_her, join_ann_and_max,
  step_out_in_front_of_the_fiddles,
}

with scenarios

test "a halt outlasts its marshal for someone in the street, but not once she has left" {
  with_server(() => {
    step_out_in_front_of_the_fiddles()
    _ = send("max", "quit\n")
    _ = join("marshal", "meg", "fiddles")
    expect send("meg", "go\n") == "no, that would close the gap on ann at B\n"
    close("ann")
    wait(1s)
    expect row_of("fiddles") == "meg marches"
    wait_for_beat(9)
    expect receive("meg") == "* max has left: unit 9 (fiddles) marches on\n"
  })
}

// Max leads the dragon and gives these orders on beat 0. It ends on beat 1.
fn order_the_dragon(orders: Str) {
  join_ann_and_max("dragon")
  _ = send("max", orders)
  wait_for_beat(1)
  expect receive("ann").starts_with("* max: unit 2 (dragon)")
}

test "a planned halt is called off when its marshal leaves, however the connection ends" {
  last_line = each<Str?>("quit\n", "a".repeat(300), none)
  with_server(() => {
    order_the_dragon("halt 8 at E\n")
    if last_line is some(line) { _ = send("max", line) } else { close("max") }
    expect row_of("dragon") == "- marches"
    expect receive("ann") == ""

    wait_for_beat(2)
    expect receive("ann") == dragon_marches_on
    wait_for_beat(70)
    scores = send("ann", "scores\n").lines()
    expect scores[1].words().list() == ["ann", "resident", "0", "25", "25"]
    expect scores[2] == "ok, beat 70: the show is unbroken for 70 beats"
  })
}

test "the rest of a halt is called off too, and the unit still owes its ten paces" {
  with_server(() => {
    order_the_dragon("halt 8\n")
    wait_for_beat(2)
    close("max")
    expect join("marshal", "kim", "dragon").starts_with("ok")
    expect send("kim", "go\nhalt 1\n").lines()
      == ["no, your unit has no halt to call off", "no, your unit has to march 10 more paces first"]

    wait_for_beat(3)
    for name in ["ann", "kim"] { expect receive(name) == dragon_marches_on }
    expect send("kim", "halt 1\n") == "no, your unit has to march 8 more paces first\n"
    wait_for_beat(70)
    expect receive("ann") == ""
  })
}

test "a turn that hasn't been taken is called off, and is announced after any halt" {
  (orders, halt) = each(("halt 3 at E\nturn inner\n", "marches on, and "), ("turn inner\n", ""))
  with_server(() => {
    order_the_dragon(orders)
    _ = send("max", "quit\n")
    wait_for_beat(2)
    expect receive("ann")
      == "* max has left: unit 2 (dragon) {halt}follows the unit ahead at the library\n"

    // The show would break if the dragon took the inner street.
    wait_for_beat(70)
    expect receive("ann") == ""
  })
}

test "a unit that has turned keeps to that street when its marshal leaves" {
  with_server(() => {
    order_the_dragon("turn inner\n")
    wait_for_beat(7)
    _ = send("max", "quit\n")
    wait_for_beat(17)
    expect receive("ann").lines() == [
      "* beat 5: the show is broken by unit 2 (dragon) turning off",
      "* beat 17: the show is whole again",
    ]
  })
}

test "an order that's called off on its own beat isn't announced, and other units keep theirs" {
  with_server(() => {
    join_ann_and_max("dragon")
    _ = join("marshal", "zed", "brass")
    _ = send("zed", "halt 2 at B\n")
    _ = send("max", "halt 8 at E\nquit\n")
    halt = "halts for 2 beats at B, 25 paces from here"
    expect row_of("brass") == "zed {halt}" and row_of("dragon") == "- marches"

    wait_for_beat(1)
    expect receive("ann") == "* zed: unit 1 (brass) {halt}\n"
  })
}

test "a new marshal who gives an order on the same beat is named, and the order stands" {
  with_server(() => {
    order_the_dragon("halt 8 at E\n")
    _ = send("max", "quit\n")
    _ = join("marshal", "kim", "dragon")
    _ = send("kim", "halt 2 at E\n")

    wait_for_beat(2)
    expect receive("ann") == "* kim: unit 2 (dragon) halts for 2 beats at E, 36 paces from here\n"
    expect receive("kim") == ""
    wait_for_beat(10)
    expect row_of("dragon") == "kim halts for 2 beats at E, 27 paces from here"
  })
}

test "a halt that someone in the street needs is called off on the first beat that it can be" {
  with_server(() => {
    step_out_in_front_of_the_fiddles()
    _ = send("max", "quit\n")
    expect row_of("fiddles") == "- halts for 5 beats"
    wait_for_beat(9)
    expect row_of("fiddles") == "- marches"
    expect receive("ann") == ""

    wait_for_beat(10)
    expect receive("ann").lines()
      == ["* max has left: unit 9 (fiddles) marches on", "* beat 10: you are across B"]
  })
}

test "a turn is called off at once, while the halt that a promise needs is kept" {
  with_server(() => {
    grant_and_wait_a_beat()
    expect send("max", "turn inner\n").starts_with("ok")
    wait_for_beat(30)
    _ = send("max", "quit\n")
    _ = receive("ann")
    expect row_of("dragon") == "- halts for 2 beats at E, 7 paces from here"

    wait_for_beat(31)
    expect receive("ann")
      == "* max has left: unit 2 (dragon) follows the unit ahead at the bakery\n"
    expect_delivery("ann", "library", 61)
  })
}

test "a halt that was kept for a promise is called off as soon as she gives that up" {
  line = each("stop", "cross e", "follow park", "quit")
  with_server(() => {
    grant_and_wait_a_beat()
    _ = send("max", "quit\n")
    expect row_of("dragon").starts_with("- halts")
    _ = send("ann", "{line}\n")
    expect row_of("dragon") == "- marches"
    wait_for_beat(30)
    expect receive("zed") == dragon_marches_on
  })
}

test "a new marshal's halt isn't called off, even if it's the one that was left" {
  beats = each(2, 3)
  with_server(() => {
    grant_and_wait_a_beat()
    _ = send("max", "quit\n")
    _ = join("marshal", "meg", "dragon")
    expect send("meg", "halt {beats} at E\n").starts_with("ok")
    _ = send("ann", "stop\n")
    wait_for_beat(31)
    expect row_of("dragon") == "meg halts for {beats} beats at E, 6 paces from here"
    expect not receive("ann").contains("has left")
  })
}

test "a halt that was left is called off under a new marshal, who keeps her turn and is told" {
  commands =
    each([("meg", "turn inner\n"), ("ann", "stop\n")], [("ann", "stop\n"), ("meg", "turn inner\n")])
  with_server(() => {
    grant_and_wait_a_beat()
    _ = send("max", "quit\n")
    _ = join("marshal", "meg", "dragon")
    for (name, line) in commands { expect send(name, line).contains("ok, ") }
    expect row_of("dragon") == "meg marches, takes the inner street at the bakery"

    wait_for_beat(30)
    news = "* meg: unit 2 (dragon) marches on, and takes the inner street at the bakery\n"
    for name in ["ann", "meg"] { expect receive(name) == news }
  })
}

test "whoever comes first as one marshal leaves and another arrives, the newcomer's order stands" {
  with_server(() => {
    grant_and_wait_a_beat()
    commands = [("max", "quit\n"), ("meg", "marshal meg dragon\nhalt 3 at E\n"), ("ann", "stop\n")]
    replies = simulate(only: [], () => tasks.map(commands, ((name, text)) => send(name, text)))

    wait_for_beat(30)
    if replies[1].contains("ok, you lead") {
      expect row_of("dragon") == "meg halts for 3 beats at E, 7 paces from here"
    } else {
      expect row_of("dragon") == "- marches" and receive("ann") == dragon_marches_on
    }
  })
}

test "a halt that was left stays for a route that counts on it, until he no longer needs it" {
  with_server(() => {
    grant_ann_with_bob_beside_her()
    _ = send("max", "halt 8 at E\nquit\n")
    wait_for_beat(36)
    directions = send("bob", "follow\n")
    expect directions.contains("  cross F: ") and directions.contains("arrive on beat 50\n")

    wait_for_beat(42)
    expect row_of("dragon").starts_with("- halts")
    wait_for_beat(43)
    expect row_of("dragon") == "- marches"
    wait_for_beat(45)
    expect receive("bob").lines().last_items(4) == [
      "* beat 42: you step out at F",
      "* beat 42: the show is broken by a hole in front of unit 2 (dragon)",
      "* max has left: unit 2 (dragon) marches on",
      "* beat 45: the show is whole again",
    ]

    expect_delivery("bob", "chapel", 50)
    expect_delivery("ann", "library", 61)
  })
}

// Max leaves on beat 28. On beat 29 bob sets out, and then ann gives up her promise.
fn keep_the_halt_for_bob_alone() {
  grant_ann_with_bob_beside_her()
  _ = send("max", "quit\n")
  wait_for_beat(29)
  expect send("bob", "follow\n").contains("arrive on beat 50\n")
  _ = send("ann", "stop\n")
  expect row_of("dragon") == "- halts for 2 beats at E, 8 paces from here"
}

test "a halt that was left stays for a route when the promise that kept it is given up" {
  with_server(() => {
    keep_the_halt_for_bob_alone()
    expect not send("bob", "errand\n").contains("promised")
    wait_for_beat(35)
    expect receive("bob").ends_with("* beat 35: you step out at E\n")
    expect_delivery("bob", "chapel", 50)
  })
}

test "a halt that was kept for a route is called off as soon as he has other plans, or leaves" {
  line = each("stop", "cross e", "walk bakery", "follow bakery", "quit")
  with_server(() => {
    keep_the_halt_for_bob_alone()
    expect not send("bob", "{line}\n").contains("promise")
    expect row_of("dragon") == "- marches"
    wait_for_beat(30)
    expect receive("ann") == dragon_marches_on
    if line != "quit" { expect receive("bob").starts_with(dragon_marches_on) }
  })
}

test "whoever comes first as he sets out and she gives up her promise, he arrives when he was told" {
  with_server(() => {
    grant_ann_with_bob_beside_her()
    _ = send("max", "quit\n")
    commands = [("ann", "stop\n"), ("bob", "follow\n")]
    replies = simulate(only: [], () => tasks.map(commands, ((name, text)) => send(name, text)))
    told = replies[1].split_text("arrive on beat ").list()[1].lines()[0]
    expect_delivery("bob", "chapel", told.to_int() else panic("not a number"))
  })
}

test "a route binds no marshal" {
  with_server(() => {
    keep_the_halt_for_bob_alone()
    _ = join("marshal", "kim", "dragon")
    expect send("kim", "go\n") == "ok, unit 2 (dragon) marches on\n"
    expect_delivery("bob", "chapel", 99)
  })
}

test "a route that was taken before the marshal left keeps nothing" {
  with_server(() => {
    grant_ann_with_bob_beside_her()
    expect send("bob", "follow\n").contains("arrive on beat 50\n")
    _ = send("max", "quit\n")
    wait_for_beat(29)
    _ = send("ann", "stop\n")
    expect_delivery("bob", "chapel", 99)
  })
}

test "when a second marshal leaves, a route keeps the first one's halt, unless she made it hers" {
  (unit, orders, arrives) = each(
    ("whale", "", 50),
    ("dragon", "", 50),
    ("dragon", "turn inner\n", 50),
    ("dragon", "halt 2 at E\n", 99),
  )

  with_server(() => {
    keep_the_halt_for_bob_alone()
    expect not send("kim", "marshal kim {unit}\n{orders}quit\n").contains("\nno")
    expect_delivery("bob", "chapel", arrives)
  })
}

test "a `follow` that gives up a promise keeps the halt that its own route needs" {
  with_server(() => {
    grant_ann_with_bob_beside_her()
    _ = send("max", "quit\n")
    wait_for_beat(29)
    _ = receive("ann")
    suggestion = send("ann", "route square\n").lines()
    expect suggestion[0].starts_with("  cross E: ") and suggestion[2].contains("in 19 beats")
    expect send("ann", "follow square\n").lines() == [
      "  you give up your promise",
      suggestion[0],
      suggestion[1],
      "ok, you set out, to be at the square in 19 beats",
    ]

    expect send("ann", "route square\n").lines() == suggestion
    wait_for_beat(48)
    expect receive("ann").ends_with("* beat 48: you are at the square\n")
  })
}

test "a marshal whose connection closes behind 500 blank lines gives up the unit and its halt" {
  blank = each("\n", "    \n")
  with_settings(1s, seed: 1, () => {
    join_ann_and_max("dragon")
    expect send("max", "halt 8 at E\n" + blank.repeat(500))
      == "ok, unit 2 (dragon) halts for 8 beats at E, 37 paces from here\n"
    wait_for_beat(1, 1s)
    close("max")

    wait_for_beat(3, 1s)
    expect row_of("dragon") == "- marches"
    expect join("marshal", "kim", "dragon").starts_with("ok")
    wait_for_beat(45, 1s)
    expect send("ann", "scores\n").ends_with("ok, beat 45: the show is unbroken for 45 beats\n")
  })
}

test "a grant that frees a halt sends him the way that's then quickest, on the terms offered" {
  with_settings(beat, seed: 5, () => {
    for name in ["ann", "bob"] { _ = send(name, "resident {name}\nfollow\n") }
    _ = join("marshal", "max", "mayor")
    _ = join("marshal", "kim", "brass")
    wait_for_beat(26)
    _ = send("ann", "follow\n")
    wait_for_beat(27)
    for name in ["ann", "bob"] { _ = send(name, "ask\n") }
    _ = send("max", "grant ann\nquit\n")

    expect send("kim", "offers\n")
      .contains("  bob: halt 6 at E saves 4 beats, and breaks the show\n")
    expect send("kim", "grant bob\n").ends_with(", and bob is promised the chapel by beat 46\n")
    expect row_of("brass").starts_with("kim halts for 6 beats at E")
    expect receive("bob").lines() == [
      "  cross F: be at the curb on beat 29, and step out on beat 35",
      "  walk chapel: arrive on beat 43",
      "* kim promises you the chapel by beat 46",
    ]

    expect send("bob", "errand\n").ends_with(", promised by beat 46\n")
    expect_delivery("bob", "chapel", 43)
    expect receive("kim").contains("bob has brought a cake to the chapel, and you earn 4 more\n")
  })
}
