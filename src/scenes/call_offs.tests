// What becomes of a marshal's orders when they leave, and who hears of it.
import tasks
import server/scenarios { close, wait }
import ./client {
  expect_delivery, join, receive, row_of, send, wait_for_beat, with_server, with_settings,
}
import ./openings {
  dragon_marches_on, grant_and_wait_a_beat, grant_ann_with_bob_beside_her, join_ann_and_max,
  step_out_in_front_of_the_fiddles,
}

with scenarios

// Max leads the dragon and gives these orders on beat 0. It ends on beat 1.
fn order_the_dragon(orders: Str) {
  join_ann_and_max("dragon")
  _ = send("max", orders)
  wait_for_beat(1)
  expect receive("ann").starts_with("* max: unit 2 (dragon)")
}

// On beat 29, kim takes the dragon with the halt that max abandoned, which ann's promise needs.
fn hand_the_dragon_to_kim() {
  grant_ann_with_bob_beside_her()
  wait_for_beat(29)
  _ = send("max", "quit\n")
  expect join("marshal", "kim", "dragon").starts_with("ok")
}

test "a planned halt is called off when its marshal leaves, however the connection ends" {
  last_line = each<Str?>("quit\n", "a".repeat(300), none)
  with_server(() => {
    order_the_dragon("halt 8 at E\n")
    if last_line is some(line) { _ = send("max", line) } else { close("max") }
    expect row_of("dragon") == "- marches"
    expect receive("ann") == ""

    wait_for_beat(2)
    expect receive("ann") == dragon_marches_on
    wait_for_beat(70)
    scores = send("ann", "scores\n").lines()
    expect scores[1].words().list() == ["ann", "resident", "0", "25", "25"]
    expect scores[2] == "ok, beat 70: the show is unbroken for 70 beats"
  })
}

test "a marshal whose connection closes behind 500 blank lines gives up the unit and its halt" {
  blank = each("\n", "    \n")
  with_settings(1s, seed: 1, () => {
    join_ann_and_max("dragon")
    expect send("max", "halt 8 at E\n" + blank.repeat(500))
      == "ok, unit 2 (dragon) halts for 8 beats at E, 37 paces from here\n"
    wait_for_beat(1, 1s)
    close("max")

    wait_for_beat(3, 1s)
    expect row_of("dragon") == "- marches"
    expect join("marshal", "kim", "dragon").starts_with("ok")
    wait_for_beat(45, 1s)
    expect send("ann", "scores\n").ends_with("ok, beat 45: the show is unbroken for 45 beats\n")
  })
}

test "the rest of a halt is called off too, and the unit still owes its ten paces" {
  with_server(() => {
    order_the_dragon("halt 8\n")
    wait_for_beat(2)
    close("max")
    expect join("marshal", "kim", "dragon").starts_with("ok")
    expect send("kim", "go\nhalt 1\n").lines()
      == ["no, your unit has no halt to call off", "no, your unit has to march 10 more paces first"]

    wait_for_beat(3)
    for name in ["ann", "kim"] { expect receive(name) == dragon_marches_on }
    expect send("kim", "halt 1\n") == "no, your unit has to march 8 more paces first\n"
    wait_for_beat(70)
    expect receive("ann") == ""
  })
}

test "a turn that hasn't been taken is called off, and is announced after any halt" {
  (orders, halt) = each(("halt 3 at E\nturn inner\n", "marches on, and "), ("turn inner\n", ""))
  with_server(() => {
    order_the_dragon(orders)
    _ = send("max", "quit\n")
    wait_for_beat(2)
    expect receive("ann")
      == "* max has left: unit 2 (dragon) {halt}follows the unit ahead at the library\n"

    // The show would break if the dragon took the inner street.
    wait_for_beat(70)
    expect receive("ann") == ""
  })
}

test "a unit that has turned keeps to that street when its marshal leaves" {
  with_server(() => {
    order_the_dragon("turn inner\n")
    wait_for_beat(7)
    _ = send("max", "quit\n")
    wait_for_beat(17)
    expect receive("ann").lines() == [
      "* beat 5: the show is broken by unit 2 (dragon) turning off",
      "* beat 17: the show is whole again",
    ]
  })
}

test "a halt that someone in the street needs is called off on the first beat that it can be" {
  with_server(() => {
    step_out_in_front_of_the_fiddles()
    _ = send("max", "quit\n")
    expect row_of("fiddles") == "- halts for 5 beats"
    wait_for_beat(9)
    expect row_of("fiddles") == "- marches"
    expect receive("ann") == ""

    wait_for_beat(10)
    expect receive("ann").lines()
      == ["* max has left: unit 9 (fiddles) marches on", "* beat 10: you are across B"]
  })
}

test "a halt outlasts its marshal for someone in the street, but not once she has left" {
  with_server(() => {
    step_out_in_front_of_the_fiddles()
    _ = send("max", "quit\n")
    _ = join("marshal", "meg", "fiddles")
    expect send("meg", "go\n") == "no, that would close the gap on ann at B\n"
    close("ann")
    wait(1s)
    expect row_of("fiddles") == "meg marches"
    wait_for_beat(9)
    expect receive("meg") == "* max has left: unit 9 (fiddles) marches on\n"
  })
}

test "a turn is called off at once, while the halt that a promise needs is kept" {
  with_server(() => {
    grant_and_wait_a_beat()
    expect send("max", "turn inner\n").starts_with("ok")
    wait_for_beat(30)
    _ = send("max", "quit\n")
    _ = receive("ann")
    expect row_of("dragon") == "- halts for 2 beats at E, 7 paces from here"

    wait_for_beat(31)
    expect receive("ann")
      == "* max has left: unit 2 (dragon) follows the unit ahead at the bakery\n"
    expect_delivery("ann", "library", 61)
  })
}

test "a halt that was kept for a promise is called off as soon as she gives that up" {
  line = each("stop", "cross e", "follow park", "quit")
  with_server(() => {
    grant_and_wait_a_beat()
    _ = send("max", "quit\n")
    expect row_of("dragon").starts_with("- halts")
    _ = send("ann", "{line}\n")
    expect row_of("dragon") == "- marches"
    wait_for_beat(30)
    expect receive("zed") == dragon_marches_on
  })
}

test "a new marshal's halt isn't called off, even if it's the one that was abandoned" {
  beats = each(2, 3)
  with_server(() => {
    grant_and_wait_a_beat()
    _ = send("max", "quit\n")
    _ = join("marshal", "meg", "dragon")
    expect send("meg", "halt {beats} at E\n").starts_with("ok")
    _ = send("ann", "stop\n")
    wait_for_beat(31)
    expect row_of("dragon") == "meg halts for {beats} beats at E, 6 paces from here"
    expect not receive("ann").contains("has left")
  })
}

test "whoever comes first as one marshal leaves and another arrives, the newcomer's order stands" {
  with_server(() => {
    grant_and_wait_a_beat()
    commands = [("max", "quit\n"), ("meg", "marshal meg dragon\nhalt 3 at E\n"), ("ann", "stop\n")]
    replies = simulate(only: [], () => tasks.map(commands, ((name, text)) => send(name, text)))

    wait_for_beat(30)
    if replies[1].contains("ok, you lead") {
      expect row_of("dragon") == "meg halts for 3 beats at E, 7 paces from here"
    } else {
      expect row_of("dragon") == "- marches" and receive("ann") == dragon_marches_on
    }
  })
}

test "an order that's called off on its own beat isn't announced, and other units keep theirs" {
  with_server(() => {
    join_ann_and_max("dragon")
    _ = join("marshal", "zed", "brass")
    _ = send("zed", "halt 2 at B\n")
    _ = send("max", "halt 8 at E\nquit\n")
    halt = "halts for 2 beats at B, 25 paces from here"
    expect row_of("brass") == "zed {halt}" and row_of("dragon") == "- marches"

    wait_for_beat(1)
    expect receive("ann") == "* zed: unit 1 (brass) {halt}\n"
  })
}

test "a new marshal who gives an order on the same beat is named, and the order stands" {
  with_server(() => {
    order_the_dragon("halt 8 at E\n")
    _ = send("max", "quit\n")
    _ = join("marshal", "kim", "dragon")
    _ = send("kim", "halt 2 at E\n")

    wait_for_beat(2)
    expect receive("ann") == "* kim: unit 2 (dragon) halts for 2 beats at E, 36 paces from here\n"
    expect receive("kim") == ""
    wait_for_beat(10)
    expect row_of("dragon") == "kim halts for 2 beats at E, 27 paces from here"
  })
}

test "an abandoned halt is called off under a new marshal, who keeps her turn and is told" {
  commands =
    each([("meg", "turn inner\n"), ("ann", "stop\n")], [("ann", "stop\n"), ("meg", "turn inner\n")])
  with_server(() => {
    grant_and_wait_a_beat()
    _ = send("max", "quit\n")
    _ = join("marshal", "meg", "dragon")
    for (name, line) in commands { expect send(name, line).contains("ok, ") }
    expect row_of("dragon") == "meg marches, takes the inner street at the bakery"

    wait_for_beat(30)
    news = "* meg: unit 2 (dragon) marches on, and takes the inner street at the bakery\n"
    for name in ["ann", "meg"] { expect receive(name) == news }
  })
}

test "a new marshal who heard of a call-off doesn't hear of her own order on the next beat" {
  with_server(() => {
    hand_the_dragon_to_kim()
    _ = send("ann", "stop\n")
    wait_for_beat(30)
    for name in ["ann", "kim"] { expect receive(name) == dragon_marches_on }

    expect send("kim", "halt 2 at E\n").starts_with("ok")
    wait_for_beat(31)
    expect receive("ann") == "* kim: unit 2 (dragon) halts for 2 beats at E, 7 paces from here\n"
    expect receive("kim") == ""
  })
}

test "a call-off under one marshal doesn't tell a newcomer with her name of their own order" {
  with_server(() => {
    hand_the_dragon_to_kim()
    _ = send("ann", "stop\n")
    _ = send("kim", "quit\n")
    halt = "unit 8 (whale) halts for 1 beat\n"
    expect send("newcomer", "marshal kim whale\nhalt 1\n").ends_with("ok, {halt}")

    wait_for_beat(30)
    expect receive("ann") == "{dragon_marches_on}* kim: {halt}"
    expect receive("newcomer") == dragon_marches_on
  })
}

test "a call-off names the last marshal to leave the unit, though she gave no order" {
  with_server(() => {
    hand_the_dragon_to_kim()
    _ = send("kim", "quit\n")
    wait_for_beat(30)
    _ = send("ann", "stop\n")
    wait_for_beat(31)
    expect receive("ann") == "* kim has left: unit 2 (dragon) marches on\n"
  })
}
