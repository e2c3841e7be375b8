// A marshal's orders, and how they're answered and announced.
import tasks
import server/scenarios { wait }
import ./client { beat, join, receive, row_of, send, wait_for_beat, with_server }
import ./openings { join_ann_and_max }

with scenarios

test "a marshal's orders are carried out, and the other players hear of them" {
  with_server(() => {
    expect join("marshal", "max", "fiddles").starts_with("ok, you lead unit 9 (fiddles)")
    expect join("marshal", "meg").starts_with("ok, you lead unit 0 (mayor)")

    halt = "unit 9 (fiddles) halts for 2 beats at B, 5 paces from here\n"
    turn = "unit 9 (fiddles) takes the outer street at the bakery\n"
    expect send("max", "halt 2 at b\nturn outer\n") == "ok, {halt}ok, {turn}"
    wait_for_beat(1)
    expect receive("meg") == "* max: {halt.trim_end()}, and takes the outer street at the bakery\n"

    wait_for_beat(6)
    expect send("meg", "look\n").contains("99999!|")
    expect send("meg", "units\n").contains("max              halts for 1 beat, takes the outer")
    expect send("max", "halt 1\n") == "no, your unit is already halted\n"
    expect send("max", "go\n") == "ok, unit 9 (fiddles) marches on\n"
    expect send("max", "halt 1\n") == "no, your unit has to march 10 more paces first\n"
  })
}

test "the predicted gaps change with a marshal's order" {
  with_server(() => {
    _ = join("marshal", "max", "fiddles")
    before = send("max", "gaps\n").lines()
    expect before[0] == "  with  nothing (2)   cake (5)      grandparent (8)"
    expect before[2] == "  B     in 3          in 9          in 9"
    expect before[3] == "  C     now           now           now"
    expect send("max", "halt 2 at b\ngaps\n").contains("  B     in 3          in 3          in 9\n")
  })
}

test "an order that's repeated is answered each time, and announced once, when the beat ends" {
  with_server(() => {
    join_ann_and_max("dragon")
    turn = "unit 2 (dragon) takes the inner street at the library\n"
    expect send("max", "turn inner\n".repeat(20)) == "ok, {turn}".repeat(20)
    expect receive("ann") == ""

    wait_for_beat(1)
    expect receive("ann") == "* max: {turn}"
    expect send("max", "turn inner\n") == "ok, {turn}"
    wait_for_beat(3)
    expect receive("ann") == ""
  })
}

test "orders that change nothing in the end aren't announced" {
  with_server(() => {
    join_ann_and_max("dragon")
    expect send("max", "halt 3\ngo\nhalt 2 at B\ngo\n").lines() == [
      "ok, unit 2 (dragon) halts for 3 beats",
      "ok, unit 2 (dragon) marches on",
      "ok, unit 2 (dragon) halts for 2 beats at B, 32 paces from here",
      "ok, unit 2 (dragon) marches on",
    ]

    wait_for_beat(2)
    expect receive("ann") == ""
  })
}

test "each unit's orders make one line, in marching order" {
  with_server(() => {
    join_ann_and_max("dragon")
    _ = send("max", "turn inner\nhalt 2 at B\nhalt 3 at B\n")
    _ = join("marshal", "zed", "brass")
    _ = send("zed", "halt 1\n")

    wait_for_beat(1)
    dragon = "* max: unit 2 (dragon) halts for 3 beats at B, 32 paces from here, and takes the "
      + "inner street at the library\n"
    expect receive("ann") == "* zed: unit 1 (brass) halts for 1 beat\n{dragon}"
    expect receive("zed") == dragon
  })
}

test "marshals who all repeat an order while a beat falls are each announced once" {
  with_server(() => {
    units = ["mayor", "brass", "dragon"]
    _ = join("resident", "ann")
    for unit in units { _ = join("marshal", unit, unit) }

    wait(beat - 2s)
    simulate(only: [], () => {
      _ = tasks.map(units, unit => {
        for _ in 0..20 { expect send(unit, "turn inner\n").contains("ok, unit") }
      })
    })

    expect send("visitor", "units\n").contains("ok, beat 1:")
    wait_for_beat(2)
    expect receive("ann").lines() == [
      "* mayor: unit 0 (mayor) takes the inner street at the bakery",
      "* brass: unit 1 (brass) takes the inner street at the bakery",
      "* dragon: unit 2 (dragon) takes the inner street at the library",
    ]
  })
}

test "a halt on a fork's other street is said to be level with its crossing" {
  with_server(() => {
    _ = join("resident", "ann")
    _ = join("marshal", "kim", "fiddles")
    wait_for_beat(17)
    halt = "halts for 8 beats level with D on the inner street, 1 pace from here"
    expect send("kim", "halt 8 at D\n") == "ok, unit 9 (fiddles) {halt}\n"
    expect row_of("fiddles") == "kim {halt}"
    wait_for_beat(18)
    expect receive("ann") == "* kim: unit 9 (fiddles) {halt}\n"
  })
}

test "a turn ahead changes the words for a halt, and that isn't announced" {
  turns_on = each(0, 1)
  with_server(() => {
    join_ann_and_max("dragon")
    _ = join("marshal", "zed", "drums")
    expect send("zed", "halt 2 at K\n")
      == "ok, unit 3 (drums) halts for 2 beats level with K on the outer street, 13 paces from here\n"

    if turns_on > 0 { wait_for_beat(turns_on) }
    _ = send("max", "turn inner\n")
    expect row_of("drums") == "zed halts for 2 beats at K, {13 - turns_on} paces from here"

    wait_for_beat(3)
    spot = if turns_on == 0 { "at K" } else { "level with K on the outer street" }
    expect receive("ann").lines().filter(line => line.contains("(drums)"))
      == ["* zed: unit 3 (drums) halts for 2 beats {spot}, 13 paces from here"]
  })
}
