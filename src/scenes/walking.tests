// Crossing the street, following a route and waiting at a curb.
import tasks
import server/scenarios { wait }
import ../wording
import ./client { beat, join, receive, send, wait_for_beat, with_server }
import ./openings { join_ann_and_max, step_out_in_front_of_the_fiddles }

with scenarios

// Ann has a cake, and max has heard that she waits. It ends on beat 18.
fn wait_at_f(unit: Str) {
  join_ann_and_max(unit)
  _ = send("ann", "follow\n")
  wait_for_beat(14)
  _ = send("ann", "cross F\n")
  wait_for_beat(18)
  expect receive("ann") == "* beat 17: you wait at F, where your gap is due in 4 beats\n"
  expect receive("max") == "* beat 17: ann waits at F with a cake, for a gap of 5 beats\n"
}

fn news_apart_from_the_show(name: Str) -> List<Text> {
  receive(name).lines().filter(line => not line.contains("the show is")).map(line => "{line}")
}

test "a resident walks to a crossing, waits for a gap and crosses" {
  with_server(() => {
    expect join("resident", "ann").starts_with("ok")
    expect send("ann", "look\n").contains("@square")
    expect send("ann", "walk school\n") == "no, that isn't on your block: see `route`\n"
    expect send("ann", "halt 1\n") == "no, only a marshal gives orders\n"
    expect send("ann", "cross b\n") == "ok, you set out for B\n"
    wait(beat * 11)
    expect receive("ann").lines() == [
      "* beat 8: you wait at B, where your gap is due in 1 beat",
      "* beat 9: you step out at B",
      "* beat 11: you are across B",
    ]

    expect send("ann", "walk school\nstop\n") == "ok, you set out for the school\nok, you stop\n"
    wait(beat * 10)
    expect receive("ann") == ""
  })
}

test "whatever is sent at the same time, the gap isn't closed on someone in the street" {
  with_server(() => {
    step_out_in_front_of_the_fiddles()
    commands = [("ann", "stop\n"), ("max", "go\n"), ("bob", "resident bob\nquit\n")]
    replies = simulate(only: [], () => tasks.map(commands, ((name, text)) => send(name, text)))
    expect replies[1] == "no, that would close the gap on ann at B\n"

    wait(beat * 2)
    expect receive("ann").lines() == [
      "* beat 10: you are across B",
      "* beat 10: the show is broken by a hole in front of unit 9 (fiddles)",
    ]
    expect send("max", "go\n").ends_with("ok, unit 9 (fiddles) marches on\n")
    expect send("max", "cross a\n") == "no, only a resident runs errands\n"
  })
}

test "`cross` is refused for the crossing that she's on, and takes her back once she's across" {
  with_server(() => {
    wait_at_f("dragon")
    refusal = "no, you are already crossing F\n"
    wait_for_beat(21)
    expect send("ann", "cross F\n") == "* beat 21: you step out at F\n{refusal}"
    wait_for_beat(25)
    expect send("ann", "cross F\n") == refusal

    wait_for_beat(27)
    expect send("ann", "cross F\n") == "* beat 26: you are across F\nok, you set out for F\n"
    wait_for_beat(33)
    expect receive("ann") == "* beat 28: you step out at F\n* beat 33: you are across F\n"
  })
}

test "a resident who follows the suggested route does each thing on the beat that it gave" {
  with_server(() => {
    expect send("ann", "route park\n") == wording.welcome + wording.join_first
    _ = join("resident", "ann")
    wait(beat * 2)
    suggestion = send("ann", "route school\n").lines()
    expect suggestion == [
      "  cross A: be at the curb on beat 6, and step out on beat 7",
      "  walk school: arrive on beat 12",
      "ok, you can be at the school in 10 beats: `follow` takes you",
    ]

    expect send("ann", "follow school\n").lines()[..2] == suggestion[..2]
    wait(beat * 10)
    expect receive("ann").lines() == [
      "* beat 7: you step out at A",
      "* beat 9: you are across A",
      "* beat 12: you are at the school",
    ]
  })
}

// C is 3 steps from the bakery, a cake takes 5 beats to cross, and the school is 13 steps further.
test "a route is timed for the load that the resident has" {
  with_server(() => {
    _ = join("resident", "ann")
    _ = send("ann", "follow\n")
    wait(beat * 14)
    _ = receive("ann")
    expect send("ann", "follow school\n").lines() == [
      "  cross C: be at the curb on beat 17, and step out on beat 18",
      "  walk school: arrive on beat 36",
      "ok, you set out, to be at the school in 22 beats",
    ]

    wait(beat * 22)
    expect receive("ann").lines() == [
      "* beat 18: you step out at C",
      "* beat 23: you are across C",
      "* beat 36: you are at the school",
    ]
  })
}

test "a resident fetches a cake, and a marshal who hears of their wait opens a gap" {
  with_server(() => {
    expect join("resident", "ann").contains("bring a cake from the bakery to the library")
    _ = join("marshal", "max", "brass")
    _ = send("ann", "follow\n")
    wait(beat * 24)
    expect receive("ann")
      .contains("beat 14: you are at the bakery: now bring the cake to the library")

    _ = send("ann", "cross e\n")
    wait(beat * 4)
    expect receive("ann") == "* beat 28: you wait at E, where your gap is due in 56 beats\n"
    expect receive("max") == "* beat 28: ann waits at E with a cake, for a gap of 5 beats\n"

    _ = send("max", "halt 3 at e\n")
    wait(beat * 6)
    expect receive("ann").ends_with("* beat 29: you step out at E\n* beat 34: you are across E\n")
    expect send("ann", "errand\n") == "ok, bring the cake to the library\n"

    _ = send("ann", "follow\n")
    wait(beat * 30)
    expect receive("ann")
      .contains("the cake is at the library, for 20 points! Next, bring a grandp")
    expect receive("max").ends_with("ann has brought a cake to the library\n")
    expect send("max", "scores\n").lines() == [
      "  player           role      errands     show    total",
      "  ann              resident       20       20       40",
      "  max              marshal        10       20       30",
      "ok, beat 64: the show is unbroken for 64 beats",
    ]
  })
}

test "a resident at the curb hears that an order has delayed her gap, and marshals don't" {
  with_server(() => {
    wait_at_f("fiddles")
    _ = send("max", "halt 8\n")
    wait_for_beat(28)
    expect news_apart_from_the_show("ann") == [
      "* max: unit 9 (fiddles) halts for 8 beats",
      "* beat 19: you wait at F, where your gap is due in 9 beats",
      "* beat 28: you step out at F",
    ]
    expect news_apart_from_the_show("max").is_empty()
  })
}

test "a resident at the curb hears that an order has brought her gap forward" {
  with_server(() => {
    wait_at_f("fiddles")
    _ = send("max", "halt 8\n")
    wait_for_beat(20)
    _ = send("max", "go\n")
    wait_for_beat(22)
    expect news_apart_from_the_show("ann") == [
      "* max: unit 9 (fiddles) halts for 8 beats",
      "* beat 19: you wait at F, where your gap is due in 9 beats",
      "* max: unit 9 (fiddles) marches on",
      "* beat 21: you wait at F, where your gap is due in 1 beat",
      "* beat 22: you step out at F",
    ]
  })
}

test "a resident at the curb hears no more of her wait if an order leaves her gap alone" {
  with_server(() => {
    wait_at_f("dragon")
    _ = send("max", "halt 3\n")
    wait_for_beat(21)
    expect news_apart_from_the_show("ann")
      == ["* max: unit 2 (dragon) halts for 3 beats", "* beat 21: you step out at F"]
  })
}
