// The beginnings of games that scenes in several files share.
import server/scenarios { wait }
import ./client { beat, join, receive, send, wait_for_beat }

pub fn join_ann_and_max(unit: Str) {
  expect join("resident", "ann").starts_with("ok")
  expect join("marshal", "max", unit).starts_with("ok")
}

pub fn step_out_in_front_of_the_fiddles() {
  _ = join("resident", "ann")
  _ = join("marshal", "max", "fiddles")
  _ = send("max", "halt 8 at b\n")
  _ = send("ann", "cross b\n")
  wait(beat * 8)
  expect receive("ann").lines() == [
    "* max: unit 9 (fiddles) halts for 8 beats at B, 5 paces from here",
    "* beat 8: you step out at B",
  ]
}

const marshals: List<(Text, Text)> = [("max", "dragon"), ("zed", "brass"), ("kim", "fiddles")]

// Ann sets out on beat 0, and so stands at the bakery from beat 14, with a cake for the library.
pub fn send_ann_for_a_cake() {
  expect join("resident", "ann").starts_with("ok")
  for (name, unit) in marshals { expect join("marshal", name, unit).starts_with("ok") }
  _ = send("ann", "follow\n")
}

// Ann asks on the beat that has just fallen.
pub fn ask_for_a_gap() {
  expect send("ann", "ask\n").ends_with("ok, you ask the marshals for a gap\n")
  for (name, _) in marshals {
    expect receive(name) == "* ann asks for a gap, with a cake for the library\n"
  }
}

pub fn ask_on_beat_28() {
  send_ann_for_a_cake()
  wait_for_beat(28)
  ask_for_a_gap()
}

pub const dragons_halt = "unit 2 (dragon) halts for 2 beats at E, 9 paces from here"

pub fn grant_on_beat_28() {
  ask_on_beat_28()
  expect send("max", "grant ann\n")
    == "ok, {dragons_halt}, and ann is promised the library by beat 61\n"
  expect receive("ann").lines() == [
    "  cross E: be at the curb on beat 31, and step out on beat 35",
    "  cross K: be at the curb on beat 49, and step out on beat 50",
    "  walk library: arrive on beat 61",
    "* max promises you the library by beat 61",
  ]
}

// As `grant_on_beat_28`, and everyone has since heard of the halt.
pub fn grant_and_wait_a_beat() {
  grant_on_beat_28()
  wait_for_beat(29)
  for name in ["ann", "zed", "kim"] { expect receive(name) == "* max: {dragons_halt}\n" }
}

// Ann and bob both stand at the bakery with a cake. It ends on beat 28.
pub fn grant_ann_with_bob_beside_her() {
  for name in ["ann", "bob"] { _ = send(name, "resident {name}\nfollow\n") }
  _ = join("marshal", "max", "dragon")
  wait_for_beat(28)
  _ = send("ann", "ask\n")
  expect send("max", "grant ann\n").contains("ok, {dragons_halt}")
}

pub const dragon_marches_on = "* max has left: unit 2 (dragon) marches on\n"
