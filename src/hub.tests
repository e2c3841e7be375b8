import ./parade { HaltBeats }
import ./town { Crossing, Load, Way }

test "a player who doesn't read is told once that they missed news, and stays in the game" {
  var state = State { game: Game(1) }, tx = Tx.for_test()
  _ = state.join("max", :marshal(none))
  _ = state.join("slow", :marshal(none))
  for beat in 0..1000 {
    _ = state.act(edit tx, "max", :turn(Way.all[beat % 2]))
    state.tick(edit tx)
  }

  news = state.take_news("slow")
  expect (31 << 10) < news.size <= (32 << 10) + wording.missed_news.size
  expect news.ends_with(wording.missed_news) and news.count(wording.missed_news) == 1

  _ = state.act(edit tx, "max", :turn(:outer))
  state.tick(edit tx)
  expect state.take_news("slow") == "* max: unit 0 (mayor) takes the outer street at the bakery\n"
}

test "every marshal hears who waits with a load, and no other resident does" {
  var state = State { game: Game(1) }, tx = Tx.for_test()
  for name in ["max", "meg"] { _ = state.join(name, :marshal(none)) }
  for name in ["ann", "bob"] { _ = state.join(name, :resident) }
  _ = state.act(edit tx, "ann", :follow(none))
  for _ in 0..24 { state.tick(edit tx) }
  _ = state.act(edit tx, "ann", :set_out(:cross(:e)))
  for _ in 0..10 { state.tick(edit tx) }

  news = "* beat 28: ann waits at E with a cake, for a gap of 5 beats\n"
  expect state.take_news("max") == news
  expect state.take_news("meg") == news
  expect state.take_news("bob") == ""
}

test "a slow reader who missed the new time of her gap gets it when she has caught up" {
  var state = State { game: Game(1) }, tx = Tx.for_test()
  _ = state.join("ann", :resident)
  _ = state.join("max", :marshal(:fiddles))
  _ = state.act(edit tx, "ann", :follow(none))
  for _ in 0..14 { state.tick(edit tx) }
  _ = state.act(edit tx, "ann", :set_out(:cross(:f)))
  for _ in 0..4 { state.tick(edit tx) }

  state.tell(edit tx, "ann", "x".repeat(max_outbox_size))
  _ = state.act(edit tx, "max", :halt(8, none))
  state.tick(edit tx)
  expect state.take_news("ann").ends_with("due in 4 beats\n{wording.missed_news}")

  state.tick(edit tx)
  expect state.take_news("ann") == "* beat 20: you wait at F, where your gap is due in 8 beats\n"
}

test "a newcomer hears of the orders of a marshal who had their name" {
  var state = State { game: Game(1) }, tx = Tx.for_test()
  _ = state.join("max", :marshal(:dragon))
  _ = state.act(edit tx, "max", :halt(3, none))
  state.tick(edit tx)
  _ = state.act(edit tx, "max", :go)
  state.leave("max")
  _ = state.join("max", :marshal(:brass))
  _ = state.act(edit tx, "max", :halt(1, none))
  state.tick(edit tx)
  expect state.take_news("max") == "* max: unit 2 (dragon) marches on\n"
}

test "a player who leaves takes up no room" {
  var state = State { game: Game(1) }, tx = Tx.for_test()
  _ = state.join("ann", :resident)
  _ = state.act(edit tx, "ann", :watch(true))
  _ = state.act(edit tx, "ann", :set_out(:cross(:b)))
  for _ in 0..8 { state.tick(edit tx) }
  expect state.waits_told.has("ann")
  state.leave("ann")
  expect not state.outboxes.has("ann") and state.watchers.is_empty() and state.waits_told.is_empty()
}

type Who = ann | max | zed
type Instruction = halt(HaltBeats, Crossing?) | go | turn(Way)

fn Instruction.action(self) -> Action {
  match self {
    :halt(beats, before) => :halt(beats, before)
    :go => :go
    :turn(way) => :turn(way)
  }
}

// With so few parts, a unit often changes hands within a beat.
const parts: List<Part> = [:marshal(:mayor), :marshal(:fiddles), :marshal(:whale), :resident]
type PartIndex = Int where 0 <= it < 4
type Step = order(Who, Instruction) | reconnect(Who, PartIndex) | end_beat

// An order that was accepted or called off, with the words that follow the unit's name.
data Accepted { act: Act, is_turn: Bool, plan: Text, source: Text, connection: Int }

// What a marshal's leaving calls off, when nobody needs it.
fn call_offs(game: Game, who: Who, connection: Int) -> List<Accepted> {
  unit = game.parade().unit(game.act_of(who.name) catch _ { return [] })
  halt = Accepted {
    act: unit.act,
    is_turn: false,
    plan: "marches on",
    source: "{who.name} has left",
    connection,
  }

  var orders = List<Accepted>()
  if unit.halt is not none { orders.push(halt) }
  if unit.turn is not none {
    plan = "follows the unit ahead at the {unit.next_fork().name}"
    orders.push(Accepted { ..halt, is_turn: true, plan })
  }

  orders
}

// The ticket's rule: what a connection should hear of the orders that were accepted on one beat.
fn lines_due(accepted: [Accepted], before: Game, after: Game, connection: Int) -> Text {
  var lines = ""
  for act in Act.all {
    (was, now) = (before.parade().unit(act), after.parade().unit(act))
    orders = accepted.filter(order => order.act == act)
    var plans = List<Text>()
    for (is_turn, differs) in [(false, was.halt != now.halt), (true, was.turn != now.turn)] {
      if differs {
        plans.push(orders.filter(order => order.is_turn == is_turn).reversed()[0].plan)
      }
    }

    if plans.is_empty() { continue }
    last = orders[orders.size - 1]
    if last.connection != connection {
      lines.add("* {last.source}: unit {Int(act)} ({act.name}) {plans.join(", and ")}\n")
    }
  }

  lines
}

test "whatever is ordered, each unit's changes are told once, ahead of the next beat's news" (
  steps: List<Step>,
) {
  var state = State { game: Game(1) }, tx = Tx.for_test()
  for who in Who.all {
    _ = state.join(who.name, parts[Int(who)])
    _ = state.act(edit tx, who.name, :watch(true))
  }

  var connections = [0, 1, 2], accepted = List<Accepted>(), before = state.game
  for index, step in steps + [Step.end_beat] {
    match step {
      :order(who, instruction) => {
        reply = state.act(edit tx, who.name, instruction.action()) catch _ { continue }
        accepted.push(Accepted {
          act: state.game.act_of(who.name),
          is_turn: instruction is :turn(_),
          plan: reply.split_text(") ").list()[1].trim_end(),
          source: who.name,
          connection: connections[Int(who)],
        })
      }
      :reconnect(who, part) => {
        accepted.append(call_offs(state.game, who, connections[Int(who)]))
        state.leave(who.name)
        _ = state.join(who.name, parts[part]) catch _ { state.join(who.name, :resident) }
        connections[Int(who)] = Who.all.size + index
      }
      :end_beat => {
        due = connections.map(connection => lines_due(accepted, before, state.game, connection))
        state.tick(edit tx)
        for who in Who.all {
          news = state.take_news(who.name)
          expect news.starts_with(due[Int(who)])
          expect news.count(": unit ") == due[Int(who)].count("\n")
        }

        accepted.clear()
        before = state.game
      }
    }

    expect Who.all.all(who => not state.has_news(who.name))
  }
}

// Each unit has a marshal and each load has a resident, who is named after it.
fn with_every_unit_and_load(edit tx: Tx) -> State {
  var state = State { game: Game(1) }
  for act in Act.all { _ = state.join(act.name, :marshal(act)) }
  for load in Load.all {
    _ = state.join(load.name, :resident)
    while state.game.walker_of(load.name).load != load {
      _ = state.act(edit tx, load.name, :follow(none))
      while not state.game.walker_of(load.name).legs.is_empty() { state.tick(edit tx) }
    }
  }

  for name in state.game.players.keys() { _ = state.take_news(name) }
  state
}

// Sends a resident to the first crossing on their block, counting from this one.
fn State.send_across(edit self, edit tx: Tx, name: Str, first: Crossing) {
  for offset in 0..Crossing.all.size {
    crossing = Crossing.all[(Int(first) + offset) % Crossing.all.size]
    _ = @act(edit tx, name, :set_out(:cross(crossing))) catch _ { continue }
    return
  }
}

// Plays on with no new orders, to see where and in how many beats the resident steps out.
fn play_until_step_out(game: Game, name: Str) -> (Crossing, Int) {
  var future = copy game.neighborhood, beats = 1
  loop {
    if future.tick().get(name) is some(:stepped_out(crossing)) { return (crossing, beats) }
    beats += 1
    expect beats < 5 * town.lap
  }
}

// `told` has the beat that each resident who waits was last given.
fn State.tick_and_check_waits(edit self, edit tx: Tx, edit told: Map<Load, Int>) {
  told.retain((load, _) => @game.walker_of(load.name).is_waiting)
  @tick(edit tx)

  var new_waits_with_loads = 0
  for load in Load.all {
    news = @take_news(load.name)
    if not @game.walker_of(load.name).is_waiting {
      expect not news.contains("you wait")
      continue
    }

    (crossing, wait) = play_until_step_out(@game, load.name)
    line = "* beat {@game.beat}: you wait at {crossing.letter()}, "
      + "where your gap is due in {wait.with_noun("beat")}\n"
    times = if told.get(load) == @game.beat + wait { 0 } else { 1 }
    expect news.count(line) == times and news.count("you wait") == times

    if not told.has(load) and load != :nothing { new_waits_with_loads += 1 }
    told[load] = @game.beat + wait
  }

  for act in Act.all {
    expect @take_news(act.name).count("waits at") == new_waits_with_loads
  }
}

type Beats = Int where 0 <= it <= 6
type Plans = keep | cross(Load, Crossing) | stop(Load)
type Rounds = List<(Act, Instruction, Plans, Beats)> where it.size <= 24

fn check_waits(first: Crossing, rounds: Rounds) {
  var tx = Tx.for_test(), told = Map<Load, Int>()
  var state = with_every_unit_and_load(edit tx)
  for load in Load.all { state.send_across(edit tx, load.name, first) }
  for _ in 0..8 { state.tick_and_check_waits(edit tx, edit told) }

  for (act, instruction, plans, beats) in rounds {
    _ = state.act(edit tx, act.name, instruction.action()) catch _ { "" }
    for load in Load.all {
      if state.game.walker_of(load.name).legs.is_empty() {
        state.send_across(edit tx, load.name, first)
      }
    }

    match plans {
      :keep => {}
      :cross(load, crossing) => state.send_across(edit tx, load.name, crossing)
      :stop(load) => _ = state.act(edit tx, load.name, :stop)
    }

    for _ in 0..beats { state.tick_and_check_waits(edit tx, edit told) }
  }
}

test "whatever is ordered, whoever waits has last been told the true time, and not twice" (
  first: Crossing,
  rounds: Rounds,
) {
  check_waits(first, rounds)
}

test "someone who waits is told when a turn moves their gap" {
  check_waits(:e, [(:fiddles, :turn(:outer), :keep, 1)])
}
