import ./parade { HaltBeats }
import ./town { Crossing, Way }

test "a player who doesn't read is told once that they missed news, and stays in the game" {
  var state = State { game: Game(1) }, tx = Tx.for_test()
  _ = state.join("max", :marshal(none))
  _ = state.join("slow", :marshal(none))
  for beat in 0..1000 {
    _ = state.act("max", :turn(Way.all[beat % 2]))
    state.tick(edit tx)
  }

  news = state.take_news("slow")
  expect (31 << 10) < news.size <= (32 << 10) + wording.missed_news.size
  expect news.ends_with(wording.missed_news) and news.count(wording.missed_news) == 1

  _ = state.act("max", :turn(:outer))
  state.tick(edit tx)
  expect state.take_news("slow") == "* max: unit 0 (mayor) takes the outer street at the bakery\n"
}

test "every marshal hears who waits with a load, and no other resident does" {
  var state = State { game: Game(1) }, tx = Tx.for_test()
  for name in ["max", "meg"] { _ = state.join(name, :marshal(none)) }
  for name in ["ann", "bob"] { _ = state.join(name, :resident) }
  _ = state.act("ann", :follow(none))
  for _ in 0..24 { state.tick(edit tx) }
  _ = state.act("ann", :set_out(:cross(:e)))
  for _ in 0..10 { state.tick(edit tx) }

  news = "* beat 28: ann waits at E with a cake, for a gap of 5 beats\n"
  expect state.take_news("max") == news
  expect state.take_news("meg") == news
  expect state.take_news("bob") == ""
}

test "a newcomer hears of the orders of a marshal who had their name" {
  var state = State { game: Game(1) }, tx = Tx.for_test()
  _ = state.join("max", :marshal(:dragon))
  _ = state.act("max", :halt(3, none))
  state.leave("max")
  _ = state.join("max", :marshal(:brass))
  _ = state.act("max", :halt(1, none))
  state.tick(edit tx)
  expect state.take_news("max") == "* max: unit 2 (dragon) halts for 3 beats\n"
}

test "a player who leaves takes up no room" {
  var state = State { game: Game(1) }, tx = Tx.for_test()
  _ = state.join("ann", :resident)
  _ = state.act("ann", :watch(true))
  state.tick(edit tx)
  state.leave("ann")
  expect not state.outboxes.has("ann") and state.watchers.is_empty()
}

type Who = ann | max | zed
type Instruction = halt(HaltBeats, Crossing?) | go | turn(Way)

fn Instruction.action(self) -> Action {
  match self {
    :halt(beats, before) => :halt(beats, before)
    :go => :go
    :turn(way) => :turn(way)
  }
}

// With so few parts, a unit often changes hands within a beat.
const parts: List<Part> = [:marshal(:mayor), :marshal(:fiddles), :marshal(:whale), :resident]
type PartIndex = Int where 0 <= it < 4
type Step = order(Who, Instruction) | reconnect(Who, PartIndex) | end_beat

// An order that was accepted, with the words of its reply that follow the unit's name.
data Accepted { act: Act, is_turn: Bool, plan: Text, marshal: Who, connection: Int }

// The ticket's rule: what a connection should hear of the orders that were accepted on one beat.
fn lines_due(accepted: [Accepted], before: Game, after: Game, connection: Int) -> Text {
  var lines = ""
  for act in Act.all {
    (was, now) = (before.parade().unit(act), after.parade().unit(act))
    orders = accepted.filter(order => order.act == act)
    var plans = List<Text>()
    for (is_turn, differs) in [(false, was.halt != now.halt), (true, was.turn != now.turn)] {
      if differs {
        plans.push(orders.filter(order => order.is_turn == is_turn).reversed()[0].plan)
      }
    }

    if plans.is_empty() { continue }
    last = orders[orders.size - 1]
    if last.connection != connection {
      lines.add("* {last.marshal.name}: unit {Int(act)} ({act.name}) {plans.join(", and ")}\n")
    }
  }

  lines
}

test "whatever is ordered, each unit's changes are told once, ahead of the next beat's news" (
  steps: List<Step>,
) {
  var state = State { game: Game(1) }, tx = Tx.for_test()
  for who in Who.all {
    _ = state.join(who.name, parts[Int(who)])
    _ = state.act(who.name, :watch(true))
  }

  var connections = [0, 1, 2], accepted = List<Accepted>(), before = state.game
  for index, step in steps + [Step.end_beat] {
    match step {
      :order(who, instruction) => {
        reply = state.act(who.name, instruction.action()) catch _ { continue }
        accepted.push(Accepted {
          act: state.game.act_of(who.name),
          is_turn: instruction is :turn(_),
          plan: reply.split_text(") ").list()[1].trim_end(),
          marshal: who,
          connection: connections[Int(who)],
        })
      }
      :reconnect(who, part) => {
        state.leave(who.name)
        _ = state.join(who.name, parts[part]) catch _ { state.join(who.name, :resident) }
        connections[Int(who)] = Who.all.size + index
      }
      :end_beat => {
        due = connections.map(connection => lines_due(accepted, before, state.game, connection))
        state.tick(edit tx)
        for who in Who.all {
          news = state.take_news(who.name)
          expect news.starts_with(due[Int(who)])
          expect news.count(": unit ") == due[Int(who)].count("\n")
        }

        accepted.clear()
        before = state.game
      }
    }

    expect Who.all.all(who => not state.has_news(who.name))
  }
}
