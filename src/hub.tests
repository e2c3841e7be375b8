import ./drawn { Instruction, first_to_help }
import ./neighborhood { Neighborhood }
import ./parade { Parade }
import ./town { Crossing, Load, Place, Way }

test "a player who doesn't read is told once that they missed news, and stays in the game" {
  var state = State { game: Game(1) }, tx = Tx.for_test()
  _ = state.join("max", :marshal(none))
  _ = state.join("slow", :marshal(none))
  for beat in 0..1000 {
    _ = state.act(edit tx, "max", :turn(Way.all[beat % 2]))
    state.tick(edit tx)
  }

  news = state.take_news("slow")
  expect (31 << 10) < news.size <= (32 << 10) + wording.missed_news.size
  expect news.ends_with(wording.missed_news) and news.count(wording.missed_news) == 1

  _ = state.act(edit tx, "max", :turn(:outer))
  state.tick(edit tx)
  expect state.take_news("slow") == "* max: unit 0 (mayor) takes the outer street at the bakery\n"
}

test "every marshal hears who waits with a load, and no other resident does" {
  var state = State { game: Game(1) }, tx = Tx.for_test()
  for name in ["max", "meg"] { _ = state.join(name, :marshal(none)) }
  for name in ["ann", "bob"] { _ = state.join(name, :resident) }
  _ = state.act(edit tx, "ann", :follow(none))
  for _ in 0..24 { state.tick(edit tx) }
  _ = state.act(edit tx, "ann", :set_out(:cross(:e)))
  for _ in 0..10 { state.tick(edit tx) }

  news = "* beat 28: ann waits at E with a cake, for a gap of 5 beats\n"
  expect state.take_news("max") == news
  expect state.take_news("meg") == news
  expect state.take_news("bob") == ""
}

test "a slow reader who missed the new time of her gap gets it when she has caught up" {
  var state = State { game: Game(1) }, tx = Tx.for_test()
  _ = state.join("ann", :resident)
  _ = state.join("max", :marshal(:fiddles))
  _ = state.act(edit tx, "ann", :follow(none))
  for _ in 0..14 { state.tick(edit tx) }
  _ = state.act(edit tx, "ann", :set_out(:cross(:f)))
  for _ in 0..4 { state.tick(edit tx) }

  state.tell(edit tx, "ann", "x".repeat(max_outbox_size))
  _ = state.act(edit tx, "max", :halt(8, none))
  state.tick(edit tx)
  expect state.take_news("ann").ends_with("due in 4 beats\n{wording.missed_news}")

  state.tick(edit tx)
  expect state.take_news("ann") == "* beat 20: you wait at F, where your gap is due in 8 beats\n"
}

test "a newcomer hears of the orders of a marshal who had their name" {
  var state = State { game: Game(1) }, tx = Tx.for_test()
  _ = state.join("max", :marshal(:dragon))
  _ = state.act(edit tx, "max", :halt(3, none))
  state.tick(edit tx)
  _ = state.act(edit tx, "max", :go)
  state.leave("max")
  _ = state.join("max", :marshal(:brass))
  _ = state.act(edit tx, "max", :halt(1, none))
  state.tick(edit tx)
  expect state.take_news("max") == "* max: unit 2 (dragon) marches on\n"
}

test "a player who leaves takes up no room" {
  var state = State { game: Game(1) }, tx = Tx.for_test()
  _ = state.join("ann", :resident)
  _ = state.act(edit tx, "ann", :watch(true))
  _ = state.act(edit tx, "ann", :set_out(:cross(:b)))
  for _ in 0..8 { state.tick(edit tx) }
  expect state.waits_told.has("ann")
  state.leave("ann")
  expect not state.outboxes.has("ann") and state.watchers.is_empty() and state.waits_told.is_empty()
}

type Who = ann | max | zed

// With so few parts, a unit often changes hands within a beat.
const parts: List<Part> = [:marshal(:mayor), :marshal(:fiddles), :marshal(:whale), :resident]
type PartIndex = Int where 0 <= it < 4
type Step = order(Who, Instruction) | reconnect(Who, PartIndex) | end_beat

// An order that was accepted or called off, with the words that follow the unit's name.
data Accepted { act: Act, is_turn: Bool, plan: Text, source: Text, connection: Int }

// What a marshal's leaving calls off, when nobody needs it.
fn call_offs(game: Game, who: Who, connection: Int) -> List<Accepted> {
  unit = game.parade().unit(game.act_of(who.name) catch _ { return [] })
  halt = Accepted {
    act: unit.act,
    is_turn: false,
    plan: "marches on",
    source: "{who.name} has left",
    connection,
  }

  var orders = List<Accepted>()
  if unit.halt is not none { orders.push(halt) }
  if unit.turn is not none {
    plan = "follows the unit ahead at the {unit.next_fork().name}"
    orders.push(Accepted { ..halt, is_turn: true, plan })
  }

  orders
}

// The words that `units` has for the unit's halt.
fn listed_halt(game: Game, act: Act) -> Text {
  rows = wording.answer(game, none, :units)
  plans = rows.lines()[Int(act)].words().list()[3..].join(" ")
  plans.cut_text(", takes").0
}

// What a connection should hear of one beat's orders. There's a line for each unit whose plans then
// differ, in marching order, with the halt first. It names whoever gave the unit's last order, and
// is sent to every connection but theirs.
fn lines_due(accepted: [Accepted], before: Game, after: Game, connection: Int) -> Text {
  var lines = ""
  for act in Act.all {
    (was, now) = (before.parade().unit(act), after.parade().unit(act))
    orders = accepted.filter(order => order.act == act)
    var plans = List<Text>()
    for (is_turn, differs) in [(false, was.halt != now.halt), (true, was.turn != now.turn)] {
      if not differs { continue }
      index = accepted.find_last_where(order => order.act == act and order.is_turn == is_turn)
        else panic("only an order changes a plan")

      // A later turn may have moved a halt to the other street from the one in its reply.
      may_have_moved =
        not is_turn and now.halt is not none and accepted[index..].any(order => order.is_turn)
      plans.push(if may_have_moved { listed_halt(after, act) } else { accepted[index].plan })
    }

    if plans.is_empty() { continue }
    last = orders[orders.size - 1]
    if last.connection != connection {
      lines.add("* {last.source}: unit {Int(act)} ({act.name}) {plans.join(", and ")}\n")
    }
  }

  lines
}

test "whatever is ordered, each unit's changes are told once, ahead of the next beat's news" (
  steps: List<Step>,
) {
  var state = State { game: Game(1) }, tx = Tx.for_test()
  for who in Who.all {
    _ = state.join(who.name, parts[Int(who)])
    _ = state.act(edit tx, who.name, :watch(true))
  }

  var connections = [0, 1, 2], accepted = List<Accepted>(), before = state.game
  for index, step in steps + [Step.end_beat] {
    match step {
      :order(who, instruction) => {
        reply = state.act(edit tx, who.name, instruction.action()) catch _ { continue }
        accepted.push(Accepted {
          act: state.game.act_of(who.name),
          is_turn: instruction is :turn(_),
          plan: reply.split_text(") ").list()[1].trim_end(),
          source: who.name,
          connection: connections[Int(who)],
        })
      }
      :reconnect(who, part) => {
        accepted.append(call_offs(state.game, who, connections[Int(who)]))
        state.leave(who.name)
        _ = state.join(who.name, parts[part]) catch _ { state.join(who.name, :resident) }
        connections[Int(who)] = Who.all.size + index
      }
      :end_beat => {
        due = connections.map(connection => lines_due(accepted, before, state.game, connection))
        state.tick(edit tx)
        for who in Who.all {
          news = state.take_news(who.name)
          expect news.starts_with(due[Int(who)])
          expect news.count(": unit ") == due[Int(who)].count("\n")
        }

        accepted.clear()
        before = state.game
      }
    }

    expect Who.all.all(who => not state.has_news(who.name))
  }
}

// Each unit has a marshal and each load has a resident, who is named after it.
fn with_every_unit_and_load(edit tx: Tx) -> State {
  var state = State { game: Game(1) }
  for act in Act.all { _ = state.join(act.name, :marshal(act)) }
  for load in Load.all {
    _ = state.join(load.name, :resident)
    while state.game.walker_of(load.name).load != load {
      _ = state.act(edit tx, load.name, :follow(none))
      while not state.game.walker_of(load.name).legs.is_empty() { state.tick(edit tx) }
    }
  }

  for name in state.game.players.keys() { _ = state.take_news(name) }
  state
}

// Sends a resident to the first crossing on their block, counting from this one.
fn State.send_across(edit self, edit tx: Tx, name: Str, first: Crossing) {
  for offset in 0..Crossing.all.size {
    crossing = Crossing.all[(Int(first) + offset) % Crossing.all.size]
    _ = @act(edit tx, name, :set_out(:cross(crossing))) catch _ { continue }
    return
  }
}

// Plays on with no new orders, to see where and in how many beats the resident steps out.
fn play_until_step_out(game: Game, name: Str) -> (Crossing, Int) {
  var future = copy game.neighborhood, beats = 1
  loop {
    if future.tick().get(name) is some(:stepped_out(crossing)) { return (crossing, beats) }
    beats += 1
    expect beats < 5 * town.lap
  }
}

// `told` has the beat that each resident who waits was last given.
fn State.tick_and_check_waits(edit self, edit tx: Tx, edit told: Map<Load, Int>) {
  told.retain((load, _) => @game.walker_of(load.name).is_waiting)
  @tick(edit tx)

  var new_waits_with_loads = 0
  for load in Load.all {
    news = @take_news(load.name)
    if not @game.walker_of(load.name).is_waiting {
      expect not news.contains("you wait")
      continue
    }

    (crossing, wait) = play_until_step_out(@game, load.name)
    line = "* beat {@game.beat}: you wait at {crossing.letter()}, "
      + "where your gap is due in {wait.with_noun("beat")}\n"
    times = if told.get(load) == @game.beat + wait { 0 } else { 1 }
    expect news.count(line) == times and news.count("you wait") == times

    if not told.has(load) and load != :nothing { new_waits_with_loads += 1 }
    told[load] = @game.beat + wait
  }

  for act in Act.all {
    expect @take_news(act.name).count("waits at") == new_waits_with_loads
  }
}

type Beats = Int where 0 <= it <= 6
type Plans = keep | cross(Load, Crossing) | stop(Load)
type Rounds = List<(Act, Instruction, Plans, Beats)> where it.size <= 24

fn check_waits(first: Crossing, rounds: Rounds) {
  var tx = Tx.for_test(), told = Map<Load, Int>()
  var state = with_every_unit_and_load(edit tx)
  for load in Load.all { state.send_across(edit tx, load.name, first) }
  for _ in 0..8 { state.tick_and_check_waits(edit tx, edit told) }

  for (act, instruction, plans, beats) in rounds {
    _ = state.act(edit tx, act.name, instruction.action()) catch _ { "" }
    for load in Load.all {
      if state.game.walker_of(load.name).legs.is_empty() {
        state.send_across(edit tx, load.name, first)
      }
    }

    match plans {
      :keep => {}
      :cross(load, crossing) => state.send_across(edit tx, load.name, crossing)
      :stop(load) => _ = state.act(edit tx, load.name, :stop)
    }

    for _ in 0..beats { state.tick_and_check_waits(edit tx, edit told) }
  }
}

test "whatever is ordered, whoever waits has last been told the true time, and not twice" (
  first: Crossing,
  rounds: Rounds,
) {
  check_waits(first, rounds)
}

test "someone who waits is told when a turn moves their gap" {
  check_waits(:e, [(:fiddles, :turn(:outer), :keep, 1)])
}

type CallOffMove =
  | order(Act, Instruction)
  | grant(Load, first: Act)
  | replace_marshal(Act)
  | replace_those_with_orders
  | follow(Load)
  | stop(Load)

// The units whose halt or turn was given by a marshal who has left, each with the residents who
// have been set on a route since, and the units as the players last heard of them.
type CallOffs {
  state: State,
  abandoned_halts: Map<Act, Set<Load>> = Map(),
  abandoned_turns: Map<Act, Set<Load>> = Map(),
  heard: Parade,
}

// Checks that the parade is as expected, apart from abandoned orders that are now gone.
fn CallOffs.check_changes(self, expected: Parade) {
  for was in expected.units {
    now = @state.game.parade().unit(was.act)
    expect now.halt == was.halt or (now.halt is none and @abandoned_halts.has(was.act))
    expect now.turn == was.turn or (now.turn is none and @abandoned_turns.has(was.act))
    expect now.front == was.front and now.paces_owed == was.paces_owed
  }
}

// Plays on with no new orders, to see how long the resident's plans take.
fn beats_to_arrive(take future: Neighborhood, name: Str) -> Int {
  var beats = 0
  while not future.walkers[name].legs.is_empty() {
    _ = future.tick()
    beats += 1
  }

  beats
}

// Whether a marshal would be refused this call-off, or it would delay one of these residents.
fn is_needed(game: Game, act: Act, call_off: Order, followers: Set<Load>) -> Bool {
  var changed = copy game
  changed.give_order(act, call_off) catch _ { return true }
  followers.any(load => {
    beats_to_arrive(changed.neighborhood, load.name) > beats_to_arrive(game.neighborhood, load.name)
  })
}

fn CallOffs.check_is_needed(self, act: Act) {
  game = @state.game
  has_halt = @abandoned_halts.has(act) and game.parade().unit(act).halt is not none
  has_turn = @abandoned_turns.has(act) and game.parade().unit(act).turn is not none
  if has_halt { expect is_needed(game, act, :go, @abandoned_halts[act]) }
  if has_turn {
    expect is_needed(game, act, :call_off_turn, @abandoned_turns[act])
  }

  if has_halt and has_turn {
    expect is_needed(game, act, :call_off_both, @abandoned_halts[act].union(@abandoned_turns[act]))
  }
}

fn CallOffs.note_route(edit self, load: Load) {
  for _, edit followers in @abandoned_halts { followers.add(load) }
  for _, edit followers in @abandoned_turns { followers.add(load) }
}

fn CallOffs.check(self, expected: Parade) {
  @check_changes(expected)
  for act in Act.all { @check_is_needed(act) }
}

// The newcomer has the same name.
fn CallOffs.replace_marshal(edit self, act: Act) {
  before = @state.game.parade()
  @state.leave(act.name)
  if not @abandoned_halts.has(act) { @abandoned_halts[act] = Set() }
  if not @abandoned_turns.has(act) { @abandoned_turns[act] = Set() }
  @check_is_needed(act)
  expect Act.all.all(
    other => other == act or @state.game.parade().unit(other) == before.unit(other)
  )

  _ = @state.join(act.name, :marshal(act))
  _ = @state.call_off_after(:beat_ended)
  @check(before)
}

fn CallOffs.play(edit self, edit tx: Tx, move: CallOffMove) {
  before = @state.game
  match move {
    :order(act, instruction) => {
      reply = @state.act(edit tx, act.name, instruction.action()) catch _ { return }
      if instruction is :halt(_, _) { expect reply.contains(listed_halt(@state.game, act)) }
      if instruction is :turn(_) {
        @abandoned_turns.swap_remove(act)
      } else {
        @abandoned_halts.swap_remove(act)
      }

      @check(before.parade().with_order(act, instruction.order(before, act)))
    }
    :grant(load, first) => {
      _ = @state.act(edit tx, load.name, :ask) catch _ { "" }
      act = first_to_help(@state.game, load.name, first) else return
      var granted = copy @state.game
      _ = granted.grant(act.name, load.name)
      reply = @state.act(edit tx, act.name, :grant(load.name))
      expect reply.contains(listed_halt(@state.game, act))
      @abandoned_halts.swap_remove(act)
      @note_route(load)
      @check(granted.parade())
    }
    :replace_marshal(act) => @replace_marshal(act)
    :replace_those_with_orders => {
      for unit in before.parade().units {
        if unit.halt is not none or unit.turn is not none { @replace_marshal(unit.act) }
      }
    }
    :follow(load) | :stop(load) => {
      _ = @state.act(edit tx, load.name, if move is :stop(_) { :stop } else { :follow(none) })
      if move is :follow(_) { @note_route(load) }
      @check(before.parade())
    }
  }
}

fn CallOffs.end_beat(edit self, edit tx: Tx) {
  before = @state.game.parade()
  @state.tick(edit tx)
  @check(before.next())
  expect @state.game.promises.all((_, promise) => @state.game.beat < promise.due)

  news = @state.take_news("cake")
  for unit in before.units {
    lines = if unit == @heard.unit(unit.act) { 0 } else { 1 }
    expect news.count(": unit {Int(unit.act)} ") == lines
  }

  @heard = before.next()
}

type CallOffMoves = List<(CallOffMove, Beats)> where it.size <= 30

test "whoever leaves, just their orders go, as soon as nobody needs them, and that's told once" (
  first: Act,
  moves: CallOffMoves,
) {
  var tx = Tx.for_test()
  state = with_every_unit_and_load(edit tx)
  var trial = CallOffs { heard: state.game.parade(), state }
  for load in [Load.cake, Load.grandparent] { trial.play(edit tx, :grant(load, first)) }
  expect not trial.state.game.promises.is_empty()

  for (move, beats) in moves {
    trial.play(edit tx, move)
    for _ in 0..beats { trial.end_beat(edit tx) }
  }
}

test "a marshal's leaving reaches no other unit, but a halt that it frees goes when the beat ends" {
  var state = State { game: Game(1) }, tx = Tx.for_test()
  _ = state.join("ann", :resident)
  _ = state.join("max", :marshal(:dragon))
  _ = state.join("zed", :marshal(:roses))
  _ = state.act(edit tx, "ann", :follow(none))
  for _ in 0..14 { state.tick(edit tx) }

  // Max's halt only makes up for the delay that zed's turn causes.
  _ = state.act(edit tx, "zed", :turn(:inner))
  _ = state.act(edit tx, "ann", :ask)
  _ = state.act(edit tx, "max", :grant("ann"))
  state.tick(edit tx)
  _ = state.take_news("ann")
  for name in ["max", "zed"] { state.leave(name) }
  expect state.game.parade().unit(:dragon).halt is not none

  state.tick(edit tx)
  expect state.take_news("ann").lines() == [
    "* max has left: unit 2 (dragon) marches on",
    "* zed has left: unit 4 (roses) follows the unit ahead at the library",
  ]
}

type Resident = ann | bob | cy

type JourneyMove =
  | order(Act, Instruction)
  | grant(Resident, first: Act)
  | replace_marshals
  | follow(Resident, Place?)
  | stop(Resident)

// `due` has the beat that each resident's directions gave, while they keep to them and no marshal
// has since given an order or left.
type Journeys { state: State, due: Map<Resident, Int> = Map() }

// Each unit has a marshal, who is named after it, and the residents stand at the bakery with cakes.
fn Journeys.new(edit tx: Tx, seed: Int, pause: town.Pace) -> Journeys {
  var state = State { game: Game(seed) }
  for act in Act.all { _ = state.join(act.name, :marshal(act)) }
  for who in Resident.all {
    _ = state.join(who.name, :resident)
    _ = state.act(edit tx, who.name, :follow(none))
  }

  for _ in 0..14 + pause { state.tick(edit tx) }
  Journeys { state }
}

fn arrival_beat_in(directions: Str) -> Int {
  rest = directions.cut_text("arrive on beat ").1 else panic("those aren't directions")
  rest.lines()[0].to_int() else panic("not a number")
}

fn Journeys.suggestion(self, who: Resident, place: Place?) -> Text {
  wording.answer(@state.game, who.name, :route(place))
}

fn Journeys.play(edit self, edit tx: Tx, move: JourneyMove) {
  match move {
    :order(act, instruction) => {
      _ = @state.act(edit tx, act.name, instruction.action()) catch _ { return }
      @due.clear()
    }
    :grant(who, first) => {
      _ = @state.act(edit tx, who.name, :ask) catch _ { "" }
      _ = @state.take_news(who.name)
      act = first_to_help(@state.game, who.name, first) else return
      _ = @state.act(edit tx, act.name, :grant(who.name))
      @due.clear()
      @due[who] = arrival_beat_in(@state.take_news(who.name))
      expect @due[who] == arrival_beat_in(@suggestion(who, none))
    }
    :replace_marshals => {
      for act in Act.all {
        @state.leave(act.name)
        _ = @state.join(act.name, :marshal(act))
      }

      @due.clear()
    }
    :follow(who, place) => {
      suggested = arrival_beat_in(@suggestion(who, place))
      @due[who] = arrival_beat_in(@state.act(edit tx, who.name, :follow(place)))
      expect @due[who] <= suggested
      expect @due[who] == arrival_beat_in(@suggestion(who, place))
    }
    :stop(who) => {
      _ = @state.act(edit tx, who.name, :stop)
      @due.swap_remove(who)
    }
  }
}

fn Journeys.end_beat(edit self, edit tx: Tx) {
  @state.tick(edit tx)
  @due.retain((who, _) => not @state.game.walker_of(who.name).legs.is_empty())
  expect @due.all((_, due) => @state.game.beat < due)
}

fn check_journeys(seed: Int, pause: town.Pace, moves: [(JourneyMove, Beats)]) {
  var tx = Tx.for_test()
  var journeys = Journeys(edit tx, seed, pause)
  for (move, beats) in moves {
    journeys.play(edit tx, move)
    for _ in 0..beats { journeys.end_beat(edit tx) }
  }

  while not journeys.due.is_empty() { journeys.end_beat(edit tx) }
}

type JourneyMoves = List<(JourneyMove, Beats)> where it.size <= 20

test "whatever was abandoned, directions are the quickest, and hold until a marshal acts" (
  seed: u32,
  pause: town.Pace,
  first: Act,
  moves: JourneyMoves,
) {
  opening: JourneyMoves = [(:grant(:ann, first), 0), (:replace_marshals, 0)]
  check_journeys(seed, pause, opening + moves)
}

// Plays on until the resident's plans have ended. If `action` is given, they send it on every beat.
fn State.play_out(edit self, edit tx: Tx, name: Str, action: Action?) {
  for _ in 0..5 * town.lap {
    walker = @game.walker_of(name)
    if walker.legs.is_empty() and walker.spot is :pavement(_) { return }
    if action is some(again) {
      _ = @act(edit tx, name, again) catch _ { "" }
    }

    @tick(edit tx)
  }
}

test "a `walk` or `cross` that's repeated while it's under way ends as if it were sent once" (
  load: Load,
  legs: [Leg; 12],
) {
  var tx = Tx.for_test()
  var once = with_every_unit_and_load(edit tx), often = with_every_unit_and_load(edit tx)
  for leg in legs {
    _ = once.act(edit tx, load.name, :set_out(leg)) catch _ { continue }
    _ = often.act(edit tx, load.name, :set_out(leg))
    once.play_out(edit tx, load.name, none)
    often.play_out(edit tx, load.name, :set_out(leg))
    expect often.game.beat == once.game.beat and often.game.neighborhood == once.game.neighborhood
  }
}
