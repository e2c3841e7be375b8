// The state that all connections share: the game, and the news that each player has yet to be
// sent. A change runs on a draft, so a command that's refused or panics leaves it all as it was.
import shared_state { SharedState, Table, Tx, Visitor }
import tasks
import ./command { Action, Part }
import ./game { Game, Name }
import ./neighborhood { Wait }
import ./order_news { OrderNews }
import ./parade { Act, Order }
import ./route { Route }
import ./town { Place }
import ./walker { Leg }
import ./wording

const max_outbox_size = 32 << 10
const news_added = tasks.Notify.new()

pub shared port Hub = SharedState<State>

data Outbox { text: Text = "", has_overflowed: Bool = false }

// Each change copies the game, which takes some 15 microseconds when the town is full.
pub type State {
  pub readonly game: Game,
  outboxes: Table<Text, Outbox> = Table(),
  watchers: Set<Text> = Set(),
  order_news: OrderNews = OrderNews(),
  waits_told: Table<Text, Wait> = Table(),  // what each resident was last told of their latest wait
}

fn State.visit_tables(edit self, edit visitor: Visitor) {
  @outboxes.visit(edit visitor)
  @waits_told.visit(edit visitor)
}

pub fn new(seed: Int) -> SharedState<State> {
  shared_state.new(State { game: Game(seed) }, State.visit_tables)
}

// Wakes a player's connection when there's news for it.
pub fn news_signal(name: Str) -> tasks.Notify { news_added.derive_from_text(name) }

pub fn State.has_news(self, name: Str) -> Bool { not @outboxes.at(name).text.is_empty() }

pub fn State.take_news(edit self, name: Str) -> Text {
  replace(edit @outboxes.at_to_edit(name), Outbox {}).text
}

// A slow reader misses news and keeps their place, so that others can't flood them out of the game.
fn State.tell(edit self, edit tx: Tx, name: Str, news: Str) {
  if @outboxes.at(name).has_overflowed { return }
  edit outbox = @outboxes.at_to_edit(name)
  outbox.has_overflowed = outbox.text.size + news.size > max_outbox_size
  outbox.text.add(if outbox.has_overflowed { wording.missed_news } else { news })
  tx.wake_all(news_signal(name))
}

fn State.tell_everyone(edit self, edit tx: Tx, news: Str, except: Str? = none) {
  for name in @game.players.keys() {
    if name != except { @tell(edit tx, name, news) }
  }
}

fn State.marshals(self) -> List<Text> { Act.all.filter_map(act => @game.marshal_of(act)) }

// This and `act` return the reply.
pub fn State.join(edit self, name: Name, part: Part) -> Text {
  reply = match part {
    :marshal(choice) => {
      act = @game.add_marshal(name, choice)
      @order_news.note_change_of_marshal(act)
      wording.marshal_joined(act)
    }
    :resident => {
      @game.add_resident(name)
      wording.resident_joined(@game.errand_of(name))
    }
  }

  @outboxes.put(name, Outbox {})
  reply
}

pub fn State.leave(edit self, name: Str) {
  // A marshal's leaving changes no unit but their own.
  claim if (old @game.players).get(name)?.role is some(:marshal(own)) {
    every other: Act {
      if other != own {
        @game.parade().unit(other) == (old @game).parade().unit(other)
      }
    }
  }

  role = @game.players.get(name)?.role
  @game.remove_player(name)
  @outboxes.remove(name)
  @watchers.swap_remove(name)
  @waits_told.remove(name)
  if role is some(:marshal(act)) {
    @order_news.note_change_of_marshal(act)
    _ = @call_off_after(:marshal_left(act))
  } else {
    _ = @call_off_after(:resident_left)
  }
}

pub fn State.act(edit self, edit tx: Tx, name: Str, action: Action) -> Text {
  // Whoever is set on a route has the one that `route` would suggest straight afterwards.
  claim if succeeds and action is :follow(place) { @game.is_on_best_route(name, place) }
  claim if succeeds and action is :grant(resident) { @game.is_on_best_route(resident, none) }

  had_promise = @game.promises.has(name)
  reply = match action {
    :halt(beats, before) => @order(name, @game.halt_order(@game.act_of(name), beats, before))
    :go => @order(name, :go)
    :turn(way) => @order(name, :turn(way))
    :grant(resident) => @grant(edit tx, name, resident)
    :follow(place) => {
      route = @follow(name, place)
      wording.following(@game, route)
    }
    :set_out(leg) => {
      if leg is :cross(crossing) { @game.check_is_not_crossing(name, crossing) }
      @direct(name, [leg])
      wording.setting_out(leg)
    }
    :stop => {
      @direct(name, [])
      wording.stopping
    }
    :ask => {
      @game.ask(name)
      news = wording.request_news(name, @game.errand_of(name))
      for marshal in @marshals() { @tell(edit tx, marshal, news) }
      wording.asking
    }
    :watch(is_on) => {
      if is_on { @watchers.add(name) } else { @watchers.swap_remove(name) }
      wording.watch_changed
    }
  }

  if had_promise and not @game.promises.has(name) {
    wording.promise_given_up + reply
  } else {
    reply
  }
}

fn State.order(edit self, name: Str, order: Order) -> Text {
  act = @game.act_of(name)
  before = @game.parade().unit(act)
  @game.give_order(act, order)
  @order_news.note_order(before, name)
  _ = @call_off_after(:order(changed_plans: @game.parade().unit(act) != before))
  wording.ordering(@game.parade(), act, order)
}

fn State.grant(edit self, edit tx: Tx, marshal: Str, resident: Str) -> Text {
  before = @game.parade().unit(@game.act_of(marshal))
  granted = @game.grant(marshal, resident)
  @order_news.note_order(before, marshal)
  route = @follow(resident, none)
  @tell(edit tx, resident, wording.promise_news(@game, marshal, granted, route))
  wording.granting(@game, before.act, resident, granted)
}

// The resident's last plans may have kept an order that this route doesn't need, and once that has
// gone there may be a quicker way.
fn State.follow(edit self, name: Str, place: Place?) -> Route {
  claim if succeeds { @game.is_on_best_route(name, place) }

  loop {
    route = @game.follow(name, place)
    if not @call_off_after(:new_route) { return route }
  }
}

fn State.direct(edit self, name: Str, legs: [Leg]) {
  had_route = @game.on_route_since.has(name)
  @game.direct(name, legs)
  _ = @call_off_after(:own_plans(ended_route: had_route))
}

// The occasions on which an abandoned order may stop being needed.
type Occasion =
  | marshal_left(Act)
  | resident_left
  | order(changed_plans: Bool)
  | new_route                     // by `follow` or a grant
  | own_plans(ended_route: Bool)  // by `walk`, `cross` or `stop`
  | beat_ended
  | parade_moved

// Decides which units to try. This and the next two return whether anything was called off.
fn State.call_off_after(edit self, occasion: Occasion) -> Bool {
  match occasion {
    // A marshal's leaving reaches no other unit. If it frees another's order, that waits until the
    // beat ends.
    :marshal_left(act) => @call_off(act)
    :beat_ended => @call_off_all()

    // These can change what someone needs of any unit.
    :resident_left | :new_route | :parade_moved => @call_off_all()
    :order(changed_plans) => changed_plans and @call_off_all()

    // Trying every unit is slow, and only ending a route can free an order. That covers a promise,
    // since Game claims that whoever has one is on a route. Nobody turns back in the street.
    :own_plans(ended_route) => ended_route and @call_off_all()
  }
}

fn State.call_off(edit self, act: Act) -> Bool {
  before = @game.parade().unit(act)
  marshal = @game.call_off(act) else return false
  @order_news.note_call_off(before, marshal)
  true
}

// One unit's call-off may allow another's, so each starts the search again.
fn State.call_off_all(edit self) -> Bool {
  claim result or identical(@game, old @game)

  var has_called_off = false
  while Act.all.any(act => @call_off(act)) { has_called_off = true }
  has_called_off
}

fn State.announce_orders(edit self, edit tx: Tx) {
  parade = @game.parade()
  for unit in parade.units {
    line = @order_news.take_line(unit) else continue
    @tell_everyone(edit tx, wording.order_line(parade, unit.act, line), except: line.except)
  }
}

fn State.announce_waits(edit self, edit tx: Tx) {
  for name, wait in @game.neighborhood.waits(@game.beat) {
    if @waits_told.get(name) == wait { continue }
    @tell(edit tx, name, wording.wait_news(@game.beat, wait))

    // A slow reader who missed the line gets one when they have caught up.
    if not @outboxes.at(name).has_overflowed { @waits_told.put(name, wait) }
  }
}

fn State.tick(edit self, edit tx: Tx) {
  _ = @call_off_after(:beat_ended)
  @announce_orders(edit tx)
  was_broken = @game.show.flaw is not none
  events = @game.tick()

  // These belong to the new beat. They come first so that its maps and waits allow for them.
  _ = @call_off_after(:parade_moved)

  // The map goes next, so that it doesn't scroll the beat's other news off the screen.
  for name in @watchers.keys() { @tell(edit tx, name, wording.frame(@game, name)) }

  marshals = @marshals()
  for (name, event) in events {
    if event is :moved(:waiting(_)) { @waits_told.remove(name) }
    if wording.event(@game, name, event) is some(news) { @tell(edit tx, name, news) }
    for marshal in marshals {
      news = wording.event_for_marshal(@game, marshal, name, event) else continue
      @tell(edit tx, marshal, news)
    }
  }

  @announce_waits(edit tx)
  if (@game.show.flaw is not none) != was_broken {
    @tell_everyone(edit tx, wording.show_news(@game))
  }
}

// A late beat is never made up for, since players would have no time to act between the two.
pub fn keep_time(beat_length: Duration) {
  while tasks.sleep(beat_length) is :woke {
    shared_state.change(Hub, (state, tx) => state.tick(edit tx))
  }
}
