// What players are told. A message is some indented lines of detail, and then one line that begins
// with "ok" or "no" if it answers a command, or with "*" if it's news.
import server/listener { EndReason }
import ./command { Mistake, Question, Verb }
import ./errand { Errand }
import ./forecast { Forecast }
import ./game { Event, Game, Refusal }
import ./neighborhood { Wait }
import ./offer { Offer }
import ./order_news { Line }
import ./parade { Act, Halt, Order, Parade, Unit }
import ./picture
import ./route { Route }
import ./town { Crossing, Load, Way }
import ./walker { Leg }

pub const welcome = "* Welcome to Across the Parade. Type `help` for the commands.\n"
pub const join_first = "no, join first with `resident NAME` or `marshal NAME`\n"
pub const already_joined = "no, you have already joined\n"
pub const stopping = "ok, you stop\n"
pub const asking = "ok, you ask the marshals for a gap\n"
pub const watch_changed = "ok\n"
pub const quitting = "ok, goodbye\n"
pub const sent_away = "no such command\n* Goodbye: connect again, and try `help`.\n"
pub const promise_given_up = "  you give up your promise\n"
pub const missed_news = "* You fell behind, and missed some news.\n"

const legend: List<Text> = [
  "@ you   & a resident   + a place   A|A a crossing   33333> unit 3   3! halted",
]

fn message(details: [Text], last_line: Str) -> Text {
  details.map(line => "  {line}\n").join("") + "{last_line}\n"
}

pub fn answer(game: Game, viewer: Str?, question: Question) -> Text {
  match question {
    :help => message(Verb.all.map(verb => "{verb.usage.pad_end(24)}{verb.purpose}"), "ok")
    :look => message(picture.draw(game.neighborhood, viewer) + legend, "ok, {status(game)}")
    :gaps => message(gap_table(Forecast(game.parade())), "ok, {status(game)}")
    :errand => {
      name = viewer else return join_first
      promised = game.promises.get(name).map(promise => ", promised by beat {promise.due}") else ""
      "ok, {task(game.errand_of(name), game.walker_of(name).load)}{promised}\n"
    }
    :route(place) => suggestion(game, game.route_for(viewer else return join_first, place))
    :offers => {
      offers = offer.list(game, game.act_of(viewer else return join_first))
      rows = offers.map(((name, offer)) => "{name}: {offer_terms(offer)}")
      message(rows, "ok, {game.requests.size.with_noun("request")}")
    }
    :scores => message(score_table(game), "ok, {status(game)}")
    :units => message(game.parade().units.map(unit => unit_row(game, unit)), "ok, {status(game)}")
  }
}

fn status(game: Game) -> Text { "beat {game.beat}: {verdict(game)}" }

fn verdict(game: Game) -> Text {
  show = game.show
  flaw = show.flaw else return "the show is unbroken for {show.streak.with_noun("beat")}"
  cause = match flaw {
    :hole(act) => "a hole in front of {unit_name(act)}"
    :split(act) => "{unit_name(act)} turning off"
    :standstill => "a standstill"
  }

  "the show is broken by {cause}"
}

pub fn show_news(game: Game) -> Text {
  if game.show.flaw is none { return "* beat {game.beat}: the show is whole again\n" }
  "* {status(game)}\n"
}

fn score_table(game: Game) -> List<Text> {
  var rows: List<Text> = [score_row("player", "role", ["errands", "show", "total"])]
  for name in game.ranking() {
    player = game.player(name)
    points = [player.errand_points, player.show_points, player.score()]
    rows.push(score_row(name, player.role.name, points.map(count => "{count}")))
  }

  rows
}

fn score_row(name: Str, role: Str, points: [Text]) -> Text {
  name.pad_end(17) + role.pad_end(8) + points.map(cell => cell.pad_start(9)).join("")
}

fn suggestion(game: Game, route: Route) -> Text {
  message(directions(game, route), "ok, you can be {where_and_when(route)}: `follow` takes you")
}

pub fn following(game: Game, route: Route) -> Text {
  message(directions(game, route), "ok, you set out, to be {where_and_when(route)}")
}

fn where_and_when(route: Route) -> Text {
  "at the {route.destination.name} in {route.arrives.with_noun("beat")}"
}

// Each line begins with the command for that leg.
fn directions(game: Game, route: Route) -> List<Text> {
  var lines = List<Text>()
  for hop in route.hops {
    curb = "be at the curb on beat {game.beat + hop.reaches_curb}"
    lines.push(
      "cross {hop.crossing.letter()}: {curb}, and step out on beat {game.beat + hop.steps_out}"
    )
  }

  lines.push("walk {route.destination.name}: arrive on beat {game.beat + route.arrives}")
  lines
}

fn offer_terms(offer: Offer?) -> Text {
  Offer { beats, before, saving, breaks_show, .. } = offer else return "no halt helps"
  terms = "halt {beats} at {before.letter()} saves {saving.with_noun("beat")}"
  if breaks_show { "{terms}, and breaks the show" } else { terms }
}

pub fn frame(game: Game, viewer: Str) -> Text {
  message(picture.draw(game.neighborhood, viewer), "* {status(game)}")
}

fn gap_table(forecast: Forecast) -> List<Text> {
  var rows: List<Text> = [gap_row("with", Load.all.map(load => "{load.name} ({load.beats})"))]
  for crossing in Crossing.all {
    waits = Load.all.map(load => match forecast.first_gap(crossing, 1, load.beats) {
      some(1) => "now"
      some(start) => "in {start}"
      none => "none in sight"
    })

    rows.push(gap_row(crossing.letter(), waits))
  }

  rows
}

fn gap_row(heading: Str, cells: [Text]) -> Text {
  heading.pad_end(6) + cells.map(cell => cell.pad_end(14)).join("").trim_end()
}

fn unit_name(act: Act) -> Text { "unit {Int(act)} ({act.name})" }

fn unit_row(game: Game, unit: Unit) -> Text {
  marshal = game.marshal_of(unit.act) else "-"
  var row = "{Int(unit.act)} {unit.act.name.pad_end(8)}{marshal.pad_end(17)}"
  row.add(
    if unit.halt is some(halt) { halt_plan(game.parade(), unit.act, halt) } else { "marches" }
  )
  if unit.turn is some(way) { row.add(", {turn_plan(unit, way)}") }
  row
}

fn halt_plan(parade: Parade, act: Act, halt: Halt) -> Text {
  plan = "halts for {halt.beats.with_noun("beat")}"
  if halt.after_paces == 0 { return plan }
  next_pace = (parade.unit(act).front + halt.after_paces + 1) % town.lap
  spot = Crossing.all.first_where(crossing => crossing.pace == next_pace)
    else panic("a halt is only planned just short of a crossing")
  "{plan} {halt_place(parade, act, spot)}, {halt.after_paces.with_noun("pace")} from here"
}

fn halt_place(parade: Parade, act: Act, crossing: Crossing) -> Text {
  if town.fork_at(crossing.pace) is some(fork) {
    way = parade.unit_at_halt(act).way_at(fork)
    if way != crossing.way {
      return "level with {crossing.letter()} on the {way.name} street"
    }
  }

  "at {crossing.letter()}"
}

fn turn_plan(unit: Unit, way: Way) -> Text {
  "takes the {way.name} street at the {unit.next_fork().name}"
}

fn no_turn_plan(unit: Unit) -> Text { "follows the unit ahead at the {unit.next_fork().name}" }

fn order_effect(parade: Parade, act: Act, orders: [Order]) -> Text {
  unit = parade.unit(act)
  plans = orders.map(order => match order {
    :halt(halt) => halt_plan(parade, act, halt)
    :go => "marches on"
    :turn(way) => turn_plan(unit, way)
    :call_off_turn => no_turn_plan(unit)
    :call_off_both => "marches on, and {no_turn_plan(unit)}"
  })

  "{unit_name(act)} {plans.join(", and ")}"
}

pub fn ordering(parade: Parade, act: Act, order: Order) -> Text {
  "ok, {order_effect(parade, act, [order])}\n"
}

pub fn order_line(parade: Parade, act: Act, line: Line) -> Text {
  source = match line.source {
    :order(marshal) => marshal
    :call_off(marshal) => "{marshal} has left"
  }

  "* {source}: {order_effect(parade, act, line.orders)}\n"
}

pub fn marshal_joined(act: Act) -> Text {
  "ok, you lead {unit_name(act)}: try `look`, `halt 2 at B` or `turn outer`\n"
}

pub fn resident_joined(errand: Errand) -> Text {
  "ok, you are the @ in the square: {task(errand, :nothing)} (try `look` and `route`)\n"
}

// What's left of an errand, for someone who has this load.
fn task(errand: Errand, load: Load) -> Text {
  thing = errand.kind.load.name
  if load != :nothing { return "bring the {thing} to the {errand.to.name}" }
  "bring a {thing} from the {errand.from.name} to the {errand.to.name}"
}

pub fn setting_out(leg: Leg) -> Text {
  match leg {
    :walk(place) => "ok, you set out for the {place.name}\n"
    :cross(crossing) => "ok, you set out for {crossing.letter()}\n"
  }
}

// The start of a wait has no line here, since `wait_news` gives it along with its time.
pub fn event(game: Game, name: Str, event: Event) -> Text? {
  load = game.neighborhood.walkers[name].load
  news = match event {
    :moved(:waiting(_)) => return none
    :moved(:stepped_out(crossing)) => "you step out at {crossing.letter()}"
    :moved(:crossed(crossing)) => "you are across {crossing.letter()}"
    :moved(:arrived(place)) => "you are at the {place.name}"
    :collected(errand) => "you are at the {errand.from.name}: now {task(errand, load)}"
    :finished(done, next, _) => {
      earned = "the {done.kind.load.name} is at the {done.to.name}, for {done.kind.points} points"
      "{earned}! Next, {task(next, load)}"
    }
  }

  "* beat {game.beat}: {news}\n"
}

pub fn wait_news(beat: Int, wait: Wait) -> Text {
  outlook = wait.due.map(due => "due in {(due - beat).with_noun("beat")}") else "not in sight"
  "* beat {beat}: you wait at {wait.crossing.letter()}, where your gap is {outlook}\n"
}

// Marshals hear who could use a gap, and what came of it. The empty-handed need no help.
pub fn event_for_marshal(game: Game, marshal: Str, name: Str, event: Event) -> Text? {
  load = game.neighborhood.walkers[name].load
  news = match event {
    :moved(:waiting(crossing)) if load != :nothing => {
      "waits at {crossing.letter()} with a {load.name}, for a gap of {load.beats} beats"
    }
    :finished(done, _, kept) => {
      brought = "has brought a {done.kind.load.name} to the {done.to.name}"
      if kept is some(promise) and promise.marshal == marshal {
        "{brought}, and you earn {promise.bonus} more"
      } else {
        brought
      }
    }
    :moved(_) | :collected(_) => return none
  }

  "* beat {game.beat}: {name} {news}\n"
}

pub fn request_news(name: Str, errand: Errand) -> Text {
  "* {name} asks for a gap, with a {errand.kind.load.name} for the {errand.to.name}\n"
}

pub fn granting(game: Game, act: Act, resident: Str, granted: Offer) -> Text {
  order = game.halt_order(act, granted.beats, granted.before)
  effect = order_effect(game.parade(), act, [order])
  "ok, {effect}, and {resident} is promised {promise_terms(game, granted.route)}\n"
}

// A call-off may have made `route` quicker than the one that was offered.
pub fn promise_news(game: Game, marshal: Str, granted: Offer, route: Route) -> Text {
  message(directions(game, route), "* {marshal} promises you {promise_terms(game, granted.route)}")
}

fn promise_terms(game: Game, route: Route) -> Text {
  "the {route.destination.name} by beat {game.beat + route.arrives}"
}

pub fn refusal(refusal: Refusal) -> Text {
  reason = match refusal {
    :name_taken => "that name is taken"
    :town_full => "the town is full"
    :unit_taken => "that unit has a marshal: see `units`"
    :no_free_unit => "every unit has a marshal"
    :no_route => "no gap is in sight: try again later"
    :already_crossing(crossing) => "you are already crossing {crossing.letter()}"
    :no_load => "you have no load"
    :already_asked => "you have already asked"
    :has_not_asked(name) => "{name} hasn't asked"
    :no_halt_helps(name) => "no halt of yours helps {name}"
    :breaks_promise(name) => "that would break the promise to {name}"
    :not_a_marshal => "only a marshal gives orders"
    :not_a_resident => "only a resident runs errands"
    :street(:unit(:already_halted)) => "your unit is already halted"
    :street(:unit(:too_soon(paces))) =>
      "your unit has to march {paces.with_noun("more pace")} first"
    :street(:unit(:no_halt)) => "your unit has no halt to call off"
    :street(:closes_gap(name, crossing)) =>
      "that would close the gap on {name} at {crossing.letter()}"
    :street(:other_block) => "that isn't on your block: see `route`"
  }

  "no, {reason}\n"
}

pub fn mistake(mistake: Mistake) -> Text {
  match mistake {
    :unknown_verb => "no such command: try `help`\n"
    :bad_name => "no, a name is 1 to 16 letters or digits\n"
    :bad_arguments(verb) => "no, write it as: {verb.usage}\n"
  }
}

// Returns none if the client has gone, or may be partway through a reply.
pub fn goodbye(reason: EndReason) -> Text? {
  farewell = match reason {
    :full => "the server is full"
    :draining => "the parade is over for today"
    :idle => "you were silent for too long"
    :too_long => "that line was too long"
    :stopped(_) | :closed | :aborted => return none
  }

  "* Goodbye: {farewell}.\n"
}
