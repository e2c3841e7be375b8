// The whole game as one value, which changes by a player's command or by a beat.
import random { Rng }
import ./errand { Errand }
import ./neighborhood { Neighborhood }
import ./parade { Act, Halt, HaltBeats, Order, Parade }
import ./route { Route }
import ./show { Show }
import ./town { Crossing, Place }
import ./walker { Leg, Progress, Walker }

pub const max_players = 200

// Other players see a name, so it mustn't be able to pass for part of a message.
pub type Name = Text
  where 1 <= it.size <= 16 and it.bytes.all(byte => byte is 'a'..='z' | '0'..='9')

pub type Role = marshal(Act) | resident(Errand)

pub data Player { role: Role, errand_points: Int = 0, show_points: Int = 0 }

pub fn Player.score(self) -> Int { @errand_points + @show_points }

// Something that happened to a resident.
pub type Event = moved(Progress) | collected(Errand) | finished(done: Errand, next: Errand)

pub type Refusal =
  | name_taken
  | town_full
  | unit_taken
  | no_free_unit
  | not_a_marshal
  | not_a_resident
  | no_route
  | street(neighborhood.Refusal)

pub type Game {
  pub readonly beat: Int = 0,
  pub readonly neighborhood: Neighborhood = Neighborhood(),
  pub readonly players: Map<Text, Player> = Map(),
  pub readonly show: Show = Show(),
  rng: Rng,
}
  // The walkers are the residents, and each has either no load or the one that their errand names.
  claim every name, _ in @neighborhood.walkers { @players.get(name)?.role is some(:resident(_)) }
  claim every name, player in @players {
    if player.role is :resident(errand) {
      @neighborhood.walkers.get(name) is some(walker)
        and (walker.load == :nothing or walker.load == errand.kind.load)
        and errand.from != errand.to
    }
  }

  // Only a beat changes anyone's points, errand, load or spot, and a newcomer starts with nothing.
  claim every method except [tick, call_in, pay_errand] { is_no_further(old self, self) }

spec fn is_no_further(before: Game, after: Game) -> Bool {
  after.show == before.show
    and (every name, player in after.players {
      if before.players.get(name) is some(was) {
        player == was
      } else {
        player.errand_points == 0 and player.show_points == 0
      }
    })
    and every name, walker in after.neighborhood.walkers {
      if before.neighborhood.walkers.get(name) is some(was) {
        walker.load == was.load and walker.spot == was.spot
      } else {
        walker.load == :nothing
      }
    }
}

pub fn Game.new(seed: Int) -> Game { Game { rng: random.new(seed) } }

pub fn Game.parade(self) -> Parade { @neighborhood.parade }

pub fn Game.player(self, name: Str) -> read Player {
  @players.get(name) else panic("only a player who has joined gives commands")
}

pub fn Game.marshal_of(self, act: Act) -> Text? {
  for name, player in @players {
    if player.role == :marshal(act) { return name }
  }

  none
}

fn Game.check_room_for(self, name: Name) {
  if @players.has(name) { fail Refusal.name_taken }
  if @players.size >= max_players { fail Refusal.town_full }
}

// Returns the unit that the player now leads, which is the first free one unless they chose.
pub fn Game.add_marshal(edit self, name: Name, choice: Act?) -> Act {
  act = choice
    else Act.all.first_where(act => @marshal_of(act) is none)
    else fail Refusal.no_free_unit

  if @marshal_of(act) is not none { fail Refusal.unit_taken }
  @check_room_for(name)
  @players[name] = Player { role: :marshal(act) }
  act
}

pub fn Game.add_resident(edit self, name: Name) {
  @check_room_for(name)
  @players[name] = Player { role: :resident(errand.deal(edit @rng, @neighborhood.parade, none)) }
  @neighborhood.add_walker(name, :square)
}

// A marshal's orders stand after they leave, since someone may be crossing in the gap they made.
pub fn Game.remove_player(edit self, name: Str) {
  @players.swap_remove(name)
  @neighborhood.remove_walker(name)
}

pub fn Game.act_of(self, name: Str) -> Act {
  :marshal(act) = @player(name).role else fail Refusal.not_a_marshal
  act
}

pub fn Game.errand_of(self, name: Str) -> Errand {
  :resident(errand) = @player(name).role else fail Refusal.not_a_resident
  errand
}

pub fn Game.walker_of(self, name: Str) -> read Walker {
  @neighborhood.walkers.get(name) else fail Refusal.not_a_resident
}

// The order for a unit to halt just short of a crossing, or else where it is.
pub fn Game.halt_order(self, act: Act, beats: HaltBeats, before: Crossing?) -> Order {
  crossing = before else return :halt(Halt { after_paces: 0, beats })
  after_paces = town.paces_between(@parade().unit(act).front, crossing.pace - 1)
  :halt(Halt { after_paces, beats })
}

pub fn Game.give_order(edit self, act: Act, order: Order) {
  @neighborhood.give_order(act, order) catch refusal { fail Refusal.street(refusal) }
}

pub fn Game.direct(edit self, name: Str, legs: [Leg]) {
  if not @neighborhood.walkers.has(name) { fail Refusal.not_a_resident }
  @neighborhood.direct(name, legs) catch refusal { fail Refusal.street(refusal) }
}

// The route leads to the place that's given, or else to where the resident's errand does.
pub fn Game.route_for(self, name: Str, place: Place?) -> Route {
  walker = @walker_of(name)
  destination = place else @errand_of(name).goal(walker.load)
  route.quickest(@parade(), walker, destination) else fail Refusal.no_route
}

// Moves the game on by a beat, and returns what happened to whom.
pub fn Game.tick(edit self) -> List<(Text, Event)> {
  @beat += 1
  var events = List<(Text, Event)>()
  for name, progress in @neighborhood.tick() {
    event = if progress is :arrived(place) { @call_in(name, place) } else { none }
    events.push((name, event else :moved(progress)))
  }

  cheer = @show.judge(@neighborhood.parade)
  for _, edit player in @players { player.show_points += cheer }

  events
}

// Picks up or hands over the resident's load, if this is where their errand leads.
fn Game.call_in(edit self, name: Str, place: Place) -> Event? {
  :resident(current) = @player(name).role else panic("only residents walk")
  load = @neighborhood.walkers[name].load
  if place != current.goal(load) { return none }
  if load == :nothing {
    @neighborhood.set_load(name, current.kind.load)
    return :collected(current)
  }

  next = errand.deal(edit @rng, @neighborhood.parade, current)
  @neighborhood.set_load(name, :nothing)
  @players[name].role = :resident(next)
  @pay_errand(name, current.kind.points)
  :finished(current, next)
}

// The marshals share in every errand, which is their reason to open gaps.
fn Game.pay_errand(edit self, runner: Str, points: Int) {
  @players[runner].errand_points += points
  for _, edit player in @players {
    if player.role is :marshal(_) { player.errand_points += points / 2 }
  }
}
