// What happens when a resident comes to the end of a walk.
part of game

// Something that happened to a resident.
pub type Event =
  | moved(Progress)
  | collected(Errand)
  | finished(done: Errand, next: Errand, kept: Promise?)

fn Game.run_errands(
  edit self,
  news: Map<Text, Progress>,
  kept: Map<Text, Promise>,
) -> List<(Text, Event)> {
  proved require every name, progress in news {
    if progress is :arrived(_) { not @promises.has(name) }
  }

  claim every name, _ in old @players {
    is_fair(old self, self, name, place_reached(news.get(name)))
  }

  claim marshals_were_paid(old self, self, kept: []), only_errands_changed(old self, self)

  var events = List<(Text, Event)>()
  for name, progress in news {
    invariant marshals_were_paid(old self, self, kept: []) and only_errands_changed(old self, self)
    invariant every other, _ in old @players {
      is_fair(
        old self,
        self,
        other,
        if _rest.has(other) { none } else { place_reached(news.get(other)) },
      )
    }

    event = if progress is :arrived(place) { @call_in(name, place, kept.get(name)) } else { none }
    events.push((name, event else :moved(progress)))
  }

  events
}

// Picks up or hands over the resident's load, if this is where their errand leads.
fn Game.call_in(edit self, name: Str, place: Place, kept: Promise?) -> Event? {
  proved require not @promises.has(name)

  claim every other, _ in old @players {
    is_fair(old self, self, other, if other == name { place } else { none })
  }

  claim marshals_were_paid(old self, self, kept: []), only_errands_changed(old self, self)

  :resident(current) = @player(name).role else panic("only residents walk")
  load = @neighborhood.walkers[name].load
  if place != current.goal(load) { return none }
  if load == :nothing {
    @neighborhood.set_load(name, current.kind.load)
    return :collected(current)
  }

  next = errand.deal(edit @rng, @neighborhood.parade, current)
  @neighborhood.set_load(name, :nothing)
  @requests.retain(asker => asker != name)
  @players[name].role = :resident(next)
  prove residents_points(self) == residents_points(old self)
  prove every other: Text {
    if other != name { load_of(self, other) == load_of(old self, other) }
  }

  prove only_errands_changed(old self, self)
  @pay_errand(name, current.kind.points)
  prove is_fair(old self, self, name, place)
  :finished(current, next, kept)
}

// Whether a player's errand, load and pay changed as they should, given where they called in.
spec fn is_fair(before: Game, after: Game, name: Text, place: Place?) -> Bool {
  was = before.players.get(name) else return false
  now = after.players.get(name) else return false
  :resident(errand) = was.role else return now.role == was.role
  had = load_of(before, name)
  if had == errand.kind.load and place == errand.to {
    now.errand_points == was.errand_points + errand.kind.points
      and load_of(after, name) == :nothing
      and now.role is :resident(next)
      and next.kind != errand.kind
  } else {
    now.errand_points == was.errand_points
      and now.role == was.role
      and load_of(after, name)
        == if had == :nothing and place == errand.from { errand.kind.load } else { had }
  }
}

spec fn load_of(game: Game, name: Text) -> Load {
  game.neighborhood.walkers.get(name)?.load else :nothing
}

// Whether the parade, the show, its points and everyone's spot and plans are as they were.
spec fn only_errands_changed(before: Game, after: Game) -> Bool {
  after.show == before.show and after.parade() == before.parade() and every name: Text {
    after.players.get(name)?.show_points == before.players.get(name)?.show_points
      and after.neighborhood.walkers.get(name)?.spot == before.neighborhood.walkers.get(name)?.spot
      and after.neighborhood.walkers.get(name)?.legs == before.neighborhood.walkers.get(name)?.legs
  }
}
