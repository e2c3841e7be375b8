// One beat of the game, on which everything moves and then everyone is paid.
part of game

// Moves the game on by a beat, and returns what happened to whom.
pub fn Game.tick(edit self) -> List<(Text, Event)> {
  claim @parade() == (old self).parade().next()
  claim every name: Text { @players.has(name) == (old @players).has(name) }

  // Each walker takes one step, and calling in changes only their load.
  claim every name, before in old @neighborhood.walkers {
    any progress: Progress? {
      is_step(before, with_load(@neighborhood.walkers[name], before.load), progress, @parade())
    }
  }

  // A resident collects a load, or is paid for it, exactly when a walk ends at the right place.
  claim every name, before in old @neighborhood.walkers {
    @neighborhood.walkers.get(name) is some(after)
      and is_fair(old self, self, name, end_of_walk(before, after))
  }

  // A promise lasts until the load is handed over, and its beat doesn't come before that.
  claim @beat == old @beat + 1
  claim every name, _ in @promises { (old @promises).has(name) }
  claim every name, promise in old @promises {
    if has_load(@neighborhood, name) {
      @promises.get(name) == promise and @beat < promise.due
    } else {
      not @promises.has(name) and @beat <= promise.due
    }
  }

  // A route lasts until its walk ends.
  claim every name, before in old @neighborhood.walkers {
    @on_route_since.get(name)
      == if end_of_walk(before, @neighborhood.walkers[name]) is none {
        (old @on_route_since).get(name)
      } else {
        none
      }
  }

  // Each marshal gains half of what the residents do, and the bonuses of their promises that ended.
  claim marshals_were_paid(
    old self,
    self,
    (old @promises).filter((name, _) => not @promises.has(name)).values(),
  )

  // Everyone gets the same for the show, and nothing unless it's unbroken.
  claim @show.streak
    == if show.looks_unbroken((old self).parade(), @parade()) { old @show.streak + 1 } else { 0 }
  claim every name, player in old @players {
    @players[name].show_points == player.show_points + show.cheer_for(@show.streak)
  }

  parade_before = @parade()
  (news, kept) = @move_on()
  events = @run_errands(news, kept)
  prove every name, _ in old @promises {
    has_load(@neighborhood, name) == (place_reached(news.get(name)) is none)
  }

  prove marshals_were_paid(old self, self, kept: [])
  prove every name, was in old @players { @players[name].show_points == was.show_points }
  @pay_bonuses(kept)
  prove marshals_were_paid(old self, self, kept.values())
  prove every name, was in old @players { @players[name].show_points == was.show_points }
  @pay_cheer(@show.judge(parade_before, @neighborhood.parade))
  prove marshals_were_paid(old self, self, kept.values())
  prove every name, before in old @neighborhood.walkers {
    is_step(before, with_load(@neighborhood.walkers[name], before.load), news.get(name), @parade())
  }

  events
}

spec fn with_load(walker: Walker, load: Load) -> Walker { Walker { ..walker, load } }

// The place at whose door a walk ended on this beat. Passing a door doesn't count.
spec fn end_of_walk(before: Walker, after: Walker) -> Place? {
  if before.spot is :pavement(_)
      and before.legs.first() is some(:walk(place))
      and after.spot == :pavement(place.door()) {
    place
  } else {
    none
  }
}

// Moves the parade and the walkers. Returns what each achieved, and the promises that this ended.
fn Game.move_on(edit self) -> (Map<Text, Progress>, Map<Text, Promise>) {
  claim @beat == old @beat + 1 and @parade() == (old self).parade().next()
  claim every name: Text {
    @neighborhood.walkers.has(name) == (old @neighborhood.walkers).has(name)
  }

  claim every name, before in old @neighborhood.walkers {
    is_step(before, @neighborhood.walkers[name], result.0.get(name), @parade())
      and @neighborhood.walkers[name].load == before.load
      and place_reached(result.0.get(name)) == end_of_walk(before, @neighborhood.walkers[name])
  }

  claim every name: Text {
    @promises.get(name)
      == if place_reached(result.0.get(name)) is none { (old @promises).get(name) } else { none }
  }

  claim every name, _ in old @promises {
    if place_reached(result.0.get(name)) is some(place) {
      @players[name].role is :resident(errand) and place == errand.to
    }
  }

  claim every name: Text {
    @on_route_since.get(name)
      == if place_reached(result.0.get(name)) is none {
        (old @on_route_since).get(name)
      } else {
        none
      }
  }

  claim result.1.values() == (old @promises).filter((name, _) => not @promises.has(name)).values()

  spec parade_before = @parade()
  @beat += 1
  news = @neighborhood.tick()
  prove every name, promise in @promises {
    @players[name].role is :resident(errand)
      and if news.get(name) is some(:arrived(place)) {
        place == errand.to
      } else {
        is_on_course(@neighborhood.walkers[name], errand, @neighborhood.parade, promise.due - @beat)
      }
  } by {
    if @players[name].role is :resident(errand) {
      stays_on_course(
        (old @neighborhood.walkers)[name],
        @neighborhood.walkers[name],
        news.get(name),
        errand,
        parade_before,
        promise.due - old @beat,
      )
    }
  }

  kept = @promises.filter((name, _) => news.get(name) is some(:arrived(_)))
  @promises.retain((name, _) => not kept.has(name))
  @on_route_since.retain((name, _) => news.get(name) is not some(:arrived(_)))
  (news, kept)
}

spec fn place_reached(progress: Progress?) -> Place? {
  if progress is some(:arrived(place)) { place } else { none }
}
