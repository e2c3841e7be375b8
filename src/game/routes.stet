// A resident's plans, which are either their own or a suggested route.
part of game

// The route leads to the place that's given, or else to where the resident's errand does.
pub fn Game.route_for(self, name: Str, place: Place?) -> Route {
  // It's planned for this resident's spot and load, and for the parade as it is.
  claim if succeeds {
    @neighborhood.walkers.get(name) is some(resident)
      and route.leads_there(result, route.footing_of(resident), @parade(), resident.load)
      and @players[name].role is :resident(errand)
      and result.destination
        == (place else if resident.load == :nothing { errand.from } else { errand.to })
  }

  walker = @walker_of(name)
  destination = place else @errand_of(name).goal(walker.load)
  route.quickest(@parade(), walker, destination) else fail Refusal.no_route
}

// A `cross` for the crossing that a resident is on would take them straight back. A route may mean
// that, so `direct` allows it, but someone who types it has only repeated themselves.
pub fn Game.check_is_not_crossing(self, name: Str, crossing: Crossing) {
  if @walker_of(name).spot is :street(passage) and passage.crossing == crossing {
    fail Refusal.already_crossing(crossing)
  }
}

// Replaces a resident's plans, and so ends any promise to them.
pub fn Game.direct(edit self, name: Str, legs: [Leg]) {
  claim leaves_the_rest_alone(old self, self, name)

  // Any plans that a resident can carry out become theirs.
  claim succeeds
    == ((old @neighborhood.walkers).get(name) is some(walker)
      and legs_join(legs, walker.footing().0))
  claim if succeeds { @neighborhood.walkers[name].legs == legs }

  claim every other: Text {
    @promises.get(other)
      == if succeeds and other == name { none } else { (old @promises).get(other) }
  }

  if not @neighborhood.walkers.has(name) { fail Refusal.not_a_resident }
  @neighborhood.direct(name, legs) catch refusal { fail Refusal.street(refusal) }
  @promises.swap_remove(name)
  @on_route_since.swap_remove(name)
}

// As `direct`, but any order that's abandoned by now will stay for as long as the route needs it.
fn Game.set_on_route(edit self, name: Str, route: Route) {
  claim leaves_the_rest_alone(old self, self, name)
  claim every other: Text {
    if other != name { @promises.get(other) == (old @promises).get(other) }
  }

  @direct(name, route.legs())
  @on_route_since[name] = @era
}

// Whether the route is the resident's plan, and no marshal has left since it became so.
spec fn is_set_on(game: Game, name: Text, taken: Route) -> Bool {
  game.neighborhood.walkers.get(name) is some(walker)
    and route.are_legs_of(walker.legs, taken)
    and game.on_route_since.get(name) == game.era
}

// Sets a resident on the suggested route. A promise is kept if that leads to the errand's end.
pub fn Game.follow(edit self, name: Str, place: Place?) -> Route {
  claim leaves_the_rest_alone(old self, self, name)
  claim every other: Text {
    @promises.get(other)
      == if succeeds and other == name and is_detour(old self, name, place) {
        none
      } else {
        (old @promises).get(other)
      }
  }

  claim if succeeds {
    is_set_on(self, name, result) and @is_on_best_route(name, place)
  }

  route = @route_for(name, place)
  promise = if route.destination == @errand_of(name).to { @promises.get(name) } else { none }
  @set_on_route(name, route)
  if promise is some(kept) {
    if @beat + route.arrives > kept.due { panic("the quickest route is no slower than the last") }
    proof deadline.route_is_in_time(@neighborhood.walkers[name], route, @parade(), kept.due - @beat)
    @promises[name] = kept
  }

  route
}

pub spec fn Game.is_on_best_route(self, name: Text, place: Place?) -> Bool {
  @route_for(name, place) returns best and is_set_on(self, name, best)
}

// Whether a place is named, and it isn't the end of the resident's errand.
spec fn is_detour(game: Game, name: Text, place: Place?) -> Bool {
  game.players.get(name)?.role is some(:resident(errand)) and (place else errand.to) != errand.to
}
