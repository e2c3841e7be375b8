// Finds the halt that would help a resident most, by trying each one that a marshal could order.
import ./forecast { Forecast }
import ./game { Game }
import ./parade { Act, HaltBeats, Parade, max_halt_beats }
import ./route { Route }
import ./show
import ./town { Crossing }

const most_listed = 5

// How far ahead a marshal is warned that a halt would break the show.
const warning_beats = 100

// The order `halt {beats} at {before}`, the resident's quickest route once it has been given, and
// the beats by which that beats her quickest route without it.
pub data Offer { beats: HaltBeats, before: Crossing, route: Route, saving: Int, breaks_show: Bool }

// The newest requests, newest first, each with what this unit can offer.
pub fn list(game: Game, act: Act) -> List<(Text, Offer?)> {
  names = game.requests.last_items(most_listed).reversed()
  offers = best_for_each(game, act, names)
  List.filled_by(names.size, index => (names[index], offers[index]))
}

// Returns none if no halt saves a beat.
pub fn best(game: Game, act: Act, name: Str) -> Offer? {
  claim if succeeds and result is some(found) { is_sound(found, game, act, name) }

  best_for_each(game, act, [name])[0]
}

// Whether the offer saves something, and its route takes the resident where their errand leads once
// its halt has been ordered.
pub spec fn is_sound(offer: Offer, game: Game, act: Act, name: Text) -> Bool {
  offer.saving >= 1
    and game.neighborhood.walkers.get(name) is some(walker)
    and game.players.get(name)?.role is some(:resident(errand))
    and offer.route.destination == errand.goal(walker.load)
    and game.parade()
      .with_order(act, game.halt_order(act, offer.beats, offer.before)) returns ordered
    and route.leads_there(offer.route, route.footing_of(walker), ordered, walker.load)
}

// Most of the work is in forecasting each halt. So the residents share those forecasts, which end
// when the last of them would have arrived anyway.
fn best_for_each(game: Game, act: Act, names: [Text]) -> List<Offer?> {
  claim if succeeds {
    result.size == names.size and every index, found in result {
      if found is some(offer) { is_sound(offer, game, act, names[index]) }
    }
  }

  unhelped = names.map(name => game.route_for(name, none))
  length = unhelped.map(route => route.arrives).max() else return []
  var offers = List<Offer?>.filled(names.size, none)

  // In this order, a tie goes to the shorter halt, and then to the earlier letter.
  for beats in 1..=max_halt_beats {
    for before in Crossing.all {
      order = game.halt_order(act, beats, before)
      ordered = game.parade().with_order(act, order) catch _ { continue }
      outlook = Forecast(ordered, length)
      for index, name in names {
        route = route.quickest_in(outlook, game.walker_of(name), unhelped[index].destination)
          else continue
        saving = unhelped[index].arrives - route.arrives
        if saving <= (offers[index]?.saving else 0) { continue }

        // This looks at every resident, so it's left until the halt is known to be the best so far.
        game.check_order(act, order) catch _ { break }
        breaks_show = would_break_show(game.parade(), ordered)
        offers[index] = Offer { beats, before, route, saving, breaks_show }
      }
    }
  }

  offers
}

// Whether the show would soon be broken on a beat on which, without the order, it would be whole.
fn would_break_show(standing: Parade, ordered: Parade) -> Bool {
  var without = standing, with_order = ordered
  for _ in 0..warning_beats {
    was_without = replace(edit without, without.next())
    was_with_order = replace(edit with_order, with_order.next())
    if show.flaw(was_with_order, with_order) is not none
        and show.flaw(was_without, without) is none {
      return true
    }
  }

  false
}
