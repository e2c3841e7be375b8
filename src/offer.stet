// Finds the halt that would help a resident most, by trying each one that a marshal could order.
import ./game { Game }
import ./parade { Act, HaltBeats, Parade, max_halt_beats }
import ./route { Route }
import ./show
import ./town { Crossing }

const most_listed = 5

// How far ahead a marshal is warned that a halt would break the show.
const warning_beats = 100

// The order `halt {beats} at {before}`, the resident's quickest route once it has been given, and
// the beats by which that beats her quickest route without it.
pub data Offer { beats: HaltBeats, before: Crossing, route: Route, saving: Int, breaks_show: Bool }

// The newest requests, newest first, each with what this unit can offer.
pub fn list(game: Game, act: Act) -> List<(Text, Offer?)> {
  game.requests.last_items(most_listed).reversed().map(name => (name, best(game, act, name)))
}

// Returns none if no halt saves a beat.
pub fn best(game: Game, act: Act, name: Str) -> Offer? {
  walker = game.walker_of(name)
  unhelped = game.route_for(name, none)
  var best: Offer? = none

  // In this order, a tie goes to the shorter halt, and then to the earlier letter.
  for beats in 1..=max_halt_beats {
    for before in Crossing.all {
      ordered = game.parade_after(act, game.halt_order(act, beats, before)) catch _ { continue }
      route = route.quickest(ordered, walker, unhelped.destination) else continue
      saving = unhelped.arrives - route.arrives
      if saving > (best?.saving else 0) {
        best = Offer {
          beats,
          before,
          route,
          saving,
          breaks_show: breaks_show(game.parade(), ordered),
        }
      }
    }
  }

  best
}

// Whether the show would soon be broken on a beat on which, without the order, it would be whole.
fn breaks_show(standing: Parade, ordered: Parade) -> Bool {
  var without = standing, with_order = ordered
  for _ in 0..warning_beats {
    was_without = replace(edit without, without.next())
    was_with_order = replace(edit with_order, with_order.next())
    if show.flaw(was_with_order, with_order) is not none
        and show.flaw(was_without, without) is none {
      return true
    }
  }

  false
}
