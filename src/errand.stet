// Deals errands, each of which has the parade in its way.
import random { Rng }
import ./parade { Parade }
import ./town { Load, Place }

pub table Kind | load: Load   | points: Int {
  delivery     | :cake        | 20
  escort       | :grandparent | 30
}

pub data Errand { kind: Kind, from: Place, to: Place }

// Where someone with this load has to go next.
pub fn Errand.goal(self, load: Load) -> Place {
  if load == :nothing { @from } else { @to }
}

// A fork's block is inside the parade's loop while the parade goes round it by the outer street.
fn is_inside(place: Place, parade: Parade) -> Bool {
  mayor = parade.unit(:mayor)
  match place {
    :square | :chapel => true
    :school | :station | :park => false
    :bakery => mayor.way_at(:bakery) == :outer
    :library => mayor.way_at(:library) == :outer
  }
}

// A resident begins with a cake, and then the two kinds take turns.
pub fn deal(edit rng: Rng, parade: Parade, finished: Errand?) -> Errand {
  claim result.kind == if finished?.kind == :delivery { :escort } else { :delivery }
  claim (result.from == :bakery) == (result.kind == :delivery)

  // So one visit can't both begin and end an errand.
  claim result.from != result.to

  kind: Kind = if finished?.kind == :delivery { :escort } else { :delivery }
  from: Place = match kind {
    :delivery => :bakery
    :escort => pick(edit rng, place => place != :bakery and place != finished?.to)
  }

  to = pick(
    edit rng,
    place => place != :bakery and is_inside(place, parade) != is_inside(from, parade),
  )
  Errand { kind, from, to }
}

fn pick(edit rng: Rng, is_wanted: fn(Place) -> Bool) -> Place {
  rng.choice(Place.all.filter(is_wanted))
    else panic("each side of the parade always has two places")
}
