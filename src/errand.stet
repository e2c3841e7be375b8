// Deals errands, each of which has the parade in its way.
import random { Rng }
import ./parade { Parade }
import ./town { Load, Place }

pub table Kind | load: Load   | points: Int {
  delivery     | :cake        | 20
  escort       | :grandparent | 30
}

pub data Errand { kind: Kind, from: Place, to: Place }

// Where someone with this load has to go next.
pub fn Errand.goal(self, load: Load) -> Place {
  if load == :nothing { @from } else { @to }
}

// A fork's block is inside the parade's loop while the parade goes round it by the outer street.
fn is_inside(place: Place, parade: Parade) -> Bool {
  mayor = parade.unit(:mayor)
  match place {
    :square | :chapel => true
    :school | :station | :park => false
    :bakery => mayor.way_at(:bakery) == :outer
    :library => mayor.way_at(:library) == :outer
  }
}

// A resident begins with a cake, and then the two kinds take turns.
pub fn deal(edit rng: Rng, parade: Parade, finished: Errand?) -> Errand {
  kind: Kind = if finished?.kind == :delivery { :escort } else { :delivery }
  from: Place = match kind {
    :delivery => :bakery
    :escort => pick(edit rng, place => place != :bakery and place != finished?.to)
  }

  to = pick(
    edit rng,
    place => place != :bakery and is_inside(place, parade) != is_inside(from, parade),
  )
  Errand { kind, from, to }
}

fn pick(edit rng: Rng, is_wanted: fn(Place) -> Bool) -> Place {
  rng.choice(Place.all.filter(is_wanted))
    else panic("each side of the parade always has two places")
}

test "an errand starts somewhere new, and ends on the other side of the parade" (
  seed: u32,
  way: town.Way,
) {
  var rng = random.new(seed), parade = Parade(), finished: Errand? = none
  for count in 0..10 {
    errand = deal(edit rng, parade, finished)
    expect errand.kind == if count % 2 == 0 { :delivery } else { :escort }
    expect (errand.from == :bakery) == (errand.kind == :delivery)
    expect errand.from != finished?.to
    expect is_inside(errand.from, parade) != is_inside(errand.to, parade)

    finished = errand
    parade = parade.with_order(:mayor, :turn(way))
    for _ in 0..20 { parade = parade.next() }
  }
}
