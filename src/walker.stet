// One pedestrian, and what they do on each beat.
import ./forecast { is_gap, stays_clear }
import ./parade { Parade }
import ./pavement
import ./town { Cell, Crossing, Load, Place }

// `cross` is a walk to the curb, a wait for a gap that lasts, and then the crossing itself.
pub type Leg = cross(Crossing) | walk(Place)

// `beats_left` counts this beat, and the walker is on the far curb one beat after the last.
pub data Passage { crossing: Crossing, far_curb: Cell, beats_left: Size } where beats_left >= 1

pub type Spot = pavement(Cell) | street(Passage)

pub type Progress = waiting(Crossing) | stepped_out(Crossing) | crossed(Crossing) | arrived(Place)

pub data Walker {
  spot: Spot,
  load: Load = :nothing,
  legs: List<Leg> = [],
  is_waiting: Bool = false,  // at a curb, for a gap
}

pub fn Walker.cell(self) -> Cell {
  match @spot {
    :pavement(cell) => cell
    :street(passage) => passage.crossing.cell()
  }
}

pub fn Walker.waits_at(self) -> Crossing? {
  if @is_waiting and @legs.first() is some(:cross(crossing)) { crossing } else { none }
}

// Where the walker can set out from, and in how many beats, since nobody turns back in the street.
pub fn Walker.footing(self) -> (Cell, Int) {
  claim result.1 >= 0

  match @spot {
    :pavement(cell) => (cell, 0)
    :street(passage) => (passage.far_curb, passage.beats_left)
  }
}

// Whether each leg begins on the block where the one before it ends.
pub spec fn legs_join(legs: [Leg], from: Cell) -> Bool {
  match legs.first() {
    none => true
    some(:cross(crossing)) =>
      pavement.approach(crossing, from) is some(approach) and legs_join(legs[1..], approach.far)
    some(:walk(place)) =>
      pavement.distance(place.door(), from) is not none and legs_join(legs[1..], from)
  }
}

pub fn Walker.can_take(self, legs: [Leg]) -> Bool {
  claim result == legs_join(legs, @footing().0)

  var cell = @footing().0
  for index, leg in legs {
    invariant legs_join(legs, @footing().0) == legs_join(legs[index..], cell)

    match leg {
      :cross(crossing) => cell = pavement.approach(crossing, cell)?.far else return false
      :walk(place) => if pavement.steps_to(place.door(), cell) is none { return false }
    }
  }

  true
}

// Whether the parade will keep off the walker until they're across.
pub spec fn is_safe(walker: Walker, parade: Parade) -> Bool {
  if walker.spot is :street(passage) { is_gap(parade, passage.crossing, 0, passage.beats_left) }
}

// Whether a walker did just what their plans called for on one beat, and `progress` says so.
pub spec fn is_step(before: Walker, after: Walker, progress: Progress?, parade: Parade) -> Bool {
  opaque

  is_leg_done = progress is some(:stepped_out(_)) or progress is some(:arrived(_))
  after.load == before.load
    and (if is_leg_done {
      before.legs.size > 0 and after.legs == before.legs[1..]
    } else {
      after.legs == before.legs
    })
    and match before.spot {
      :street(passage) => is_step_across(passage, after.spot, progress)
      :pavement(cell) => match before.legs.first() {
        none => after.spot == before.spot and progress is none
        some(:walk(place)) => is_step_to_door(cell, place, after.spot, progress)
        some(:cross(crossing)) =>
          is_step_to_cross(cell, crossing, before.load, after.spot, progress, parade)
      }
    }
}

spec fn is_step_across(from: Passage, to: Spot, progress: Progress?) -> Bool {
  if from.beats_left == 1 {
    return to == :pavement(from.far_curb) and progress == :crossed(from.crossing)
  }

  to is :street(passage)
    and passage.crossing == from.crossing
    and passage.far_curb == from.far_curb
    and passage.beats_left == from.beats_left - 1
    and progress is none
}

spec fn is_step_to_door(from: Cell, place: Place, to: Spot, progress: Progress?) -> Bool {
  to is :pavement(cell)
    and pavement.is_step_toward(place.door(), from, cell)
    and if cell == place.door() { progress == :arrived(place) } else { progress is none }
}

spec fn is_step_to_cross(
  from: Cell,
  crossing: Crossing,
  load: Load,
  to: Spot,
  progress: Progress?,
  parade: Parade,
) -> Bool {
  approach = pavement.approach(crossing, from) else return false
  if from != approach.near {
    to is :pavement(cell)
      and pavement.is_step_toward(approach.near, from, cell)
      and progress is none
  } else if is_gap(parade, crossing, 0, load.beats) {
    to == :street(Passage { crossing, far_curb: approach.far, beats_left: load.beats })
      and progress == :stepped_out(crossing)
  } else {
    to == :pavement(from) and (progress is none or progress == :waiting(crossing))
  }
}

// Moves the walker on by a beat. The parade has already made its move.
pub fn Walker.step(edit self, parade: Parade) -> Progress? {
  // Someone in the street stays there for exactly the time that they had left.
  claim if old @spot is :street(before) {
    match @spot {
      :street(passage) => passage == Passage { ..before, beats_left: passage.beats_left }
        and passage.beats_left == before.beats_left - 1
      :pavement(cell) => cell == before.far_curb and before.beats_left == 1
    }
  }

  // Nobody steps out unless the gap lasts for as long as their load takes.
  claim if old @spot is :pavement(_) and @spot is :street(passage) {
    passage.beats_left == old @load.beats and is_safe(self, parade)
  }

  // Anyone else stands, or moves to the next cell of pavement, and so never passes over a street.
  claim if old @spot is :pavement(from) and @spot is :pavement(to) {
    to == from or (pavement.are_adjacent(from, to) and town.is_pavement(to))
  }

  // They step out only from one of a crossing's curbs, and head for the other.
  claim if old @spot is :pavement(from) and @spot is :street(passage) {
    passage.crossing.curbs() == (from, passage.far_curb)
      or passage.crossing.curbs() == (passage.far_curb, from)
  }

  claim is_step(old self, self, result, parade)

  // Plans that join up still do, so the next step can be taken too.
  proved require legs_join(@legs, @footing().0)
  claim never panics
  claim legs_join(@legs, @footing().0) by {
    if old @spot is :pavement(from) and @spot is :pavement(to) {
      legs_join_nearby(old @legs, from, to)
    }
  }

  match @spot {
    :street(passage) if passage.beats_left > 1 => {
      @spot = :street(Passage { ..passage, beats_left: passage.beats_left - 1 })
      none
    }
    :street(passage) => {
      @spot = :pavement(passage.far_curb)
      :crossed(passage.crossing)
    }
    :pavement(cell) => match try @legs.first() {
      :walk(place) => @walk(cell, place)
      :cross(crossing) => @cross(cell, crossing, parade)
    }
  }
}

fn Walker.walk(edit self, from: Cell, place: Place) -> Progress? {
  proved require pavement.distance(place.door(), from) is not none

  cell = pavement.step_toward(place.door(), from)
  @spot = :pavement(cell)
  if cell != place.door() { return none }
  @legs.remove(0)
  :arrived(place)
}

fn Walker.cross(edit self, from: Cell, crossing: Crossing, parade: Parade) -> Progress? {
  approach = pavement.approach(crossing, from) else panic("legs are checked as they're given")
  if from != approach.near {
    @spot = :pavement(pavement.step_toward(approach.near, from))
    return none
  }

  if not stays_clear(parade, crossing, @load.beats) {
    was_waiting = replace(edit @is_waiting, true)
    return if was_waiting { none } else { :waiting(crossing) }
  }

  @spot = :street(Passage { crossing, far_curb: approach.far, beats_left: @load.beats })
  @is_waiting = false
  @legs.remove(0)
  :stepped_out(crossing)
}

proof fn legs_join_nearby(legs: [Leg], from: Cell, to: Cell) {
  require pavement.share_a_block(from, to)

  claim legs_join(legs, from) == legs_join(legs, to)

  match legs.first() {
    some(:cross(crossing)) => pavement.same_far_curb(crossing, from, to)
    some(:walk(_)) => legs_join_nearby(legs[1..], from, to)
    none => {}
  }
}
