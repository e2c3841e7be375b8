// Judges the show as the crowd sees it, and rewards a long run without a break.
import ./parade { Act, Parade, Unit }
import ./town

// The gap in front of the mayor doesn't count, since that's where the parade begins.
const widest_gap = 7
const most_standing = 3

const beats_per_cheer = 10
const loudest_cheer = 5

pub type Flaw = hole(before: Act) | split(before: Act) | standstill

// Whether the unit is at most 7 paces behind the one ahead, and went the same way if it's in a
// fork.
spec fn keeps_up(unit: Unit, ahead: Unit) -> Bool {
  town.paces_between(unit.front, ahead.front) - ahead.act.length <= 7
    and if town.fork_at(unit.front) is some(fork) { unit.way_at(fork) == ahead.way_at(fork) }
}

// Whether every unit behind the mayor has kept up over a beat, and fewer than four stood still.
// It looks only at where the units were and are, since the crowd can't see their orders.
pub spec fn looks_unbroken(before: Parade, after: Parade) -> Bool {
  (every index in 1..after.units.size { keeps_up(after.units[index], after.units[index - 1]) })
    and before.units.count(unit => after.unit(unit.act).front == unit.front) < 4
}

// What broke the show on the beat between `before` and `after`, if anything did.
pub fn flaw(before: Parade, after: Parade) -> Flaw? {
  claim (result is none) == looks_unbroken(before, after)

  for unit in after.units[1..] {
    ahead = after.ahead_of(unit.act)
    if unit.gap_to(ahead) > widest_gap { return :hole(unit.act) }
    if town.fork_at(unit.front) is some(fork) and unit.way_at(fork) != ahead.way_at(fork) {
      return :split(unit.act)
    }
  }

  standing = before.units.count(unit => after.unit(unit.act).front == unit.front)
  if standing > most_standing { :standstill } else { none }
}

// `streak` counts the beats since the show was last broken.
pub type Show { pub readonly streak: Size = 0, pub readonly flaw: Flaw? = none }

pub fn Show.new() -> Show { Show {} }

// What the crowd pays on this beat of an unbroken run: 1 on the 10th, 2 on the 20th, and up to 5.
pub spec fn cheer_for(streak: Int) -> Int {
  if streak > 0 and streak % 10 == 0 { min(streak / 10, 5) } else { 0 }
}

// Judges one beat, and returns the points that every player gets for it.
pub fn Show.judge(edit self, before: Parade, after: Parade) -> Int {
  claim @streak == if looks_unbroken(before, after) { old @streak + 1 } else { 0 }
  claim (@flaw is none) == (@streak > 0)
  claim result == cheer_for(@streak)

  @flaw = flaw(before, after)
  @streak = if @flaw is none { @streak + 1 } else { 0 }
  if @streak % beats_per_cheer == 0 { min(@streak / beats_per_cheer, loudest_cheer) } else { 0 }
}
