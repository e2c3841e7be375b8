// The parade: ten units that lap the circuit, and how they move from one beat to the next.
//
// A unit only reacts to the gap that it sees before the beat, so a stop and a restart both travel
// backward. Every unit but the mayor hurries to close a wide gap, so the spare room always ends up
// in front of the mayor, where even the slowest pedestrian can cross.
import ./town { Cell, Crossing, Fork, Pace, Way, lap, paces_between }

// The units, in their marching order.
pub table Act | length: Int {
  mayor       | 2
  brass       | 4
  dragon      | 4
  drums       | 3
  roses       | 3
  pipes       | 3
  castle      | 3
  samba       | 3
  whale       | 3
  fiddles     | 3
}

const unit_count = 10
const usual_gap = 3

pub const max_halt_beats = 8

// How far a unit has to march between two halts.
pub const paces_between_halts = 10

pub type HaltBeats = Int where 1 <= it <= max_halt_beats

// An order to march `after_paces` further, and then stand for `beats`.
pub data Halt { after_paces: Pace, beats: HaltBeats }

// `go` calls off a halt. The last two have no command, and are for when a marshal has left. Calling
// off both a halt and a turn is one order, since it may be safe when neither is by itself.
pub type Order = halt(Halt) | go | turn(Way) | call_off_turn | call_off_both

pub type Refusal = already_halted | too_soon(paces_owed: Int) | no_halt

pub type Unit {
  pub readonly act: Act,
  pub readonly front: Pace,
  pub readonly halt: Halt? = none,
  pub readonly paces_owed: Pace = 0,  // what it has to march before it may halt again
  pub readonly turn: Way? = none,     // its order for the next fork
  ways: [Way; 2] = [:inner, :outer],  // the street that it last took at each fork
}
  // By the time that it reaches a planned halt, the unit will have marched what it owes.
  claim if @halt is some(halt) and halt.after_paces > 0 { halt.after_paces >= @paces_owed }

pub fn Unit.way_at(self, fork: Fork) -> Way { @ways[Int(fork)] }

// The fork that the unit's front will enter next.
pub fn Unit.next_fork(self) -> Fork {
  if Fork.bakery.first <= @front < Fork.library.first { :library } else { :bakery }
}

pub fn Unit.is_halted(self) -> Bool { @halt is some(halt) and halt.after_paces == 0 }

// Whether any part of the unit is this far round the circuit.
pub fn Unit.spans(self, pace: Pace) -> Bool { paces_between(pace, @front) < @act.length }

// The cell in which the unit passes this pace.
pub fn Unit.cell_at(self, pace: Pace) -> Cell {
  town.street_cell(pace, town.fork_at(pace).map(fork => @way_at(fork)) else :outer)
}

pub fn Unit.blocks(self, crossing: Crossing) -> Bool {
  @spans(crossing.pace) and (town.fork_at(crossing.pace).map(fork => @way_at(fork)) == crossing.way)
}

// The number of empty paces between this unit and the one ahead of it.
pub fn Unit.gap_to(self, ahead: Unit) -> Int {
  paces_between(@front, ahead.front) - ahead.act.length
}

pub type Stride = Int where 0 <= it <= 2

// How far the unit moves on the next beat.
pub fn Unit.stride(self, ahead: Unit) -> Stride {
  gap = @gap_to(ahead)
  if gap <= 1 { return 0 }
  wanted: Stride = if gap > usual_gap and @act != :mayor { 2 } else { 1 }
  if @halt is some(halt) { min(wanted, halt.after_paces) } else { wanted }
}

fn Unit.next(self, ahead: Unit) -> Unit {
  claim result.act == @act
  claim paces_between(@front, result.front) == @stride(ahead)

  // A halt counts down on each beat, and then the unit owes its paces.
  claim if @halt is some(halt) and halt.after_paces == 0 {
    (result.halt?.beats else 0) == halt.beats - 1 and result.paces_owed == paces_between_halts
  }

  claim if @is_halted() {
    result.front == @front and (result.is_halted() or result.halt is none)
  }

  // Only marching pays off those paces, so a unit that's stuck in a jam earns nothing.
  spec marched = paces_between(@front, result.front)
  claim if not @is_halted() { result.paces_owed == max(@paces_owed - marched, 0) }

  // A planned halt keeps its spot and its length, and none begins while paces are owed.
  claim if @halt is some(halt) and halt.after_paces > 0 {
    result.halt is some(nearer)
      and nearer.beats == halt.beats
      and nearer.after_paces == halt.after_paces - marched
  }

  claim if @halt is none { result.halt is none }
  claim if result.is_halted() and not @is_halted() { result.paces_owed == 0 }

  // No part of a unit hops to a fork's other street.
  claim every pace: Pace {
    if @spans(pace) and town.fork_at(pace) is some(fork) { result.way_at(fork) == @way_at(fork) }
  }

  stride = @stride(ahead)
  var unit = Unit {
    ..self,
    front: (@front + stride) % lap,
    paces_owed: max(@paces_owed - stride, 0),
  }

  // Without an order of its own, a unit follows the one ahead into a fork.
  fork = @next_fork()
  if paces_between(@front, fork.first) <= stride {
    unit.ways[Int(fork)] = @turn else ahead.way_at(fork)
    unit.turn = none
  }

  halt = @halt else return unit
  if halt.after_paces > 0 {
    unit.halt = Halt { ..halt, after_paces: halt.after_paces - stride }
  } else {
    unit.halt = if halt.beats > 1 { Halt { ..halt, beats: halt.beats - 1 } } else { none }
    unit.paces_owed = paces_between_halts
  }

  unit
}

fn Unit.obey(edit self, order: Order) fails Refusal {
  match order {
    :halt(halt) => {
      if @is_halted() { fail Refusal.already_halted }
      if halt.after_paces < @paces_owed { fail Refusal.too_soon(@paces_owed) }
      @halt = halt
    }
    :go | :call_off_both => {
      if @halt is none { fail Refusal.no_halt }
      @halt = none
      if order is :call_off_both { @turn = none }
    }
    :turn(way) => @turn = way
    :call_off_turn => @turn = none
  }
}

// The orders that sum up how the unit's plans have changed, with any halt or `go` first. The unit
// mustn't have moved meanwhile, since marching changes them too.
pub fn Unit.orders_since(self, before: Unit) -> List<Order> {
  var orders = List<Order>()
  if @halt != before.halt {
    orders.push(if @halt is some(halt) { :halt(halt) } else { :go })
  }

  if @turn != before.turn {
    orders.push(if @turn is some(way) { :turn(way) } else { :call_off_turn })
  }

  orders
}

pub spec fn Unit.is_same_but_for_plans(self, other: Unit) -> Bool {
  @act == other.act
    and @front == other.front
    and @paces_owed == other.paces_owed
    and @ways == other.ways
}

// How far behind the mayor's front a unit's front is.
spec fn depth(units: [Unit; unit_count], index: Int) -> Int {
  require 0 <= index < unit_count

  paces_between(units[index].front, units[0].front)
}

pub type Parade { pub readonly units: [Unit; unit_count] }
  // The units are in their marching order, each with at least one empty pace behind it.
  claim every index, unit in @units { Int(unit.act) == index }
  claim every index in 1..unit_count {
    depth(@units, index - 1) + @units[index - 1].act.length < depth(@units, index)
  }
  claim depth(@units, unit_count - 1) + @units[unit_count - 1].act.length < lap

pub fn Parade.new() -> Parade {
  Parade {
    units: [
      Unit { act: :mayor, front: 60 },
      Unit { act: :brass, front: 55 },
      Unit { act: :dragon, front: 48 },
      Unit { act: :drums, front: 41 },
      Unit { act: :roses, front: 35 },
      Unit { act: :pipes, front: 29 },
      Unit { act: :castle, front: 23 },
      Unit { act: :samba, front: 17 },
      Unit { act: :whale, front: 11 },
      Unit { act: :fiddles, front: 5 },
    ],
  }
}

pub fn Parade.unit(self, act: Act) -> Unit { @units[Int(act)] }

// The mayor follows the last unit.
pub fn Parade.ahead_of(self, act: Act) -> Unit { @units[(Int(act) + unit_count - 1) % unit_count] }

pub fn Parade.is_clear(self, crossing: Crossing) -> Bool {
  not @units.any(unit => unit.blocks(crossing))
}

// The parade one beat later.
pub fn Parade.next(self) -> Parade {
  claim never panics

  // Each unit takes its own step, from what it saw before the beat.
  claim every index, unit in @units { result.units[index] == unit.next(@ahead_of(unit.act)) }

  // No unit jumps.
  claim every index, unit in @units { paces_between(unit.front, result.units[index].front) <= 2 }

  var units = @units
  for index, unit in @units { units[index] = unit.next(@ahead_of(unit.act)) }

  Parade { units }
}

// The unit as it will be when its halt begins, if no new order is given.
pub fn Parade.unit_at_halt(self, act: Act) -> Unit {
  require @unit(act).halt is not none

  var future = self
  while not future.unit(act).is_halted() { future = future.next() }
  future.unit(act)
}

// The parade as it would be if the unit were given this order.
pub fn Parade.with_order(self, act: Act, order: Order) -> Parade fails Refusal {
  // An order moves nothing by itself.
  claim if succeeds {
    every index, unit in @units { result.units[index].front == unit.front }
  }

  // A halt can't be stretched, or repeated before the unit has marched what it owes.
  claim if succeeds and order is :halt(halt) {
    not @unit(act).is_halted() and halt.after_paces >= @unit(act).paces_owed
  }

  // Any other order is accepted, unless it calls off a halt that isn't there.
  claim succeeds == match order {
    :halt(halt) => not @unit(act).is_halted() and halt.after_paces >= @unit(act).paces_owed
    :go | :call_off_both => @unit(act).halt is not none
    :turn(_) | :call_off_turn => true
  }

  // It changes that unit's plans as it says. It forgives no paces, and reaches no other unit.
  claim if succeeds {
    result.unit(act) == match order {
      :halt(halt) => Unit { ..@unit(act), halt }
      :go => Unit { ..@unit(act), halt: none }
      :turn(way) => Unit { ..@unit(act), turn: way }
      :call_off_turn => Unit { ..@unit(act), turn: none }
      :call_off_both => Unit { ..@unit(act), halt: none, turn: none }
    }
  }

  claim every other: Act {
    if succeeds and other != act { result.unit(other) == @unit(other) }
  }

  var units = @units
  units[Int(act)].obey(order)
  Parade { units }
}

pub proof fn units_never_overlap(parade: Parade, act: Act, other: Act, pace: Pace) {
  require act != other

  claim not (parade.unit(act).spans(pace) and parade.unit(other).spans(pace))
}

pub proof fn units_never_share_a_cell(
  parade: Parade,
  act: Act,
  pace: Pace,
  other: Act,
  other_pace: Pace,
) {
  require act != other, parade.unit(act).spans(pace), parade.unit(other).spans(other_pace)

  claim parade.unit(act).cell_at(pace) != parade.unit(other).cell_at(other_pace)

  units_never_overlap(parade, act, other, pace)
  town.cells_match_paces(pace, other_pace)
}

pub proof fn never_gridlocks(parade: Parade) {
  require every unit in parade.units { not unit.is_halted() }

  claim any index in 0..unit_count {
    parade.next().units[index].front != parade.units[index].front
  }
}
