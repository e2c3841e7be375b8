// Getting about on foot. The circuit's streets cut the town into blocks, and within a block a
// pedestrian walks freely, one cell on each beat.
import ./town { Cell, Crossing, Place, Way }

// For each door and curb, the steps to it from every cell of its block.
const distances: Distances = Distances {
  to: Map.of(landmarks(), cell => (cell, spread_from(cell))),
}

// The build checks these of the whole table, so that proofs can rely on them.
type Distances { to: Map<Cell, Map<Cell, Size>> }
  where has_every_curb(to), every landmark, block in to { is_a_whole_block(landmark, block) }

fn has_every_curb(to: Map<Cell, Map<Cell, Size>>) -> Bool {
  Crossing.all.all(crossing => to.has(crossing.curbs().0) and to.has(crossing.curbs().1))
}

// Whether it's all pavement, has no more pavement next to it, and counts down to the landmark.
fn is_a_whole_block(landmark: Cell, block: Map<Cell, Size>) -> Bool {
  block.get(landmark) == 0 and every cell, steps in block {
    town.is_pavement(cell)
      and (steps == 0) == (cell == landmark)
      and neighbors(cell).all(next => block.has(next) or not town.is_pavement(next))
      and (steps == 0 or neighbors(cell).any(next => block.get(next) == steps - 1))
  }
}

pub spec fn are_adjacent(a: Cell, b: Cell) -> Bool { (a.x - b.x).abs() + (a.y - b.y).abs() == 1 }

// Whether the same doors and curbs are within a walk of both cells.
pub spec fn share_a_block(a: Cell, b: Cell) -> Bool {
  every _, block in distances.to { block.has(a) == block.has(b) }
}

proof fn neighbors_share_a_block(a: Cell, b: Cell) {
  require are_adjacent(a, b), town.is_pavement(a), town.is_pavement(b)

  claim share_a_block(a, b)

  prove neighbors(a).has(b) and neighbors(b).has(a)
}

fn landmarks() -> List<Cell> {
  curbs = Crossing.all.map(crossing => crossing.curbs())
  Place.all.map(place => place.door()) + curbs.map(pair => pair.0) + curbs.map(pair => pair.1)
}

fn neighbors(cell: Cell) -> [Cell; 4] {
  Cell { x, y } = cell
  [Cell { x: x + 1, y }, Cell { x: x - 1, y }, Cell { x, y: y + 1 }, Cell { x, y: y - 1 }]
}

fn spread_from(landmark: Cell) -> Map<Cell, Size> {
  var street = Set<Cell>()
  for way in Way.all {
    for pace in 0..town.lap { street.add(town.street_cell(pace, way)) }
  }

  var steps = Map<Cell, Size>(), queue = Deque<Cell>()
  steps[landmark] = 0
  queue.push_back(landmark)
  while queue.pop_front() is some(cell) {
    for next in neighbors(cell) {
      is_in_town = 0 <= next.x < town.width and 0 <= next.y < town.height
      if not is_in_town or street.has(next) or steps.has(next) { continue }
      steps[next] = steps[cell] + 1
      queue.push_back(next)
    }
  }

  steps
}

// The same as `steps_to`, but with a value for any cell, as a claim needs.
pub spec fn distance(landmark: Cell, from: Cell) -> Int? {
  claim if result is some(steps) { steps >= 0 and (steps == 0) == (from == landmark) }

  block = distances.to.get(landmark) else return none
  block.get(from)
}

// The length of the walk to a door or a curb, or none if that's on another block.
pub fn steps_to(landmark: Cell, from: Cell) -> Size? { distances.to[landmark].get(from) }

// Whether `to` is the next cell of pavement, and one step nearer, unless `from` was there already.
pub spec fn is_step_toward(landmark: Cell, from: Cell, to: Cell) -> Bool {
  if from == landmark { return to == from }
  are_adjacent(from, to)
    and town.is_pavement(to)
    and share_a_block(from, to)
    and distance(landmark, from) is some(steps)
    and distance(landmark, to) == steps - 1
}

// The next cell on a shortest walk to a door or a curb on this block.
pub fn step_toward(landmark: Cell, from: Cell) -> Cell {
  proved require distance(landmark, from) is not none

  claim never panics
  claim is_step_toward(landmark, from, result) by {
    if from != landmark { neighbors_share_a_block(from, result) }
  }

  if from == landmark { return from }
  prove is_a_whole_block(landmark, distances.to[landmark]) and distances.to[landmark].has(from)
  prove town.is_pavement(from)
  steps = steps_to(landmark, from) else panic("a walk stays on one block")
  neighbors(from).first_where(next => steps_to(landmark, next) == steps - 1)
    else panic("some neighbor is nearer")
}

// How a pedestrian comes to a crossing: `steps` to the near curb, and then over to the far one.
pub data Approach { steps: Size, near: Cell, far: Cell }

// Returns none if neither of the crossing's curbs is on this block.
pub fn approach(crossing: Crossing, from: Cell) -> Approach? {
  claim never panics
  claim if result is some(way) {
    (way.steps == 0) == (from == way.near)
      and distance(way.near, from) == way.steps
      and (crossing.curbs() == (way.near, way.far) or crossing.curbs() == (way.far, way.near))
  }

  prove Crossing.all[Int(crossing)] == crossing
  (one, other) = crossing.curbs()
  if steps_to(one, from) is some(steps) { return Approach { steps, near: one, far: other } }
  Approach { steps: try steps_to(other, from), near: other, far: one }
}

// Someone who is walking to a curb never changes their mind about which one it is.
pub proof fn approach_goes_on(crossing: Crossing, from: Cell, to: Cell) {
  claim if approach(crossing, from) is some(before)
      and from != before.near
      and is_step_toward(before.near, from, to) {
    approach(crossing, to) is some(after)
      and after.steps == before.steps - 1
      and after.near == before.near
      and after.far == before.far
  }
}

pub proof fn same_far_curb(crossing: Crossing, a: Cell, b: Cell) {
  require share_a_block(a, b)

  claim approach(crossing, a)?.far == approach(crossing, b)?.far

  prove Crossing.all[Int(crossing)] == crossing
}

test "a walk goes round a bend in the street, and never over it" {
  square = Place.square.door()
  expect steps_to(Place.chapel.door(), square) == 16
  expect steps_to(Place.school.door(), square) is none
  expect steps_to(Place.station.door(), Cell { x: 15, y: 10 }) == 5
  expect steps_to(Place.chapel.door(), Cell { x: 12, y: 11 }) == 12
}

test "each crossing joins two different blocks" {
  (one, other) = each(Crossing.all).curbs()
  expect steps_to(one, other) is none
}
