// The town, which never changes: the parade's circuit, the crossings, and the places on its blocks.

pub const width = 27
pub const height = 15

// The length of the circuit, whichever streets the parade takes.
pub const lap = 70

pub data Cell { x: Int, y: Int }

// How far round the circuit something is. Each pace is one cell.
pub type Pace = Int where 0 <= it < lap

// At a fork the circuit splits into two equally long streets, which go round a block and meet
// again.
pub type Way = outer | inner

pub table Fork | first: Pace | last: Pace {
  bakery       | 15          | 26
  library      | 53          | 64
}

// The only places where a pedestrian may cross. A crossing has a `way` if it's in a fork.
pub table Crossing | pace: Pace | way: Way? = none {
  a                | 4
  b                | 11
  c                | 18         | :outer
  d                | 24         | :outer
  e                | 16         | :inner
  f                | 23         | :inner
  g                | 30
  h                | 44
  i                | 56         | :outer
  j                | 63         | :outer
  k                | 55         | :inner
  l                | 61         | :inner
}

// What a pedestrian has with them, and how many beats they spend in the street to get across.
pub table Load | beats: Int {
  nothing      | 2
  cake         | 5
  grandparent  | 8
}

pub table Place | x: Int | y: Int {
  bakery        | 19     | 5
  square        | 8      | 5
  chapel        | 19     | 10
  library       | 4      | 10
  school        | 8      | 0
  station       | 14     | 14
  park          | 22     | 14
}

const outer_street: List<Cell> =
  street_through([(2, 2), (24, 2), (24, 12), (18, 12), (18, 9), (13, 9), (13, 12), (2, 12)])

const inner_street: List<Cell> = street_through([
  (2, 2),
  (16, 2),
  (16, 7),
  (24, 7),
  (24, 12),
  (18, 12),
  (18, 9),
  (13, 9),
  (13, 12),
  (10, 12),
  (10, 7),
  (2, 7),
])

// Returns each cell of a loop that joins the corners by straight lines.
fn street_through(corners: [(Int, Int)]) -> List<Cell> {
  var cells = List<Cell>()
  for index, corner in corners {
    (x, y) = corners[(index + 1) % corners.size]
    var cell = Cell { x: corner.0, y: corner.1 }
    while cell != Cell { x, y } {
      cells.push(cell)
      cell = Cell { x: cell.x + (x - cell.x).sign(), y: cell.y + (y - cell.y).sign() }
    }
  }

  cells
}

// Outside the forks, both ways give the same cell.
pub fn street_cell(pace: Pace, way: Way) -> Cell {
  match way {
    :outer => outer_street[pace]
    :inner => inner_street[pace]
  }
}

pub fn is_pavement(cell: Cell) -> Bool {
  0 <= cell.x < width
    and 0 <= cell.y < height
    and not outer_street.has(cell)
    and not inner_street.has(cell)
}

// The parade's rules speak of paces and ways. This carries them over to cells on the map.
pub proof fn cells_match_paces(pace: Pace, other_pace: Pace) {
  claim every way: Way {
    every other_way: Way {
      (street_cell(pace, way) == street_cell(other_pace, other_way))
        == (pace == other_pace and (way == other_way or fork_at(pace) is none))
    }
  }
}

pub fn fork_at(pace: Pace) -> Fork? {
  Fork.all.first_where(fork => fork.first <= pace <= fork.last)
}

pub fn Place.door(self) -> Cell {
  claim is_pavement(result)

  Cell { x: @x, y: @y }
}

pub fn Crossing.letter(self) -> Text { @name.upper_ascii() }

pub fn Crossing.cell(self) -> Cell { street_cell(@pace, @way else :outer) }

// The cells on each side of the street, where pedestrians wait.
pub fn Crossing.curbs(self) -> (Cell, Cell) {
  claim is_pavement(result.0) and is_pavement(result.1)

  Cell { x, y } = @cell()
  if street_cell(@pace + 1, @way else :outer).y == y {
    (Cell { x, y: y - 1 }, Cell { x, y: y + 1 })
  } else {
    (Cell { x: x - 1, y }, Cell { x: x + 1, y })
  }
}

// How far the parade marches to get from one pace to the other.
pub fn paces_between(from: Pace, to: Pace) -> Pace {
  claim (from + result) % lap == to

  if to >= from { to - from } else { to - from + lap }
}
