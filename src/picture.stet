// Draws the town as text, with two characters for each cell.
import ./neighborhood { Neighborhood }
import ./parade { Unit }
import ./town { Cell, Crossing, Place, Way }

type Canvas { rows: List<List<u8>> }

fn Canvas.write(edit self, cell: Cell, text: Str) {
  for offset, byte in text.bytes { @rows[cell.y][2 * cell.x + offset] = byte }
}

// A unit is drawn as its number, with an arrow at its front, or a ! if it has been halted.
fn Canvas.draw_unit(edit self, unit: Unit) {
  number = Int(unit.act)
  for back in 1..unit.act.length {
    @write(unit.cell_at((unit.front - back).floor_mod(town.lap)), "{number}{number}")
  }

  front = unit.cell_at(unit.front)
  behind = unit.cell_at((unit.front - 1).floor_mod(town.lap))
  label = match (front.x - behind.x, front.y - behind.y) {
    _ if unit.is_halted() => "{number}!"
    (1, _) => "{number}>"
    (-1, _) => "<{number}"
    (_, 1) => "{number}v"
    else => "{number}^"
  }

  @write(front, label)
}

// The viewer is drawn as @, and other residents as &.
pub fn draw(neighborhood: Neighborhood, viewer: Str?) -> List<Text> {
  var canvas = Canvas { rows: List.filled(town.height, List.filled(2 * town.width, u8(' '))) }
  for way in Way.all {
    for pace in 0..town.lap { canvas.write(town.street_cell(pace, way), ".") }
  }

  for place in Place.all { canvas.write(place.door(), "+{place.name}") }

  for crossing in Crossing.all {
    (near, far) = crossing.curbs()
    canvas.write(crossing.cell(), if near.x == far.x { "|" } else { "-" })
    for curb in [near, far] { canvas.write(curb, crossing.letter()) }
  }

  for unit in neighborhood.parade.units { canvas.draw_unit(unit) }
  for _, walker in neighborhood.walkers { canvas.write(walker.cell(), "&") }
  if viewer is some(name) and neighborhood.walkers.get(name) is some(walker) {
    canvas.write(walker.cell(), "@")
  }

  canvas.rows.map(row => row.trim_end().utf8_lossy())
}

test "a resident who is crossing is drawn in the street" {
  var neighborhood = Neighborhood()
  neighborhood.add_walker("ann", :square)
  neighborhood.direct("ann", [:cross(:b)])
  for _ in 0..9 { _ = neighborhood.tick() }

  Cell { x, y } = Crossing.b.cell()
  expect draw(neighborhood, "ann")[y][2 * x] == '@'
  expect draw(neighborhood, none)[y][2 * x] == '&'
}
