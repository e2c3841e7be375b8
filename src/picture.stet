// Draws the town as text, with two characters for each cell.
import ./town { Cell, Crossing, Place, Way }

type Canvas { rows: List<List<u8>> }

fn Canvas.write(edit self, cell: Cell, text: Str) {
  for offset, byte in text.bytes { @rows[cell.y][2 * cell.x + offset] = byte }
}

pub fn draw() -> List<Text> {
  var canvas = Canvas { rows: List.filled(town.height, List.filled(2 * town.width, u8(' '))) }
  for way in Way.all {
    for pace in 0..town.lap { canvas.write(town.street_cell(pace, way), ".") }
  }

  for place in Place.all { canvas.write(place.door(), "+{place.name}") }

  for crossing in Crossing.all {
    (near, far) = crossing.curbs()
    canvas.write(crossing.cell(), if near.x == far.x { "|" } else { "-" })
    for curb in [near, far] { canvas.write(curb, crossing.letter()) }
  }

  canvas.rows.map(row => row.trim_end().utf8_lossy())
}
