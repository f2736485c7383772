// Lets tests write a fabric as it looks, with its top row first. A row that ends in "-" has a
// lifeline.
import ./fabric { Cell, Fabric, all_spots }
import ./motifs { Part }
import ./sweater { Sweater }

const legend: List<(Char, Cell)> = [
  ('.', :open), ('b', :knit(:blue)), ('g', :knit(:green)), ('y', :knit(:gold)), ('r', :knit(:red)),
  ('o', :knit(:plain)), ('<', :knit(:cable_left)), ('>', :knit(:cable_right)),
  ('=', :dropped(:plain)), ('*', :knot),
]

pub fn fabric_of(lines: [Str]) -> Fabric {
  var fabric = Fabric {}
  for row, line in lines.reversed() {
    fabric.lifelines[row] = line.ends_with("-")
    for column in 0..9 {
      (_, cell) =
        legend.first_where(entry => entry.0 == Char(line[column])) else panic("no such cell")
      fabric.cells[row][column] = cell
    }
  }

  fabric
}

// Knits the sketch's stitches one at a time, from the hem up.
pub fn sweater_of(lines: [Str]) -> Sweater {
  fabric = fabric_of(lines)
  var sweater = Sweater()
  for spot in all_spots {
    if fabric.at(spot) is :knit(stitch) { sweater.knit([Part { spot, stitch }]) }
    if fabric.lifelines[spot.row] { sweater.thread_lifeline(spot.row) }
  }

  sweater
}

// Leaves out the rows that haven't been started.
pub fn sketch(fabric: Fabric) -> List<Text> {
  var lines = List<Text>()
  for row, cells in fabric.cells {
    if cells.all(cell => cell == :open) { continue }
    lines.push(cells.map(letter).join("") + (if fabric.lifelines[row] { "-" } else { "" }))
  }

  lines.reversed()
}

fn letter(cell: Cell) -> Text {
  if cell is :dropped(_) { return "=" }
  (found, _) = legend.first_where(entry => entry.1 == cell) else panic("no such letter")
  "{found}"
}
