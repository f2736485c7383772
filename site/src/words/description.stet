// The picture in words, for a screen reader.
import ../fabric { Fabric, Spot, Stitch, all_spots }
import ../game { Game }
import ../motifs { Motif }

// The rows go from the needle down, and then the lifelines and the motifs go from the hem up.
pub fn of(game: Game) -> Text {
  fabric = game.sweater.fabric
  var text = "The sweater."
  for row in reverse 0..fabric.cells.size {
    if not game.is_over() and row > fabric.finished_rows() { continue }
    names = all_spots.filter(spot => spot.row == row).map(spot => cell_name(game, spot))
    text += " Row {row + 1}: {names.join(", ")}."
  }

  for row, is_threaded in fabric.lifelines {
    if is_threaded { text += " Lifeline in row {row + 1}." }
  }

  for motif in game.sweater.motifs.sorted_by(each => corners(each).0) {
    text += " {describe_motif(motif, fabric)}."
  }

  text
}

fn describe_motif(motif: Motif, fabric: Fabric) -> Text {
  ((bottom, left), (top, right)) = corners(motif)
  place = "rows {bottom + 1} to {top + 1}, columns {left + 1} to {right + 1}"
  (state, loss) = if motif.is_whole(fabric) { ("whole", "") } else { ("ruined", " lost") }
  "{motif.pattern.title}, {state}: {place}, {motif.pattern.points} points{loss}"
}

// The row and column of a motif's bottom left, and of its top right.
fn corners(motif: Motif) -> ((Int, Int), (Int, Int)) {
  rows = motif.parts.map(part => Int(part.spot.row)).sorted()
  columns = motif.parts.map(part => Int(part.spot.column)).sorted()
  ((rows[0], columns[0]), (rows[rows.size - 1], columns[columns.size - 1]))
}

fn cell_name(game: Game, spot: Spot) -> Text {
  fabric = game.sweater.fabric
  match fabric.at(spot) {
    :open => if game.is_over() { "plain" } else { "open" }
    :dropped(stitch) if game.open_to_darning().any(part => part.spot == spot) =>
      "dropped {stitch_name(stitch)}"
    :dropped(_) => "dropped"
    :knot => "knot"
    :knit(stitch) if fabric.is_darned(spot) => "darned {stitch_name(stitch)}"
    :knit(stitch) => stitch_name(stitch)
  }
}

table stitch_name(stitch: Stitch) -> Str {
  :red         => "red"
  :gold        => "gold"
  :green       => "green"
  :blue        => "blue"
  :plain       => "plain"
  :cable_left  => "cable left"
  :cable_right => "cable right"
}
