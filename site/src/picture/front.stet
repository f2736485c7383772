// Draws the front of the sweater: its stitches, its scars, its darns and its lifelines.
import browser
import math { tau }
import ../fabric { Cell, Fabric, Spot, Stitch, all_spots }
import ../hints
import ../motifs { Motif }
import ../sweater { Sweater }
import ./colors { Color, cream, dye, ember, ink, mint, oatmeal }
import ./motion { Motion }
import ./scene { stitch_width }
import ./wool { Pen, placed }

// Motifs are in full color and stray stitches fade to heather, so that the pattern stands out. A
// darn keeps most of its color, and rungs that are open to darning have all of theirs.
// There's a color for each of `all_spots`.
pub fn shades(sweater: Sweater, is_finished: Bool) -> List<Color> {
  possible: List<Motif> = if is_finished {
    []
  } else {
    hints.started(sweater)
      + sweater.motifs.filter(motif => hints.is_possible(motif, sweater.fabric))
  }

  all_spots.map(spot => match sweater.fabric.darnable(spot) {
    some(stitch) if not is_finished => dye(stitch)
    else => shade(sweater, possible, spot)
  })
}

fn shade(sweater: Sweater, possible: [Motif], spot: Spot) -> Color {
  is_possible = possible.any(motif => motif.covers(spot))
  if sweater.motifs.first_where(motif => motif.covers(spot)) is some(motif) {
    if motif.is_whole(sweater.fabric) { return heather(motif.parts[0].stitch, :whole) }
    return heather(motif.parts[0].stitch, if is_possible { :possible } else { :ruined })
  }

  :knit(stitch) = sweater.fabric.at(spot) else return oatmeal
  if is_possible { return heather(stitch, :possible) }
  heather(stitch, if sweater.fabric.is_darned(spot) { :darned_stray } else { :stray })
}

// How much of its dye a stitch keeps. A possible motif is under way, or could be darned back, and a
// stray stitch is in no motif that could score.
table Strength | dye: F64 {
  whole        | 1.0
  possible     | 0.8
  ruined       | 0.6
  darned_stray | 0.6
  stray        | 0.17
}

fn heather(stitch: Stitch, strength: Strength) -> Color { oatmeal.mixed(dye(stitch), strength.dye) }

pub fn draw_cells(pen: Pen, fabric: Fabric, colors: [Color], is_finished: Bool, motion: Motion) {
  for i, spot in all_spots {
    is_filled = is_finished and fabric.at(spot) == :open and motion.cast_off(spot) == 1.0
    if is_filled or fabric.at(spot) is :knit(_) {
      at(pen, spot, () => wool.backing(pen, colors[i]))
    }
  }

  for i, spot in all_spots {
    (cell, size) = appearance(fabric, spot, is_finished, motion)
    at(pen, spot, turn: unevenness(i), size: size, () => draw_cell(pen, cell, colors[i]))
  }

  for i, spot in all_spots {
    if fabric.is_darned(spot) {
      (_, size) = appearance(fabric, spot, is_finished, motion)
      at(pen, spot, size: size, () => draw_darn(pen, colors[i]))
    }
  }

  for i, spot in all_spots {
    if fabric.at(spot) is :dropped(_) { draw_falling(pen, spot, motion.shades_before[i], motion) }
  }
}

fn at(pen: Pen, spot: Spot, draw: fn(), turn: F64 = 0.0, size: F64 = 1.0) {
  (x, y) = scene.center(spot)
  placed(pen, x, y, draw, turn: turn, size: size)
}

// What to draw at a spot, and how large. A new or darned stitch starts loose and is pulled tight.
fn appearance(fabric: Fabric, spot: Spot, is_finished: Bool, motion: Motion) -> (Cell, F64) {
  cell = fabric.at(spot)
  if cell == :open and is_finished { return (:knit(:plain), motion.cast_off(spot)) }
  before = motion.before.fabric.at(spot)
  is_new = before == :open or (before is :dropped(_) and cell is :knit(_))
  (cell, if is_new { 1.6 - 0.6 * motion.eased(0.0, 0.3) } else { 1.0 })
}

fn draw_falling(pen: Pen, spot: Spot, color: Color, motion: Motion) {
  (cell, fallen) = (motion.before.fabric.at(spot), motion.unraveled(spot))
  if cell is :dropped(_) or fallen == 1.0 { return }
  (x, y) = scene.center(spot)
  drift = fallen * (if spot.row % 2 == 0 { 1.0 } else { -1.0 })
  wool.faded(pen, 1.0 - fallen * fallen, () => {
    placed(
      pen,
      x + drift * 30.0,
      y + fallen * fallen * 130.0,
      turn: drift * 1.6,
      () => draw_cell(pen, cell, color),
    )
  })
}

// Hand knitting is never quite regular.
fn unevenness(index: Int) -> F64 { (F64(index) * 12.9).sin() * 0.045 }

pub fn draw_cell(pen: Pen, cell: Cell, color: Color) {
  match cell {
    :open | :knit(:cable_left) => {}
    :knit(:cable_right) => placed(pen, -stitch_width / 2.0, 0.0, () => wool.cable(pen, color))
    :knit(_) => wool.stitch(pen, color)
    :dropped(_) => draw_rungs(pen, color)
    :knot => draw_knot(pen)
  }
}

fn draw_rungs(pen: Pen, color: Color) {
  pen.begin_path()
  for (y, sag) in [(-13.0, 6.0), (6.0, 10.0)] {
    pen.move_to(-26, y)
    pen.bezier_curve_to(-10, y + sag, 8, y + sag * 0.6, 26, y)
  }

  wool.thread(pen, color.darker(0.12), 4.0)
}

// A darn is a lattice of thread, which is wide enough to show around a button or a symbol.
fn draw_darn(pen: Pen, under: Color) {
  thread = if under.is_light() { ink.lighter(0.1) } else { cream }
  pen.begin_path()
  for y in [-9.0, 9.0] {
    pen.move_to(-20, y)
    pen.line_to(20, y)
  }

  wool.thread(pen, thread, 3.0)

  // Each upright goes over one of those and under the other.
  pen.begin_path()
  for (x, up) in [(-10.0, 1.0), (10.0, -1.0)] {
    pen.move_to(x, -16.0 * up)
    pen.line_to(x, 4.5 * up)
    pen.move_to(x, 13.5 * up)
    pen.line_to(x, 16.0 * up)
  }

  wool.thread(pen, thread, 3.0)
}

fn draw_knot(pen: Pen) {
  for coil in 0..6 {
    angle = F64(coil) * 2.2
    pen.begin_path()
    pen.ellipse(4.0 * angle.cos(), 3.0 * angle.sin(), 20 - coil, 9, angle, 0, tau)
    wool.thread(pen, if coil % 3 == 1 { ember } else { ink.lighter(0.2) }, 4.5)
  }
}

// A new lifeline is pulled through from the left.
pub fn draw_lifelines(pen: Pen, fabric: Fabric, motion: Motion) {
  for row, is_threaded in fabric.lifelines {
    if not is_threaded { continue }
    pulled = if motion.before.fabric.lifelines[row] { 1.0 } else { motion.progress(-0.2, 1.1) }
    pen.save()
    pen.begin_path()
    pen.rect(0, 0, scene.width * pulled, scene.height)
    pen.clip()
    draw_lifeline(pen, row)
    pen.restore()
  }
}

// The thread weaves behind the middle of each stitch, and its ends hang out at the sides.
pub fn draw_lifeline(pen: Pen, row: Int) {
  y = scene.row_y(row) - 10.0
  pen.begin_path()
  pen.move_to(scene.left - 20.0, y + 30.0)
  pen.bezier_curve_to(scene.left - 8.0, y + 22.0, scene.left - 18.0, y, scene.left, y)
  for column in 0..fabric.columns {
    x = scene.column_x(column)
    pen.quadratic_curve_to(x - stitch_width / 2.0, y + 4.0, x - 6.0, y)
    pen.move_to(x + 6.0, y)
  }

  pen.bezier_curve_to(
    scene.right + 24.0,
    y,
    scene.right + 6.0,
    y + 22.0,
    scene.right + 20.0,
    y + 32.0,
  )
  wool.thread(pen, mint, 3.5)
}
