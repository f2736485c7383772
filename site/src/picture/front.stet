// Draws the front of the sweater: its stitches, its scars, its lifelines and what its motifs score.
import browser
import math { tau }
import ../fabric { Cell, Spot, Stitch, all_spots }
import ../hints
import ../motifs { Motif }
import ../sweater { Sweater }
import ./colors { Color, cream, dye, ember, ink, mint, oatmeal }
import ./scene { stitch_width }
import ./wool { Pen, placed }

// Motifs are in full color and stray stitches fade to heather, so that the pattern stands out.
// There's a color for each of `all_spots`.
pub fn shades(sweater: Sweater, is_finished: Bool) -> List<Color> {
  started: List<Motif> = if is_finished { [] } else { hints.started(sweater) }
  all_spots.map(spot => shade(sweater, started, spot))
}

fn shade(sweater: Sweater, started: [Motif], spot: Spot) -> Color {
  if sweater.motifs.first_where(motif => motif.covers(spot)) is some(motif) {
    return heather(motif.parts[0].stitch, if motif.is_whole(sweater.fabric) { 1.0 } else { 0.6 })
  }

  :knit(stitch) = sweater.fabric.at(spot) else return oatmeal
  heather(stitch, if started.any(motif => motif.covers(spot)) { 0.8 } else { 0.17 })
}

fn heather(stitch: Stitch, strength: F64) -> Color { oatmeal.mixed(dye(stitch), strength) }

pub fn draw_cells(pen: Pen, sweater: Sweater, colors: [Color]) {
  for i, spot in all_spots {
    (x, y) = scene.center(spot)
    if sweater.fabric.at(spot) is :knit(_) { placed(pen, x, y, () => wool.backing(pen, colors[i])) }
  }

  for i, spot in all_spots {
    (x, y) = scene.center(spot)
    placed(pen, x, y, turn: unevenness(i), () => draw_cell(pen, sweater.fabric.at(spot), colors[i]))
  }
}

// Hand knitting is never quite regular.
fn unevenness(index: Int) -> F64 { (F64(index) * 12.9).sin() * 0.045 }

pub fn draw_cell(pen: Pen, cell: Cell, color: Color) {
  match cell {
    :open | :knit(:cable_left) => {}
    :knit(:cable_right) => placed(pen, -stitch_width / 2.0, 0.0, () => wool.cable(pen, color))
    :knit(_) => wool.stitch(pen, color)
    :dropped => draw_rungs(pen, color)
    :knot => draw_knot(pen)
  }
}

fn draw_rungs(pen: Pen, color: Color) {
  pen.begin_path()
  for (y, sag) in [(-13.0, 6.0), (6.0, 10.0)] {
    pen.move_to(-26, y)
    pen.bezier_curve_to(-10, y + sag, 8, y + sag * 0.6, 26, y)
  }

  wool.thread(pen, color.darker(0.12), 4.0)
}

fn draw_knot(pen: Pen) {
  for coil in 0..6 {
    angle = F64(coil) * 2.2
    pen.begin_path()
    pen.ellipse(4.0 * angle.cos(), 3.0 * angle.sin(), 20 - coil, 9, angle, 0, tau)
    wool.thread(pen, if coil % 3 == 1 { ember } else { ink.lighter(0.2) }, 4.5)
  }
}

pub fn draw_lifelines(pen: Pen, sweater: Sweater) {
  for row, is_threaded in sweater.fabric.lifelines {
    if is_threaded { draw_lifeline(pen, row) }
  }
}

// The thread weaves behind the middle of each stitch, and its ends hang out at the sides.
pub fn draw_lifeline(pen: Pen, row: Int) {
  y = scene.row_y(row) - 10.0
  pen.begin_path()
  pen.move_to(scene.left - 20.0, y + 30.0)
  pen.bezier_curve_to(scene.left - 8.0, y + 22.0, scene.left - 18.0, y, scene.left, y)
  for column in 0..fabric.columns {
    x = scene.column_x(column)
    pen.quadratic_curve_to(x - stitch_width / 2.0, y + 4.0, x - 6.0, y)
    pen.move_to(x + 6.0, y)
  }

  pen.bezier_curve_to(
    scene.right + 24.0,
    y,
    scene.right + 6.0,
    y + 22.0,
    scene.right + 20.0,
    y + 32.0,
  )
  wool.thread(pen, mint, 3.5)
}

// Each motif wears a button that shows its points, and is crossed out if it's been ruined.
pub fn draw_badges(pen: Pen, sweater: Sweater) {
  for motif in sweater.motifs {
    (x, y) = middle_of(motif)
    placed(pen, x, y, () => draw_badge(pen, motif.pattern.points, motif.is_whole(sweater.fabric)))
  }
}

fn middle_of(motif: Motif) -> (F64, F64) {
  // The gap between a gull's wings may be an open loop, which mustn't be hidden.
  if motif.pattern == :gull { return scene.center(motif.parts[0].spot) }
  centers = motif.parts.map(part => scene.center(part.spot))
  (centers.sum(it => it.0) / F64(centers.size), centers.sum(it => it.1) / F64(centers.size))
}

fn draw_badge(pen: Pen, points: Int, is_whole: Bool) {
  pen.begin_path()
  pen.arc(0, 0, 12.5, 0, tau)
  pen.fill_style = (if is_whole { cream } else { ink }).css()
  pen.fill()
  wool.stroke(pen, (if is_whole { colors.wood.darker(0.35) } else { ember }).css(), 1.5)
  pen.fill_style = (if is_whole { ink } else { cream }).css()
  write(pen, "{points}", 14)
  if not is_whole {
    pen.begin_path()
    pen.move_to(-10, 7)
    pen.line_to(10, -7)
    wool.stroke(pen, ember.css(), 1.5)
  }
}

fn write(pen: Pen, text: Str, size: Int) {
  pen.font = "700 {size}px system-ui, sans-serif"
  pen.text_align = :center
  pen.text_baseline = :middle
  pen.fill_text(text, 0, 1)
}
