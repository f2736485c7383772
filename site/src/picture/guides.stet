// Draws what helps with the next move: the needle, the stitches that can be darned, and previews of
// a stitch, a darn, a snag or a lifeline.
import browser
import math { tau }
import ../aim { Aim }
import ../fabric { Column, Spot }
import ../game { Game, placement }
import ../hints
import ../motifs { Part, Pattern }
import ../sweater { Sweater }
import ./colors { cream, dye, ember, ink, oatmeal, wood }
import ./front
import ./scene { left, right }
import ./wool { Pen, placed }

pub fn draw_needle(pen: Pen, y: F64) {
  shine = pen.create_linear_gradient(0, y - 6.0, 0, y + 6.0)
  shine.add_color_stop(0, wood.lighter(0.5).css())
  shine.add_color_stop(1, wood.darker(0.35).css())
  pen.begin_path()
  pen.move_to(left - 52.0, y - 5.5)
  pen.line_to(right + 26.0, y - 5.5)
  pen.bezier_curve_to(right + 84.0, y - 2.0, right + 84.0, y + 2.0, right + 26.0, y + 5.5)
  pen.arc(left - 60.0, y, 12, 0.5, tau - 0.5)
  pen.fill_style = shine
  pen.fill()
  wool.stroke(pen, wood.darker(0.7).css(), 1.0)
}

// An open loop takes the color that a motif is waiting for there.
pub fn draw_loop(pen: Pen, wanted: Part) {
  (x, y) = scene.center(wanted.spot)
  pen.begin_path()
  pen.move_to(x - 5.0, y + 26.0)
  pen.bezier_curve_to(x - 24.0, y - 24.0, x + 24.0, y - 24.0, x + 5.0, y + 26.0)
  wool.thread(pen, dye(wanted.stitch), 4.5)
}

pub fn outline_darns(pen: Pen, spots: [Spot]) {
  for spot in spots {
    trace_cell(pen, spot)
    wool.stroke(pen, ink.css(), 5.0)
    wool.stroke(pen, cream.css(), 2.5)
  }
}

pub fn draw_preview(pen: Pen, game: Game, aim: Aim, chosen: Pattern?) {
  match aim {
    :nothing => {}
    :stitch(column) => if chosen is some(yarn) and game.allows(:knit(yarn, column)) {
      preview_stitch(pen, game.sweater, placement(game.sweater.fabric, yarn, column))
    }
    :darn(spot) => if chosen is some(yarn) and game.allows(:darn(yarn, spot)) {
      preview_parts(pen, game.mending(yarn, spot))
    }
    :snag(column) => preview_snag(pen, game.sweater, column)
    :lifeline => if game.allows(:lifeline) and game.sweater.lifeline_row() is some(row) {
      wool.faded(pen, 0.7, () => front.draw_lifeline(pen, row))
    }
  }
}

fn preview_stitch(pen: Pen, sweater: Sweater, parts: [Part]) {
  if hints.best_use(sweater, parts) is some(motif) {
    for part in motif.parts {
      if part.is_knitted(sweater.fabric) { continue }
      trace_cell(pen, part.spot)
      pen.fill_style = dye(part.stitch).css(0.3)
      pen.fill()
      wool.stroke(pen, dye(part.stitch).lighter(0.3).css(), 1.5, dashes: [4.0, 5.0])
    }
  }

  preview_parts(pen, parts)
}

fn preview_parts(pen: Pen, parts: [Part]) {
  for part in parts {
    (x, y) = scene.center(part.spot)
    placed(
      pen,
      x,
      y - 3.0,
      size: 0.72,
      () => front.draw_cell(pen, :knit(part.stitch), dye(part.stitch)),
    )
  }
}

fn preview_snag(pen: Pen, sweater: Sweater, column: Column) {
  snag = sweater.fabric.top_of(column) else return
  for spot in sweater.fabric.dropped_by(snag) {
    trace_cell(pen, spot)
    pen.fill_style = ink.css(0.72)
    pen.fill()
    wool.stroke(pen, ember.css(), 2.5)
  }

  (x, y) = scene.center(snag)
  placed(pen, x, y, size: 0.8, () => front.draw_cell(pen, :knot, oatmeal))
}

fn trace_cell(pen: Pen, spot: Spot) {
  (x, y) = scene.center(spot)
  pen.begin_path()
  pen.round_rect(x - 21.0, y - 17.0, 42, 34, 9)
}
