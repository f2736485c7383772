// Puts the layers of the picture together.
import browser
import ../game { Game }
import ../hints
import ../motifs { Part }
import ../sweater { Sweater }
import ./colors { Color }
import ./front
import ./garment
import ./guides
import ./scene
import ./wool { Pen }

// All that's drawn of a game. It's worked out once for each move, and not for each frame.
pub data Picture {
  sweater: Sweater,
  shades: List<Color>,
  loops: List<Part>,
  trim: Color,
  is_finished: Bool,
}

pub fn Picture.new(game: Game, seed: Int) -> Picture {
  is_finished = game.is_over()
  Picture {
    sweater: game.sweater,
    shades: front.shades(game.sweater, is_finished),
    loops: if is_finished { [] } else { hints.wanted(game.sweater) },
    trim: garment.trim_for(seed),
    is_finished,
  }
}

// Wipes the canvas, makes it this many pixels wide, and returns a pen that draws in the scene's
// units.
pub fn fresh_pen(canvas: HTMLCanvasElement, pixels: Int) -> Pen? {
  scale = F64(pixels) / scene.width
  height = (scene.height * scale).round()
  if canvas.width != pixels or F64(canvas.height) != height {
    canvas.width = pixels
    canvas.height = height
  }

  pen = try canvas.get_context("2d")
  pen.set_transform(scale, 0, 0, scale, 0, 0)
  pen.clear_rect(0, 0, scene.width, scene.height + 1.0)
  pen
}

pub fn Picture.draw(self, pen: Pen) {
  if not @is_finished { garment.draw_chalk(pen) }
  garment.draw_sleeves(pen, @trim)
  if @loops.first() is some(first) { guides.draw_needle(pen, scene.row_y(first.spot.row)) }
  for wanted in @loops { guides.draw_loop(pen, wanted) }
  garment.draw_hem(pen, @trim)
  front.draw_cells(pen, @sweater, @shades)
  if @is_finished { garment.draw_yoke(pen, @trim) }
  front.draw_lifelines(pen, @sweater)
  front.draw_badges(pen, @sweater)
}
