// Puts the layers of the picture together.
import browser
import ../game { Game }
import ../hints
import ../motifs { Part }
import ../sweater { Sweater }
import ./badges
import ./colors { Color }
import ./front
import ./garment
import ./guides
import ./motion { Motion }
import ./scene
import ./wool { Pen }

// All that's drawn of a game. It's worked out once for each move, and not for each frame.
pub data Picture {
  sweater: Sweater,
  shades: List<Color>,
  loops: List<Part>,
  open_to_darning: List<Part>,
  trim: Color,
  is_finished: Bool,
  has_symbols: Bool,
}

pub fn Picture.new(game: Game, seed: Int, has_symbols: Bool) -> Picture {
  is_finished = game.is_over()
  Picture {
    sweater: game.sweater,
    shades: front.shades(game.sweater, is_finished),
    loops: if is_finished { [] } else { hints.wanted(game.sweater) },
    open_to_darning: game.open_to_darning(),
    trim: garment.trim_for(seed),
    is_finished,
    has_symbols,
  }
}

// Wipes the canvas, makes it this many pixels wide, and returns a pen that draws in the scene's
// units.
pub fn fresh_pen(canvas: HTMLCanvasElement, pixels: Int) -> Pen? {
  scale = F64(pixels) / scene.width
  height = (scene.height * scale).round()
  if canvas.width != pixels or F64(canvas.height) != height {
    canvas.width = pixels
    canvas.height = height
  }

  pen = try canvas.get_context("2d")
  pen.set_transform(scale, 0, 0, scale, 0, 0)
  pen.clear_rect(0, 0, scene.width, scene.height + 1.0)
  pen
}

// A motion that starts from this picture, and has come to rest unless it's given a time.
pub fn Picture.at_rest(self) -> Motion { Motion { before: @sweater, shades_before: @shades } }

pub fn Picture.draw(self, pen: Pen, motion: Motion) {
  @draw_with_guides(pen, motion, () => {})
}

// The guides go over the knitting, and under the motifs' buttons, which have to stay readable.
pub fn Picture.draw_with_guides(self, pen: Pen, motion: Motion, draw_guides: fn()) {
  yoke = if @is_finished { motion.progress(1.0, 0.6) } else { 0.0 }
  if yoke < 1.0 { wool.faded(pen, 1.0 - yoke, () => garment.draw_chalk(pen)) }
  garment.draw_surround(pen, @trim)
  @draw_needle(pen, motion)
  if yoke > 0.0 { wool.faded(pen, yoke, () => garment.draw_yoke(pen, @trim)) }
  front.draw_cells(pen, @sweater.fabric, @shades, @is_finished, motion)
  front.draw_lifelines(pen, @sweater.fabric, motion)
  if @has_symbols { badges.draw_symbols(pen, @sweater, @loops, @open_to_darning) }
  draw_guides()
  badges.draw_badges(pen, @sweater)
  badges.draw_changes(pen, @sweater, motion)
}

fn Picture.draw_needle(self, pen: Pen, motion: Motion) {
  if @is_finished { return }
  from = scene.row_y(motion.before.fabric.finished_rows())
  to = scene.row_y(@sweater.fabric.finished_rows())
  guides.draw_needle(pen, from + (to - from) * motion.eased(0.0, 0.35))
  for wanted in @loops { guides.draw_loop(pen, wanted) }
}
