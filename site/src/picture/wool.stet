// Draws yarn. Everything that's knitted is made of one shape, a plump and twisted strand.
import browser
import math { pi }
import random
import ./colors { Color }
import ./graphics
import ./scene { stitch_height, stitch_width }

pub type Pen = CanvasRenderingContext2D

// Runs `draw` with the origin at (x, y).
pub fn placed(pen: Pen, x: F64, y: F64, draw: fn(), turn: F64 = 0.0, size: F64 = 1.0) {
  pen.save()
  pen.translate(x, y)
  pen.rotate(turn)
  pen.scale(size, size)
  draw()
  pen.restore()
}

pub fn faded(pen: Pen, opacity: F64, draw: fn()) {
  pen.save()
  pen.global_alpha = opacity
  draw()
  pen.restore()
}

// Strokes the current path, and leaves it there to be stroked again.
pub fn stroke(pen: Pen, color: Str, width: F64, dashes: [F64] = []) {
  pen.stroke_style = color
  pen.line_width = width
  pen.line_cap = :round
  pen.line_join = :round
  pen.set_line_dash(dashes)
  pen.stroke()
}

// Strokes the current path as a loose length of yarn.
pub fn thread(pen: Pen, color: Color, width: F64) {
  stroke(pen, color.darker(0.6).css(), width + 2.0)
  stroke(pen, color.css(), width)
  stroke(pen, color.lighter(0.5).css(0.7), width * 0.4, dashes: [width * 0.7, width * 1.3])
}

pub fn strand(
  pen: Pen,
  color: Color,
  x: F64,
  y: F64,
  turn: F64,
  length: F64 = 1.0,
  girth: F64 = 1.0,
) {
  // A strand has too many fibers to draw in every frame, so each color's is painted once and kept.
  image = graphics.kept_image(:strand(color), () => paint_strand(color))
  placed(pen, x, y, turn: turn, () => {
    pen.draw_image(image, -20.0 * girth, -36.0 * length, 40.0 * girth, 72.0 * length)
  })
}

// The shadow behind a stitch, which keeps the table from showing through.
pub fn backing(pen: Pen, color: Color) {
  pen.fill_style = color.darker(0.5).css()
  pen.fill_rect(-stitch_width / 2.0, 4.0 - stitch_height / 2.0, stitch_width, stitch_height)
}

pub fn stitch(pen: Pen, color: Color) {
  strand(pen, color, -11.5, 0.0, -0.36)
  strand(pen, color, 11.5, 0.0, 0.36)
}

// A cable is centered between its two stitches.
pub fn cable(pen: Pen, color: Color) {
  for x in [-34.0, 34.0] { strand(pen, color.darker(0.42), x, 0.0, 0.0) }
  strand(pen, color.darker(0.2), 0.0, 0.0, -1.0, length: 1.3, girth: 1.5)
  strand(pen, color.lighter(0.08), 0.0, 0.0, 1.0, length: 1.6, girth: 1.6)
}

// A band of ribbing that hangs down from the origin, for a hem or a cuff.
pub fn ribbing(pen: Pen, color: Color, ribs: Int) {
  width = F64(ribs) * 24.0
  pen.fill_style = color.darker(0.55).css()
  pen.fill_rect(2.0 - width / 2.0, 0, width - 4.0, 42)
  for rib in 0..ribs {
    for y in [37.0, 22.0, 7.0] {
      placed(pen, F64(rib) * 24.0 + 12.0 - width / 2.0, y, size: 0.44, () => stitch(pen, color))
    }
  }
}

fn paint_strand(color: Color) -> HTMLCanvasElement {
  image = document.create_element("canvas")
  image.width = 80
  image.height = 144
  pen = image.get_context("2d") else return image
  pen.set_transform(2, 0, 0, 2, 40, 72)
  paint_body(pen, color)
  paint_fibers(pen, color.lighter(0.25), 16)
  outline(pen)
  pen.clip()
  paint_twist(pen, color)
  paint_fibers(pen, color.lighter(0.5), 50)
  paint_fibers(pen, color.darker(0.25), 30)
  image
}

fn outline(pen: Pen) {
  pen.begin_path()
  pen.move_to(0, -30)
  pen.bezier_curve_to(16, -22, 16, 18, 0, 30)
  pen.bezier_curve_to(-16, 18, -16, -22, 0, -30)
}

fn paint_body(pen: Pen, color: Color) {
  light = pen.create_linear_gradient(-12, 0, 12, 0)
  light.add_color_stop(0, color.darker(0.16).css())
  light.add_color_stop(0.4, color.lighter(0.12).css())
  light.add_color_stop(0.7, color.css())
  light.add_color_stop(1, color.darker(0.28).css())
  pen.save()
  pen.shadow_color = color.darker(0.9).css(0.55)
  pen.shadow_blur = 7
  pen.fill_style = light
  outline(pen)
  pen.fill()
  pen.restore()
}

fn paint_twist(pen: Pen, color: Color) {
  pen.begin_path()
  for y in -30..30 by 11 {
    pen.move_to(-13, y + 14)
    pen.quadratic_curve_to(2, y + 9, 13, y - 8)
  }

  stroke(pen, color.darker(0.6).css(0.2), 1.5)
}

fn paint_fibers(pen: Pen, color: Color, count: Int) {
  var rng = random.new(count)
  pen.begin_path()
  for _ in 0..count {
    (x, y) = (rng.float() * 24.0 - 15.0, rng.float() * 50.0 - 20.0)
    slant = (0.2 + rng.float() * 0.2) * pi
    pen.move_to(x, y)
    pen.line_to(x + 11.0 * slant.cos(), y - 11.0 * slant.sin())
  }

  stroke(pen, color.css(0.35), 0.5)
}
