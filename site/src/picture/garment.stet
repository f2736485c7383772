// Draws the parts of the sweater that aren't played on: the sleeves, the hem and the yoke.
import browser
import math { pi }
import ../fabric { columns, rows }
import ./colors { Color, cream, oatmeal }
import ./graphics
import ./scene { bottom, left, middle, right, top }
import ./wool { Pen, placed }

const shoulder_y = 62.0
const neck_y = 24.0
const neck_width = 92.0
const neck_depth = 58.0
const sleeve_rows = 13

// Each bag has one of these for its stripes and ribbing. None can be mistaken for a motif's yarn.
const trims = [
  Color { r: 52, g: 122, b: 128 }, Color { r: 170, g: 88, b: 56 }, Color { r: 84, g: 98, b: 140 },
  Color { r: 128, g: 124, b: 62 }, Color { r: 146, g: 70, b: 96 },
]

pub fn trim_for(seed: Int) -> Color { trims[seed.floor_mod(trims.size)] }

// The sleeves and the hem are most of the strands in the picture, and they never change in a game.
// So they're kept as an image, for one trim and one scale.
pub fn draw_surround(pen: Pen, trim: Color) {
  scale = pen.get_transform().a
  image = graphics.kept_image(:surround(trim, scale.bits()), () => paint_surround(trim, scale))
  placed(pen, 0.0, 0.0, size: 1.0 / scale, () => pen.draw_image(image, 0, 0))
}

fn paint_surround(trim: Color, scale: F64) -> HTMLCanvasElement {
  image = document.create_element("canvas")
  image.width = (scene.width * scale).ceil()
  image.height = (scene.height * scale).ceil()
  pen = image.get_context("2d") else return image
  pen.scale(scale, scale)
  draw_sleeves(pen, trim)
  draw_hem(pen, trim)
  image
}

fn draw_sleeves(pen: Pen, trim: Color) {
  for side in [1, -1] {
    placed(pen, middle, 0.0, () => {
      pen.scale(side, 1)
      pen.begin_path()
      pen.rect(-middle, 0, left, scene.height)
      pen.clip()
      pen.translate(left - middle + 22.0, shoulder_y - 20.0)
      along_sleeve(pen, trim, color => wool.backing(pen, color))
      along_sleeve(pen, trim, color => wool.stitch(pen, color))
    })
  }
}

// The pen walks down the sleeve's outer edge, and each row turns and narrows a little.
fn along_sleeve(pen: Pen, trim: Color, draw_stitch: fn(Color)) {
  pen.save()
  pen.rotate(1.0)
  for row in 0..sleeve_rows {
    for across in 0..3 {
      color = if row is 3 | 10 or (row is 2 | 4 | 9 | 11 and across == 1) { trim } else { oatmeal }
      placed(pen, 24.0 + 48.0 * F64(across), 20.0, () => draw_stitch(color))
    }

    pen.translate(0, 40)
    pen.rotate(if row < 7 { -0.11 } else { -0.04 })
    pen.scale(0.982, 0.992)
  }

  placed(pen, 72.0, -6.0, size: 1.2, () => wool.ribbing(pen, trim, 5))
  pen.restore()
}

fn draw_hem(pen: Pen, trim: Color) {
  placed(pen, middle, bottom, () => wool.ribbing(pen, trim, columns * 2))
}

// What hasn't been knitted yet is marked out in chalk.
pub fn draw_chalk(pen: Pen) {
  trace_body(pen)
  pen.fill_style = colors.ink.css(0.45)
  pen.fill()
  wool.stroke(pen, cream.css(0.35), 1.5, dashes: [7.0, 7.0])
  pen.begin_path()
  for spot in fabric.all_spots {
    (x, y) = scene.center(spot)
    pen.rect(
      x - scene.stitch_width / 2.0,
      y - scene.stitch_height / 2.0,
      scene.stitch_width,
      scene.stitch_height,
    )
  }

  wool.stroke(pen, cream.css(0.08), 1.0)
}

pub fn draw_yoke(pen: Pen, trim: Color) {
  pen.begin_path()
  pen.ellipse(middle, neck_y, neck_width, neck_depth, 0, 0, pi)
  pen.fill_style = oatmeal.darker(0.62).css()
  pen.fill()
  for rib in -5..=5 {
    wool.strand(
      pen,
      trim.darker(0.3),
      middle + F64(rib) * 15.0,
      neck_y + 9.0,
      0.0,
      length: 0.5,
      girth: 0.62,
    )
  }

  pen.save()
  trace_body(pen)
  pen.clip()
  pen.fill_style = oatmeal.darker(0.5).css()
  pen.fill_rect(left, 0, scene.front_width, top)
  for row in reverse rows..rows + 3 {
    for column in 0..columns {
      color = if row == rows and column % 2 == 0 { trim } else { oatmeal }
      placed(pen, scene.column_x(column), scene.row_y(row), () => wool.stitch(pen, color))
    }
  }

  pen.restore()
  draw_collar(pen, trim)
}

fn draw_collar(pen: Pen, trim: Color) {
  for rib in 0..=18 {
    angle = F64(rib) / 18.0 * pi
    (x, y) = (middle + neck_width * angle.cos(), neck_y + neck_depth * angle.sin())
    wool.strand(pen, trim, x, y, angle - pi / 2.0, length: 0.66, girth: 0.7)
  }
}

fn trace_body(pen: Pen) {
  pen.begin_path()
  pen.move_to(right, bottom)
  pen.line_to(right, shoulder_y)
  pen.ellipse(middle, neck_y - 4.0, neck_width, neck_depth, 0, 0, pi)
  pen.line_to(left, shoulder_y)
  pen.line_to(left, bottom)
}
