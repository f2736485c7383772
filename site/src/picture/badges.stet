// Draws the marks that sit on the knitting: what each motif scores, and the colors' symbols.
import browser
import math { tau }
import ../fabric { Spot, Stitch, all_spots }
import ../motifs { Motif, Part }
import ../sweater { Sweater }
import ./colors { cream, ember, ink }
import ./lettering { Lettering }
import ./motion { Motion }
import ./scene
import ./wool { Pen, placed }

// Each motif wears a button that shows its points, and is crossed out if it's been ruined.
pub fn draw_badges(pen: Pen, sweater: Sweater) {
  for motif in sweater.motifs {
    (x, y) = middle_of(motif)
    draw_badge(pen, x, y, motif.pattern.points, motif.is_whole(sweater.fabric))
  }
}

// Points that have just been won or lost float up from their motif.
pub fn draw_changes(pen: Pen, sweater: Sweater, motion: Motion) {
  for i, motif in sweater.motifs {
    before = if i < motion.before.motifs.size { motif.score(motion.before.fabric) } else { 0 }
    change = motif.score(sweater.fabric) - before
    if change == 0 { continue }
    (x, y) = middle_of(motif)
    wool.faded(pen, 1.0 - motion.progress(1.1, 0.6), () => {
      placed(
        pen,
        x,
        y - 70.0 * motion.eased(0.0, 1.7),
        size: motion.eased(0.0, 0.3),
        () => draw_change(pen, change),
      )
    })
  }
}

fn draw_change(pen: Pen, change: Int) {
  pen.shadow_color = ink.css()
  pen.shadow_blur = 6
  pen.shadow_offset_y = 2
  pen.fill_style = (if change > 0 { cream } else { ember }).css()
  write(pen, if change > 0 { "+{change}" } else { "−{-change}" }, 0.0, 0.0, 42)
}

fn middle_of(motif: Motif) -> (F64, F64) {
  // The gap between a gull's wings may be an open loop, which mustn't be hidden.
  if motif.pattern == :gull { return scene.center(motif.parts[0].spot) }
  centers = motif.parts.map(part => scene.center(part.spot))
  (centers.sum(it => it.0) / F64(centers.size), centers.sum(it => it.1) / F64(centers.size))
}

fn draw_badge(pen: Pen, x: F64, y: F64, points: Int, is_whole: Bool) {
  pen.begin_path()
  pen.arc(x, y, 12.5, 0, tau)
  pen.fill_style = (if is_whole { cream } else { ink }).css()
  pen.fill()
  wool.stroke(pen, (if is_whole { colors.wood.darker(0.35) } else { ember }).css(), 1.5)
  if not is_whole {
    pen.begin_path()
    pen.move_to(x - 9.0, y + 9.0)
    pen.line_to(x + 9.0, y - 9.0)
    wool.stroke(pen, ember.css(), 2.0)
  }

  pen.fill_style = (if is_whole { ink } else { cream }).css()
  write(pen, "{points}", x, y, 14)
}

// A knitter's chart gives each color a symbol, and so does this, for those who can't tell them
// apart.
pub fn draw_symbols(pen: Pen, sweater: Sweater, loops: [Part], open_to_darning: [Part]) {
  for spot in all_spots {
    // A cable that's been knitted is known by its shape.
    if sweater.fabric.at(spot) is :knit(stitch) and stitch is not :cable_left | :cable_right {
      draw_symbol(pen, spot, stitch)
    }
  }

  for wanted in loops { draw_symbol(pen, wanted.spot, wanted.stitch) }

  // Rungs have little color to go by, so their symbol steps aside for a motif's button.
  for Part { spot, stitch } in open_to_darning {
    draw_symbol(pen, spot, stitch, aside: if has_button(sweater, spot) { 19.0 } else { 0.0 })
  }
}

fn has_button(sweater: Sweater, spot: Spot) -> Bool {
  (x, y) = scene.center(spot)
  sweater.motifs.map(middle_of).any(it => (it.0 - x).abs() < 12.5 and (it.1 - y).abs() < 12.5)
}

fn draw_symbol(pen: Pen, spot: Spot, stitch: Stitch, aside: F64 = 0.0) {
  mark = symbol(stitch) else return
  (x, y) = (scene.column_x(spot.column) + aside, scene.row_y(spot.row))
  pen.begin_path()
  pen.arc(x, y, 10, 0, tau)
  pen.fill_style = ink.css(0.6)
  pen.fill()
  pen.fill_style = cream.css()
  write(pen, mark, x, y - 1.0, 14)
}

// The mark after the heart keeps a phone from drawing it as an emoji.
table symbol(stitch: Stitch) -> Str? {
  :red                        => "♥\u{FE0E}"
  :gold                       => "★"
  :green                      => "▲"
  :blue                       => "v"
  :cable_left or :cable_right => "∞"
  :plain                      => none
}

fn write(pen: Pen, text: Str, x: F64, y: F64, size: Int) {
  pen.font = "700 {size}px system-ui, sans-serif"
  pen.text_align = :center
  pen.text_baseline = :middle
  Lettering.write(pen, text, x, y + 1.0)
}
