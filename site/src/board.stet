// The canvas, and the controls that lie over it.
import browser
import ./aim { AimButton }
import ./fabric { Column, columns }
import ./picture/guides
import ./picture/picture { Picture, fresh_pen }
import ./risks { Risks }
import ./session

live picture = Picture(session.game, session.record.seed)

// How many of the screen's pixels there are across the canvas.
var pixels = 880

pub view Board() {
  task paint {
    restart on @picture, @pixels, aim.current, session.yarn

    _ = await Window.next_frame()
    pen = fresh_pen(document.element("canvas#sweater"), @pixels) else return
    @picture.draw(pen)
    if not session.game.is_over() {
      guides.draw_preview(pen, session.game, aim.current, session.yarn)
    }
  }

  <div class="board">
    <canvas
      id="sweater"
      role="img"
      aria-label="The sweater"
      on.mount={follow_size(element)}
    ></canvas>
    if not session.game.is_over() {
      <div class="loops" role="group" aria-label="Columns">
        for column in 0..columns { <Loop column={column}/> }
      </div>
      <Risks/>
    }
  </div>
}

view Loop(column: Column) {
  live can_knit = session.yarn is some(yarn) and session.game.allows(:knit(yarn, column))

  <AimButton
    aim={:stitch(column)}
    class="plain loop"
    class.ready={@can_knit}
    aria-label="Knit in column {column + 1}"
    on.click={session.knit(column)}
  ></AimButton>
}

fn follow_size(canvas: HTMLCanvasElement) {
  ResizeObserver(_ => {
    @pixels = (F64(canvas.client_width) * window.device_pixel_ratio).to_int_clamped(1, 2200)
  }).observe(canvas)
}
