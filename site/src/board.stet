// The canvas, and the controls that lie over it.
import browser
import ./aim { Aim }
import ./fabric { Column, Spot, columns }
import ./help { Primer }
import ./options
import ./picture/graphics
import ./picture/guides
import ./picture/picture { Picture, fresh_pen }
import ./risks { Risks }
import ./session
import ./taps { Place, PlaceButton }
import ./words/description
import ./words/names

live picture = Picture(session.game, session.record.seed, options.has_symbols)

// How many of the screen's pixels there are across the canvas.
var pixels = 880

live darnable = session.game.darnable_with(session.yarn)

// These are the picture that was last painted, and how and when it came from the one before.
var painted = @picture
var motion = @picture.at_rest()
var moved_at: F64? = none

// A snag that's looking for a loop takes over the preview.
live preview = if session.wandering_snag is some(column) { Aim.snag(column) } else { aim.current }

// Frame times are in milliseconds.
fn advance_motion(now: F64) {
  if @painted != @picture {
    @motion = @painted.at_rest()
    @painted = @picture
    @moved_at = if session.prefers_stillness() { none } else { now }
  }

  if @moved_at is some(start) { @motion.seconds = (now - start) / 1000.0 }
}

pub view Board() {
  // Nothing is painted while the picture is at rest.
  task paint {
    restart on @picture, @pixels, @preview, session.yarn, @darnable, graphics.resets

    loop {
      advance_motion(await Window.next_frame())
      pen = fresh_pen(document.element("canvas#sweater"), @pixels) else return
      @picture.draw_with_guides(pen, @motion, () => {
        if not @picture.is_finished {
          guides.outline_darns(pen, @darnable)
          guides.draw_preview(pen, session.game, @preview, session.yarn)
        }
      })

      if @motion.is_at_rest() { return }
    }
  }

  <div class="board">
    <canvas
      id="sweater"
      role="img"
      aria-label={description.of(session.game)}
      on.mount={follow_size(element)}
    ></canvas>
    if session.game.sweater.fabric.finished_rows() == 0 { <Primer/> }
    if not session.game.is_over() {
      <div class="loops" role="group" aria-label="Columns">
        for column in 0..columns { <Loop column={column}/> }
      </div>
      // When a stitch is darned its button goes, and this takes the focus.
      <div class="darns" role="group" aria-label="Stitches to darn" tabindex="-1">
        for spot in @darnable key spot.row * columns + spot.column {
          <Darn spot={spot}/>
        }
      </div>
      <Risks/>
    }
  </div>
}

view Loop(column: Column) {
  live can_knit = session.yarn is some(yarn) and session.game.allows(:knit(yarn, column))

  <PlaceButton
    aim={:stitch(column)}
    place={Place { columns: [column] }}
    class="plain loop"
    class.ready={@can_knit}
    aria-label="Knit in column {column + 1}"
    on.move={session.knit(column)}
    on.click={if event.touch { aim.leave(:stitch(column)) }}
  />
}

view Darn(spot: Spot) {
  live mended = session.yarn.map(yarn => session.game.mending(yarn, spot)) else []

  <PlaceButton
    aim={:darn(spot)}
    place={Place { columns: @mended.map(part => part.spot.column), stitch: spot }}
    class="plain darn"
    style.grid-row={fabric.rows - spot.row}
    style.grid-column={spot.column + 1}
    aria-label={names.darn_name(spot)}
    on.move={session.darn(spot)}
  />
}

fn follow_size(canvas: HTMLCanvasElement) {
  ResizeObserver(_ => {
    @pixels = (F64(canvas.client_width) * window.device_pixel_ratio).to_int_clamped(1, 2200)
  }).observe(canvas)
}
