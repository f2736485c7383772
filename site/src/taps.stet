// The board's rule for double presses: a double click or a double tap makes one move, and quick
// taps on two places make two.
//
// Two things stand in its way. A browser counts taps as a double one if they're within a finger's
// width or two, even on different buttons. And Stet drops a quick press near a button that has just
// gone, as a darn's does.
import browser
import ./aim { Aim, AimButton }
import ./fabric { Column, Spot }

// A column, or an outlined stitch with the columns that its darn spans.
pub data Place { columns: List<Column>, stitch: Spot? = none }

// Two outlined stitches are two places, but a stitch and the rest of its column are one.
fn Place.is_apart_from(self, other: Place) -> Bool {
  if @stitch is not none and other.stitch is not none { return @stitch != other.stitch }
  not @columns.any(column => other.columns.has(column))
}

// Event times are in milliseconds.
const double_tap_time = 300.0

// This is none unless the last press was a tap on the board.
var last: (Place, F64)? = none

// A button on the board, which calls `on.move` for each press that's meant as a move.
pub view PlaceButton(aim: Aim, place: Place, on.move, ...AimButton) {
  <AimButton
    aim={aim}
    data-place=""
    data-allow-double-press={if follows_tap_elsewhere(place) { "" } else { none }}
    on.click={if accept(event, place) { on.move() }}
    ...
  ></AimButton>
}

task forget_at_other_presses {
  window.on_pointerdown(event => {
    if event.target_element?.closest("[data-place]") is none { @last = none }
  })

  await until false
}

// Only such a tap is let past Stet's guard. A first tap isn't, since it may be the rest of a double
// tap on something that lay over the board, such as a dialog's button.
fn follows_tap_elsewhere(place: Place) -> Bool {
  @last is some((before, _)) and place.is_apart_from(before)
}

// Takes note of a press, and returns false if it's just the rest of a double one. That could
// otherwise knit into the next row, or darn with the token that the first press left picked.
fn accept(event: PointerEvent, place: Place) -> Bool {
  is_tap = event.touch or event.pen
  is_repeat = match @last {
    // A browser's count starts again after a few taps, so the time is checked too.
    some((before, time)) if is_tap => not place.is_apart_from(before)
      and (event.click_count > 1 or event.time_stamp - time < double_tap_time)
    else => event.click_count > 1
  }

  @last = if is_tap { (place, event.time_stamp) } else { none }
  not is_repeat
}
