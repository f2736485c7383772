// Tells quick taps on two places of the board, which are two moves, from a double tap, which is
// one. A browser counts both as a double tap if they're within a finger's width or two.
import browser
import ./fabric { Column, Spot }

// A column, or an outlined stitch with the columns that its darn spans.
pub data Place { columns: List<Column>, stitch: Spot? = none }

// Event times are in milliseconds.
const double_tap_time = 300.0

// This is none unless the last press was a tap on the board.
var last: (Place, F64)? = none

task forget_at_other_presses {
  window.on_pointerdown(event => {
    if event.target_element?.closest(".loop, .darn") is none { @last = none }
  })

  await until false
}

// Whether a tap here would be a move of its own, however soon it came.
pub fn is_new_place(place: Place) -> Bool {
  (before, _) = @last else return false
  if before.stitch is not none and place.stitch is not none { return before.stitch != place.stitch }
  not place.columns.any(column => before.columns.has(column))
}

// Takes note of a press on the board, and returns false if it's just the rest of a double one.
pub fn accept(event: PointerEvent, place: Place) -> Bool {
  is_tap = event.touch or event.pen
  is_repeat = match @last {
    // A browser's count starts again after a few taps.
    some((_, time)) if is_tap => not is_new_place(place)
      and (event.click_count > 1 or event.time_stamp - time < double_tap_time)
    else => event.click_count > 1
  }

  @last = if is_tap { (place, event.time_stamp) } else { none }
  not is_repeat
}
