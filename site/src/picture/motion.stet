// The timing of the picture's animations. Only the latest move is ever animated, so each frame
// follows from the sweater before that move, the sweater after it, and the time since.
import ../fabric { Spot }
import ../sweater { Sweater }
import ./colors { Color }

// Everything has come to rest after this many seconds.
const settling_time = 2.0

pub data Motion { before: Sweater, shades_before: List<Color>, seconds: F64 = settling_time }

pub fn Motion.is_at_rest(self) -> Bool { @seconds >= settling_time }

// Goes from 0 to 1 over a part of the animation.
pub fn Motion.progress(self, start: F64, length: F64) -> F64 {
  if @is_at_rest() { 1.0 } else { ((@seconds - start) / length).clamp(0.0, 1.0) }
}

// The same, but it starts fast and slows down.
pub fn Motion.eased(self, start: F64, length: F64) -> F64 {
  remaining = 1.0 - @progress(start, length)
  1.0 - remaining * remaining * remaining
}

// A ladder runs down from the needle, a row at a time.
pub fn Motion.unraveled(self, spot: Spot) -> F64 {
  @progress(F64(@before.fabric.finished_rows() - spot.row) * 0.11, 0.7)
}

// At the end, the places that the yarn didn't reach are filled in from the needle up.
pub fn Motion.cast_off(self, spot: Spot) -> F64 {
  rows_up = F64(spot.row - @before.fabric.finished_rows())
  @eased(0.3 + rows_up * 0.16 + F64(spot.column) * 0.03, 0.3)
}
