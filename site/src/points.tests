// Where the tests look on a picture of the sweater. Rows and columns count from 1, as on the page.
// The units are those of picture/scene.stet, but the figures are the tests' own, so that a slip in
// that file moves the picture and not these.
import ./model { Figure }
import ./motifs { Pattern }

pub const scene_width = 880.0

pub data Point { x: F64, y: F64 }

// The points of a stitch's place that are read, and how far each is from its middle.
pub table Feature | right: F64 | down: F64 {
  middle          | 0.0        | 0.0
  top_left        | -24.0      | -20.0
  bottom_right    | 24.0       | 20.0
  // This is on the stitch's left leg, clear of any button, symbol or darn. A ladder is empty here.
  wool            | -15.0      | -1.0
  // This is higher on that leg, and clear of an open loop too.
  upper_wool      | -15.0      | -12.0
  top_of_loop     | 0.0        | -11.5
  lower_rung      | 0.0        | 12.0
  lifeline        | 8.0        | -9.5
  // This is on the top edge of a stitch that can be darned, to the left of any button.
  outline         | -11.0      | -17.0
  // These are along the lower thread of a darn.
  left_of_darn    | -16.0      | 9.0
  middle_of_darn  | 0.0        | 9.0
  right_of_darn   | 16.0       | 9.0
  // This is inside the ▲ of a green stitch.
  ink_of_symbol   | 0.0        | 1.0
  // A symbol is here if a motif's button has the middle.
  beside_button   | 19.0       | 0.0
}

// A stitch is 48 wide and 40 high, and the one in row 1, column 1 has its middle at (248, 504).
pub fn point(feature: Feature, row: Int, column: Int) -> Point {
  Point {
    x: 248.0 + 48.0 * F64(column - 1) + feature.right,
    y: 504.0 - 40.0 * F64(row - 1) + feature.down,
  }
}

// The middle of a motif's button. The row and column are those of its first stitch, which is the
// leftmost in its bottom row.
pub fn button(pattern: Pattern, row: Int, column: Int) -> Point {
  (first, (right, up)) = (point(:middle, row, column), button_offset(pattern))
  Point { x: first.x + right, y: first.y - up }
}

table button_offset(pattern: Pattern) -> (F64, F64) {
  :heart => (0.0, 46.7)
  :star  => (0.0, 40.0)
  :rope  => (24.0, 20.0)
  :fir   => (48.0, 10.0)
  :gull  => (0.0, 0.0)
}

// The model counts from 0.
pub fn button_of(figure: Figure) -> Point {
  button(figure.pattern, figure.places[0].row + 1, figure.places[0].column + 1)
}

// This is above a button's number, and inside its rim.
pub fn face_of(middle: Point) -> Point { Point { ..middle, y: middle.y - 9.0 } }
