// Where things are in the picture. It's drawn in these units, and scaled to fit the canvas.
import ../fabric { Spot, columns, rows }

pub const width = 880.0
pub const height = 580.0
pub const middle = width / 2.0

// Knitted stitches are wider than they're tall.
pub const stitch_width = 48.0
pub const stitch_height = 40.0

// These are the edges of the front, which is the part that's played on.
pub const front_width = stitch_width * F64(columns)
pub const left = middle - front_width / 2.0
pub const right = middle + front_width / 2.0
pub const bottom = 524.0
pub const top = bottom - stitch_height * F64(rows)

pub fn column_x(column: Int) -> F64 { left + (F64(column) + 0.5) * stitch_width }

pub fn row_y(row: Int) -> F64 { bottom - (F64(row) + 0.5) * stitch_height }

pub fn center(spot: Spot) -> (F64, F64) { (column_x(spot.column), row_y(spot.row)) }
