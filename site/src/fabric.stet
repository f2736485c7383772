// The front of the sweater, as a grid of stitches, and the way that a snag runs down it.
import json { Json }

pub const columns = 9
pub const rows = 10

// Row 0 is at the hem, and column 0 is on the left.
pub type Row = Int where 0 <= it < rows
pub type Column = Int where 0 <= it < columns
pub data Spot { row: Row, column: Column }
pub Spot is Json

// A cable is two stitches side by side, which cross each other.
pub type Stitch = blue | green | gold | red | plain | cable_left | cable_right

// A snag leaves a knot where it lands, and a ladder of dropped stitches below that. Each of those
// remembers what it was.
pub type Cell = open | knit(Stitch) | dropped(Stitch) | knot

// Says of each row and column whether a snag drops the stitch there.
pub type Ladder = [[Bool; columns]; rows]

pub data Fabric {
  cells: [[Cell; columns]; rows] = [[Cell.open; columns]; rows],
  lifelines: [Bool; rows] = [false; rows],
  // The places that have ever been darned, even if they've dropped again since.
  darns: [[Bool; columns]; rows] = [[false; columns]; rows],
}

pub const all_spots: List<Spot> =
  List.filled_by(rows * columns, i => Spot { row: i / columns, column: i % columns })

pub proof fn every_spot_is_listed() {
  claim every spot: Spot { all_spots.has(spot) }

  prove every spot: Spot { all_spots[spot.row * columns + spot.column] == spot }
}

pub fn Fabric.at(self, spot: Spot) -> Cell { @cells[spot.row][spot.column] }

pub fn Fabric.is_darned(self, spot: Spot) -> Bool {
  @darns[spot.row][spot.column] and @at(spot) is :knit(_)
}

// Whether this row and all below it have no place left.
pub spec fn is_finished(fabric: Fabric, row: Int) -> Bool {
  every r in 0..rows {
    every column in 0..columns { r > row or fabric.cells[r][column] != :open }
  }
}

pub spec fn is_last_finished(fabric: Fabric, row: Int) -> Bool {
  is_finished(fabric, row) and (row == rows - 1 or not is_finished(fabric, row + 1))
}

pub spec fn is_open_loop(fabric: Fabric, spot: Spot) -> Bool {
  fabric.cells[spot.row][spot.column] == :open and is_finished(fabric, spot.row - 1)
}

// How many places have nothing in them yet.
pub spec fn room(fabric: Fabric) -> Int {
  all_spots.sum(spot => if fabric.at(spot) == :open { 1 } else { 0 })
}

pub proof fn filling_takes_room(before: Fabric, filled: Spot, after: Fabric) {
  require before.at(filled) == :open
  require every spot: Spot {
    (after.at(spot) == :open) == (before.at(spot) == :open and spot != filled)
  }

  claim room(after) == room(before) - 1

  prove every i, spot in all_spots { spot.row * columns + spot.column == i }

  sum_differs_at(
    all_spots,
    filled.row * columns + filled.column,
    spot => if before.at(spot) == :open { 1 } else { 0 },
    spot => if after.at(spot) == :open { 1 } else { 0 },
  )
}

// The row on the needle, which is the lowest that isn't full.
pub fn Fabric.working_row(self) -> Row? {
  claim match result {
    some(row) => is_finished(self, row - 1) and not is_finished(self, row)
    none => is_finished(self, rows - 1)
  }

  Row.of(try @cells.find_where(row => row.has(:open)))
}

pub fn Fabric.finished_rows(self) -> Int { @working_row() else rows }

// Where the next thing in a column goes, whether in this row or a later one.
pub fn Fabric.top_of(self, column: Column) -> Spot? {
  claim match result {
    some(top) => top.column == column
      and @cells[top.row][column] == :open
      and every row in 0..top.row { @cells[row][column] != :open }
    none => every row in 0..rows { @cells[row][column] != :open }
  }

  Spot { row: try @cells.find_where(row => row[column] == :open), column }
}

// The places left in the working row. Only these can take a stitch or a snag.
pub fn Fabric.open_loops(self) -> List<Spot> {
  claim every spot: Spot { result.has(spot) == is_open_loop(self, spot) }
  claim if room(self) > 0 { result.size > 0 }

  proof every_spot_is_listed()
  row = @working_row() else return []
  all_spots.filter(spot => spot.row == row and @at(spot) == :open)
}

pub fn Fabric.has_open_loop(self, column: Column) -> Bool {
  claim result == any spot: Spot { spot.column == column and is_open_loop(self, spot) }

  @open_loops().any(spot => spot.column == column)
}

pub spec fn is_sealed(fabric: Fabric, spot: Spot) -> Bool {
  any line: Row { fabric.lifelines[line] and spot.row <= line }
}

// The stitch that a darn would bring back here.
pub fn Fabric.darnable(self, spot: Spot) -> Stitch? {
  claim every stitch: Stitch {
    (result == stitch) == (@at(spot) == :dropped(stitch) and not is_sealed(self, spot))
  }

  :dropped(stitch) = @at(spot) else return none
  if @lifelines[spot.row..].has(true) { none } else { stitch }
}

// This defines "linked below". A stitch is linked below a snag if it hangs from the snag or from a
// linked stitch, or is half of a cable whose other half does. No stitch on a lifeline is.
pub spec fn is_linked(fabric: Fabric, snag: Spot, row: Int, column: Int) -> Bool {
  decreases rows - row

  if not (0 <= row < snag.row and 0 <= column < columns) or fabric.lifelines[row] { return false }
  :knit(stitch) = fabric.cells[row][column] else return false
  other_half = match stitch {
    :cable_left => column + 1
    :cable_right => column - 1
    else => column
  }

  if row + 1 == snag.row { return snag.column == column or snag.column == other_half }
  is_linked(fabric, snag, row + 1, column) or is_linked(fabric, snag, row + 1, other_half)
}

// The stitches that a snag would drop.
pub fn Fabric.ladder(self, snag: Spot) -> Ladder {
  claim every row in 0..rows {
    every column in 0..columns { result[row][column] == is_linked(self, snag, row, column) }
  }

  var ladder = [[false; columns]; rows], running = [false; columns]
  running[snag.column] = true
  for row in reverse 0..snag.row {
    invariant every c in 0..columns {
      running[c] == if row == snag.row { c == snag.column } else { is_linked(self, snag, row, c) }
    }

    running = if @lifelines[row] { [false; columns] } else { run_into(@cells[row], running) }
    ladder[row] = running
  }

  ladder
}

// The ladder that a snag would run on top of each column that isn't finished.
pub fn Fabric.ladders(self) -> List<Ladder> {
  claim every column in 0..columns {
    if @top_of(column) is some(top) { result.has(@ladder(top)) }
  }

  claim every ladder in result {
    any column in 0..columns { @top_of(column) is some(top) and ladder == @ladder(top) }
  }

  tops = List.filled_by(columns, column => @top_of(column))
  tops.filter_map(top => @ladder(try top))
}

pub fn Fabric.dropped_by(self, snag: Spot) -> List<Spot> {
  claim every spot: Spot {
    result.has(spot) == is_linked(self, snag, spot.row, spot.column)
  }

  claim result.size == all_spots.count(spot => is_linked(self, snag, spot.row, spot.column))

  proof every_spot_is_listed()
  ladder = @ladder(snag)
  all_spots.filter(spot => ladder[spot.row][spot.column])
}

// Which of a row's stitches come loose, given the columns that are running above it.
fn run_into(row: [Cell; columns], above: [Bool; columns]) -> [Bool; columns] {
  claim every column in 0..columns { result[column] == comes_loose(row[column], column, above) }

  var loose = [false; columns]
  for column in 0..columns { loose[column] = comes_loose(row[column], column, above) }
  loose
}

fn comes_loose(cell: Cell, column: Column, above: [Bool; columns]) -> Bool {
  match cell {
    :knit(:cable_left) if column + 1 < columns => above[column] or above[column + 1]
    :knit(:cable_right) if column > 0 => above[column] or above[column - 1]
    :knit(_) => above[column]
    else => false
  }
}

// A cable's halves are side by side, and are either both knitted or both dropped.
pub spec fn has_whole_cables(fabric: Fabric) -> Bool {
  has_pairs(fabric, :knit(:cable_left), :knit(:cable_right))
    and has_pairs(fabric, :dropped(:cable_left), :dropped(:cable_right))
}

spec fn has_pairs(fabric: Fabric, left: Cell, right: Cell) -> Bool {
  every row in 0..rows {
    fabric.cells[row][0] != right
      and fabric.cells[row][columns - 1] != left
      and every column in 1..columns {
        (fabric.cells[row][column - 1] == left) == (fabric.cells[row][column] == right)
      }
  }
}

// A snag leaves a knot, removes exactly the stitches linked below it, and touches no other place.
pub spec fn is_snagged(before: Fabric, snag: Spot, after: Fabric) -> Bool {
  every row in 0..rows {
    every column in 0..columns {
      after.cells[row][column]
        == if row == snag.row and column == snag.column {
          Cell.knot
        } else if is_linked(before, snag, row, column) {
          fallen(before.cells[row][column])
        } else {
          before.cells[row][column]
        }
    }
  }
}

spec fn fallen(cell: Cell) -> Cell {
  if cell is :knit(stitch) { :dropped(stitch) } else { cell }
}

pub fn Fabric.snag(edit self, snag: Spot) {
  claim is_snagged(old self, snag, self)

  // Whatever "linked" means, work that's on or under a lifeline is never harmed from above.
  claim every line in 0..snag.row {
    if @lifelines[line] {
      every row in 0..=line {
        every column in 0..columns { @cells[row][column] == old @cells[row][column] }
      }
    }
  }

  // And a cable that a ladder crosses comes out whole.
  claim if (old self).at(snag) == :open and has_whole_cables(old self) { has_whole_cables(self) }

  claim @lifelines == old @lifelines and @darns == old @darns

  prove every line in 0..snag.row {
    every row in 0..=line {
      if @lifelines[line] {
        every c in 0..columns { not is_linked(self, snag, row, c) }
      }
    }
  }

  @drop_stitches(@ladder(snag))
  @cells[snag.row][snag.column] = :knot
}

fn Fabric.drop_stitches(edit self, ladder: Ladder) {
  claim every r in 0..rows {
    every c in 0..columns {
      @cells[r][c] == if ladder[r][c] { fallen(old @cells[r][c]) } else { old @cells[r][c] }
    }
  }

  claim @lifelines == old @lifelines and @darns == old @darns

  for i in 0..rows * columns {
    invariant every r in 0..rows {
      every c in 0..columns {
        @cells[r][c]
          == if r * columns + c < i and ladder[r][c] {
            fallen(old @cells[r][c])
          } else {
            old @cells[r][c]
          }
      }
    }

    (row, column) = (i / columns, i % columns)
    if ladder[row][column] and @cells[row][column] is :knit(stitch) {
      @cells[row][column] = :dropped(stitch)
    }
  }
}
