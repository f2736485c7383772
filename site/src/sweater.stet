// A fabric with the motifs that have been finished on it: what it scores, and what it stands to
// lose.
import ./fabric { Cell, Column, Fabric, Ladder, Row, columns, is_linked }
import ./motifs { Motif, Part, Pattern, all_motifs }

// A motif that's been ruined stays in the list, so that the sweater can show what was lost.
pub type Sweater { pub readonly fabric: Fabric, pub readonly motifs: List<Motif> }
  // No stitch is ever counted in two motifs.
  claim every later in 0..@motifs.size {
    every earlier in 0..later { not @motifs[later].overlaps(@motifs[earlier]) }
  }

pub fn Sweater.new() -> Sweater { Sweater { fabric: Fabric {}, motifs: [] } }

pub fn Sweater.score(self) -> Int { @motifs.sum(motif => motif.score(@fabric)) }

pub fn Sweater.count_whole(self, pattern: Pattern) -> Int {
  @motifs.count(motif => motif.pattern == pattern and motif.is_whole(@fabric))
}

// The points that a snag would cost if it were the next thing in this column.
pub fn Sweater.risk(self, column: Column) -> Int {
  ladder = @fabric.ladder(@fabric.top_of(column) else return 0)
  @motifs.sum(motif => loss(motif, @fabric, ladder))
}

fn loss(motif: Motif, fabric: Fabric, ladder: Ladder) -> Int {
  if motif.is_crossed_by(ladder) { motif.score(fabric) } else { 0 }
}

// The points that a snag in one column or another could still take.
pub fn Sweater.exposed(self) -> Int {
  tops = List.filled_by(columns, column => @fabric.top_of(column))
  ladders = tops.filter_map(top => @fabric.ladder(try top))
  @motifs.sum(motif => ladders.map(ladder => loss(motif, @fabric, ladder)).max() else 0)
}

pub fn Sweater.snag(edit self, column: Column) {
  // The risk preview reports the real cost.
  claim @score() == old @score() - old @risk(column)

  // A snag never earns points, and never takes more than there are.
  claim 0 <= @score() <= old @score()

  // The cost comes from a real snag, which drops the linked stitches and no others.
  claim if (old @fabric).top_of(column) is some(top) {
    every row in 0..top.row {
      every across in 0..columns {
        @fabric.cells[row][across]
          == if is_linked(old @fabric, top, row, across) {
            Cell.dropped
          } else {
            old @fabric.cells[row][across]
          }
      }
    }
  }

  spot = @fabric.top_of(column) else return
  @fabric.snag(spot)
}

pub fn Sweater.knit(edit self, parts: [Part]) {
  // No finished motif is overlooked, unless one of its stitches is already in another.
  claim every motif in all_motifs {
    if motif.is_whole(@fabric) { @motifs.has(motif) or not @has_room_for(motif) }
  }

  for part in parts {
    @fabric.cells[part.spot.row][part.spot.column] = :knit(part.stitch)
  }

  for motif in all_motifs {
    if motif.is_whole(@fabric) and @has_room_for(motif) { @motifs.push(motif) }
  }
}

pub fn Sweater.has_room_for(self, motif: Motif) -> Bool {
  @motifs.all(other => not motif.overlaps(other))
}

// A lifeline goes through the last finished row, if there is one and it has none yet.
pub fn Sweater.lifeline_row(self) -> Row? {
  row = try Row.of(@fabric.finished_rows() - 1)
  if @fabric.lifelines[row] { none } else { row }
}

pub fn Sweater.thread_lifeline(edit self, row: Row) { @fabric.lifelines[row] = true }
