// The pattern book: the motifs that score, and where each can go.
import ./fabric { Fabric, Ladder, Spot, Stitch, Row, Column, all_spots }

// A chart is written as it looks, with its top row first.
pub table Pattern | title: Str | points: u8 | stitch: Stitch | chart: Str {
  heart           | "Heart"    | 25         | :red           | "x.x xxx .x."
  star            | "Star"     | 18         | :gold          | ".x. xxx .x."
  rope            | "Rope"     | 12         | :plain         | "<> <>"
  fir             | "Fir"      | 10         | :green         | ".x. xxx"
  gull            | "Gull"     | 6          | :blue          | "x.x .x."
}

pub data Part { spot: Spot, stitch: Stitch }

// A pattern in one place on the fabric.
pub data Motif { pattern: Pattern, parts: List<Part> }

// Every pattern in every place that it fits, lowest and leftmost first.
pub const all_motifs: List<Motif> =
  all_spots.flat_map(corner => Pattern.all.filter_map(pattern => pattern.placed_at(corner)))

// `corner` is the chart's bottom left. Returns none if the chart would go off the fabric.
pub fn Pattern.placed_at(self, corner: Spot) -> Motif? {
  var parts = List<Part>()
  for up, line in @chart.words().list().reversed() {
    for across, mark in line.bytes {
      stitch: Stitch = match mark {
        'x' => @stitch
        '<' => :cable_left
        '>' => :cable_right
        else => continue
      }

      spot = Spot {
        row: try Row.of(corner.row + up),
        column: try Column.of(corner.column + across),
      }

      parts.push(Part { spot, stitch })
    }
  }

  Motif { pattern: self, parts }
}

// Whether this pattern's yarn is the one that the stitch is made of.
pub fn Pattern.makes(self, stitch: Stitch) -> Bool {
  stitch == @stitch or (self == :rope and stitch is :cable_left | :cable_right)
}

pub fn Part.is_knitted(self, fabric: Fabric) -> Bool { fabric.at(@spot) == :knit(@stitch) }

pub fn Motif.is_whole(self, fabric: Fabric) -> Bool {
  claim result == survives(self, fabric)

  @parts.all(part => part.is_knitted(fabric))
}

pub spec fn survives(motif: Motif, fabric: Fabric) -> Bool {
  every part in motif.parts {
    fabric.cells[part.spot.row][part.spot.column] == :knit(part.stitch)
  }
}

pub fn Motif.score(self, fabric: Fabric) -> Int {
  // A motif scores only while all its stitches survive.
  claim result == if survives(self, fabric) { @pattern.points } else { 0 }

  if @is_whole(fabric) { @pattern.points } else { 0 }
}

pub fn Motif.covers(self, spot: Spot) -> Bool { @parts.any(part => part.spot == spot) }

pub fn Motif.overlaps(self, other: Motif) -> Bool {
  claim result == any mine in @parts {
    any theirs in other.parts { mine.spot == theirs.spot }
  }

  @parts.any(part => other.covers(part.spot))
}

pub fn Motif.is_apart_from(self, others: [Motif]) -> Bool {
  others.all(other => not @overlaps(other))
}

pub fn Motif.is_crossed_by(self, ladder: Ladder) -> Bool {
  @parts.any(part => ladder[part.spot.row][part.spot.column])
}
