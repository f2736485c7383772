// What the tokens, the motifs' charts and the stitches to darn are called.
import ../fabric { Spot }
import ../motifs { Pattern }

pub table yarn_name(yarn: Pattern) -> Str {
  :heart => "red stitch"
  :star  => "gold stitch"
  :rope  => "purple cable"
  :fir   => "green stitch"
  :gull  => "blue stitch"
}

pub table shape(pattern: Pattern) -> Str {
  :heart => "One red, then three above it, then two with a gap between"
  :star  => "One gold, then three above it, then one in the middle"
  :rope  => "One cable right above another"
  :fir   => "Three green in a row, then one above the middle"
  :gull  => "One blue, then two above it with a gap between"
}

pub fn darn_name(spot: Spot) -> Text { "Darn row {spot.row + 1}, column {spot.column + 1}" }
