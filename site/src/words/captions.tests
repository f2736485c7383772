import ../scripts { positions }

test "a lifeline's button has the stitches that it seals" (seed: u32, nerve: u8, darns: Bool) {
  for (game, model) in positions(seed, nerve, darns) {
    warning: Text? = match if game.allows(:lifeline) { model.sealed() } else { 0 } {
      0 => none
      1 => "Seals 1 stitch"
      sealed => "Seals {sealed} stitches"
    }

    expect lifeline_warning(game) == warning
  }
}
