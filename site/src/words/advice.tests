import ../model { Model }
import ../scripts { positions }

test "a lifeline is recommended just while a snag is still to come" (
  seed: u32,
  nerve: u8,
  darns: Bool,
) {
  for (game, model) in positions(seed, nerve, darns) {
    is_useful = game.allows(:lifeline) and model.has_snags_to_come()
    is_useless = game.allows(:lifeline) and not is_useful
    expect of(game, none, :nothing).contains("lifeline") == is_useful
    expect captions.for_lifeline(game).starts_with("Secures") == is_useful
    expect (captions.for_lifeline(game) == "No snags left") == is_useless
    expect of(game, none, :lifeline).contains("stop every ladder") == is_useful
    expect of(game, none, :lifeline).contains("protect nothing") == is_useless
  }
}

// Plays the unluckiest draw, with the bag's snags on top, to see if one could land in this column.
fn could_be_snagged(model: Model, column: Int) -> Bool {
  var unlucky = copy model
  unlucky.bag.sort_by(token => token is :snag(_))
  unlucky.play(:draw)
  while not unlucky.rolls.is_empty() {
    if unlucky.loops().has(column) { return true }
    unlucky.play(:land_snag)
  }

  false
}

test "a covered column has a warning just if some draw could snag it" (
  seed: u32,
  nerve: u8,
  darns: Bool,
) {
  for (game, model) in positions(seed, nerve, darns) {
    if not game.snags.is_empty() { continue }
    for column in 0..9 {
      is_covered = not model.loops().has(column)
      expect of(game, none, :snag(column)).ends_with("could fill this row and reach it.")
        == (is_covered and game.turns_left > 0 and could_be_snagged(model, column))
    }
  }
}

test "a darn's advice has what the score rises by" (seed: u32, nerve: u8, darns: Bool) {
  for (game, model) in positions(seed, nerve, darns) {
    if not game.snags.is_empty() { continue }
    for yarn in game.hand {
      expect of(game, yarn, :nothing).contains("darn") == not model.darnable(yarn).is_empty()
      for spot in model.darnable(yarn) {
        var darned = copy model
        darned.play(:darn(yarn, spot))
        expect of(game, yarn, :darn(spot))
          == "Darn row {spot.row + 1}, column {spot.column + 1} for {darned.score() - model.score()} points."
      }
    }
  }
}

test "a lifeline's advice has the stitches that it seals" (seed: u32, nerve: u8, darns: Bool) {
  for (game, model) in positions(seed, nerve, darns) {
    var threaded = copy model
    if game.allows(:lifeline) { threaded.play(:lifeline) }
    warning: Text? = match model.unsealed().size - threaded.unsealed().size {
      0 => none
      1 => "1 dropped stitch for good."
      sealed => "{sealed} dropped stitches for good."
    }

    expect of(game, none, :lifeline).cut_text(". It would seal ").1.map(it => Text(it)) == warning
  }
}
