// The line that helps the player with the next move.
import ../aim { Aim }
import ../bag
import ../fabric { Column }
import ../game { Game }
import ../motifs { Pattern }
import ./captions { sealed_by_lifeline }
import ./names { darn_name, yarn_name }

// Explains what's being pointed at, or else says what to do next.
pub fn of(game: Game, chosen: Pattern?, aim: Aim) -> Text {
  if not game.snags.is_empty() { return "A snag! It could catch any open loop…" }
  match aim {
    :snag(column) => threat(game, column)
    :darn(spot) if chosen is some(yarn) and game.allows(:darn(yarn, spot)) => {
      gain = game.after(:darn(yarn, spot)).sweater.score() - game.sweater.score()
      "{darn_name(spot)} for {gain} points."
    }
    :lifeline if game.allows(:lifeline) => lifeline_offer(game)
    else => next_step(game, chosen)
  }
}

fn lifeline_offer(game: Game) -> Text {
  offer: Text = if game.has_use_for_lifeline() {
    "Spend a turn, and its {bag.handful} tokens, to stop every ladder at row {game.sweater.fabric.finished_rows()}."
  } else {
    "No snags are left in the bag, so a lifeline would protect nothing."
  }

  sealed = sealed_by_lifeline(game) else return offer
  "{offer} It would seal {sealed.with_noun("dropped stitch", "dropped stitches")} for good."
}

fn threat(game: Game, column: Column) -> Text {
  fabric = game.sweater.fabric
  snag =
    fabric.top_of(column) else return "Column {column + 1} is finished, so no snag can land there."
  stitches = fabric.dropped_by(snag).size.with_noun("stitch", "stitches")
  harm = "would drop {stitches} and cost {game.sweater.risk(column)} points."
  if fabric.has_open_loop(column) { return "A snag in column {column + 1} {harm}" }
  covered = "No snag can land in column {column + 1} until the next row. As it stands, one {harm}"
  if not game.snags_could_spill() { return covered }
  "{covered} The next draw's snags could fill this row and reach it."
}

fn next_step(game: Game, chosen: Pattern?) -> Text {
  yarn = chosen else {
    return if game.has_use_for_lifeline() {
      "Draw again, or spend the turn on a lifeline."
    } else {
      "Draw from the bag to get stitches."
    }
  }

  task = "Pick a column for the {yarn_name(yarn)}"
  match (game.darnable_with(yarn).is_empty(), game.allows(:draw)) {
    (true, false) => "{task}."
    (true, true) => "{task}, or keep your hand and draw."
    (false, false) => "{task}, or darn an outlined stitch."
    (false, true) => "{task}, darn an outlined stitch, or keep your hand and draw."
  }
}
