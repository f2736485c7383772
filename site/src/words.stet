// What the page says about a game.
import ./bag
import ./game { Game, most_kept }
import ./motifs { Pattern }

pub table yarn_name(yarn: Pattern) -> Str {
  :heart => "red stitch"
  :star  => "gold stitch"
  :rope  => "purple cable"
  :fir   => "green stitch"
  :gull  => "blue stitch"
}

// What to do next, given the token that's chosen.
pub fn advice(game: Game, chosen: Pattern?) -> Text {
  if not game.snags.is_empty() { return "A snag! It could catch any open loop…" }
  yarn = chosen else {
    return if game.allows(:lifeline) {
      "Draw again, or spend the turn on a lifeline."
    } else {
      "Draw from the bag to get stitches."
    }
  }

  task = "Pick a column for the {yarn_name(yarn)}"
  if game.allows(:draw) { "{task}, or keep your hand and draw." } else { "{task}." }
}

pub fn draw_odds(game: Game) -> Text {
  if game.turns_left == 0 { return "No turns left" }
  if game.hand.size > most_kept { return "Knit {game.hand.size - most_kept} more first" }
  "{percent(bag.snag_chance(game.bag))}% snag chance"
}

// Rounding never makes a gamble look like a sure thing.
fn percent(chance: F64) -> Int {
  (low, high) = if 0.0 < chance < 1.0 { (1, 99) } else { (0, 100) }
  (chance * 100.0).round().to_int_clamped(low, high)
}

expect [0.0, 0.001, 0.376, 0.999, 1.0].map(percent) == [0, 1, 38, 99, 100]
