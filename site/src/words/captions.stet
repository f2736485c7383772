// The small print on the Draw and Lifeline buttons, and under the score.
import ../bag
import ../game { Game, most_kept }
import ../motifs { Pattern }

// The odds of a snag, or else why there can be no draw.
pub fn for_draw(game: Game) -> Text {
  if game.turns_left == 0 { return "No turns left" }
  if game.hand.size > most_kept { return "Knit {game.hand.size - most_kept} more first" }
  "{percent(bag.snag_chance(game.bag))}% snag chance"
}

// What a lifeline would secure, or else why it can't be threaded or is of no use.
pub fn for_lifeline(game: Game) -> Text {
  if game.turns_left == 0 { return "No turns left" }
  if not game.snags.is_empty() { return "Too late!" }
  if not game.allows(:lifeline) { return "Finish a row first" }
  if not game.has_use_for_lifeline() { return "No snags left" }
  "Secures {game.sweater.exposed() - game.after(:lifeline).sweater.exposed()} points"
}

// A finger can't point without pressing, so the button has this as well as the advice.
pub fn lifeline_warning(game: Game) -> Text? {
  "Seals {(try sealed_by_lifeline(game)).with_noun("stitch", "stitches")}"
}

// This is none if no lifeline can be threaded, or it would seal nothing.
pub fn sealed_by_lifeline(game: Game) -> Int? {
  // A ladder is always below the needle, so a lifeline seals them all.
  sealed = game.open_to_darning().size
  if game.allows(:lifeline) and sealed > 0 { sealed } else { none }
}

pub fn sampler_progress(game: Game) -> Text {
  if game.sweater.is_sampler() { return "Sampler: +{game.sweater.bonus()}" }
  "Sampler: {game.sweater.whole_kinds()} of {Pattern.all.size}"
}

// Rounding never makes a gamble look like a sure thing.
fn percent(chance: F64) -> Int {
  (low, high) = if 0.0 < chance < 1.0 { (1, 99) } else { (0, 100) }
  (chance * 100.0).round().to_int_clamped(low, high)
}

expect [0.0, 0.001, 0.376, 0.999, 1.0].map(percent) == [0, 1, 38, 99, 100]
