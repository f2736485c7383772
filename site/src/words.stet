// What the page says about a game.
import ./aim { Aim }
import ./bag
import ./fabric { Column, Fabric, Spot, Stitch, all_spots }
import ./game { Game, most_kept }
import ./motifs { Motif, Pattern }
import ./outcome { Outcome }

pub table yarn_name(yarn: Pattern) -> Str {
  :heart => "red stitch"
  :star  => "gold stitch"
  :rope  => "purple cable"
  :fir   => "green stitch"
  :gull  => "blue stitch"
}

pub table shape(pattern: Pattern) -> Str {
  :heart => "One red, then three above it, then two with a gap between"
  :star  => "One gold, then three above it, then one in the middle"
  :rope  => "One cable right above another"
  :fir   => "Three green in a row, then one above the middle"
  :gull  => "One blue, then two above it with a gap between"
}

// The picture in words, for a screen reader. The rows go from the needle down, and then the
// lifelines and the motifs go from the hem up.
pub fn describe(game: Game) -> Text {
  fabric = game.sweater.fabric
  var text = "The sweater."
  for row in reverse 0..fabric.cells.size {
    if not game.is_over() and row > fabric.finished_rows() { continue }
    names = all_spots.filter(spot => spot.row == row).map(spot => cell_name(game, spot))
    text += " Row {row + 1}: {names.join(", ")}."
  }

  for row, is_threaded in fabric.lifelines {
    if is_threaded { text += " Lifeline in row {row + 1}." }
  }

  for motif in game.sweater.motifs.sorted_by(each => corners(each).0) {
    text += " {describe_motif(motif, fabric)}."
  }

  text
}

fn describe_motif(motif: Motif, fabric: Fabric) -> Text {
  ((bottom, left), (top, right)) = corners(motif)
  place = "rows {bottom + 1} to {top + 1}, columns {left + 1} to {right + 1}"
  (state, loss) = if motif.is_whole(fabric) { ("whole", "") } else { ("ruined", " lost") }
  "{motif.pattern.title}, {state}: {place}, {motif.pattern.points} points{loss}"
}

// The row and column of a motif's bottom left, and of its top right.
fn corners(motif: Motif) -> ((Int, Int), (Int, Int)) {
  rows = motif.parts.map(part => Int(part.spot.row)).sorted()
  columns = motif.parts.map(part => Int(part.spot.column)).sorted()
  ((rows[0], columns[0]), (rows[rows.size - 1], columns[columns.size - 1]))
}

fn cell_name(game: Game, spot: Spot) -> Text {
  fabric = game.sweater.fabric
  match fabric.at(spot) {
    :open => if game.is_over() { "plain" } else { "open" }
    :dropped(stitch) if game.open_to_darning().any(part => part.spot == spot) =>
      "dropped {stitch_name(stitch)}"
    :dropped(_) => "dropped"
    :knot => "knot"
    :knit(stitch) if fabric.is_darned(spot) => "darned {stitch_name(stitch)}"
    :knit(stitch) => stitch_name(stitch)
  }
}

table stitch_name(stitch: Stitch) -> Str {
  :red         => "red"
  :gold        => "gold"
  :green       => "green"
  :blue        => "blue"
  :plain       => "plain"
  :cable_left  => "cable left"
  :cable_right => "cable right"
}

pub fn news(outcome: Outcome) -> Text {
  match outcome {
    :drew | :knitted => ""
    :finished(pattern, bonus) =>
      "{pattern.title}! That's {pattern.points} points.{bonus_news(bonus)}"
    :won_back(points, bonus) => "Darned back! That's {points} points.{bonus_news(bonus)}"
    :threaded => "The lifeline is in."
    :snagged(scar) if scar.stitches == 0 =>
      "The snag caught column {scar.spot.column + 1}, and nothing ran."
    :snagged(scar) => {
      stitches = scar.stitches.with_noun("stitch", "stitches")
      "Column {scar.spot.column + 1} ran: {stitches} and {scar.points} points lost."
    }
  }
}

fn bonus_news(bonus: Int) -> Text {
  if bonus == 0 { "" } else { " A sampler! That's {bonus} more." }
}

// Explains what's being pointed at, or else says what to do next.
pub fn advice(game: Game, chosen: Pattern?, aim: Aim) -> Text {
  if not game.snags.is_empty() { return "A snag! It could catch any open loop…" }
  match aim {
    :snag(column) => threat(game, column)
    :darn(spot) if chosen is some(yarn) and game.allows(:darn(yarn, spot)) => {
      gain = game.after(:darn(yarn, spot)).sweater.score() - game.sweater.score()
      "{darn_name(spot)} for {gain} points."
    }
    :lifeline if game.allows(:lifeline) => lifeline_offer(game)
    else => next_step(game, chosen)
  }
}

pub fn darn_name(spot: Spot) -> Text { "Darn row {spot.row + 1}, column {spot.column + 1}" }

fn lifeline_offer(game: Game) -> Text {
  offer: Text = if game.has_use_for_lifeline() {
    "Spend a turn, and its {bag.handful} tokens, to stop every ladder at row {game.sweater.fabric.finished_rows()}."
  } else {
    "No snags are left in the bag, so a lifeline would protect nothing."
  }

  sealed = sealed_by_lifeline(game) else return offer
  "{offer} It would seal {sealed.with_noun("dropped stitch", "dropped stitches")} for good."
}

// This is none if no lifeline can be threaded, or it would seal nothing.
fn sealed_by_lifeline(game: Game) -> Int? {
  // A ladder is always below the needle, so a lifeline seals them all.
  sealed = game.open_to_darning().size
  if game.allows(:lifeline) and sealed > 0 { sealed } else { none }
}

fn threat(game: Game, column: Column) -> Text {
  fabric = game.sweater.fabric
  snag =
    fabric.top_of(column) else return "Column {column + 1} is finished, so no snag can land there."
  stitches = fabric.dropped_by(snag).size.with_noun("stitch", "stitches")
  harm = "would drop {stitches} and cost {game.sweater.risk(column)} points."
  if fabric.has_open_loop(column) { return "A snag in column {column + 1} {harm}" }
  covered = "No snag can land in column {column + 1} until the next row. As it stands, one {harm}"
  if not game.snags_could_spill() { return covered }
  "{covered} The next draw's snags could fill this row and reach it."
}

fn next_step(game: Game, chosen: Pattern?) -> Text {
  yarn = chosen else {
    return if game.has_use_for_lifeline() {
      "Draw again, or spend the turn on a lifeline."
    } else {
      "Draw from the bag to get stitches."
    }
  }

  task = "Pick a column for the {yarn_name(yarn)}"
  match (game.darnable_with(yarn).is_empty(), game.allows(:draw)) {
    (true, false) => "{task}."
    (true, true) => "{task}, or keep your hand and draw."
    (false, false) => "{task}, or darn an outlined stitch."
    (false, true) => "{task}, darn an outlined stitch, or keep your hand and draw."
  }
}

pub fn draw_odds(game: Game) -> Text {
  if game.turns_left == 0 { return "No turns left" }
  if game.hand.size > most_kept { return "Knit {game.hand.size - most_kept} more first" }
  "{percent(bag.snag_chance(game.bag))}% snag chance"
}

pub fn lifeline_worth(game: Game) -> Text {
  if game.turns_left == 0 { return "No turns left" }
  if not game.snags.is_empty() { return "Too late!" }
  if not game.allows(:lifeline) { return "Finish a row first" }
  if not game.has_use_for_lifeline() { return "No snags left" }
  "Secures {game.sweater.exposed() - game.after(:lifeline).sweater.exposed()} points"
}

// A finger can't point without pressing, so the button has this too.
pub fn lifeline_warning(game: Game) -> Text? {
  "Seals {(try sealed_by_lifeline(game)).with_noun("stitch", "stitches")}"
}

pub fn sampler_progress(game: Game) -> Text {
  if game.sweater.is_sampler() { return "Sampler: +{game.sweater.bonus()}" }
  "Sampler: {game.sweater.whole_kinds()} of {Pattern.all.size}"
}

table rank(score: Int) -> Str {
  0..=39    => "The dog's blanket"
  40..=69   => "Good for gardening"
  70..=99   => "A weekend favorite"
  100..=129 => "Sunday best"
  130..=159 => "Best in show"
  else      => "A family heirloom"
}

pub fn verdict(score: Int) -> Text { "{rank(score)}: {score} points" }

pub fn tally(game: Game) -> Text {
  knitted = game.sweater.motifs.sum(motif => Int(motif.pattern.points)) + game.bonus_earned()
  (lost, darned_back) = (game.scars.sum(scar => scar.points), game.won_back.sum())
  if darned_back == 0 { return "{knitted} points knitted, and {lost} lost to snags" }
  "{knitted} points knitted, {lost} lost to snags, and {darned_back} darned back"
}

pub fn contents(game: Game) -> Text {
  motifs = Pattern.all.sum(pattern => game.sweater.count_whole(pattern))
  lifelines = game.sweater.fabric.lifelines.count(is_threaded => is_threaded)
  counts = [
    motifs.with_noun("whole motif", "whole motifs"),
    game.scars.size.with_noun("scar", "scars"),
    lifelines.with_noun("lifeline", "lifelines"),
  ].join(" · ")

  if game.sweater.is_sampler() { "{counts} · sampler" } else { counts }
}

// Rounding never makes a gamble look like a sure thing.
fn percent(chance: F64) -> Int {
  (low, high) = if 0.0 < chance < 1.0 { (1, 99) } else { (0, 100) }
  (chance * 100.0).round().to_int_clamped(low, high)
}

expect [0.0, 0.001, 0.376, 0.999, 1.0].map(percent) == [0, 1, 38, 99, 100]
