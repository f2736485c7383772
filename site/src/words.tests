import ./knitter { played }
import ./model { Model }
import ./scripts { go_on, lost_sampler, lost_sampler_with_blues }
import ./viewing { expect_described }

// Each position of a well-played game, with the plain model's.
fn positions(seed: u32, nerve: Int, darns: Bool) -> List<(Game, Model)> {
  var game = Game(bag.shuffled(seed)), model = Model { bag: bag.shuffled(seed) }
  var seen: List<(Game, Model)> = [(game, model)]
  for move in played(seed, nerve: nerve, darns: darns).moves {
    game.play(move)
    model.play(move)
    seen.push((game, model))
  }

  seen
}

test "a lifeline is recommended just while a snag is still to come" (
  seed: u32,
  nerve: u8,
  darns: Bool,
) {
  for (game, model) in positions(seed, nerve, darns) {
    is_useful = game.allows(:lifeline) and model.has_snags_to_come()
    is_useless = game.allows(:lifeline) and not is_useful
    expect advice(game, none, :nothing).contains("lifeline") == is_useful
    expect lifeline_worth(game).starts_with("Secures") == is_useful
    expect (lifeline_worth(game) == "No snags left") == is_useless
    expect advice(game, none, :lifeline).contains("stop every ladder") == is_useful
    expect advice(game, none, :lifeline).contains("protect nothing") == is_useless
  }
}

test "a sweater's description has all that's on it, at every move" (
  seed: u32,
  nerve: u8,
  darns: Bool,
) {
  for (game, model) in positions(seed, nerve, darns) {
    expect_described(describe(game), model, is_finished: game.is_over())
  }
}

// Plays the unluckiest draw, with the bag's snags on top, to see if one could land in this column.
fn could_be_snagged(model: Model, column: Int) -> Bool {
  var unlucky = copy model
  unlucky.bag.sort_by(token => token is :snag(_))
  unlucky.play(:draw)
  while not unlucky.rolls.is_empty() {
    if unlucky.loops().has(column) { return true }
    unlucky.play(:land_snag)
  }

  false
}

test "a covered column has a warning just if some draw could snag it" (
  seed: u32,
  nerve: u8,
  darns: Bool,
) {
  for (game, model) in positions(seed, nerve, darns) {
    if not game.snags.is_empty() { continue }
    for column in 0..9 {
      is_covered = not model.loops().has(column)
      expect advice(game, none, :snag(column)).ends_with("could fill this row and reach it.")
        == (is_covered and game.turns_left > 0 and could_be_snagged(model, column))
    }
  }
}

test "a darn's advice has what the score rises by" (seed: u32, nerve: u8, darns: Bool) {
  for (game, model) in positions(seed, nerve, darns) {
    if not game.snags.is_empty() { continue }
    for yarn in game.hand {
      expect advice(game, yarn, :nothing).contains("darn") == not model.darnable(yarn).is_empty()
      for spot in model.darnable(yarn) {
        var darned = copy model
        darned.play(:darn(yarn, spot))
        expect advice(game, yarn, :darn(spot))
          == "Darn row {spot.row + 1}, column {spot.column + 1} for {darned.score() - model.score()} points."
      }
    }
  }
}

test "a lifeline's advice has the stitches that it seals" (seed: u32, nerve: u8, darns: Bool) {
  for (game, model) in positions(seed, nerve, darns) {
    var threaded = copy model
    if game.allows(:lifeline) { threaded.play(:lifeline) }
    warning: Text? = match model.unsealed().size - threaded.unsealed().size {
      0 => none
      1 => "1 dropped stitch for good."
      sealed => "{sealed} dropped stitches for good."
    }

    expect advice(game, none, :lifeline).cut_text(". It would seal ").1.map(it => Text(it))
      == warning
  }
}

test "a lifeline's button has the stitches that it seals" (seed: u32, nerve: u8, darns: Bool) {
  for (game, model) in positions(seed, nerve, darns) {
    warning: Text? = match if game.allows(:lifeline) { model.sealed() } else { 0 } {
      0 => none
      1 => "Seals 1 stitch"
      sealed => "Seals {sealed} stitches"
    }

    expect lifeline_warning(game) == warning
  }
}

test "the label accounts for every point, and names a sampler" (seed: u32, nerve: u8, darns: Bool) {
  (game, model) = positions(seed, nerve, darns).last() else panic("a game has positions")
  expect contents(game).ends_with(" · sampler") == model.is_sampler()
  knitted = model.knitted()
  expect tally(game)
    == if model.darned_back > 0 {
      "{knitted} points knitted, {model.lost} lost to snags, and {model.darned_back} darned back"
    } else {
      "{knitted} points knitted, and {model.lost} lost to snags"
    }
}

test "just the moves that make a sampler announce one" (seed: u32, nerve: u8, darns: Bool) {
  seen = positions(seed, nerve, darns)
  for i, move in played(seed, nerve: nerve, darns: darns).moves {
    ((before, model_before), (after, model_after)) = (seen[i], seen[i + 1])
    expect news(outcome.of(move, before, after)).ends_with(" points. A sampler! That's 20 more.")
      == (model_after.is_sampler() and not model_before.is_sampler())
  }
}

// The five motifs come to 71. One snag took a fir, and another took a gull and the bonus.
test "the label counts the bonus as knitted each time that it's earned, and as lost to a snag" {
  (lost, again) =
    (lost_sampler().replay(), go_on(lost_sampler_with_blues(), "darn blue 2 6").replay())
  expect tally(lost) == "91 points knitted, 36 lost to snags, and 10 darned back"
  expect contents(lost) == "4 whole motifs · 3 scars · 0 lifelines"
  expect tally(again) == "111 points knitted, 36 lost to snags, and 16 darned back"
  expect contents(again) == "5 whole motifs · 3 scars · 0 lifelines · sampler"
}

test verdict {
  39  => "The dog's blanket: 39 points"
  40  => "Good for gardening: 40 points"
  69  => "Good for gardening: 69 points"
  70  => "A weekend favorite: 70 points"
  99  => "A weekend favorite: 99 points"
  100 => "Sunday best: 100 points"
  129 => "Sunday best: 129 points"
  130 => "Best in show: 130 points"
  159 => "Best in show: 159 points"
  160 => "A family heirloom: 160 points"
}
