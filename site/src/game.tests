import random
import ./knitter { played }
import ./model { Figure, Model, Place, count_dropped }
import ./motifs { Motif }
import ./record { Record }
import ./scripts {
  all_but_a_ruined_fir, dropped_cables, four_kinds, go_on, lost_sampler, lost_sampler_with_blues,
  ruined_fir, ruined_rope, safe_sampler, three_kinds, uncounted_fir,
}
import ./sketches { fabric_of, sketch }

// A game whose tokens come out in this order, and then are all firs.
fn game_with(tokens: [Token]) -> Game {
  Game((tokens + List.filled(80 - tokens.size, Token.yarn(:fir))).reversed())
}

fn knit_all(edit game: Game, yarn: Pattern, places: [Column]) {
  for column in places { game.play(:knit(yarn, column)) }
}

test "a hand has to be down to three before the next draw" {
  var game = game_with([]).after(:draw)
  knit_all(edit game, :fir, [0])
  expect not game.allows(:draw)
  knit_all(edit game, :fir, [2])
  game.play(:draw)
  expect game.hand.size == 8 and game.turns_left == 14
}

test "only yarn that's in the hand can be knitted, and only on an open loop" {
  game = game_with([]).after(:draw).after(:knit(:fir, 3))
  expect not game.allows(:knit(:fir, 3)) and not game.allows(:knit(:heart, 4))
  expect game.allows(:knit(:fir, 4))
}

test "snags land first, on open loops, and spill into the next row" {
  var game = game_with(List.filled(5, Token.yarn(:rope)) + [:snag(7), :snag(12)]).after(:draw)
  knit_all(edit game, :rope, [0, 2, 5, 7])
  game.play(:draw)
  expect not game.allows(:knit(:rope, 4)) and not game.allows(:draw)
  game.play(:land_snag)
  expect not game.allows(:lifeline)
  game.play(:land_snag)
  expect sketch(game.sweater.fabric) == ["...*.....", "<>==*<><>"]
  expect game.scars.map(scar => scar.stitches) == [0, 2]
}

test "a cable leans right, then left, and is a plain stitch on a lone loop" {
  fabric = fabric_of([".o...oo.."])
  expect placement(fabric, :rope, 3).map(part => part.spot.column) == [3, 4]
  expect placement(fabric, :rope, 8).map(part => part.spot.column) == [7, 8]
  expect placement(fabric, :rope, 0).map(part => part.stitch) == [:plain]
}

fn score_of(record: Record) -> Int { record.replay().sweater.score() }

test "a darn wins a motif back for one token, and takes no turn and no loop" {
  (before, game) = (ruined_fir().replay(), go_on(ruined_fir(), "darn green 1 3").replay())
  expect (before.sweater.score(), game.sweater.score(), game.won_back) == (12, 22, [10])
  expect game.turns_left == 12 and game.hand == [:heart, :star, :star, :star, :gull, :gull]
  expect game.sweater.fabric.open_loops() == before.sweater.fabric.open_loops()
  expect game.scars == before.scars
}

test "a darn can finish a motif that was never counted, whose points are knitted and not won back" {
  knitted = go_on(uncounted_fir(), "green 5")
  game = go_on(knitted, "darn green 1 6").replay()
  expect score_of(knitted) == 12 and game.sweater.score() == 22
  expect game.sweater.motifs.last() == Pattern.fir.placed_at(Spot { row: 0, column: 3 })
  expect game.won_back.sum() == 0 and game.scars.sum(scar => scar.points) == 0
}

test "a darned cable can drop again, and its motif is knitted only once" {
  darned = go_on(ruined_rope(), "darn purple 2 4")
  expect score_of(ruined_rope()) == 16 and score_of(darned) == 16
  expect sketch(darned.replay().sweater.fabric)[1..] == ["ygb<>brrr", "ggg==brrr"]
  again = go_on(darned, "red 7 9; green 1; gold 6; draw; green 8; blue 7; draw")
  scar = again.replay().scars.last() else panic("there's no scar")
  expect (scar.spot.column, scar.stitches, scar.points) == (3, 3, 0) and score_of(again) == 25

  first = go_on(again, "darn purple 1 4")
  second = go_on(first, "darn purple 2 5")
  third = go_on(second, "darn green 1 3")
  expect [first, second, third].map(score_of) == [25, 37, 47]
  sweater = third.replay().sweater
  expect sweater.motifs.map(motif => motif.pattern) == [:fir, :rope, :gull, :heart]
  expect sweater.count_whole(:gull) == 0
}

test "a darn raises a column's risk if it links the column to a motif" {
  fir = go_on(dropped_cables(), "darn green 1 8")
  (plain, cable) = (go_on(fir, "darn purple 1 9"), go_on(fir, "darn purple 2 9"))
  expect [fir, plain, cable].map(score_of) == [10, 10, 10]
  expect [fir, plain, cable].map(record => record.replay().sweater.risk(8)) == [0, 0, 10]
}

test "the last token ends the game, even if it darns" {
  var game = game_with(List.filled(20, Token.yarn(:fir)) + [:snag(0)])
  while game.turns_left > 0 or game.hand.size > 1 {
    column = game.sweater.fabric.open_loops()[0].column
    moves: List<Move> = [:land_snag, :draw, :knit(:fir, column)]
    game.play(moves.first_where(move => game.allows(move)) else panic("the game is stuck"))
  }

  spot = all_spots.first_where(it => game.allows(:darn(:fir, it))) else panic("nothing dropped")
  expect not game.is_over() and game.after(:darn(:fir, spot)).is_over()
}

test "the fifth kind earns the bonus, and a second rope earns only its own points" {
  expect [four_kinds(), go_on(four_kinds(), "gold 6")].map(score_of) == [53, 91]
  expect [safe_sampler(), go_on(safe_sampler(), "purple 7")].map(score_of) == [91, 103]
}

test "a ruined motif doesn't count toward a sampler until it's darned back" {
  darned = go_on(all_but_a_ruined_fir(), "darn green 1 1")
  records = [three_kinds(), go_on(three_kinds(), "draw"), all_but_a_ruined_fir(), darned]
  expect records.map(score_of) == [40, 30, 61, 91]
  expect records.map(record => record.replay().sweater.whole_kinds()) == [3, 2, 4, 5]
  expect (darned.replay().won_back, darned.replay().bonus_earned()) == ([10], 20)
}

test "a snag takes the bonus with the last motif of a kind, and a darn or a new motif earns it again" {
  expect lost_sampler().replay().scars.last()?.points == 26 and score_of(lost_sampler()) == 65
  for script in ["darn blue 2 6", "blue 8; red 9; blue 7 9"] {
    expect score_of(go_on(lost_sampler_with_blues(), script)) == 91
  }
}

// Makes a move in both, and expects the same sweater, score and previews.
fn play_both(edit game: Game, edit model: Model, move: Move) {
  (before, model_before) = (copy game, copy model)
  game.play(move)
  model.play(move)
  sweater = game.sweater
  expect sweater.fabric == model.fabric
  expect sweater.motifs.map(figure_of) == model.figures
  expect sweater.score() == model.score()
  expect List.filled_by(9, column => sweater.risk(column)) == model.risks()
  expect game.scars.sum(scar => scar.points) == model.lost
  expect game.won_back.sum() == model.darned_back
  expect game.bonus_earned() == 20 * model.samplers_made
  for yarn in Pattern.all {
    is_usable = game.hand.has(yarn) and model.rolls.is_empty()
    expect all_spots.filter(spot => game.allows(:darn(yarn, spot)))
      == model.darnable(yarn).filter(_ => is_usable)
  }

  if game.allows(:lifeline) {
    expect sweater.exposed() - game.after(:lifeline).sweater.exposed() == model.secured()
  }

  if before.snag_target() is some(spot) {
    expect before.sweater.fabric.at(spot) == :open and sweater.fabric.at(spot) == :knot
    expect before.sweater.score() - sweater.score() == before.sweater.risk(spot.column)

    // Apart from the bonus, a draw's second snag never costs more than its tag said before the
    // draw.
    for column in 0..9 {
      expect sweater.risk(column) - model.bonus_risk(column)
        <= before.sweater.risk(column) - model_before.bonus_risk(column)
    }

    stitches = count_dropped(sweater.fabric) - count_dropped(before.sweater.fabric)
    expect game.scars
      == before.scars + [Scar { spot, stitches, points: before.sweater.score() - sweater.score() }]
  }
}

fn figure_of(motif: Motif) -> Figure {
  places = motif.parts.map(part => Place {
    row: part.spot.row,
    column: part.spot.column,
    stitch: part.stitch,
  })

  Figure { pattern: motif.pattern, points: motif.pattern.points, places }
}

test "any game ends, with each snag as previewed and five tokens unused for each lifeline" (
  seed: u32,
) {
  var game = Game(bag.shuffled(seed)), rng = random.new(seed)
  var model = Model { bag: bag.shuffled(seed) }
  while not game.is_over() {
    var moves: List<Move> = [:draw, :land_snag, :lifeline]
    for yarn in game.hand {
      moves.extend(List.filled_by(9, column => Move.knit(yarn, column)))
      moves.extend(model.darnable(yarn).map(spot => Move.darn(yarn, spot)))
    }

    move = rng.choice(moves.filter(each => game.allows(each))) else panic("the game is stuck")
    score = game.sweater.score()
    play_both(edit game, edit model, move)
    expect move == :land_snag or game.sweater.score() >= score
  }

  expect game.bag.size == 5 * game.sweater.fabric.lifelines.count(is_threaded => is_threaded)
  knitted = game.sweater.motifs.sum(motif => Int(motif.pattern.points)) + game.bonus_earned()
  expect game.sweater.score() == knitted - game.scars.sum(scar => scar.points) + game.won_back.sum()
}

// Random moves seldom finish a motif, and the test knitter's often do.
test "a well-played game agrees with the plain model at every move" (
  seed: u32,
  nerve: u8,
  darns: Bool,
) {
  var game = Game(bag.shuffled(seed)), model = Model { bag: bag.shuffled(seed) }
  for move in played(seed, nerve: nerve, darns: darns).moves {
    play_both(edit game, edit model, move)
  }
}

// Bag 71's sampler is lost and darned back three times, and bag 160's is lost for good. In bag 292,
// a snag ruins a spare motif, which raises another column's risk.
test "a game in which snags reach a sampler agrees with the plain model at every move" {
  seed = each(u32(71), 160, 292)
  var game = Game(bag.shuffled(seed)), model = Model { bag: bag.shuffled(seed) }
  for move in played(seed, darns: true).moves { play_both(edit game, edit model, move) }
  expect model.samplers_made > 0
}

test "a few lifelines beat both none and one on every row" {
  set_time_limit(120s)
  totals = [0, 50, 9999].map(
    nerve => List.filled_by(20, seed => score_of(played(u32(seed), nerve: nerve))).sum()
  )
  expect totals[0] < totals[1] and totals[1] > totals[2]
}
