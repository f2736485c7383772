// A passable player, for tests that need a real game.
import ./bag
import ./fabric { Spot, all_spots }
import ./game { Game, Move, placement }
import ./hints
import ./motifs { Motif, Pattern }
import ./record { Record }
import ./sweater { Sweater }

// A lifeline is threaded when it would lower the nine columns' risks by this much in all. At 70,
// most games get one or two. Many tests have figures from these games, so it has to stay as it is.
const usual_nerve = 70

// Plays a whole game, and leaves off its last `moves_left` moves. A knitter who darns does so
// whenever a token could go toward a motif.
pub fn played(
  seed: u32,
  moves_left: Int = 0,
  nerve: Int = usual_nerve,
  darns: Bool = false,
) -> Record {
  var game = Game(bag.shuffled(seed)), moves = List<Move>()
  while not game.is_over() {
    move = (if darns { useful_darn(game) } else { none }) else choose(game, nerve)
    game.play(move)
    moves.push(move)
  }

  Record { seed, moves: moves[..moves.size - moves_left] }
}

fn useful_darn(game: Game) -> Move? {
  for spot in all_spots {
    yarn = game.hand.first_where(held => game.allows(:darn(held, spot))) else continue
    motifs = game.sweater.motifs + hints.started(game.sweater)
    if motifs.any(motif => motif.covers(spot)) { return :darn(yarn, spot) }
  }

  none
}

fn choose(game: Game, nerve: Int) -> Move {
  if game.allows(:land_snag) { return :land_snag }

  // This knitter never counts on a darn, and so reads the hints as if every ladder were sealed.
  var sealed = copy game.sweater
  sealed.thread_lifeline(9)
  started = hints.started(sealed)
  var best = Move.draw, best_worth = if game.allows(:draw) { 0.3 } else { -1000.0 }
  for yarn in game.hand {
    for spot in game.sweater.fabric.open_loops() {
      gain = worth(sealed, started, yarn, spot)
      if gain > best_worth {
        best = :knit(yarn, spot.column)
        best_worth = gain
      }
    }
  }

  is_worried = best == :draw and total_risk(game) - total_risk(game.after(:lifeline)) >= nerve
  if is_worried and game.allows(:lifeline) and bag.count_snags(game.bag) > 1 {
    :lifeline
  } else {
    best
  }
}

// This knitter weighs only the motifs, and so plays as it did before there was a bonus.
fn total_risk(game: Game) -> Int {
  fabric = game.sweater.fabric
  ladders = List.filled_by(9, column => fabric.top_of(column).map(top => fabric.ladder(top)))
  game.sweater.motifs.sum(motif => {
    motif.score(fabric) * ladders.count(it => it is some(ladder) and motif.is_crossed_by(ladder))
  })
}

// What a stitch adds to one motif, less what it spoils in another.
fn worth(sweater: Sweater, started: [Motif], yarn: Pattern, spot: Spot) -> F64 {
  parts = placement(sweater.fabric, yarn, spot.column)
  gain = hints.best_use(sweater, parts).map(motif => promise(sweater, motif, parts.size)) else 0.0
  spoiled = started.filter(
    motif => parts.any(part => motif.covers(part.spot) and not motif.parts.has(part))
  )
  gain - (spoiled.map(motif => promise(sweater, motif, 0)).max() else 0.0)
}

fn promise(sweater: Sweater, motif: Motif, added: Int) -> F64 {
  share = F64(hints.progress(motif, sweater.fabric) + added) / F64(motif.parts.size)
  F64(motif.pattern.points) * share * share
}
