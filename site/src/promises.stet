// What each move promises, including what it leaves alone. `Game.play` claims these of every move
// that's allowed. They never run, and they say again what the code does, so keep them apart from
// it.
import ./bag { count_snags, handful }
import ./fabric {
  Column, Row, Spot, all_spots, is_last_finished, is_linked, is_open_loop, is_snagged,
}
import ./game { Game, placement, yarn_of }
import ./motifs { Pattern }
import ./sweater { is_darned_with, restored }

pub spec fn of_draw(before: Game, after: Game) -> Bool {
  // It takes a turn and the next handful.
  after.turns_left == before.turns_left - 1
    and after.bag == before.bag[..before.bag.size - handful]
    // No yarn is lost or changed on its way to the hand, and no snag goes missing.
    and (every yarn: Pattern { unknitted(after, yarn) == unknitted(before, yarn) })
    and count_snags(after.bag) + after.snags.size == count_snags(before.bag) + before.snags.size
    and after.snags.size <= before.snags.size + handful
    // It leaves the rest alone.
    and after.sweater == before.sweater
    and after.scars == before.scars
    and after.won_back == before.won_back
}

spec fn unknitted(game: Game, yarn: Pattern) -> Int {
  game.bag.count(token => token == :yarn(yarn)) + game.hand.count(held => held == yarn)
}

pub spec fn of_snag(before: Game, after: Game) -> Bool {
  (was, now) = (before.sweater, after.sweater)
  spot = before.snag_target() else return false

  // It lands on an open loop, drops what's linked below it, and costs that column's risk.
  is_open_loop(was.fabric, spot)
    and is_snagged(was.fabric, spot, now.fabric)
    and now.score() == was.score() - was.risk(spot.column)
    // It becomes a scar, which the page announces, and that says just what it did.
    and after.snags.size == before.snags.size - 1
    and after.scars.size == before.scars.size + 1
    and after.scars.last() is some(scar)
    and scar.spot == spot
    and scar.stitches == all_spots.count(each => is_linked(was.fabric, spot, each.row, each.column))
    and scar.points == was.score() - now.score()
    // It leaves the rest alone.
    and after.hand == before.hand
    and after.turns_left == before.turns_left
    and after.bag == before.bag
    and after.won_back == before.won_back
    and now.fabric.lifelines == was.fabric.lifelines
    and now.fabric.darns == was.fabric.darns
}

pub spec fn of_knit(before: Game, yarn: Pattern, column: Column, after: Game) -> Bool {
  (was, now) = (before.sweater.fabric, after.sweater.fabric)
  parts = placement(was, yarn, column)

  // It makes that token's stitches and no others.
  spends_one_token(before, yarn, after)
    and (every part in parts { now.at(part.spot) == :knit(part.stitch) })
    and (every spot: Spot {
      now.at(spot) == was.at(spot) or any part in parts { part.spot == spot }
    })
    // Whichever those are, it covers no stitch and no scar.
    and (every spot: Spot { was.at(spot) == :open or now.at(spot) == was.at(spot) })
    // It wins no points back, and marks no stitch as darned.
    and after.won_back == before.won_back
    and now.darns == was.darns
}

pub spec fn of_darn(before: Game, yarn: Pattern, picked: Spot, after: Game) -> Bool {
  (was, now) = (before.sweater.fabric, after.sweater.fabric)

  // It brings back the stitches that it mends, and notes what that won back.
  spends_one_token(before, yarn, after)
    and is_darned_with(was, before.mending(yarn, picked), now)
    and after.won_back == before.won_back + [restored(before.sweater, now)]
    // Whichever those are, it changes only a dropped stitch of its color, and back to what it was.
    and every spot: Spot {
      now.at(spot) == was.at(spot)
        or (was.at(spot) is :dropped(stitch)
          and now.at(spot) == :knit(stitch)
          and yarn_of(stitch) == yarn)
    }
}

// Knitting and darning each cost one token and no turn, and leave the rest alone.
spec fn spends_one_token(before: Game, yarn: Pattern, after: Game) -> Bool {
  is_permutation(after.hand + [yarn], before.hand)
    and after.turns_left == before.turns_left
    and after.bag == before.bag
    and after.snags == before.snags
    and after.scars == before.scars
    and after.sweater.fabric.lifelines == before.sweater.fabric.lifelines
}

pub spec fn of_lifeline(before: Game, after: Game) -> Bool {
  (was, now) = (before.sweater.fabric, after.sweater.fabric)

  // It goes through the last finished row, and takes no other out.
  (every row: Row {
    now.lifelines[row] == (was.lifelines[row] or is_last_finished(was, row))
  })
    // It costs the same turn as a draw, and brings no tokens.
    and after.turns_left == before.turns_left - 1
    and after.hand == before.hand
    and after.bag == before.bag
    and after.snags == before.snags
    // It leaves the rest alone.
    and now.cells == was.cells
    and now.darns == was.darns
    and after.sweater.motifs == before.sweater.motifs
    and after.scars == before.scars
    and after.won_back == before.won_back
}
