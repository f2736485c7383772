// The turns of a game: drawing from the bag, knitting or darning with what's drawn, and threading
// lifelines.
import ./bag { Token, count_snags, handful, width }
import ./fabric {
  Column, Fabric, Row, Spot, Stitch, all_spots, columns, every_spot_is_listed, has_whole_cables,
  is_finished, is_last_finished, is_open_loop, is_sealed, room, rows,
}
import ./motifs { Part, Pattern }
import ./promises
import ./sweater { Sweater, worth }

pub const turns = 16

// How many tokens can stay in the hand through a draw.
pub const most_kept = 3

pub type Move =
  | draw
  | land_snag
  | knit(yarn: Pattern, column: Column)
  | lifeline
  | darn(yarn: Pattern, spot: Spot)

// What one snag did.
pub data Scar { spot: Spot, stitches: Int, points: Int }

pub type Game {
  pub readonly sweater: Sweater,
  pub readonly bag: List<Token>,
  pub readonly turns_left: Int = turns,
  pub readonly hand: List<Pattern> = [],
  // The rolls of the snags that have been drawn. They have to land before anything else happens.
  pub readonly snags: List<u16> = [],
  pub readonly scars: List<Scar> = [],
  // For each darn, the points of the ruined motifs that it made whole again.
  pub readonly won_back: List<Int> = [],
  // The points of a sampler's bonus that snags have taken. The scars count these too.
  pub readonly bonus_lost: Int = 0,
}
  // Nobody gets more yarn than the ball holds.
  claim 0 <= @turns_left <= turns
  // The bag has a handful for every turn, and all that's still to come fits on the sweater.
  claim @bag.size >= handful * @turns_left
  claim @bag.sum(width) + @hand.sum(yarn => width(:yarn(yarn))) + @snags.size
    <= room(@sweater.fabric)
  // The score is what was knitted, less what the scars lost, plus what was darned back.
  claim @sweater.score()
    == worth(@sweater.motifs)
      + @sweater.bonus()
      + @bonus_lost
      - @scars.sum(scar => scar.points)
      + @won_back.sum()
  // The bonus is earned at most once, and once more for each snag.
  claim 0 <= @bonus_lost <= 20 * @scars.size
  // A lifeline is only ever in a finished row.
  claim every row: Row {
    if @sweater.fabric.lifelines[row] { is_finished(@sweater.fabric, row) }
  }
  // So is a dropped stitch.
  claim every spot: Spot {
    if @sweater.fabric.at(spot) is :dropped(_) { is_finished(@sweater.fabric, spot.row) }
  }
  // No move ever leaves half a cable.
  claim has_whole_cables(@sweater.fabric)
  // Every scar is still on the sweater.
  claim every scar in @scars { @sweater.fabric.at(scar.spot) == :knot }

pub fn Game.new(take tokens: List<Token>) -> Game {
  proved require tokens.size >= handful * turns and tokens.sum(width) <= rows * columns

  Game { sweater: Sweater(), bag: tokens }
}

pub fn Game.is_over(self) -> Bool { @turns_left == 0 and @hand.is_empty() and @snags.is_empty() }

// The points earned by making a sampler, including any that a snag has taken since.
pub fn Game.bonus_earned(self) -> Int { @sweater.bonus() + @bonus_lost }

pub fn Game.allows(self, move: Move) -> Bool {
  spec fabric = @sweater.fabric
  claim result == match move {
    :land_snag => @snags.size > 0
    :draw => @snags.size == 0 and @turns_left > 0 and @hand.size <= most_kept
    :knit(yarn, column) => @snags.size == 0 and @hand.has(yarn) and fabric.has_open_loop(column)
    :lifeline => @snags.size == 0
      and @turns_left > 0
      and any row: Row { is_last_finished(fabric, row) and not fabric.lifelines[row] }
    :darn(yarn, spot) => @snags.size == 0
      and @hand.has(yarn)
      and not is_sealed(fabric, spot)
      and fabric.at(spot) is :dropped(stitch)
      and yarn_of(stitch) == yarn
  }

  // A finished sweater can't be changed.
  claim not (result and @is_over())

  if not @snags.is_empty() { return move == :land_snag }
  match move {
    :draw => @turns_left > 0 and @hand.size <= most_kept
    :land_snag => false
    :knit(yarn, column) =>
      @hand.has(yarn) and not placement(@sweater.fabric, yarn, column).is_empty()
    :lifeline => @turns_left > 0 and @sweater.lifeline_row() is not none
    :darn(yarn, spot) => @hand.has(yarn) and not @mending(yarn, spot).is_empty()
  }
}

pub spec fn yarn_of(stitch: Stitch) -> Pattern {
  match stitch {
    :red => :heart
    :gold => :star
    :green => :fir
    :blue => :gull
    :plain | :cable_left | :cable_right => :rope
  }
}

pub proof fn is_never_stuck(game: Game) {
  claim game.is_over() or any move: Move { game.allows(move) }

  prove game.is_over() or game.allows(:land_snag) or game.allows(:draw) or game.hand.size > 0

  if game.hand.size > 0 and game.snags.size == 0 {
    loops = game.sweater.fabric.open_loops()
    prove game.allows(:knit(game.hand[0], loops[0].column))
  }
}

// Whether a lifeline can be threaded, and there's still a snag for it to stop.
pub fn Game.has_use_for_lifeline(self) -> Bool {
  // A player who's told that it would protect nothing can't lose a point by going without.
  claim if @allows(:lifeline) and not result { is_past_snags(self) }

  @allows(:lifeline) and count_snags(@bag) > 0
}

spec fn is_past_snags(game: Game) -> Bool { count_snags(game.bag) == 0 and game.snags.is_empty() }

pub proof fn is_safe_past_snags(game: Game, move: Move) {
  require is_past_snags(game)
  claim is_past_snags(game.after(move))
  claim game.after(move).sweater.score() >= game.sweater.score()
}

// The page counts on this when it says how many stitches a lifeline would seal.
pub proof fn lifeline_seals_every_ladder(game: Game) {
  require game.allows(:lifeline)
  claim every spot: Spot { game.after(:lifeline).sweater.fabric.darnable(spot) is none }
}

// Whether the next draw's snags could fill the working row, and carry on into the one above.
pub fn Game.snags_could_spill(self) -> Bool {
  // A player who isn't warned never draws more snags than the row has open loops.
  claim if @allows(:draw) and not result {
    @after(:draw).snags.size <= @sweater.fabric.open_loops().size
  }

  loops = @sweater.fabric.open_loops().size
  @turns_left > 0 and loops < handful and loops < count_snags(@bag)
}

// Makes the move, if it's allowed.
pub fn Game.play(edit self, move: Move) {
  claim never panics
  claim old @allows(move) or identical(self, old self)

  // All that's particular to one move is in promises.stet.
  spec is_made = old @allows(move)
  claim if is_made and move == :draw { promises.of_draw(old self, self) }
  claim if is_made and move == :land_snag { promises.of_snag(old self, self) }
  claim if is_made and move == :lifeline { promises.of_lifeline(old self, self) }
  claim if is_made and move is :knit(yarn, column) {
    promises.of_knit(old self, yarn, column, self)
  }

  claim if is_made and move is :darn(yarn, spot) { promises.of_darn(old self, yarn, spot, self) }

  spec before = old @sweater

  // Only a snag can lower the score or undo a sampler, and not even a snag forgets a motif.
  claim move == :land_snag or @sweater.score() >= before.score()
  claim if before.is_sampler() and move != :land_snag { @sweater.is_sampler() }
  claim every i, motif in before.motifs { @sweater.motifs.get(i) == motif }

  // The bonus is earned by just the moves that make a sampler.
  claim @bonus_earned() - (old self).bonus_earned()
    == if @sweater.is_sampler() and not before.is_sampler() { 20 } else { 0 }

  // Whatever the move, work that's on or under a lifeline is safe for good.
  claim every line: Row {
    every spot: Spot {
      if before.fabric.lifelines[line] and spot.row <= line {
        @sweater.fabric.at(spot) == before.fabric.at(spot)
      }
    }
  }

  // On or under a lifeline, there's nothing to knit and nothing to darn.
  prove every line: Row {
    every spot: Spot {
      if @sweater.fabric.lifelines[line] and spot.row <= line {
        @sweater.fabric.at(spot) != :open and is_sealed(@sweater.fabric, spot)
      }
    }
  }

  if not @allows(move) { return }
  match move {
    :draw => @draw()
    :land_snag => @land_snag()
    :knit(yarn, column) => @knit(yarn, column)
    :lifeline => @thread_lifeline()
    :darn(yarn, spot) => @darn(yarn, spot)
  }
}

pub fn Game.after(self, move: Move) -> Game {
  var next = copy self
  next.play(move)
  next
}

// Where the first of the drawn snags is going to land.
pub fn Game.snag_target(self) -> Spot? {
  claim (result is none) == @snags.is_empty()
  claim if result is some(spot) { is_open_loop(@sweater.fabric, spot) }

  roll = try @snags.first()
  loops = @sweater.fabric.open_loops()
  loops[Int(roll) % loops.size]
}

// The stitches that a token would make in a column, or none if that loop isn't open. A cable takes
// the loop to its right too, or else the one to its left. With neither, it's one plain stitch.
pub fn placement(fabric: Fabric, yarn: Pattern, column: Column) -> List<Part> {
  spec is_left_open = any spot: Spot { spot.column == column - 1 and is_open_loop(fabric, spot) }
  spec is_right_open = any spot: Spot { spot.column == column + 1 and is_open_loop(fabric, spot) }
  claim result.is_empty() == not fabric.has_open_loop(column)
  claim every part in result { is_open_loop(fabric, part.spot) }
  claim match result {
    [] => true
    [only] => only.spot.column == column
      and only.stitch == yarn.stitch
      and not (yarn == :rope and (is_left_open or is_right_open))
    [left, right] => yarn == :rope
      and left.stitch == :cable_left
      and right.stitch == :cable_right
      and left.spot.row == right.spot.row
      and left.spot.column + 1 == right.spot.column
      and column == if is_right_open { left.spot.column } else { right.spot.column }
    else => false
  }

  loops = fabric.open_loops()
  spot = loops.first_where(open => open.column == column) else return []
  if yarn == :rope {
    if loops.first_where(open => open.column == column + 1) is some(right) {
      return cable(spot, right)
    }

    if loops.first_where(open => open.column == column - 1) is some(left) {
      return cable(left, spot)
    }
  }

  [Part { spot, stitch: yarn.stitch }]
}

// The stitches that a token would bring back at a spot, or none if it can't darn there. A cable
// comes back whole, whichever half is picked.
pub fn Game.mending(self, yarn: Pattern, spot: Spot) -> List<Part> {
  spec fabric = @sweater.fabric
  claim result.is_empty() == not (fabric.darnable(spot) is some(was) and yarn_of(was) == yarn)
  claim every part in result {
    fabric.at(part.spot) == :dropped(part.stitch) and not is_sealed(fabric, part.spot)
  }

  claim match result {
    [] => true
    [only] => only.spot == spot and only.stitch is not :cable_left | :cable_right
    [left, right] => left.stitch == :cable_left
      and right.stitch == :cable_right
      and left.spot.row == right.spot.row
      and left.spot.column + 1 == right.spot.column
      and (left.spot == spot or right.spot == spot)
    else => false
  }

  stitch = @sweater.fabric.darnable(spot) else return []
  if not yarn.makes(stitch) { return [] }
  match stitch {
    :cable_left => cable(spot, Spot { ..spot, column: spot.column + 1 })
    :cable_right => cable(Spot { ..spot, column: spot.column - 1 }, spot)
    else => [Part { spot, stitch }]
  }
}

// The dropped stitches that could still be darned, whatever is in the hand.
pub fn Game.open_to_darning(self) -> List<Part> {
  claim every part: Part {
    result.has(part) == (not @is_over() and @sweater.fabric.darnable(part.spot) == part.stitch)
  }

  proof every_spot_is_listed()
  if @is_over() { return [] }
  all_spots.filter_map(spot => Part { spot, stitch: try @sweater.fabric.darnable(spot) })
}

pub fn Game.darnable_with(self, chosen: Pattern?) -> List<Spot> {
  yarn = chosen else return []
  all_spots.filter(spot => @allows(:darn(yarn, spot)))
}

fn cable(left: Spot, right: Spot) -> List<Part> {
  [Part { spot: left, stitch: :cable_left }, Part { spot: right, stitch: :cable_right }]
}

fn Game.draw(edit self) {
  require @turns_left > 0
  claim promises.of_draw(old self, self)

  @turns_left -= 1
  for _ in 0..handful {
    match @bag.pop() else panic("the bag has a handful for every turn") {
      :yarn(yarn) => @hand.push(yarn)
      :snag(roll) => @snags.push(roll)
    }
  }

  @hand.sort_by(yarn => Int(yarn))
  prove @bag == old @bag[..old @bag.size - handful]
  prove count_snags(@bag) + @snags.size == count_snags(old @bag) + old @snags.size
}

fn Game.land_snag(edit self) {
  spot = @snag_target() else panic("no snag has been drawn")
  stitches = @sweater.fabric.dropped_by(spot).size
  @scars.push(Scar { spot, stitches, points: @sweater.risk(spot.column) })
  bonus_before = @sweater.bonus()
  @sweater.snag(spot.column)
  @bonus_lost += bonus_before - @sweater.bonus()
  _ = @snags.remove(0)
}

fn Game.knit(edit self, yarn: Pattern, column: Column) {
  @sweater.knit(placement(@sweater.fabric, yarn, column))
  spend(edit @hand, yarn)
}

fn Game.darn(edit self, yarn: Pattern, spot: Spot) {
  @won_back.push(@sweater.darn(@mending(yarn, spot)))
  spend(edit @hand, yarn)
}

fn spend(edit hand: List<Pattern>, yarn: Pattern) {
  claim is_permutation(hand + [yarn], old hand)

  _ = hand.remove(hand.find(yarn) else panic("that yarn isn't in the hand"))
}

fn Game.thread_lifeline(edit self) {
  require @turns_left > 0

  @turns_left -= 1
  @sweater.thread_lifeline(@sweater.lifeline_row() else panic("no row can take a lifeline"))
}
