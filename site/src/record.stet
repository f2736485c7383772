// A game is kept as its bag and its moves. Replaying those can only reach a game that the rules
// allow.
import json { Json }
import ./bag
import ./game { Game, Move }

pub data Record { seed: u32, moves: List<Move> = [] }
pub Record is Json

pub fn Record.replay(self) -> Game {
  var game = Game(bag.shuffled(@seed))
  for move in @moves { game.play(move) }
  game
}

// Only a stitch, knitted or darned, can be taken back, since taking back a draw would be a look
// into the bag.
pub fn Record.ends_with_stitch(self) -> Bool { @moves.last() is some(:knit(_, _) | :darn(_, _)) }

pub fn best_first(records: [Record]) -> List<Record> {
  records.sorted_by(each => -each.replay().sweater.score())
}

// Adds a game to a list, unless it's there already, and keeps the best in order of score.
pub fn keep_best(edit records: List<Record>, record: Record, limit: Size) {
  if records.has(record) { return }
  records.push(record)
  records = best_first(records)
  records.truncate(min(limit, records.size))
}
