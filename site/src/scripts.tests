// Games that are written out as a player would tell them, with rows and columns counted from 1.
import ./bag
import ./fabric { Spot }
import ./game { Game, Move }
import ./knitter { played }
import ./model { Model }
import ./motifs { Pattern }
import ./record { Record }

// The last draw's snag ruins a fir, and drops the green in row 1, column 3.
pub fn ruined_fir() -> Record {
  play_script(73, [
    "draw; purple 9; gold 4; red 6; green 3 1",
    "draw; green 2; red 7 5",
    "draw; purple 9; green 2; red 6; blue 1",
    "draw",
  ])
}

// The last draw's snag drops the green in row 1, column 6, before it's in any motif.
pub fn uncounted_fir() -> Record {
  play_script(87, [
    "draw; purple 8; red 3; green 7 6 5",
    "draw; green 4",
    "draw; green 1; purple 9; red 4 3 2; gold 7",
    "draw",
  ])
}

// Row 1 has open loops in columns 8 and 9, and two reds, a purple and a green are in the hand.
pub fn two_loops_left() -> Record {
  play_script(573337, ["draw; green 1 2 3; purple 4; blue 6", "draw; red 7"])
}

// Two turns have finished a fir and a rope.
//
//     .g.<>....
//     ggg<>brrr
pub fn fir_and_rope() -> Record { go_on(two_loops_left(), "red 8 9; green 2; purple 4") }

// Two more have finished a gull, and left a red and a gold in the hand.
//
//     .b.b.....
//     ygb<>brrr
//     ggg<>brrr
pub fn fir_rope_and_gull() -> Record {
  go_on(fir_and_rope(), "draw; red 7 8; gold 1; blue 3 6; draw; red 9; blue 2 4")
}

// The next draw's snag lands in column 5, and ruins the rope.
pub fn ruined_rope() -> Record { go_on(fir_rope_and_gull(), "draw") }

// The last draw's snag drops a cable in row 2, and the lone cable's plain stitch below it.
pub fn dropped_cables() -> Record {
  play_script(106, [
    "draw; gold 5; red 2; blue 4; green 8 7",
    "draw; green 6; red 3",
    "draw; gold 1; purple 9 8; gold 6; red 2 1",
    "draw; green 7; gold 5 3",
    "draw",
  ])
}

// There's a whole motif of every kind but the star, which needs a gold in column 6.
pub fn four_kinds() -> Record {
  play_script(546, [
    "draw; green 5; red 2 8",
    "draw; green 3; blue 6; gold 7; red 9",
    "draw; green 4; red 1; green 4; blue 5; gold 6; red 3 1 2",
    "draw; blue 7; purple 8; red 3 1; gold 6",
    "draw; gold 5 7; red 2; blue 4",
    "draw; purple 8",
  ])
}

// A gold has made that a sampler, and all its motifs are in finished rows.
pub fn unguarded_sampler() -> Record {
  go_on(four_kinds(), "gold 6; red 1; gold 2; green 3; blue 4; draw; red 5; purple 7; gold 9")
}

// That sampler is under a lifeline, and a purple in column 7 would make a second rope.
pub fn safe_sampler() -> Record { go_on(unguarded_sampler(), "lifeline") }

// There are three kinds, and the next draw's snag ruins the fir.
pub fn three_kinds() -> Record {
  play_script(415, [
    "draw; blue 7 6; green 2; gold 8",
    "draw; green 3; purple 4",
    "draw; green 1; blue 6; gold 9 7 8; red 3",
    "draw; purple 5; green 2; blue 1; gold 8; red 2 3 4",
  ])
}

// All five kinds have been knitted, but the fir is ruined.
pub fn all_but_a_ruined_fir() -> Record {
  go_on(three_kinds(), "draw; blue 7; red 6; draw; blue 5; red 9 4 2")
}

// A darn makes a sampler, and then a snag ruins its only gull.
pub fn lost_sampler() -> Record { go_on(all_but_a_ruined_fir(), "darn green 1 1; draw") }

// Four blues are in the hand, for darning the ruined gull or knitting another.
pub fn lost_sampler_with_blues() -> Record { go_on(lost_sampler(), "red 1 3; green 5 7; draw") }

// A sampler with two firs. The next draw has three snags, and the row has two open loops.
pub fn sampler_with_a_spare_fir() -> Record {
  play_script(183, [
    "draw; blue 7; gold 3 5; red 8 9",
    "draw; blue 6 2; gold 1",
    "draw; blue 6; gold 3 4; red 1; green 9",
    "draw; blue 8; red 5 7",
    "draw; green 2; purple 1; red 7 6; green 4 3 5",
    "draw; red 8; green 4; gold 5; blue 7",
    "draw; purple 1; red 6; green 9",
    "draw; red 8; gold 3 3 4; red 5; green 7 8 9",
    "draw; gold 2; red 6; blue 1; purple 1; blue 4",
    "draw; gold 3; green 8; purple 7",
  ])
}

// The gold in rows 3 to 5, columns 4 to 6 has a star's shape, but shares stitches with a ruined
// star. There's a whole motif of each other kind.
pub fn five_shapes() -> Record {
  play_script(925, [
    "draw; blue 6 7; red 3",
    "draw; green 9; red 1",
    "draw; green 4; blue 5; red 4 2; green 1",
    "draw; purple 9; gold 6; darn red 1 3",
    "draw; blue 7; purple 8; gold 5 7 6; red 2 1",
    "draw; red 3; green 4; gold 6; green 7 9 8",
    "draw; red 1 3; gold 4 5",
    "draw; red 2; gold 6; blue 7 9",
    "draw; green 8; gold 4 5; red 2",
    "draw; red 1 3 3; blue 8 6 4",
    "draw; darn green 4 7; red 1; darn blue 2 7",
  ])
}

pub fn finished_with_a_darn() -> Record { finish(go_on(ruined_fir(), "darn green 1 3")) }

// Knits the hand's first token in the leftmost open loop, and draws when the hand is empty, until
// the game is over.
pub fn finish(from: Record) -> Record {
  var record = copy from
  var game = record.replay()
  while not game.is_over() {
    move: Move = match game.hand.first() {
      _ if game.allows(:land_snag) => :land_snag
      some(yarn) => :knit(yarn, game.sweater.fabric.open_loops()[0].column)
      none => :draw
    }

    game.play(move)
    record.moves.push(move)
  }

  record
}

// A step is "draw", "lifeline", a color and its columns, or "darn", a color, a row and a column.
// Each snag lands before the next step.
pub fn go_on(from: Record, script: Str) -> Record {
  var record = copy from
  for step in script.split(';') {
    for move in moves_of(step.words().list()) { add(edit record, move) }
    while record.replay().allows(:land_snag) { add(edit record, :land_snag) }
  }

  record
}

fn play_script(seed: u32, turns: [Str]) -> Record { go_on(Record { seed }, turns.join("; ")) }

fn add(edit record: Record, move: Move) {
  expect record.replay().allows(move)
  record.moves.push(move)
}

fn moves_of(words: [Str]) -> List<Move> {
  match words {
    ["draw"] => [:draw]
    ["lifeline"] => [:lifeline]
    ["darn", color, row, column] => [
      :darn(yarn_of(color), Spot { row: index(row), column: index(column) }),
    ]
    else => words[1..].map(column => Move.knit(yarn_of(words[0]), index(column)))
  }
}

pub table color_of(yarn: Pattern) -> Str {
  :heart => "red"
  :star  => "gold"
  :rope  => "purple"
  :fir   => "green"
  :gull  => "blue"
}

fn yarn_of(color: Str) -> Pattern {
  Pattern.all.first_where(yarn => color_of(yarn) == color) else panic("no such color")
}

fn index(number: Str) -> Int { (number.to_int() else panic("that isn't a number")) - 1 }

pub fn model_of(record: Record) -> Model {
  var model = Model { bag: bag.shuffled(record.seed) }
  for move in record.moves { model.play(move) }
  model
}

// Each position of a well-played game, with the plain model's.
pub fn positions(seed: u32, nerve: Int, darns: Bool) -> List<(Game, Model)> {
  var game = Game(bag.shuffled(seed)), model = Model { bag: bag.shuffled(seed) }
  var seen: List<(Game, Model)> = [(game, model)]
  for move in played(seed, nerve: nerve, darns: darns).moves {
    game.play(move)
    model.play(move)
    seen.push((game, model))
  }

  seen
}
