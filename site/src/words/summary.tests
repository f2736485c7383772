import ../scripts { go_on, lost_sampler, lost_sampler_with_blues, positions }

test "the label accounts for every point, and names a sampler" (seed: u32, nerve: u8, darns: Bool) {
  (game, model) = positions(seed, nerve, darns).last() else panic("a game has positions")
  expect contents(game).ends_with(" · sampler") == model.is_sampler()
  knitted = model.knitted()
  expect tally(game)
    == if model.darned_back > 0 {
      "{knitted} points knitted, {model.lost} lost to snags, and {model.darned_back} darned back"
    } else {
      "{knitted} points knitted, and {model.lost} lost to snags"
    }
}

// The five motifs come to 71. One snag took a fir, and another took a gull and the bonus.
test "the label counts the bonus as knitted each time that it's earned, and as lost to a snag" {
  (lost, again) =
    (lost_sampler().replay(), go_on(lost_sampler_with_blues(), "darn blue 2 6").replay())
  expect tally(lost) == "91 points knitted, 36 lost to snags, and 10 darned back"
  expect contents(lost) == "4 whole motifs · 3 scars · 0 lifelines"
  expect tally(again) == "111 points knitted, 36 lost to snags, and 16 darned back"
  expect contents(again) == "5 whole motifs · 3 scars · 0 lifelines · sampler"
}

test verdict {
  39  => "The dog's blanket: 39 points"
  40  => "Good for gardening: 40 points"
  69  => "Good for gardening: 69 points"
  70  => "A weekend favorite: 70 points"
  99  => "A weekend favorite: 99 points"
  100 => "Sunday best: 100 points"
  129 => "Sunday best: 129 points"
  130 => "Best in show: 130 points"
  159 => "Best in show: 159 points"
  160 => "A family heirloom: 160 points"
}
