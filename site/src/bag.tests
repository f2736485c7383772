fn bag_of(yarn: Int, snags: Int) -> List<Token> {
  List.filled(yarn, Token.yarn(:fir)) + List.filled(snags, Token.snag(0))
}

test "every bag has the same tokens, in an order that its seed decides" (seed: u32) {
  tokens = shuffled(seed)
  expect Pattern.all.map(yarn => tokens.count(token => token == :yarn(yarn)))
    == [19, 16, 10, 15, 13]
  expect count_snags(tokens) == 7
  expect tokens == shuffled(seed) and tokens != shuffled(Int(seed) + 1)
}

test "snags fall evenly on the open loops, however many there are" {
  snags = List
    .filled_by(1000, seed => shuffled(seed))
    .flat_map(tokens => tokens.filter(token => token is :snag(_)))
  for loops in 1..=9 {
    expect rolls % loops == 0
    for place in 0..loops {
      hits = snags.count(token => token is :snag(roll) and Int(roll) % loops == place)
      expect 6300 < hits * loops < 7700
    }
  }
}

test "the chance of a snag is that of drawing without putting back" {
  // Of the 252 ways to take five of ten, 56 miss both snags.
  expect (snag_chance(bag_of(8, 2)) - 196.0 / 252.0).abs() < 1e-12
  expect snag_chance(bag_of(4, 6)) == 1.0
  expect snag_chance(bag_of(10, 0)) == 0.0
  expect snag_chance([]) == 0.0
}
