import ./sketches { sweater_of }

fn risks(sweater: Sweater) -> List<Int> { List.filled_by(9, column => sweater.risk(column)) }

test "a motif scores from its last stitch until it loses any" {
  expect sweater_of(["ro.......", "rrroooooo", "orooooooo"]).score() == 0
  var sweater = sweater_of(["roroooooo", "rrroooooo", "orooooooo"])
  expect sweater.score() == 25
  sweater.snag(3)
  expect sweater.score() == 25
  sweater.snag(2)
  expect sweater.score() == 0 and sweater.motifs.size == 1
}

test "two motifs can't share a stitch" {
  expect sweater_of(["boboboooo", "obobooooo"]).score() == 6
  expect sweater_of(["bobbobooo", "obooboooo"]).score() == 12
}

test "a column's risk adds up every motif that it passes through" {
  sweater = sweater_of(["obobooooo", "ogboooooo", "gggoooooo"])
  expect risks(sweater) == [10, 16, 16, 6, 0, 0, 0, 0, 0]
}

test "risk follows a cable into the next column" {
  sweater = sweater_of(["oo<>ooooo", "og<>ooooo", "gggoooooo"])
  expect risks(sweater) == [10, 10, 22, 22, 0, 0, 0, 0, 0]
}

test "a motif that straddles a lifeline is at risk only through its upper stitches" {
  expect risks(sweater_of(["ogooooooo", "gggoooooo-"])) == [0, 10, 0, 0, 0, 0, 0, 0, 0]
}

test "a ruined motif can't be lost twice" {
  var sweater = sweater_of(["ogooooooo", "gggoooooo"])
  sweater.snag(0)
  expect risks(sweater) == [0; 9]
}

test "what's left of a ruined motif can't score in another" {
  var sweater = sweater_of([".g.......", "ggggooooo"])
  sweater.snag(0)
  sweater.knit([Part { spot: Spot { row: 1, column: 2 }, stitch: :green }])
  expect all_motifs.count(motif => motif.is_whole(sweater.fabric)) == 1 and sweater.score() == 0
}

test "a lifeline needs a finished row that has none" {
  expect sweater_of(["oooo....."]).lifeline_row() is none
  expect sweater_of(["oooo.....", "ooooooooo", "ooooooooo"]).lifeline_row() == 1
  expect sweater_of(["oooo.....", "ooooooooo-", "ooooooooo"]).lifeline_row() is none
}

// A heart, a star and a rope, with a fir above the heart and a gull above the star.
const one_set = ["ogobobooo", "gggoboooo", "roroyoooo", "rrryyy<>o", "orooyo<>o"]

test "a column's risk has the bonus once, however many kinds it would ruin" {
  sweater = sweater_of(one_set)
  expect sweater.score() == 91 and sweater.exposed() == 91
  expect risks(sweater) == [55, 55, 55, 44, 44, 44, 32, 32, 0]
}

test "a second set earns no second bonus" {
  expect sweater_of(one_set[..] + one_set).score() == 2 * 71 + 20
}

test "a spare motif keeps the bonus out of reach, until a snag ruins it" {
  var sweater = sweater_of([
    "bobooobob", "obooooobo", "ogooooooo-", "gggoooooo", "roroyoooo", "rrryyy<>o", "orooyo<>o",
  ])
  expect sweater.score() == 97 and sweater.exposed() == 12
  expect risks(sweater) == [6, 6, 6, 0, 0, 0, 6, 6, 6]
  sweater.snag(0)
  expect sweater.score() == 91 and sweater.exposed() == 26
  expect risks(sweater) == [0, 0, 0, 0, 0, 0, 26, 26, 26]
}
