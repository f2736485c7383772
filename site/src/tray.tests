import test_tabs { BrowserTab, css, wait }
import ./record { Record }
import ./scripts { finish, lost_sampler_with_blues }
import ./steps { advice, darn, hand, make, open_saved, pick }

with test_tabs

// Which of the hand's tokens is picked, counting from 1, and which card is marked.
fn expect_picked(tab: BrowserTab, place: Int, card: Str) {
  expect tab.count(css(".token[aria-pressed=true]")) == 1
  expect tab.attribute(css(".token:nth-child({place})"), "aria-pressed") == "true"
  expect tab.texts(css(".patterns .chosen h2")) == [card]
}

test "a color stays picked while it lasts, and an undo picks the one that comes back" {
  set_time_limit(120s)
  tab = open_saved(lost_sampler_with_blues())
  expect hand(tab) == "red purple purple blue blue blue blue"
  darn(tab, "blue", 1, 6)
  expect_picked(tab, 4, "Gull")
  pick(tab, "purple")
  expect_picked(tab, 2, "Rope")
  tab.click("Undo stitch")
  expect_picked(tab, 4, "Gull")
  darn(tab, "red", 3, 6)
  expect hand(tab) == "purple purple blue blue blue blue"
  expect_picked(tab, 1, "Rope")
}

test "the last turn is offered like any other, and then both buttons say that none is left" {
  set_time_limit(120s)
  Record { seed, moves } = finish(Record { seed: 573337 })
  last_draw = moves.find_last_where(move => move == :draw) else panic("a game has draws")
  tab = open_saved(Record { seed, moves: moves[..last_draw] })
  tab.set_reduced_motion(true)
  expect tab.texts(css(".hand")) == ["Your hand is empty"]
  expect advice(tab) == "Draw again, or spend the turn on a lifeline."
  expect tab.texts(css(".turn small"))
    == ["100% snag chance", "Secures 0 points", "Seals 33 stitches"]

  expect moves[last_draw + 1] == :land_snag
  for move in moves[last_draw..] {
    make(tab, move)
    if move is :draw | :land_snag {
      expect hand(tab).ends_with("snag") == (move == :draw)
      expect tab.texts(css(".turn small")) == ["No turns left", "No turns left"]
    }
  }

  wait(3s)
  expect tab.texts(css(".care-label :is(h2, p:not(.fate))")) == [
    "The dog's blanket: 0 points",
    "12 points knitted, and 12 lost to snags",
    "0 whole motifs · 7 scars · 0 lifelines",
  ]
}
