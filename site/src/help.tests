import test_tabs { css }
import ./steps { open_bag }

with test_tabs

test "the rules say that a ruined motif keeps its stitches" {
  tab = open_bag()
  tab.click("Rules")
  expect tab.has_text(css(".rules"), "fade. A ruined motif keeps its surviving stitches")
}

test "the rules say that a draw's snags can reach a covered column" {
  tab = open_bag()
  tab.click("Rules")
  expect tab.has_text(css(".rules"), "can fill the row and carry on into the next")
}

test "the rules explain darning" {
  tab = open_bag()
  tab.click("Rules")
  expect tab.has_text(css(".rules"), "Pick a token, and then an outlined stitch")
  expect tab.has_text(css(".rules"), "a lifeline seals the ladders below it")
}

test "the rules explain a sampler's bonus" {
  tab = open_bag()
  tab.click("Rules")
  expect tab.has_text(
    css(".rules"),
    "heart, star, rope, fir and gull is a sampler, and scores 20 more",
  )
  expect tab.has_text(css(".rules"), "takes the bonus too, and the tags count that")
}
