import test_tabs { BrowserTab, css }
import ./scripts { fir_and_rope, fir_rope_and_gull }
import ./steps { draw_the_snag, knit, make_all, open_bag, play_on_page }

with test_tabs

test "the score and the pattern book count a motif only while it's whole" {
  set_time_limit(120s)
  tab = play_on_page(fir_rope_and_gull())
  expect tab.texts(css("#score")) == ["28"]
  expect tab.texts(css(".patterns .yarn-rope")) == ["Rope 12 points ×1"]
  draw_the_snag(tab)
  expect tab.texts(css("#score")) == ["16"]
  knit(tab, "red", [7, 9])
  expect tab.texts(css("#score")) == ["41"]
  expect tab.texts(css(".patterns li")) == [
    "Heart 25 points ×1", "Star 18 points", "Rope 12 points", "Fir 10 points ×1",
    "Gull 6 points ×1",
  ]
  tab.click("Undo stitch")
  expect tab.texts(css("#score")) == ["16"]
  expect tab.texts(css(".bag li")) == ["11", "13", "7", "10", "8", "6"]
}

// Reads a card's chart back, top row first. Its squares are 10 apart, and centered.
fn chart(tab: BrowserTab, yarn: Str, xs: [Int], ys: [Int]) -> List<Text> {
  ys.map(y => {
    counts =
      xs.map(x => tab.count(css(".patterns .yarn-{yarn} .used[transform='translate({x} {y})']")))
    counts.map(count => Text(if count == 1 { "x" } else { "." })).join("")
  })
}

test "each card shows the shape that scores, the right way up" {
  tab = open_bag()
  (two, three) = ([-5, 5], [-10, 0, 10])
  expect chart(tab, "heart", three, three) == ["x.x", "xxx", ".x."]
  expect chart(tab, "star", three, three) == [".x.", "xxx", ".x."]
  expect chart(tab, "rope", two, two) == ["xx", "xx"]
  expect chart(tab, "fir", three, two) == [".x.", "xxx"]
  expect chart(tab, "gull", three, two) == ["x.x", ".x."]
}

test "a draw takes a turn and five tokens, and a lifeline takes just the turn" {
  tab = open_bag()
  expect tab.texts(css("#turns")) == ["16"]
  expect tab.texts(css(".bag li")) == ["19", "16", "10", "15", "13", "7"]
  make_all(tab, fir_and_rope())
  tab.double_click(css("#lifeline"))
  expect tab.texts(css("#turns")) == ["13"] and tab.count(css(".skein .spent")) == 3
  expect tab.texts(css(".bag li")) == ["16", "16", "8", "11", "12", "7"]
}
