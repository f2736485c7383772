import test_tabs { css, wait }
import ./knitter { played }
import ./pixels { painted }
import ./record { Record }
import ./saves { store_game }
import ./steps { advice, open_played }

with test_tabs

test "the last stitch of one sweater isn't previewed on the next" {
  set_time_limit(120s)
  tab = open_played(8, moves_left: 1)
  tab.click("Knit in column 9")
  wait(3s)
  tab.click("Knit another")
  tab.click(css("#draw"))
  wait(4s)
  expect painted(tab, 1) == ["ooo*ooooo"]
}

test "no preview outlasts its button" {
  set_time_limit(240s)
  target = css(each(".loop:first-child", ".loop:last-child", ".tag:last-child"))
  tab = open_played(8, moves_left: 1)
  tab.set_reduced_motion(true)
  if each(true, false) { tab.hover(target) } else { tab.focus(target) }

  // Another tab finishes the sweater, which takes the buttons away, and then starts the next.
  store_game(tab, played(8))
  tab.hover(css("h1"))
  store_game(tab, Record { seed: 12, moves: [:draw] })
  expect painted(tab, 1) == ["ooooooooo"] and advice(tab) == "Pick a column for the red stitch."
}
