import test_tabs { css, wait }
import ./steps { open_played, painted }

with test_tabs

test "the last stitch of one sweater isn't previewed on the next" {
  set_time_limit(120s)
  tab = open_played(8, 1)
  tab.click("Knit in column 9")
  wait(3s)
  tab.click("Knit another")
  tab.click(css("#draw"))
  wait(4s)
  expect painted(tab, 1) == ["ooo*ooooo"]
}
