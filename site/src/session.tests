import test_tabs { css, wait }
import ./steps { knit_four_turns, open_bag }

with test_tabs

const other_tabs_game = `{"seed":12,"moves":["draw"]}`

test "a snag that lands in a tab that was frozen leaves another tab's game alone" {
  set_time_limit(120s)
  tab = open_bag()
  knit_four_turns(tab)
  tab.click(css("#draw"))
  tab.hide()
  tab.store(:local, "dropped-stitch.game", other_tabs_game, is_heard: false)
  wait(4s)
  tab.show()
  expect tab.is_visible("No. 12") and tab.texts(css("#turns")) == ["15"]
}
