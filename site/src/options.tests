import test_tabs { BrowserTab, css, wait }
import ./pixels { on_board }
import ./points { point }
import ./saves { sound_key, symbols_key }
import ./steps { knit, open_bag }

with test_tabs

fn first_stitch_is_marked(tab: BrowserTab) -> Bool {
  wait(3s)
  on_board(tab).color_at(point(:ink_of_symbol, 1, 1)).r > 200
}

test "the options take effect, and outlast a reload" {
  tab = open_bag()
  tab.click(css("#draw"))
  knit(tab, "green", [1])
  expect not first_stitch_is_marked(tab)
  tab.click("Options")
  expect tab.is_checked("Sound")
  tab.click("Sound")
  tab.click("Mark colors with symbols")
  expect first_stitch_is_marked(tab)
  tab.reload()
  tab.click("Options")
  expect tab.is_checked("Mark colors with symbols") and not tab.is_checked("Sound")
}

test "a tab that was frozen follows the options that were chosen meanwhile" {
  tab = open_bag()
  tab.hide()
  tab.store(:local, sound_key, "false", is_heard: false)
  tab.store(:local, symbols_key, "true", is_heard: false)
  tab.show()
  tab.click("Options")
  expect tab.is_checked("Mark colors with symbols") and not tab.is_checked("Sound")
}
