import test_tabs { css, open_tab, wait }
import ./scripts { fir_rope_and_gull }
import ./steps { hand, open_bag, play_on_page }

with test_tabs

test "the first sweater is from today's bag, even if the link is broken" {
  expect open_tab(each("/", "/?bag=wool", "/?bag=-4")).is_visible("No. 20270301")
}

test "unfinished work is only unraveled after a question" {
  tab = open_bag()
  tab.click(css("#draw"))
  tab.click("New sweater")
  tab.click("A fresh bag")
  tab.click("Keep knitting")
  expect tab.texts(css("#turns")) == ["15"]
  tab.click("New sweater")
  tab.click("This bag again")
  tab.click("Unravel it")
  expect tab.texts(css("#turns")) == ["16"] and tab.is_visible("No. 573337")
}

test "a link to another bag asks too, and just once" {
  tab = open_bag()
  tab.click(css("#draw"))
  tab.visit("/?bag=12")
  tab.click("Keep knitting")
  tab.reload()
  expect not tab.is_visible("Keep knitting") and tab.is_visible("No. 573337")
  tab.visit("/?bag=12")
  tab.click("Unravel it")
  expect tab.is_visible("No. 12") and hand(tab) == ""
}

test "starting over while a snag is in the air leaves nothing of it" {
  set_time_limit(120s)
  tab = play_on_page(fir_rope_and_gull())
  tab.click(css("#draw"))
  wait(1s)
  tab.click("New sweater")
  tab.click("Today's bag")
  tab.click("Unravel it")
  wait(3s)
  expect tab.count(css(".threatened, .covered, .advice b")) == 0 and hand(tab) == ""
}
