import test_tabs { css, open_blank_tab, open_tab, wait }
import ./record { Record }
import ./saves { game_key, store_game }
import ./scripts { fir_rope_and_gull }
import ./steps { hand, knit, open_bag, play_on_page }

with test_tabs

test "the first sweater is from today's bag, even if the link is broken" {
  expect open_tab(each("/", "/?bag=wool", "/?bag=-4")).is_visible("No. 20270301")
}

test "unfinished work is only unraveled after a question" {
  tab = open_bag()
  tab.click(css("#draw"))
  tab.click("New sweater")
  tab.click("A fresh bag")
  tab.click("Keep knitting")
  expect tab.texts(css("#turns")) == ["15"]
  tab.click("New sweater")
  tab.click("This bag again")
  tab.click("Unravel it")
  expect tab.texts(css("#turns")) == ["16"] and tab.is_visible("No. 573337")
}

test "a link to another bag asks too, and just once" {
  tab = open_bag()
  tab.click(css("#draw"))
  tab.visit("/?bag=12")
  tab.click("Keep knitting")
  tab.reload()
  expect not tab.is_visible("Keep knitting") and tab.is_visible("No. 573337")
  tab.visit("/?bag=12")
  tab.click("Unravel it")
  expect tab.is_visible("No. 12") and hand(tab) == ""
}

test "a reload keeps the game, and doesn't dodge a snag" {
  set_time_limit(120s)
  tab = play_on_page(fir_rope_and_gull())
  tab.click(css("#draw"))
  wait(1s)
  tab.reload()
  expect tab.texts(css("#score")) == ["28"]
  wait(3s)
  expect tab.texts(css("#score")) == ["16"]
}

test "starting over while a snag is in the air leaves nothing of it" {
  set_time_limit(120s)
  tab = play_on_page(fir_rope_and_gull())
  tab.click(css("#draw"))
  wait(1s)
  tab.click("New sweater")
  tab.click("Today's bag")
  tab.click("Unravel it")
  wait(3s)
  expect tab.count(css(".threatened, .covered, .advice b")) == 0 and hand(tab) == ""
}

test "two tabs knit one sweater, and a snag that both see lands once" {
  set_time_limit(120s)
  first = play_on_page(fir_rope_and_gull())
  second = open_bag()
  first.click(css("#draw"))
  wait(3s)
  knit(first, "red", [7])
  knit(second, "red", [9])
  for tab in [first, second] {
    expect tab.texts(css("#score")) == ["41"] and hand(tab) == "gold gold purple green"
  }
}

test "a tab that slept through another's moves catches up when it's shown" {
  tab = open_bag()
  tab.hide()
  store_game(tab, Record { seed: 573337, moves: [:draw] }, is_heard: false)
  tab.show()
  expect hand(tab) == "purple green green green blue"
}

test "the game goes on if the browser can't save it" {
  tab = open_bag()
  tab.set_storage_full(true)
  tab.click(css("#draw"))
  knit(tab, "green", [1, 2])
  tab.hide()
  tab.show()
  expect hand(tab) == "purple green blue"
}

test "a damaged save gives a new game" {
  tab = open_blank_tab()
  tab.store(:local, game_key, `{"seed":5,"moves":[{"knit":["fir",40]}]}`)
  tab.visit("/")
  expect tab.is_visible("No. 20270301") and tab.is_enabled(css("#draw"))
}
