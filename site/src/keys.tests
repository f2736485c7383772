import test_tabs { css }
import ./steps { hand, open_bag }

with test_tabs

test "a fir can be knitted and guarded from the keyboard" {
  tab = open_bag()
  for key in "d 4 1 2 3 6 d 7 8 9 left 2".words() { tab.press(key) }
  expect tab.texts(css("#score")) == ["10"] and hand(tab) == "purple"
  expect tab.name_of(css("#sweater"))
    == "The sweater. Row 2: open, green, open, open, open, open, open, open, open. Row 1: green, green, green, cable left, cable right, blue, red, red, red."
  for key in "u right 4 l".words() { tab.press(key) }
  expect tab.texts(css("#score, #turns")) == ["12", "13"] and hand(tab) == "green"
}

test "keys do nothing with an empty hand, while held down or behind the help" {
  tab = open_bag()
  for key in "left 1 u l".words() { tab.press(key) }
  tab.click("Rules")
  tab.press("d")
  tab.click("Back to knitting")
  expect tab.texts(css("#turns")) == ["16"]
  tab.key_down("d")
  for key in "1 3".words() { tab.press(key) }
  tab.key_repeat("d")
  expect tab.texts(css("#turns")) == ["15"] and tab.is_enabled(css("#draw"))
}
