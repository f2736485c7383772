import test_tabs { css, open_tab }

with test_tabs

test "the hem is there before anything is knitted" {
  tab = open_tab("/")
  expect tab.color_at(css("canvas"), 430.0, 545.0).a == 255
  expect tab.color_at(css("canvas"), 430.0, 300.0).a < 255
}
