import test_tabs { BrowserTab, css, wait }
import ./pixels { on_board }
import ./points { Feature, point }
import ./saves { expect_saved }
import ./scripts {
  dropped_cables, finished_with_a_darn, go_on, ruined_fir, ruined_rope, uncounted_fir,
}
import ./steps { advice, darn, darns, hand, knit, open_saved, pick, risks }
import ./viewing { has_darning_thread }

with test_tabs

fn score_and_turns(tab: BrowserTab) -> List<Text> { tab.texts(css("#score, #turns")) }

fn heard_in_row(tab: BrowserTab, row: Int) -> Text {
  (tab.name_of(css("#sweater")).cut_text("Row {row}: ").1 else "").cut('.').0
}

fn is_outlined(tab: BrowserTab, row: Int, column: Int) -> Bool {
  wait(3s)
  color = on_board(tab).color_at(point(:outline, row, column))
  color.r > 240 and color.b > 220
}

test "only a token of a dropped stitch's color outlines it, and the advice says so" {
  set_time_limit(120s)
  tab = open_saved(ruined_fir())
  for color in ["red", "gold", "blue"] {
    pick(tab, color)
    expect darns(tab).is_empty() and not is_outlined(tab, 1, 3)
    expect advice(tab) == "Pick a column for the {color} stitch."
  }

  pick(tab, "green")
  expect darns(tab) == ["Darn row 1, column 3"] and is_outlined(tab, 1, 3)
  expect advice(tab) == "Pick a column for the green stitch, or darn an outlined stitch."
  tab.hover("Darn row 1, column 3")
  expect advice(tab) == "Darn row 1, column 3 for 10 points."
}

test "a darn wins a motif back, outlasts a reload, and can be undone" {
  set_time_limit(120s)
  tab = open_saved(ruined_fir())
  (before, held) = (tab.name_of(css("#sweater")), hand(tab))
  expect score_and_turns(tab) == ["12", "12"]
  expect heard_in_row(tab, 1)
    == "green, green, dropped green, gold, red, red, red, cable left, cable right"
  darn(tab, "green", 1, 3)
  expect tab.texts(css(".advice b")) == ["Darned back! That's 10 points."]
  for _ in 0..2 {
    expect score_and_turns(tab) == ["22", "12"] and hand(tab) == "red gold gold gold blue blue"
    expect risks(tab) == "−10 −10 0 0 0 0 0 −12 −12"
    expect heard_in_row(tab, 1).starts_with("green, green, darned green, gold")
    expect heard_in_row(tab, 2).starts_with("blue, green, knot")
    tab.reload()
  }

  tab.click("Undo stitch")
  expect score_and_turns(tab) == ["12", "12"] and hand(tab) == held
  expect tab.name_of(css("#sweater")) == before and darns(tab) == ["Darn row 1, column 3"]
}

test "a lifeline says what it would seal, and seals it" {
  set_time_limit(120s)
  tab = open_saved(ruined_fir())
  tab.hover(css("#lifeline"))
  expect advice(tab)
    == "Spend a turn, and its 5 tokens, to stop every ladder at row 1. It would seal 1 dropped stitch for good."
  tab.click(css("#lifeline"))
  pick(tab, "green")
  expect darns(tab).is_empty() and not is_outlined(tab, 1, 3)
  expect heard_in_row(tab, 1).starts_with("green, green, dropped, gold")
  expect score_and_turns(tab) == ["12", "11"]
}

fn rung_and_wool(tab: BrowserTab, row: Int, column: Int) -> List<Text> {
  wait(3s)
  [Feature.lower_rung, :wool].map(feature => on_board(tab).letter_at(point(feature, row, column)))
}

test "rungs have their stitch's color, whatever is in the hand, until they're sealed" {
  set_time_limit(120s)
  tab = open_saved(uncounted_fir())
  pick(tab, "blue")
  expect rung_and_wool(tab, 1, 6) == ["g", " "]
  tab.press("l")
  expect rung_and_wool(tab, 1, 6) == ["o", " "]
}

test "a darn that's in no motif keeps its color, and a plain one has a dark thread" {
  set_time_limit(120s)
  tab = open_saved(go_on(dropped_cables(), "darn purple 1 9; darn blue 1 4"))
  expect rung_and_wool(tab, 1, 4)[1] == "b"
  board = on_board(tab)
  expect has_darning_thread(at => board.color_at(at), 1, 4)
  expect board.color_at(point(:middle_of_darn, 1, 9)).r < 150
  expect board.color_at(point(:wool, 1, 9)).r > 180
}

test "either half picks a cable, and a darn that earns nothing says so" {
  set_time_limit(120s)
  tab = open_saved(ruined_rope())
  pick(tab, "purple")
  expect darns(tab) == [
    "Darn row 1, column 4",
    "Darn row 1, column 5",
    "Darn row 2, column 4",
    "Darn row 2, column 5",
  ]
  half = "Darn row 2, column {each(4, 5)}"
  tab.hover(half)
  expect advice(tab) == "{half} for 0 points."
  tab.click(half)
  expect score_and_turns(tab) == ["16", "11"] and hand(tab) == "red red gold gold green"
}

// Reads the top of a loop in row 2, and the stitch below it.
fn loop_and_stitch(tab: BrowserTab, column: Int) -> List<Text> {
  wait(3s)
  [point(:top_of_loop, 2, column), point(:wool, 1, column)].map(at => on_board(tab).letter_at(at))
}

test "a motif that a darn could finish colors its loop and doesn't fade, until it's sealed" {
  set_time_limit(120s)
  tab = open_saved(uncounted_fir())
  expect loop_and_stitch(tab, 5) == ["g", "g"]
  tab.press("l")
  expect loop_and_stitch(tab, 5) == ["o", "o"]
}

test "a darn finishes a motif that was never counted" {
  tab = open_saved(uncounted_fir())
  knit(tab, "green", [5])
  expect tab.texts(css("#score")) == ["12"]
  darn(tab, "green", 1, 6)
  expect tab.texts(css("#score, .advice b")) == ["22", "Fir! That's 10 points."]
  expect tab.name_of(css("#sweater")).contains("Fir, whole: rows 1 to 2, columns 4 to 6, 10 points")
}

test "the tags follow a darn" {
  set_time_limit(120s)
  tab = open_saved(dropped_cables())
  darn(tab, "green", 1, 8)
  darn(tab, "purple", 1, 9)
  expect tab.texts(css("#score, .tag:last-child")) == ["10", "0"]
  expect heard_in_row(tab, 1).ends_with("green, darned green, darned plain")
  tab.press("u")
  darn(tab, "purple", 2, 9)
  expect tab.texts(css("#score, .tag:last-child")) == ["10", "−10"]
}

test "a stitch can be darned from the keyboard" {
  tab = open_saved(ruined_fir())
  pick(tab, "green")
  tab.focus("Knit in column 9")
  tab.press("tab")
  expect advice(tab) == "Darn row 1, column 3 for 10 points."
  tab.press("enter")
  expect score_and_turns(tab) == ["22", "12"] and tab.is_focused(css(".darns"))
  tab.press("u")
  expect score_and_turns(tab) == ["12", "12"]
}

test "the rest of an outlined stitch's column knits, and a double click spends one token" {
  set_time_limit(120s)
  tab = open_saved(dropped_cables())
  pick(tab, "purple")
  expect darns(tab).has("Darn row 2, column 9")
  tab.click("Knit in column 9")
  knitted = go_on(dropped_cables(), "purple 9")
  expect_saved(tab, knitted)
  tab.press("u")

  // The second click falls on the column, whose loop is open.
  tab.double_click("Darn row 2, column 9")
  darned = go_on(dropped_cables(), "darn purple 2 9")
  expect_saved(tab, darned)
}

test "nothing is offered for darning while a drawn snag has yet to land" {
  set_time_limit(120s)
  darned = go_on(ruined_rope(), "darn purple 2 4")
  tab = open_saved(go_on(darned, "red 7 9; green 1; gold 6; draw; green 8; blue 7"))
  tab.click(css("#draw"))
  pick(tab, "purple")
  expect hand(tab).ends_with("snag") and darns(tab).is_empty() and not tab.is_enabled("Undo stitch")
  wait(6s)
  expect darns(tab).size == 4
  tab.hover(css("#lifeline"))
  expect advice(tab).ends_with(" It would seal 7 dropped stitches for good.")
}

test "the label has the points that were darned back, and every scar" {
  set_time_limit(120s)
  tab = open_saved(finished_with_a_darn())
  wait(3s)
  expect tab.texts(css(".care-label :is(h2, p)")) == [
    "The dog's blanket: 22 points",
    "34 points knitted, 22 lost to snags, and 10 darned back",
    "2 whole motifs · 7 scars · 0 lifelines",
    "Kept in your drawer.",
  ]
  expect heard_in_row(tab, 1)
    == "green, green, darned green, dropped, red, dropped, dropped, dropped, dropped"
}
