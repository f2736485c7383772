import test_tabs { BrowserTab, css, open_blank_tab }
import ./pixels { on_board }
import ./points { point }
import ./record { Record }
import ./saves { expect_saved }
import ./scripts {
  fir_rope_and_gull, four_kinds, go_on, lost_sampler_with_blues, ruined_fir, two_loops_left,
}
import ./steps { advice, darn, make, make_all, open_bag, open_played, open_saved, pick }

with test_tabs

// Each of these is on the screen, and none is over another.
fn expect_turn_fits(tab: BrowserTab, width: Int, height: Int) {
  expect not tab.overflows_horizontally(css("html"))
  boxes = tab.bounding_boxes(
    css(".score, #sampler, .patterns, .loops, .risks, .hand, .turn, .undo, .advice")
  )
  expect boxes.size == 10
  for i, box in boxes { expect not boxes[..i].any(other => other.overlaps(box)) }
  for box in boxes + tab.bounding_boxes(css(".patterns li, .loop")) {
    expect box.x >= 0.0 and box.x + box.width <= F64(width)
    expect box.y >= 0.0 and box.y + box.height <= F64(height)
  }

  hand = tab.bounding_box(css(".hand"))
  for token in tab.bounding_boxes(css(".hand > *")) {
    expect token.x >= hand.x and token.x + token.width <= hand.x + hand.width
  }

  for holder in [".advice", "#draw", "#lifeline"] {
    box = tab.bounding_box(css(holder))
    for words in tab.bounding_boxes(css("{holder} > *")) {
      expect words.y >= box.y and words.y + words.height <= box.y + box.height
    }
  }

  if width > height and height >= 360 {
    counts = tab.bounding_boxes(css(".bag li"))
    expect counts.size == 6 and counts.all(count => count.y + count.height <= F64(height))
  }
}

const phones = [
  (360, 640), (375, 667), (390, 664), (390, 800), (640, 280), (740, 280), (640, 360), (844, 390),
]

// Expects the turn to fit before each move.
fn play_by_touch(record: Record, width: Int, height: Int) -> BrowserTab {
  tab = open_blank_tab()
  tab.add_touch_screen()
  tab.resize(width, height)
  tab.visit("/?bag={record.seed}")
  tab.set_frame_rate(2)
  tab.set_reduced_motion(true)
  for move in record.moves {
    expect_turn_fits(tab, width, height)
    make(tab, move, press: :tap)
  }

  tab
}

test "a ladder can be made and darned by touch, on a phone that's held either way" {
  set_time_limit(240s)
  (width, height) = each((844, 390), (390, 800))
  tab = play_by_touch(ruined_fir(), width, height)
  pick(tab, "green", press: :tap)
  expect_turn_fits(tab, width, height)

  // The button lies over the stitch that it names.
  (canvas, button) = (tab.bounding_box(css("#sweater")), tab.bounding_box("Darn row 1, column 3"))
  (scale, from, to) = (on_board(tab).scale, point(:top_left, 1, 3), point(:bottom_right, 1, 3))
  expect (button.x - canvas.x - from.x * scale).abs() < 1.0
  expect (button.y - canvas.y - from.y * scale).abs() < 1.0
  expect (button.width - (to.x - from.x) * scale).abs() < 1.0
  expect (button.height - (to.y - from.y) * scale).abs() < 1.0

  tab.tap("Darn row 1, column 3")
  expect tab.texts(css("#score")) == ["22"]
  tab.tap("Undo stitch")
  tab.tap("Knit in column 4")
  expect_saved(tab, go_on(ruined_fir(), "green 4"))
}

test "a turn fits while a drawn snag is in the hand" {
  set_time_limit(120s)
  tab = open_bag()
  tab.resize(390, 780)
  make_all(tab, fir_rope_and_gull())
  tab.click(css("#draw"))
  expect_turn_fits(tab, 390, 780)
}

test "a tall sweater and a dimmed tag's warning fit, and sideways the page has nothing to scroll" {
  set_time_limit(120s)
  (width, height) = each((390, 780), (844, 390), (667, 375), (932, 430))
  tab = open_played(11, moves_left: 12)
  tab.resize(width, height)
  tab.tap("Column 4 risks 18 points")
  expect tab.has_text(css(".advice"), "reach it.")
  expect_turn_fits(tab, width, height)
  expect tab.bounding_box(css(".darns")).y >= tab.bounding_box(css(".loops")).y
  if width > height { expect tab.bounding_box(css(".page")).height <= F64(height) }
}

test "a sampler can be knitted by touch, and its line and news fit on a phone that's held either way" {
  set_time_limit(480s)
  (width, height) = phones[each(0..phones.size)]
  tab = play_by_touch(go_on(four_kinds(), "gold 6"), width, height)
  expect tab.texts(css("#score, #sampler, .advice b"))
    == ["91", "Sampler: +20", "Star! That's 18 points. A sampler! That's 20 more."]
  expect_turn_fits(tab, width, height)
}

test "a sampler's longest news fits with the longest advice that can follow it" {
  set_time_limit(120s)
  (width, height) = each((844, 390), (667, 375), (390, 800), (390, 780))
  tab = open_saved(go_on(lost_sampler_with_blues(), "red 9; purple 8 1"))
  tab.resize(width, height)
  tab.tap("Darn row 2, column 6")
  expect advice(tab)
    == "Darned back! That's 6 points. A sampler! That's 20 more. Pick a column for the blue stitch, darn an outlined stitch, or keep your hand and draw."
  expect_turn_fits(tab, width, height)
}

test "the longest advice fits on each phone" {
  set_time_limit(240s)
  (width, height) = phones[each(0..phones.size)]
  tab = play_by_touch(two_loops_left(), width, height)
  tab.tap("Column 1 risks 0 points")
  expect advice(tab)
    == "No snag can land in column 1 until the next row. As it stands, one would drop 1 stitch and cost 0 points. The next draw's snags could fill this row and reach it."
  expect_turn_fits(tab, width, height)
}

test "a lifeline's button says what it would seal without being pointed at, and one tap threads it" {
  set_time_limit(240s)
  (width, height) = each((360, 640), (640, 280), (1280, 800))
  tab = play_by_touch(ruined_fir(), width, height)
  expect tab.texts(css("#score, #lifeline small")) == ["12", "Secures 0 points", "Seals 1 stitch"]
  expect_turn_fits(tab, width, height)
  darn(tab, "green", 1, 3, press: :tap)
  expect tab.texts(css("#score")) == ["22"] and not tab.has_text(css("#lifeline"), "Seals")
  tab.tap("Undo stitch")
  expect tab.texts(css("#lifeline small")) == ["Secures 0 points", "Seals 1 stitch"]
  make(tab, :lifeline, press: :tap)
  expect tab.texts(css("#turns, #lifeline small")) == ["11", "Finish a row first"]
}

test "a larger phone's columns stay wide enough for a finger" {
  set_time_limit(120s)
  (width, height, column_width) = each((390, 800, 35.57), (844, 390, 32.71))
  tab = play_by_touch(Record { seed: 573337 }, width, height)
  expect tab.bounding_boxes(css(".loop")).all(column => column.width >= column_width)
}
