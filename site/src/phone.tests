import json
import test_tabs { BrowserTab, css, open_blank_tab, wait }
import ./record { Record }
import ./scripts { four_kinds, go_on, lost_sampler_with_blues, ruined_fir }
import ./steps { advice, color_of, open_played, open_saved }

with test_tabs

// Each of these is on the screen, and none is over another.
fn expect_turn_fits(tab: BrowserTab, width: Int, height: Int) {
  expect not tab.overflows_horizontally(css("html"))
  boxes = tab.bounding_boxes(
    css(".score, #sampler, .patterns, .loops, .risks, .hand, .turn, .undo, .advice")
  )
  expect boxes.size == 10
  for i, box in boxes {
    expect box.x >= 0.0 and box.x + box.width <= F64(width)
    expect box.y >= 0.0 and box.y + box.height <= F64(height)
    expect not boxes[..i].any(other => other.overlaps(box))
  }

  hand = tab.bounding_box(css(".hand"))
  for token in tab.bounding_boxes(css(".hand > *")) {
    expect token.x >= hand.x and token.x + token.width <= hand.x + hand.width
  }
}

fn choose(tab: BrowserTab, color: Str) {
  tab.tap(css(".hand :nth-child(1 of [aria-label^={color}])"))
}

// Expects the turn to fit before each move.
fn play_by_touch(record: Record, width: Int, height: Int) -> BrowserTab {
  tab = open_blank_tab()
  tab.add_touch_screen()
  tab.resize(width, height)
  tab.visit("/?bag={record.seed}")
  tab.set_frame_rate(2)
  tab.set_reduced_motion(true)
  for move in record.moves {
    expect_turn_fits(tab, width, height)
    match move {
      :draw => tab.tap(css("#draw"))
      :knit(yarn, column) => {
        choose(tab, color_of(yarn))
        tab.tap("Knit in column {column + 1}")
      }
      else => wait(1100ms)
    }
  }

  tab
}

test "a ladder can be made and darned by touch, on a phone that's held either way" {
  set_time_limit(240s)
  (width, height) = each((844, 390), (390, 800))
  tab = play_by_touch(ruined_fir(), width, height)
  choose(tab, "green")
  expect_turn_fits(tab, width, height)

  // The button lies over the stitch that it names.
  (canvas, button) = (tab.bounding_box(css("#sweater")), tab.bounding_box("Darn row 1, column 3"))
  scale = canvas.width / 880.0
  expect (button.x - canvas.x - 320.0 * scale).abs() < 1.0
  expect (button.y - canvas.y - 484.0 * scale).abs() < 1.0
  expect (button.width - 48.0 * scale).abs() < 1.0 and (button.height - 40.0 * scale).abs() < 1.0

  tab.tap("Darn row 1, column 3")
  expect tab.texts(css("#score")) == ["22"]
  tab.tap("Undo stitch")
  tab.tap("Knit in column 4")
  expect tab.stored(:local, "dropped-stitch.game") == json.encode(go_on(ruined_fir(), "green 4"))
}

test "sideways, the whole front and the longest advice fit, and the page has nothing to scroll" {
  set_time_limit(120s)
  (width, height) = each((844, 390), (667, 375), (932, 430))
  tab = open_played(11, 12)
  tab.resize(width, height)
  tab.tap("Column 4 risks 18 points")
  expect tab.has_text(css(".advice"), "reach it.")
  expect_turn_fits(tab, width, height)
  expect tab.bounding_box(css(".page")).height <= F64(height)
  expect tab.bounding_box(css(".darns")).y >= tab.bounding_box(css(".loops")).y
}

test "a sampler can be knitted by touch, and its line and news fit on a phone that's held either way" {
  set_time_limit(240s)
  (width, height) = each((844, 390), (390, 800))
  tab = play_by_touch(go_on(four_kinds(), "gold 6"), width, height)
  expect tab.texts(css("#score, #sampler, .advice b"))
    == ["91", "Sampler: +20", "Star! That's 18 points. A sampler! That's 20 more."]
  expect_turn_fits(tab, width, height)
}

test "a sampler's longest news fits with the longest advice that can follow it" {
  set_time_limit(120s)
  (width, height) = each((844, 390), (667, 375), (390, 800), (390, 780))
  tab = open_saved(go_on(lost_sampler_with_blues(), "red 9; purple 8 1"))
  tab.resize(width, height)
  tab.tap("Darn row 2, column 6")
  expect advice(tab)
    == "Darned back! That's 6 points. A sampler! That's 20 more. Pick a column for the blue stitch, darn an outlined stitch, or keep your hand and draw."
  expect_turn_fits(tab, width, height)
  (words, box) = (tab.bounding_box(css(".advice span")), tab.bounding_box(css(".advice")))
  expect words.y >= box.y and words.y + words.height <= box.y + box.height
}
