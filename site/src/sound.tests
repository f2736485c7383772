import test_tabs { css, wait }
import ./record { Record }
import ./steps { open_saved }

shared type FakeSpeaker { has_been_touched: Bool }

FakeSpeaker is Speaker {
  fn is_allowed(self) -> Bool { @has_been_touched }
  fn play(self, _pitch: F64, _delay: F64, _length: F64) {}
}

test "a snag that lands as the page opens leaves no notes for the first click"
    with test_tabs, Speaker = FakeSpeaker { has_been_touched: false } {
  tab = open_saved(Record { seed: 8, moves: [:draw] })
  wait(4s)
  expect tab.texts(css(".advice b")) == ["The snag caught column 9, and nothing ran."]
  expect Speaker.play.calls.size == 0
}

test "a draw and its snag are heard, unless sound is off"
    with test_tabs, Speaker = FakeSpeaker { has_been_touched: true } {
  tab = open_saved(Record { seed: 8 })
  is_muted = each(false, true)
  if is_muted {
    for target in ["Options", "Sound"] { tab.click(target) }
    tab.press("escape")
  }

  tab.click(css("#draw"))
  wait(4s)

  // There are five notes for the draw, ten for the snag's hops and one for its landing.
  expect Speaker.play.calls.size == if is_muted { 0 } else { 16 }
}
