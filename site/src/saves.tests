// Reads and writes what the page keeps in the browser. The keys are written out again here, so that
// a change to the page's own, which would lose people's saves, fails the tests.
import json
import test_tabs { BrowserTab }
import ./record { Record }

pub const game_key = "dropped-stitch.game"
pub const drawer_key = "dropped-stitch.drawer"
pub const sound_key = "dropped-stitch.sound"
pub const symbols_key = "dropped-stitch.symbols"

// To an open page, these two are another tab's saves. One that's frozen doesn't hear them.
pub fn store_game(tab: BrowserTab, record: Record, is_heard: Bool = true) {
  tab.store(:local, game_key, json.encode(record), is_heard: is_heard)
}

pub fn store_drawer(tab: BrowserTab, records: List<Record>, is_heard: Bool = true) {
  tab.store(:local, drawer_key, json.encode(records), is_heard: is_heard)
}

pub fn expect_saved(tab: BrowserTab, record: Record) {
  expect tab.stored(:local, game_key) == json.encode(record)
}
