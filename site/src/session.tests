import test_tabs { BrowserTab, css, open_blank_tab, open_tab, wait }
import ./knitter { played }
import ./saves { expect_saved, game_key, store_game }
import ./scripts { fir_rope_and_gull, ruined_fir }
import ./steps { darns, hand, make, open_bag, open_saved, pick, play_on_page }

with test_tabs

test "a reload keeps the game, and doesn't dodge a snag" {
  set_time_limit(120s)
  tab = play_on_page(fir_rope_and_gull())
  tab.click(css("#draw"))
  wait(1s)
  tab.reload()
  expect tab.texts(css("#score")) == ["28"]
  wait(3s)
  expect tab.texts(css("#score")) == ["16"]
}

test "two tabs knit one sweater, and a snag that both see lands once" {
  set_time_limit(120s)
  first = play_on_page(fir_rope_and_gull())
  second = open_bag()
  first.click(css("#draw"))
  wait(3s)
  steps.knit(first, "red", [7])
  steps.knit(second, "red", [9])
  for tab in [first, second] {
    expect tab.texts(css("#score")) == ["41"] and hand(tab) == "gold gold purple green"
  }
}

test "two tabs share a darn" {
  set_time_limit(120s)
  (first, second) = (open_saved(ruined_fir()), open_tab("/"))
  second.set_frame_rate(4)
  pick(second, "green")
  steps.darn(first, "green", 1, 3)
  expect second.texts(css("#score, #turns")) == ["22", "12"] and darns(second).is_empty()
}

test "a tab that slept through another's moves catches up when it's shown" {
  tab = open_bag()
  tab.hide()
  store_game(tab, Record { seed: 573337, moves: [:draw] }, is_heard: false)
  tab.show()
  expect hand(tab) == "purple green green green blue"
}

test "the game goes on if the browser can't save it" {
  tab = open_bag()
  tab.set_storage_full(true)
  tab.click(css("#draw"))
  steps.knit(tab, "green", [1, 2])
  tab.hide()
  tab.show()
  expect hand(tab) == "purple green blue"
}

test "a damaged save gives a new game" {
  tab = open_blank_tab()
  tab.store(:local, game_key, `{"seed":5,"moves":[{"knit":["fir",40]}]}`)
  tab.visit("/")
  expect tab.is_visible("No. 20270301") and tab.is_enabled(css("#draw"))
}

const other_tabs_game = Record { seed: 12, moves: [:draw] }

test "a snag that lands in a tab that was frozen leaves another tab's game alone" {
  set_time_limit(120s)
  tab = play_on_page(fir_rope_and_gull())
  tab.click(css("#draw"))
  tab.hide()
  store_game(tab, other_tabs_game, is_heard: false)
  wait(4s)
  tab.show()
  expect tab.is_visible("No. 12") and tab.texts(css("#turns")) == ["15"]
}

// Every way in which a tab changes its game.
type Change = draw | knit | darn | undo | lifeline | land_snag | cast_on

fn is_ready_for(change: Change, record: Record) -> Bool {
  now = record.replay()
  match change {
    :draw => now.allows(:draw)
    :knit => now.hand.any(held => now.allows(:knit(held, 0)))
    :darn => now.hand.any(held => not now.darnable_with(held).is_empty())
    :undo => record.ends_with_stitch()
    :lifeline => now.allows(:lifeline)
    :land_snag => now.allows(:land_snag)
    :cast_on => now.is_over()
  }
}

fn make_change(tab: BrowserTab, change: Change) {
  match change {
    :draw => tab.press("d")
    :knit => tab.press("1")
    :darn => {
      while tab.count(css(".darn")) == 0 { tab.press("right") }
      tab.click(css(".darn:first-child"))
    }
    :undo => tab.press("u")
    :lifeline => tab.press("l")
    :land_snag => wait(4s)
    :cast_on => tab.click("Knit another")
  }
}

// Opens a game, and makes the move after which this change can be made.
fn open_ready_for(change: Change, can_save: Bool = true) -> BrowserTab {
  moves = played(8).moves
  var made = 0
  while not is_ready_for(change, Record { seed: 8, moves: moves[..made + 1] }) { made += 1 }
  tab = open_saved(Record { seed: 8, moves: moves[..made] })
  tab.set_reduced_motion(true)
  tab.set_storage_full(not can_save)
  make(tab, moves[made])
  tab.set_storage_full(false)
  tab
}

// A tab misses another's save if it's frozen, or if its own last save failed.
test "no change is saved over a game that the tab hasn't seen" {
  set_time_limit(240s)
  (change, is_frozen) = (Change.all[each(0..Change.all.size)], each(true, false))
  tab = open_ready_for(change, can_save: is_frozen)
  store_game(tab, other_tabs_game, is_heard: not is_frozen)
  make_change(tab, change)
  expect_saved(tab, other_tabs_game)
}

test "every change is saved if the last save failed, or has been erased or damaged" {
  set_time_limit(240s)
  change = Change.all[each(0..Change.all.size)]
  (can_save, left) = each<(Bool, Text?)>((false, none), (true, none), (true, some("wool")))
  tab = open_ready_for(change, can_save: can_save)
  if can_save { tab.store(:local, game_key, left, is_heard: false) }

  before = progress(tab)
  make_change(tab, change)
  wait(4s)
  after = progress(tab)
  tab.reload()
  expect after != before and progress(tab) == after
}

fn progress(tab: BrowserTab) -> List<Text> {
  tab.texts(css("#turns, .bag")) + [tab.name_of(css("#sweater"))]
}
