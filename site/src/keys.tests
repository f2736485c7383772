import test_tabs { BrowserTab, css, open_tab, wait }
import ./bag
import ./game { Game }
import ./knitter { played }
import ./saves { game_key }
import ./scripts { fir_rope_and_gull }
import ./steps { advice, hand, make, open_bag, open_played, play_on_page }

with test_tabs

test "a fir can be knitted and guarded from the keyboard" {
  tab = open_bag()
  for key in "d 4 1 2 3 6 d 7 8 9 left 2".words() { tab.press(key) }
  expect tab.texts(css("#score")) == ["10"] and hand(tab) == "purple"
  expect tab.name_of(css("#sweater"))
    == "The sweater. Row 2: open, green, open, open, open, open, open, open, open. Row 1: green, green, green, cable left, cable right, blue, red, red, red. Fir, whole: rows 1 to 2, columns 1 to 3, 10 points."
  for key in "u right 4 l".words() { tab.press(key) }
  expect tab.texts(css("#score, #turns")) == ["12", "13"] and hand(tab) == "green"
}

test "keys do nothing with an empty hand, while held down or behind the help" {
  tab = open_bag()
  for key in "left 1 u l".words() { tab.press(key) }
  tab.click("Rules")
  tab.press("d")
  tab.click("Back to knitting")
  expect tab.texts(css("#turns")) == ["16"]
  tab.key_down("d")
  for key in "1 3".words() { tab.press(key) }
  tab.key_repeat("d")
  expect tab.texts(css("#turns")) == ["15"] and tab.is_enabled(css("#draw"))
}

// A key still works when its button is disabled or gone.
fn expect_ignored(tab: BrowserTab, keys: Str) {
  (screen, saved) = (tab.screen(), tab.stored(:local, game_key))
  for key in keys.words() {
    tab.press(key)
    expect tab.screen() == screen and tab.stored(:local, game_key) == saved
  }
}

test "a stitch can be undone after the last turn, but not once it has ended the game" {
  set_time_limit(120s)
  tab = open_played(8, moves_left: 1)
  expect tab.texts(css("#turns")) == ["0"] and tab.count(css(".hand .token")) == 1
  tab.press("u")
  tab.reload()
  expect tab.count(css(".hand .token")) == 2

  moves = played(8).moves
  for move in moves[moves.size - 2..] { make(tab, move) }
  expect tab.is_visible("Sunday best: 125 points")
  expect_ignored(tab, "u d l 3")
  tab.reload()
  expect_ignored(tab, "u")
}

test "a lifeline, a draw and a snag can't be undone" {
  set_time_limit(120s)
  tab = play_on_page(fir_rope_and_gull())
  tab.press("l")
  expect_ignored(tab, "u")
  tab.press("d")
  expect hand(tab).ends_with("snag")
  expect_ignored(tab, "u")
  wait(6s)
  expect_ignored(tab, "u")
  expect tab.texts(css("#turns")) == ["10"] and hand(tab) == "red red gold gold purple green"
}

test "a draw that's refused leaves the chosen token alone" {
  tab = open_bag()
  for key in "d left d".words() { tab.press(key) }
  expect advice(tab) == "Pick a column for the blue stitch."
}

test "at each of a game's first moves, every key that's refused changes nothing" {
  set_time_limit(240s)
  tab = open_tab("/?bag=8")
  tab.set_frame_rate(1)
  tab.set_reduced_motion(true)
  var game = Game(bag.shuffled(8)), can_undo = false
  for move in played(8).moves[..14] {
    var refused = ""
    if not game.allows(:draw) { refused += " d" }
    if not game.allows(:lifeline) { refused += " l" }
    if not can_undo { refused += " u" }
    for column in 0..9 {
      if not game.hand.any(yarn => game.allows(:knit(yarn, column))) { refused += " {column + 1}" }
    }

    // The choice of token and the preview have to stay too.
    tab.press("left")
    tab.click(css(".tag:last-child"))
    expect_ignored(tab, refused)
    make(tab, move)
    game.play(move)
    can_undo = move is :knit(_, _)
  }
}
