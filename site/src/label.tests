// The test knitter makes this from bag 8.
// A heart, a star, three ropes, two firs and a gull survive, and a rope at the left is ruined,
// so its surviving cable has faded.
//
//     yy.y.y...
//     rgbbrbr<>
//     ggggrrrrr
//     g*yrbrbyr
//     *=bryby<>
//     ==rgryyyg
//     <>gggby<>-
//     grr*b<><>
//     <>r*y<>rr
//     <>b=gy***
import test_tabs { TestColor, css, wait }
import ./pixels { download_picture, in_drawer, on_board, painted }
import ./png_reader { Image }
import ./knitter { played }
import ./points { point }
import ./saves { symbols_key }
import ./scripts { finished_with_a_darn, model_of }
import ./steps { open_played, open_saved }
import ./viewing { expect_finished, expect_finished_on }

with test_tabs

test "the last stitch casts off a sweater that shows every motif and every scar" {
  set_time_limit(120s)
  tab = open_played(8, moves_left: 1)
  expect not tab.is_visible("Knit another")
  tab.click("Knit in column 9")
  expect painted(tab, 10) == [
    "ooooooooo", "ogoororoo", "gggorrroo", "o*oobrboo", "* ooobyoo",
    "  ogoyyyo", "oogggoypp", "ooo*opppp", "ppo*oppoo", "ppo oo***",
  ]
  expect tab.texts(css(".care-label :is(h2, p)")) == [
    "Sunday best: 125 points",
    "137 points knitted, and 12 lost to snags",
    "8 whole motifs · 7 scars · 1 lifeline · sampler",
    "Kept in your drawer.",
  ]
  expect tab.is_visible("Knit another")
  tab.click("Knit another")
  expect tab.texts(css("#score, #turns")) == ["0", "16"]
}

test "a finished sweater has a button for every motif, whole or ruined" {
  set_time_limit(120s)
  seed = each(u32(1), 8, 20)
  tab = open_played(seed)
  wait(3s)
  expect_finished_on(on_board(tab), model_of(played(seed)))
}

fn has_writing(image: Image, y: Int) -> Bool {
  List.filled_by(image.width, x => image.at(x, y)).any(color => color.r > 150)
}

test "a finished sweater can be saved as a picture, or sent as a dare" {
  set_time_limit(120s)
  tab = open_played(8)
  wait(3s)
  saved = download_picture(tab)
  expect tab.downloads()[0].body[1..].starts_with("PNG")
  expect tab.downloads().map(file => file.name) == ["dropped-stitch-8.png"]

  // Two lines of text are under the sweater.
  expect (saved.image.width, saved.image.height) == (1920, 1500)
  expect_finished(model_of(played(8)), at => saved.color_at(at))
  expect [1270, 1335, 1385, 1408].map(y => has_writing(saved.image, y))
    == [false, true, false, true]

  tab.click("Dare a friend")
  dare = tab.copied() else panic("nothing was copied")
  expect dare.starts_with("I knitted 125 points") and dare.ends_with("/?bag=8")
}

test "every darn shows on the board, in the drawer and in the saved picture" {
  set_time_limit(120s)
  record = each(finished_with_a_darn(), played(20, darns: true))
  (tab, model) = (open_saved(record), model_of(record))
  expect model.darned_back > 0
  wait(3s)
  expect_finished_on(on_board(tab), model)
  saved = download_picture(tab)
  expect_finished(model, at => saved.color_at(at))
  tab.click("Your best sweaters")
  expect_finished_on(in_drawer(tab), model)
}

fn is_cream(color: TestColor) -> Bool { color.r > 245 and color.b > 225 }

// The other tests of the symbols fake the lettering. This reads the middle of the star in row 10.
test "a symbol is really inked on the board, in the drawer and in the saved picture" {
  set_time_limit(120s)
  (tab, has_symbols) = (open_played(8), each(true, false))
  tab.store(:local, symbols_key, "{has_symbols}")
  wait(3s)
  star = point(:middle, 10, 1)
  expect is_cream(download_picture(tab).color_at(star)) == has_symbols
  tab.click("Your best sweaters")
  for canvas in [on_board(tab), in_drawer(tab)] {
    expect is_cream(canvas.color_at(star)) == has_symbols
  }
}
