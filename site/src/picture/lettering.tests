import test_tabs { wait }
import ../knitter { played }
import ../points { Point, button, button_of }
import ../reading { FakeLettering, Writing, written_at, written_by, written_everywhere }
import ../scripts { finish, fir_rope_and_gull, four_kinds, model_of, ruined_fir, safe_sampler }
import ../steps { darn, draw_the_snag, knit, open_played, open_saved, play_on_page }

with test_tabs, Lettering = FakeLettering {}

test "wherever a finished sweater is shown, each button has its motif's points" {
  set_time_limit(120s)
  seed = each(u32(8), 1, 20)
  figures = model_of(played(seed)).figures
  for written in written_everywhere(open_played(seed)) {
    buttons = figures.map(figure => written_at(written, button_of(figure)))
    expect buttons == figures.map(figure => "{figure.points}")
  }
}

test "bag 8's saved picture has its nine buttons and its true score, and nothing else" {
  set_time_limit(120s)
  tab = open_played(8)
  wait(3s)
  expect written_by(() => tab.click("Save picture")).map(it => it.text) == [
    "12",
    "12",
    "12",
    "12",
    "10",
    "18",
    "6",
    "10",
    "25",
    "Sunday best: 125 points",
    "Dropped Stitch · 8 whole motifs · 7 scars · 1 lifeline · sampler",
  ]
}

test "a sampler's saved picture has its whole score, and says what it is" {
  set_time_limit(120s)
  tab = open_saved(finish(safe_sampler()))
  wait(3s)
  expect written_by(() => tab.click("Save picture")).map(it => it.text)[5..] == [
    "A weekend favorite: 91 points",
    "Dropped Stitch · 5 whole motifs · 7 scars · 1 lifeline · sampler",
  ]
}

// These are written at the pen's origin, which is what moves.
fn floating(written: [Writing]) -> Text { written_at(written, Point { x: 0.0, y: 0.0 }) }

test "the points that float up are those that were just lost or won" {
  set_time_limit(120s)
  tab = play_on_page(fir_rope_and_gull())

  // Until a reload, the move before's points are still written, though they've faded to nothing.
  tab.reload()
  expect floating(written_by(() => draw_the_snag(tab))) == "−12"
  tab.reload()
  expect floating(written_by(() => knit(tab, "red", [7, 9]))) == "+25"
}

test "the points of a motif that's won back float up" {
  set_time_limit(120s)
  tab = open_saved(ruined_fir())
  expect floating(written_by(() => darn(tab, "green", 1, 3))) == "+10"
}

test "the star that makes a sampler has its own points on its button, and floats them" {
  set_time_limit(120s)
  tab = open_saved(four_kinds())
  written = written_by(() => knit(tab, "gold", [6]))
  expect written_at(written, button(:star, 2, 6)) == "18" and floating(written) == "+18"
}
