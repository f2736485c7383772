import test_tabs { BrowserTab }
import ../fabric { Cell, Spot, all_spots }
import ../knitter { played }
import ../model { Model }
import ../pixels { on_board }
import ../points { button_of, point }
import ../reading { FakeLettering, Writing, written_at, written_by, written_everywhere }
import ../saves { symbols_key }
import ../scripts { go_on, model_of, ruined_rope, two_loops_left }
import ../steps { make_all, open_bag, open_played, open_saved }

with test_tabs, Lettering = FakeLettering {}

const heart = "♥\u{FE0E}"

fn toggle_symbols(tab: BrowserTab) {
  for target in ["Options", "Mark colors with symbols"] { tab.click(target) }
  tab.press("escape")
}

fn mark_at(written: [Writing], row: Int, column: Int) -> Text {
  written_at(written, point(:middle, row, column))
}

test "a colored loop bears the symbol of the color that it's waiting for" {
  set_time_limit(120s)
  tab = open_bag()
  toggle_symbols(tab)
  make_all(tab, go_on(two_loops_left(), "red 8 9"))
  written = written_by(() => tab.reload())
  expect List.filled_by(6, i => mark_at(written, 2, i + 1)) == ["", "▲", "", "∞", "∞", heart]
  expect mark_at(written, 1, 6) == "v"
}

test "a gold stitch bears a star on the board, in the drawer and in the saved picture, if asked" {
  set_time_limit(120s)
  (tab, has_symbols) = (open_played(8), each(true, false))
  if has_symbols { toggle_symbols(tab) }
  marks = written_everywhere(tab).map(written => mark_at(written, 10, 1))
  expect marks == if has_symbols { ["★", "★", "★"] } else { ["", "", ""] }
}

table mark_for_stitch(cell: Cell) -> Str {
  :knit(:red)   => heart
  :knit(:gold)  => "★"
  :knit(:green) => "▲"
  :knit(:blue)  => "v"
  else          => ""
}

// A loop's color is read from the top of its yarn, as a `letter`.
table mark_for_loop(seen: Str) -> Str {
  "r"  => heart
  "y"  => "★"
  "g"  => "▲"
  "b"  => "v"
  "p"  => "∞"
  else => ""
}

// A gull's or a star's button is in the same place as a symbol, so the digits are left out.
fn all_marks(written: [Writing]) -> List<Text> {
  symbols = written.filter(it => it.text.to_int() is none)
  all_spots.map(spot => mark_at(symbols, spot.row + 1, spot.column + 1))
}

// Where a button is in the way, the symbol is off to the side, and isn't read here.
fn mark_for_rungs(model: Model, spot: Spot) -> Text {
  middle = point(:middle, spot.row + 1, spot.column + 1)
  if model.figures.map(button_of).any(it => it.x == middle.x and (it.y - middle.y).abs() <= 10.0) {
    return ""
  }

  match model.fabric.cells[spot.row][spot.column] {
    :dropped(:cable_left | :cable_right) => "∞"
    :dropped(stitch) => mark_for_stitch(:knit(stitch))
    else => panic("that stitch hasn't dropped")
  }
}

fn stitch_marks(model: Model) -> List<Text> {
  all_spots.map(spot => Text(mark_for_stitch(model.fabric.cells[spot.row][spot.column])))
}

test "all that has a color on the board has its symbol, and nothing else has one" {
  set_time_limit(240s)
  var loop_marks = Set<Text>()
  for (seed, moves_left) in [(u32(8), 75), (8, 60), (8, 45), (20, 15)] {
    record = played(seed, moves_left: moves_left)
    (tab, model) = (open_saved(record), model_of(record))
    expect model.rolls.is_empty()
    tab.store(:local, symbols_key, "false")
    expect all_marks(written_by(() => tab.reload())).all(mark => mark == "")

    toggle_symbols(tab)
    marks = all_marks(written_by(() => tab.reload()))
    var expected = stitch_marks(model)
    for column in model.loops() {
      top = point(:top_of_loop, model.needle() + 1, column + 1)
      mark = mark_for_loop(on_board(tab).letter_at(top))
      expected[9 * model.needle() + column] = mark
      loop_marks.add(mark)
    }

    for spot in model.unsealed() {
      expected[9 * spot.row + spot.column] = mark_for_rungs(model, spot)
    }

    expect marks == expected
    tab.close()
  }

  expect loop_marks.size == 6
}

test "rungs bear their symbol until they're sealed, beside any button that would cover it" {
  set_time_limit(120s)
  tab = open_saved(go_on(ruined_rope(), "red 7 9; green 1; gold 6; draw"))
  toggle_symbols(tab)
  for marks in [["▲", "∞", "v"], ["", "", ""]] {
    written = written_by(() => tab.reload())
    beside = written_at(written, point(:beside_button, 2, 3))
    expect [mark_at(written, 1, 3), mark_at(written, 1, 4), beside] == marks
    tab.press("l")
  }
}

test "every picture of a finished sweater marks the same stitches" {
  set_time_limit(120s)
  seed = each(u32(1), 20)
  tab = open_played(seed)
  toggle_symbols(tab)
  for written in written_everywhere(tab) {
    expect all_marks(written) == stitch_marks(model_of(played(seed)))
  }
}

test "an open drawer follows the option when another tab changes it" {
  set_time_limit(120s)
  tab = open_played(8)
  tab.click("Knit another")
  tab.click("Your best sweaters")
  written = written_by(() => tab.store(:local, symbols_key, "true"))
  expect all_marks(written) == stitch_marks(model_of(played(8)))
}
