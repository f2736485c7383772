import test_tabs { css, wait }
import ./fabric { Fabric }
import ./knitter { played }
import ./model { count_dropped }
import ./pixels { on_board, painted }
import ./scripts { fir_rope_and_gull, model_of }
import ./viewing { expect_buttons }
import ./steps {
  advice, draw_the_snag, hand, make_all, open_bag, open_played, open_saved, play_on_page, risks,
}

with test_tabs

test "each tag has its column's cost, and those that a snag can't land on are dimmed" {
  set_time_limit(120s)
  tab = open_bag()
  expect risks(tab) == "0 0 0 0 0 0 0 0 0"
  make_all(tab, fir_rope_and_gull())
  expect risks(tab) == "−10 −16 −16 −18 −12 0 0 0 0"
  expect tab.texts(css(".covered")) == ["−16", "−18"]
  tab.hover("Column 4 risks 18 points")
  expect advice(tab)
    == "No snag can land in column 4 until the next row. As it stands, one would drop 5 stitches and cost 18 points."
}

test "a snag takes just the stitches that its preview darkened" {
  set_time_limit(120s)
  tab = play_on_page(fir_rope_and_gull())
  expect painted(tab, 2) == ["ogbppbrrr", "gggppooro"]
  tab.hover("Column 5 risks 12 points")
  expect advice(tab) == "A snag in column 5 would drop 4 stitches and cost 12 points."
  expect painted(tab, 2) == ["ogb  brrr", "ggg  ooro"]
  draw_the_snag(tab)

  // The knot has blocked the second gull, so its blue has faded.
  expect painted(tab, 2) == ["ogb  orrr", "ggg  ooro"]
  expect risks(tab) == "−10 −16 −16 −6 0 0 0 0 0"
}

test "a lifeline lowers the risks as previewed, and holds against a snag" {
  set_time_limit(120s)
  tab = open_bag()
  expect tab.is_disabled(css("#lifeline")) and tab.is_visible("Finish a row first")
  make_all(tab, fir_rope_and_gull())
  tab.hover(css("#lifeline"))
  expect tab.is_visible("Secures 22 points") and tab.is_visible("With a lifeline")
  expect advice(tab) == "Spend a turn, and its 5 tokens, to stop every ladder at row 2."
  expect risks(tab) == "0 −6 0 −6 0 0 0 0 0"
  tab.click(css("#lifeline"))
  expect hand(tab) == "red gold" and tab.is_disabled(css("#lifeline"))
  expect risks(tab) == "0 −6 0 −6 0 0 0 0 0" and tab.is_visible("A snag would cost")
  draw_the_snag(tab)
  expect painted(tab, 2) == ["ogbpporrr", "gggppooro"]
}

test "with no snags left, the lifeline says that it would protect nothing, and is still allowed" {
  set_time_limit(120s)
  tab = open_played(8, moves_left: 31)
  expect tab.texts(css("#turns, #lifeline small")) == ["4", "No snags left", "Seals 3 stitches"]
  expect risks(tab) == "0 0 0 −10 −6 −24 −24 −18 −18"
  tab.hover(css("#lifeline"))
  expect advice(tab)
    == "No snags are left in the bag, so a lifeline would protect nothing. It would seal 3 dropped stitches for good."
  expect risks(tab) == "0 0 0 −10 −6 −24 −24 −18 −18" and tab.is_visible("A snag would cost")
  tab.click(css("#lifeline"))
  expect tab.texts(css("#turns, .advice b")) == ["3", "The lifeline is in."]
}

// Where the dropped stitches are in the lowest rows, laid out as `painted` does.
fn gaps(fabric: Fabric, rows: Int) -> List<List<Bool>> {
  fabric.cells[..rows].map(row => row.map(cell => cell is :dropped(_))).reversed()
}

test "on a tall, scarred sweater, every tag previews its own ladder and cost" {
  set_time_limit(120s)
  record = played(20, moves_left: 9)
  (tab, model) = (open_saved(record), model_of(record))
  for column, risk in model.risks() {
    tab.hover("Column {column + 1} risks {risk} points")
    snagged = model.snagged(column).fabric
    darkened = painted(tab, model.needle()).map(line => line.bytes.map(seen => seen == ' '))
    expect darkened == gaps(snagged, model.needle())
    stitches = count_dropped(snagged) - count_dropped(model.fabric)
    expect advice(tab)
      .ends_with("would drop {stitches.with_noun("stitch", "stitches")} and cost {risk} points.")
  }
}

test "a ladder's preview leaves every motif's button readable" {
  set_time_limit(120s)
  record = played(20, moves_left: 9)
  (tab, model) = (open_saved(record), model_of(record))
  for column, risk in model.risks() {
    tab.hover("Column {column + 1} risks {risk} points")
    wait(1s)
    board = on_board(tab)
    expect_buttons(model, at => board.color_at(at))
  }
}

test "a dimmed tag warns that the next draw's snags could reach it" {
  set_time_limit(120s)
  (moves_left, warning) =
    each((12, " The next draw's snags could fill this row and reach it."), (13, ""))
  tab = open_played(11, moves_left: moves_left)
  expect tab.count(css(".tag:not(.covered)")) == moves_left - 11
  tab.hover(css(".covered[aria-label='Column 4 risks 18 points']"))
  expect advice(tab).starts_with("No snag can land in column 4 until the next row.")
  expect advice(tab).ends_with("and cost 18 points.{warning}")
}

test "a column that has reached the top has nothing to lose" {
  record = played(20, moves_left: 1)
  (tab, model) = (open_saved(record), model_of(record))
  expect model.needle() == 9 and not model.loops().has(4)
  tab.hover("Column 5 risks 0 points")
  expect advice(tab) == "Column 5 is finished, so no snag can land there."
}

test "a finger's preview doesn't outstay the next thing that it does" {
  tab = open_bag()
  tab.tap("Column 1 risks 0 points")
  expect advice(tab) == "A snag in column 1 would drop 0 stitches and cost 0 points."
  tab.press("d")
  expect advice(tab) == "Pick a column for the purple cable."
  for key in "4 1 2 3 6 d 7 8 9".words() { tab.press(key) }

  // A finger that slides off the lifeline has changed its mind.
  tab.finger_down(css("#lifeline"), 20.0, 20.0)
  expect tab.is_visible("With a lifeline")
  tab.finger_move(css("#lifeline"), 20.0, 110.0)
  tab.finger_up()
  expect tab.is_visible("A snag would cost") and tab.texts(css("#turns")) == ["14"]
}
