// A page test's taps are never counted as a double tap, so these go by their times alone. For taps
// that the browser counts, see test/any_taps.mjs.
import test_tabs { wait }
import ./record { Record }
import ./saves { expect_saved }
import ./scripts { dropped_cables, go_on, two_loops_left }
import ./steps { open_saved, pick }

with test_tabs

test "a second tap on a row's last loop knits into the next row, unless it's a double tap" {
  set_time_limit(120s)
  (pause, moves) = each((150ms, "red 8 9"), (400ms, "red 8 9; purple 9"))
  start = two_loops_left()
  tab = open_saved(start)
  pick(tab, "red")
  tab.tap("Knit in column 8")
  wait(150ms)
  tab.tap("Knit in column 9")
  wait(pause)
  tab.tap("Knit in column 9")
  expect_saved(tab, go_on(start, moves))
}

test "a slow double tap on an outlined stitch doesn't knit in its column" {
  set_time_limit(120s)
  tab = open_saved(dropped_cables())
  pick(tab, "blue")
  (stitch, column) =
    (tab.bounding_box("Darn row 1, column 4"), tab.bounding_box("Knit in column 4"))
  tab.finger_down("Darn row 1, column 4", 9.0, 9.0)
  tab.finger_up()
  wait(400ms)
  tab.finger_down("Knit in column 4", 9.0, stitch.y - column.y + 9.0)
  tab.finger_up()
  expect_saved(tab, go_on(dropped_cables(), "darn blue 1 4"))
}

test "a tap somewhere else comes between two on one column" {
  set_time_limit(120s)
  drawn = go_on(Record { seed: 573337 }, "draw")
  tab = open_saved(drawn)
  pick(tab, "green")
  for target in ["Knit in column 1", "Undo stitch", "Knit in column 1"] { tab.tap(target) }
  expect_saved(tab, go_on(drawn, "green 1"))
}
