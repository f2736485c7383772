import test_tabs { BrowserTab, css }
import ../reading { FakeLettering, Writing, written_at, written_by, written_everywhere }
import ../steps { knit, open_bag, open_played }

with test_tabs, Lettering = FakeLettering {}

const heart = "♥\u{FE0E}"

fn toggle_symbols(tab: BrowserTab) {
  for target in ["Options", "Mark colors with symbols"] { tab.click(target) }
  tab.press("escape")
}

// Rows and columns count from 1.
fn mark_at(written: [Writing], row: Int, column: Int) -> Text {
  written_at(written, 200.0 + 48.0 * F64(column), 544.0 - 40.0 * F64(row))
}

test "a colored loop bears the symbol of the color that it's waiting for" {
  set_time_limit(120s)
  tab = open_bag()
  toggle_symbols(tab)
  tab.click(css("#draw"))
  knit(tab, "green", [1, 2, 3])
  knit(tab, "purple", [4])
  knit(tab, "blue", [6])
  tab.click(css("#draw"))
  knit(tab, "red", [7, 8, 9])
  written = written_by(() => tab.reload())
  expect List.filled_by(6, i => mark_at(written, 2, i + 1)) == ["", "▲", "", "∞", "∞", heart]
  expect mark_at(written, 1, 6) == "v"
}

test "a gold stitch bears a star on the board, in the drawer and in the saved picture, if asked" {
  set_time_limit(120s)
  (tab, has_symbols) = (open_played(8, 0), each(true, false))
  if has_symbols { toggle_symbols(tab) }
  marks = written_everywhere(tab).map(written => mark_at(written, 10, 1))
  expect marks == if has_symbols { ["★", "★", "★"] } else { ["", "", ""] }
}
