import test_tabs { TestColor, css, wait }
import ./pixels { on_board }
import ./points { button, face_of, point }
import ./scripts { fir_rope_and_gull }
import ./steps { draw_the_snag, open_played, play_on_page }

with test_tabs

fn is_reddish(color: TestColor) -> Bool { color.r > color.g + 40 }

test "the canvas shows where a heart needs red, and the rest of it when one stitch is aimed" {
  set_time_limit(120s)
  tab = play_on_page(fir_rope_and_gull())
  wait(3s)
  board = on_board(tab)
  loops = [6, 7, 8, 9].map(column => is_reddish(board.color_at(point(:top_of_loop, 3, column))))
  expect loops == [false, true, false, true]
  expect not is_reddish(board.color_at(point(:upper_wool, 3, 9)))
  tab.hover("Knit in column 7")
  wait(1s)
  expect is_reddish(board.color_at(point(:upper_wool, 3, 9)))
}

test "a ruined motif's button goes dark, and a lifeline is drawn through its own row" {
  set_time_limit(120s)
  tab = play_on_page(fir_rope_and_gull())
  draw_the_snag(tab)
  board = on_board(tab)
  fir = board.color_at(face_of(button(:fir, 1, 1)))
  rope = board.color_at(face_of(button(:rope, 1, 4)))
  expect fir.g > 200 and rope.g < 80
  tab.click(css("#lifeline"))
  wait(3s)
  rows = [1, 2, 3].map(row => board.color_at(point(:lifeline, row, 6)))
  expect rows.map(color => color.g > color.r + 60) == [false, true, false]
}

test "a screen reader hears a finished sweater's lifeline, motifs and plain filling" {
  set_time_limit(120s)
  description = open_played(8).name_of(css("#sweater"))
  expect not description.contains("open")
  expect description.contains("Row 10: gold, gold, plain, gold, plain, gold, plain, plain, plain.")
  expect description.split_text(". ").list()[11..] == [
    "Lifeline in row 4",
    "Rope, whole: rows 1 to 2, columns 1 to 2, 12 points",
    "Rope, whole: rows 2 to 3, columns 6 to 7, 12 points",
    "Rope, whole: rows 3 to 4, columns 8 to 9, 12 points",
    "Rope, ruined: rows 4 to 5, columns 1 to 2, 12 points lost",
    "Fir, whole: rows 4 to 5, columns 3 to 5, 10 points",
    "Star, whole: rows 4 to 6, columns 6 to 8, 18 points",
    "Gull, whole: rows 6 to 7, columns 5 to 7, 6 points",
    "Heart, whole: rows 7 to 9, columns 5 to 7, 25 points",
    "Fir, whole: rows 8 to 9, columns 1 to 3, 10 points.",
  ]
}
