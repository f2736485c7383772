import test_tabs { BrowserTab, css, wait }
import ./fabric { Spot }
import ./motifs { Pattern }
import ./record { Record }
import ./saves { store_game }
import ./scripts {
  all_but_a_ruined_fir, finish, five_shapes, four_kinds, go_on, lost_sampler_with_blues,
  safe_sampler, sampler_with_a_spare_fir, three_kinds, unguarded_sampler,
}
import ./steps { advice, darn, draw_the_snag, hand, knit, make, open_saved, pick, risks }

with test_tabs

fn score_and_news(tab: BrowserTab) -> List<Text> { tab.texts(css("#score, .advice b")) }

test "the fifth kind announces a sampler, and its card keeps its own points" {
  tab = open_saved(four_kinds())
  knit(tab, "gold", [6])
  expect score_and_news(tab) == ["91", "Star! That's 18 points. A sampler! That's 20 more."]
  expect tab.texts(css(".patterns .yarn-star")) == ["Star 18 points ×1"]
}

fn score_and_line(tab: BrowserTab) -> List<Text> { tab.texts(css("#score, #sampler")) }

test "the line counts the kinds from none" {
  tab = open_saved(Record { seed: 546 })
  expect score_and_line(tab) == ["0", "Sampler: 0 of 5"] and tab.is_visible("Sampler: 0 of 5")
  fir = go_on(
    Record { seed: 546 },
    "draw; green 5; red 2 8; draw; green 3; blue 6; gold 7; red 9; draw; green 4; red 1; green 4",
  )
  store_game(tab, fir)
  expect score_and_line(tab) == ["10", "Sampler: 1 of 5"]
}

test "the bonus outlasts a reload, goes with an undo, and comes back with the stitch" {
  set_time_limit(120s)
  tab = open_saved(four_kinds())
  for _ in 0..2 {
    expect score_and_line(tab) == ["53", "Sampler: 4 of 5"]
    knit(tab, "gold", [6])
    expect score_and_line(tab) == ["91", "Sampler: +20"]
    tab.reload()
    expect score_and_line(tab) == ["91", "Sampler: +20"]
    tab.click("Undo stitch")
  }
}

test "the line doesn't count a ruined motif" {
  set_time_limit(120s)
  tab = open_saved(three_kinds())
  expect score_and_line(tab) == ["40", "Sampler: 3 of 5"]
  draw_the_snag(tab)
  expect score_and_line(tab) == ["30", "Sampler: 2 of 5"]
  store_game(tab, all_but_a_ruined_fir())
  expect score_and_line(tab) == ["61", "Sampler: 4 of 5"]
}

test "a sampler's next motif announces only its own points" {
  tab = open_saved(safe_sampler())
  knit(tab, "purple", [7])
  expect score_and_news(tab) == ["103", "Rope! That's 12 points."]
}

test "a darn that would make a sampler says so, before and after" {
  tab = open_saved(all_but_a_ruined_fir())
  pick(tab, "green")
  tab.hover("Darn row 1, column 1")
  expect advice(tab) == "Darn row 1, column 1 for 30 points."
  darn(tab, "green", 1, 1)
  expect score_and_news(tab) == ["91", "Darned back! That's 10 points. A sampler! That's 20 more."]
}

test "the tags, the lifeline and a snag's news all count the bonus" {
  set_time_limit(120s)
  tab = open_saved(go_on(all_but_a_ruined_fir(), "darn green 1 1"))
  expect risks(tab) == "0 −55 −55 −57 −38 −26 −44 −38 −38"

  // The heart's top row is above the lifeline, so that wouldn't secure the bonus.
  expect tab.texts(css("#lifeline small")) == ["Secures 46 points", "Seals 1 stitch"]
  tab.hover("Column 6 risks 26 points")
  expect advice(tab) == "A snag in column 6 would drop 3 stitches and cost 26 points."
  draw_the_snag(tab)
  expect score_and_news(tab) == ["65", "Column 6 ran: 3 stitches and 26 points lost."]
}

test "a draw's three snags land in turn, and the second takes a bonus that the first left exposed" {
  set_time_limit(120s)
  tab = open_saved(sampler_with_a_spare_fir())
  tab.set_reduced_motion(true)
  expect tab.texts(css("#score, .tag:not(.covered)")) == ["101", "−10", "−10"]
  expect tab.is_visible("Column 5 risks 10 points") and tab.is_visible("Column 9 risks 10 points")
  make(tab, :draw)
  expect hand(tab).ends_with("snag snag snag")
    and tab.texts(css("#lifeline small")) == ["Too late!"]
  expect advice(tab) == "A snag! It could catch any open loop…"
  make(tab, :land_snag)
  expect tab.texts(css("#score, .tag:not(.covered)")) == ["91", "−30"]
  expect tab.is_visible("Column 9 risks 30 points") and advice(tab).starts_with("Column 5 ran: ")
  make(tab, :land_snag)
  expect tab.texts(css("#score")) == ["61"] and advice(tab).starts_with("Column 9 ran: ")
  expect tab.count(css(".tag:not(.covered)")) == 9
  make(tab, :land_snag)
  expect tab.texts(css("#score, #sampler, .advice b"))
    == ["31", "Sampler: 2 of 5", "Column 1 ran: 12 stitches and 30 points lost."]
}

test "a star's shape that shares stitches with a ruined star doesn't make a sampler" {
  set_time_limit(120s)
  star = Pattern.star.placed_at(Spot { row: 2, column: 3 }) else panic("a star fits there")
  sweater = five_shapes().replay().sweater
  expect star.is_whole(sweater.fabric)
  expect sweater.motifs.filter(motif => motif.overlaps(star)).map(motif => motif.pattern) == [:star]
  expect score_and_line(open_saved(five_shapes())) == ["78", "Sampler: 4 of 5"]
}

test "a lifeline under which a whole sampler fits secures the bonus" {
  tab = open_saved(unguarded_sampler())
  expect tab.texts(css("#lifeline small")) == ["Secures 91 points"]
}

test "a sampler that's made again is announced again" {
  tab = open_saved(go_on(lost_sampler_with_blues(), "blue 8; red 9; blue 7"))
  knit(tab, "blue", [9])
  expect score_and_news(tab) == ["91", "Gull! That's 6 points. A sampler! That's 20 more."]
}

test "a sampler's label counts the bonus as knitted, and the drawer has its whole score" {
  set_time_limit(120s)
  tab = open_saved(finish(safe_sampler()))
  wait(3s)
  expect tab.texts(css(".care-label :is(h2, p)")) == [
    "A weekend favorite: 91 points",
    "91 points knitted, and 0 lost to snags",
    "5 whole motifs · 7 scars · 1 lifeline · sampler",
    "Kept in your drawer.",
  ]
  tab.click("Your best sweaters")
  expect tab.texts(css(".drawer li")) == ["A weekend favorite: 91 points Bag 546"]
}
