import test_tabs { BrowserTab, css, open_tab, wait }
import ./bag
import ./knitter { played }
import ./model { Model }
import ./motifs { Pattern }
import ./record { Record }
import ./saves { expect_saved }
import ./scripts { fir_rope_and_gull, go_on, two_loops_left }
import ./steps { advice, hand, knit, make, open_bag, play_on_page, risks }
import ./viewing { expect_described }

with test_tabs

test "a draw fills the hand, which has to be knitted down to three before the next" {
  tab = open_bag()
  expect advice(tab) == "Draw from the bag to get stitches."
  expect tab.texts(css("#draw small")) == ["38% snag chance"]
  tab.double_click(css("#draw"))
  expect hand(tab) == "purple green green green blue"
  expect tab.is_disabled(css("#draw")) and tab.is_visible("Knit 2 more first")
  knit(tab, "green", [1, 2])
  expect advice(tab) == "Pick a column for the green stitch, or keep your hand and draw."
  expect tab.texts(css("#draw small")) == ["40% snag chance"]
  tab.click(css("#draw"))
  expect hand(tab) == "red red red purple purple green green blue"
}

test "the example in README.md runs as shown" {
  set_time_limit(120s)
  tab = open_bag(seed: 573337)
  tab.set_reduced_motion(true)
  var record = Record { seed: 573337 }
  for (script, score) in [
    ("draw; green 1 2 3; purple 4; blue 6", 0),
    ("draw; red 7 8 9; green 2; purple 4", 22),
    ("draw; red 7 8; gold 1; blue 3 6", 22),
    ("draw; red 9; blue 2 4", 28),
    ("draw", 16),
    ("red 7 9", 41),
  ] {
    made = record.moves.size
    record = go_on(record, script)
    for move in record.moves[made..] { make(tab, move) }
    expect tab.texts(css("#score")) == ["{score}"]
  }
}

test "a second click on a column doesn't use another stitch" {
  tab = open_bag()
  tab.click(css("#draw"))
  knit(tab, "green", [1, 1])
  expect hand(tab) == "purple green green blue"
}

test "a double click on a row's last loop doesn't knit into the next row" {
  tab = open_bag()
  for key in "d 4 1 2 3 6 d 7 8".words() { tab.press(key) }
  tab.double_click("Knit in column 9")
  expect hand(tab) == "purple green"
  tab.click("Knit in column 9")
  expect hand(tab) == "green"
}

test "a player who double-clicks everything makes each move once" {
  set_time_limit(240s)
  tab = open_tab("/?bag=8")
  tab.set_frame_rate(1)
  tab.set_reduced_motion(true)
  var made = Record { seed: 8 }
  for move in played(8).moves {
    make(tab, move, press: :double_click)
    made.moves.push(move)
    expect_saved(tab, made)
    if move == :lifeline { break }
  }
}

test "stitches can be taken back, as far as the last draw" {
  tab = open_bag()
  tab.click(css("#draw"))
  knit(tab, "blue", [1])
  knit(tab, "purple", [9])
  tab.click("Undo stitch")
  tab.click("Undo stitch")
  expect hand(tab) == "purple green green green blue"
  expect advice(tab) == "Pick a column for the blue stitch." and tab.is_disabled("Undo stitch")
}

test "a cable that's picked by a rope's right-hand loop goes to the right, and spoils the rope" {
  set_time_limit(120s)
  tab = play_on_page(go_on(two_loops_left(), "red 8 9; purple 5"))
  expect tab.name_of(css("#sweater"))
    .contains("Row 2: open, open, open, open, cable left, cable right, open, open, open.")
  expect tab.texts(css("#score")) == ["0"]
  tab.click("Undo stitch")
  knit(tab, "purple", [4])
  expect tab.texts(css("#score, .advice b")) == ["12", "Rope! That's 12 points."]
}

test "nobody can dodge a snag once it's drawn" {
  set_time_limit(120s)
  tab = play_on_page(fir_rope_and_gull())
  tab.click(css("#draw"))
  knit(tab, "red", [5])
  expect hand(tab) == "red red gold gold purple green snag"
  expect tab.is_disabled(css("#lifeline")) and tab.is_disabled("Undo stitch")
  wait(3s)
  expect hand(tab) == "red red gold gold purple green" and tab.is_disabled("Undo stitch")
}

test "a snag wanders over the open loops, stops where it lands, and its damage is announced" {
  set_time_limit(120s)
  tab = play_on_page(fir_rope_and_gull())
  expect tab.texts(css(".advice b")) == ["Gull! That's 6 points."]
  tab.click(css("#draw"))
  always(() => tab.count(css(".threatened.covered")) == 0, () => wait(2200ms))
  expect tab.name_of(css(".threatened")) == "Column 5 risks 12 points"
  wait(1s)
  expect tab.count(css(".threatened")) == 0
  expect tab.texts(css(".advice b")) == ["Column 5 ran: 4 stitches and 12 points lost."]
}

fn expect_figures(tab: BrowserTab, model: Model) {
  expect tab.texts(css("#score")) == ["{model.score()}"]
  sampler: Text = if model.is_sampler() { "+20" } else { "{model.kinds()} of 5" }
  expect tab.texts(css("#sampler")) == ["Sampler: {sampler}"]
  expect risks(tab) == model.risks().map(risk => if risk == 0 { "0" } else { "−{risk}" }).join(" ")

  // The tags that aren't dimmed are those of the open loops.
  open_tags = model.loops().map(
    column => ".tag:not(.covered)[aria-label='Column {column + 1} risks {model.risks()[column]} points']"
  )
  expect tab.count(css(open_tags.join(", "))) == open_tags.size
  expect tab.count(css(".tag.covered")) == 9 - open_tags.size

  counts = Pattern.all.map(
    pattern => model.figures.count(figure => figure.pattern == pattern and model.is_whole(figure))
  )
  expect tab.texts(css(".patterns .count"))
    == counts.filter(count => count > 0).map(count => "×{count}")
}

// Bag 0 gets two lifelines, and the others fill the top row. It's rare for a lifeline's worth to
// depend on an edge, as it does on column 1 in bag 20, and on column 9 in bag 25. The last game
// has darns.
test "the score, every tag and the lifeline's worth are right at every move of a game" {
  set_time_limit(480s)
  record = each(played(0), played(20), played(25, nerve: 100), played(20, darns: true))
  tab = open_tab("/?bag={record.seed}")
  tab.set_frame_rate(1)
  tab.set_reduced_motion(true)
  var model = Model { bag: bag.shuffled(record.seed) }, turns_left = 16
  for move in record.moves {
    expect_figures(tab, model)
    expect_described(tab.name_of(css("#sweater")), model)
    if turns_left > 0
        and model.rolls.is_empty()
        and model.needle() > 0
        and not model.fabric.lifelines[model.needle() - 1] {
      offer: Text = if model.has_snags_to_come() {
        "Secures {model.secured()} points"
      } else {
        "No snags left"
      }

      warning: List<Text> = match model.sealed() {
        0 => []
        1 => ["Seals 1 stitch"]
        sealed => ["Seals {sealed} stitches"]
      }

      expect tab.texts(css("#lifeline:enabled small")) == [offer] + warning
    } else {
      expect tab.is_disabled(css("#lifeline")) and not tab.has_text(css("#lifeline"), "Seals")
    }

    make(tab, move)
    model.play(move)
    if move is :draw | :lifeline { turns_left -= 1 }
  }

  expect tab.texts(css("#score, #turns")) == ["{model.score()}", "0"]
  expect tab.is_visible("Knit another")
}

test "clicking about at random breaks nothing" {
  set_time_limit(180s)
  tab = play_on_page(fir_rope_and_gull())
  tab.run_random_steps(60)
}
