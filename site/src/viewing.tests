// Reads a picture of a sweater and its description, wherever they're shown, and compares them with
// the plain model's. Points are in the units of picture/scene.stet.
import test_tabs { BrowserTab, TestColor, css }
import ./fabric { Spot }
import ./model { Figure, Model, Place }
import ./motifs { Pattern }
import ./steps { letter }

pub fn expect_finished_on_canvas(tab: BrowserTab, selector: Str, model: Model) {
  scale = tab.bounding_box(css(selector)).width / 880.0
  expect_finished(model, (x, y) => tab.color_at(css(selector), x * scale, y * scale))
  expect_described(tab.name_of(css(selector)), model, is_finished: true)
}

// A finished sweater displays every motif, every scar, every darn and every lifeline.
pub fn expect_finished(model: Model, color_at: fn(F64, F64) -> TestColor) {
  for row in 0..10 {
    for column in 0..9 {
      seen = letter(color_at(233.0 + 48.0 * F64(column), 503.0 - 40.0 * F64(row)))
      expect is_shown_as(seen, model, row, column)
      if model.fabric.cells[row][column] is :knit(_) {
        expect has_darning_thread(color_at, row, column) == model.fabric.darns[row][column]
      }
    }
  }

  threads = List.filled_by(10, row => is_mint(color_at(496.0, 494.5 - 40.0 * F64(row))))
  expect threads == model.fabric.lifelines
  expect_buttons(model, color_at)
}

pub fn expect_buttons(model: Model, color_at: fn(F64, F64) -> TestColor) {
  buttons = model.figures.map(figure => {
    // This is above the number, and inside the rim.
    (x, y) = middle_of_button(figure)
    button_of(color_at(x, y - 9.0))
  })

  expect buttons
    == model.figures.map(figure => if model.is_whole(figure) { Button.cream } else { :dark })
}

// The thread is paler than any wool. A rope's button may cover one of its ends.
pub fn has_darning_thread(color_at: fn(F64, F64) -> TestColor, row: Int, column: Int) -> Bool {
  [232.0, 264.0].any(x => {
    color = color_at(x + 48.0 * F64(column), 513.0 - 40.0 * F64(row))
    color.r > 245 and color.b > 228
  })
}

// Only motifs are in strong color. What's left of a ruined one is halfway between strong and pale.
fn is_shown_as(seen: Str, model: Model, row: Int, column: Int) -> Bool {
  match model.fabric.cells[row][column] {
    :open => seen == "o"
    :dropped(_) => seen == " "
    :knot => seen == "*"
    :knit(stitch) => {
      place = Place { row, column, stitch }
      figure = model.figures.first_where(it => it.places.has(place)) else return seen == "o"
      seen == strong_letter(figure.pattern) or (seen == "o" and not model.is_whole(figure))
    }
  }
}

table strong_letter(pattern: Pattern) -> Str {
  :heart => "r"
  :star  => "y"
  :rope  => "p"
  :fir   => "g"
  :gull  => "b"
}

fn is_mint(color: TestColor) -> Bool {
  color.g > color.r + 60 and color.b > color.r + 60 and color.g > color.b
}

pub fn middle_of_button(figure: Figure) -> (F64, F64) {
  (across, up) = button_offset(figure.pattern)
  first = figure.places[0]
  (248.0 + 48.0 * F64(first.column) + across, 504.0 - 40.0 * F64(first.row) - up)
}

// How far a motif's button is from its first stitch.
table button_offset(pattern: Pattern) -> (F64, F64) {
  :heart => (0.0, 46.7)
  :star  => (0.0, 40.0)
  :rope  => (24.0, 20.0)
  :fir   => (48.0, 10.0)
  :gull  => (0.0, 0.0)
}

type Button = cream | dark | missing

fn button_of(color: TestColor) -> Button {
  match (color.r, color.g, color.b, color.a) {
    (255, 250, 238, 255) => :cream
    (22, 24, 34, 255) => :dark
    else => :missing
  }
}

// A description has every stitch, scar, lifeline and motif that the picture has, and no others.
pub fn expect_described(description: Str, model: Model, is_finished: Bool = false) {
  var facts = List<Text>()
  for row in 0..10 {
    if is_finished or row <= model.needle() {
      names = List.filled_by(9, column => spoken(model, Spot { row, column }, is_finished))
      facts.push("Row {row + 1}: {names.join(", ")}")
    }

    if model.fabric.lifelines[row] { facts.push("Lifeline in row {row + 1}") }
  }

  for figure in model.figures {
    (state, loss) = if model.is_whole(figure) { ("whole", "") } else { ("ruined", " lost") }
    rows = figure.places.map(place => place.row + 1).sorted()
    columns = figure.places.map(place => place.column + 1).sorted()
    last = figure.places.size - 1
    place = "rows {rows[0]} to {rows[last]}, columns {columns[0]} to {columns[last]}"
    facts.push("{figure.pattern.title}, {state}: {place}, {figure.points} points{loss}")
  }

  heard = description.cut_text("The sweater.").1 else ""
  expect heard.split('.').list().filter(it => not it.is_blank()).map(it => Text(it.trim())).sorted()
    == facts.sorted()
}

fn spoken(model: Model, spot: Spot, is_finished: Bool) -> Text {
  match model.fabric.cells[spot.row][spot.column] {
    :open => if is_finished { "plain" } else { "open" }
    :dropped(stitch) if not is_finished and model.unsealed().has(spot) =>
      "dropped {stitch.name.replace("_", " ")}"
    :dropped(_) => "dropped"
    :knot => "knot"
    :knit(stitch) if model.fabric.darns[spot.row][spot.column] =>
      "darned {stitch.name.replace("_", " ")}"
    :knit(stitch) => stitch.name.replace("_", " ")
  }
}
