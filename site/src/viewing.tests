// Reads a picture of a sweater and its description, wherever they're shown, and compares them with
// the plain model's.
import test_tabs { TestColor }
import ./fabric { Spot, all_spots }
import ./model { Model, Place }
import ./motifs { Pattern }
import ./pixels { Canvas, letter }
import ./points { Feature, Point, button_of, face_of, point }

pub fn expect_finished_on(canvas: Canvas, model: Model) {
  expect_finished(model, at => canvas.color_at(at))
  expect_described(canvas.description(), model, is_finished: true)
}

// A finished sweater displays every motif, every scar, every darn and every lifeline.
pub fn expect_finished(model: Model, color_at: fn(Point) -> TestColor) {
  for spot in all_spots {
    (row, column) = (spot.row + 1, spot.column + 1)
    expect is_shown_as(letter(color_at(point(:wool, row, column))), model, spot)
    if model.fabric.cells[spot.row][spot.column] is :knit(_) {
      expect has_darning_thread(color_at, row, column) == model.fabric.darns[spot.row][spot.column]
    }
  }

  threads = List.filled_by(10, up => is_mint(color_at(point(:lifeline, up + 1, 6))))
  expect threads == model.fabric.lifelines
  expect_buttons(model, color_at)
}

pub fn expect_buttons(model: Model, color_at: fn(Point) -> TestColor) {
  expect model.figures.map(figure => button_from(color_at(face_of(button_of(figure)))))
    == model.figures.map(figure => if model.is_whole(figure) { Button.cream } else { :dark })
}

// The thread is paler than any wool. A rope's button may cover one of its ends.
pub fn has_darning_thread(color_at: fn(Point) -> TestColor, row: Int, column: Int) -> Bool {
  [Feature.left_of_darn, :right_of_darn].any(end => {
    color = color_at(point(end, row, column))
    color.r > 245 and color.b > 228
  })
}

// Only motifs are in strong color. What's left of a ruined one is halfway between strong and pale.
fn is_shown_as(seen: Str, model: Model, spot: Spot) -> Bool {
  match model.fabric.cells[spot.row][spot.column] {
    :open => seen == "o"
    :dropped(_) => seen == " "
    :knot => seen == "*"
    :knit(stitch) => {
      place = Place { row: spot.row, column: spot.column, stitch }
      figure = model.figures.first_where(it => it.places.has(place)) else return seen == "o"
      seen == strong_letter(figure.pattern) or (seen == "o" and not model.is_whole(figure))
    }
  }
}

table strong_letter(pattern: Pattern) -> Str {
  :heart => "r"
  :star  => "y"
  :rope  => "p"
  :fir   => "g"
  :gull  => "b"
}

fn is_mint(color: TestColor) -> Bool {
  color.g > color.r + 60 and color.b > color.r + 60 and color.g > color.b
}

type Button = cream | dark | missing

fn button_from(color: TestColor) -> Button {
  match (color.r, color.g, color.b, color.a) {
    (255, 250, 238, 255) => :cream
    (22, 24, 34, 255) => :dark
    else => :missing
  }
}

// A description has every stitch, scar, lifeline and motif that the picture has, and no others.
pub fn expect_described(description: Str, model: Model, is_finished: Bool = false) {
  var facts = List<Text>()
  for row in 0..10 {
    if is_finished or row <= model.needle() {
      names = List.filled_by(9, column => spoken(model, Spot { row, column }, is_finished))
      facts.push("Row {row + 1}: {names.join(", ")}")
    }

    if model.fabric.lifelines[row] { facts.push("Lifeline in row {row + 1}") }
  }

  for figure in model.figures {
    (state, loss) = if model.is_whole(figure) { ("whole", "") } else { ("ruined", " lost") }
    rows = figure.places.map(place => place.row + 1).sorted()
    columns = figure.places.map(place => place.column + 1).sorted()
    last = figure.places.size - 1
    place = "rows {rows[0]} to {rows[last]}, columns {columns[0]} to {columns[last]}"
    facts.push("{figure.pattern.title}, {state}: {place}, {figure.points} points{loss}")
  }

  heard = description.cut_text("The sweater.").1 else ""
  expect heard.split('.').list().filter(it => not it.is_blank()).map(it => Text(it.trim())).sorted()
    == facts.sorted()
}

fn spoken(model: Model, spot: Spot, is_finished: Bool) -> Text {
  match model.fabric.cells[spot.row][spot.column] {
    :open => if is_finished { "plain" } else { "open" }
    :dropped(stitch) if not is_finished and model.unsealed().has(spot) =>
      "dropped {stitch.name.replace("_", " ")}"
    :dropped(_) => "dropped"
    :knot => "knot"
    :knit(stitch) if model.fabric.darns[spot.row][spot.column] =>
      "darned {stitch.name.replace("_", " ")}"
    :knit(stitch) => stitch.name.replace("_", " ")
  }
}
