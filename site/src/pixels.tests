// Reads colors from the board, from the drawer and from the saved picture.
import test_tabs { BrowserTab, TestColor, css, wait }
import ./png_reader { Image }
import ./points { Point, point, scene_width }

// The scale is how many pixels there are to each of the scene's units.
pub type Canvas { tab: BrowserTab, target: Text, pub readonly scale: F64 }

fn canvas(tab: BrowserTab, selector: Str) -> Canvas {
  Canvas { tab, target: css(selector), scale: tab.bounding_box(css(selector)).width / scene_width }
}

pub fn on_board(tab: BrowserTab) -> Canvas { canvas(tab, "#sweater") }

// The drawer has to be open, with one sweater in it.
pub fn in_drawer(tab: BrowserTab) -> Canvas { canvas(tab, ".drawer canvas") }

pub fn Canvas.color_at(self, at: Point) -> TestColor {
  @tab.color_at(@target, at.x * @scale, at.y * @scale)
}

pub fn Canvas.letter_at(self, at: Point) -> Text { letter(@color_at(at)) }

pub fn Canvas.description(self) -> Text { @tab.name_of(@target) }

pub data SavedPicture { image: Image }

// Presses "Save picture", and opens the file.
pub fn download_picture(tab: BrowserTab) -> SavedPicture {
  tab.click("Save picture")

  // The browser encodes the picture in real time, which the test's clock can't hurry.
  while tab.downloads().is_empty() { wait(100ms) }
  SavedPicture { image: png_reader.decode(tab.downloads()[0].body) }
}

pub fn SavedPicture.color_at(self, at: Point) -> TestColor {
  @image.at(to_pixel(at.x), to_pixel(at.y))
}

// The sweater is saved at twice the scene's size, inside a margin.
fn to_pixel(in_scene: F64) -> Int { (2.0 * (in_scene + 40.0)).to_int_clamped(0, 1920) }

// Reads the board's lowest rows back as letters, top row first.
pub fn painted(tab: BrowserTab, rows: Int) -> List<Text> {
  wait(4s)
  board = on_board(tab)
  List.filled_by(rows, down => {
    List.filled_by(9, across => board.letter_at(point(:wool, rows - down, across + 1))).join("")
  })
}

// A letter is a strong color, "o" is a pale one or the needle, "*" is a knot's orange, and a space
// is dark, as a ladder is.
pub fn letter(color: TestColor) -> Text {
  (r, g, b) = (color.r, color.g, color.b)
  if color.a < 250 or max(r, max(g, b)) < 90 { return " " }
  if r > g + 90 {
    return if g > b + 25 { "*" } else { "r" }
  }

  // In a small picture, the pixel may be on the shine of a knot's thread, or on its shaded edge.
  if r > g + 80 and (r == 255 or (r < 200 and g > b + 35)) { return "*" }
  if g > r + 35 and g > b { return "g" }
  if b > g + 30 {
    return if r > g { "p" } else { "b" }
  }

  if r > b + 140 { "y" } else { "o" }
}
