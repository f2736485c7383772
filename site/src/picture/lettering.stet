// Writing on a canvas, behind a port so that a test can read it.
import browser
import ./wool { Pen }

pub port Lettering {
  write(pen: Pen, text: Str, x: F64, y: F64)
}

pub data BrowserLettering {}

pub BrowserLettering is Lettering {
  fn write(self, pen: Pen, text: Str, x: F64, y: F64) { pen.fill_text(text, x, y) }
}
