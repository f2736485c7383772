// Reads the lettering on a canvas. A test that uses this has `Lettering = FakeLettering {}`.
import test_tabs { BrowserTab, wait }
import ./picture/lettering { Lettering }
import ./picture/wool { Pen }
import ./points { Point }

pub shared data FakeLettering {}

pub FakeLettering is Lettering {
  fn write(self, _pen: Pen, _text: Str, _x: F64, _y: F64) {}
}

// On the sweater, x and y are those of a `Point`.
pub data Writing { text: Text, x: F64, y: F64 }

// All that's written during these steps, and as the picture settles. What's written again in each
// frame is listed once.
pub fn written_by(steps: fn()) -> List<Writing> {
  earlier = Lettering.write.calls.size
  steps()
  wait(3s)
  var written = List<Writing>()
  for call in Lettering.write.calls[earlier..] {
    writing = Writing { text: call.args.text, x: call.args.x, y: call.args.y }
    if not written.has(writing) { written.push(writing) }
  }

  written
}

pub fn written_at(written: [Writing], at: Point) -> Text {
  written
    .filter(it => (it.x - at.x).abs() < 3.0 and (it.y - at.y).abs() < 3.0)
    .map(it => it.text)
    .join(" ")
}

// What's on the board, in the drawer and in the saved picture, once the game is over.
pub fn written_everywhere(tab: BrowserTab) -> List<List<Writing>> {
  board = written_by(() => tab.reload())
  drawer = written_by(() => tab.click("Your best sweaters"))
  tab.click("Close")
  [board, drawer, written_by(() => tab.click("Save picture"))]
}
