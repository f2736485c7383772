// Playing from the keyboard.
import widgets/shortcuts { Command }
import ./fabric { Column, columns }
import ./session

pub type Shortcut = draw | lifeline | undo | step(Int) | knit(Column)

// The help lists these, and gives the columns' keys in a sentence.
pub const listed: List<Command<Shortcut>> = [
  Command { id: :draw, label: "Draw", keys: "d" },
  Command { id: :lifeline, label: "Thread a lifeline", keys: "l" },
  Command { id: :undo, label: "Undo a stitch or a darn", keys: "u" },
  Command { id: :step(-1), label: "Previous token", keys: "left" },
  Command { id: :step(1), label: "Next token", keys: "right" },
]

const commands = listed + List.filled_by(columns, column => {
  Command { id: Shortcut.knit(column), label: "Knit in column {column + 1}", keys: "{column + 1}" }
})

var listener = shortcuts.Listener()

pub fn press(event: KeyEvent) {
  // A key that's held down mustn't spend a second turn.
  if event.repeat { return }
  match @listener.press(event, commands) else return {
    :draw => session.draw()
    :lifeline => session.thread_lifeline()
    :undo => session.undo()
    :step(places) =>
      session.choose((session.slot + places).floor_mod(max(session.game.hand.size, 1)))
    :knit(column) => session.knit(column)
  }
}
