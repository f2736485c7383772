// The drawer, where the best finished sweaters are kept.
import browser
import icons { Icon }
import json
import storage
import widgets/dialog
import ./options
import ./picture/graphics
import ./picture/picture { Picture, fresh_pen }
import ./record { Record, best_first, keep_best }
import ./session
import ./waking
import ./words/description
import ./words/summary

const capacity = 6

live kept = storage.slot("dropped-stitch.drawer", List<Record>())
live _catch_up = waking.watch(on.wake: @kept.read_again())

// What has become of the sweater that's just been finished.
pub table Fate | line: Str {
  kept         | "Kept in your drawer."
  outdone      | "Not among your best six. Save its picture to keep it."
  unsaved      | "This browser couldn't keep it. Save its picture."
}

pub fn fate() -> Fate {
  // A slot whose save has failed still has the sweater, though a reload wouldn't find it.
  if @kept.value.has(session.record) {
    return if @kept.has_failed { :unsaved } else { :kept }
  }

  // One that belongs in the drawer is missing if the browser's storage has been erased.
  var best = copy @kept.value
  keep_best(edit best, session.record, capacity)
  if best.has(session.record) { :unsaved } else { :outdone }
}

task put_away {
  restart on session.record

  if session.game.is_over() {
    finished = session.record
    @kept.change(it => keep_best(edit it, finished, capacity))
  } else if @kept.has_failed {
    // There may be room now. Any change also saves what the slot couldn't save before.
    @kept.change(_ => {})
  }
}

pub view Drawer() {
  var is_open = false

  <button
    class="icon ghost"
    aria-label="Your best sweaters"
    data-tip="Your best sweaters"
    on.click={@is_open = true}
  >
    <Icon name={icons.shirt}/>
  </button>
  if @is_open {
    <dialog.Dialog class="drawer" aria-labelledby="drawer-title" on.close={@is_open = false}>
      <h2 id="drawer-title">"The drawer"</h2>
      <p>
        if @kept.value.is_empty() {
          "It's empty, until you finish a sweater."
        } else {
          "Your best {capacity} sweaters are kept here."
        }
      </p>
      <ul>
        // A drawer that was saved before samplers had a bonus may be out of order.
        for record in best_first(@kept.value) key json.encode(record) { <Folded record={record}/> }
      </ul>
      <button class="primary" on.click={@is_open = false}>"Close"</button>
    </dialog.Dialog>
  }
}

view Folded(record: Record) {
  live game = record.replay()

  <li>
    <canvas
      key={(options.has_symbols, graphics.resets)}
      role="img"
      aria-label="{summary.contents(@game)}. {description.of(@game)}"
      on.mount={paint(element, Picture(@game, record.seed, options.has_symbols))}
    ></canvas>
    <b>{summary.verdict(@game.sweater.score())}</b>
    <small>"Bag {record.seed}"</small>
  </li>
}

fn paint(canvas: HTMLCanvasElement, picture: Picture) {
  picture.draw(fresh_pen(canvas, 560) else return, picture.at_rest())
}
