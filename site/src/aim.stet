// The move that the player is pointing at and hasn't made, which the page previews.
import ./fabric { Column, Spot }

pub type Aim = nothing | stitch(Column) | darn(Spot) | snag(Column) | lifeline

pub var current = Aim.nothing

pub fn point(aim: Aim) { @current = aim }

// The pointer and the focus both aim, so one of them leaving mustn't cancel the other.
pub fn leave(aim: Aim) {
  if @current == aim { @current = :nothing }
}

// A tapped tag or a disabled button may never hear that it's been left, so a move ends its preview.
pub fn move_on() {
  if @current is :snag(_) | :lifeline { @current = :nothing }
}

// A button that previews its move while it has the pointer or the focus.
pub view AimButton(aim: Aim, children: view(), ...button) {
  // A button that's removed doesn't hear the pointer or the focus leave.
  task leave_when_removed {
    on_exit(() => leave(aim))
    await until false
  }

  <button
    on.pointerenter={point(aim)}
    on.pointerleave={leave(aim)}
    on.focus={point(aim)}
    on.blur={leave(aim)}
    ...
  >
    children()
  </button>
}
