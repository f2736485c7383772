// The game's sounds, which are all plucked notes of one pentatonic scale.
import ./options
import ./outcome { Outcome }
import ./speaker { Speaker }

const scale = [261.63, 293.66, 329.63, 392.0, 440.0]

pub fn announce(outcome: Outcome) {
  match outcome {
    :drew => pluck([0, 2, 1, 3, 2], 0.045, 0.07)
    :knitted => pluck([8, 10], 0.04, 0.05)
    :finished(pattern, _) => celebrate(pattern.points)
    :won_back(points, _) => celebrate(points)
    :threaded => pluck([0, 3, 5], 0.18, 1.0)

    // The longer the ladder, the further the tune falls.
    :snagged(scar) =>
      pluck(List.filled_by(min(scar.stitches, 10) + 1, i => i - 3).reversed(), 0.1, 0.25)
  }
}

fn celebrate(points: Int) { pluck(List.filled_by(2 + points / 6, i => 5 + i), 0.08, 0.6) }

pub fn tick() { pluck([12], 0.0, 0.03) }

// The gap between notes and the length of each are in seconds.
fn pluck(notes: [Int], gap: F64, length: F64) {
  // No note is left waiting for the player's first click.
  claim before Speaker.play(_, _, _) { Speaker.is_allowed returned true }

  if not options.has_sound or not Speaker.is_allowed() { return }
  for i, note in notes {
    pitch = scale[note.floor_mod(scale.size)] * 2.0.pow(F64(note.floor_div(scale.size)))
    Speaker.play(pitch, F64(i) * gap, length)
  }
}
