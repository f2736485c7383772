// The browser's audio, behind a port so that a test can listen.
import browser

pub port Speaker {
  // A browser holds back all sound until the first click or key press, and then plays it at once.
  is_allowed() -> Bool

  // The pitch is in hertz, and the times are in seconds.
  play(pitch: F64, delay: F64, length: F64)
}

pub data BrowserSpeaker {}

var audio: AudioContext? = none

fn open_audio() -> AudioContext? {
  if @audio is none and window.supports("AudioContext") { @audio = AudioContext() }
  @audio
}

pub BrowserSpeaker is Speaker {
  fn is_allowed(self) -> Bool {
    not window.supports("UserActivation") or navigator.user_activation.has_been_active
  }

  fn play(self, pitch: F64, delay: F64, length: F64) {
    context = open_audio() else return
    start = context.current_time + delay
    tone = OscillatorNode(context, frequency: pitch, type: :triangle)
    volume = GainNode(context)
    volume.gain.set_value_at_time(0.09, start)
    volume.gain.exponential_ramp_to_value_at_time(0.001, start + length)
    tone.connect(volume)
    volume.connect(context.destination)
    tone.start(start)
    tone.stop(start + length)
  }
}
