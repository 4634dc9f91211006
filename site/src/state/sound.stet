// The sounds of the exam room.
import browser
import storage

pub type Cue = tick | tock | sugar | passed | collected

live saved_muting = storage.slot("crawling-exam-muted", false, shows_notice: false)
pub live has_failed = @saved_muting.has_failed
pub live is_muted = @saved_muting.value

// A browser allows sound only after a click or a key press, so this is made for the first note.
var audio: AudioContext? = none

pub fn toggle() { @saved_muting.set(not @is_muted) }

pub fn play(cue: Cue) {
  claim (Speaker.ring called) == not old @is_muted

  if @is_muted { return }
  match cue {
    :tick => Speaker.ring([880.0], gap: 0.0, length: 0.04)
    :tock => Speaker.ring([660.0], gap: 0.0, length: 0.04)
    :sugar => Speaker.ring([1568.0, 2093.0], gap: 0.07, length: 0.2)
    :passed => Speaker.ring([523.0, 659.0, 784.0, 1047.0, 1319.0], gap: 0.1, length: 0.7)
    :collected => Speaker.ring([233.0, 220.0, 147.0], gap: 0.2, length: 0.8)
  }
}

// A test can't hear the browser, so it listens at this port.
pub port Speaker {
  // Plays notes one after another. The times are in seconds.
  ring(pitches: [F64], gap: F64, length: F64)
}

pub data BrowserSpeaker {}

pub BrowserSpeaker is Speaker {
  fn ring(self, pitches: [F64], gap: F64, length: F64) { ring_in_browser(pitches, gap, length) }
}

fn ring_in_browser(pitches: [F64], gap: F64, length: F64) {
  if not window.supports("AudioContext") { return }
  context = @audio else AudioContext()
  @audio = context
  for index, pitch in pitches {
    start = context.current_time + F64(index) * gap
    tone = OscillatorNode(context, frequency: pitch, type: :triangle)
    volume = GainNode(context)
    volume.gain.set_value_at_time(0.1, start)
    volume.gain.exponential_ramp_to_value_at_time(0.001, start + length)
    tone.connect(volume)
    volume.connect(context.destination)
    tone.start(start)
    tone.stop(start + length)
  }
}
