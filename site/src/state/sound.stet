// The sounds of the exam room.
import browser
import storage

pub type Cue = tick | tock | sugar | passed | collected

live saved_muting = storage.slot("crawling-exam-muted", false)
pub live is_muted = @saved_muting.value

// A browser allows sound only after a click or a key press, so this is made for the first note.
var audio: AudioContext? = none

pub fn toggle() { @saved_muting.set(not @is_muted) }

pub fn play(cue: Cue) {
  if @is_muted or not window.supports("AudioContext") { return }
  context = @audio else AudioContext()
  @audio = context
  match cue {
    :tick => ring(context, [880.0], length: 0.04)
    :tock => ring(context, [660.0], length: 0.04)
    :sugar => ring(context, [1568.0, 2093.0], gap: 0.07, length: 0.2)
    :passed => ring(context, [523.0, 659.0, 784.0, 1047.0, 1319.0], gap: 0.1, length: 0.7)
    :collected => ring(context, [233.0, 220.0, 147.0], gap: 0.2, length: 0.8)
  }
}

// Plays notes one after another. The times are in seconds.
fn ring(context: AudioContext, pitches: [F64], gap: F64 = 0.0, length: F64 = 0.1) {
  for index, pitch in pitches {
    start = context.current_time + F64(index) * gap
    tone = OscillatorNode(context, frequency: pitch, type: :triangle)
    volume = GainNode(context)
    volume.gain.set_value_at_time(0.1, start)
    volume.gain.exponential_ramp_to_value_at_time(0.001, start + length)
    tone.connect(volume)
    volume.connect(context.destination)
    tone.start(start)
    tone.stop(start + length)
  }
}
