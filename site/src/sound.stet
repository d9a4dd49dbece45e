// Each bite plucks a note, which is higher the higher the leaves were. Sound is off at first.
import browser

// The notes are all from one pentatonic scale, so that any three giraffes are in harmony.
const scale = [220.0, 261.63, 293.66, 329.63, 392.0, 440.0, 523.25, 587.33, 659.25, 783.99]
const lowest_leaves = 100
const height_of_a_note = 50

pub var is_on = false

// A browser allows sound only after a click or a key press, so this is made when it's turned on.
var audio: AudioContext? = none

pub fn toggle() {
  @is_on = not @is_on
  if @audio is none and window.supports("AudioContext") { @audio = AudioContext() }
  pluck(lowest_leaves)
}

fn pitch_at(height: Int) -> F64 {
  scale[((height - lowest_leaves) / height_of_a_note).clamp(0, scale.size - 1)]
}

expect [106, 335, 585].map(pitch_at) == [220.0, 392.0, 783.99]

pub fn pluck(height: Int) {
  if not @is_on { return }
  context = @audio else return
  now = context.current_time
  tone = OscillatorNode(context, frequency: pitch_at(height), type: :triangle)
  volume = GainNode(context)
  volume.gain.set_value_at_time(0.0, now)
  volume.gain.linear_ramp_to_value_at_time(0.14, now + 0.008)
  volume.gain.exponential_ramp_to_value_at_time(0.001, now + 0.9)
  tone.connect(volume)
  volume.connect(context.destination)
  tone.start(now)
  tone.stop(now + 0.9)
}
