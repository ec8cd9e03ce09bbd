// Sound, which is off until the player asks for it. Each tree has a note of one pentatonic scale,
// so the chord fills out as the beat spreads.
import browser
import ./game { Voice }

// These are in hertz, in the order of the trees. The nearer a tree is, the lower it sings.
const pitches = [1174.7, 987.8, 880.0, 740.0, 659.3, 587.3, 440.0, 370.0, 293.7]
const lantern_pitch = 220.0

pub var is_on = false

// A browser only allows sound after a click, so this is made when it's first turned on.
var audio: AudioContext? = none

pub fn toggle() {
  if @audio is none and window.supports("AudioContext") { @audio = AudioContext() }
  @is_on = not @is_on
}

pub fn play(voice: Voice) {
  if not @is_on { return }
  context = @audio else return
  match voice {
    :lantern => ring(context, lantern_pitch, loudness: 0.22, seconds: 0.3)
    :tree(id) => ring(context, pitches[id], loudness: 0.05, seconds: 1.6)
  }
}

fn ring(context: AudioContext, frequency: F64, loudness: F64, seconds: F64) {
  now = context.current_time
  (tone, volume) = (OscillatorNode(context, frequency: frequency), GainNode(context))
  volume.gain.set_value_at_time(0, now)
  volume.gain.linear_ramp_to_value_at_time(loudness, now + 0.008)
  volume.gain.exponential_ramp_to_value_at_time(0.0005, now + seconds)
  tone.connect(volume)
  volume.connect(context.destination)
  tone.start(now)
  tone.stop(now + seconds)
}
