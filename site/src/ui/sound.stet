// Plays the tune.
import browser
import ../game
import ../tune

pub var is_on = false

// A browser allows sound only after a click or a key press, so this is made at the first one.
var audio: AudioContext? = none

pub fn toggle() {
  if @audio is none and window.supports("AudioContext") { @audio = AudioContext() }
  @is_on = not @is_on
}

task play_each_beat {
  run while @is_on and @audio is some(context)
  restart on game.score.beat

  pitches = tune.notes(game.world.relay.timetable)
  for pitch in pitches { pluck(context, pitch, 0.16 / F64(pitches.size).sqrt()) }
}

fn pluck(context: AudioContext, pitch: F64, loudness: F64) {
  (start, end) = (context.current_time, context.current_time + 1.4)
  tone = OscillatorNode(context, frequency: pitch, type: :sine)
  volume = GainNode(context)
  volume.gain.set_value_at_time(0.0, start)
  volume.gain.linear_ramp_to_value_at_time(loudness, start + 0.005)
  volume.gain.exponential_ramp_to_value_at_time(0.0001, end)
  tone.connect(volume)
  volume.connect(context.destination)
  tone.start(start)
  tone.stop(end)
}
