// Each open stage plays one part of the same tune, so the music thins as the stages close.
import browser
import ./pace
import ./play
import ./score { Note, half_beat }

pub var is_on = false

// A browser allows sound only after a click, so this is made when the music is first turned on.
var audio: AudioContext? = none

pub fn set_on(is_wanted: Bool) {
  if @audio is none and window.supports("AudioContext") { @audio = AudioContext() }
  @is_on = is_wanted
}

// Notes are booked a little ahead on the audio's own clock, which keeps time better than a timer.
task perform {
  run while @is_on and pace.current != :paused and @audio is some(context)

  var step = 0, due = context.current_time
  loop {
    due = max(due, context.current_time)
    while due < context.current_time + 0.3 {
      for note in score.notes_at(step, play.latest.open_stages) { sound(context, note, due) }
      step += 1
      due += half_beat
    }

    await sleep(100ms)
  }
}

fn sound(context: AudioContext, note: Note, start: F64) {
  tone = OscillatorNode(context, frequency: note.frequency(), type: :triangle)
  volume = GainNode(context)
  volume.gain.set_value_at_time(0.0, start)
  volume.gain.linear_ramp_to_value_at_time(note.loudness, start + 0.015)
  volume.gain.exponential_ramp_to_value_at_time(0.001, start + note.seconds)
  tone.connect(volume)
  volume.connect(context.destination)
  tone.start(start)
  tone.stop(start + note.seconds)
}
