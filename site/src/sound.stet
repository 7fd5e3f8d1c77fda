// The game's few sounds, which are all made from sliding tones.
import browser
import icons { Icon }
import storage

// A tone that slides between two pitches. Its start and length are in seconds.
data Note { start: F64, length: F64, from: F64, to: F64 }

fn Note.new(start: F64, length: F64, from: F64, to: F64) -> Note {
  Note { start, length, from, to }
}

live is_on = storage.slot("sound", true)

// A browser allows sound only after a click or a key press, so this is made for the first note.
var audio: AudioContext? = none

pub fn thud() { play([Note(0.0, 0.22, 110.0, 55.0)]) }

pub fn cackle() {
  play(
    List.filled_by(6, i => Note(0.12 * F64(i), 0.09, 980.0 - 60.0 * F64(i), 640.0 - 40.0 * F64(i)))
  )
}

pub fn crow() {
  play([
    Note(0.0, 0.13, 480.0, 600.0),
    Note(0.17, 0.11, 620.0, 680.0),
    Note(0.32, 0.2, 700.0, 800.0),
    Note(0.54, 0.1, 700.0, 660.0),
    Note(0.68, 0.9, 880.0, 690.0),
  ])
}

fn play(notes: [Note]) {
  if not @is_on.value { return }
  if @audio is none and window.supports("AudioContext") { @audio = AudioContext() }
  context = @audio else return
  for note in notes { sing(context, note) }
}

fn sing(context: AudioContext, note: Note) {
  start = context.current_time + note.start
  end = start + note.length

  tone = OscillatorNode(context, type: :sawtooth)
  tone.frequency.set_value_at_time(note.from, start)
  tone.frequency.exponential_ramp_to_value_at_time(note.to, end)

  volume = GainNode(context)
  volume.gain.set_value_at_time(0.0, start)
  volume.gain.linear_ramp_to_value_at_time(0.08, start + 0.02)
  volume.gain.linear_ramp_to_value_at_time(0.0, end)

  throat = BiquadFilterNode(context, type: :lowpass, frequency: 2200.0)
  tone.connect(throat)
  throat.connect(volume)
  volume.connect(context.destination)
  tone.start(start)
  tone.stop(end)
}

pub view SoundSwitch() {
  <button
    class="ghost icon"
    aria-label="Sound"
    data-tip="Sound"
    aria-pressed={@is_on.value}
    on.click={@is_on.set(not @is_on.value)}
  >
    if @is_on.value { <Icon name={icons.volume_2}/> } else { <Icon name={icons.volume_x}/> }
  </button>
}
