// A few small sounds, made with oscillators and noise.
import browser
import random
import storage

pub type Sound = drip(melts_so_far: Size) | knock | release | flood

live muted = storage.slot("crossword-dam-muted", false)

pub live is_muted = @muted.value

// A browser allows sound only after a click or a key press, so this is made for the first one.
var audio: AudioContext? = none

// Each drip is a step further up a pentatonic scale, in semitones.
const scale: [F64; _] = [0.0, 2.0, 4.0, 7.0, 9.0, 12.0, 14.0, 16.0]

pub fn toggle() { @muted.set(not @is_muted) }

pub fn play(sound: Sound) {
  if @is_muted { return }
  if @audio is none and window.supports("AudioContext") { @audio = AudioContext() }
  context = @audio else return
  match sound {
    :drip(melts) => tone(context, pitch(scale[melts % scale.size]), bend: 1.5, seconds: 0.2)
    :knock => tone(context, 150.0, bend: 0.6, seconds: 0.14)
    :release => {
      rush(context, 1400.0)
      for i, note in [0.0, 4.0, 7.0, 12.0] {
        tone(context, pitch(note), delay: 0.3 + 0.14 * F64(i))
      }
    }
    :flood => {
      rush(context, 450.0)
      for i, note in [-9.0, -12.0, -15.0] { tone(context, pitch(note), delay: 0.3 + 0.3 * F64(i)) }
    }
  }
}

fn pitch(semitones: F64) -> F64 { 440.0 * F64(2.0).pow(semitones / 12.0) }

// The pitch slides to `bend` times what it began at.
fn tone(context: AudioContext, hertz: F64, bend: F64 = 1.0, seconds: F64 = 0.9, delay: F64 = 0.0) {
  start = context.current_time + delay
  oscillator = OscillatorNode(context, frequency: hertz)
  oscillator.frequency.set_value_at_time(hertz, start)
  oscillator.frequency.exponential_ramp_to_value_at_time(hertz * bend, start + seconds * 0.4)
  oscillator.connect(envelope(context, start, 0.01, seconds))
  oscillator.start(start)
  oscillator.stop(start + seconds)
}

// Running water is noise with its high notes taken off.
fn rush(context: AudioContext, cutoff: F64) {
  seconds = 3.0
  samples = (context.sample_rate * seconds).to_int_clamped(1, 600_000)
  buffer = context.create_buffer(1, samples, context.sample_rate)
  var rng = random.new(1)
  buffer.copy_to_channel(Float32Array(List.filled_by(samples, _ => rng.float32_pair().0 - 0.5)), 0)
  source = AudioBufferSourceNode(context, buffer: buffer)
  filter = BiquadFilterNode(context, type: :lowpass, frequency: cutoff)
  source.connect(filter)
  filter.connect(envelope(context, context.current_time, 0.6, seconds))
  source.start()
}

// A volume that swells and dies away, and goes to the speakers.
fn envelope(context: AudioContext, start: F64, attack: F64, seconds: F64) -> GainNode {
  volume = GainNode(context, gain: 0.0)
  volume.gain.set_value_at_time(0.0, start)
  volume.gain.linear_ramp_to_value_at_time(0.18, start + attack)
  volume.gain.exponential_ramp_to_value_at_time(0.001, start + seconds)
  volume.connect(context.destination)
  volume
}
