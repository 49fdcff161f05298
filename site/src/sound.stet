// The ball's rumble, the paper's hiss, and a chime for each symbol. They're all synthesized.
import browser
import random
import storage
import ./game

// Each chosen symbol rings a step higher on a pentatonic scale.
const notes = [523.25, 587.33, 659.25, 783.99, 880.0]

data Voices { context: AudioContext, rumble: GainNode, hiss: GainNode }

live setting = storage.slot("burning-glass.sound", true)
pub live is_on = @setting.value

// A browser allows sound only after a click or a key press, so these are made for the first roll.
var voices: Voices? = none

live singed_count = game.reading.sheet.singed.size
var sheet_heard = game.sheet_number

pub fn toggle() { @setting.set(not @is_on) }

task follow_ball {
  run while @is_on and game.reading.is_rolling()

  if @voices is none and window.supports("AudioContext") { @voices = new_voices() }
  playing = @voices else return
  while game.reading.ball is some(ball) {
    heat = game.reading.mark_from(ball)?.strength() else 0.0
    swell(playing.rumble, ball.speed() / 1000.0)
    swell(playing.hiss, 0.035 * heat * heat)
    _ = await Window.next_frame()
  }
}

task chime {
  restart on @singed_count, game.sheet_number

  // A sheet that's brought back has singed symbols too, but they aren't news.
  if @sheet_heard != game.sheet_number {
    @sheet_heard = game.sheet_number
    return
  }

  sheet = game.reading.sheet
  symbol = sheet.singed.last() else return
  if sheet.is_chosen(symbol) {
    note = notes[sheet.singed.size - sheet.strays().size - 1]
    ring(note, 0.16)
    ring(note * 2.76, 0.04)
  } else {
    ring(146.83, 0.16)
    ring(207.65, 0.12)
  }
}

fn new_voices() -> Voices {
  context = AudioContext()
  Voices {
    context,
    rumble: noise(context, :lowpass, 170.0),
    hiss: noise(context, :highpass, 4200.0),
  }
}

// Starts a silent loop of filtered noise, and returns its volume control.
fn noise(context: AudioContext, kind: BiquadFilterType, frequency: F64) -> GainNode {
  var rng = random.new(1)
  buffer = AudioBuffer(length: 88_200, sample_rate: 44_100)
  buffer.copy_to_channel(Float32Array(List.filled_by(88_200, _ => F32(2.0 * rng.float() - 1.0))), 0)
  source = AudioBufferSourceNode(context, buffer: buffer, loop_value: true)
  filter = BiquadFilterNode(context, type: kind, frequency: frequency)
  volume = GainNode(context, gain: 0)
  source.connect(filter)
  filter.connect(volume)
  volume.connect(context.destination)
  source.start()
  volume
}

// A voice dies away unless the next frame keeps it up, so a hidden tab falls silent.
fn swell(volume: GainNode, level: F64) {
  now = volume.context.current_time
  volume.gain.cancel_scheduled_values(now)
  volume.gain.set_target_at_time(level, now, 0.03)
  volume.gain.set_target_at_time(0, now + 0.15, 0.05)
}

fn ring(frequency: F64, level: F64) {
  if not @is_on { return }
  context = @voices?.context else return
  now = context.current_time
  tone = OscillatorNode(context, frequency: frequency)
  volume = GainNode(context)
  volume.gain.set_value_at_time(level, now)
  volume.gain.exponential_ramp_to_value_at_time(0.0005, now + 2.2)
  tone.connect(volume)
  volume.connect(context.destination)
  tone.start(now)
  tone.stop(now + 2.2)
}
