// Plays bursts through the browser's Web Audio.
import browser
import ../rules/burst { Burst }
import ../rules/show { Speaker }
import ./signal
import ./synth

// The times are in seconds, on the output's own clock.
data Sound { source: AudioBufferSourceNode, volume: GainNode, start: F64, end: F64 }

// A stalled clock can stand on a sound's start, give or take a rounding error. So a sound has begun
// only once the clock has passed its first sample, which is silent.
fn Sound.has_begun(self, now: F64) -> Bool { now > @start + 1.0 / F64(signal.sample_rate) }

// A sound that's stopped dead clicks, so it's given this long to die away.
const fade_seconds = 0.03

// A late frame can hurry the show through a breath, so the speaker keeps this much silence for one.
const least_breath_seconds = 0.36

var audio: AudioContext? = none

// The sounds that may not have ended yet, in order.
var sounds: List<Sound> = []

pub data WebSpeaker {}

pub WebSpeaker is Speaker {
  fn switch_on(self) {
    if speaker.audio is none and window.supports("AudioContext") { speaker.audio = AudioContext() }
    if speaker.audio is some(context) and context.state != :running { resume(context) }
  }

  fn is_on(self) -> Bool { speaker.audio is some(context) and context.state == :running }

  fn is_behind(self) -> Bool {
    speaker.audio is some(context) and speaker.sounds.any(it => it.start > context.current_time)
  }

  fn unheard(self) -> Size {
    now = @clock()
    speaker.sounds.count(it => not it.has_begun(now))
  }

  fn time_left(self) -> F64 { max((speaker.sounds.last()?.end else 0.0) - @clock(), 0.0) }

  fn clock(self) -> F64 { speaker.audio?.current_time else 0.0 }

  fn play(self, burst: Burst) {
    claim synth.render.calls.size == 1
    claim before synth.render(rendered) { rendered == burst }

    context = speaker.audio else panic("a burst is only played while the speaker is on")
    samples = synth.render(burst).map(sample => F32(sample))
    buffer = context.create_buffer(1, samples.size, signal.sample_rate)
    buffer.copy_to_channel(samples, 0)
    source = AudioBufferSourceNode(context, buffer: buffer)
    volume = GainNode(context)
    source.connect(volume)
    volume.connect(context.destination)

    // Bursts are sent on frames, which come unevenly, so the last one may still be sounding.
    now = context.current_time
    breathing = least_breath_seconds * F64(burst.breaths.size)
    due = max((speaker.sounds.last()?.end else 0.0) + breathing, now)
    while speaker.sounds.first() is some(oldest) and oldest.end <= now { speaker.sounds.remove(0) }
    end = due + buffer.duration
    source.start(due)

    // The output may have just passed `due`. Then the sound is late, and would run into the next.
    start = max(due, context.current_time)
    source.stop(end)
    speaker.sounds.push(Sound { source, volume, start, end })
  }

  fn silence(self) {
    context = speaker.audio else return
    var fading = List<Sound>()
    for sound in speaker.sounds {
      if @is_on() and sound.has_begun(context.current_time) {
        sound.volume.gain.set_target_at_time(0, context.current_time, fade_seconds / 10.0)
        end = min(sound.end, context.current_time + fade_seconds)
        sound.source.stop(end)
        fading.push(Sound { ..sound, end })
      } else {
        sound.source.stop()
      }
    }

    speaker.sounds = fading
  }
}

action resume(context: AudioContext) {
  overlap if running

  // If the browser refuses, the speaker stays off and the page says so.
  await context.resume() catch _ {}
}
