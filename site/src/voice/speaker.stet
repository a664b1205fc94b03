// Plays bursts through the browser's Web Audio.
import browser
import ../rules/burst { Burst }
import ../rules/show { Speaker }
import ./signal
import ./synth

var audio: AudioContext? = none

pub data WebSpeaker {}

pub WebSpeaker is Speaker {
  fn switch_on(self) {
    if speaker.audio is none and window.supports("AudioContext") { speaker.audio = AudioContext() }
    if speaker.audio is some(context) and context.state != :running { resume(context) }
  }

  fn is_on(self) -> Bool { speaker.audio is some(context) and context.state == :running }

  fn play(self, burst: Burst) {
    context = speaker.audio else panic("a burst is only played while the speaker is on")
    samples = synth.render(burst).map(sample => F32(sample))
    buffer = context.create_buffer(1, samples.size, signal.sample_rate)
    buffer.copy_to_channel(samples, 0)
    source = AudioBufferSourceNode(context, buffer: buffer)
    source.connect(context.destination)
    source.start()
  }
}

action resume(context: AudioContext) {
  overlap if running

  // If the browser refuses, the speaker stays off and the page says so.
  await context.resume() catch _ {}
}
