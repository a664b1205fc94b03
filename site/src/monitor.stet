// Follows the output, to caption what it has begun to play, and to notice when it's off or stuck.
import ./output { Watch }
import ./recital
import ./rules/lungs { ticks_a_second }
import ./rules/show { Show, Speaker }
import ./theater

// Whether a burst is waiting to begin, or a breath is waiting for the last burst to end.
live is_sound_owed = recital.show.has_unheard() or theater.is_breath_due

// A browser takes a moment to start its sound, so a short wait isn't worth mentioning.
var ticks_without_sound = 0
pub live is_sound_off = @ticks_without_sound > ticks_a_second / 2

var watch = Watch {}
pub var is_sound_stuck = false

pub fn tick() {
  @ticks_without_sound = if Speaker.is_on() { 0 } else { @ticks_without_sound + 1 }
}

pub fn start_over() { @is_sound_stuck = false }

fn listen() {
  claim Show.listen.calls.size == 1
  claim before Show.listen(_, count) { last Speaker.unheard returned count }

  recital.listen(Speaker.unheard())
}

// This doesn't wait for frames, which can come too late for the caption to keep up with the sound.
task follow_output {
  restart on recital.show.sent.size

  loop {
    await until @is_sound_owed or @is_sound_stuck
    listen()
    if @watch.has_moved(Speaker.clock()) { @is_sound_stuck = false }
    await sleep(10ms)
  }
}

task notice_stall {
  run while @is_sound_owed and not @is_sound_off
  restart on @watch

  await sleep(1s)
  @is_sound_stuck = true
}
