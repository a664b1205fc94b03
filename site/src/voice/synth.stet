// Makes the sound of a burst, as a person does: a buzz and a hiss, which the mouth shapes into a
// vowel.
import ../rules/lungs { ticks_a_second }
import ../rules/burst { Burst, Singer, Syllable }
import ./gesture { trace_throat }
import ./signal { Resonance, leveled, noise, oscillate, resonate, sample_rate, sine, soften }

pub const samples_a_tick = sample_rate / ticks_a_second

// No sample goes beyond this, so a speaker never clips.
const loudest = 0.9

table middle_hertz(singer: Singer) -> F64 {
  :diva  => 290.0
  :baron => 120.0
  :pip   => 400.0
}

// A smaller head rings at higher frequencies.
table head_scale(singer: Singer) -> F64 {
  :diva  => 1.17
  :baron => 0.94
  :pip   => 1.36
}

// The three lowest resonances of a man's mouth for each vowel, in hertz.
table vowel(syllable: Syllable) -> [F64; 3] {
  :ha  => [760.0, 1200.0, 2500.0]
  :hee => [290.0, 2290.0, 3010.0]
  :ho  => [490.0, 820.0, 2450.0]
  :heh => [560.0, 1800.0, 2500.0]
  :hoo => [310.0, 760.0, 2300.0]
}

const hum = [250.0, 1150.0, 2300.0]

pub fn render(burst: Burst) -> List<F64> {
  voice = in_open_air(burst)
  heard = if burst.is_underwater { gargled(voice, burst.seed) } else { voice }
  heard.map(sample => loudest * (0.26 * sample).tanh())
}

fn in_open_air(burst: Burst) -> List<F64> {
  size = burst.kind.ticks * samples_a_tick
  throat = trace_throat(burst.kind, size)
  bends = throat.map(it => it.pitch)
  turbulence = noise(size, burst.seed)
  pitches = unsteady(bends, base_hertz(burst), turbulence)

  tone = through_mouth(oscillate(pitches, vocal_folds), burst)
  hiss = through_mouth(turbulence, burst)
  whistle = sine(pitches.map(hertz => 900.0 + hertz))
  rattle = through_nose(bends.map(bend => bend * (35.0 + base_hertz(burst) / 12.0)), turbulence)

  List.filled_by(size, i => {
    now = throat[i]
    now.tone * tone[i] + now.hiss * hiss[i] + now.whistle * whistle[i] + now.rattle * rattle[i]
  })
}

// Under the tears, the voice comes out in bubbles. Each is a note that rises as it dies away.
fn gargled(voice: [F64], seed: Size) -> List<F64> {
  bubble_size = sample_rate / 16
  chances = noise(voice.size.ceil_div(bubble_size), seed)
  var samples = List<F64>()
  for number, part in voice.chunks(bubble_size) {
    hertz = 550.0 + 220.0 * chances[number]
    plop = sine(List.filled_by(part.size, i => hertz * (1.0 + F64(i) / F64(bubble_size))))
    strength = 2.5 * signal.level(part)
    for i, sample in part {
      age = F64(i) / F64(part.size)
      samples.push((sample + strength * plop[i]) * min(12.0 * age, 1.0 - age))
    }
  }

  soften(edit samples, 1800.0)
  samples
}

// The pointer covers an octave and a half, and a laugh sinks as its air runs out.
fn base_hertz(burst: Burst) -> F64 {
  octaves = F64(burst.strings.pitch - 50) * 0.015
  middle_hertz(burst.strings.singer) * octaves.exp2() * (0.75 + F64(burst.air) * 0.0035)
}

// A perfectly steady pitch sounds like a machine, so this lets it wander.
fn unsteady(bends: [F64], hertz: F64, take wander: List<F64>) -> List<F64> {
  soften(edit wander, 40.0)
  List.filled_by(bends.size, i => hertz * bends[i] * (1.0 + 0.35 * wander[i]))
}

// One cycle of the vocal folds, which open gently and then snap shut. The snap is spread over two
// samples, since a sudden one would add stray tones.
fn vocal_folds(phase: F64, step: F64) -> F64 {
  open_share = 0.6
  if phase > open_share { return min((phase - open_share) / (2.0 * step) - 1.0, 0.0) }
  opened = phase / open_share
  2.0 * opened - 3.0 * opened * opened
}

fn through_mouth(take samples: List<F64>, burst: Burst) -> List<F64> {
  shut = burst.closure()
  scale = head_scale(burst.strings.singer)
  for i, open_hertz in vowel(burst.syllable) {
    hertz = (open_hertz + (hum[i] - open_hertz) * shut) * scale
    width = 70.0 + base_hertz(burst) * 0.2 + F64(i) * (30.0 + 200.0 * shut)
    resonate(edit samples, Resonance { hertz, width })
  }

  // Above the vowel, a throat rings like any tube, at even steps.
  for tube_hertz in 3500..12000 by 1000 {
    hertz = F64(tube_hertz) * scale
    if hertz < signal.rate / 2.0 {
      resonate(edit samples, Resonance { hertz, width: hertz * hertz / 45000.0 })
    }
  }

  soften(edit samples, 4000.0 - 3200.0 * shut)
  leveled(samples)
}

// Soft flesh flaps in the rush of air, and chops it into rough puffs.
fn through_nose(flaps: [F64], turbulence: [F64]) -> List<F64> {
  var samples = oscillate(flaps, (phase, _) => (-5.0 * phase).exp())
  for i in 0..samples.size { samples[i] = samples[i] * (turbulence[i] + 0.25) - 0.05 }
  for hertz in [520.0, 1250.0, 2400.0, 3600.0, 5500.0, 8000.0] {
    resonate(edit samples, Resonance { hertz, width: hertz / 5.0 })
  }

  leveled(samples)
}
