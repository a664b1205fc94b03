// The raw materials of sound: buzzes, noise and filters. A signal is a list of samples.
import math { pi, tau }

pub const sample_rate = 24000
pub const rate = F64(sample_rate)

// White noise, which is the same each time for the same seed.
pub fn noise(size: Size, seed: Size) -> List<F64> {
  modulus = 2147483647
  var state = seed % 100_000 * 7919 + 104_729, samples = List<F64>()
  for _ in 0..size {
    state = state * 48271 % modulus
    samples.push(2.0 * F64(state) / F64(modulus) - 1.0)
  }

  samples
}

// Repeats a wave at each sample's frequency. `wave` is given how far through its cycle it is, and
// how far it moves in one sample.
pub fn oscillate(frequencies: [F64], wave: fn(F64, F64) -> F64) -> List<F64> {
  var phase = 0.0, samples = List<F64>()
  for hertz in frequencies {
    phase = (phase + hertz / rate).floor_mod(1.0)
    samples.push(wave(phase, hertz / rate))
  }

  samples
}

pub fn sine(frequencies: [F64]) -> List<F64> {
  oscillate(frequencies, (phase, _) => (tau * phase).sin())
}

// A frequency at which a throat or a nose rings, and the width of the band that it strengthens.
pub data Resonance { hertz: F64, width: F64 }

// This is the two-pole resonator of Klatt's speech synthesizer.
pub fn resonate(edit samples: [F64], resonance: Resonance) {
  radius = (-pi * resonance.width / rate).exp()
  b = 2.0 * radius * (tau * resonance.hertz / rate).cos()
  c = -radius * radius
  var last = 0.0, before_last = 0.0
  for edit sample in samples {
    sample = (1.0 - b - c) * sample + b * last + c * before_last
    before_last = last
    last = sample
  }
}

// Weakens what's above `hertz`, by half for each octave.
pub fn soften(edit samples: [F64], hertz: F64) {
  share = 1.0 - (-tau * hertz / rate).exp()
  var last = 0.0
  for edit sample in samples {
    last += share * (sample - last)
    sample = last
  }
}

// The root of the mean square, which is roughly how loud a signal sounds.
pub fn level(samples: [F64]) -> F64 {
  (math.dot(samples, samples) / F64(max(samples.size, 1))).sqrt()
}

// Scales a signal to a level of 1, so that it can be mixed whatever its filters did to it.
pub fn leveled(samples: [F64]) -> List<F64> {
  scale = 1.0 / max(level(samples), 1e-12)
  samples.map(sample => sample * scale)
}
