import math { tau }
import ../rules/lungs { Kind }
import ../rules/burst { Strings }
import ./signal { level, rate }

// How alike a sound is to itself `lag` samples later, where 1 is the same.
fn likeness(samples: [F64], lag: Int) -> F64 {
  math.dot(samples[lag..], samples[..samples.size - lag]) / math.dot(samples, samples)
}

// A twenty-fifth of a second from the middle of a burst.
fn middle(burst: Burst) -> List<F64> {
  samples = render(burst)
  samples[samples.size / 2..samples.size / 2 + 960]
}

fn period(samples: [F64]) -> Int {
  List.filled_by(400, i => i + 20).max_by(lag => likeness(samples, lag))
    else panic("there are lags")
}

fn heard_hertz(strings: Strings) -> F64 {
  rate / F64(period(middle(Burst { syllable: :ha, kind: :belly, strings })))
}

// The energy between two frequencies, by Fourier's sum.
fn energy(samples: [F64], low: Int, high: Int) -> F64 {
  var total = 0.0
  for hertz in low..high by 25 {
    var real = 0.0, imaginary = 0.0
    for i, sample in samples {
      angle = tau * F64(hertz * i) / rate
      real += sample * angle.cos()
      imaginary += sample * angle.sin()
    }

    total += real * real + imaginary * imaginary
  }

  total
}

test "every burst can be heard, fits its time, and neither clips nor clicks" (burst: Burst) {
  samples = render(burst)
  expect samples.size == burst.kind.ticks * 240
  expect level(samples) > 0.03
  expect samples.all(sample => sample.abs() <= 0.9)
  expect samples[0].abs() < 0.01 and samples[samples.size - 1].abs() < 0.01
}

test "the pitch covers an octave and a half" {
  singer = each(Singer.diva, Singer.baron, Singer.pip)
  ratio = heard_hertz(Strings { singer, pitch: 100 }) / heard_hertz(Strings { singer, pitch: 0 })
  expect ratio.is_near(2.83, 0.15)
}

test "the baron is a bass, the diva a soprano and Pip a treble" {
  expect 120.0 < heard_hertz(Strings { singer: :baron }) < 145.0
  expect 300.0 < heard_hertz(Strings { singer: :diva }) < 345.0
  expect 420.0 < heard_hertz(Strings { singer: :pip }) < 470.0
}

fn baron(syllable: Syllable) -> Burst {
  Burst { syllable, kind: :belly, strings: Strings { singer: :baron } }
}

test "each vowel is strong where a person's is" {
  (ha, hee, ho) = (middle(baron(:ha)), middle(baron(:hee)), middle(baron(:ho)))
  (heh, hoo) = (middle(baron(:heh)), middle(baron(:hoo)))
  expect energy(ha, 1000, 1300) > 5.0 * energy(ho, 1000, 1300)
  expect energy(hee, 2000, 2300) > 5.0 * energy(hoo, 2000, 2300)
  expect energy(ho, 700, 850) > 5.0 * energy(hee, 700, 850)
  expect energy(heh, 1550, 1850) > 5.0 * energy(ha, 1550, 1850)
  expect energy(hoo, 200, 350) > 5.0 * energy(ha, 200, 350)
}

test "sealed lips muffle the vowel" {
  hummed = middle(Burst { ..baron(:ha), lips: :sealed })
  expect energy(hummed, 600, 1400) < energy(middle(baron(:ha)), 600, 1400) / 20.0
}

test "a laugh has a clear note, where a snort or a wheeze is mostly noise" {
  for kind in [Kind.belly, Kind.chuckle, Kind.giggle, Kind.blast, Kind.snort, Kind.wheeze] {
    samples = middle(Burst { syllable: :ha, kind })
    expect (likeness(samples, period(samples)) > 0.7) == (kind is not (:snort | :wheeze))
  }
}

test "a gasp swells, where a laugh dies away" {
  kind = each(Kind.gasp, Kind.wheeze, Kind.chuckle)
  samples = render(Burst { syllable: :ha, kind })
  half = samples.size / 2
  expect (level(samples[half..]) > level(samples[..half])) == (kind == :gasp)
}

test "underwater, the voice breaks into sixteen bubbles a second" {
  is_underwater = each(false, true)
  samples = render(Burst { syllable: :ha, kind: :belly, is_underwater })
  expect (level(samples[2900..3000]) < level(samples[3100..3300]) / 5.0) == is_underwater
}
