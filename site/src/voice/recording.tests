import codec
import ../rules/burst { Strings }
import ../rules/show { Show, Speaker }
import ../rules/speakers { FakeSpeaker }

fn chuckles_at(times: [Size]) -> List<Burst> {
  times.map(starts_at => Burst { syllable: :ha, kind: :chuckle, starts_at })
}

test "a file has the header that players expect" {
  // Python's wave module wrote this, for the same three samples.
  expect codec.hex(wav_file([0.0, 1.0, -1.0]))
    == "524946462a00000057415645666d74201000000001000100c05d000080bb000002001000"
      + "64617461060000000000ff7f0180"
}

test "only the latest fit is recorded, and only its last minute" {
  expect last_minute(latest_fit([])).is_empty()
  expect last_minute(latest_fit(chuckles_at([0, 20, 40, 0, 30]))) == chuckles_at([0, 30])
  expect last_minute(latest_fit(chuckles_at([0, 99, 100, 6100]))) == chuckles_at([100, 6100])
}

test "a pause is recorded as silence" {
  fit = chuckles_at([100, 150])
  expect perform(fit) == render(fit[0]) + List.filled(32 * 240, 0.0) + render(fit[1])
}

test "any show can be recorded, and ends with its last burst" (gaps: [u8; 3], strings: Strings)
    with Speaker = FakeSpeaker {} {
  var show = Show()
  for gap in gaps {
    _ = show.laugh(:ha, strings)
    for _ in 0..2 * Int(gap) { show.tick() }
  }

  show.listen(0)
  last = show.sent[show.sent.size - 1]
  expect record_latest_fit(show.caption()).size == 44 + 480 * (last.starts_at + last.kind.ticks)
}
