import ./burst { latest_fit }
import ./playback { Playback }
import ./show { Show, Speaker }
import ./speakers { FakeSpeaker }

// Belly laughs, which last 24 ticks, at these times.
fn fit_at(times: [Size]) -> List<Burst> {
  times.map(starts_at => Burst { syllable: :ha, kind: :belly, starts_at })
}

test "a take has the latest fit, with the silence before each burst" {
  caption = fit_at([0, 24, 0, 24, 49, 322])
  expect Take.of_fit(latest_fit(caption), "id") is some(made)
    and made.beats.map(it => Int(it.pause)) == [0, 0, 1, 249]
}

test "a take is named for its first three words, or all if it has fewer" {
  fit = [
    Burst { syllable: :hee, kind: :snort },
    Burst { syllable: :ho, kind: :belly, lips: :sealed, starts_at: 30 },
    Burst { syllable: :hoo, kind: :gasp, starts_at: 60 },
    Burst { syllable: :ha, kind: :belly, starts_at: 130 },
  ]
  (size, name) = each((1, "sneerk"), (2, "sneerk HMPH"), (4, "sneerk HMPH WHOOP"))
  expect Take.of_fit(fit[..size], "id")?.name == name
}

test "a fit of 200 bursts is kept whole, though it lasts minutes, and a longer one is refused" {
  fit = fit_at(List.filled_by(201, i => 200 * i))
  expect Take.of_fit(latest_fit(fit[..200]), "id")?.beats.size == 200
  expect Take.of_fit(fit, "id") is none
}

test "a name has 1 to 24 characters, not counting spaces at either end" {
  (letter, margin) = (each("a", "🤡"), each("", " \u{a0}"))
  for length in [1, 24] {
    expect name_from_typed(margin + letter.repeat(length) + margin) == letter.repeat(length)
  }

  for length in [0, 25] {
    expect name_from_typed(margin + letter.repeat(length) + margin) is none
  }
}

type Step = (Syllable, Strings, u8, u8)

// Each step is a burst and the silence after it. Most silences are cut to nothing, so that the
// singer gets as far as blasts and gasps. After some steps the singer snatches up to three breaths.
fn rehearse(edit show: Show, steps: [Step]) {
  for (syllable, strings, silence, breath) in steps {
    expect show.laugh(syllable, strings)
    show.listen(0)
    for _ in 0..show.lungs.busy_ticks + if silence % 4 == 1 { silence } else { 0 } { show.tick() }
    for _ in 0..if breath % 8 == 7 { 1 + breath % 3 } else { 0 } {
      if show.breathe() {
        for _ in 0..40 + breath / 32 { show.tick() }
      }
    }
  }
}

test "whatever came before, a rested singer gives a take's very bursts and timing" (
  rehearsal: [Step; 30],
  since: List<Step>,
) with Speaker = FakeSpeaker {} {
  var show = Show()
  rehearse(edit show, rehearsal)
  fit: List<Burst> = latest_fit(show.sent)
  var playback = Playback(Take.of_fit(fit, "id") else panic("the fit is short"))
  rehearse(edit show, since)
  while show.lungs.air < 100 or show.lungs.pressure > 0 { show.tick() }

  first = copy show.sent.size
  while not playback.is_done() {
    if show.lungs.is_idle() and playback.next_breath(show.ticks_of_silence()) {
      expect show.breathe()
    }

    if show.lungs.is_idle() and playback.next(show.ticks_of_silence()) is some(beat) {
      expect show.laugh(beat.syllable, beat.strings, seed: beat.seed)
      show.listen(0)
    }

    show.tick()
  }

  expect show.sent.size == first + fit.size
  for i, again in show.sent[first..] {
    starts_at = again.starts_at - show.sent[first].starts_at

    // A breath before the take's first burst is no part of it.
    breaths: List<Pause> = if i == 0 { [] } else { again.breaths }
    expect Burst { ..again, starts_at, breaths, is_underwater: fit[i].is_underwater } == fit[i]
  }
}
